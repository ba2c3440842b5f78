// Words the answer for a responder: yes or no, a row for each service, and what limits it.
import cores
import printf
import ./fleet { Fleet, Service }
import ./grid { Rows }
import ./model { Limits, Percent }
import ./plan { Plan, Shift }
import ./policy { Policy }
import ./pool { Pool }
import ./source { Source }
import ./units { permille_up }

const service_header: List<Str> = [
  "service", "rps", "safe rps", "safe", "receivers", "stale", "peak load", "worst delay",
  "peak memory",
]

const limiter_header: List<Str> = [
  "service", "server", "zone", "limit", "beyond rps", "load now", "memory now",
]

data Tally { shown: Int = 0, blocked: Int = 0, stale_sources: Int = 0 }

// What's been found of some services in a row.
data Section {
  shifts: List<Shift> = [],
  tally: Tally = Tally {},
  service_rows: Rows = Rows(),
  limiter_rows: Rows = Rows(),
  notes: Text = "",
}

fn add_service_row(edit rows: Rows, name: Str, made: Plan, receivers: Int, stale: Int) {
  rows.add_text(name)
  rows.add_rate(made.traffic)
  rows.add_rate(made.safe_shift)
  if made.traffic == 0 {
    rows.add_text("-")
  } else {
    rows.add_percent(units.permille_down(made.safe_shift, made.traffic))
  }

  rows.add_count(receivers)
  rows.add_count(stale)
  if receivers == 0 {
    for _ in 0..3 { rows.add_text("-") }
    return
  }

  rows.add_percent(made.peaks.load)
  if made.peaks.delay_micros() is some(micros) {
    rows.add_delay(micros)
  } else {
    rows.add_text("unbounded")
  }

  rows.add_percent(made.peaks.memory)
}

fn add_limiter_rows(
  edit rows: Rows,
  servers: Fleet,
  from: Source,
  service: Service,
  columns: Pool,
  made: Plan,
) {
  for limiter in made.limiters {
    label = servers.label(from, service, limiter.at)
    reading = columns.reading(limiter.at)
    rows.add_text(service.name)
    rows.add_text(label.name)
    rows.add_text(label.zone)
    rows.add_text(units.limits_passed(limiter.verdict))
    rows.add_rate(limiter.safe_shift)
    rows.add_percent(permille_up(reading.rate, reading.capacity))
    rows.add_percent(permille_up(reading.memory_used, reading.memory))
  }
}

// The report leaves out a service that has no server in a drained zone.
fn Section.add(
  edit self,
  servers: Fleet,
  from: Source,
  service: Service,
  limits: Limits,
  tried: Percent?,
) {
  columns = servers.pool(service.runs)
  stale_sources = columns.count(:stale_source)
  if stale_sources + columns.count(:source) == 0 {
    @shifts.push(Shift {})
    return
  }

  made = plan.make(columns, limits, tried)
  receivers = columns.count(:receiver)
  @shifts.push(made.shift)
  @tally.shown += 1
  @tally.blocked += Int(not made.can_move(tried else 100))
  @tally.stale_sources += stale_sources
  add_service_row(edit @service_rows, service.name, made, receivers, columns.count(:stale))
  add_limiter_rows(edit @limiter_rows, servers, from, service, columns, made)
  if made.traffic > 0 and receivers == 0 {
    @notes.add(
      "{printf.replace_control_chars(service.name)} has no server that can receive traffic.\n"
    )
  }
}

// The services from `start` up to `end`, and about how long they take to plan, in servers.
data Batch { start: Size, end: Size, work: Int }

fn batches_of(services: [Service], batch_work: Int) -> List<Batch> {
  var batches = List<Batch>(), start: Size = 0, work = 0
  for at, service in services {
    work += service.size + 200
    if work >= batch_work or at == services.size - 1 {
      batches.push(Batch { start, end: at + 1, work })
      (start, work) = (at + 1, 0)
    }
  }

  batches
}

fn sections_of(
  servers: Fleet,
  from: Source,
  limits: Limits,
  tried: Percent?,
  batch_work: Int,
) -> List<Section> {
  // The largest go first, so that no core is left with one at the end.
  batches = batches_of(servers.services, batch_work).sorted_by(batch => -batch.work)
  var found = cores.map(batches, batch => {
    var section = Section {}
    for service in servers.services[batch.start..batch.end] {
      section.add(servers, from, service, limits, tried)
    }

    (batch.start, section)
  })

  found.sort_by(each => each.0)
  var sections = List<Section>()
  for (_, section) in take found { sections.push(section) }
  sections
}

fn headline(tally: Tally, zones: Str, tried: Percent?) -> Text {
  services = tally.shown.with_noun("service", "services")
  percent_tried = tried else {
    if tally.blocked == 0 { return "Yes: all traffic can leave {zones}.\n" }
    return "No: {tally.blocked.with_commas()} of {services} can't fully leave {zones}.\n"
  }

  answer = if tally.blocked == 0 {
    "Yes: every service can"
  } else {
    "No: {tally.blocked.with_commas()} of {services} can't"
  }

  "{answer} move {percent_tried}% out of {zones}. The peaks below are for that shift.\n"
}

// `pieces` are the text to print, and `shifts` has an item for each service.
pub data Report { is_safe: Bool, pieces: List<List<u8>>, shifts: List<Shift> }

// Plans every service. Only tests change `batch_work`.
pub fn make(
  servers: Fleet,
  from: Source,
  chosen: Policy,
  tried: Percent?,
  batch_work: Int = 16_000,
) -> Report {
  var shifts = List<Shift>(), tally = Tally {}, notes = ""
  var service_rows = List<Rows>(), limiter_rows = List<Rows>()
  for section in take sections_of(servers, from, chosen.limits, tried, batch_work) {
    shifts.extend(section.shifts)
    tally.shown += section.tally.shown
    tally.blocked += section.tally.blocked
    tally.stale_sources += section.tally.stale_sources
    notes.add(section.notes)
    service_rows.push(section.service_rows)
    if not section.limiter_rows.is_empty() { limiter_rows.push(section.limiter_rows) }
  }

  zones = printf.replace_control_chars(chosen.zones.join(", "))
  var pieces: List<List<u8>> = [concat([headline(tally, zones, tried), "\n"])]
  pieces.append(grid.format(service_header, 1, service_rows))
  if not limiter_rows.is_empty() {
    pieces.push(concat(["\nThe first servers to pass a limit:\n"]))
    pieces.append(grid.format(limiter_header, 4, limiter_rows))
  }

  if tally.stale_sources > 0 {
    notes.add(
      "Stale readings in {zones}: {tally.stale_sources}. There may be more traffic to move than is shown.\n"
    )
  }

  if not notes.is_empty() { pieces.push(concat(["\n", notes])) }
  Report { is_safe: tally.blocked == 0, pieces, shifts }
}
