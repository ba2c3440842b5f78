// Words the answer for a responder: yes or no, a row for each service, and what limits it.
import cores
import printf
import ./batch { Batch, batches_of, largest_first, usual_work }
import ./fleet { Fleet, Service }
import ./grid { Rows }
import ./model { Percent }
import ./plan { Plan, Shift }
import ./policy { Policy, Spread }
import ./pool { Pool }
import ./source { Source }
import ./units { permille_up }

fn service_header(spread: Spread) -> List<Str> {
  var names: List<Str> = ["service", "rps", "safe rps", "safe", "receivers"]
  if spread is :room { names.push("full") }
  names + ["stale", "peak load", "worst delay", "peak memory"]
}

table limiter_title(spread: Spread) -> Str {
  :capacity => "The first servers to pass a limit"
  :room     => "The servers with the least room"
}

fn limiter_header(spread: Spread) -> List<Str> {
  amount = if spread is :room { "room rps" } else { "beyond rps" }
  ["service", "server", "zone", "limit", amount, "load now", "memory now"]
}

data Tally {
  shown: Int = 0,
  blocked: Int = 0,
  overloaded: Int = 0,
  stale_sources: Int = 0,
  busy_blanks: Int = 0,
}

// What's been found of some services in a row.
data Section {
  shifts: List<Shift> = [],
  tally: Tally = Tally {},
  service_rows: Rows = Rows(),
  limiter_rows: Rows = Rows(),
  notes: Text = "",
}

fn add_service_row(edit rows: Rows, name: Str, made: Plan, receivers: Int, full: Int?, stale: Int) {
  rows.add_text(name)
  rows.add_rate(made.traffic)
  rows.add_rate(made.safe_shift)
  if made.traffic == 0 {
    rows.add_text("-")
  } else {
    rows.add_percent(units.permille_down(made.safe_shift, made.traffic))
  }

  rows.add_count(receivers)
  if full is some(count) { rows.add_count(count) }
  rows.add_count(stale)
  if receivers == 0 {
    for _ in 0..3 { rows.add_text("-") }
    return
  }

  rows.add_percent(made.peaks.load)
  if made.peaks.delay_micros() is some(micros) {
    rows.add_delay(micros)
  } else {
    rows.add_text("unbounded")
  }

  rows.add_percent(made.peaks.memory)
}

fn add_limiter_rows(
  edit rows: Rows,
  servers: Fleet,
  from: Source,
  service: Service,
  columns: Pool,
  made: Plan,
) {
  for limiter in made.limiters {
    label = servers.label(from, service, limiter.at)
    reading = columns.reading(limiter.at)
    rows.add_text(service.name)
    rows.add_text(label.name)
    rows.add_text(label.zone)
    rows.add_text(units.limits_passed(limiter.verdict))
    rows.add_rate(limiter.safe_shift)
    rows.add_percent(permille_up(reading.rate, reading.capacity))
    rows.add_percent(permille_up(reading.memory_used, reading.memory))
  }
}

// Whether there's a shift for each of these services, which answers the question for its servers.
pub spec fn are_answers(
  shifts: [Shift],
  servers: Fleet,
  services: [Service],
  chosen: Policy,
  tried: Percent?,
) -> Bool {
  shifts.size == services.size and every i in 0..shifts.size {
    servers.known_pool(services[i].runs) is some(columns)
      and shifts[i].answers(tried, columns, chosen)
  }
}

// Whether each service's shift safely moves all of its drained traffic, or the part that was tried.
pub spec fn all_move(
  shifts: [Shift],
  servers: Fleet,
  services: [Service],
  chosen: Policy,
  tried: Percent?,
) -> Bool {
  shifts.size == services.size and every i in 0..shifts.size {
    servers.known_pool(services[i].runs) is some(columns)
      and shifts[i].safely_moves(tried else 100, columns, chosen)
  }
}

// Whether each service's shift moves nothing, or leaves its receivers within their limits.
pub spec fn all_are_safe(
  shifts: [Shift],
  servers: Fleet,
  services: [Service],
  chosen: Policy,
) -> Bool {
  shifts.size == services.size and every i in 0..shifts.size {
    servers.known_pool(services[i].runs) is some(columns) and shifts[i].is_safe(columns, chosen)
  }
}

// The shifts are these services' answers. None is `blocked` exactly if all of them move, and none
// is `overloaded` exactly if all are safe.
spec fn are_tallied(
  shifts: [Shift],
  tally: Tally,
  servers: Fleet,
  services: [Service],
  chosen: Policy,
  tried: Percent?,
) -> Bool {
  are_answers(shifts, servers, services, chosen, tried)
    and tally.blocked >= 0
    and (tally.blocked == 0) == all_move(shifts, servers, services, chosen, tried)
    and tally.overloaded >= 0
    and (tally.overloaded == 0) == all_are_safe(shifts, servers, services, chosen)
}

// The report leaves out a service that has no server in a drained zone.
fn Section.add(
  edit self,
  servers: Fleet,
  from: Source,
  service: Service,
  chosen: Policy,
  tried: Percent?,
) {
  claim @shifts.size == old @shifts.size + 1 and (old @shifts).is_prefix_of(@shifts)
  claim servers.known_pool(service.runs) is some(pool)
    and @shifts[old @shifts.size].answers(tried, pool, chosen)
    and @tally.blocked
      == old @tally.blocked
        + Int(not @shifts[old @shifts.size].safely_moves(tried else 100, pool, chosen))
    and @tally.overloaded
      == old @tally.overloaded + Int(not @shifts[old @shifts.size].is_safe(pool, chosen))

  columns = servers.pool(service.runs)
  stale_sources = columns.count(:stale_source)
  if stale_sources + columns.count(:source) == 0 {
    proof plan.nothing_to_move(columns, chosen, tried)
    @shifts.push(Shift {})
    return
  }

  made = plan.make(columns, chosen, tried)
  receivers = columns.count(:receiver)
  @shifts.push(made.shift)
  @tally.shown += 1
  @tally.blocked += Int(not made.can_move(tried else 100))
  @tally.overloaded += Int(made.shift.amount > made.safe_shift)
  @tally.stale_sources += stale_sources
  @tally.busy_blanks += columns.count_busy_blanks()
  full = if chosen.spread is :room { columns.count(:full) } else { none }
  add_service_row(edit @service_rows, service.name, made, receivers, full, columns.count(:stale))
  add_limiter_rows(edit @limiter_rows, servers, from, service, columns, made)
  if made.traffic > 0 and receivers == 0 {
    @notes.add(
      "{printf.replace_control_chars(service.name)} has no server that can receive traffic.\n"
    )
  }
}

spec fn Section.is_for(
  self,
  batch: Batch,
  servers: Fleet,
  chosen: Policy,
  tried: Percent?,
) -> Bool {
  opaque

  batch.start <= batch.end <= servers.services.size
    and are_tallied(
      @shifts,
      @tally,
      servers,
      servers.services[batch.start..batch.end],
      chosen,
      tried,
    )
}

fn section_of(
  servers: Fleet,
  from: Source,
  batch: Batch,
  chosen: Policy,
  tried: Percent?,
) -> Section {
  claim if succeeds { result.is_for(batch, servers, chosen, tried) }

  services = servers.services[batch.start..batch.end]
  var section = Section {}
  for at, service in services {
    invariant are_tallied(section.shifts, section.tally, servers, services[..at], chosen, tried)

    section.add(servers, from, service, chosen, tried)
  }

  section
}

fn sections_of(
  servers: Fleet,
  from: Source,
  batches: [Batch],
  chosen: Policy,
  tried: Percent?,
) -> List<Section> {
  claim if succeeds {
    result.size == batches.size
      and every i in 0..batches.size { result[i].is_for(batches[i], servers, chosen, tried) }
  }

  order = largest_first(batches)
  found = cores.map(order, at => section_of(servers, from, batches[at], chosen, tried))
  prove every i in 0..order.size { found[i].is_for(batches[order[i]], servers, chosen, tried) }

  var sections = List.filled(batches.size, Section {})
  for i, section in take found {
    invariant every at in order[..i] { sections[at].is_for(batches[at], servers, chosen, tried) }

    sections[order[i]] = section
  }

  sections
}

fn headline(tally: Tally, zones: Str, tried: Percent?) -> Text {
  services = tally.shown.with_noun("service", "services")
  percent_tried = tried else {
    if tally.blocked == 0 { return "Yes: all traffic can leave {zones}.\n" }
    return "No: {tally.blocked.with_commas()} of {services} can't fully leave {zones}.\n"
  }

  answer = if tally.blocked == 0 {
    "Yes: every service can"
  } else {
    "No: {tally.blocked.with_commas()} of {services} can't"
  }

  "{answer} move {percent_tried}% out of {zones}. The peaks below are for that shift.\n"
}

pub data Report {
  is_safe: Bool,
  pieces: List<List<u8>>,  // the text to print, which ends with the notes
  notes: Text,
  shifts: List<Shift>,  // one for each service
  overloaded: Int,      // how many of those move some traffic and leave a receiver past a limit
}

// What has to come with the routes for these shifts.
pub fn Report.routes_warning(self) -> Text {
  claim result.is_empty() == (@overloaded == 0)

  if @overloaded == 0 { return "" }
  "Unsafe routes. Services with a server past a limit: {@overloaded}.\n"
}

// Plans every service. Only tests change `batch_work`.
pub fn make(
  servers: Fleet,
  from: Source,
  chosen: Policy,
  tried: Percent?,
  batch_work: Int = usual_work,
) -> Report {
  claim if succeeds {
    are_answers(result.shifts, servers, servers.services, chosen, tried)
      and result.is_safe == all_move(result.shifts, servers, servers.services, chosen, tried)
      and (result.overloaded == 0) == all_are_safe(result.shifts, servers, servers.services, chosen)
  }

  // The report ends with just the notes that it passes on.
  claim if succeeds and not result.notes.is_empty() {
    result.pieces.last() is some(last) and last == "\n".bytes + result.notes.bytes
  }

  batches = batches_of(servers.services, batch_work)
  sections = sections_of(servers, from, batches, chosen, tried)
  var shifts = List<Shift>(), tally = Tally {}, notes = ""
  var service_rows = List<Rows>(), limiter_rows = List<Rows>()
  for at, section in take sections {
    invariant shifts.size == if at == 0 { 0 } else { batches[at - 1].end }
    invariant are_tallied(shifts, tally, servers, servers.services[..shifts.size], chosen, tried)

    shifts.extend(section.shifts)
    tally.shown += section.tally.shown
    tally.blocked += section.tally.blocked
    tally.overloaded += section.tally.overloaded
    tally.stale_sources += section.tally.stale_sources
    tally.busy_blanks += section.tally.busy_blanks
    notes.add(section.notes)
    service_rows.push(section.service_rows)
    if not section.limiter_rows.is_empty() { limiter_rows.push(section.limiter_rows) }
  }

  zones = printf.replace_control_chars(chosen.zones.join(", "))
  var top = headline(tally, zones, tried)
  if chosen.spread is :room {
    top.add("Spread by room, so each server needs its own weight.\n")
  }

  var pieces: List<List<u8>> = [concat([top, "\n"])]
  pieces.append(grid.format(service_header(chosen.spread), 1, service_rows))
  if not limiter_rows.is_empty() {
    pieces.push(concat(["\n{limiter_title(chosen.spread)}:\n"]))
    pieces.append(grid.format(limiter_header(chosen.spread), 4, limiter_rows))
  }

  if tally.stale_sources > 0 {
    notes.add(
      "Stale readings in {zones}: {tally.stale_sources}. There may be more traffic to move than is shown.\n"
    )
  }

  if tally.busy_blanks > 0 {
    notes.add(
      "Servers with traffic but no capacity or memory: {tally.busy_blanks}. "
        + "This answer holds only if they're sent no more.\n"
    )
  }

  if not notes.is_empty() { pieces.push(concat(["\n", notes])) }
  Report { is_safe: tally.blocked == 0, pieces, notes, shifts, overloaded: tally.overloaded }
}
