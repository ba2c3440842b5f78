// Words the answer for a responder: yes or no, a row for each service, what limits it, and notes.
import printf
import ./fleet { Fleet, Service }
import ./grid { Rows }
import ./model { Percent }
import ./plan { Plan }
import ./policy { Policy, Spread }
import ./pool { Pool }
import ./source { Source }
import ./units { permille_up }

pub data Report {
  pieces: List<List<u8>>,  // the text to print
  notes: Text,
}

// The text ends with just the notes that are passed on.
pub spec fn Report.ends_with_notes(self) -> Bool {
  @notes.is_empty() or (@pieces.last() is some(last) and last == "\n".bytes + @notes.bytes)
}

// The report's rows and notes for some services in a row. Cores fill these side by side.
pub type Section {
  service_count: Int = 0,
  service_rows: Rows = Rows(),
  limiter_rows: Rows = Rows(),
  no_receiver_notes: Text = "",
  stale_sources: Int = 0,
  busy_without_capacity: Int = 0,
}

pub fn Section.new() -> Section { Section {} }

pub fn Section.add(
  edit self,
  servers: Fleet,
  from: Source,
  service: Service,
  pool: Pool,
  made: Plan,
  spread: Spread,
) {
  receivers = pool.count(:receiver)
  full = if spread is :room { pool.count(:full) } else { none }
  @service_count += 1
  add_service_row(edit @service_rows, service.name, made, receivers, full, pool.count(:stale))
  add_limiter_rows(edit @limiter_rows, servers, from, service, pool, made)
  if made.traffic > 0 and receivers == 0 { @no_receiver_notes.add(no_receiver_note(service.name)) }
  @stale_sources += pool.count(:stale_source)
  @busy_without_capacity += pool.count_busy_without_capacity()
}

// `blocked` is how many services can't move what was asked.
pub fn make(take sections: List<Section>, blocked: Int, chosen: Policy, tried: Percent?) -> Report {
  claim result.ends_with_notes()

  zones = printf.replace_control_chars(chosen.zones.join(", "))
  var top = headline(blocked, sections.sum(section => section.service_count), zones, tried)
  if chosen.spread is :room {
    top.add("Spread by room, so each server needs its own weight.\n")
  }

  notes = notes_of(sections, zones)
  var pieces: List<List<u8>> = [concat([top, "\n"])]
  pieces.append(tables_of(sections, chosen.spread))
  if not notes.is_empty() { pieces.push(concat(["\n", notes])) }
  Report { pieces, notes }
}

fn headline(blocked: Int, service_count: Int, zones: Str, tried: Percent?) -> Text {
  services = service_count.with_noun("service", "services")
  percent_tried = tried else {
    if blocked == 0 { return "Yes: all traffic can leave {zones}.\n" }
    return "No: {blocked.with_commas()} of {services} can't fully leave {zones}.\n"
  }

  answer = if blocked == 0 {
    "Yes: every service can"
  } else {
    "No: {blocked.with_commas()} of {services} can't"
  }

  "{answer} move {percent_tried}% out of {zones}. The peaks below are for that shift.\n"
}

fn tables_of(take sections: List<Section>, spread: Spread) -> List<List<u8>> {
  var service_rows = List<Rows>(), limiter_rows = List<Rows>()
  for section in take sections {
    service_rows.push(section.service_rows)
    if not section.limiter_rows.is_empty() { limiter_rows.push(section.limiter_rows) }
  }

  var pieces = grid.format(service_header(spread), 1, service_rows)
  if not limiter_rows.is_empty() {
    pieces.push(concat(["\n{limiter_title(spread)}:\n"]))
    pieces.append(grid.format(limiter_header(spread), 4, limiter_rows))
  }

  pieces
}

fn service_header(spread: Spread) -> List<Str> {
  var names: List<Str> = ["service", "rps", "safe rps", "safe", "receivers"]
  if spread is :room { names.push("full") }
  names + ["stale", "peak load", "worst delay", "peak memory"]
}

fn add_service_row(edit rows: Rows, name: Str, made: Plan, receivers: Int, full: Int?, stale: Int) {
  rows.add_text(name)
  rows.add_rate(made.traffic)
  rows.add_rate(made.safe_shift)
  if made.traffic == 0 {
    rows.add_text("-")
  } else {
    rows.add_percent(units.permille_down(made.safe_shift, made.traffic))
  }

  rows.add_count(receivers)
  if full is some(count) { rows.add_count(count) }
  rows.add_count(stale)
  if receivers == 0 {
    for _ in 0..3 { rows.add_text("-") }
    return
  }

  rows.add_percent(made.peaks.load)
  if made.peaks.delay_micros() is some(micros) {
    rows.add_delay(micros)
  } else {
    rows.add_text("unbounded")
  }

  rows.add_percent(made.peaks.memory)
}

table limiter_title(spread: Spread) -> Str {
  :capacity => "The first servers to pass a limit"
  :room     => "The servers with the least room"
}

fn limiter_header(spread: Spread) -> List<Str> {
  amount = if spread is :room { "room rps" } else { "beyond rps" }
  ["service", "server", "zone", "limit", amount, "load now", "memory now"]
}

fn add_limiter_rows(
  edit rows: Rows,
  servers: Fleet,
  from: Source,
  service: Service,
  pool: Pool,
  made: Plan,
) {
  for limiter in made.limiters {
    label = servers.label(from, service, limiter.at)
    reading = pool.reading(limiter.at)
    rows.add_text(service.name)
    rows.add_text(label.name)
    rows.add_text(label.zone)
    rows.add_text(units.limits_passed(limiter.verdict))
    rows.add_rate(limiter.threshold)
    rows.add_percent(permille_up(reading.rate, reading.capacity))
    rows.add_percent(permille_up(reading.memory_used, reading.memory))
  }
}

fn notes_of(sections: [Section], zones: Str) -> Text {
  var notes = ""
  for section in sections { notes.add(section.no_receiver_notes) }
  notes.add(stale_note(sections.sum(section => section.stale_sources), zones))
  notes.add(no_capacity_note(sections.sum(section => section.busy_without_capacity)))
  notes
}

fn no_receiver_note(service: Str) -> Text {
  "{printf.replace_control_chars(service)} has no server that can receive traffic.\n"
}

fn stale_note(count: Int, zones: Str) -> Text {
  if count == 0 { return "" }
  "Stale readings in {zones}: {count}. There may be more traffic to move than is shown.\n"
}

fn no_capacity_note(count: Int) -> Text {
  if count == 0 { return "" }
  "Servers with traffic but no capacity or memory: {count}. "
    + "This answer holds only if they're sent no more.\n"
}

// What has to come with the routes, if this many services' shifts aren't safe.
pub fn routes_warning(overloaded: Int) -> Text {
  claim result.is_empty() == (overloaded == 0)

  if overloaded == 0 { return "" }
  "Unsafe routes. Services with a server past a limit: {overloaded}.\n"
}
