// The plain version of the report.
import printf
import unicode
import ../model { Percent }
import ../policy { Policy }
import ./plan { Limiter, Plan, role_of }
import ./snapshot { Service }
import ./units { percent, permille_up, thousandths }

// One service's servers after its shift. The peaks are over its receivers, in tenths of a percent.
data Summary {
  sources: Int = 0,
  stale_sources: Int = 0,
  receivers: Int = 0,
  full: Int = 0,
  stale: Int = 0,
  busy_without_capacity: Int = 0,
  peak_load: Int = 0,
  peak_memory: Int = 0,
  worst_delay_micros: Int = 0,
  is_saturated: Bool = false,
}

fn summarize(service: Service, changes: [Int], policy: Policy) -> Summary {
  var summary = Summary {}
  for at, server in service.servers {
    match role_of(server, policy) {
      :source => {
        summary.sources += 1
        summary.stale_sources += Int(server.age > policy.max_age)
      }
      :receiver => summary.add_receiver(server.reading, changes[at], policy.limits)
      :full => summary.full += 1
      :stale => summary.stale += 1
      :no_capacity => summary.busy_without_capacity += Int(server.reading.rate > 0)
      :excluded => {}
    }
  }

  summary
}

fn Summary.add_receiver(edit self, reading: model.Reading, change: Int, limits: model.Limits) {
  forecast = model.predict(reading, change, limits)
  @receivers += 1
  @peak_load = max(@peak_load, permille_up(forecast.rate, reading.capacity))
  @peak_memory =
    max(@peak_memory, permille_up(forecast.memory_hundredths, Int(reading.memory) * 100))
  match forecast.delay_micros {
    some(micros) => @worst_delay_micros = max(@worst_delay_micros, micros)
    none => @is_saturated = true
  }
}

fn service_row(service: Service, plan: Plan, summary: Summary, by_room: Bool) -> List<Text> {
  share = if plan.traffic == 0 { "-" } else { units.percent_down(plan.safe_shift, plan.traffic) }
  delay = if summary.is_saturated {
    "unbounded"
  } else {
    "{thousandths(summary.worst_delay_micros)}ms"
  }

  peaks: List<Text> = if summary.receivers == 0 {
    ["-", "-", "-"]
  } else {
    [percent(summary.peak_load), delay, percent(summary.peak_memory)]
  }

  amounts: List<Text> = [
    service.name,
    thousandths(plan.traffic),
    thousandths(plan.safe_shift),
    share,
  ]
  full: List<Text> = if by_room { ["{summary.full}"] } else { [] }
  amounts + ["{summary.receivers}"] + full + ["{summary.stale}"] + peaks
}

fn limiter_row(service: Service, limiter: Limiter) -> List<Text> {
  server = service.servers[limiter.at]
  reading = server.reading
  [
    service.name,
    server.name,
    server.zone,
    units.limits_passed(limiter.verdict),
    thousandths(limiter.threshold),
    percent(permille_up(reading.rate, reading.capacity)),
    percent(permille_up(reading.memory_used, reading.memory)),
  ]
}

fn shortened(cell: Str) -> Text {
  if cell.size > 255 { "{cell.first_bytes(255)}..." } else { cell }
}

// The first `text_columns` are aligned left, and the numbers after them right.
fn table_text(header: Str, text_columns: Int, rows: [List<Text>]) -> Text {
  names: List<Text> = header.split(',').map(name => Text(name))
  alignments =
    List.filled_by(names.size, at => if at < text_columns { unicode.Align.left } else { :right })
  unicode.format_table([names] + rows.map(row => row.map(cell => shortened(cell))), alignments)
}

pub fn blocked_count(plans: [Plan], tried: Percent?) -> Int {
  plans.count(plan => not plan.can_move(tried else 100))
}

fn headline(blocked: Int, service_count: Int, zones: Str, tried: Percent?) -> Text {
  services = service_count.with_noun("service", "services")
  percent_tried = tried else {
    if blocked == 0 { return "Yes: all traffic can leave {zones}.\n" }
    return "No: {blocked.with_commas()} of {services} can't fully leave {zones}.\n"
  }

  answer = if blocked == 0 {
    "Yes: every service can"
  } else {
    "No: {blocked.with_commas()} of {services} can't"
  }

  "{answer} move {percent_tried}% out of {zones}. The peaks below are for that shift.\n"
}

// Returns the whole report, and its notes alone. Leaves out the services that have no server in a
// drained zone.
pub fn text(services: [Service], plans: [Plan], policy: Policy, tried: Percent?) -> (Text, Text) {
  require plans.size == services.size

  by_room = policy.spread is :room
  var service_rows = List<List<Text>>(), limiter_rows = List<List<Text>>()
  var notes = "", stale_sources = 0, busy_without_capacity = 0
  for at, service in services {
    plan = plans[at]
    summary = summarize(service, plan.changes, policy)
    if summary.sources == 0 { continue }
    service_rows.push(service_row(service, plan, summary, by_room))
    for limiter in plan.limiters { limiter_rows.push(limiter_row(service, limiter)) }
    stale_sources += summary.stale_sources
    busy_without_capacity += summary.busy_without_capacity
    if plan.traffic > 0 and summary.receivers == 0 {
      notes.add(
        "{printf.replace_control_chars(service.name)} has no server that can receive traffic.\n"
      )
    }
  }

  zones = printf.replace_control_chars(policy.zones.join(", "))
  var out = headline(blocked_count(plans, tried), service_rows.size, zones, tried)
  out.add(if by_room { "Spread by room, so each server needs its own weight.\n\n" } else { "\n" })
  full = if by_room { "full," } else { "" }
  out.add(
    table_text(
      "service,rps,safe rps,safe,receivers,{full}stale,peak load,worst delay,peak memory",
      1,
      service_rows,
    )
  )
  if not limiter_rows.is_empty() and by_room {
    out.add("\nThe servers with the least room:\n")
    out.add(table_text("service,server,zone,limit,room rps,load now,memory now", 4, limiter_rows))
  } else if not limiter_rows.is_empty() {
    out.add("\nThe first servers to pass a limit:\n")
    out.add(table_text("service,server,zone,limit,beyond rps,load now,memory now", 4, limiter_rows))
  }

  if stale_sources > 0 {
    notes.add(
      "Stale readings in {zones}: {stale_sources}. There may be more traffic to move than is shown.\n"
    )
  }

  if busy_without_capacity > 0 {
    notes.add("Servers with traffic but no capacity or memory: {busy_without_capacity}. ")
    notes.add("This answer holds only if they're sent no more.\n")
  }

  (if notes.is_empty() { out } else { "{out}\n{notes}" }, notes)
}
