// Words the answer for a responder: yes or no, a row for each service, and what limits it.
import printf
import unicode
import ./fleet { Fleet, Label, Service }
import ./model { Limits, Percent, Reading }
import ./plan { Plan }
import ./policy { Policy }
import ./pool { Pool }
import ./search
import ./units { percent, permille_up, thousandths }

// What the report needs to know of a service. `readings` are those of the plan's limiters.
pub data Finding {
  plan: Plan,
  readings: List<Reading>,
  sources: Int,
  stale_sources: Int,
  receivers: Int,
  stale: Int,
}

pub fn examine(servers: Pool, limits: Limits, tried: Percent?) -> Finding {
  made = plan.make(servers, limits, tried)
  stale_sources = servers.count(:stale_source)
  Finding {
    readings: made.limiters.map(limiter => servers.reading(limiter.at)),
    plan: made,
    sources: servers.count(:source) + stale_sources,
    stale_sources,
    receivers: servers.count(:receiver),
    stale: servers.count(:stale),
  }
}

fn service_row(service: Service, plan: Plan, summary: Finding) -> List<Text> {
  share = if plan.traffic == 0 { "-" } else { units.percent_down(plan.safe_shift, plan.traffic) }
  delay = if plan.peaks.delay_micros() is some(micros) {
    "{thousandths(micros)}ms"
  } else {
    "unbounded"
  }

  peaks: List<Text> = if summary.receivers == 0 {
    ["-", "-", "-"]
  } else {
    [percent(plan.peaks.load), delay, percent(plan.peaks.memory)]
  }

  amounts: List<Text> = [
    service.name,
    thousandths(plan.traffic),
    thousandths(plan.safe_shift),
    share,
  ]
  amounts + ["{summary.receivers}", "{summary.stale}"] + peaks
}

fn limiter_row(
  service: Service,
  limiter: search.Limiter,
  server: Label,
  reading: Reading,
) -> List<Text> {
  [
    service.name,
    server.name,
    server.zone,
    units.limits_passed(limiter.verdict),
    thousandths(limiter.safe_shift),
    percent(permille_up(reading.rate, reading.capacity)),
    percent(permille_up(reading.memory_used, reading.memory)),
  ]
}

// The first `text_columns` are aligned left, and the numbers after them right.
fn table_text(header: Str, text_columns: Int, rows: [List<Text>]) -> Text {
  names: List<Text> = header.split(',').map(name => Text(name))
  alignments =
    List.filled_by(names.size, at => if at < text_columns { unicode.Align.left } else { :right })
  unicode.format_table([names] + rows, alignments)
}

pub fn blocked_count(findings: [Finding], tried: Percent?) -> Int {
  findings.count(finding => not finding.plan.can_move(tried else 100))
}

fn headline(blocked: Int, service_count: Int, zones: Str, tried: Percent?) -> Text {
  services = service_count.with_noun("service", "services")
  percent_tried = tried else {
    if blocked == 0 { return "Yes: all traffic can leave {zones}.\n" }
    return "No: {blocked.with_commas()} of {services} can't fully leave {zones}.\n"
  }

  answer = if blocked == 0 {
    "Yes: every service can"
  } else {
    "No: {blocked.with_commas()} of {services} can't"
  }

  "{answer} move {percent_tried}% out of {zones}. The peaks below are for that shift.\n"
}

// Leaves out the services that have no server in a drained zone.
pub fn text(servers: Fleet, findings: [Finding], policy: Policy, tried: Percent?) -> Text {
  require findings.size == servers.services.size

  var service_rows = List<List<Text>>(), limiter_rows = List<List<Text>>()
  var notes = "", stale_sources = 0
  for at, service in servers.services {
    summary = findings[at]
    plan = summary.plan
    if summary.sources == 0 { continue }
    service_rows.push(service_row(service, plan, summary))
    for i, limiter in plan.limiters {
      limiter_rows.push(
        limiter_row(service, limiter, servers.label(service, limiter.at), summary.readings[i])
      )
    }

    stale_sources += summary.stale_sources
    if plan.traffic > 0 and summary.receivers == 0 {
      notes.add(
        "{printf.replace_control_chars(service.name)} has no server that can receive traffic.\n"
      )
    }
  }

  zones = printf.replace_control_chars(policy.zones.join(", "))
  var out = headline(blocked_count(findings, tried), service_rows.size, zones, tried) + "\n"
  out.add(
    table_text(
      "service,rps,safe rps,safe,receivers,stale,peak load,worst delay,peak memory",
      1,
      service_rows,
    )
  )
  if not limiter_rows.is_empty() {
    out.add("\nThe first servers to pass a limit:\n")
    out.add(table_text("service,server,zone,limit,beyond rps,load now,memory now", 4, limiter_rows))
  }

  if stale_sources > 0 {
    notes.add(
      "Stale readings in {zones}: {stale_sources}. There may be more traffic to move than is shown.\n"
    )
  }

  if notes.is_empty() { out } else { "{out}\n{notes}" }
}
