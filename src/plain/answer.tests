// The plain version of the whole program, which the tests hold the fast one to. It shares nothing
// with that but the model and the Policy record.
import csv
import unicode
import ../model { Percent }
import ../policy { Policy }
import ./plan { role_of }
import ./report
import ./snapshot { Server, Service }
import ./units { thousandths }

// `warnings` go to standard error if the routes are printed.
pub data Outputs { is_safe: Bool, report: Text, forecast: Text, routes: Text, warnings: Text }

pub type Answer = refused(Text) | given(Outputs)

const header = "server,service,zone,role,rps,change_rps,new_rps,"
  + "load_percent,delay_ms,memory_percent,past_limit\n"

// It's empty for a server that has none of the resource.
fn percent_cell(part: i128, whole: Int) -> Text {
  if whole == 0 { "" } else { units.tenths(units.permille_up(part, whole)) }
}

fn add_row(edit out: Text, service: Str, server: Server, change: Int, policy: Policy) {
  reading = server.reading
  forecast = model.predict(reading, change, policy.limits)
  cells: List<Text> = [
    server.name,
    service,
    server.zone,
    role_of(server, policy).name,
    thousandths(reading.rate),
    thousandths(change),
    thousandths(forecast.rate),
    percent_cell(forecast.rate, reading.capacity),
    if forecast.delay_micros is some(micros) { thousandths(micros) } else { "" },
    percent_cell(forecast.memory_hundredths, Int(reading.memory) * 100),
    units.limits_passed(forecast.verdict),
  ]

  csv.add_exact_row(edit out, cells, ',', :lf)
}

fn add_routes(edit out: Text, service: Service, changes: [Int]) {
  for zone in Set.of(service.servers.map(server => server.zone)).keys().sorted() {
    var rate = 0, change = 0
    for at, server in service.servers {
      if server.zone == zone {
        (rate, change) = (rate + server.reading.rate, change + changes[at])
      }
    }

    if change == 0 { continue }
    numbers = [rate, change, rate + change].map(count => thousandths(count))
    csv.add_exact_row(edit out, [service.name, zone] + numbers, ',', :lf)
  }
}

fn is_overloaded(service: Service, changes: [Int], policy: Policy) -> Bool {
  if changes.all(change => change == 0) { return false }
  for at, server in service.servers {
    verdict = model.predict(server.reading, changes[at], policy.limits).verdict
    if role_of(server, policy) is :receiver and not verdict.is_safe() { return true }
  }

  false
}

fn unknown_name(services: [Service], policy: Policy) -> Text? {
  for zone in policy.zones {
    if not services.any(service => service.servers.any(server => server.zone == zone)) {
      return "the snapshot has no zone called {zone}"
    }
  }

  var unseen = copy policy.excluded
  for service in services {
    for server in service.servers {
      _ = unseen.swap_remove(server.name)
      _ = unseen.swap_remove(server.zone)
    }
  }

  known =
    services.flat_map(service => service.servers).flat_map(server => [server.name, server.zone])
  unknown_targets = policy.targets.keys().sorted().filter(name => not known.has(name))
  (unseen.keys() + unknown_targets).first()
    .map(name => "the snapshot has no server or zone called {name}")
}

fn bare(zone: Str) -> Text {
  visible = zone.char_list().filter(char => not unicode.is_default_ignorable(char))
  trimmed = Text(unicode.trim(visible.map(char => "{char}").join("")))
  unicode.nfd(unicode.fold_full(unicode.nfd(trimmed)))
}

fn written(zone: Str) -> Text {
  zone.char_list()
    .map(char => if unicode.is_default_ignorable(char) {
      "U+" + Int(char).hex(4).upper_ascii()
    } else {
      "{char}"
    })
    .join("")
}

fn look_alike(services: [Service], policy: Policy) -> Text? {
  servers = services.flat_map(service => service.servers).sorted_by(server => server.line)
  zones = Set.of(servers.map(server => server.zone)).keys()
  named = zones.filter(zone => policy.zones.has(zone) or policy.excluded.has(zone))
  for zone in zones {
    if not named.has(zone) and named.first_where(other => bare(other) == bare(zone)) is some(twin) {
      return "the zones \"{written(zone)}\" and \"{written(twin)}\" look alike: "
        + "drain or exclude \"{written(zone)}\" too, or correct the snapshot"
    }
  }

  none
}

pub fn answer(bytes: [u8], policy: Policy, tried: Percent?) -> Answer {
  if not bytes.ends_with("\n") {
    return :refused("the snapshot may be cut off: its last line needs a line break")
  }

  var line = 1
  for byte in bytes {
    if byte == 0 {
      return :refused("line {line}: there's a zero byte, so rows may have been wiped")
    }

    if byte == '\n' { line += 1 }
  }

  text = bytes.utf8() else return :refused("the snapshot isn't UTF-8")
  services = snapshot.parse(text) catch e { return :refused("line {e.line}: {e.reason}") }
  if unknown_name(services, policy) is some(message) { return :refused(message) }
  if look_alike(services, policy) is some(message) { return :refused(message) }

  plans = services.map(service => plan.make(service.servers, policy, tried))
  var forecast = Text(header), routes = "service,zone,rps,change_rps,new_rps\n"
  var overloaded = 0
  for i, service in services {
    overloaded += Int(is_overloaded(service, plans[i].changes, policy))
    add_routes(edit routes, service, plans[i].changes)
    for at, server in service.servers {
      add_row(edit forecast, service.name, server, plans[i].changes[at], policy)
    }
  }

  (printed, notes) = report.text(services, plans, policy, tried)
  warning = if overloaded == 0 {
    ""
  } else {
    "Unsafe routes. Services with a server past a limit: {overloaded}.\n"
  }

  is_safe = report.blocked_count(plans, tried) == 0
  :given(Outputs { is_safe, report: printed, forecast, routes, warnings: notes + warning })
}
