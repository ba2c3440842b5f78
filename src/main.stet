import cli
import io
import parallel
import system
import ./forecast
import ./model { Limits, Percent }
import ./plan
import ./policy { Policy }
import ./report
import ./snapshot { Service }

type Zones = List<Text> where it.size > 0
type Span = Duration where it >= 0s, "can't be negative"

// Finds how much of each service's traffic can safely leave the given zones. Exits with 0 if all of
// it can, 1 if it can't, and 2 if there's no answer.
data Options {
  snapshot: cli.FileOrDash,
  zones: Zones,
  forecast: cli.File?,  // write each server's predicted load, delay and memory here, as CSV
  tried: Percent?,  // predict moving this much of the traffic, even if it isn't safe
  exclude: List<Text>,  // send nothing to this server or zone (may be repeated)
  max_load: Percent = 80,  // the limit on a server's rate, as a percentage of its capacity
  max_delay: Span = 100ms,  // the limit on a request's mean time, waiting and being served
  max_memory: Percent = 90,  // the limit on a server's memory in use
  memory_growth: Percent = 100,  // how much of its memory a server takes from idle to full load
  max_age: Span = 60s,  // a reading that's older than this is stale
}

Options is cli.Cli {
  snapshot as "SNAPSHOT",
  zones as "ZONE",
  forecast as "--forecast FILE",
  tried as "--try PERCENT",
  exclude as "--exclude NAME",
  max_load as "--max-load PERCENT",
  max_memory as "--max-memory PERCENT",
  memory_growth as "--memory-growth PERCENT"
}

data Refusal { message: Text }

fn Options.policy(self) -> Policy {
  Policy {
    zones: @zones,
    max_age: @max_age,
    excluded: Set.of(@exclude),
    limits: Limits {
      load: @max_load,
      delay_micros: @max_delay.micros(),
      memory: @max_memory,
      memory_growth: @memory_growth,
    },
  }
}

fn read_snapshot(file: cli.FileOrDash) -> List<Service> {
  text = io.reader_or_stdin(file.path()).read_all().into_text()
    else fail Refusal { message: "the snapshot isn't UTF-8" }
  snapshot.parse(text) catch e { fail Refusal { message: "line {e.line}: {e.reason}" } }
}

// A misspelled zone has no traffic, so it would look safe to drain, and a misspelled exclusion
// would let its server receive traffic.
fn check_names(services: [Service], policy: Policy) {
  for zone in policy.zones {
    if not services.any(service => service.servers.any(server => server.zone.value == zone)) {
      fail Refusal { message: "the snapshot has no zone called {zone}" }
    }
  }

  var unseen = copy policy.excluded
  for service in services {
    if unseen.is_empty() { break }
    for server in service.servers {
      _ = unseen.swap_remove(server.name)
      _ = unseen.swap_remove(server.zone)
    }
  }

  if unseen.keys().first() is some(name) {
    fail Refusal { message: "the snapshot has no server or zone called {name}" }
  }
}

// Returns whether the answer is yes.
fn run(options: Options) -> Bool {
  if options.forecast is some(out) and options.snapshot.file() is some(input) {
    if io.is_same_file(out.path(), input.path()) {
      fail Refusal { message: "the forecast would overwrite the snapshot" }
    }
  }

  policy = options.policy()
  services = read_snapshot(options.snapshot)
  check_names(services, policy)
  plans =
    parallel.map(services, service => plan.make(service.pool(policy), policy.limits, options.tried))

  if options.forecast is some(out) {
    io.save_or_print(out.path(), add => forecast.write(services, plans, policy, add))
  }

  io.write_stdout(report.text(services, plans, policy, options.tried))
  report.blocked_count(plans, options.tried) == 0
}

fn main() -> u8 {
  options = cli.read<Options>("drain") catch e { return cli.report(e) }
  is_safe = run(options) catch failure {
    return match failure {
      Refusal(refusal) => io.report(2, "drain: {system.unquoted_line(refusal.message)}")
      io.Error(e) => io.report(2, "drain: {e}")
    }
  }

  if is_safe { 0 } else { 1 }
}
