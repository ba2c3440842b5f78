import cli
import cores
import io
import system
import ./fleet { Fleet }
import ./forecast
import ./load { Source }
import ./model { Limits, Percent }
import ./policy { Policy }
import ./report
import ./snapshot

type Zones = List<Text> where it.size > 0
type Span = Duration where it >= 0s, "can't be negative"

// Finds how much of each service's traffic can safely leave the given zones. Exits with 0 if all of
// it can, 1 if it can't, and 2 if there's no answer.
data Options {
  snapshot: cli.FileOrDash,
  zones: Zones,
  forecast: cli.File?,  // write each server's predicted load, delay and memory here, as CSV
  tried: Percent?,  // predict moving this much of the traffic, even if it isn't safe
  exclude: List<Text>,  // send nothing to this server or zone (may be repeated)
  max_load: Percent = 80,  // the limit on a server's rate, as a percentage of its capacity
  max_delay: Span = 100ms,  // the limit on a request's mean time, waiting and being served
  max_memory: Percent = 90,  // the limit on a server's memory in use
  memory_growth: Percent = 100,  // how much of its memory a server takes from idle to full load
  max_age: Span = 60s,  // a reading that's older than this is stale
}

Options is cli.Cli {
  snapshot as "SNAPSHOT",
  zones as "ZONE",
  forecast as "--forecast FILE",
  tried as "--try PERCENT",
  exclude as "--exclude NAME",
  max_load as "--max-load PERCENT",
  max_memory as "--max-memory PERCENT",
  memory_growth as "--memory-growth PERCENT"
}

data Refusal { message: Text }

fn Options.policy(self) -> Policy {
  Policy {
    zones: @zones,
    max_age: @max_age,
    excluded: Set.of(@exclude),
    limits: Limits {
      load: @max_load,
      delay_micros: @max_delay.micros(),
      memory: @max_memory,
      memory_growth: @memory_growth,
    },
  }
}

// Only a plain file can be read in several places at once. One in /proc has no size.
fn open_snapshot(operand: cli.FileOrDash) -> Source {
  path = operand.path() else return :bytes(io.stdin().read_all())
  file = io.open(path)
  stat = file.stat()
  if stat.kind is :file and stat.size > 0 {
    :file(file, stat.size)
  } else {
    :bytes(file.into_reader().read_all())
  }
}

fn read_snapshot(source: Source, policy: Policy) -> Fleet {
  seed = u64(Random.below(1 << 62))
  load.read(source, policy, seed, load.Sizes { max_parts: cores.count() }) catch failure {
    match failure {
      load.NotUtf8(_) => fail Refusal { message: "the snapshot isn't UTF-8" }
      snapshot.Invalid(e) => fail Refusal { message: "line {e.line}: {e.reason}" }
      io.Error(e) => fail e
    }
  }
}

// A misspelled zone has no traffic, so it would look safe to drain, and a misspelled exclusion
// would let its server receive traffic.
fn check_names(servers: Fleet, policy: Policy) {
  for zone in policy.zones {
    if not servers.has_zone(zone) {
      fail Refusal { message: "the snapshot has no zone called {zone}" }
    }
  }

  if policy.excluded.all(name => servers.has_zone(name) or servers.has_excluded(name)) { return }
  var unseen = copy policy.excluded
  for service in servers.services {
    for at in 0..service.size {
      label = servers.label(service, at)
      _ = unseen.swap_remove(label.name)
      _ = unseen.swap_remove(label.zone)
    }
  }

  name = unseen.keys().first() else panic("one of them wasn't found")
  fail Refusal { message: "the snapshot has no server or zone called {name}" }
}

// Returns whether the answer is yes.
fn run(options: Options) -> Bool {
  if options.forecast is some(out) and options.snapshot.file() is some(input) {
    if io.is_same_file(out.path(), input.path()) {
      fail Refusal { message: "the forecast would overwrite the snapshot" }
    }
  }

  policy = options.policy()
  servers = read_snapshot(open_snapshot(options.snapshot), policy)
  check_names(servers, policy)
  answer = report.make(servers, policy, options.tried)
  if options.forecast is some(out) {
    forecast.save(out.path(), servers, answer.shifts, policy.limits)
  }

  for piece in answer.pieces { io.write_stdout(piece) }
  answer.is_safe
}

fn main() -> u8 {
  options = cli.read<Options>("drain") catch e { return cli.report(e) }
  is_safe = run(options) catch failure {
    return match failure {
      Refusal(refusal) => io.report(2, "drain: {system.unquoted_line(refusal.message)}")
      io.Error(e) => io.report(2, "drain: {e}")
    }
  }

  if is_safe { 0 } else { 1 }
}
