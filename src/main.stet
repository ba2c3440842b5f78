import cli
import cores
import io
import system
import unix { Stderr }
import ./fleet { Fleet }
import ./forecast
import ./likeness
import ./load
import ./model { Limits, Percent }
import ./plan { Shift }
import ./policy { Policy, Spread }
import ./report { Report }
import ./routes
import ./snapshot
import ./source { Source }

type Zones = List<Text> where it.size > 0
type Span = Duration where it >= 0s, "can't be negative"

// Finds how much of each service's traffic can safely leave the given zones. Exits with 0 if all of
// it can, 1 if it can't, and 2 if there's no answer.
data Options {
  snapshot: cli.FileOrDash,
  zones: Zones,
  forecast: cli.File?,  // write each server's predicted load, delay and memory here, as CSV
  routes: cli.FileOrDash?,  // write each service's change in each zone here, as CSV
  tried: Percent?,  // predict moving this much of the traffic, even if it isn't safe
  spread: Spread = :capacity,  // share the traffic out in proportion to this
  to: List<Text>,  // send the traffic only to this server or zone
  exclude: List<Text>,  // send nothing to this server or zone
  max_load: Percent = 80,  // the limit on a server's rate, as a percentage of its capacity
  max_delay: Span = 100ms,  // the limit on a request's mean time, waiting and being served
  max_memory: Percent = 90,  // the limit on a server's memory in use
  memory_growth: Percent = 100,  // how much of its memory a server takes from idle to full load
  max_age: Span = 60s,  // a reading that's older than this is stale
}

Options is cli.Cli {
  snapshot as "SNAPSHOT",
  zones as "ZONE",
  forecast as "--forecast FILE",
  routes as "--routes FILE",
  tried as "--try PERCENT",
  spread as "--spread",
  to as "--to NAME",
  exclude as "--exclude NAME",
  max_load as "--max-load PERCENT",
  max_memory as "--max-memory PERCENT",
  memory_growth as "--memory-growth PERCENT"
}

data Refusal { message: Text }

// Routes that got out before the error can't be taken back, and so still need their warnings.
data LostOutput { error: io.Error, warnings: Text }

fn Options.policy(self) -> Policy {
  Policy {
    zones: @zones,
    max_age: @max_age,
    excluded: Set.of(@exclude),
    targets: Set.of(@to),
    spread: @spread,
    limits: Limits {
      load: @max_load,
      delay_micros: @max_delay.micros(),
      memory: @max_memory,
      memory_growth: @memory_growth,
    },
  }
}

fn Options.prints_routes(self) -> Bool { @routes is some(out) and out.path() is none }

fn read_snapshot(from: Source, policy: Policy, keeps_labels: Bool) -> Fleet {
  seed = Random.bytes(8).load_le64(0)
  load.read(from, policy, load.Settings {
    seed,
    max_parts: cores.count(),
    keeps_labels,
  }) catch failure {
    match failure {
      load.CutOff(_) => fail Refusal {
        message: "the snapshot may be cut off: its last line needs a line break",
      }
      load.NotUtf8(_) => fail Refusal { message: "the snapshot isn't UTF-8" }
      snapshot.Invalid(e) => fail Refusal { message: "line {e.line}: {e.reason}" }
      io.Error(e) => fail e
    }
  }
}

// Of several exclusions that aren't in the snapshot, this is the one that's complained of.
fn first_unseen(from: Source, policy: Policy) -> Text {
  servers = read_snapshot(from, policy, keeps_labels: true)
  var unseen = copy policy.excluded
  for service in servers.services {
    for at in 0..service.size {
      label = servers.label(from, service, at)
      _ = unseen.swap_remove(label.name)
      _ = unseen.swap_remove(label.zone)
    }
  }

  unseen.keys().first() else fail from.changed()
}

fn unseen_among(names: Set<Text>, servers: Fleet) -> List<Text> {
  names.keys().filter(name => not servers.has_zone(name) and not servers.has_named(name))
}

// A misspelled zone has no traffic, so it would look safe to drain. A misspelled exclusion would
// let its server receive traffic, and a misspelled target would leave its share to the others.
fn check_names(servers: Fleet, from: Source, policy: Policy) {
  claim if succeeds {
    every zone in policy.zones { servers.lists_zone(zone.bytes) }
  }

  for zone in policy.zones {
    if not servers.has_zone(zone) {
      fail Refusal { message: "the snapshot has no zone called {zone}" }
    }
  }

  name = match unseen_among(policy.excluded, servers) {
    [] => unseen_among(policy.targets, servers).min() else return
    [only] => only
    else => first_unseen(from, policy)
  }

  fail Refusal { message: "the snapshot has no server or zone called {name}" }
}

// Traffic that left a failing data center could go back to it under another spelling.
fn check_spellings(servers: Fleet, policy: Policy) {
  pair = likeness.find(servers, policy) else return
  (open, closed) = (likeness.shown(pair.open), likeness.shown(pair.closed))
  fail Refusal {
    message: "the zones \"{open}\" and \"{closed}\" look alike: "
      + "drain or exclude \"{open}\" too, or correct the snapshot",
  }
}

fn check_outputs(options: Options) {
  input = options.snapshot.path()
  if options.forecast is some(out) and source.is_same_file(input, out.path()) {
    fail Refusal { message: "the forecast would overwrite the snapshot" }
  }

  path = options.routes?.path() else return

  // A snapshot that's a link to nothing can't be followed, and is called missing later.
  if source.is_same_file(input, path)
      or (input is some(name) and not io.exists(name) and source.is_same_place(name, path)) {
    fail Refusal { message: "the routes would overwrite the snapshot" }
  }

  other = options.forecast?.path() else return
  if io.is_same_file(other, path) or source.is_same_place(other, path) {
    fail Refusal { message: "the routes would overwrite the forecast" }
  }
}

fn save_forecast(options: Options, servers: Fleet, shifts: [Shift], policy: Policy) {
  if options.forecast is some(out) { forecast.save(out.path(), servers, shifts, policy) }
}

fn is_stdout(out: cli.File) -> Bool {
  out.text() is "/dev/stdout" | "/dev/fd/1" | "/proc/self/fd/1"
}

// Neither file is replaced until both are written. What's printed can't be taken back, so that
// waits until the other is saved.
fn save_files(
  options: Options,
  servers: Fleet,
  shifts: [Shift],
  policy: Policy,
  edit are_routes_out: Bool,
) {
  out = options.routes?.file() else return save_forecast(options, servers, shifts, policy)
  job = routes.Writer(servers, shifts, policy)
  if is_stdout(out) {
    save_forecast(options, servers, shifts, policy)
    return job.save(out.path(), edit are_routes_out, () => {})
  }

  if options.forecast is some(other) and is_stdout(other) {
    job.save(out.path(), edit are_routes_out, () => {})
    return save_forecast(options, servers, shifts, policy)
  }

  job.save(out.path(), edit are_routes_out, () => {
    save_forecast(options, servers, shifts, policy)

    // On a disk that ignores case, two new names only turn out to be one file now.
    check_outputs(options)
  })
}

spec fn was_warned(lines: [u8]) -> Bool {
  lines.size == 0 or any Stderr.write(bytes) returned :done { bytes == lines }
}

// An answer whose warnings are lost doesn't count as one.
fn warn(lines: Str) {
  claim if succeeds { was_warned(lines.bytes) }

  if not lines.is_empty() and Stderr.write(lines) is :failed(_) {
    fail Refusal { message: "standard error can't be written" }
  }
}

// What standard error ends with, once any routes are out.
fn Options.warnings(self, answer: Report) -> Text {
  if @routes is none { return "" }
  if @prints_routes() { answer.notes + answer.routes_warning() } else { answer.routes_warning() }
}

fn write_answer(options: Options, servers: Fleet, answer: Report, policy: Policy) {
  warnings = options.warnings(answer)
  var are_routes_out = false
  {
    save_files(options, servers, answer.shifts, policy, edit are_routes_out)
    if options.prints_routes() {
      routes.Writer(servers, answer.shifts, policy).write(text => {
        io.write_stdout(text)
        are_routes_out = true
      })
    } else {
      for piece in answer.pieces { io.write_stdout(piece) }
    }
  } catch io.Error(error) {
    fail LostOutput { error, warnings: if are_routes_out { warnings } else { "" } }
  }

  warn(warnings)
}

// Returns whether the answer is yes.
fn run(options: Options) -> Bool {
  // The report is for the question that was asked, and gives the answer, the forecast and the
  // routes.
  claim if succeeds {
    any report.make returned made { made.is_safe == result }
  }

  // Any routes come with their warning, and printed ones with the report's notes.
  claim if succeeds and options.routes is some(out) {
    any report.make returned made {
      was_warned(
        (if out.path() is none { made.notes.bytes } else { [] }) + made.routes_warning().bytes
      )
    }
  }

  claim before report.make(_, _, chosen, tried, _) {
    chosen == options.policy() and tried == options.tried
  }

  // The servers got their roles from that same question, and a misspelled zone gets no answer.
  claim before report.make(planned, _, chosen, _, _) {
    (any load.read(_, asked, _) returned loaded { identical(loaded, planned) and asked == chosen })
      and every zone in chosen.zones { planned.lists_zone(zone.bytes) }
  }

  // No zone that's left to receive traffic looks like one that's drained or excluded.
  claim before report.make(planned, _, chosen, _, _) { likeness.are_zones_clear(planned, chosen) }

  claim before routes.Writer.new(saved, shifts, followed) {
    any report.make(planned, _, chosen, _, _) returned made {
      identical(planned, saved) and made.shifts == shifts and chosen == followed
    }
  }

  claim before forecast.save(_, saved, shifts, followed) {
    any report.make(planned, _, chosen, _, _) returned made {
      identical(planned, saved) and made.shifts == shifts and chosen == followed
    }
  }

  check_outputs(options)
  policy = options.policy()
  keeps_labels = options.forecast is not none or options.routes is not none
  (servers, answer) = source.with_source(options.snapshot.path(), from => {
    found = read_snapshot(from, policy, keeps_labels)
    check_names(found, from, policy)
    check_spellings(found, policy)
    made = report.make(found, from, policy, options.tried)
    (found, made)
  })

  write_answer(options, servers, answer, policy)
  answer.is_safe
}

fn main() -> u8 {
  claim if run called {
    (result == 0) == (run returned true) and (result == 1) == (run returned false)
  }

  options = cli.read<Options>("drain") catch e { return cli.report(e) }
  is_safe = run(options) catch failure {
    return match failure {
      Refusal(refusal) => io.report(2, "drain: {system.unquoted_line(refusal.message)}")
      source.StillBeingWritten(_) => io.report(2, "drain: the snapshot is still being written")
      io.Error(e) => io.report(2, "drain: {e}")
      LostOutput(lost) => {
        code = io.report(2, "drain: {lost.error}")
        warn(lost.warnings) catch Refusal(_) {}
        code
      }
    }
  }

  if is_safe { 0 } else { 1 }
}
