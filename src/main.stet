import cli
import io
import system
import unix { Stderr }
import ./complaint { Refusal, complain }
import ./fleet { Fleet }
import ./forecast
import ./intake
import ./likeness
import ./load
import ./options { Options }
import ./plan { Shift }
import ./policy { Policy }
import ./report { Report }
import ./routes
import ./source

// Routes that got out before the error can't be taken back, and so still need their warnings.
data LostOutput { error: io.Error, warnings: Text }

fn check_outputs(options: Options) {
  input = options.snapshot.path()
  if options.forecast is some(out) and source.is_same_file(input, out.path()) {
    fail Refusal { message: "the forecast would overwrite the snapshot" }
  }

  path = options.routes?.path() else return

  // A snapshot that's a link to nothing can't be followed, and is called missing later.
  if source.is_same_file(input, path)
      or (input is some(name) and not io.exists(name) and source.is_same_place(name, path)) {
    fail Refusal { message: "the routes would overwrite the snapshot" }
  }

  other = options.forecast?.path() else return
  if io.is_same_file(other, path) or source.is_same_place(other, path) {
    fail Refusal { message: "the routes would overwrite the forecast" }
  }
}

fn save_forecast(options: Options, servers: Fleet, shifts: [Shift], policy: Policy) {
  if options.forecast is some(out) { forecast.save(out.path(), servers, shifts, policy) }
}

fn is_stdout(out: cli.File) -> Bool {
  out.text() is "/dev/stdout" | "/dev/fd/1" | "/proc/self/fd/1"
}

// Neither file is replaced until both are written. What's printed can't be taken back, so that
// waits until the other is saved.
fn save_files(
  options: Options,
  servers: Fleet,
  shifts: [Shift],
  policy: Policy,
  edit are_routes_out: Bool,
) {
  out = options.routes?.file() else return save_forecast(options, servers, shifts, policy)
  job = routes.Writer(servers, shifts, policy)
  if is_stdout(out) {
    save_forecast(options, servers, shifts, policy)
    return job.save(out.path(), edit are_routes_out, () => {})
  }

  if options.forecast is some(other) and is_stdout(other) {
    job.save(out.path(), edit are_routes_out, () => {})
    return save_forecast(options, servers, shifts, policy)
  }

  job.save(out.path(), edit are_routes_out, () => {
    save_forecast(options, servers, shifts, policy)

    // On a disk that ignores case, two new names only turn out to be one file now.
    check_outputs(options)
  })
}

spec fn was_warned(lines: [u8]) -> Bool {
  lines.size == 0 or any Stderr.write(bytes) returned :done { bytes == lines }
}

// An answer whose warnings are lost doesn't count as one.
fn warn(lines: Str) {
  claim if succeeds { was_warned(lines.bytes) }

  if not lines.is_empty() and Stderr.write(lines) is :failed(_) {
    fail Refusal { message: "standard error can't be written" }
  }
}

// What standard error ends with, once any routes are out.
fn warnings_of(options: Options, answer: Report) -> Text {
  if options.routes is none { return "" }
  if options.prints_routes() {
    answer.notes + answer.routes_warning()
  } else {
    answer.routes_warning()
  }
}

fn write_answer(options: Options, servers: Fleet, answer: Report, policy: Policy) {
  warnings = warnings_of(options, answer)
  var are_routes_out = false
  {
    save_files(options, servers, answer.shifts, policy, edit are_routes_out)
    if options.prints_routes() {
      routes.Writer(servers, answer.shifts, policy).write(text => {
        io.write_stdout(text)
        are_routes_out = true
      })
    } else {
      for piece in answer.pieces { io.write_stdout(piece) }
    }
  } catch io.Error(error) {
    fail LostOutput { error, warnings: if are_routes_out { warnings } else { "" } }
  }

  warn(warnings)
}

// Returns whether the answer is yes.
fn run(options: Options) -> Bool {
  // The report is for the question that was asked, and gives the answer, the forecast and the
  // routes.
  claim if succeeds {
    any report.make returned made { made.is_safe == result }
  }

  // Any routes come with their warning, and printed ones with the report's notes.
  claim if succeeds and options.routes is some(out) {
    any report.make returned made {
      was_warned(
        (if out.path() is none { made.notes.bytes } else { [] }) + made.routes_warning().bytes
      )
    }
  }

  claim before report.make(_, _, chosen, tried, _) {
    chosen == options.policy() and tried == options.tried
  }

  // The servers got their roles from that same question, and a misspelled zone gets no answer.
  claim before report.make(planned, _, chosen, _, _) {
    (any load.read(_, asked, _) returned loaded { identical(loaded, planned) and asked == chosen })
      and every zone in chosen.zones { planned.lists_zone(zone.bytes) }
  }

  // No zone that's left to receive traffic looks like one that's drained or excluded.
  claim before report.make(planned, _, chosen, _, _) { likeness.are_zones_clear(planned, chosen) }

  claim before routes.Writer.new(saved, shifts, followed) {
    any report.make(planned, _, chosen, _, _) returned made {
      identical(planned, saved) and made.shifts == shifts and chosen == followed
    }
  }

  claim before forecast.save(_, saved, shifts, followed) {
    any report.make(planned, _, chosen, _, _) returned made {
      identical(planned, saved) and made.shifts == shifts and chosen == followed
    }
  }

  check_outputs(options)
  policy = options.policy()
  keeps_labels = options.forecast is not none or options.routes is not none
  (servers, answer) = source.with_source(options.snapshot.path(), from => {
    found = intake.read(from, policy, keeps_labels)
    made = report.make(found, from, policy, options.tried)
    (found, made)
  })

  write_answer(options, servers, answer, policy)
  answer.is_safe
}

fn main() -> u8 {
  claim if run called {
    (result == 0) == (run returned true) and (result == 1) == (run returned false)
  }

  options = cli.read<Options>("drain") catch e { return cli.report(e) }
  is_safe = run(options) catch failure {
    return match failure {
      Refusal(refusal) => complain("{system.unquoted_line(refusal.message)}")
      source.StillBeingWritten(_) => complain("the snapshot is still being written")
      io.Error(e) => complain("{e}")
      LostOutput(lost) => {
        code = complain("{lost.error}")
        warn(lost.warnings) catch Refusal(_) {}
        code
      }
    }
  }

  if is_safe { 0 } else { 1 }
}
