// Writes the answer out. `write`, at the end, has the order, and says when warnings are printed.
import file_changes
import io
import unix { Stderr }
import ./answer { Answer }
import ./complaint { AlreadyComplained, Refusal, complain }
import ./destination { is_plain_file, is_same_file, is_same_place, is_stdout, is_stream }
import ./fleet { Fleet }
import ./forecast
import ./options { Options }
import ./plan { Shift }
import ./policy { Policy }
import ./report
import ./routes

pub fn refuse_overwrites(options: Options) {
  input = options.snapshot.path()
  if options.forecast is some(out) and is_same_file(input, out.path()) {
    fail Refusal { message: "the forecast would overwrite the snapshot" }
  }

  path = options.routes?.path() else return

  // A snapshot that's a link to nothing can't be followed, and is called missing later.
  if is_same_file(input, path)
      or (input is some(name) and not io.exists(name) and is_same_place(name, path)) {
    fail Refusal { message: "the routes would overwrite the snapshot" }
  }

  other = options.forecast?.path() else return
  if io.is_same_file(other, path) or is_same_place(other, path) {
    fail Refusal { message: "the routes would overwrite the forecast" }
  }
}

// When the forecast is saved. `with_routes` is once the routes are written, but before they replace
// their file, so that neither file is replaced until both are written.
type Turn = before_routes | with_routes | after_routes

fn forecast_turn(options: Options) -> Turn {
  // What's printed can't be taken back, so it waits until the other output is saved.
  out = options.routes?.file() else return :before_routes
  if is_stdout(out) { return :before_routes }
  if options.forecast is some(other) and is_stdout(other) { return :after_routes }

  // A pipe's reader may wait for the end of the routes before it opens the forecast.
  if is_stream(out.path()) { :after_routes } else { :with_routes }
}

fn save_forecast(options: Options, servers: Fleet, shifts: [Shift], policy: Policy) {
  if options.forecast is some(out) { forecast.save(out.path(), servers, shifts, policy) }
}

// The routes failed after their reader may have got some of them. After any other failure of
// `print_routes` or `save_routes`, they count as not sent.
data CutShort { error: io.Error }

fn print_routes(job: routes.Writer) {
  var has_begun = false
  job.write(text => {
    io.write_stdout(text)
    has_begun = true
  }) catch io.Error(error) {
    if has_begun { fail CutShort { error } }
    fail error
  }
}

// If `before_replacing` fails, a file keeps what it had.
fn save_routes<E>(job: routes.Writer, path: Path, before_replacing: fn() fails E | io.Error) {
  if is_plain_file(path) {
    return file_changes.save_by_writer(path, out => {
      job.write(text => out.add(text))
      out.sync()
      before_replacing()
    })
  }

  // This replaces a link's file at the end too, but a stream's reader gets each piece as it comes.
  has_reader = is_stream(path)
  io.save_or_print(path, add => {
    job.write(add)
    before_replacing()
  }) catch io.Error(error) {
    if has_reader and error.reason is :closed { fail CutShort { error } }
    fail error
  }
}

// Prints or saves the routes, if they were asked for, and saves the forecast if that's its turn.
fn send_routes(options: Options, servers: Fleet, shifts: [Shift], policy: Policy, turn: Turn) {
  out = options.routes else return
  job = routes.Writer(servers, shifts, policy)
  path = out.path() else return print_routes(job)
  save_routes(job, path, () => if turn is :with_routes {
    save_forecast(options, servers, shifts, policy)

    // On a disk that ignores case, two new names only turn out to be one file now.
    refuse_overwrites(options)
  })
}

// What has to follow the routes on standard error.
fn warnings_for(options: Options, answer: Answer) -> Text {
  if options.routes is none { return "" }
  notes = if options.prints_routes() { answer.report.notes[..] } else { "" }
  notes + report.routes_warning(answer.overloaded)
}

pub spec fn was_warned(lines: [u8]) -> Bool {
  lines.size == 0 or any Stderr.write(bytes) returned :done { bytes == lines }
}

// An answer whose warnings are lost doesn't count as one.
fn warn(lines: Str) {
  claim if succeeds { was_warned(lines.bytes) }

  if not lines.is_empty() and Stderr.write(lines) is :failed(_) {
    fail Refusal { message: "standard error can't be written" }
  }
}

fn complain_and_warn(error: io.Error, warnings: Str) -> AlreadyComplained {
  complain("{error}")
  warn(warnings) catch Refusal(_) {}
  AlreadyComplained {}
}

// Routes that are out can't be taken back. So from the moment that any of them are, standard error
// ends with their warnings, even if a write fails. A failure before that has just its complaint.
pub fn write(options: Options, servers: Fleet, answer: Answer, policy: Policy) {
  warnings = warnings_for(options, answer)
  turn = forecast_turn(options)
  if turn is :before_routes { save_forecast(options, servers, answer.shifts, policy) }
  send_routes(options, servers, answer.shifts, policy, turn) catch CutShort(cut) {
    fail complain_and_warn(cut.error, warnings)
  }

  {
    if turn is :after_routes { save_forecast(options, servers, answer.shifts, policy) }
    if not options.prints_routes() {
      for piece in answer.report.pieces { io.write_stdout(piece) }
    }
  } catch io.Error(error) {
    fail complain_and_warn(error, warnings)
  }

  warn(warnings)
}
