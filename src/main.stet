// The command: it reads the snapshot, works out the answer and writes that out.
import cli
import io
import system
import ./answer
import ./complaint { AlreadyComplained, Refusal, complain }
import ./forecast
import ./intake
import ./likeness
import ./load
import ./options { Options }
import ./output
import ./report
import ./routes
import ./source

// Returns whether the answer is yes.
fn run(options: Options) -> Bool {
  // The answer is for the question that was asked, and so are the forecast and the routes.
  claim if succeeds {
    any answer.make returned made { made.is_safe == result }
  }

  // Any routes come with their warning, and printed ones with the report's notes.
  claim if succeeds and options.routes is some(out) {
    any answer.make returned made {
      output.was_warned(
        (if out.path() is none { made.report.notes.bytes } else { [] })
          + report.routes_warning(made.overloaded).bytes
      )
    }
  }

  claim before answer.make(_, _, chosen, tried, _) {
    chosen == options.policy() and tried == options.tried
  }

  // The servers got their roles from that same question, and a misspelled zone gets no answer.
  claim before answer.make(planned, _, chosen, _, _) {
    (any load.read(_, asked, _) returned loaded { identical(loaded, planned) and asked == chosen })
      and every zone in chosen.zones { planned.lists_zone(zone.bytes) }
  }

  // No zone that's left to receive traffic looks like one that's drained or excluded.
  claim before answer.make(planned, _, chosen, _, _) { likeness.are_zones_clear(planned, chosen) }

  claim before routes.Writer.new(saved, shifts, followed) {
    any answer.make(planned, _, chosen, _, _) returned made {
      identical(planned, saved) and made.shifts == shifts and chosen == followed
    }
  }

  claim before forecast.save(_, saved, shifts, followed) {
    any answer.make(planned, _, chosen, _, _) returned made {
      identical(planned, saved) and made.shifts == shifts and chosen == followed
    }
  }

  output.refuse_overwrites(options)
  policy = options.policy()
  keeps_labels = options.forecast is not none or options.routes is not none
  (servers, answered) = source.with_source(options.snapshot.path(), from => {
    found = intake.read(from, policy, keeps_labels)
    made = answer.make(found, from, policy, options.tried)
    (found, made)
  })

  output.write(options, servers, answered, policy)
  answered.is_safe
}

fn main() -> u8 {
  claim if run called {
    (result == 0) == (run returned true) and (result == 1) == (run returned false)
  }

  options = cli.read<Options>("drain") catch e { return cli.report(e) }
  is_safe = run(options) catch failure {
    match failure {
      Refusal(refusal) => complain("{system.unquoted_line(refusal.message)}")
      io.Error(e) => complain("{e}")
      AlreadyComplained(_) => {}
    }

    return 2
  }

  if is_safe { 0 } else { 1 }
}
