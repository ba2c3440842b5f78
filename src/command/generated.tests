// Generated questions, and a few large ones, have to get the plain version's answers.
import csv
import system
import server/scenarios { CommandResult, read_file, run_command, write_file }
import ../fixtures { east, header }
import ../main { refusal, with_machine }
import ../plain/answer as plain
import ../policy { Policy }
import ../samples { Sample }

fn arguments(sample: Sample) -> Text {
  policy = sample.policy
  var words = policy.zones.join(" ")
  for name in policy.excluded { words.add(" --exclude {name}") }
  for name in policy.targets { words.add(" --to {name}") }
  if policy.spread is :room { words.add(" --spread room") }
  if sample.tried is some(percent) { words.add(" --try {percent}") }
  words
    + " --max-age {policy.max_age.ms()}ms --max-load {policy.limits.load}"
    + " --max-delay {policy.limits.delay_micros}us --max-memory {policy.limits.memory}"
    + " --memory-growth {policy.limits.memory_growth}"
}

fn expect_plain_answer(sample: Sample) {
  with_machine(() => {
    write_file("any.csv", sample.snapshot)
    outcome = run_command("any.csv {arguments(sample)}")
    expect run_command("any.csv {arguments(sample)} --forecast out.csv") == outcome
    match plain.answer(sample.snapshot, sample.policy, sample.tried) {
      :refused(message) => expect outcome == refusal("{system.unquoted_line(message)}")
      :given(expected) => {
        exit_code = if expected.is_safe { 0 } else { 1 }
        expect outcome == CommandResult { exit_code, stdout: expected.report }
        expect read_file("out.csv") == expected.forecast
        expect run_command("any.csv {arguments(sample)} --routes -")
          == CommandResult { exit_code, stdout: expected.routes, stderr: expected.warnings }
      }
    }
  })
}

test "any question gets the plain version's answer" (seed: u32) with scenarios {
  expect_plain_answer(samples.any_sample(seed, 40, each(:capacity, :room)))
}

test "any question with targets gets the plain version's answer" (seed: u32) with scenarios {
  sample = samples.any_sample(seed, 40, each(:capacity, :room))
  expect_plain_answer(samples.with_targets(sample, seed))
}

test "hundreds of zones and services get the plain version's answer" with scenarios {
  rows = List.filled_by(1200, at => {
    "host-{at},service-{at % 200},{if at < 200 { "east" } else { "zone-{at % 301}" }},"
      + "1000,{300 + at % 490}.25,16384,{4000 + at * 7},{at % 64}\n"
  })

  policy = Policy { ..east, excluded: Set.of(["host-999"]), spread: each(:capacity, :room) }
  expect_plain_answer(Sample { snapshot: concat([header, rows.join("")]), policy, tried: none })
}

test "names too long for the forecast's tables get the plain version's answer" with scenarios {
  rows = List.filled_by(90, at => {
    zone = if at < 30 { "east" } else { "z".repeat(15 + at % 13) }
    "host-{at},{"s".repeat(20 + at % 15)},{zone},1000,{100 + at},16384,4000,{at % 64}\n"
  })

  expect_plain_answer(Sample {
    snapshot: concat([header, rows.join("")]),
    policy: east,
    tried: none,
  })
}

// What a forecast's row says of a server.
pub data Row { service: Text, role: Text, rate: Text, change: Text, past_limit: Text }

// Asks a generated question. If there's an answer, calls `check` with the question, the outcome and
// the forecast.
pub fn with_any_answer(seed: u32, check: fn(Str, CommandResult, [Row])) {
  sample = samples.any_sample(seed, 40, if seed % 2 == 0 { :capacity } else { :room })
  question =
    "any.csv " + arguments(if seed % 5 == 0 { samples.with_targets(sample, seed) } else { sample })
  with_machine(() => {
    write_file("any.csv", sample.snapshot)
    outcome = run_command("{question} --forecast out.csv")
    forecast_text = read_file("out.csv") else return
    var reader = csv.named_reader(forecast_text, ','), rows = List<Row>()
    while reader.next() {
      cells = reader.row
      rows.push(Row {
        service: cells[1],
        role: cells[3],
        rate: cells[4],
        change: cells[5],
        past_limit: cells[10],
      })
    }

    check(question, outcome, rows)
  })
}
