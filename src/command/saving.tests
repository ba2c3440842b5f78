// No output overwrites a file that it mustn't, is left half written, or is lost unnoticed.
import sim
import server/scenarios { read_file, run_command, start_command, write_file }
import ../main { ask, example, refusal, with_example, with_machine }
import ./common { hot_fleet, small_fleet }

test "the forecast can't replace the snapshot, or be lost unnoticed" with scenarios {
  with_example(() => {
    expect run_command("fleet.csv west --forecast ./fleet.csv")
      == refusal("the forecast would overwrite the snapshot")
    expect run_command("fleet.csv west --forecast no/out.csv")
      == refusal(`"no/out.csv": no such file or folder`)
  })
}

test "the routes can't replace the snapshot when they're the only output" with scenarios {
  with_machine(() => {
    expect ask(small_fleet, "east --routes ./any.csv")
      == refusal("the routes would overwrite the snapshot")
    expect read_file("any.csv") == small_fleet
  })
}

test "the routes can't replace the snapshot or the forecast, even before it exists" with scenarios {
  with_example(() => {
    expect run_command("fleet.csv east --forecast out.csv --routes ./fleet.csv")
      == refusal("the routes would overwrite the snapshot")
    expect run_command("x.csv east --routes ./x.csv")
      == refusal("the routes would overwrite the snapshot")
    expect read_file("fleet.csv") == example.utf8_lossy()

    clash = "east --forecast out.csv --routes ./out.csv"
    expect ask(hot_fleet, clash) == refusal("the routes would overwrite the forecast")
    expect read_file("out.csv") is none
    write_file("out.csv", "earlier")
    expect ask(hot_fleet, clash) == refusal("the routes would overwrite the forecast")
    expect read_file("out.csv") == "earlier"
  })
}

test "the routes don't replace a new forecast on a disk that ignores case" with scenarios {
  with_example(() => {
    scenarios.main_host().edit_disk(disk => { disk.ignores_case = true })
    expect run_command("fleet.csv east --forecast out.csv --routes OUT.csv")
      == refusal("the routes would overwrite the forecast")
    expect read_file("out.csv") is some(rows) and rows.starts_with("server,")
  })
}

test "if either file can't be made, the other is left alone and nothing is printed" with scenarios {
  outputs = each(
    "--forecast out.csv --routes no/x",
    "--forecast no/x --routes out.csv",
    "--forecast no/x --routes -",
  )
  with_example(() => {
    write_file("out.csv", "earlier")
    expect run_command("fleet.csv west {outputs}") == refusal(`"no/x": no such file or folder`)
    expect read_file("out.csv") == "earlier"
  })
}

test "an answer that's lost isn't a yes" with scenarios {
  with_example(() => {
    process = start_command("fleet.csv west")
    process.close_output()
    expect process.wait_for_exit(1m) == 2
  })
}

test "routes that are lost aren't a yes" with scenarios {
  with_example(() => {
    process = start_command("fleet.csv west --routes -")
    process.close_output()
    expect process.wait_for_exit(1m) == 2
  })
}

test "a failed read or write never gives a wrong answer" with scenarios {
  with_example(() => {
    right = run_command("fleet.csv east")
    simulate(only: [:error], () => {
      outcome = run_command("fleet.csv east")
      if outcome.stderr.contains("standard output") {
        // What was printed before the failure can't be taken back.
        expect outcome.exit_code == 2 and right.stdout.starts_with(outcome.stdout)
      } else {
        expect outcome == right or (outcome.exit_code == 2 and outcome.stdout == "")
      }
    })
  })
}

test "a crash or a failing disk leaves the old forecast or the new one" with scenarios {
  with_example(() => {
    _ = run_command("fleet.csv east --forecast out.csv")
    scenarios.check_all_or_nothing("fleet.csv west --forecast out.csv")
  })
}

test "a crash or a failing disk leaves the old routes or the new ones" with scenarios {
  with_example(() => {
    _ = run_command("fleet.csv east --routes routes.csv")
    scenarios.check_all_or_nothing("fleet.csv west --routes routes.csv")
  })
}

test "a failing disk leaves each file whole, and an answer means that both are new" with scenarios {
  (earlier, later) = ("fleet.csv east", "fleet.csv west")
  outputs = "--forecast out.csv --routes routes.csv"
  with_example(() => {
    right = run_command("{later} {outputs}")
    after = (read_file("out.csv"), read_file("routes.csv"))
    _ = run_command("{earlier} {outputs}")
    before = (read_file("out.csv"), read_file("routes.csv"))
    simulate(only: [:error], () => {
      outcome = run_command("{later} {outputs}")
      found = (read_file("out.csv"), read_file("routes.csv"))
      if outcome.stderr.contains("standard output") {
        expect outcome.exit_code == 2 and found == after
      } else if outcome.exit_code == 2 {
        expect outcome.stdout == "" and [before, (after.0, before.1), after].has(found)
      } else {
        expect outcome == right and found == after
      }
    })
  })
}
