// These tests run the real main on a simulated machine.
import sim
import server/scenarios { CommandResult, read_file, run_command, start_command, write_file }
import ./fixtures { header }
import ./command/common {
  blank_fleet, blank_note, hot_fleet, no_receiver, routes_header, wide_fleet,
}
import ./command/generated { with_any_answer }

pub const example: [u8] = embed "../examples/fleet.csv"

// Runs `scene` on a machine that has the program and no files.
pub fn with_machine(scene: fn()) { scenarios.run(main, autostart: false, scene: scene) }

// The same, but with the README's example as fleet.csv.
pub fn with_example(scene: fn()) {
  scenarios.run(main, autostart: false, files: [("fleet.csv", example.utf8_lossy())], scene)
}

// Asks about this snapshot, from a file.
pub fn ask(input: Str, question: Str) -> CommandResult {
  write_file("any.csv", input)
  run_command("any.csv {question}")
}

pub fn refusal(message: Str) -> CommandResult {
  CommandResult { exit_code: 2, stderr: "drain: {message}\n" }
}

// The question is refused from a file and from standard input, and earlier files are left as they
// were.
pub fn expect_refusal(input: Str, question: Str, message: Str) {
  write_file("any.csv", input)
  write_file("out.csv", "earlier")
  write_file("routes.csv", "earlier")
  expect run_command("any.csv {question}") == refusal(message)
  expect run_command("- {question} --try 0 --forecast out.csv", input: input) == refusal(message)
  expect run_command("any.csv {question} --forecast out.csv --routes routes.csv")
    == refusal(message)
  expect read_file("out.csv") == "earlier" and read_file("routes.csv") == "earlier"
}

test "a zone that can't be drained" with scenarios {
  expected = """
    No: 1 of 2 services can't fully leave east.

    service  rps  safe rps    safe  receivers  stale  peak load  worst delay  peak memory
    cart     300       150   50.0%          2      0      71.0%      6.897ms        90.0%
    web      800       800  100.0%          2      1      66.7%          3ms        64.2%

    The first servers to pass a limit:
    service  server  zone   limit   beyond rps  load now  memory now
    cart     cart-2  west   memory         150     40.0%       75.0%
    cart     cart-3  south  load       240.001     56.0%       37.5%

    """
  with_example(() => {
    expect run_command("fleet.csv east") == CommandResult { exit_code: 1, stdout: expected }
    expect run_command("- east", input: example.utf8_lossy()).stdout == expected
  })
}

test "a zone that can, though one of its readings is stale" with scenarios {
  expected = """
    Yes: all traffic can leave west.

    service   rps  safe rps    safe  receivers  stale  peak load  worst delay  peak memory
    cart      200       200  100.0%          2      0      80.0%         10ms        57.5%
    mail     12.5      12.5  100.0%          1      0      53.8%     54.055ms        56.3%
    web       800       800  100.0%          3      0      71.7%       3.53ms        64.2%

    Stale readings in west: 1. There may be more traffic to move than is shown.

    """
  with_example(() => expect run_command("fleet.csv west") == CommandResult { stdout: expected })
}

test "a service with nowhere to go" with scenarios {
  with_example(() => {
    outcome = run_command("fleet.csv west south")
    expect outcome.exit_code == 1
    expect outcome.stdout.contains("\nmail has no server that can receive traffic.\n")
  })
}

test "the forecast has every server" with scenarios {
  expected = """
    server,service,zone,role,rps,change_rps,new_rps,load_percent,delay_ms,memory_percent,past_limit
    cart-1,cart,east,source,300,-150,150,30.0,2.858,37.5,
    cart-2,cart,west,receiver,200,75,275,55.0,4.445,90.0,
    cart-3,cart,south,receiver,280,75,355,71.0,6.897,52.5,
    mail-1,mail,west,receiver,12.5,0,12.5,31.3,36.364,25.0,
    mail-2,mail,south,receiver,9,0,9,22.5,32.259,25.0,
    web-1,web,east,source,450,-450,0,0.0,1,37.5,
    web-2,web,east,source,350,-350,0,0.0,1,37.5,
    web-3,web,west,receiver,600,533.334,1133.334,56.7,1.154,54.8,
    web-4,web,west,stale,200,0,200,20.0,1.25,31.3,
    web-5,web,south,receiver,400,266.666,666.666,66.7,3,64.2,

    """
  with_example(() => {
    expect run_command("fleet.csv east --forecast out.csv") == run_command("fleet.csv east")
    expect read_file("out.csv") == expected
  })
}

test "a server that's down has no load, delay or memory to forecast" with scenarios {
  with_machine(() => {
    _ = run_command("- east --forecast out.csv", input: "{header}\"a,1\",web,east,0,5,0,0,1\n")
    expect read_file("out.csv")?.lines().last() == `"a,1",web,east,source,5,0,5,,,,load+delay`
  })
}

test "the forecast can't replace the snapshot, or be lost unnoticed" with scenarios {
  with_example(() => {
    expect run_command("fleet.csv west --forecast ./fleet.csv")
      == refusal("the forecast would overwrite the snapshot")
    expect run_command("fleet.csv west --forecast no/out.csv")
      == refusal(`"no/out.csv": no such file or folder`)
  })
}

test "--try predicts a chosen shift, and answers for it" with scenarios {
  with_example(() => {
    half = run_command("fleet.csv east --try 50")
    expect half.exit_code == 0
    expect half.stdout.starts_with("Yes: every service can move 50% out of east.")

    more = run_command("fleet.csv east --try 51")
    expect more.exit_code == 1
    expect more.stdout.starts_with("No: 1 of 2 services can't move 51% out of east.")

    _ = run_command("fleet.csv east --try 100 --forecast out.csv")
    rows = read_file("out.csv") else panic("it was written")
    expect rows.contains("cart-2,cart,west,receiver,200,150,350,70.0,6.667,105.0,memory\n")
    expect rows.contains("cart-3,cart,south,receiver,280,150,430,86.0,14.286,67.5,load\n")
  })
}

test "--try shows a queue that never empties" with scenarios {
  input = "{header}a,web,east,2000000,2000000,1,1,1\nb,web,west,0.001,0,4294967295,1,1\n"
  with_machine(() => {
    outcome = run_command("- east --try 100", input: input)
    expect outcome.exit_code == 1 and outcome.stdout.contains("200000000000.0%    unbounded")
  })
}

test "an excluded server or zone receives nothing" with scenarios {
  with_example(() => {
    _ = run_command("fleet.csv east --exclude cart-2 --exclude web-1 --forecast out.csv")
    rows = read_file("out.csv") else panic("it was written")
    expect rows.contains("cart-2,cart,west,excluded,200,0,200,")
    expect rows.contains("cart-3,cart,south,receiver,280,120,400,")
    expect rows.contains("web-1,web,east,source,450,-450,0,")

    expect run_command("fleet.csv west --exclude south").stdout.contains("mail has no server")
    expect run_command("fleet.csv west --exclude cart-9")
      == refusal("the snapshot has no server or zone called cart-9")
  })
}

test "a reading can be older than the longest --max-age, whichever reader gets it" with scenarios {
  name = each("b", `"b"`)
  input = "{header}a,web,east,100,10,8,1,0\n{name},web,west,100,10,8,1,9000000000000000\n"
  with_machine(() => {
    outcome = run_command("- east --max-age {1 << 60}us", input: input)
    expect outcome.exit_code == 1 and outcome.stdout.contains("web has no server that can receive")
  })
}

test "each limit has an option" with scenarios {
  with_example(() => {
    expect run_command("fleet.csv west --max-load 79").exit_code == 1
    expect run_command("fleet.csv west --max-delay 54ms").exit_code == 1
    expect run_command("fleet.csv west --max-memory 64").exit_code == 1
    expect run_command("fleet.csv west --max-age 7s").exit_code == 1
    expect run_command("fleet.csv east --max-load 90").exit_code == 1
    expect run_command("fleet.csv east --max-load 90 --memory-growth 50").exit_code == 0
  })
}

test "names can't send control codes to the terminal" with scenarios {
  with_machine(() => {
    outcome = run_command("- east", input: "{header}a,we\u{1b}[2Jb,east,1,1,1,1,1\n")
    expect outcome.exit_code == 1 and not outcome.stdout.has('\u{1b}')
  })
}

test "an answer that's lost isn't a yes" with scenarios {
  with_example(() => {
    process = start_command("fleet.csv west")
    process.close_output()
    expect process.wait_for_exit(1m) == 2
  })
}

test "a crash or a failing disk leaves the old forecast or the new one" with scenarios {
  with_example(() => {
    _ = run_command("fleet.csv east --forecast out.csv")
    scenarios.check_all_or_nothing("fleet.csv west --forecast out.csv")
  })
}

test "a failed read or write never gives a wrong answer" with scenarios {
  with_example(() => {
    right = run_command("fleet.csv east")
    simulate(only: [:error], () => {
      outcome = run_command("fleet.csv east")
      if outcome.stderr.contains("standard output") {
        // What was printed before the failure can't be taken back.
        expect outcome.exit_code == 2 and right.stdout.starts_with(outcome.stdout)
      } else {
        expect outcome == right or (outcome.exit_code == 2 and outcome.stdout == "")
      }
    })
  })
}

test "by capacity, which is the default, one hot server stops its service" with scenarios {
  expected = """
    No: 1 of 1 service can't fully leave east.

    service  rps  safe rps  safe  receivers  stale  peak load  worst delay  peak memory
    web      400         0  0.0%          3      1      90.0%         10ms        25.0%

    The first servers to pass a limit:
    service  server  zone  limit  beyond rps  load now  memory now
    web      b       west  load            0     90.0%       25.0%

    """
  with_machine(() => {
    expect ask(hot_fleet, each("east", "east --spread capacity"))
      == CommandResult { exit_code: 1, stdout: expected }
  })
}

test "by room, the other servers take its part" with scenarios {
  expected = """
    Yes: all traffic can leave east.
    Spread by room, so each server needs its own weight.

    service  rps  safe rps    safe  receivers  full  stale  peak load  worst delay  peak memory
    web      400       400  100.0%          2     1      1      70.0%      3.334ms        55.0%

    """
  with_machine(
    () => expect ask(hot_fleet, "east --spread room") == CommandResult { stdout: expected }
  )
}

test "by room, the servers with the least are listed" with scenarios {
  input = """
    {header}a,cart,east,1000,900,8000,3000,5
    b,cart,west,500,280,8000,3000,5
    c,cart,west,500,200,8000,6000,5
    d,cart,south,40,27,8000,3000,5
    e,cart,south,2000,1500,8000,3000,5
    f,cart,south,500,400,8000,3000,5
    g,cart,west,500,100,8000,7600,5
    h,cart,west,500,450,8000,3000,900

    """
  expected = """
    No: 1 of 1 service can't fully leave east.
    Spread by room, so each server needs its own weight.

    service  rps  safe rps   safe  receivers  full  stale  peak load  worst delay  peak memory
    cart     900       298  33.1%          4     2      1      80.0%        100ms        90.0%

    The servers with the least room:
    service  server  zone   limit   room rps  load now  memory now
    cart     f       south  load           0     80.0%       37.5%
    cart     g       west   memory         0     20.0%       95.0%
    cart     e       south  load         100     75.0%       37.5%
    cart     d       south  delay          3     67.5%       37.5%
    cart     c       west   memory        75     40.0%       75.0%

    """
  with_machine(() => {
    expect ask(input, "east --spread room") == CommandResult { exit_code: 1, stdout: expected }
  })
}

test "by room, --try gives a full server nothing" with scenarios {
  input = """
    {header}a,web,east,1000,800,16000,4000,5
    b,web,west,1000,800,16000,4000,5
    c,web,west,1000,700,16000,4000,5
    d,web,south,1000,600,16000,4000,5
    e,web,south,1000,900,16000,4000,5
    f,db,east,1000,100,16000,4000,5
    g,db,west,1000,850,16000,4000,5

    """
  expected = """
    No: 2 of 2 services can't move 45% out of east. The peaks below are for that shift.
    Spread by room, so each server needs its own weight.

    service  rps  safe rps   safe  receivers  full  stale  peak load  worst delay  peak memory
    db       100         0   0.0%          0     1      0          -            -            -
    web      800       300  37.5%          2     1      0      84.0%       6.25ms        49.0%

    The servers with the least room:
    service  server  zone   limit  room rps  load now  memory now
    db       g       west   load          0     85.0%       25.0%
    web      b       west   load          0     80.0%       25.0%
    web      c       west   load        100     70.0%       25.0%
    web      d       south  load        200     60.0%       25.0%

    db has no server that can receive traffic.

    """
  with_machine(() => {
    expect ask(input, "east --spread room --try 45 --exclude e")
      == CommandResult { exit_code: 1, stdout: expected }
  })
}

test "a server is full in the forecast even if its service has nothing to move" with scenarios {
  with_machine(() => {
    _ = ask(
      hot_fleet + "f,db,west,1000,800,16000,4000,5\n",
      "east --spread room --forecast out.csv",
    )
    rows = read_file("out.csv") else panic("it was written")
    expect rows.contains("\nf,db,west,full,800,0,800,80.0,5,25.0,\n")
    expect rows.contains("\nb,web,west,full,900,0,900,90.0,10,25.0,load\n")
    expect rows.contains("\nc,web,west,receiver,200,300,500,")
  })
}

test "the routes count every server in a zone, and can be printed or saved" with scenarios {
  expected = routes_header + "web,east,400,-400,0\nweb,south,700,100,800\nweb,west,1100,300,1400\n"
  with_machine(() => {
    expect ask(hot_fleet, "east --spread room --routes -") == CommandResult { stdout: expected }
    expect run_command("- east --spread room --routes -", input: hot_fleet).stdout == expected
    expect ask(hot_fleet, "east --spread room --routes routes.csv")
      == ask(hot_fleet, "east --spread room")
    expect read_file("routes.csv") == expected
  })
}

test "the routes are in order, and leave out what doesn't change" with scenarios {
  input = """
    {header}a,web,south,1000,100,16000,4000,5
    b,web,east,1000,300,16000,4000,5
    c,web,west,2000,200,16000,4000,5
    d,web,"north,1",1000,100,16000,4000,5
    e,web,west,1000,50.5,16000,4000,900
    f,web,far,1000,100,16000,4000,900
    g,cart,east,1000,900,16000,4000,5
    h,cart,west,1000,500,16000,4000,5
    i,mail,west,1000,100,16000,4000,5

    """
  expected = """
    service,zone,rps,change_rps,new_rps
    cart,east,900,-300,600
    cart,west,500,300,800
    web,east,300,-300,0
    web,"north,1",100,133.333,233.333
    web,south,100,-100,0
    web,west,250.5,266.667,517.167

    """
  with_machine(() => {
    expect ask(input, "east south --routes -") == CommandResult { exit_code: 1, stdout: expected }
    expect ask(hot_fleet, "east --spread room --exclude c --exclude south --routes -")
      == CommandResult { exit_code: 1, stdout: routes_header, stderr: no_receiver }
  })
}

test "the routes can't replace the snapshot or the forecast, even before it exists" with scenarios {
  with_example(() => {
    expect run_command("fleet.csv east --forecast out.csv --routes ./fleet.csv")
      == refusal("the routes would overwrite the snapshot")
    expect run_command("x.csv east --routes ./x.csv")
      == refusal("the routes would overwrite the snapshot")
    expect read_file("fleet.csv") == example.utf8_lossy()

    clash = "east --forecast out.csv --routes ./out.csv"
    expect ask(hot_fleet, clash) == refusal("the routes would overwrite the forecast")
    expect read_file("out.csv") is none
    write_file("out.csv", "earlier")
    expect ask(hot_fleet, clash) == refusal("the routes would overwrite the forecast")
    expect read_file("out.csv") == "earlier"
  })
}

test "the routes don't replace a new forecast on a disk that ignores case" with scenarios {
  with_example(() => {
    scenarios.main_host().edit_disk(disk => { disk.ignores_case = true })
    expect run_command("fleet.csv east --forecast out.csv --routes OUT.csv")
      == refusal("the routes would overwrite the forecast")
    expect read_file("out.csv") is some(rows) and rows.starts_with("server,")
  })
}

test "if either file can't be made, the other is left alone and nothing is printed" with scenarios {
  outputs = each(
    "--forecast out.csv --routes no/x",
    "--forecast no/x --routes out.csv",
    "--forecast no/x --routes -",
  )
  with_example(() => {
    write_file("out.csv", "earlier")
    expect run_command("fleet.csv west {outputs}") == refusal(`"no/x": no such file or folder`)
    expect read_file("out.csv") == "earlier"
  })
}

test "routes that are lost aren't a yes" with scenarios {
  with_example(() => {
    process = start_command("fleet.csv west --routes -")
    process.close_output()
    expect process.wait_for_exit(1m) == 2
  })
}

test "a crash or a failing disk leaves the old routes or the new ones" with scenarios {
  with_example(() => {
    _ = run_command("fleet.csv east --routes routes.csv")
    scenarios.check_all_or_nothing("fleet.csv west --routes routes.csv")
  })
}

test "a failing disk leaves each file whole, and an answer means that both are new" with scenarios {
  (earlier, later) = ("fleet.csv east", "fleet.csv west")
  outputs = "--forecast out.csv --routes routes.csv"
  with_example(() => {
    right = run_command("{later} {outputs}")
    after = (read_file("out.csv"), read_file("routes.csv"))
    _ = run_command("{earlier} {outputs}")
    before = (read_file("out.csv"), read_file("routes.csv"))
    simulate(only: [:error], () => {
      outcome = run_command("{later} {outputs}")
      found = (read_file("out.csv"), read_file("routes.csv"))
      if outcome.stderr.contains("standard output") {
        expect outcome.exit_code == 2 and found == after
      } else if outcome.exit_code == 2 {
        expect outcome.stdout == "" and [before, (after.0, before.1), after].has(found)
      } else {
        expect outcome == right and found == after
      }
    })
  })
}

test "--to keeps the traffic in a zone" with scenarios {
  expected = """
    Yes: all traffic can leave east.

    service  rps  safe rps    safe  receivers  stale  peak load  worst delay  peak memory
    cart     120       120  100.0%          1      0      64.0%      5.556ms        49.0%
    web      600       600  100.0%          2      0      50.0%      1.667ms        45.0%

    """
  with_machine(() => {
    expect ask(wide_fleet, "east --to west") == CommandResult { stdout: expected }
  })
}

test "what the targets can't take doesn't spill over" with scenarios {
  expected = """
    No: 2 of 2 services can't fully leave east.

    service  rps  safe rps   safe  receivers  stale  peak load  worst delay  peak memory
    cart     120         0   0.0%          0      0          -            -            -
    web      600       400  66.6%          1      0      80.0%          5ms        65.0%

    The first servers to pass a limit:
    service  server  zone   limit  beyond rps  load now  memory now
    web      web-4   south  load          400     40.0%       25.0%

    cart has no server that can receive traffic.

    """
  with_machine(() => {
    expect ask(wide_fleet, "east --to south") == CommandResult { exit_code: 1, stdout: expected }
  })
}

test "a target counts once, in any order" with scenarios {
  names = each("--to web-4 --to north --to web-5 --to web-4", "--to north --to web-4")
  expected = """
    service,zone,rps,change_rps,new_rps
    cart,east,120,-120,0
    cart,north,100,120,220
    web,east,600,-600,0
    web,north,400,480,880
    web,south,400,120,520

    """
  with_machine(() => {
    expect ask(wide_fleet, "east {names} --routes -") == CommandResult { stdout: expected }
  })
}

test "targets can share by room" with scenarios {
  expected = """
    Yes: all traffic can leave east.
    Spread by room, so each server needs its own weight.

    service  rps  safe rps    safe  receivers  full  stale  peak load  worst delay  peak memory
    cart     120       120  100.0%          1     0      0      64.0%      5.556ms        49.0%
    web      600       600  100.0%          2     0      0      64.0%      2.778ms        61.0%

    """
  with_machine(() => {
    expect ask(wide_fleet, "east --to web-3 --to south --to cart-2 --spread room")
      == CommandResult { stdout: expected }
  })
}

test "a shift to targets can be tried" with scenarios {
  expected = """
    Yes: every service can move 50% out of east. The peaks below are for that shift.

    service  rps  safe rps    safe  receivers  stale  peak load  worst delay  peak memory
    cart     120       120  100.0%          1      0      32.0%      2.942ms        37.0%
    web      600       400   66.6%          1      0      70.0%      3.334ms        55.0%

    The first servers to pass a limit:
    service  server  zone   limit  beyond rps  load now  memory now
    web      web-4   south  load          400     40.0%       25.0%

    """
  with_machine(() => {
    expect ask(wide_fleet, "east --to web-4 --to cart-3 --try 50")
      == CommandResult { stdout: expected }
  })
}

test "a target that names both a server and a zone means both" with scenarios {
  input = """
    {header}web-1,web,east,1000,300,16000,4000,5
    spare,web,west,1000,0,16000,4000,5
    web-3,web,west,1000,100,16000,4000,5
    web-4,web,spare,2000,100,16000,4000,5

    """
  expected = """
    service,zone,rps,change_rps,new_rps
    web,east,300,-300,0
    web,spare,100,200,300
    web,west,100,100,200

    """
  with_machine(() => {
    expect ask(input, "east --to spare --routes -") == CommandResult { stdout: expected }
  })
}

test "a target that's drained, excluded or stale receives nothing" with scenarios {
  targets = each("east", "a", "e", "c --exclude c", "c --exclude west", "south --exclude d")
  with_machine(() => {
    expect ask(hot_fleet, "east --to {targets} --try 100 --routes -")
      == CommandResult { exit_code: 1, stdout: routes_header, stderr: no_receiver }
  })
}

test "--to is the same as excluding every other server" (choice: u16) with scenarios {
  rows = wide_fleet.lines()[1..].map(row => row.split(',').list())
  names = rows.map(row => row[0]) + ["west", "south", "north"]
  targets = List.filled_by(3, at => names[(Int(choice) >> (4 * at)) % names.size])
  others = rows.filter(row => not targets.has(row[0]) and not targets.has(row[2]))
  option = ["", "--spread room", "--try 90"][(choice >> 12) % 3]
  question = "east {option} --forecast out.csv --routes routes.csv"
  with_machine(() => {
    found = [
      targets.map(name => " --to {name}").join(""),
      others.map(row => " --exclude {row[0]}").join(""),
    ].map(
      words => (ask(wide_fleet, question + words), read_file("out.csv"), read_file("routes.csv"))
    )
    expect found[0].0.exit_code < 2 and found[0] == found[1]
  })
}

test "another spelling of a target gets nothing" with scenarios {
  input = wide_fleet + "web-6,web,West,1000,200,16000,4000,5\n"
  with_machine(() => {
    expect ask(input, "east --to west --routes -") == ask(wide_fleet, "east --to west --routes -")
  })
}

test "the help has --to" with scenarios {
  with_machine(() => expect run_command("--help").stdout.contains("\n  --to NAME "))
}

test "a busy server that reports no memory is noted" with scenarios {
  expected = """
    Yes: all traffic can leave east.

    service  rps  safe rps    safe  receivers  stale  peak load  worst delay  peak memory
    web      400       400  100.0%          1      0      50.0%          2ms        65.0%

    {blank_note(1)}
    """
  with_machine(() => expect ask(blank_fleet, "east") == CommandResult { stdout: expected })
}

test "one that's idle, stale, excluded, drained or in an unlisted service isn't" with scenarios {
  input = """
    {header}a,web,east,1000,400,16000,4000,5
    b,web,west,1000,100,16000,4000,5
    c,web,west,0,990,16000,4000,5
    d,web,west,0,0,16000,4000,5
    e,web,west,0,990,16000,4000,900
    f,web,west,0,990,16000,4000,5
    g,cart,east,0,50,8000,3000,900
    h,cart,west,500,0.001,0,0,5
    i,mail,west,0,10,0,0,5

    """
  expected = """
    No: 1 of 2 services can't fully leave east.
    Spread by room, so each server needs its own weight.

    service  rps  safe rps    safe  receivers  full  stale  peak load  worst delay  peak memory
    cart      50         0    0.0%          0     0      0          -            -            -
    web      400       400  100.0%          1     0      1      50.0%          2ms        65.0%

    cart has no server that can receive traffic.
    Stale readings in east: 1. There may be more traffic to move than is shown.
    {blank_note(2)}
    """
  with_machine(() => {
    expect ask(input, "east --spread room --exclude f")
      == CommandResult { exit_code: 1, stdout: expected }
  })
}

test "printed routes come with the report's notes" with scenarios {
  with_machine(() => {
    expect ask("{header}a,web,east,1000,0,16000,4000,9000\n", "east --routes -") == CommandResult {
      stdout: routes_header,
      stderr: "Stale readings in east: 1. There may be more traffic to move than is shown.\n",
    }

    expect ask(blank_fleet, "east --routes -") == CommandResult {
      stdout: routes_header + "web,east,400,-400,0\nweb,west,1090,400,1490\n",
      stderr: blank_note(1),
    }
  })
}

test "routes that are refused or lost come with no notes" with scenarios {
  with_machine(() => {
    expect ask(blank_fleet, "east --routes - --forecast no/x")
      == refusal(`"no/x": no such file or folder`)
    process = start_command("any.csv east --routes -")
    process.close_output()
    expect process.wait_for_exit(1m) == 2 and process.stderr().lines().size == 1
  })
}

const tight_fleet = """
  {header}a,web,east,1000,400,16000,4000,5
  b,web,west,1000,790,16000,4000,5
  c,cart,east,500,100,8000,3000,5
  d,cart,west,500,100,8000,3000,5
  e,db,east,500,100,8000,3000,5

  """

fn unsafe_warning(count: Int) -> Text {
  "Unsafe routes. Services with a server past a limit: {count}.\n"
}

test "routes that overload a server come with a warning, and safe ones don't" with scenarios {
  note = "db has no server that can receive traffic.\n"
  all = """
    {routes_header}cart,east,100,-100,0
    cart,west,100,100,200
    web,east,400,-400,0
    web,west,790,400,1190

    """
  little = """
    {routes_header}cart,east,100,-2,98
    cart,west,100,2,102
    web,east,400,-8,392
    web,west,790,8,798

    """
  with_machine(() => {
    expect ask(tight_fleet, "east --try 100 --routes -")
      == CommandResult { exit_code: 1, stdout: all, stderr: note + unsafe_warning(1) }
    expect ask(tight_fleet, "east --try 2 --routes -")
      == CommandResult { exit_code: 1, stdout: little, stderr: note }
    expect ask(tight_fleet, "east --try 100 --routes routes.csv")
      == CommandResult { ..ask(tight_fleet, "east --try 100"), stderr: unsafe_warning(1) }
    expect read_file("routes.csv") == all
  })
}

test "a receiver that's past a limit counts even if it gains nothing, once any traffic moves"
    with scenarios {
  input = "{header}a,web,east,1,0.001,8,1,0\nb,web,west,900,0,8,1,0\nc,web,west,20,19,8,1,0\n"
  with_machine(() => {
    expect ask(input, "east {each("", "--try 0")} --routes -").stderr == ""
    expect ask(input, "east --try 1 --routes - --forecast out.csv").stderr == unsafe_warning(1)
    expect read_file("out.csv") is some(rows) and rows.contains("\nc,web,west,receiver,19,0,19,")
  })
}

test "large counts have no commas" with scenarios {
  rows = List.filled_by(1000, at => {
    "a{at},s{at},east,100,60,8,1,0\nb{at},s{at},west,100,60,8,1,0\nc{at},s{at},west,0,1,8,1,0\n"
  })

  with_machine(() => {
    expect ask(header + rows.join(""), "east --try 100 --routes -").stderr
      == blank_note(1000) + unsafe_warning(1000)
  })
}

test "unsafe routes that were saved get their warning even if the report is lost" with scenarios {
  (out, warning) = each(("routes.csv", unsafe_warning(1)), ("no/x", ""), ("-", ""))
  with_machine(() => {
    write_file("any.csv", tight_fleet)
    process = start_command("any.csv east --try 100 --routes {out}")
    process.close_output()
    expect process.wait_for_exit(1m) == 2
    complaint = process.stderr()
    expect complaint.starts_with("drain: ") and complaint.cut('\n').1 == warning
  })
}

test "the report counts each busy server in its services that the forecast can't judge" (seed: u32)
    with scenarios {
  with_any_answer(seed, (_, outcome, rows) => {
    listed = rows.filter(row => row.role == "source").map(row => row.service)
    count =
      rows.count(row => listed.has(row.service) and row.role == "no_capacity" and row.rate != "0")
    expect outcome.stdout.contains("no capacity or memory") == (count > 0)
    expect count == 0 or outcome.stdout.ends_with("\n" + blank_note(count))
  })
}

test "printed routes hide nothing that follows the report's tables" (seed: u32) with scenarios {
  with_any_answer(seed, (question, outcome, _) => {
    after_services = outcome.stdout.split_text("\n\n").list()[2..]
    notes = after_services.filter(paragraph => not paragraph.contains(":\nservice ")).join("")
    warning = run_command("{question} --routes routes.csv").stderr
    expect outcome.stderr == "" and run_command("{question} --routes -").stderr == notes + warning
  })
}

test "any routes are called unsafe just if the forecast has a receiver past a limit" (seed: u32)
    with scenarios {
  with_any_answer(seed, (question, outcome, rows) => {
    moving = rows.filter(row => row.change != "0").map(row => row.service)
    past = rows.filter(row => row.role == "receiver" and row.past_limit != "")
    count = Set.of(past.map(row => row.service)).count(service => moving.has(service))
    warning = if count == 0 { "" } else { unsafe_warning(count) }
    expect run_command("{question} --routes routes.csv")
      == CommandResult { ..outcome, stderr: warning }

    printed = run_command("{question} --routes -").stderr
    expect printed.ends_with(warning) and printed.count("Unsafe routes") == Int(count > 0)
  })
}

// Each of a hundred services has a limiting server, and the first of those has these names.
fn limited_fleet(server: Str, service: Str, zone: Str) -> Text {
  rows = List.filled_by(99, at => "a{at},s{at},east,100,60,8,1,0\nb{at},s{at},west,100,60,8,1,0\n")
  "{header}a,{service},east,100,60,8,1,0\n{server},{service},{zone},100,60,8,1,0\n" + rows.join("")
}

test "one huge name doesn't make every row of the report huge" with scenarios {
  input = limited_fleet("b".repeat(100_000), "s", "west")
  with_machine(() => {
    outcome = run_command("- east", input: input)
    expect outcome.exit_code == 1
    expect outcome.stdout.size < input.size
  })
}

test "the report has the start of any name, and the forecast has all of it" with scenarios {
  name = each("x", "é").repeat(each(127, 128, 255, 256, 5000))
  var names: List<Text> = ["b", "s", "west"]
  names[each(0..3)] = name
  with_machine(() => {
    input = limited_fleet(names[0], names[1], names[2])
    printed = run_command("- east --forecast out.csv", input: input).stdout
    expect printed.lines().all(line => line.size < 400)
    expect printed.contains(
      if name.size <= 255 { "{name} " } else { "{name.first_bytes(255)}... " }
    )
    expect read_file("out.csv") is some(rows) and rows.contains("\n{names.join(",")},receiver,")
  })
}
