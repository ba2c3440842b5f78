// Which servers receive traffic, given --exclude, --max-age and --to.
import server/scenarios { CommandResult, read_file, run_command }
import ../fixtures { header }
import ../main { ask, refusal, with_example, with_machine }
import ./common { hot_fleet, no_receiver, routes_header, wide_fleet }

test "an excluded server or zone receives nothing" with scenarios {
  with_example(() => {
    _ = run_command("fleet.csv east --exclude cart-2 --exclude web-1 --forecast out.csv")
    rows = read_file("out.csv") else panic("it was written")
    expect rows.contains("cart-2,cart,west,excluded,200,0,200,")
    expect rows.contains("cart-3,cart,south,receiver,280,120,400,")
    expect rows.contains("web-1,web,east,source,450,-450,0,")

    expect run_command("fleet.csv west --exclude south").stdout.contains("mail has no server")
    expect run_command("fleet.csv west --exclude cart-9")
      == refusal("the snapshot has no server or zone called cart-9")
  })
}

test "a reading that's exactly --max-age old receives, and an older one doesn't" with scenarios {
  input = """
    {header}a,web,east,1000,900,16000,4000,5
    b,web,west,1000,400,16000,4000,120
    c,web,west,1000,0,16000,4000,120.001

    """
  expected = """
    No: 1 of 1 service can't fully leave east.

    service  rps  safe rps   safe  receivers  stale  peak load  worst delay  peak memory
    web      900       350  38.8%          1      1      75.0%          4ms        60.0%

    The first servers to pass a limit:
    service  server  zone  limit  beyond rps  load now  memory now
    web      b       west  delay         350     40.0%       25.0%

    """
  with_machine(() => {
    expect ask(input, "east --max-delay 4ms --max-age 120s")
      == CommandResult { exit_code: 1, stdout: expected }
  })
}

test "a reading can be older than the longest --max-age, whichever reader gets it" with scenarios {
  name = each("b", `"b"`)
  input = "{header}a,web,east,100,10,8,1,0\n{name},web,west,100,10,8,1,9000000000000000\n"
  with_machine(() => {
    outcome = run_command("- east --max-age {1 << 60}us", input: input)
    expect outcome.exit_code == 1 and outcome.stdout.contains("web has no server that can receive")
  })
}

test "--to keeps the traffic in a zone" with scenarios {
  expected = """
    Yes: all traffic can leave east.

    service  rps  safe rps    safe  receivers  stale  peak load  worst delay  peak memory
    cart     120       120  100.0%          1      0      64.0%      5.556ms        49.0%
    web      600       600  100.0%          2      0      50.0%      1.667ms        45.0%

    """
  with_machine(() => {
    expect ask(wide_fleet, "east --to west") == CommandResult { stdout: expected }
  })
}

test "what the targets can't take doesn't spill over" with scenarios {
  expected = """
    No: 2 of 2 services can't fully leave east.

    service  rps  safe rps   safe  receivers  stale  peak load  worst delay  peak memory
    cart     120         0   0.0%          0      0          -            -            -
    web      600       400  66.6%          1      0      80.0%          5ms        65.0%

    The first servers to pass a limit:
    service  server  zone   limit  beyond rps  load now  memory now
    web      web-4   south  load          400     40.0%       25.0%

    cart has no server that can receive traffic.

    """
  with_machine(() => {
    expect ask(wide_fleet, "east --to south") == CommandResult { exit_code: 1, stdout: expected }
  })
}

test "a target counts once, in any order" with scenarios {
  names = each("--to web-4 --to north --to web-5 --to web-4", "--to north --to web-4")
  expected = """
    service,zone,rps,change_rps,new_rps
    cart,east,120,-120,0
    cart,north,100,120,220
    web,east,600,-600,0
    web,north,400,480,880
    web,south,400,120,520

    """
  with_machine(() => {
    expect ask(wide_fleet, "east {names} --routes -") == CommandResult { stdout: expected }
  })
}

test "targets can share by room" with scenarios {
  expected = """
    Yes: all traffic can leave east.
    Spread by room, so each server needs its own weight.

    service  rps  safe rps    safe  receivers  full  stale  peak load  worst delay  peak memory
    cart     120       120  100.0%          1     0      0      64.0%      5.556ms        49.0%
    web      600       600  100.0%          2     0      0      64.0%      2.778ms        61.0%

    """
  with_machine(() => {
    expect ask(wide_fleet, "east --to web-3 --to south --to cart-2 --spread room")
      == CommandResult { stdout: expected }
  })
}

test "a shift to targets can be tried" with scenarios {
  expected = """
    Yes: every service can move 50% out of east. The peaks below are for that shift.

    service  rps  safe rps    safe  receivers  stale  peak load  worst delay  peak memory
    cart     120       120  100.0%          1      0      32.0%      2.942ms        37.0%
    web      600       400   66.6%          1      0      70.0%      3.334ms        55.0%

    The first servers to pass a limit:
    service  server  zone   limit  beyond rps  load now  memory now
    web      web-4   south  load          400     40.0%       25.0%

    """
  with_machine(() => {
    expect ask(wide_fleet, "east --to web-4 --to cart-3 --try 50")
      == CommandResult { stdout: expected }
  })
}

test "a target that names both a server and a zone means both" with scenarios {
  input = """
    {header}web-1,web,east,1000,300,16000,4000,5
    spare,web,west,1000,0,16000,4000,5
    web-3,web,west,1000,100,16000,4000,5
    web-4,web,spare,2000,100,16000,4000,5

    """
  expected = """
    service,zone,rps,change_rps,new_rps
    web,east,300,-300,0
    web,spare,100,200,300
    web,west,100,100,200

    """
  with_machine(() => {
    expect ask(input, "east --to spare --routes -") == CommandResult { stdout: expected }
  })
}

test "a target that's drained, excluded or stale receives nothing" with scenarios {
  targets = each("east", "a", "e", "c --exclude c", "c --exclude west", "south --exclude d")
  with_machine(() => {
    expect ask(hot_fleet, "east --to {targets} --try 100 --routes -")
      == CommandResult { exit_code: 1, stdout: routes_header, stderr: no_receiver }
  })
}

test "--to is the same as excluding every other server" (choice: u16) with scenarios {
  rows = wide_fleet.lines()[1..].map(row => row.split(',').list())
  names = rows.map(row => row[0]) + ["west", "south", "north"]
  targets = List.filled_by(3, at => names[(Int(choice) >> (4 * at)) % names.size])
  others = rows.filter(row => not targets.has(row[0]) and not targets.has(row[2]))
  option = ["", "--spread room", "--try 90"][(choice >> 12) % 3]
  question = "east {option} --forecast out.csv --routes routes.csv"
  with_machine(() => {
    found = [
      targets.map(name => " --to {name}").join(""),
      others.map(row => " --exclude {row[0]}").join(""),
    ].map(
      words => (ask(wide_fleet, question + words), read_file("out.csv"), read_file("routes.csv"))
    )
    expect found[0].0.exit_code < 2 and found[0] == found[1]
  })
}

test "another spelling of a target gets nothing" with scenarios {
  input = wide_fleet + "web-6,web,West,1000,200,16000,4000,5\n"
  with_machine(() => {
    expect ask(input, "east --to west --routes -") == ask(wide_fleet, "east --to west --routes -")
  })
}

test "the help has --to" with scenarios {
  with_machine(() => expect run_command("--help").stdout.contains("\n  --to NAME "))
}
