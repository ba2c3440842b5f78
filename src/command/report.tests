// The report's answer, tables and notes.
import server/scenarios { CommandResult, read_file, run_command }
import ../fixtures { header }
import ../main { ask, example, with_example, with_machine }
import ./common { no_memory_fleet, no_capacity_note, small_fleet }
import ./generated { with_any_answer }

test "a zone that can't be drained" with scenarios {
  expected = """
    No: 1 of 2 services can't fully leave east.

    service  rps  safe rps    safe  receivers  stale  peak load  worst delay  peak memory
    cart     300       150   50.0%          2      0      71.0%      6.897ms        90.0%
    web      800       800  100.0%          2      1      66.7%          3ms        64.2%

    The first servers to pass a limit:
    service  server  zone   limit   beyond rps  load now  memory now
    cart     cart-2  west   memory         150     40.0%       75.0%
    cart     cart-3  south  load       240.001     56.0%       37.5%

    """
  with_example(() => {
    expect run_command("fleet.csv east") == CommandResult { exit_code: 1, stdout: expected }
    expect run_command("- east", input: example.utf8_lossy()).stdout == expected
  })
}

test "a zone that can, though one of its readings is stale" with scenarios {
  expected = """
    Yes: all traffic can leave west.

    service   rps  safe rps    safe  receivers  stale  peak load  worst delay  peak memory
    cart      200       200  100.0%          2      0      80.0%         10ms        57.5%
    mail     12.5      12.5  100.0%          1      0      53.8%     54.055ms        56.3%
    web       800       800  100.0%          3      0      71.7%       3.53ms        64.2%

    Stale readings in west: 1. There may be more traffic to move than is shown.

    """
  with_example(() => expect run_command("fleet.csv west") == CommandResult { stdout: expected })
}

test "each limit has an option" with scenarios {
  with_example(() => {
    expect run_command("fleet.csv west --max-load 79").exit_code == 1
    expect run_command("fleet.csv west --max-delay 54ms").exit_code == 1
    expect run_command("fleet.csv west --max-memory 64").exit_code == 1
    expect run_command("fleet.csv west --max-age 7s").exit_code == 1
    expect run_command("fleet.csv east --max-load 90").exit_code == 1
    expect run_command("fleet.csv east --max-load 90 --memory-growth 50").exit_code == 0
  })
}

test "--try predicts a chosen shift, and answers for it" with scenarios {
  with_example(() => {
    half = run_command("fleet.csv east --try 50")
    expect half.exit_code == 0
    expect half.stdout.starts_with("Yes: every service can move 50% out of east.")

    more = run_command("fleet.csv east --try 51")
    expect more.exit_code == 1
    expect more.stdout.starts_with("No: 1 of 2 services can't move 51% out of east.")

    _ = run_command("fleet.csv east --try 100 --forecast out.csv")
    rows = read_file("out.csv") else panic("it was written")
    expect rows.contains("cart-2,cart,west,receiver,200,150,350,70.0,6.667,105.0,memory\n")
    expect rows.contains("cart-3,cart,south,receiver,280,150,430,86.0,14.286,67.5,load\n")
  })
}

test "--try shows a queue that never empties" with scenarios {
  input = "{header}a,web,east,2000000,2000000,1,1,1\nb,web,west,0.001,0,4294967295,1,1\n"
  with_machine(() => {
    outcome = run_command("- east --try 100", input: input)
    expect outcome.exit_code == 1 and outcome.stdout.contains("200000000000.0%    unbounded")
  })
}

test "a service with nowhere to go" with scenarios {
  with_example(() => {
    outcome = run_command("fleet.csv west south")
    expect outcome.exit_code == 1
    expect outcome.stdout.contains("\nmail has no server that can receive traffic.\n")
  })
}

test "a busy server that reports no memory is noted" with scenarios {
  expected = """
    Yes: all traffic can leave east.

    service  rps  safe rps    safe  receivers  stale  peak load  worst delay  peak memory
    web      400       400  100.0%          1      0      50.0%          2ms        65.0%

    {no_capacity_note(1)}
    """
  with_machine(() => expect ask(no_memory_fleet, "east") == CommandResult { stdout: expected })
}

test "one that's idle, stale, excluded, drained or in an unlisted service isn't" with scenarios {
  input = """
    {header}a,web,east,1000,400,16000,4000,5
    b,web,west,1000,100,16000,4000,5
    c,web,west,0,990,16000,4000,5
    d,web,west,0,0,16000,4000,5
    e,web,west,0,990,16000,4000,900
    f,web,west,0,990,16000,4000,5
    g,cart,east,0,50,8000,3000,900
    h,cart,west,500,0.001,0,0,5
    i,mail,west,0,10,0,0,5

    """
  expected = """
    No: 1 of 2 services can't fully leave east.
    Spread by room, so each server needs its own weight.

    service  rps  safe rps    safe  receivers  full  stale  peak load  worst delay  peak memory
    cart      50         0    0.0%          0     0      0          -            -            -
    web      400       400  100.0%          1     0      1      50.0%          2ms        65.0%

    cart has no server that can receive traffic.
    Stale readings in east: 1. There may be more traffic to move than is shown.
    {no_capacity_note(2)}
    """
  with_machine(() => {
    expect ask(input, "east --spread room --exclude f")
      == CommandResult { exit_code: 1, stdout: expected }
  })
}

test "the report counts each busy server in its services that the forecast can't judge" (seed: u32)
    with scenarios {
  with_any_answer(seed, (_, outcome, rows) => {
    listed = rows.filter(row => row.role == "source").map(row => row.service)
    count =
      rows.count(row => listed.has(row.service) and row.role == "no_capacity" and row.rate != "0")
    expect outcome.stdout.contains("no capacity or memory") == (count > 0)
    expect count == 0 or outcome.stdout.ends_with("\n" + no_capacity_note(count))
  })
}

test "names can't send control codes to the terminal" with scenarios {
  with_machine(() => {
    outcome = run_command("- east", input: "{header}a,we\u{1b}[2Jb,east,1,1,1,1,1\n")
    expect outcome.exit_code == 1 and not outcome.stdout.has('\u{1b}')
  })
}

// Each of a hundred services has a limiting server, and the first of those has these names.
fn limited_fleet(server: Str, service: Str, zone: Str) -> Text {
  rows = List.filled_by(99, at => "a{at},s{at},east,100,60,8,1,0\nb{at},s{at},west,100,60,8,1,0\n")
  "{header}a,{service},east,100,60,8,1,0\n{server},{service},{zone},100,60,8,1,0\n" + rows.join("")
}

test "one huge name doesn't make every row of the report huge" with scenarios {
  input = limited_fleet("b".repeat(100_000), "s", "west")
  with_machine(() => {
    outcome = run_command("- east", input: input)
    expect outcome.exit_code == 1
    expect outcome.stdout.size < input.size
  })
}

test "the report has the start of any name, and the forecast has all of it" with scenarios {
  name = each("x", "é").repeat(each(127, 128, 255, 256, 5000))
  var names: List<Text> = ["b", "s", "west"]
  names[each(0..3)] = name
  with_machine(() => {
    input = limited_fleet(names[0], names[1], names[2])
    printed = run_command("- east --forecast out.csv", input: input).stdout
    expect printed.lines().all(line => line.size < 400)
    expect printed.contains(
      if name.size <= 255 { "{name} " } else { "{name.first_bytes(255)}... " }
    )
    expect read_file("out.csv") is some(rows) and rows.contains("\n{names.join(",")},receiver,")
  })
}

test "a receiver can end exactly at both the load limit and the memory limit" with scenarios {
  expected = """
    Yes: all traffic can leave east.

    service  rps  safe rps    safe  receivers  stale  peak load  worst delay  peak memory
    web      500       500  100.0%          1      0      90.0%         10ms        95.0%

    """
  with_machine(() => {
    expect ask(small_fleet, "east --max-load 90 --max-memory 95 --memory-growth 50")
      == CommandResult { stdout: expected }
  })
}

test "columns can be in any order, and extra digits round to the safe side" with scenarios {
  input = """
    \u{feff}age_s,rack,rps,capacity_rps,memory_used_mb,memory_mb,zone,service,server
    5,r1,400.0001,1000,4000,16000,east,web,a
    5,r2,399.9991,1000.0009,4000,16000,west,web,b
    60.0001,r3,0,1000,4000,16000,west,web,c

    """
  expected = """
    No: 1 of 1 service can't fully leave east.

    service      rps  safe rps   safe  receivers  stale  peak load  worst delay  peak memory
    web      400.001       400  99.9%          1      1      80.0%          5ms        65.0%

    The first servers to pass a limit:
    service  server  zone  limit  beyond rps  load now  memory now
    web      b       west  load          400     40.0%       25.0%

    """
  with_machine(() => expect ask(input, "east") == CommandResult { exit_code: 1, stdout: expected })
}
