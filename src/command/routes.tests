// What the routes hold, and the notes and warning that come with them.
import server/scenarios { CommandResult, read_file, run_command, start_command, write_file }
import ../fixtures { header }
import ../main { ask, refusal, with_machine }
import ./common { no_memory_fleet, no_capacity_note, hot_fleet, no_receiver, routes_header }
import ./generated { with_any_answer }

test "the routes count every server in a zone, and can be printed or saved" with scenarios {
  expected = routes_header + "web,east,400,-400,0\nweb,south,700,100,800\nweb,west,1100,300,1400\n"
  with_machine(() => {
    expect ask(hot_fleet, "east --spread room --routes -") == CommandResult { stdout: expected }
    expect run_command("- east --spread room --routes -", input: hot_fleet).stdout == expected
    expect ask(hot_fleet, "east --spread room --routes routes.csv")
      == ask(hot_fleet, "east --spread room")
    expect read_file("routes.csv") == expected
  })
}

test "the routes are in order, and leave out what doesn't change" with scenarios {
  input = """
    {header}a,web,south,1000,100,16000,4000,5
    b,web,east,1000,300,16000,4000,5
    c,web,west,2000,200,16000,4000,5
    d,web,"north,1",1000,100,16000,4000,5
    e,web,west,1000,50.5,16000,4000,900
    f,web,far,1000,100,16000,4000,900
    g,cart,east,1000,900,16000,4000,5
    h,cart,west,1000,500,16000,4000,5
    i,mail,west,1000,100,16000,4000,5

    """
  expected = """
    service,zone,rps,change_rps,new_rps
    cart,east,900,-300,600
    cart,west,500,300,800
    web,east,300,-300,0
    web,"north,1",100,133.333,233.333
    web,south,100,-100,0
    web,west,250.5,266.667,517.167

    """
  with_machine(() => {
    expect ask(input, "east south --routes -") == CommandResult { exit_code: 1, stdout: expected }
    expect ask(hot_fleet, "east --spread room --exclude c --exclude south --routes -")
      == CommandResult { exit_code: 1, stdout: routes_header, stderr: no_receiver }
  })
}

test "printed routes come with the report's notes" with scenarios {
  with_machine(() => {
    expect ask("{header}a,web,east,1000,0,16000,4000,9000\n", "east --routes -") == CommandResult {
      stdout: routes_header,
      stderr: "Stale readings in east: 1. There may be more traffic to move than is shown.\n",
    }

    expect ask(no_memory_fleet, "east --routes -") == CommandResult {
      stdout: routes_header + "web,east,400,-400,0\nweb,west,1090,400,1490\n",
      stderr: no_capacity_note(1),
    }
  })
}

test "routes that are refused or lost come with no notes" with scenarios {
  with_machine(() => {
    expect ask(no_memory_fleet, "east --routes - --forecast no/x")
      == refusal(`"no/x": no such file or folder`)
    process = start_command("any.csv east --routes -")
    process.close_output()
    expect process.wait_for_exit(1m) == 2 and process.stderr().lines().size == 1
  })
}

test "printed routes hide nothing that follows the report's tables" (seed: u32) with scenarios {
  with_any_answer(seed, (question, outcome, _) => {
    after_services = outcome.stdout.split_text("\n\n").list()[2..]
    notes = after_services.filter(paragraph => not paragraph.contains(":\nservice ")).join("")
    warning = run_command("{question} --routes routes.csv").stderr
    expect outcome.stderr == "" and run_command("{question} --routes -").stderr == notes + warning
  })
}

const tight_fleet = """
  {header}a,web,east,1000,400,16000,4000,5
  b,web,west,1000,790,16000,4000,5
  c,cart,east,500,100,8000,3000,5
  d,cart,west,500,100,8000,3000,5
  e,db,east,500,100,8000,3000,5

  """

fn unsafe_warning(count: Int) -> Text {
  "Unsafe routes. Services with a server past a limit: {count}.\n"
}

test "routes that overload a server come with a warning, and safe ones don't" with scenarios {
  note = "db has no server that can receive traffic.\n"
  all = """
    {routes_header}cart,east,100,-100,0
    cart,west,100,100,200
    web,east,400,-400,0
    web,west,790,400,1190

    """
  little = """
    {routes_header}cart,east,100,-2,98
    cart,west,100,2,102
    web,east,400,-8,392
    web,west,790,8,798

    """
  with_machine(() => {
    expect ask(tight_fleet, "east --try 100 --routes -")
      == CommandResult { exit_code: 1, stdout: all, stderr: note + unsafe_warning(1) }
    expect ask(tight_fleet, "east --try 2 --routes -")
      == CommandResult { exit_code: 1, stdout: little, stderr: note }
    expect ask(tight_fleet, "east --try 100 --routes routes.csv")
      == CommandResult { ..ask(tight_fleet, "east --try 100"), stderr: unsafe_warning(1) }
    expect read_file("routes.csv") == all
  })
}

test "a receiver that's past a limit counts even if it gains nothing, once any traffic moves"
    with scenarios {
  input = "{header}a,web,east,1,0.001,8,1,0\nb,web,west,900,0,8,1,0\nc,web,west,20,19,8,1,0\n"
  with_machine(() => {
    expect ask(input, "east {each("", "--try 0")} --routes -").stderr == ""
    expect ask(input, "east --try 1 --routes - --forecast out.csv").stderr == unsafe_warning(1)
    expect read_file("out.csv") is some(rows) and rows.contains("\nc,web,west,receiver,19,0,19,")
  })
}

test "large counts have no commas" with scenarios {
  rows = List.filled_by(1000, at => {
    "a{at},s{at},east,100,60,8,1,0\nb{at},s{at},west,100,60,8,1,0\nc{at},s{at},west,0,1,8,1,0\n"
  })

  with_machine(() => {
    expect ask(header + rows.join(""), "east --try 100 --routes -").stderr
      == no_capacity_note(1000) + unsafe_warning(1000)
  })
}

test "unsafe routes that were saved get their warning even if the report is lost" with scenarios {
  (out, warning) = each(("routes.csv", unsafe_warning(1)), ("no/x", ""), ("-", ""))
  with_machine(() => {
    write_file("any.csv", tight_fleet)
    process = start_command("any.csv east --try 100 --routes {out}")
    process.close_output()
    expect process.wait_for_exit(1m) == 2
    complaint = process.stderr()
    expect complaint.starts_with("drain: ") and complaint.cut('\n').1 == warning
  })
}

test "any routes are called unsafe just if the forecast has a receiver past a limit" (seed: u32)
    with scenarios {
  with_any_answer(seed, (question, outcome, rows) => {
    moving = rows.filter(row => row.change != "0").map(row => row.service)
    past = rows.filter(row => row.role == "receiver" and row.past_limit != "")
    count = Set.of(past.map(row => row.service)).count(service => moving.has(service))
    warning = if count == 0 { "" } else { unsafe_warning(count) }
    expect run_command("{question} --routes routes.csv")
      == CommandResult { ..outcome, stderr: warning }

    printed = run_command("{question} --routes -").stderr
    expect printed.ends_with(warning) and printed.count("Unsafe routes") == Int(count > 0)
  })
}

test "routes that fill a server are saved with a warning, beside the report" with scenarios {
  input = """
    {header}a,web,east,1000,600,16000,4000,5
    b,web,west,1000,400,16000,4000,5
    c,db,east,500,0,8000,2000,5

    """
  expected = """
    No: 1 of 2 services can't move 100% out of east. The peaks below are for that shift.

    service  rps  safe rps   safe  receivers  stale  peak load  worst delay  peak memory
    db         0         0      -          0      0          -            -            -
    web      600       400  66.6%          1      0     100.0%    unbounded        85.0%

    The first servers to pass a limit:
    service  server  zone  limit  beyond rps  load now  memory now
    web      b       west  load          400     40.0%       25.0%

    """
  with_machine(() => {
    expect ask(input, "east --try 100 --routes routes.csv")
      == CommandResult { exit_code: 1, stdout: expected, stderr: unsafe_warning(1) }
    expect read_file("routes.csv") == routes_header + "web,east,600,-600,0\nweb,west,400,600,1000\n"
  })
}
