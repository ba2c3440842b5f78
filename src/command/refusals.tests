// Bad questions, bad snapshots and zones that look alike get no answer. Beside some are the near
// misses that do get one. Refusals to overwrite a file are in saving.tests.
import random
import server/scenarios { CommandResult, read_file, run_command, write_file }
import ../fixtures { header }
import ../main { ask, expect_refusal, refusal, with_example, with_machine }
import ./common { hot_fleet, small_fleet, wide_fleet }

test "a question that can't be answered is refused" with scenarios {
  with_example(() => {
    expect run_command("fleet.csv est") == refusal("the snapshot has no zone called est")
    expect run_command("- east", input: header) == refusal("the snapshot has no zone called east")
    expect run_command("x east") == refusal(`"x": no such file or folder`)
    expect run_command("- east", input: "{header}a,web,east,1,many,1,1,1\n")
      == refusal(`line 2: rps has to be a number from 0 to 2000000, not "many"`)
    expect run_command("fleet.csv").exit_code == 2
    expect run_command("fleet.csv east --max-load 101").exit_code == 2
    expect run_command("fleet.csv east --max-age=-1s").exit_code == 2
  })
}

test "there's no other spread" with scenarios {
  with_machine(() => {
    expect ask(hot_fleet, "east --spread {each("even", "Room", "r")}")
      == refusal("--spread has to be one of capacity, room (see --help)")
  })
}

test "an unknown zone is named before an exclusion, and that before a target" with scenarios {
  with_machine(() => {
    expect_refusal(small_fleet, "east est --exclude zz", "the snapshot has no zone called est")
    expect_refusal(
      small_fleet,
      "east --to aa --exclude zz",
      "the snapshot has no server or zone called zz",
    )
  })
}

test "of several unknown exclusions, the one that's named depends on the known ones"
    with scenarios {
  (exclusions, name) = each(
    ("--exclude y --exclude x --exclude b", "y"),
    ("--exclude b --exclude x --exclude y", "y"),
    ("--exclude a --exclude b --exclude x --exclude y", "y"),
    ("--exclude b --exclude a --exclude x --exclude y", "x"),
  )
  with_machine(() => {
    expect_refusal(
      small_fleet,
      "east {exclusions}",
      "the snapshot has no server or zone called {name}",
    )
  })
}

test "a target that isn't in the snapshot is refused" with scenarios {
  (question, name) = each(
    ("--to west --to wets", "wets"),
    ("--to web", "web"),
    ("--to wets --to web-9", "web-9"),
    ("--to web-9 --to wets", "web-9"),
    ("--to web-9 --exclude wets", "wets"),
  )
  with_machine(() => {
    expect_refusal(
      wide_fleet,
      "east {question}",
      "the snapshot has no server or zone called {name}",
    )
  })
}

test "an empty target doesn't mean anywhere" with scenarios {
  with_machine(() => expect ask(wide_fleet, "east --to ''").exit_code == 2)
}

test "a server can't be listed twice, even in another service" with scenarios {
  input = small_fleet + "a,db,west,1000,100,16000,4000,5\n"
  with_machine(() => expect_refusal(input, "east", "line 4: the server a is listed twice"))
}

test "a name can't begin or end with any kind of space, whichever reader gets it" with scenarios {
  space = each(" ", "\u{b}", "\u{a0}", "\u{3000}")
  (at, column) = each((0, "server"), (1, "service"), (2, "zone"))
  quote = each("", "\"")
  var cells: List<Text> = ["b", "web", "east", "100,10,8,1,0"]
  cells[at] = quote + each(space + cells[at], cells[at] + space) + quote
  with_machine(() => {
    outcome = run_command("- east", input: "{header}a,web,east,100,10,8,1,0\n{cells.join(",")}\n")
    expect outcome.exit_code == 2
    expect outcome.stderr.starts_with("drain: line 3: {column} has to be a name")
  })
}

const cut_off = "the snapshot may be cut off: its last line needs a line break"

test "an age that's cut short doesn't pass for a fresh one" with scenarios {
  start = "{header}a,web,east,1000,300,16000,4000,5\nb,web,west,1000,200,16000,4000,9"
  expected = """
    No: 1 of 1 service can't fully leave east.

    service  rps  safe rps  safe  receivers  stale  peak load  worst delay  peak memory
    web      300         0  0.0%          0      1          -            -            -

    web has no server that can receive traffic.

    """
  with_machine(() => {
    expect_refusal(start, "east", cut_off)
    expect run_command("- east", input: "{start}00\n".replace("\n", "\r\n"))
      == CommandResult { exit_code: 1, stdout: expected }
  })
}

test "a snapshot is called cut off even if what's left has another fault" with scenarios {
  input = each(
    "",
    "server",
    header.trim(),
    "{header}a,web,east,1,1,1,1,1\r",
    "{header}\"a\nb",
    "{header}\u{0}",
  )
  with_machine(() => {
    expect_refusal(input, "east", cut_off)
    write_file("half.csv", concat([input, "ü".bytes[..1]]))
    expect run_command("half.csv east") == refusal(cut_off)
  })
}

const zero_byte = "there's a zero byte, so rows may have been wiped"

test "a row that's wiped to zeros doesn't vanish, even into a column that's ignored"
    with scenarios {
  (a, b) = ("a,web,east,1000,400,16000,4000,5", "b,web,west,1000,100,16000,4000,5")
  in_name = "{header}{a}\n{b}\n{"\u{0}".repeat(32)}d,cart,west,500,380,8000,3000,2\n"
  in_note = "{header.trim()},note\n{a},\n{b},{"\u{0}".repeat(34)}\n"
  with_machine(() => {
    expect_refusal(in_name, "east", "line 4: {zero_byte}")
    expect_refusal(in_note, "east", "line 3: {zero_byte}")
  })
}

const line_break = "a cell can't have a line break (CR or LF) in it"

test "stray quotes don't hide a row, in a name or in a column that's ignored" with scenarios {
  in_name = """
    {header}"a,web,east,1000,700,16000,4000,5
    b",web,east,1000,100,16000,4000,5
    c,web,west,1000,200,16000,4000,5

    """
  in_note = """
    {header.trim()},note
    a,web,east,1000,100,16000,4000,5,"old
    b,web,east,1000,700,16000,4000,5,disk 3.5"
    c,web,west,1000,200,16000,4000,5,

    """
  with_machine(() => expect_refusal(each(in_name, in_note), "east", "line 2: {line_break}"))
}

test "quoted commas, doubled quotes and blank lines hide nothing" with scenarios {
  input = """
    {header.trim()},note
    a,web,east,1000,700,16000,4000,5,"old, 3.5"" disk"

    b,web,East,1000,200,16000,4000,5,
    "c,1",web,west,1000,200,16000,4000,5,

    """
  expected = """
    No: 1 of 1 service can't fully leave east.

    service  rps  safe rps   safe  receivers  stale  peak load  worst delay  peak memory
    web      700       600  85.7%          1      0      80.0%          5ms        85.0%

    The first servers to pass a limit:
    service  server  zone  limit  beyond rps  load now  memory now
    web      c,1     west  load          600     20.0%       25.0%

    """
  with_machine(() => {
    write_file("any.csv", input)
    expect run_command("any.csv east --exclude East")
      == CommandResult { exit_code: 1, stdout: expected }
  })
}

fn look_alike(zone: Str, named: Str) -> Text {
  "the zones \"{zone}\" and \"{named}\" look alike: "
    + "drain or exclude \"{zone}\" too, or correct the snapshot"
}

test "traffic isn't sent to another spelling of a drained or excluded zone" with scenarios {
  start = "{header}a,web,east,1000,300,16000,4000,5\n"
  with_machine(() => {
    expect_refusal(start + "b,web,East,1000,200,16000,4000,5\n", "east", look_alike("East", "east"))
    expect_refusal(
      start + "b,web,west,1000,200,16000,4000,5\nc,web,west\u{200b},1000,200,16000,4000,5\n",
      "east --exclude west",
      look_alike("westU+200B", "west"),
    )
  })
}

test "zones that look alike are answered for if all of them are named, or none" with scenarios {
  input = """
    {header}a,web,east,1000,300,16000,4000,5
    b,web,East,1000,200,16000,4000,5
    c,web,west,1000,200,16000,4000,5
    d,web,West,1000,400,16000,4000,5

    """
  expected = """
    Yes: all traffic can leave east, East.

    service  rps  safe rps    safe  receivers  stale  peak load  worst delay  peak memory
    web      500       500  100.0%          2      0      65.0%      2.858ms        50.0%

    """
  with_machine(() => {
    write_file("any.csv", input)
    expect run_command("any.csv east East") == CommandResult { stdout: expected }
  })
}

test "--to doesn't excuse another spelling of a drained or excluded zone" with scenarios {
  input = wide_fleet + "web-6,web,East,1000,200,16000,4000,5\n"
  target = each("East", "web-6", "west")
  with_machine(() => {
    expect_refusal(input, "east --to {target}", look_alike("East", "east"))
    expect_refusal(input, "north --exclude east --to {target}", look_alike("East", "east"))
  })
}

// Each spelling's data center, and how a message writes it.
const spellings: List<(Int, Text, Text)> = [
  (0, "east", "east"),
  (0, "EAST", "EAST"),
  (0, "\u{feff}e\u{ad}ast", "U+FEFFeU+00ADast"),
  (0, "\u{2060} East\u{a0}\u{e0001}", "U+2060 East\u{a0}U+E0001"),
  (1, "zürich", "zürich"),
  (1, "ZU\u{308}RICH", "ZU\u{308}RICH"),
  (1, "zu\u{200d}\u{308}rich", "zuU+200D\u{308}rich"),
  (2, "zurich", "zurich"),
  (3, "us-east", "us-east"),
  (4, "us_east", "us_east"),
]

test "a data center that's drained or excluded gets no traffic under any spelling" (seed: u32)
    with scenarios {
  var rng = random.new(seed), zones = copy spellings
  rng.shuffle(edit zones)
  zones.truncate(2 + rng.below(6))
  var named = zones.filter(_ => rng.below(3) > 0)
  rng.shuffle(edit named)
  if named.is_empty() { named.push(zones[0]) }

  var input = Text(header), question = ""
  for at, zone in zones { input.add("s{at},web,{zone.1},100,1,8,1,0\n") }
  for at, zone in named {
    question.add(if at == 0 or rng.below(2) == 0 { " '{zone.1}'" } else { " --exclude '{zone.1}'" })
  }

  at_risk = zones.filter(zone => not named.has(zone) and named.any(each => each.0 == zone.0))
  with_machine(() => {
    if at_risk.first() is some(first) {
      twin = zones.filter(zone => named.has(zone) and zone.0 == first.0)[0]
      expect_refusal(input, question, look_alike(first.2, twin.2))
    } else {
      expect run_command("- {question} --forecast out.csv", input: input).exit_code < 2
      rows = (read_file("out.csv") else panic("it was written")).lines().map(row => Text(row))
      for at, zone in zones {
        expect rows[at + 1].starts_with("s{at},web,")
        expect rows[at + 1].contains(",receiver,") == not named.any(each => each.0 == zone.0)
      }
    }
  })
}
