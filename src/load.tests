import ./fixtures { east, header }
import ./fleet { Label }
import ./pool { Pool }
import ./samples

const seed: Seed = 0x9e37_79b9_7f4a_7c15

type Contents = List<(Text, Pool, List<Label>)>

fn contents(servers: Fleet, bytes: [u8]) -> Contents {
  servers.services.map(each => {
    (
      each.name,
      servers.pool(each.runs),
      List.filled_by(each.size, at => servers.label(:bytes(bytes), each, at)),
    )
  })
}

fn quick_contents(bytes: [u8], chosen: Policy, settings: Settings) -> Contents? {
  contents(read_quickly(:bytes(bytes), chosen, settings) catch _ { return none }, bytes)
}

fn plain_contents(bytes: [u8], chosen: Policy) -> Contents? {
  contents(read_plainly(bytes, chosen, seed) catch _ { return none }, bytes)
}

test "whatever is read quickly is what the plain reader gives" (choice: u32, batch: u8, parts: u8) {
  sample = samples.any_sample(choice, 60, each(:capacity, :room))
  settings = Settings {
    seed,
    keeps_labels: each(false, true),
    batch_bytes: 200 + Int(batch) * 4,
    part_bytes: 1,
    max_parts: 1 + parts % 9,
  }

  for chosen in [sample.policy, samples.with_targets(sample, choice).policy] {
    quick = quick_contents(sample.snapshot, chosen, settings)
    expect quick is none or quick == plain_contents(sample.snapshot, chosen)
  }
}

test "with targets, any other server is excluded, and a target has the role that it had" {
  rows = """
    a,web,west,100,10,1000,0,0
    b,web,south,100,10,1000,0,0
    west,web,south,100,10,1000,0,0
    c,web,south,100,10,1000,0,0
    d,web,south,100,99,1000,0,0
    e,web,south,100,10,1000,0,61
    f,web,east,100,10,1000,0,0
    g,web,west,100,10,1000,0,0
    h,web,north,100,10,1000,0,0
    i,web,west,100,10,1000,0,61
    j,web,west,100,99,1000,0,0
    k,web,west,0,0,1000,0,0

    """
  chosen = Policy {
    ..east,
    excluded: Set.of(["g", "north"]),
    targets: Set.of(["west", "b", "f", "g", "h"]),
    spread: :room,
  }

  found = plain_contents(header + rows, chosen) else panic("it's valid")
  expect quick_contents(header + rows, chosen, Settings { seed, max_parts: 1 }) == found

  roles = found[0].1.roles
  expect roles[..6] == [:receiver, :receiver, :receiver, :excluded, :excluded, :stale]
  expect roles[6..] == [:source, :excluded, :excluded, :stale, :full, :no_capacity]
}

test "only a would-be receiver with no room is full, and only if the spread is by room" {
  rows = """
    a,web,west,100,79.999,1000,0,0
    b,web,west,100,80,1000,0,0
    c,web,west,40,30,1000,0,0
    d,web,west,100,0,1000,900,0
    e,web,east,100,99,1000,0,0
    f,web,west,100,99,1000,0,61
    g,web,west,100,99,1000,0,0
    h,web,west,0,0,1000,0,0

    """
  chosen = Policy { ..east, excluded: Set.of(["g"]), spread: each(:capacity, :room) }
  found = plain_contents(header + rows, chosen) else panic("it's valid")
  expect quick_contents(header + rows, chosen, Settings { seed, max_parts: 1 }) == found

  tight: policy.Role = if chosen.spread is :room { :full } else { :receiver }
  expect found[0].1.roles
    == [:receiver, tight, tight, tight, :source, :stale, :excluded, :no_capacity]
}

test "ordinary files are read quickly, wherever they're cut" {
  rows = "a,web,east,100,1.25,8,4,0\nbé b,db,west,1,0.00001,1,1,61\n\nc,\"web\",west,1,1,1,1,1\n"
  text = (header + rows).replace("\n", each("\n", "\r\n"))
  settings = Settings {
    seed,
    keeps_labels: each(false, true),
    batch_bytes: each(70, 1000),
    part_bytes: 1,
    max_parts: each(1, 2, 3, 7, 100),
  }

  expect quick_contents(text, east, settings) is some(quick) and quick == plain_contents(text, east)
}

test "wherever a snapshot is cut, it's refused or has just its whole rows" {
  ending = each("\n", "\r\n")
  rows = "a,web,east,100,1.25,8,4,15\nb,web,zürich,1,1,1,1,900\n\n\"c\",web,west,1,1,1,1,\"61\"\n"
  text = (header + rows).replace("\n", ending)
  settings = Settings { seed, batch_bytes: each(70, 1000), part_bytes: 1, max_parts: each(1, 3) }
  for size in 0..=text.size {
    start = text.bytes[..size]
    found: Contents? = contents(read(:bytes(start), east, settings), start) catch _ { none }
    expect (found is not none) == start.ends_with(ending)
    expect found is none or found == plain_contents(start, east)
  }
}

test "wherever zeros begin, the snapshot is refused at that line" {
  rows = "a,web,east,100,1.25,8,4,15,\nb,web,zürich,1,1,1,1,9,x\n\n\"c\",web,west,1,1,1,1,1,\"y\"\n"
  text = (header.trim() + ",note\n" + rows).replace("\n", each("\n", "\r\n"))
  settings = Settings { seed, batch_bytes: each(80, 1000), part_bytes: 1, max_parts: each(1, 3) }
  for start in 0..text.size - 1 {
    var wiped = copy text.bytes
    wiped[start..min(start + [1, 30, 100][start % 3], text.size - 1)].fill(0)
    for bytes in [wiped, concat([text.bytes[..start], [u8(0)], text.bytes[start..]])] {
      expect refused_line(bytes, settings) == text.bytes[..start].split('\n').count()
    }
  }
}

// The line that's said to have a zero byte.
fn refused_line(bytes: [u8], settings: Settings) -> Int? {
  _ = read(:bytes(bytes), east, settings) catch snapshot.Invalid(e) {
    return if e.reason.contains("zero byte") { e.line } else { none }
  }

  none
}

// This counts lines without reading any CSV.
test "each line after the header that isn't blank is one server" (choice: u32, parts: u8) {
  sample = samples.any_sample(choice, 12)
  settings = Settings { seed, part_bytes: 1, max_parts: 1 + parts % 4 }
  servers = read(:bytes(sample.snapshot), sample.policy, settings) catch _ { return }
  lines = sample.snapshot.utf8_lossy().trim_prefix("\u{feff}").lines().filter(line => line != "")
  expect servers.services.sum(service => service.size) == lines.size - 1
  expect not lines.any(line => line.has('\r'))
}

test "a line break in any cell is refused at the line where its row begins" {
  var rows: List<Text> = [
    header.trim() + ",note",
    "a,web,east,1,1,1,1,1,x",
    "b,web,east,1,1,1,1,1,y",
  ]
  (row, column) = (each(0..3), each(0..9))
  var cells = rows[row].split(',').map(cell => Text(cell))
  cells[column] = each("\"?\n\"", "\"\r\n?\"", "\"?\r?\"", "?\r?", "\r?", "\"?\n\n?\"\r?")
    .replace("?", cells[column])
  rows[row] = cells.join(",")
  (ending, step) = each(("\n", 1), ("\r\n", 1), ("\n\n", 2))
  text = ending.repeat(step - 1) + rows.join(ending) + ending
  settings = Settings { seed, part_bytes: 1, max_parts: each(1, 4) }
  _ = read(:bytes(text.bytes), east, settings) catch snapshot.Invalid(e) {
    expect e.line == 1 + (row + step - 1) * step and e.reason.contains("line break")
    return
  }

  panic("it was accepted")
}

test "a line inside quotes isn't taken for a row" {
  text = header + "\"a\nb,web,east,1,1,1,1,1\nc\",web,east,1,1,1,1,1\n"
  settings = Settings {
    seed,
    keeps_labels: each(false, true),
    part_bytes: 1,
    max_parts: each(1..9),
  }

  expect read(:bytes(text.bytes), east, settings) fails snapshot.Invalid { line: 2, .. }
}

test "what's invalid is left to the plain reader" {
  rows = each(
    "a,web,east,1,1,1,1,1\r",
    "a,web,east,1,1,1,1\n1,b,web,east,1,1,1,1,1\n",
    "a,web,east,1,1,1,1,1\nb\r\r,web,east,1,1,1,1,1\r\n",
    "a\ra,web,east,1,1,1,1,11\n",
    "a,web,east,1,1,1,1,1\na,db,west,1,1,1,1,1\n",
    ",,,,,,,\n".repeat(4000),
  )
  expect quick_contents(header + rows, east, Settings {
    seed,
    keeps_labels: each(false, true),
    part_bytes: 1,
    max_parts: each(1, 2),
  }) is none
}

test "no row is lost around a line that's longer than a batch" {
  long = "x".repeat(each(40..50) * each(1, 2, 8))
  text = header + "a,web,east,1,1,1,1,1\n{long},web,east,1,2,1,1,1\nc,web,east,1,3,1,1,1\n"
  for max_parts in 1..12 {
    settings = Settings { seed, batch_bytes: 70, part_bytes: 1, max_parts }
    expect contents(read(:bytes(text.bytes), east, settings), text) == plain_contents(text, east)
  }
}

// The scanner's claims leave out such a name. With 0xff, it would pass for the one in the first
// row.
test "a name that isn't UTF-8 is refused" {
  ending = each("\n", "\r\n")
  (before, after) = each(("b", ",web,west"), ("b,web", ",west"), ("b,web,west", ""))
  for byte in 0x80..=0xff {
    text = concat([
      header,
      "a,web,west,1,1,1,1,1",
      ending,
      before,
      [u8(byte)],
      after,
      ",1,1,1,1,1",
      ending,
    ])
    expect read(:bytes(text), east, Settings { seed, max_parts: 1 }) fails NotUtf8 { .. }
  }
}
