// Generates snapshots and questions about them, favoring what real files seldom have.
import random { Rng }
import ./model { Limits, Percent }
import ./policy { Policy, Spread }

pub data Sample { snapshot: List<u8>, policy: Policy, tried: Percent? }

const columns: List<Text> = [
  "server", "service", "zone", "capacity_rps", "rps", "memory_mb", "memory_used_mb", "age_s",
]

const zones: List<Text> = ["east", "west", "s", "the-sixteenth-16", "the-sixteenth-16b", "zürich"]

const respelled_zones: List<Text> = ["East", "EAST", "west \u{200b}", "S", "ZU\u{308}RICH"]

const services: List<Text> = [
  "web",
  "db",
  "web\u{1}",
  "checkout",
  "payments-gateway",
  "payments-gateway-1",
  "payments-gateway-2",
  "缓存",
  "a\tb",
  "\u{feff}ads",
]

const quoted_names: List<Text> = [`"a,b"`, `"say ""hi"""`, "\"two\nlines\"", `"web"`]

const bad_cells: List<Text> = [
  "",
  " x",
  "x ",
  "\tx",
  "1.",
  ".5",
  ".",
  "1.2.3",
  "1..2",
  "-1",
  "+1",
  "1e3",
  "1/2",
  "1:2",
  "1 2",
  "0x1",
  "é",
  "2000000.001",
  "2000001",
  "4294967296",
  "99999999999999999999",
  "1,2",
  "a\"b",
  "\"a",
  "\"a\"b",
  "1\r",
  "1\n",
  "1.5",
  "host-0",
  "x\u{a0}",
]

fn pick(edit rng: Rng, choices: [Text]) -> Text { choices[rng.below(choices.size)] }
fn one_in(edit rng: Rng, count: Int) -> Bool { rng.below(count) == 0 }

// Writes thousandths in any of the ways that a snapshot may.
fn decimal(edit rng: Rng, count: Int) -> Text {
  whole = (count / 1000).zero_pad(if one_in(edit rng, 20) { rng.below(12) } else { 1 })
  places = rng.below(6)
  digits = "{(count % 1000).zero_pad(3)}{rng.below(3)}{rng.below(2)}"
  if places == 0 { whole } else { "{whole}.{digits.first_bytes(places)}" }
}

fn any_row(edit rng: Rng, number: Int, scale: Int, is_odd: Bool) -> List<Text> {
  choices = if is_odd { 10 } else { 3 }
  capacity = if one_in(edit rng, 2) { scale } else { rng.below(scale * 2) }
  memory = if one_in(edit rng, 2) { 16_384 } else { rng.below(1 << rng.below(33)) }
  padding = if one_in(edit rng, 30) { 300 } else { 40 }
  [
    "host-{number}" + if number == 0 { "" } else { "x".repeat(rng.below(padding)) },
    pick(edit rng, services.first_items(choices)),
    pick(edit rng, zones.first_items(choices)),
    decimal(edit rng, capacity),
    decimal(edit rng, capacity * rng.below(if one_in(edit rng, 9) { 100 } else { 60 }) / 100),
    "{memory}",
    "{memory * rng.below(70) / 100}",
    decimal(edit rng, [0, 7500, 60_000, 60_001, 1 << rng.below(63)][rng.below(5)]),
  ]
}

fn any_snapshot(edit rng: Rng, row_count: Int) -> List<u8> {
  scale = 10.pow(2 + rng.below(8))
  is_odd = one_in(edit rng, 2)
  var rows = [columns] + List.filled_by(row_count, at => any_row(edit rng, at, scale, is_odd))
  if one_in(edit rng, 4) {
    rows[1 + rng.below(row_count)][rng.below(3)] = pick(edit rng, quoted_names)
  }

  if one_in(edit rng, 4) {
    rows[rng.below(rows.size)][rng.below(8)] = pick(edit rng, bad_cells)
  }

  while one_in(edit rng, 6) {
    rows[1 + rng.below(row_count)][2] = pick(edit rng, respelled_zones)
  }

  if one_in(edit rng, 12) {
    (first, column) = (1 + rng.below(row_count), rng.below(3))
    rows[first][column].insert(0, "\"")
    rows[min(first + rng.below(3), row_count)][column].add(pick(edit rng, ["\"", "\rx\""]))
  }

  if one_in(edit rng, 9) { rows[1 + rng.below(row_count)][0] = "\u{feff}é" }
  if one_in(edit rng, 20) { rows[row_count][0] = rows[1][0] }

  // A position past the eighth is a column that's ignored.
  var order = List.filled_by(8 + rng.below(3), at => at)
  if one_in(edit rng, 2) { rng.shuffle(edit order) }

  ending = if one_in(edit rng, 4) { "\r\n" } else { "\n" }
  var text =
    Text(if one_in(edit rng, 9) { "\u{feff}" } else if one_in(edit rng, 20) { "\n" } else { "" })
  for row in rows {
    text.add(order.map(at => if at < 8 { row[at] } else { "r".repeat(at - 8) }).join(","))
    text.add(if one_in(edit rng, 99) { pick(edit rng, ["\n", "\r\n", "\n\n"]) } else { ending })
  }

  var bytes = text.into_bytes()
  if one_in(edit rng, 20) { bytes.pop() }
  if one_in(edit rng, 20) { bytes[rng.below(bytes.size)] = u8(rng.below(256)) }
  if one_in(edit rng, 20) {
    start = rng.below(bytes.size)
    bytes[start..min(start + 1 + rng.below(99), bytes.size)].fill(0)
  }

  bytes
}

// The same question, with some zones and servers as its targets. A few aren't in the snapshot.
pub fn with_targets(sample: Sample, seed: u32) -> Sample {
  var rng = random.new(seed)
  servers = sample.snapshot
    .split_where(byte => not byte.is_letter() and not byte.is_digit() and byte != '-')
    .filter(word => word.starts_with("host-"))
    .map(word => word.utf8_lossy())
  var targets = Set<Text>()
  while targets.is_empty() or not one_in(edit rng, 3) {
    targets.add(
      if one_in(edit rng, 20) {
        pick(edit rng, ["web", "host-", "West"])
      } else if servers.is_empty() or one_in(edit rng, 3) {
        pick(edit rng, zones.first_items(3))
      } else {
        pick(edit rng, servers)
      }
    )
  }

  Sample { ..sample, policy: Policy { ..sample.policy, targets } }
}

pub fn any_sample(seed: u32, max_rows: Int, spread: Spread = :capacity) -> Sample {
  var rng = random.new(seed)
  snapshot = any_snapshot(edit rng, 1 + rng.below(max_rows))
  excludable: List<Text> = ["host-0", "host-0", "s", "s", "west", "web", "host-"]
  policy = Policy {
    zones: List.filled_by(1 + rng.below(2), _ => pick(edit rng, zones.first_items(3))),
    max_age: Duration.from_ms([60_000, 60_000, 7500, 1 << 40][rng.below(4)]),
    excluded: Set.of(List.filled_by(max(rng.below(9) - 4, 0), _ => pick(edit rng, excludable))),
    limits: Limits {
      load: Percent(100 - rng.below(40)),
      delay_micros: if one_in(edit rng, 2) {
        1_000_000_000
      } else {
        rng.below(10.pow(rng.below(9)))
      },
      memory: Percent(100 - rng.below(40)),
      memory_growth: Percent(rng.below(101)),
    },
    spread,
  }

  Sample {
    snapshot,
    policy,
    tried: if one_in(edit rng, 3) { Percent(rng.below(101)) } else { none },
  }
}
