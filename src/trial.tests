import random
import ./fixtures { default_limits }
import ./model { Percent, Rate }
import ./policy { Role }

fn plain_verdicts(readings: [Reading], limits: Limits, level: Level) -> List<Verdict> {
  readings.map(reading => {
    added = Int(reading.capacity) * level / shares.full
    model.predict(reading, added, limits).verdict
  })
}

fn simd_verdicts(readings: [Reading], limits: Limits, level: Level) -> List<Verdict> {
  tested claim same as plain_verdicts

  run(Pool.of(readings.map(reading => (Role.receiver, reading))), level, limits).map(verdict_of)
}

fn expect_same(readings: [Reading], limits: Limits, level: Level) {
  expect simd_verdicts(readings, limits, level) == plain_verdicts(readings, limits, level)
}

test "any servers get the plain verdicts" (readings: List<Reading>, limits: Limits, level: Level) {
  expect_same(readings, limits, level)
}

test "extreme servers get the plain verdicts" {
  var readings = List<Reading>()
  for capacity in [0, 1, 999, 1_000_000_000, model.max_rate] {
    for rate in [0, 1, model.max_rate] {
      for (memory, memory_used) in [(0, 0), (1, 2), (0xffff_ffff, 0), (0xffff_ffff, 0xffff_fffe)] {
        readings.push(Reading {
          capacity: Rate(capacity),
          rate: Rate(rate),
          memory: u32(memory),
          memory_used: u32(memory_used),
        })
      }
    }
  }

  percent: Percent = each(0, 100)
  limits = Limits {
    load: percent,
    delay_micros: each(0, 1, 999_999_999, 1_000_000_000, Int.max_value()),
    memory: percent,
    memory_growth: each(0, 1, 100),
  }

  for level in [0, 1, shares.full / 2, shares.full - 1, shares.full] {
    expect_same(readings, limits, Level(level))
  }
}

// Random levels almost never land on a limit, so this finds each level where a plain verdict turns.
test "the verdicts agree on both sides of each limit" (seed: u32) {
  var rng = random.new(seed)
  capacity = 1 + rng.below(10.pow(1 + rng.below(9)))
  memory = 1 + rng.below(10.pow(1 + rng.below(9)))
  reading = Reading {
    capacity: Rate(capacity),
    rate: Rate(rng.below(capacity)),
    memory: u32(memory),
    memory_used: u32(rng.below(memory)),
  }

  limits = Limits {
    load: Percent(rng.below(101)),
    delay_micros: model.delay_scale / (1 + rng.below(capacity)),
    memory: Percent(rng.below(101)),
    memory_growth: Percent(rng.below(101)),
  }

  for limit in 0..3 {
    var low = 0, high = shares.full
    while high - low > 1 {
      middle = (low + high) / 2
      verdict = model.predict(reading, capacity * middle / shares.full, limits).verdict
      if [verdict.load, verdict.delay, verdict.memory][limit] {
        high = middle
      } else {
        low = middle
      }
    }

    // 67 servers fill whole vectors and leave some over.
    for level in [low, high] { expect_same(List.filled(67, reading), limits, Level(level)) }
  }
}

test "only a receiver gets a verdict" {
  swamped = Reading { capacity: 1, rate: 9, memory: 1, memory_used: 9 }
  limits = Limits { ..default_limits, delay_micros: 1 }
  expect run(Pool.of(Role.all.map(role => (role, swamped))), 0, limits) == [7, 0, 0, 0, 0, 0, 0]
}

// These products differ only in their low bytes.
expect product_exceeds(1_999_999_999, 1_999_999_999, 1_999_999_998, 2_000_000_000)
expect not product_exceeds(1_999_999_998, 2_000_000_000, 1_999_999_999, 1_999_999_999)
