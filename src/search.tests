import random
import ./fixtures { default_limits }
import ./model { Percent }
import ./plain/plan as plain
import ./policy { Role }

const limits = Limits { ..default_limits, delay_micros: 1_000_000_000 }

fn server(capacity: Rate, rate: Rate, memory_used: u32 = 0) -> Reading {
  Reading { capacity, rate, memory: 100, memory_used }
}

fn first_limiters(
  readings: [Reading],
  chosen: Limits,
  count: Size,
  amount: Int = Int.max_value(),
) -> List<Limiter> {
  pool = Pool.of(readings.map(reading => (Role.receiver, reading)))
  limiters(pool, pool.open_capacities(), amount, chosen, count)
}

test "the server with the least room for its size limits the shift" {
  readings = [server(1000, 100), server(2000, 1400), server(1000, 0, memory_used: 70)]
  expect first_limiters(readings, limits, 2) == [
    Limiter { at: 1, threshold: 400, verdict: Verdict { load: true } },
    Limiter { at: 2, threshold: 803, verdict: Verdict { memory: true } },
  ]
}

test "twins cross in order" {
  readings = List.filled(1000, server(100, 50))
  expect first_limiters(readings, limits, 3).map(each => (each.at, each.threshold))
    == [(0, 30_000), (1, 30_001), (2, 30_002)]
}

test "a server that's already past a limit allows no shift" {
  readings = [server(100, 0), server(100, 81)]
  expect first_limiters(readings, limits, 1)
    == [Limiter { at: 1, threshold: 0, verdict: Verdict { load: true } }]
}

expect first_limiters([], limits, 5).is_empty()

// Tries every shift in turn, with the plain model, and notes each server when it's first unsafe.
fn plain_limiters(readings: [Reading], chosen: Limits) -> List<Limiter> {
  capacities = readings.map(reading => Int(reading.capacity))
  var found = List<Limiter>(), shift = 0
  while found.size < readings.size {
    for at, added in plain.deal(shift, capacities) {
      verdict = model.predict(readings[at], added, chosen).verdict
      if not verdict.is_safe() and not found.any(each => each.at == at) {
        found.push(Limiter { at, threshold: max(shift - 1, 0), verdict })
      }
    }

    shift += 1
  }

  found
}

test "the search finds what trying every shift does" (seed: u32) {
  var rng = random.new(seed)
  readings = List.filled_by(rng.below(7), _ => {
    capacity = 1 + rng.below(30)
    server(Rate(capacity), Rate(rng.below(capacity)), u32(rng.below(100)))
  })

  chosen = Limits {
    load: Percent(50 + rng.below(51)),
    delay_micros: model.delay_scale / (1 + rng.below(5)),
    memory: Percent(50 + rng.below(51)),
    memory_growth: Percent(rng.below(101)),
  }

  count = rng.below(8)
  expect first_limiters(readings, chosen, count)
    == plain_limiters(readings, chosen).first_items(count)

  amount = rng.below(60)
  expect first_limiters(readings, chosen, count, amount)
    == first_limiters(readings, chosen, count).filter(each => each.threshold < amount)
}
