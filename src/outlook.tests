import random
import ./fixtures { default_limits }
import ./model { Percent, Rate }
import ./policy { Role }
import ./units { permille_up }

// Returns whether the server was covered.
fn expect_plain(reading: Reading, change: Int, limits: Limits) -> Bool {
  found = of(Pool.of([(Role.receiver, reading)]), [change], limits)
  if found.loads[0] == unusual { return false }
  plain = model.predict(reading, change, limits)
  expect plain.verdict.is_safe()
  expect found.loads[0] == permille_up(plain.rate, reading.capacity)
  expect found.delays_micros[0] == plain.delay_micros
  expect found.memories[0] == permille_up(plain.memory_hundredths, Int(reading.memory) * 100)
  true
}

test "a usual server is covered, right up to its limits" {
  server = Reading { capacity: 1_000_000, rate: 500_000, memory: 8000, memory_used: 4800 }
  limits = Limits { ..default_limits, delay_micros: 5000 }
  expect expect_plain(server, each(-500_000, 0, 300_000), limits)
  expect not expect_plain(server, each(300_001, 1 << 32), limits)
  expect not expect_plain(Reading { ..server, memory: 0, memory_used: 0 }, 0, limits)
  expect not expect_plain(Reading { ..server, capacity: 0, rate: 0 }, 0, limits)
}

test "every safe server of a usual size is covered, and gets the model's forecast" (seed: u32) {
  var rng = random.new(seed)
  for _ in 0..50 {
    capacity = rng.below(2 * 10.pow(rng.below(10)))
    memory = rng.below(1 << rng.below(33))
    rate = rng.below(capacity + 1)
    reading = Reading {
      capacity: Rate(capacity),
      rate: Rate(rate),
      memory: u32(memory),
      memory_used: u32(rng.below(memory + 1)),
    }

    limits = Limits {
      load: Percent(100 - rng.below(20)),
      delay_micros: rng.below(1 << 31),
      memory: Percent(100 - rng.below(20)),
      memory_growth: Percent(rng.below(101)),
    }

    // A wrong guess would only be slow, so no proof would notice it.
    change = rng.below(capacity + 1) - rate
    is_safe = model.predict(reading, change, limits).verdict.is_safe()
    expect expect_plain(reading, change, limits) == (is_safe and 0 < memory < usual_memory)
  }
}
