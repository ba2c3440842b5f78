import ./fixtures { default_limits }

// It serves up to 1,000 requests a second, has 500 now, and uses a quarter of its memory.
const server = Reading { capacity: 1_000_000, rate: 500_000, memory: 8000, memory_used: 2000 }

test "100 more requests a second" {
  expect predict(server, 100_000, default_limits) == Forecast {
    rate: 600_000,
    delay_micros: 2500,
    memory_hundredths: 280_000,
    verdict: Verdict {},
  }
}

test "a server that loses its requests keeps its memory" {
  expect predict(server, -500_000, default_limits)
    == Forecast { rate: 0, delay_micros: 1000, memory_hundredths: 200_000, verdict: Verdict {} }
}

test "the load limit can be reached but not passed" {
  expect predict(server, 300_000, default_limits).verdict == Verdict {}
  expect predict(server, 300_001, default_limits).verdict == Verdict { load: true }
}

test "the delay limit can be reached but not passed" {
  quick = Limits { ..default_limits, delay_micros: 4000 }
  expect predict(server, 250_000, quick).verdict == Verdict {}
  expect predict(server, 250_001, quick).verdict == Verdict { delay: true }
}

test "the memory limit can be reached but not passed" {
  crowded = Reading { ..server, memory_used: 6400 }
  expect predict(crowded, 100_000, default_limits).verdict == Verdict {}
  expect predict(crowded, 100_001, default_limits).verdict == Verdict { memory: true }
  expect predict(crowded, 100_001, Limits { ..default_limits, memory_growth: 0 }).verdict
    == Verdict {}
}

test "a fraction of a megabyte isn't rounded over the limit" {
  small = Reading { ..server, memory: 2, memory_used: 1 }
  expect predict(small, 1, Limits { ..default_limits, memory: 51 }).verdict == Verdict {}
}

test "a saturated server is unsafe under the loosest limits" {
  loosest = Limits { load: 100, delay_micros: Int.max_value(), memory: 100, memory_growth: 0 }
  expect predict(server, 499_999, loosest).delay_micros == 1_000_000_000
  expect predict(server, 500_000, loosest).delay_micros is none
  expect predict(server, 500_000, loosest).verdict == Verdict { delay: true }
}

test "a whole fleet's traffic on the smallest server" {
  tiny = Reading { capacity: 1, rate: 0, memory: u32.max_value(), memory_used: 0 }
  expect predict(tiny, 500_000 * max_rate, default_limits).verdict
    == Verdict { load: true, delay: true, memory: true }
}

test "more requests never make an unsafe server safe" (
  reading: Reading,
  chosen: Limits,
  added: Rate,
  more: Rate,
) {
  if reading.capacity == 0 or predict(reading, added, chosen).verdict.is_safe() { return }
  expect not predict(reading, Int(added) + more, chosen).verdict.is_safe()
}

test "a server's room ends at the nearest limit" {
  expect room(server, default_limits) == 300_000
  expect room(server, Limits { ..default_limits, delay_micros: 4000 }) == 250_000
  expect room(Reading { ..server, memory_used: 6400 }, default_limits) == 100_000
}

test "a server at a limit or past one has no room" {
  expect room(Reading { ..server, rate: each(800_000, 800_001, max_rate) }, default_limits) == 0
  expect room(Reading { ..server, memory_used: each(7200, 7201) }, default_limits) == 0
  expect room(server, Limits { ..default_limits, delay_micros: each(0, 1999, 2000) }) == 0
}

test "memory that doesn't grow only takes a server's room once it's past the limit" {
  flat = Limits { ..default_limits, memory_growth: 0 }
  expect room(Reading { ..server, memory_used: 7200 }, flat) == 300_000
  expect room(Reading { ..server, memory_used: 7201 }, flat) == 0
}
