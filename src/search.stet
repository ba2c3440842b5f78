// Finds the servers that limit a shift. A trial of the whole shift shows which servers it takes
// past a limit, and algebra then says where each of those crosses. That works because a larger
// shift never gives a server less, and more requests never make an unsafe server safe.
import ./model { Limits, Rate, Reading, Verdict }
import ./pool { Pool }
import ./shares { Level, full, total_at }
import ./trial { flags_at }

// The server at `at` is within its limits for any shift up to `safe_shift`, and past those in
// `verdict` for a shift of one more. If it's past them already, `safe_shift` is zero.
pub data Limiter { at: Size, safe_shift: Int, verdict: Verdict }

// The most that can be added to a server's rate. It's negative if the server is past a limit.
fn room(reading: Reading, limits: Limits) -> Int {
  free = Int(reading.memory) * limits.memory - Int(reading.memory_used) * 100
  if free < 0 or limits.delay_micros <= 0 { return -1 }

  capacity = Int(reading.capacity)
  least_spare = model.delay_scale.ceil_div(limits.delay_micros)
  most = min(capacity * limits.load / 100, capacity - least_spare) - reading.rate
  growth_at_capacity = Int(reading.memory) * limits.memory_growth
  if free >= growth_at_capacity { return most }
  min(most, Int(i128(free) * capacity / growth_at_capacity))
}

// The lowest level at which a server is past a limit.
fn crossing_level(reading: Reading, limits: Limits) -> Level {
  most = room(reading, limits)
  if most < 0 { 0 } else { Level(((most + 1) * full).ceil_div(reading.capacity)) }
}

// How much has been dealt when it's this server's turn to rise to `level`.
fn dealt_before(weights: [Rate], at: Size, level: Level) -> Int {
  if level == 0 { return 0 }
  total_at(weights[..at], level) + total_at(weights[at..], level - 1)
}

// The first `count` servers to pass a limit on the way up to `top`, each after its level.
fn crossings(pool: Pool, top: Level, limits: Limits, count: Size) -> List<(Level, Size)> {
  verdicts = trial.run(pool, top, limits)
  var found = List<(Level, Size)>()
  for start in 0..verdicts.size by 8 {
    if verdicts[start..].load_le64_padded() == 0 { continue }
    for at in start..min(start + 8, verdicts.size) {
      if verdicts[at] == 0 { continue }

      // Once the list is full, a server has to cross before its last one does.
      if found.size == count and found.last() is some((last, _)) {
        if last == 0 or flags_at(pool.reading(at), last - 1, limits) == 0 { continue }
      }

      level = crossing_level(pool.reading(at), limits)
      found.insert(found.count(((earlier, _)) => earlier <= level), (level, at))
      found.truncate(count)
    }
  }

  found
}

// The first `count` servers to pass a limit as the shift grows to `amount`, in that order. The
// first one's `safe_shift` is the largest that's safe for the whole pool. `weights` are the pool's.
pub fn limiters(
  pool: Pool,
  weights: [Rate],
  amount: Int,
  limits: Limits,
  count: Size,
) -> List<Limiter> {
  whole = total_at(weights, full)
  if whole == 0 or amount <= 0 { return [] }

  top = shares.level_above(amount, whole, weights.size)
  var found = crossings(pool, top, limits, count).map(((level, at)) => Limiter {
    at,
    safe_shift: dealt_before(weights, at, level),
    verdict: trial.verdict_of(flags_at(pool.reading(at), level, limits)),
  })

  found.retain(limiter => limiter.safe_shift < amount)
  found
}
