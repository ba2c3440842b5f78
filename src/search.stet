// Finds the servers that limit a shift, by bisecting over trial shifts. That works because a larger
// shift never gives a server less, and more requests never make an unsafe server safe.
import ./model { Verdict }
import ./shares { Level, full, total_at }
import ./trial { Flags, Pool }

// The server at `at` is within its limits for any shift up to `safe_shift`, and past those in
// `verdict` for a shift of one more. If it's past them already, `safe_shift` is zero.
pub data Limiter { at: Size, safe_shift: Int, verdict: Verdict }

// The lowest level that meets a test, which every higher level and `full` have to meet too.
fn first_level(meets: fn(Level) -> Bool) -> Level {
  var low: Level = 0, high: Level = full
  while low < high {
    middle: Level = low + (high - low) / 2
    if meets(middle) { high = middle } else { low = middle + 1 }
  }

  high
}

// How much has been dealt when it's this server's turn to rise to `level`.
fn dealt_before(pool: Pool, at: Size, level: Level) -> Int {
  if level == 0 { return 0 }
  total_at(pool.capacities[..at], level) + total_at(pool.capacities[at..], level - 1)
}

// The first `count` servers to pass a limit as the shift grows, in that order. The first one's
// `safe_shift` is the largest that's safe for the whole pool.
pub fn limiters(pool: Pool, count: Size) -> List<Limiter> {
  // At the full level every server is saturated, so some level has this many past a limit.
  wanted = min(count, pool.size())
  var verdicts = List.filled(pool.size(), Flags(0))
  last = first_level(level => pool.run(level, edit verdicts) >= wanted)
  _ = pool.run(last, edit verdicts)

  // Fewer than `wanted` cross before the last level, but a whole fleet of twins may cross at it.
  var crossings = List<(Level, Size)>(), ties = 0
  for at, flags in verdicts {
    if flags == 0 { continue }
    if last > 0 and pool.flags_at(at, last - 1) != 0 {
      crossings.push((first_level(level => pool.flags_at(at, level) != 0), at))
    } else if ties < wanted {
      crossings.push((last, at))
      ties += 1
    }
  }

  crossings.sort()
  crossings.first_items(wanted).map(((level, at)) => Limiter {
    at,
    safe_shift: dealt_before(pool, at, level),
    verdict: trial.verdict_of(pool.flags_at(at, level)),
  })
}
