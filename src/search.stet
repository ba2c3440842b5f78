// Finds the servers that limit a shift. A trial of the whole shift shows which servers it takes
// past a limit, and algebra then says where each of those crosses. That works because a larger
// shift never gives a server less, and more requests never make an unsafe server safe.
part proofs/search

import ./model { Limits, Rate, Reading, Verdict, is_within }
import ./pool { Pool }
import ./shares { Level, Split, full, share, total_at }
import ./trial { flags_at }

// The server at `at` is within its limits up to `threshold`, and past those in `verdict` at one
// more. If it's past them already, `threshold` is zero. What that counts depends on the spread:
// - By capacity, it's the whole service's shift, which the report calls `beyond rps`.
// - By room, it's what this one server gains, which the report calls `room rps`.
pub data Limiter { at: Size, threshold: Int, verdict: Verdict }

// The lowest level at which a server is past a limit.
fn crossing_level(reading: Reading, limits: Limits) -> Level {
  most = model.margin(reading, limits)
  if most < 0 { 0 } else { Level(((most + 1) * full).ceil_div(reading.capacity)) }
}

// How much has been dealt when it's this server's turn to rise to `level`.
fn dealt_before(weights: [Rate], at: Size, level: Level) -> Int {
  claim result == total_before(weights, at, level)

  if level == 0 { return 0 }
  proof shares.total_by_levels(turn_of(at, level), weights, weights.size)
  total_at(weights[..at], level) + total_at(weights[at..], level - 1)
}

// A server's crossing level, and its position.
type Crossing = (Level, Size)

// `crossing` is for a later server than any that's in the list.
fn rank(edit found: List<Crossing>, crossing: Crossing, count: Size) {
  proved require found.size <= count, every each in found { each.1 < crossing.1 }
  proved require every j in 0..found.size {
    every i in 0..j { is_before(found[i], found[j]) }
  }

  claim found.size <= count
  claim every each in found { each == crossing or (old found).has(each) }
  claim every j in 0..found.size {
    every i in 0..j { is_before(found[i], found[j]) }
  }

  claim is_ranked(found, crossing, count)
  claim every other: Crossing {
    if is_ranked(old found, other, count) { is_ranked(found, other, count) }
  }

  found.insert(found.find_where(each => each.0 > crossing.0) else found.size, crossing)
  found.truncate(count)
}

// The first `count` servers to pass a limit on the way up to `top`.
fn crossings(pool: Pool, top: Level, limits: Limits, count: Size) -> List<Crossing> {
  claim are_first(result, pool, top, limits, count, pool.size())

  verdicts = trial.run(pool, top, limits)
  prove every at in 0..pool.size() { (verdicts[at] != 0) == crosses_by(pool, at, top, limits) } by {
    crossing_is_exact(pool.reading(at), top, limits)
  }

  var found = List<Crossing>()
  for start in 0..verdicts.size by 8 {
    if are_all_safe(verdicts[start..]) { continue }
    for at in start..min(start + 8, verdicts.size) {
      invariant are_first(found, pool, top, limits, count, at)

      if verdicts[at] == 0 { continue }

      // Once the list is full, a server has to cross before its last one does.
      if found.size == count and found.last() is some((last, _)) {
        if last == 0 or flags_at(pool.reading(at), last - 1, limits) == 0 { continue }
      }

      rank(edit found, (crossing_level(pool.reading(at), limits), at), count)
    }
  }

  found
}

// Whether the first eight verdicts are all safe.
inline fn are_all_safe(verdicts: [trial.Flags]) -> Bool {
  claim if result {
    every at in 0..min(8, verdicts.size) { verdicts[at] == 0 }
  }

  verdicts.load_le64_padded() == 0
}

// Whether `given` leaves the server at `at` past a limit, if that's a receiver.
pub spec fn is_past(pool: Pool, at: Size, given: Split, limits: Limits) -> Bool {
  at < pool.size()
    and pool.roles[at] is :receiver
    and not is_within(pool.reading(at), given.exact_part(at, pool.capacities[at]), limits)
}

// The first `count` servers to pass a limit as the shift grows to `amount`, in that order. The
// first one's `threshold` is the largest that's safe for the whole pool.
pub fn limiters(
  pool: Pool,
  weights: [Rate],
  amount: Int,
  limits: Limits,
  count: Size,
) -> List<Limiter> {
  proved require pool.has_open_capacities(weights)
  claim are_limiters(result, pool, weights, amount, limits, count)

  whole = total_at(weights, full)
  if whole == 0 or amount <= 0 { return [] }

  top = shares.level_above(amount, whole, weights.size)
  first = crossings(pool, top, limits, count)
  var found = first.map(((level, at)) => Limiter {
    at,
    threshold: dealt_before(weights, at, level),
    verdict: trial.verdict_of(flags_at(pool.reading(at), level, limits)),
  })

  proof crossings_are_limiters(first, found, pool, weights, amount, top, limits, count)
  found.truncate(found.find_where(limiter => limiter.threshold >= amount) else found.size)
  found
}

// The list accounts for the servers that are past a limit after any shift up to `amount`.
pub spec fn are_limiters(
  found: [Limiter],
  pool: Pool,
  weights: [Rate],
  amount: Int,
  limits: Limits,
  count: Size,
) -> Bool {
  (every each in found { 0 <= each.threshold < amount })
    and are_in_order(found)
    and every given: Split {
      if 0 < given.total(weights, weights.size) <= amount {
        explain(found, pool, weights, given, limits, count)
      }
    }
}

// No server is listed twice, either.
pub spec fn are_in_order(found: [Limiter]) -> Bool {
  every j in 0..found.size {
    every i in 0..j {
      found[i].threshold <= found[j].threshold and found[i].at != found[j].at
    }
  }
}

// Each limiter is past a limit exactly if more than its `threshold` is given. Any other server is
// only past one if the list is full of servers that are.
pub spec fn explain(
  found: [Limiter],
  pool: Pool,
  weights: [Rate],
  given: Split,
  limits: Limits,
  count: Size,
) -> Bool {
  amount = given.total(weights, weights.size)
  (every each in found {
    is_past(pool, each.at, given, limits) == (amount > each.threshold)
  })
    and every at in 0..pool.size() {
      if is_past(pool, at, given, limits) {
        (any each in found { each.at == at })
          or (found.size == count and every each in found { amount > each.threshold })
      }
    }
}
