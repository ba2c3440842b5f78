// Splits an amount among servers in proportion to their weights, exactly.
//
// Picture a level that rises from 0 to `full`. At each level, a server holds that fraction of its
// weight, rounded down, and servers that gain a unit at the same level take turns in order. So
// units are dealt one at a time, and a larger amount never gives any server less. The search for
// the largest safe shift relies on that, and largest-remainder rounding wouldn't provide it.
import ./model { Rate }

// This is above any weight, so one step of the level adds at most one unit to a share.
pub const full = 1 << 31
pub type Level = u32 where it <= full

pub inline fn share(weight: Rate, level: Level) -> u32 { u32((u64(weight) * u64(level)) >> 31) }

pub simd fn total_at(weights: [Rate], level: Level) -> Int {
  claim result == weights.sum(weight => share(weight, level))

  var total = 0
  for weight in weights { total += share(weight, level) }
  total
}

// The last level at which the shares add up to less than `amount`.
fn level_for(amount: Int, weights: [Rate]) -> Level {
  proved require 0 < amount <= weights.sum()
  claim result < full
  claim weights.sum(weight => share(weight, result)) < amount
  claim amount <= weights.sum(weight => share(weight, result + 1))

  var low: Level = 0, high: Level = full
  while high - low > 1 {
    middle: Level = low + (high - low) / 2
    if total_at(weights, middle) < amount { low = middle } else { high = middle }
  }

  low
}

// Returns each server's part of `amount`, which may be more than all of the weights together.
pub fn deal(amount: Int, weights: [Rate]) -> List<Int> {
  require amount >= 0
  claim result.size == weights.size
  claim if amount == 0 or weights.sum() > 0 { result.sum() == amount }
  claim every i in 0..weights.size {
    result[i] >= 0 and if weights[i] == 0 { result[i] == 0 }
  }

  claim if amount <= weights.sum() {
    every i in 0..weights.size { result[i] <= weights[i] }
  }

  whole = total_at(weights, full)
  if amount == 0 or whole == 0 { return List.filled(weights.size, 0) }

  // Each server gets its whole weight in each full round, and a share of it in the last round.
  rounds = (amount - 1) / whole
  rest = amount - rounds * whole
  level = level_for(rest, weights)
  next: Level = level + 1
  ties = rest - total_at(weights, level)

  var parts = List<Int>(), left = ties
  for at, weight in weights {
    invariant parts.size == at and left >= 0
    invariant left
      <= weights[at..].sum(w => share(w, next)) - weights[at..].sum(w => share(w, level))
    invariant parts.sum() + left
      == rounds * weights[..at].sum() + weights[..at].sum(w => share(w, level)) + ties
    invariant every i in 0..at { rounds * weights[i] <= parts[i] <= (rounds + 1) * weights[i] }

    extra = min(left, share(weight, next) - share(weight, level))
    parts.push(rounds * weight + share(weight, level) + extra)
    left -= extra
  }

  parts
}
