// Splits an amount among servers in proportion to their weights, exactly.
//
// Picture a level that rises from 0 to `full`. At each level, a server holds that fraction of its
// weight, rounded down, and servers that gain a unit at the same level take turns in order. So
// units are dealt one at a time, and a larger amount never gives any server less. The search for
// the largest safe shift relies on that, and largest-remainder rounding wouldn't provide it.
import cpu/simd512
import ./model { Rate }

// This is above any weight, so one step of the level adds at most one unit to a share.
pub const full = 1 << 31
pub type Level = u32 where it <= full

pub inline fn share(weight: Rate, level: Level) -> u32 { u32((u64(weight) * u64(level)) >> 31) }

pub simd fn total_at(weights: [Rate], level: Level) -> Int {
  claim result == weights.sum(weight => share(weight, level))

  simd512.enable()
  var total = 0
  for weight in weights { total += Int((u64(weight) * u64(level)) >> 31) }
  total
}

// How an amount was dealt. Each server gets its whole weight in each full round, and its share at
// `level` in the last round. Those before `cut` have had their turn at the next level.
pub data Split { rounds: Int = 0, level: Level = 0, cut: Size = 0 }
  where rounds >= 0 and level < full

pub inline fn Split.last_round(self, at: Size, weight: Rate) -> u32 {
  share(weight, @level + u32(at < @cut))
}

// The same as `part`, for proofs, in arithmetic that can't overflow.
pub spec fn Split.exact_part(self, at: Size, weight: Rate) -> Int {
  @rounds * weight + @last_round(at, weight)
}

pub inline fn Split.part(self, at: Size, weight: Rate) -> Int {
  @rounds * weight + @last_round(at, weight)
}

// Of any two servers, neither is more than two units short of being in proportion to the other.
pub proof fn parts_are_in_proportion(
  dealt: Split,
  a: Size,
  a_weight: Rate,
  b: Size,
  b_weight: Rate,
) {
  claim dealt.exact_part(a, a_weight) * b_weight <= (dealt.exact_part(b, b_weight) + 2) * a_weight

  // Both parts are compared with their exact shares at the next level.
  next = dealt.level + 1
  prove (dealt.last_round(b, b_weight) + 2) * full >= b_weight * next
  prove dealt.last_round(a, a_weight) * full * b_weight <= a_weight * next * b_weight
}

// A level at which the shares of `count` weights add up to `amount` or more, unless that's more
// than the `whole` of them. It's seldom far above the first such level, since each share loses less
// than a unit to rounding.
pub fn level_above(amount: Int, whole: Int, count: Size) -> Level {
  require amount >= 0, whole > 0
  claim result == full or result * whole > (amount + count) * full

  if amount >= whole - count { full } else { Level(i128(amount + count) * full / whole + 1) }
}

// Rounding down loses less than a unit of each share.
pub proof fn total_is_near_exact(weights: [Rate], level: Level) {
  claim weights.sum(weight => share(weight, level)) * full <= weights.sum() * level
  claim (weights.sum(weight => share(weight, level)) + weights.size) * full >= weights.sum() * level

  if weights.size > 0 { total_is_near_exact(weights[..weights.size - 1], level) }
}

// The last level at which the shares add up to less than `amount`.
fn level_for(amount: Int, weights: [Rate], whole: Int) -> Level {
  proved require 0 < amount <= whole, whole == weights.sum()
  claim result < full
  claim weights.sum(weight => share(weight, result)) < amount
  claim amount <= weights.sum(weight => share(weight, result + 1))

  var low = Level(i128(amount - 1) * full / whole)
  var high = level_above(amount, whole, weights.size)
  proof total_is_near_exact(weights, low)
  proof total_is_near_exact(weights, high)
  while high - low > 1 {
    middle: Level = low + (high - low) / 2
    if total_at(weights, middle) < amount { low = middle } else { high = middle }
  }

  low
}

// How many servers have to rise from `level` to the next, in order, to gain `ties` units.
fn cut_for(ties: Int, weights: [Rate], level: Level) -> Size {
  require level < full
  proved require ties >= 0
  claim result <= weights.size
  claim weights[..result].sum(w => share(w, level + 1))
      - weights[..result].sum(w => share(w, level))
    == ties

  next: Level = level + 1
  var left = ties, at: Size = 0
  while at + 256 <= weights.size {
    invariant weights[..at].sum(w => share(w, next))
        - weights[..at].sum(w => share(w, level))
        + left
      == ties

    gain = total_at(weights[at..at + 256], next) - total_at(weights[at..at + 256], level)
    if gain >= left { break }
    left -= gain
    at += 256
  }

  while left > 0 {
    left -= share(weights[at], next) - share(weights[at], level)
    at += 1
  }

  at
}

// What the first `count` servers get together.
pub spec fn Split.total(self, weights: [Rate], count: Size) -> Int {
  require count <= weights.size
  claim result >= 0

  if count == 0 {
    0
  } else {
    @total(weights, count - 1) + @exact_part(count - 1, weights[count - 1])
  }
}

pub proof fn total_by_levels(dealt: Split, weights: [Rate], count: Size) {
  require count <= weights.size
  claim dealt.total(weights, count)
    == dealt.rounds * weights[..count].sum()
      + weights[..count].sum(w => share(w, dealt.level))
      + weights[..min(count, dealt.cut)].sum(w => share(w, dealt.level + 1))
      - weights[..min(count, dealt.cut)].sum(w => share(w, dealt.level))

  if count > 0 { total_by_levels(dealt, weights, count - 1) }
}

// Deals out `amount`, which may be more than all of the weights together.
pub fn split(amount: Int, weights: [Rate]) -> Split {
  require amount >= 0
  claim if amount == 0 or weights.sum() > 0 { result.total(weights, weights.size) == amount } by {
    total_by_levels(result, weights, weights.size)
  }

  claim if amount == 0 { result == Split {} }
  claim if amount <= weights.sum() {
    every i in 0..weights.size { result.exact_part(i, weights[i]) <= weights[i] }
  }

  if amount == 0 { return Split {} }
  whole = total_at(weights, full)
  if whole == 0 { return Split {} }

  (rounds, rest) = (amount / whole, amount % whole)
  if rest == 0 { return Split { rounds } }
  level = level_for(rest, weights, whole)
  Split { rounds, level, cut: cut_for(rest - total_at(weights, level), weights, level) }
}

// No server gets more than its weight until all have had theirs.
pub proof fn parts_pass_weights_together(dealt: Split, weights: [Rate], count: Size) {
  require count <= weights.size
  claim if dealt.rounds == 0 { dealt.total(weights, count) <= weights[..count].sum() }
  claim if dealt.rounds > 0 { dealt.total(weights, count) >= weights[..count].sum() }
  claim (dealt.total(weights, count) <= weights[..count].sum())
    == every i in 0..count { dealt.exact_part(i, weights[i]) <= weights[i] }

  if count > 0 { parts_pass_weights_together(dealt, weights, count - 1) }
}
