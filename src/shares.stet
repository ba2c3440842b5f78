// Splits an amount among servers in proportion to their weights, exactly.
//
// Picture a level that rises from 0 to `full`. At each level, a server holds that fraction of its
// weight, rounded down, and servers that gain a unit at the same level take turns in order. So
// units are dealt one at a time, and a larger amount never gives any server less. The search for
// the largest safe shift relies on that, and largest-remainder rounding wouldn't provide it.
import cpu/simd512
import ./model { Rate }

// This is above any weight, so one step of the level adds at most one unit to a share.
pub const full = 1 << 31
pub type Level = u32 where it <= full

pub inline fn share(weight: Rate, level: Level) -> u32 { u32((u64(weight) * u64(level)) >> 31) }

pub simd fn total_at(weights: [Rate], level: Level) -> Int {
  tested claim result == weights.sum(weight => share(weight, level))

  simd512.enable()
  var total = 0
  for weight in weights { total += Int((u64(weight) * u64(level)) >> 31) }
  total
}

// How an amount was dealt. Each server gets its whole weight in each full round, and its share at
// `level` in the last round. Those before `cut` have had their turn at the next level.
pub data Split { rounds: Int = 0, level: Level = 0, cut: Size = 0 }
  where rounds >= 0 and level < full

pub inline fn Split.last_round(self, at: Size, weight: Rate) -> u32 {
  share(weight, @level + u32(at < @cut))
}

pub inline fn Split.part(self, at: Size, weight: Rate) -> Int {
  @rounds * weight + @last_round(at, weight)
}

// A level at which the shares of `count` weights add up to `amount` or more, unless that's more
// than the `whole` of them. It's seldom far above the first such level, since each share loses less
// than a unit to rounding.
pub fn level_above(amount: Int, whole: Int, count: Size) -> Level {
  require amount >= 0, whole > 0

  if amount >= whole - count { full } else { Level(i128(amount + count) * full / whole + 1) }
}

// The last level at which the shares add up to less than `amount`.
fn level_for(amount: Int, weights: [Rate], whole: Int) -> Level {
  require 0 < amount <= whole
  tested claim if whole == weights.sum() {
    result < full
      and weights.sum(weight => share(weight, result)) < amount
      and amount <= weights.sum(weight => share(weight, result + 1))
  }

  var low = Level(i128(amount - 1) * full / whole)
  var high = level_above(amount, whole, weights.size)
  while high - low > 1 {
    middle: Level = low + (high - low) / 2
    if total_at(weights, middle) < amount { low = middle } else { high = middle }
  }

  low
}

// How many servers have to rise from `level` to the next, in order, to gain `ties` units.
fn cut_for(ties: Int, weights: [Rate], level: Level) -> Size {
  require level < full

  next: Level = level + 1
  var left = ties, at: Size = 0
  while at + 256 <= weights.size {
    gain = total_at(weights[at..at + 256], next) - total_at(weights[at..at + 256], level)
    if gain >= left { break }
    left -= gain
    at += 256
  }

  while left > 0 {
    left -= share(weights[at], next) - share(weights[at], level)
    at += 1
  }

  at
}

// Deals out `amount`, which may be more than all of the weights together.
pub fn split(amount: Int, weights: [Rate]) -> Split {
  require amount >= 0

  if amount == 0 { return Split {} }
  whole = total_at(weights, full)
  if whole == 0 { return Split {} }

  (rounds, rest) = (amount / whole, amount % whole)
  if rest == 0 { return Split { rounds } }
  level = level_for(rest, weights, whole)
  Split { rounds, level, cut: cut_for(rest - total_at(weights, level), weights, level) }
}

// Returns each server's part of `amount`.
pub fn deal(amount: Int, weights: [Rate]) -> List<Int> {
  require amount >= 0
  tested claim result.size == weights.size
  tested claim if amount == 0 or weights.sum() > 0 { result.sum() == amount }
  tested claim every i in 0..weights.size {
    result[i] >= 0 and if weights[i] == 0 { result[i] == 0 }
  }

  tested claim if amount <= weights.sum() {
    every i in 0..weights.size { result[i] <= weights[i] }
  }

  dealt = split(amount, weights)
  List.filled_by(weights.size, at => dealt.part(at, weights[at]))
}
