import random
import ./model { max_rate }
import ./plain/plan as plain

// Each server's part of `amount`.
fn deal(amount: Int, weights: [Rate]) -> List<Int> {
  dealt = split(amount, weights)
  List.filled_by(weights.size, at => dealt.part(at, weights[at]))
}

test deal {
  60, [10, 20, 30]        => [10, 20, 30]
  30, [10, 20, 30]        => [5, 10, 15]
  150, [10, 20, 30]       => [25, 50, 75]
  2, [7, 0, 7, 7]         => [1, 0, 1, 0]
  0, [0, 0]               => [0, 0]
  0, []                   => []
  max_rate, [1, max_rate] => [1, max_rate - 1]
}

test "a larger amount never gives a server less" (amount: u32, weights: List<Rate>) {
  if weights.sum() == 0 { return }
  before = deal(amount, weights)
  after = deal(Int(amount) + 1, weights)
  for i, part in before { expect after[i] >= part }
}

// A part falls short by up to a unit from rounding down, and by one step of the level if it loses a
// tie. It can be over because what all of them lost to rounding is shared out by weight again.
fn expect_proportional(amount: Int, weights: [Rate]) {
  whole = i128(weights.sum(weight => Int(weight)))
  for i, part in deal(amount, weights) {
    expect ((i128(part) + 1) * full + weights[i]) * whole >= i128(amount) * weights[i] * full
    expect (i128(part) - 1) * whole <= (i128(amount) + weights.size) * weights[i]
  }
}

test "each part is close to its exact proportion" (amount: u32, weights: List<Rate>) {
  expect_proportional(amount, weights)
}

test "a large server that loses a tie" {
  expect_proportional(1_584_852_375, [1_585_045_862, 1_585_045_862, 1_143_713_590])
}

test "many servers get the plain version's parts" (seed: u32) {
  var rng = random.new(seed)
  sizes = List.filled_by(1 + rng.below(9), _ => Rate(rng.below(2 * 10.pow(rng.below(10)))))
  weights = List.filled_by(rng.below(900), _ => sizes[rng.below(sizes.size)])
  whole = weights.sum(weight => Int(weight))
  for amount in [1, whole, max(whole - rng.below(900), 0), rng.below(1 + whole * 2)] {
    expect deal(amount, weights) == plain.deal(amount, weights.map(weight => Int(weight)))
  }
}
