import ./model { max_rate }

test deal {
  60, [10, 20, 30]        => [10, 20, 30]
  30, [10, 20, 30]        => [5, 10, 15]
  150, [10, 20, 30]       => [25, 50, 75]
  2, [7, 0, 7, 7]         => [1, 0, 1, 0]
  0, [0, 0]               => [0, 0]
  0, []                   => []
  max_rate, [1, max_rate] => [1, max_rate - 1]
}

test "a larger amount never gives a server less" (amount: u32, weights: List<Rate>) {
  if weights.sum() == 0 { return }
  before = deal(amount, weights)
  after = deal(Int(amount) + 1, weights)
  for i, part in before { expect after[i] >= part }
}

// Rounding down leaves less than a unit for each server, and that is shared out by weight again.
test "each part is close to its exact proportion" (amount: u32, weights: List<Rate>) {
  whole = i128(weights.sum(weight => Int(weight)))
  for i, part in deal(amount, weights) {
    expect (i128(part) + 1) * whole >= i128(amount) * weights[i]
    expect (i128(part) - 1) * whole <= (i128(amount) + weights.size) * weights[i]
  }
}
