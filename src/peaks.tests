import random
import ./policy { Role }

test "the peaks are those of the worst servers, whatever their weights" (seed: u32) {
  var rng = random.new(seed)
  scale = 2 * 10.pow(1 + rng.below(9))
  readings = List.filled_by(1 + rng.below(50), _ => {
    (capacity, memory) = (1 + rng.below(scale), 1 + rng.below(1 << rng.below(32)))
    Reading {
      capacity: Rate(capacity),
      rate: Rate(rng.below(capacity)),
      memory: u32(memory),
      memory_used: u32(rng.below(memory)),
    }
  })

  weights = readings.map(reading => Rate(rng.below(reading.capacity / 2 + 1) * rng.below(3) / 2))
  whole = weights.sum(weight => Int(weight))
  growth = Percent(rng.below(101))
  pool = Pool.of(readings.map(reading => (Role.receiver, reading)))
  for amount in [0, rng.below(whole + 1), whole, whole + 1, rng.below(whole * 9 + 1)] {
    given = shares.split(amount, weights)
    var expected = Peaks {}
    for at, weight in weights {
      if weight > 0 { expected.add(readings[at], given.part(at, weight), growth) }
    }

    expect after(pool, weights, given, growth) == expected
  }
}
