// The worst load, delay and memory among a service's receivers after a shift. They're proved to be
// no lower than any receiver's, so they also serve to check a shift that the trials have found.
import masks
import cpu/simd512
import ./model { Limits, Percent, Rate, Reading }
import ./pool { Pool }
import ./shares { Split, full }
import ./units { permille_up }

// Load and memory are in tenths of a percent, rounded up. `spare` is the least capacity that's
// left.
pub data Peaks { load: i128 = 0, memory: i128 = 0, spare: Int = model.max_rate }

// It's none if a queue would never empty.
pub fn Peaks.delay_micros(self) -> Int? {
  if @spare > 0 { model.delay_scale.ceil_div(@spare) } else { none }
}

spec fn covers_load(peak: Int, reading: Reading, added: Int) -> Bool {
  (reading.rate + added) * 1000 <= peak * reading.capacity
}

spec fn covers_memory(peak: Int, reading: Reading, added: Int, growth: Percent) -> Bool {
  reading.memory_used * 1000 * reading.capacity + added * reading.memory * growth * 10
    <= peak * reading.memory * reading.capacity
}

// A server that receives `added` is no worse off than these peaks.
pub spec fn Peaks.cover(self, reading: Reading, added: Int, growth: Percent) -> Bool {
  covers_load(@load, reading, added)
    and covers_memory(@memory, reading, added, growth)
    and reading.capacity - reading.rate - added >= @spare
}

pub fn Peaks.are_within(self, limits: Limits) -> Bool {
  @load <= limits.load * 10
    and @memory <= limits.memory * 10
    and @delay_micros() is some(micros)
    and micros <= limits.delay_micros
}

fn memory_permille(reading: Reading, added: Int, growth: Percent) -> i128 {
  claim if added >= 0 { covers_memory(result, reading, added, growth) }

  permille_up(model.memory_after(reading, added, growth), Int(reading.memory) * 100)
}

fn Peaks.add(edit self, reading: Reading, added: Int, growth: Percent) {
  claim if added >= 0 { @cover(reading, added, growth) }
  claim @load >= old @load and @memory >= old @memory and @spare <= old @spare

  @load = max(@load, permille_up(reading.rate + added, reading.capacity))
  @memory = max(@memory, memory_permille(reading, added, growth))
  @spare = min(@spare, reading.capacity - (reading.rate + added))
}

// Quick tests of whether a server would raise a peak, which nearly all don't. They take no
// division, and 64 bits are enough. Where they can't be sure, they say that it may.
inline fn may_raise_load(peak: Int, capacity: Rate, rate: u32) -> Bool {
  claim result or peak < 0 or rate * 1000 <= peak * capacity

  u64(rate) * 1000 > u64(u32(peak.clamp(0, 1000))) * capacity
}

// In thousandths of a megabyte, a server's memory is rounded up by less than ten.
inline fn may_raise_memory(peak: Int, reading: Reading, added: u32, growth: Percent) -> Bool {
  claim result or peak < 0 or covers_memory(peak, reading, added, growth)

  is_small = (reading.memory | reading.memory_used) < 1 << 22
  memory = reading.memory & ((1 << 22) - 1)
  allowed = memory * u32(peak.clamp(0, 1000))
  used = (reading.memory_used & ((1 << 22) - 1)) * 1000 + 9 * u32(added > 0)
  grown = u64(memory * u32(growth) * 10) * added
  (not is_small) | (used > allowed) | (grown > u64(allowed -% used) * reading.capacity)
}

// Whether the server at `at` has a weight.
pub spec fn receives(pool: Pool, weights: [Rate], at: Int) -> Bool {
  0 <= at < min(weights.size, pool.size()) and weights[at] > 0
}

spec fn is_done(
  load: Int,
  memory: Int,
  pool: Pool,
  weights: [Rate],
  given: Split,
  growth: Percent,
  at: Int,
) -> Bool {
  if receives(pool, weights, at) {
    added = given.last_round(at, weights[at])
    covers_load(load, pool.reading(at), added)
      and covers_memory(memory, pool.reading(at), added, growth)
  }
}

const group = 16

// A bit for each server in the group from `first` that may raise a peak.
inline fn suspects_from(
  first: Size,
  load: Int,
  memory: Int,
  pool: Pool,
  weights: [Rate],
  given: Split,
  growth: Percent,
) -> u64 {
  require weights.size == pool.size()
  claim if load >= 0 and memory >= 0 {
    every k in 0..group {
      has_bit(result, k) or is_done(load, memory, pool, weights, given, growth, first + k)
    }
  }

  if first + group > weights.size { return 0xffff }
  masks.bitmask_x16(k => {
    reading = pool.reading(first + k)
    added = given.last_round(first + k, weights[first + k])
    (weights[first + k] > 0)
      & (may_raise_load(load, reading.capacity, reading.rate + added)
        | may_raise_memory(memory, reading, added, growth))
  })
}

// The peaks of load and memory, for a shift that has no full rounds.
simd fn highest(pool: Pool, weights: [Rate], given: Split, growth: Percent) -> (Int, Int) {
  require weights.size == pool.size()
  claim every i in 0..weights.size { is_done(result.0, result.1, pool, weights, given, growth, i) }

  simd512.enable()
  var load = 0, memory = 0
  for first in 0..weights.size by group {
    invariant every i in 0..first { is_done(load, memory, pool, weights, given, growth, i) }

    var suspects = suspects_from(first, load, memory, pool, weights, given, growth)
    while suspects != 0 {
      invariant load >= 0 and memory >= 0
      invariant every i in 0..first + group {
        (i >= first and has_bit(suspects, i - first))
          or is_done(load, memory, pool, weights, given, growth, i)
      }

      at = first + masks.first_set_bit(suspects)
      suspects = masks.clear_first_set_bit(suspects)
      if at >= weights.size or weights[at] == 0 { continue }
      (reading, added) = (pool.reading(at), given.last_round(at, weights[at]))
      if may_raise_load(load, reading.capacity, reading.rate + added) {
        load = max(load, ((Int(reading.rate) + added) * 1000).ceil_div(reading.capacity))
      }

      if may_raise_memory(memory, reading, added, growth) {
        memory = max(memory, Int(memory_permille(reading, added, growth)))
      }
    }
  }

  (load, memory)
}

simd fn least_spare(pool: Pool, weights: [Rate], given: Split) -> Int {
  require weights.size == pool.size()
  claim every i in 0..weights.size {
    if weights[i] > 0 {
      pool.capacities[i] - pool.rates[i] - given.last_round(i, weights[i]) >= result
    }
  }

  simd512.enable()
  var spare = model.max_rate
  for at, weight in weights {
    left = Int(pool.capacities[at]) - pool.rates[at] - given.last_round(at, weight)
    spare = min(spare, if weight > 0 { left } else { model.max_rate })
  }

  spare
}

fn after_last_round(pool: Pool, weights: [Rate], given: Split, growth: Percent) -> Peaks {
  require weights.size == pool.size()
  claim every i in 0..weights.size {
    if weights[i] > 0 {
      result.cover(pool.reading(i), given.last_round(i, weights[i]), growth)
    }
  }

  (load, memory) = highest(pool, weights, given, growth)
  Peaks { load, memory, spare: least_spare(pool, weights, given) }
}

// `weights` are the pool's, and `given` is how the shift was dealt among them.
pub fn after(pool: Pool, weights: [Rate], given: Split, growth: Percent) -> Peaks {
  require weights.size == pool.size()
  claim every i in 0..weights.size {
    if receives(pool, weights, i) {
      result.cover(pool.reading(i), given.exact_part(i, weights[i]), growth)
    }
  }

  if given.rounds == 0 { return after_last_round(pool, weights, given, growth) }

  // Receivers often get all of their room, or more under --try. If their parts fit in the lanes,
  // those serve as the weights for one whole round.
  if given.rounds < model.max_rate / max(weights.max() else 0, 1) {
    parts = List.filled_by(weights.size, at => Rate(given.part(at, weights[at])))
    return after_last_round(pool, parts, Split { level: full - 1, cut: parts.size }, growth)
  }

  // Only very large parts are left.
  var peaks = Peaks {}
  for at, weight in weights {
    if weight > 0 { peaks.add(pool.reading(at), given.part(at, weight), growth) }
  }

  peaks
}
