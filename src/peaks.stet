// The worst load, delay and memory among a service's receivers after a shift. This is exact integer
// code with no SIMD, so it also serves to check a shift that the trials have found.
import masks
import cpu/simd512
import ./model { Limits, Percent, Rate, Reading }
import ./pool { Pool }
import ./shares { Split }
import ./units { permille_up }

// Load and memory are in tenths of a percent, rounded up. `spare` is the least capacity that's
// left.
pub data Peaks { load: Int = 0, memory: Int = 0, spare: Int = model.max_rate }

// It's none if a queue would never empty.
pub fn Peaks.delay_micros(self) -> Int? {
  if @spare > 0 { model.delay_scale.ceil_div(@spare) } else { none }
}

pub fn Peaks.are_within(self, limits: Limits) -> Bool {
  @load <= limits.load * 10
    and @memory <= limits.memory * 10
    and @delay_micros() is some(micros)
    and micros <= limits.delay_micros
}

fn memory_permille(reading: Reading, added: Int, growth: Percent) -> Int {
  permille_up(model.memory_after(reading, added, growth), Int(reading.memory) * 100)
}

fn Peaks.add(edit self, reading: Reading, added: Int, growth: Percent) {
  @load = max(@load, permille_up(reading.rate + added, reading.capacity))
  @memory = max(@memory, memory_permille(reading, added, growth))
  @spare = min(@spare, reading.capacity - (reading.rate + added))
}

// Quick tests of whether a server would raise a peak, which nearly all don't. They take no
// division, and 64 bits are enough. Where they can't be sure, they say that it may.
inline fn may_raise_load(peak: Int, capacity: Rate, rate: u32) -> Bool {
  u64(rate) * 1000 > u64(u32(peak.clamp(0, 1000))) * capacity
}

// In thousandths of a megabyte, a server's memory is rounded up by less than ten.
inline fn may_raise_memory(peak: Int, reading: Reading, added: u32, growth: Percent) -> Bool {
  is_small = (reading.memory | reading.memory_used) < 1 << 22
  memory = reading.memory & ((1 << 22) - 1)
  allowed = memory * u32(peak.clamp(0, 1000))
  used = (reading.memory_used & ((1 << 22) - 1)) * 1000 + 9 * u32(added > 0)
  grown = u64(memory * u32(growth) * 10) * added
  (not is_small) | (used > allowed) | (grown > u64(allowed -% used) * reading.capacity)
}

const group = 16

// `weights` are the pool's, and `given` is how the shift was dealt among them.
pub simd fn after(pool: Pool, weights: [Rate], given: Split, growth: Percent) -> Peaks {
  require weights.size == pool.size()

  simd512.enable()
  var peaks = Peaks {}
  if given.rounds > 0 {
    for at, weight in weights {
      if weight > 0 { peaks.add(pool.reading(at), given.part(at, weight), growth) }
    }

    return peaks
  }

  var spare = model.max_rate
  for at, weight in weights {
    left = Int(weight) - pool.rates[at] - given.last_round(at, weight)
    spare = min(spare, if weight > 0 { left } else { model.max_rate })
  }

  var load = 0, memory = 0
  for first in 0..weights.size by group {
    var suspects: u16 = 0xffff
    if first + group <= weights.size {
      suspects = masks.bitmask_x16(k => {
        reading = pool.reading(first + k)
        added = given.last_round(first + k, weights[first + k])
        (weights[first + k] > 0)
          & (may_raise_load(load, reading.capacity, reading.rate + added)
            | may_raise_memory(memory, reading, added, growth))
      })
    }

    while suspects != 0 {
      at = first + suspects.trailing_zeros()
      suspects &= suspects - 1
      if at >= weights.size { break }
      if weights[at] == 0 { continue }
      (reading, added) = (pool.reading(at), given.last_round(at, weights[at]))
      if may_raise_load(load, reading.capacity, reading.rate + added) {
        load = max(load, ((Int(reading.rate) + added) * 1000).ceil_div(reading.capacity))
      }

      if may_raise_memory(memory, reading, added, growth) {
        memory = max(memory, memory_permille(reading, added, growth))
      }
    }
  }

  Peaks { load, memory, spare }
}
