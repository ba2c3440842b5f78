// Tries a shift on all of a service's receiving servers at once, with SIMD. It has to give the same
// verdicts as `model.predict`, which is the plain version.
import cpu/simd512
import ./model { Limits, Reading, Verdict }
import ./pool { Pool }
import ./shares { Level, share }

// A Verdict in one byte, which is zero if the server is safe.
pub type Flags = u8
const past_load: Flags = 1
const past_delay: Flags = 2
const past_memory: Flags = 4

pub fn verdict_of(flags: Flags) -> Verdict {
  Verdict {
    load: (flags & past_load) != 0,
    delay: (flags & past_delay) != 0,
    memory: (flags & past_memory) != 0,
  }
}

// Whether a * b > c * d, exactly. If the products round to the same float, a fused multiply-add
// gives what each of them lost.
inline fn product_exceeds(a: F64, b: F64, c: F64, d: F64) -> Bool {
  (left, right) = (a * b, c * d)
  (left > right) | ((left == right) & (a.mul_add(b, -left) > c.mul_add(d, -right)))
}

// One server's verdict when it receives its share at this level. The floats here hold whole numbers
// below 2^40, so their sums and products aren't rounded.
pub inline fn flags_at(reading: Reading, level: Level, limits: Limits) -> Flags {
  capacity = F64(i32(reading.capacity))
  added = F64(i32.wrap(share(reading.capacity, level)))
  rate = F64(i32(reading.rate)) + added

  // There's no vector instruction for integer division, but this float gives the exact verdict. A
  // quotient that's above a whole limit is above it by at least a billionth of itself, which is far
  // more than rounding can lose. With nothing spare, it's infinite.
  delay_micros = F64(model.delay_scale) / if rate < capacity { capacity - rate } else { 0.0 }

  free = F64(reading.memory) * F64(limits.memory) - F64(reading.memory_used) * 100.0
  growth_at_capacity = F64(reading.memory) * F64(limits.memory_growth)
  is_full = (free < 0.0) | product_exceeds(added, growth_at_capacity, capacity, free)

  (if rate * 100.0 > capacity * F64(limits.load) { past_load } else { 0 })
    | (if delay_micros > F64(limits.delay_micros) { past_delay } else { 0 })
    | (if is_full { past_memory } else { 0 })
}

// Every receiver's verdict at this level, and zero for the other servers.
pub simd fn run(pool: Pool, level: Level, limits: Limits) -> List<Flags> {
  simd512.enable()
  List.filled_by(pool.size(), at => {
    flags = flags_at(pool.reading(at), level, limits)
    if pool.roles[at] is :receiver { flags } else { 0 }
  })
}
