// Tries a shift on all of a service's receiving servers at once, with SIMD. It's proved to give the
// same verdicts as `model.predict`, which is the plain version.
import cpu/simd512
import ./model { Limits, Rate, Reading, Verdict, delay_scale }
import ./pool { Pool }
import ./shares { Level, share }

// A Verdict in one byte, which is zero if the server is safe.
pub type Flags = u8
const past_load: Flags = 1
const past_delay: Flags = 2
const past_memory: Flags = 4

pub fn verdict_of(flags: Flags) -> Verdict {
  Verdict {
    load: (flags & past_load) != 0,
    delay: (flags & past_delay) != 0,
    memory: (flags & past_memory) != 0,
  }
}

// Any percentage of a server's memory, in hundredths of a megabyte.
type Hundredths = u64 where it < 1 << 40

// A product of up to 71 bits, as its low byte and the rest. Vectors multiply 32 bits by 32.
inline fn wide_product(rate: Rate, memory: Hundredths) -> (u64, u64) {
  claim result.0 < 256 and result.1 * 256 + result.0 == rate * memory

  low = u64(rate) * (memory % 256)
  (low % 256, u64(rate) * u32(memory / 256) + low / 256)
}

// Whether a * b > c * d.
inline fn product_exceeds(a: Rate, b: Hundredths, c: Rate, d: Hundredths) -> Bool {
  claim result == (a * b > c * d)

  ((left_byte, left), (right_byte, right)) = (wide_product(a, b), wide_product(c, d))
  left + u64(left_byte > right_byte) > right
}

// One server's verdict when it receives `added`. There's no vector instruction for integer
// division, so each of the model's quotients is multiplied out.
pub inline fn flags_after(reading: Reading, added: Rate, limits: Limits) -> Flags {
  claim if added == 0 or reading.capacity > 0 {
    verdict_of(result) == model.predict(reading, added, limits).verdict
  }

  claim (result == 0) == model.is_within(reading, added, limits)

  capacity = reading.capacity
  rate = reading.rate + added
  is_past_load = u64(rate) * 100 > u64(capacity) * u32(limits.load)

  // No delay is longer than `delay_scale`, except that of a server with nothing spare.
  spare = capacity - min(rate, capacity)
  is_past_delay = u64(spare) * u32(limits.delay_micros.clamp(0, delay_scale)) < delay_scale

  allowed = u64(reading.memory) * u32(limits.memory)
  used = u64(reading.memory_used) * 100
  growth_at_capacity = u64(reading.memory) * u32(limits.memory_growth)
  is_past_memory = (used > allowed)
    | product_exceeds(added, growth_at_capacity, capacity, allowed - min(used, allowed))

  proof if added == 0 or capacity > 0 {
    plain = model.predict(reading, added, limits).verdict
    prove is_past_delay == plain.delay
    prove is_past_memory == plain.memory
  }

  (if is_past_load { past_load } else { 0 })
    | (if is_past_delay { past_delay } else { 0 })
    | (if is_past_memory { past_memory } else { 0 })
}

// One server's verdict when it receives its share at this level.
pub inline fn flags_at(reading: Reading, level: Level, limits: Limits) -> Flags {
  spec change = share(reading.capacity, level)
  claim verdict_of(result) == model.predict(reading, change, limits).verdict
  claim (result == 0) == model.is_within(reading, change, limits)

  flags_after(reading, Rate(share(reading.capacity, level)), limits)
}

// Every receiver's verdict at this level, and zero for the other servers.
pub simd fn run(pool: Pool, level: Level, limits: Limits) -> List<Flags> {
  claim result.size == pool.size()
  claim every at in 0..pool.size() {
    reading = pool.reading(at)
    change = share(reading.capacity, level)
    if pool.roles[at] is :receiver {
      verdict_of(result[at]) == model.predict(reading, change, limits).verdict
        and (result[at] == 0) == model.is_within(reading, change, limits)
    } else {
      result[at] == 0
    }
  }

  simd512.enable()
  List.filled_by(pool.size(), at => {
    flags = flags_at(pool.reading(at), level, limits)
    if pool.roles[at] is :receiver { flags } else { 0 }
  })
}
