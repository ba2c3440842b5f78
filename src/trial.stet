// Tries a shift on all of a service's receiving servers at once, with SIMD. It has to give the same
// verdicts as `model.predict`, which is the plain version.
import ./model { Limits, Rate, Reading, Verdict }
import ./shares { Level, share }

// A Verdict in one byte, which is zero if the server is safe.
pub type Flags = u8
const past_load: Flags = 1
const past_delay: Flags = 2
const past_memory: Flags = 4

pub fn verdict_of(flags: Flags) -> Verdict {
  Verdict {
    load: (flags & past_load) != 0,
    delay: (flags & past_delay) != 0,
    memory: (flags & past_memory) != 0,
  }
}

// The servers, as columns of 32-bit numbers. Whatever needs wider arithmetic and doesn't depend on
// the shift is worked out once, here.
pub type Pool {
  pub readonly capacities: List<Rate>,
  rates: List<Rate>,
  load_ceilings: List<u32>,
  memory_stops: List<u32>,
  max_delay_micros: F64,
}
  where rates.size == capacities.size
    and load_ceilings.size == capacities.size
    and memory_stops.size == capacities.size

pub fn Pool.new(readings: [Reading], limits: Limits) -> Pool {
  Pool {
    capacities: readings.map(reading => reading.capacity),
    rates: readings.map(reading => reading.rate),
    load_ceilings: readings.map(reading => u32(Int(reading.capacity) * limits.load / 100)),
    memory_stops: readings.map(reading => memory_stop(reading, limits)),
    max_delay_micros: F64(limits.delay_micros),
  }
}

// The least added rate that takes a server past its memory limit. No trial adds more than the
// server's capacity, so anything beyond that is given as one more than the capacity.
fn memory_stop(reading: Reading, limits: Limits) -> u32 {
  free = Int(reading.memory) * limits.memory - Int(reading.memory_used) * 100
  growth_at_capacity = Int(reading.memory) * limits.memory_growth
  if free < 0 { return 0 }
  if free >= growth_at_capacity { return reading.capacity + 1 }
  u32(i128(free) * reading.capacity / growth_at_capacity) + 1
}

pub fn Pool.size(self) -> Size { @capacities.size }

// One server's verdict when it receives its share at this level.
pub inline fn Pool.flags_at(self, at: Size, level: Level) -> Flags {
  require at < @capacities.size

  added = share(@capacities[at], level)
  rate = @rates[at] + added
  spare = i32(@capacities[at].saturating_sub(rate))

  // There's no vector instruction for integer division, but this float gives the exact verdict. A
  // quotient that's above a whole limit is above it by at least a billionth of itself, which is far
  // more than rounding can lose. With nothing spare, it's infinite.
  delay_micros = F64(model.delay_scale) / F64(spare)

  (if rate > @load_ceilings[at] { past_load } else { 0 })
    | (if delay_micros > @max_delay_micros { past_delay } else { 0 })
    | (if added >= @memory_stops[at] { past_memory } else { 0 })
}

// Writes every server's verdict at this level, and returns how many are past a limit.
pub simd fn Pool.run(self, level: Level, edit verdicts: [Flags]) -> Int {
  require verdicts.size == @capacities.size

  var unsafe = 0
  for at in 0..verdicts.size {
    flags = @flags_at(at, level)
    verdicts[at] = flags
    unsafe += Int(flags != 0)
  }

  unsafe
}
