// What happens to one server when its request rate changes. This is the plain version: it's
// written to be read, and uses only exact integers.
part proofs/model

// Rates are in thousandths of a request per second. The largest is two million requests per second,
// so that a rate plus a whole capacity still fits in a 32-bit lane.
pub const rate_scale = 1000
pub const max_rate = 2_000_000 * rate_scale
pub type Rate = u32 where it <= max_rate

pub type Megabytes = u32
pub type Percent = Int where 0 <= it <= 100

pub data Reading { capacity: Rate, rate: Rate, memory: Megabytes, memory_used: Megabytes }

pub data Limits {
  load: Percent,  // of capacity
  delay_micros: Int,
  memory: Percent,         // of the server's memory
  memory_growth: Percent,  // how much of its memory a server takes between idle and full load
}

// The limits that a server is past. To be exactly at a limit is to be within it.
pub data Verdict { load: Bool = false, delay: Bool = false, memory: Bool = false }

pub fn Verdict.is_safe(self) -> Bool { not (@load or @delay or @memory) }

// `delay_micros` is none if requests arrive as fast as they're served, so the queue never empties.
// Memory is in hundredths of a megabyte, in which any percentage of a server's memory is whole.
pub data Forecast { rate: Int, delay_micros: Int?, memory_hundredths: i128, verdict: Verdict }

// A request's mean time in an M/M/1 queue is 1 / (capacity - rate). Dividing this number by a
// difference of Rates gives that time in microseconds.
pub const delay_scale = 1_000_000 * rate_scale

fn delay_at(capacity: Rate, rate: Int) -> Int? {
  if rate >= capacity { return none }
  delay_scale.ceil_div(capacity - rate)
}

// A server that loses requests isn't assumed to give any memory back.
pub fn memory_after(reading: Reading, change: Int, growth: Percent) -> i128 {
  used = i128(reading.memory_used) * 100
  if change <= 0 { return used }
  used + (i128(change) * reading.memory * growth + reading.capacity - 1) / reading.capacity
}

// Predicts a server's state after `change` is added to its rate. Delay and memory are rounded up.
pub fn predict(reading: Reading, change: Int, limits: Limits) -> Forecast {
  require change >= -Int(reading.rate), change <= 0 or reading.capacity > 0

  // A server that's called safe keeps up with its requests, and doesn't run out of memory.
  claim if result.verdict.is_safe() {
    reading.rate + change < reading.capacity and result.memory_hundredths <= reading.memory * 100
  }

  // Rounding never changes a verdict.
  claim result.verdict.is_safe() == is_within(reading, change, limits)

  rate = reading.rate + change
  delay_micros = delay_at(reading.capacity, rate)
  memory_hundredths = memory_after(reading, change, limits.memory_growth)
  verdict = Verdict {
    load: i128(rate) * 100 > i128(reading.capacity) * limits.load,
    delay: if delay_micros is some(micros) { micros > limits.delay_micros } else { true },
    memory: memory_hundredths > i128(reading.memory) * limits.memory,
  }

  Forecast { rate, delay_micros, memory_hundredths, verdict }
}

// The three limits as exact inequalities, with each division multiplied out.
pub spec fn is_within(reading: Reading, change: Int, limits: Limits) -> Bool {
  rate = reading.rate + change
  growth = max(change, 0) * reading.memory * limits.memory_growth
  rate < reading.capacity
    and rate * 100 <= reading.capacity * limits.load
    and (reading.capacity - rate) * limits.delay_micros >= 1_000_000_000
    and reading.memory_used * 100 * reading.capacity + growth
      <= reading.memory * limits.memory * reading.capacity
}

// The most that can be added to a server's rate. It's negative if the server is past a limit.
pub fn margin(reading: Reading, limits: Limits) -> Int {
  claim result < reading.capacity

  free = Int(reading.memory) * limits.memory - Int(reading.memory_used) * 100
  if free < 0 or limits.delay_micros <= 0 { return -1 }

  capacity = Int(reading.capacity)
  least_spare = delay_scale.ceil_div(limits.delay_micros)
  most = min(capacity * limits.load / 100, capacity - least_spare) - reading.rate
  growth_at_capacity = Int(reading.memory) * limits.memory_growth
  if free >= growth_at_capacity { return most }

  // 64 bits are enough for all but the largest memories, and much quicker.
  if free < 1 << 32 { return min(most, free * capacity / growth_at_capacity) }
  min(most, Int(i128(free) * capacity / growth_at_capacity))
}

// A server that's past a limit has no room, just like one that can't take another thousandth.
pub fn room(reading: Reading, limits: Limits) -> Rate {
  claim every added: Int {
    if added > 0 { is_within(reading, added, limits) == (added <= result) }
  }

  Rate(max(margin(reading, limits), 0))
}
