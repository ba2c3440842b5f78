// Works out what the forecast shows for many servers at once, with SIMD. It covers the usual
// server, which is within its limits, and has to agree with `model.predict`, which does the rest.
import cpu/simd512
import ./model { Limits, Reading }
import ./pool { Pool }

// Tenths of a percent, up to 100%.
pub type Permille = u16

// For a server that isn't covered, `load` is this and the rest mean nothing.
pub const unusual: Permille = 1001

pub data Outlooks { loads: List<Permille>, delays_micros: List<u32>, memories: List<Permille> }

// Adding this puts a whole number that's below it in a float's low bits.
const two_to_52 = 4_503_599_627_370_496.0

inline fn low_bits(whole: F64) -> u32 { u32.wrap((whole + two_to_52).bits()) }

// Whole numbers below 2^52 are exact as floats, and so is the ceiling of their quotient, since a
// quotient that isn't whole is further from that than rounding can move it.
inline fn outlook_of(reading: Reading, change: Int, limits: Limits) -> (Permille, u32, Permille) {
  (capacity, memory) = (F64(i32(reading.capacity)), F64(reading.memory))
  added = F64(i32.wrap(change))
  rate = F64(i32(reading.rate)) + added
  load = (rate * 1000.0 / capacity).ceil()
  delay_micros = (F64(model.delay_scale) / (capacity - rate)).ceil()
  growth = (if added > 0.0 { added } else { 0.0 }) * memory * F64(limits.memory_growth)
  hundredths = F64(reading.memory_used) * 100.0 + (growth / capacity).ceil()
  used = (hundredths * 10.0 / memory).ceil()

  // With no memory at all, `used` is infinite or not a number, and fails its test.
  is_usual = (change == i32.wrap(change))
    & (rate < capacity)
    & (growth < two_to_52)
    & (load <= F64(limits.load * 10))
    & (delay_micros <= F64(limits.delay_micros))
    & (used <= F64(limits.memory * 10))
  (
    if is_usual { u16.wrap(low_bits(load)) } else { unusual },
    low_bits(delay_micros),
    u16.wrap(low_bits(used)),
  )
}

pub simd fn of(servers: Pool, changes: [Int], limits: Limits) -> Outlooks {
  require changes.size == servers.size()

  simd512.enable()
  var loads = List.filled(changes.size, Permille(0))
  var memories = List.filled(changes.size, Permille(0))
  var delays_micros = List.filled(changes.size, u32(0))
  for at in 0..changes.size {
    (loads[at], delays_micros[at], memories[at]) =
      outlook_of(servers.reading(at), changes[at], limits)
  }

  Outlooks { loads, delays_micros, memories }
}
