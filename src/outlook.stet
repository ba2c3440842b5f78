// Works out what the forecast shows for many servers at once, with SIMD. It covers the usual
// server, which is within its limits, and leaves the rest to `model.predict`.
part proofs/outlook

import cpu/simd512
import ./model { Limits, Reading }
import ./pool { Pool }
import ./units { permille_up }

// Tenths of a percent, up to 100%.
pub type Permille = u16

// For a server that isn't covered, `load` is this and the rest mean nothing.
pub const unusual: Permille = 1001

pub data Outlooks { loads: List<Permille>, delays_micros: List<u32>, memories: List<Permille> }

// The plain model calls the server safe after this change, and gives it these numbers.
pub spec fn is_plain(
  reading: Reading,
  change: Int,
  limits: Limits,
  load: Int,
  delay_micros: Int,
  memory: Int,
) -> Bool {
  if not (0 <= reading.rate + change < reading.capacity and reading.memory > 0) { return false }
  plain = model.predict(reading, change, limits)
  plain.verdict.is_safe()
    and load == permille_up(plain.rate, reading.capacity)
    and plain.delay_micros is some(micros)
    and delay_micros == micros
    and memory == permille_up(plain.memory_hundredths, reading.memory * 100)
}

// Adding this puts a whole number that's below it in a float's low bits.
const two_to_52 = 4_503_599_627_370_496.0

// Vectors can't divide integers, so floats guess each quotient. No proof relies on a guess.
inline fn guess_ceiling(part: F64, whole: u32) -> u32 {
  u32.wrap(((part / F64(whole)).ceil() + two_to_52).bits())
}

// Whether `guess` is `part / whole`, rounded up. It's false if `whole` is zero.
inline fn is_ceiling(guess: u32, part: u64, whole: u32) -> Bool {
  claim result == ((guess - 1) * whole < part <= guess * whole)

  product = u64(guess) * whole
  (product >= part) & (product -% part < whole)
}

// A usual server has less memory than this, so that it fits in 32 bits as hundredths of a megabyte.
const usual_memory = 1 << 24

inline fn outlook_of(reading: Reading, change: Int, limits: Limits) -> (Permille, u32, Permille) {
  claim result.0 == unusual or is_plain(reading, change, limits, result.0, result.1, result.2)

  (capacity, memory) = (reading.capacity, reading.memory)
  rate = reading.rate +% u32.wrap(change)
  added = if change > 0 { u32.wrap(change) } else { 0 }
  spare = capacity -% rate
  growth_at_capacity = memory *% u32(limits.memory_growth)

  load = guess_ceiling(F64(rate) * 1000.0, capacity)
  delay_micros = guess_ceiling(F64(model.delay_scale), spare)
  growth = guess_ceiling(F64(added) * F64(growth_at_capacity), capacity)
  hundredths = reading.memory_used *% 100 +% growth
  used = guess_ceiling(F64(hundredths) * 10.0, memory)

  // Nothing above wraps for a server that passes these tests.
  is_usual = (Int(rate) - reading.rate == change)
    & (rate < capacity)
    & (max(memory, reading.memory_used) < usual_memory)
    & is_ceiling(load, u64(rate) * 1000, capacity)
    & is_ceiling(delay_micros, model.delay_scale, spare)
    & is_ceiling(growth, u64(added) * growth_at_capacity, capacity)
    & is_ceiling(used, u64(hundredths) * 10, memory)
    & (load <= u32(limits.load * 10))
    & (delay_micros <= limits.delay_micros)
    & (used <= u32(limits.memory * 10))
  proof if is_usual {
    prove growth_at_capacity == memory * limits.memory_growth
    prove growth <= growth_at_capacity
    checked_guesses_are_plain(reading, change, limits, load, delay_micros, growth, used)
  }

  (if is_usual { u16.wrap(load) } else { unusual }, delay_micros, u16.wrap(used))
}

// Each server is either left to the plain model, or has that model's verdict and numbers.
pub spec fn Outlooks.are_for(self, pool: Pool, changes: [Int], limits: Limits) -> Bool {
  @loads.size == pool.size()
    and @delays_micros.size == pool.size()
    and @memories.size == pool.size()
    and changes.size == pool.size()
    and every at in 0..pool.size() {
      @loads[at] == unusual
        or is_plain(
          pool.reading(at),
          changes[at],
          limits,
          @loads[at],
          @delays_micros[at],
          @memories[at],
        )
    }
}

pub simd fn of(pool: Pool, changes: [Int], limits: Limits) -> Outlooks {
  require changes.size == pool.size()
  claim result.are_for(pool, changes, limits)

  simd512.enable()
  var loads = List.filled(changes.size, Permille(0))
  var memories = List.filled(changes.size, Permille(0))
  var delays_micros = List.filled(changes.size, u32(0))
  for at in 0..changes.size {
    (loads[at], delays_micros[at], memories[at]) = outlook_of(pool.reading(at), changes[at], limits)
  }

  Outlooks { loads, delays_micros, memories }
}
