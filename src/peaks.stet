// The worst load, delay and memory among a service's receivers after a shift. This is exact integer
// code with no SIMD, so it also serves to check a shift that the trials have found.
import ./model { Limits, Percent, Rate, Reading }
import ./pool { Pool }
import ./shares { Split }
import ./units { permille_up }

// Load and memory are in tenths of a percent, rounded up. `spare` is the least capacity that's
// left.
pub data Peaks { load: Int = 0, memory: Int = 0, spare: Int = model.max_rate }

// It's none if a queue would never empty.
pub fn Peaks.delay_micros(self) -> Int? {
  if @spare > 0 { model.delay_scale.ceil_div(@spare) } else { none }
}

pub fn Peaks.are_within(self, limits: Limits) -> Bool {
  @load <= limits.load * 10
    and @memory <= limits.memory * 10
    and @delay_micros() is some(micros)
    and micros <= limits.delay_micros
}

// Whether a server would show more than `peak` of its memory in use. It takes no division by a
// variable, and nearly every server is below the peak.
inline fn is_above(peak: u32, reading: Reading, added: u32, growth: Percent) -> Bool {
  free = Int(u64(peak) * reading.memory / 10) - Int(reading.memory_used) * 100
  i128(Int(reading.memory) * growth) * added > i128(free) * reading.capacity
}

fn memory_permille(reading: Reading, added: Int, growth: Percent) -> Int {
  permille_up(model.memory_after(reading, added, growth), Int(reading.memory) * 100)
}

fn Peaks.add(edit self, reading: Reading, added: Int, growth: Percent) {
  @load = max(@load, permille_up(reading.rate + added, reading.capacity))
  @memory = max(@memory, memory_permille(reading, added, growth))
  @spare = min(@spare, reading.capacity - (reading.rate + added))
}

// A peak as a u32, for quick tests. One that's lowered to fit only lets more servers through.
inline fn bar(peak: Int) -> u32 { u32(peak.clamp(0, 1 << 20)) }

// `weights` are the pool's, and `given` is how the shift was dealt among them.
pub fn after(pool: Pool, weights: [Rate], given: Split, growth: Percent) -> Peaks {
  require weights.size == pool.size()

  var peaks = Peaks {}
  if given.rounds > 0 {
    for at, weight in weights {
      if weight > 0 { peaks.add(pool.reading(at), given.part(at, weight), growth) }
    }

    return peaks
  }

  var load_bar: u32 = 0, memory_bar: u32 = 0
  for at, weight in weights {
    // Roles come in no order, so a branch on one would often be mispredicted. A server that isn't a
    // receiver has no weight, and is treated as having no requests.
    reading = Reading { ..pool.reading(at), capacity: weight }
    added = given.last_round(at, weight)
    rate = (Int(reading.rate) + added) * Int(weight > 0)
    peaks.spare = min(peaks.spare, weight - rate + model.max_rate * Int(weight == 0))
    if rate * 1000 > Int(load_bar) * weight {
      peaks.load = max(peaks.load, (rate * 1000).ceil_div(weight))
      load_bar = bar(peaks.load)
    }

    if is_above(memory_bar, reading, added, growth) {
      peaks.memory = max(peaks.memory, memory_permille(reading, added, growth))
      memory_bar = bar(peaks.memory)
    }
  }

  peaks
}
