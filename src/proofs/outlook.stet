part of outlook

spec fn rounds_up_to(part: Int, whole: Int, quotient: Int) -> Bool {
  (quotient - 1) * whole < part <= quotient * whole
}

proof fn only_one_ceiling(part: Int, whole: Int, quotient: Int) {
  require part >= 0, whole > 0, rounds_up_to(part, whole, quotient)
  claim quotient == (part + whole - 1) / whole
}

// Quotients that pass their checks are the model's, and rounding them up changes no verdict.
proof fn checked_guesses_are_plain(
  reading: Reading,
  change: Int,
  limits: Limits,
  load: Int,
  delay_micros: Int,
  growth: Int,
  used: Int,
) {
  spec rate = reading.rate + change
  spec grown = max(change, 0) * reading.memory * limits.memory_growth
  spec hundredths = reading.memory_used * 100 + growth

  require 0 <= rate < reading.capacity, reading.memory > 0
  require rounds_up_to(rate * 1000, reading.capacity, load)
  require rounds_up_to(model.delay_scale, reading.capacity - rate, delay_micros)
  require rounds_up_to(grown, reading.capacity, growth)
  require rounds_up_to(hundredths * 10, reading.memory, used)
  require load <= limits.load * 10, delay_micros <= limits.delay_micros, used <= limits.memory * 10

  claim is_plain(reading, change, limits, load, delay_micros, used)

  // Each checked guess is its quotient's only ceiling, so it's the plain model's.
  only_one_ceiling(rate * 1000, reading.capacity, load)
  only_one_ceiling(model.delay_scale, reading.capacity - rate, delay_micros)
  only_one_ceiling(grown, reading.capacity, growth)
}
