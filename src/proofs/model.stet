part of model

proof fn within_quotient(count: Int, part: Int, whole: Int) {
  require part >= 0, whole > 0
  claim (count <= part / whole) == (count * whole <= part)
}

pub proof fn margin_is_exact(reading: Reading, added: Int, limits: Limits) {
  require added >= 0
  claim is_within(reading, added, limits) == (added <= margin(reading, limits))

  free = reading.memory * limits.memory - reading.memory_used * 100
  growth = reading.memory * limits.memory_growth
  spare = reading.capacity - reading.rate - added
  if free >= 0 and limits.delay_micros > 0 {
    prove (spare >= delay_scale.ceil_div(limits.delay_micros))
      == (spare * limits.delay_micros >= delay_scale)
    if free < growth { within_quotient(added, free * reading.capacity, growth) }
    prove if free >= growth and spare > 0 { added * growth <= free * reading.capacity }
  }
}
