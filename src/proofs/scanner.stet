part of scanner

spec fn facts_of_name(name: [u8], chosen: Policy) -> Facts {
  (if chosen.excludes(name) { excluded } else { 0 })
    | (if chosen.is_target(name) { wanted } else { 0 })
}

spec fn facts_of_zone(zone: [u8], chosen: Policy) -> Facts {
  facts_of_name(zone, chosen)
    | (if chosen.drains(zone) { drained } else { 0 })
    | (if chosen.targets.is_empty() { wanted } else { 0 })
}

// There's an item of `facts` for each of the first few `zones`.
spec fn are_facts_of(facts: [Facts], zones: [Text], chosen: Policy) -> Bool {
  facts.size <= zones.size
    and every id in 0..facts.size { facts[id] == facts_of_zone(zones[id].bytes, chosen) }
}

spec fn is_suspect(name: [u8], may_be_named: NameFilter, seed: names.Seed) -> Bool {
  may_be_named[names.hash_of(name, seed, name.size.ceil_div(8)) >> (64 - filter_bits)]
}

spec fn is_probed(batch: Cells, row: Int, position: Size, low: u64, high: u64) -> Bool {
  opaque

  if batch.bytes_in(row, position) is some(name) { names.is_probe_for(low, high, name) }
}

spec fn is_id(batch: Cells, row: Int, position: Size, known: [Text], id: u32) -> Bool {
  if batch.text_in(row, position) is some(name) { id < known.size and known[id].bytes == name }
}

// Whether `state` is the hash of the first `done` bytes of a row's name.
spec fn is_hashed(
  batch: Cells,
  row: Int,
  position: Size,
  seed: names.Seed,
  done: Int,
  state: u64,
) -> Bool {
  opaque

  if batch.bytes_in(row, position) is some(name) {
    state == names.hash_of(name, seed, min(done, name.size).ceil_div(8))
  }
}

proof fn one_more_word(
  batch: Cells,
  row: Int,
  position: Size,
  seed: names.Seed,
  start: u64,
  size: u64,
  done: u64,
  word: u64,
  state: u64,
) {
  require batch.is_span(row, position, start, size),
    batch.has_word(word, start + done),
    done % 8 == 0
  require is_hashed(batch, row, position, seed, done, state)
  claim is_hashed(batch, row, position, seed, done + 8, with_word(state, word, size, done))

  if batch.bytes_in(row, position) is some(name) and size > done {
    names.padding_spells(word, name, Size(done))
  }
}

// A row's lane has its numbers, and the role for its facts and its zone's.
spec fn Scanner.is_stored(self, row: Int, zone_facts: [Facts], blocks: [part.Block]) -> Bool {
  0 <= row < @cells.rows
    and part.in_lane(blocks, @lanes[row]) is some(stored)
    and @has_reading(row, stored.reading)
    and zone_facts.get(@zones[row]) is some(facts)
    and stored.role == role_for(@facts[row] | facts)
}

spec fn Scanner.has_reading(self, row: Int, reading: Reading) -> Bool {
  0 <= row < @cells.rows
    and reading.capacity == @capacities[row]
    and reading.rate == @rates[row]
    and reading.memory == @memories[row]
    and reading.memory_used == @memories_used[row]
}

spec fn facts_of_room(reading: Reading, chosen: Policy) -> Facts {
  opaque

  claim result == 0 or result == full

  if chosen.is_full(reading) { full } else { 0 }
}

proof fn facts_give_role(server: Listing, chosen: Policy, age_ms: u64) {
  spec of_reading = facts_of_reading(
    age_ms,
    server.reading.capacity,
    server.reading.memory,
    chosen.max_age.ms(),
  ) | facts_of_room(server.reading, chosen)

  require server.age_ms == age_ms <= Int.max_value()

  claim chosen.assigns(
    role_for(facts_of_name(server.name, chosen) | of_reading | facts_of_zone(server.zone, chosen)),
    server,
  )
}
