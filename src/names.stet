// Numbers the names of services or zones, in a table that's quick to search once for every row.

// Hashes start from a random seed, so that no file can be built to make a table slow.
pub type Seed = u64

inline fn mix(a: u64, b: u64) -> u64 { (a *% b) ^ a.mul_high(b) }

inline fn mix_in(state: u64, low: u64, high: u64, seed: Seed) -> u64 {
  mix(low ^ seed ^ 0x9e37_79b9_7f4a_7c15, high ^ state)
}

// Equal names have equal hashes, and other names almost never do.
pub inline fn hash(name: [u8], seed: Seed) -> u64 {
  var state = (seed ^ 0xc2b2_ae3d_27d4_eb4f) +% u64(name.size) *% 0xff51_afd7_ed55_8ccd
  size = name.size
  if size < 8 {
    return mix(mix_in(state, name.load_le64_padded(), 0, seed), 0xd6e8_feb8_6659_fd93)
  }

  var at: Size = 0
  while at + 16 < size {
    state = mix_in(state, name.load_le64(at), name.load_le64(at + 8), seed)
    at += 16
  }

  state = mix_in(state, name.load_le64(max(size - 16, 0)), name.load_le64(size - 8), seed)
  mix(state, 0xd6e8_feb8_6659_fd93)
}

// A short name's bytes, padded with 0xff, which UTF-8 never has. A longer name has its hash in
// `low` and `long_mark` in `high`.
pub data Key { low: u64, high: u64 }

pub const max_short_size = 16
const long_mark: u64 = 0xfe

fn key_of(name: [u8], seed: Seed) -> Key {
  if name.size > max_short_size { return Key { low: hash(name, seed), high: long_mark } }
  var padded = [u8(0xff); 16]
  padded[..name.size].copy_from(name)
  Key { low: padded.load_le64(0), high: padded.load_le64(8) }
}

// A name's id is its position in `list`. A slot holds one more than an id, or zero if it's free.
pub type Names {
  pub readonly list: List<Text> = [],
  keys: List<Key> = [],
  slots: List<u32> = List.filled(256, u32(0)),
  seed: Seed,
}

pub fn Names.new(seed: Seed) -> Names { Names { seed } }

inline fn Names.first_slot(self, key: Key) -> Int {
  Int.wrap(mix_in(0xc2b2_ae3d_27d4_eb4f, key.low, key.high, @seed) >> 20) & (@slots.size - 1)
}

inline fn Names.find_where(self, key: Key, is_wanted: fn(u32) -> Bool) -> u32? {
  var at = @first_slot(key)
  loop {
    slot = @slots[at]
    if slot == 0 { return none }
    other = @keys[slot - 1]
    if ((other.low ^ key.low) | (other.high ^ key.high)) == 0 and is_wanted(slot - 1) {
      return slot - 1
    }

    at = (at + 1) & (@slots.size - 1)
  }
}

pub fn Names.find(self, name: [u8]) -> u32? {
  @find_where(key_of(name, @seed), id => name.size <= max_short_size or @list[id].bytes == name)
}

const paddings: List<Key> =
  List.filled_by(max_short_size + 1, size => key_of(List.filled(size, u8(0)), 0))

// Finds a short name from the two words at its start. It's none for a longer one.
pub inline fn Names.find_short(self, low: u64, high: u64, size: Size) -> u32? {
  padding = try paddings.get(size)
  @find_where(Key { low: low | padding.low, high: high | padding.high }, _ => true)
}

fn Names.place(edit self, id: Size) {
  var at = @first_slot(@keys[id])
  while @slots[at] != 0 { at = (at + 1) & (@slots.size - 1) }
  @slots[at] = u32(id + 1)
}

// Returns the name's id, which is the next one if the name is new.
pub fn Names.add(edit self, name: Str) -> u32 {
  if @find(name) is some(id) { return id }
  @keys.push(key_of(name, @seed))
  @list.push(name)
  @place(@keys.size - 1)

  // The table is kept sparse, since each second probe is a mispredicted branch.
  if @keys.size * 4 > @slots.size {
    @slots = List.filled(@slots.size * 4, 0)
    for id in 0..@keys.size { @place(id) }
  }

  u32(@keys.size - 1)
}
