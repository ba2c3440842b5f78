// Numbers the names of services or zones, in a table that's quick to search once for every row.
part proofs/names

import cpu/simd
import cpu/simd512
import ./cells { Numbers, Row, RowCount, Words, byte_of, lanes, max_rows }

// Hashes start from 64 random bits, so that no file can be built to make a table slow.
pub type Seed = u64

// Adds a word to a hash. For any one word, different states stay different.
pub inline fn mix(state: u64, word: u64) -> u64 {
  product = (state ^ word) *% 0x9e37_79b9_7f4a_7c15
  product ^ (product >> 32)
}

// One round isn't enough for a long name, since a change in one word could undo one in the last.
pub inline fn mix_twice(state: u64, word: u64) -> u64 { mix(mix(state, word), 0) }

// Keeps a word's first `size` bytes, and fills the rest with 0xff, which UTF-8 never has.
pub inline fn padded(word: u64, size: u64) -> u64 {
  claim every k in 0..8 {
    byte_of(result, k) == if k < size { byte_of(word, k) } else { 0xff }
  }

  if size < 8 { word | (u64.max_value() <<% Int((size *% 8) & 63)) } else { word }
}

// Whether a word has the eight bytes of a name from `at`, padded.
pub spec fn spells(word: u64, name: [u8], at: Int) -> Bool {
  every k in 0..8 { byte_of(word, k) == (name.get(at + k) else 0xff) }
}

pub inline fn word_at(name: [u8], at: Size) -> u64 {
  claim spells(result, name, at)

  rest = name[min(at, name.size)..]
  padded(rest.load_le64_padded(), u64(rest.size))
}

// The hash of a name's first `count` words.
pub spec fn hash_of(name: [u8], seed: Seed, count: Int) -> u64 {
  if count <= 0 or count > 1 << 48 or name.size > 1 << 48 { return seed }
  mix_twice(hash_of(name, seed, count - 1), word_at(name, (count - 1) * 8))
}

// Equal names have equal hashes, and other names almost never do.
pub fn hash(name: [u8], seed: Seed) -> u64 {
  claim result == hash_of(name, seed, name.size.ceil_div(8))

  var state = seed
  for at in 0..name.size by 8 {
    invariant state == hash_of(name, seed, at / 8)

    state = mix_twice(state, word_at(name, at))
  }

  state
}

// A short name's bytes, padded. A longer name has its hash in `low` and `long_mark` in `high`.
data Key { low: u64, high: u64 }

const max_short_size = 16
const long_mark: u64 = 0xfe

spec fn Key.is_for(self, name: [u8]) -> Bool {
  if name.size > max_short_size { return @high == long_mark }
  spells(@low, name, 0) and spells(@high, name, 8)
}

inline fn key_of(name: [u8], seed: Seed) -> Key {
  claim result.is_for(name)

  if name.size > max_short_size { return Key { low: hash(name, seed), high: long_mark } }
  Key { low: word_at(name, 0), high: word_at(name, 8) }
}

// A name's id is its position in `list`. Its key is one further on in `keys`, and its slot holds
// that position. A free slot holds zero, where `keys` has one that no name has.
pub type Names {
  pub readonly list: List<Text> = [],
  keys: List<Key> = [Key { low: 0, high: 0xfd }],
  slots: List<u32> = List.filled(1024, u32(0)),
  seed: Seed,
} where slots.size.is_power_of_two() and 0 < keys.size <= u32.max_value()
  claim @keys.size == @list.size + 1
  claim every id in 0..@list.size { @keys[id + 1].is_for(@list[id].bytes) }

pub fn Names.new(seed: Seed) -> Names { Names { seed } }

pub spec fn Names.has_id(self, name: [u8], id: Int) -> Bool {
  0 <= id < @list.size and @list[id].bytes == name
}

inline fn Names.first_slot(self, key: Key) -> Int {
  Int(mix(mix(@seed, key.low), key.high) >> 33) & (@slots.size - 1)
}

pub const no_guess = u32.max_value()

// The keys of a batch's names, and their first slots. A long name is given a key that no name has.
pub data Probes {
  lows: Numbers = [0; max_rows + lanes],
  highs: Numbers = [0; max_rows + lanes],
  slots: [u32; max_rows + lanes] = [0; max_rows + lanes],
}

const no_key: u64 = 0xfc

pub spec fn is_probe_for(low: u64, high: u64, name: [u8]) -> Bool {
  opaque

  if name.size > max_short_size { high == no_key } else { Key { low, high }.is_for(name) }
}

pub inline fn high_probe(second: u64, size: u64) -> u64 {
  if size > max_short_size { no_key } else { padded(second, max(size, 8) - 8) }
}

pub inline fn Probes.set(edit self, first: Row, firsts: Words, seconds: Words, sizes: Words) {
  claim @lows[..first] == (old @lows)[..first] and @highs[..first] == (old @highs)[..first]
  claim every k in 0..lanes {
    @lows[first + k] == padded(firsts[k], sizes[k])
      and @highs[first + k] == high_probe(seconds[k], sizes[k])
  }

  for k in 0..lanes { @lows[first + k] = padded(firsts[k], sizes[k]) }
  for k in 0..lanes { @highs[first + k] = high_probe(seconds[k], sizes[k]) }
}

pub spec fn Names.is_guess_for(self, id: u32, low: u64, high: u64) -> Bool {
  id == no_guess or @keys.get(id + 1) == Key { low, high }
}

// Finds the ids of names that are short and in the first slot that they could be in. That takes no
// branch, and finds nearly all names. It's in separate loops, so that more rows wait side by side.
pub simd fn Names.guess(
  self,
  edit probes: Probes,
  count: RowCount,
  edit ids: [u32; max_rows + 32],
) {
  claim probes.lows == old probes.lows and probes.highs == old probes.highs
  claim every row in 0..count { @is_guess_for(ids[row], probes.lows[row], probes.highs[row]) }

  simd512.enable()
  simd.enable_gathers()
  for first in 0..count by lanes {
    for k in 0..lanes {
      probes.slots[first + k] =
        u32(@first_slot(Key { low: probes.lows[first + k], high: probes.highs[first + k] }))
    }
  }

  // `min` changes no slot, but lets one instruction gather the keys, which are then compared.
  last = u32(@keys.size - 1)
  for first in 0..count by lanes {
    invariant every row in 0..first { @is_guess_for(ids[row], probes.lows[row], probes.highs[row]) }

    var slots = [u32(0); lanes], differences = [u64(0); lanes]
    for k in 0..lanes {
      slots[k] = @slots[Int(probes.slots[first + k]) & (@slots.size - 1)]
    }

    for k in 0..lanes { slots[k] = min(slots[k], last) }
    for k in 0..lanes {
      differences[k] = @keys[slots[k]].low ^ probes.lows[first + k]
    }

    for k in 0..lanes {
      differences[k] |= @keys[slots[k]].high ^ probes.highs[first + k]
    }

    prove every k in 0..lanes {
      if differences[k] == 0 {
        @keys[slots[k]] == Key { low: probes.lows[first + k], high: probes.highs[first + k] }
      }
    }

    for k in 0..lanes {
      ids[first + k] = if differences[k] == 0 { slots[k] -% 1 } else { no_guess }
    }
  }
}

// The slot that has this name, or else the free one where it belongs.
inline fn Names.slot_for(self, name: [u8], key: Key) -> Int {
  proved require key.is_for(name)
  claim @slots.get(result) is some(slot)
    and if slot > 0 and is_utf8(name) { @has_id(name, slot - 1) }

  var at = @first_slot(key)
  loop {
    slot = @slots[at]
    if slot == 0 { return at }
    if @keys[slot] == key and (name.size <= max_short_size or @list[slot - 1].bytes == name) {
      proof if is_utf8(name) and name.size <= max_short_size {
        short_key_is_unique(key, name, @list[slot - 1].bytes)
      }

      return at
    }

    at = (at + 1) & (@slots.size - 1)
  }
}

pub fn Names.find(self, name: [u8]) -> u32? {
  claim if result is some(id) and is_utf8(name) { @has_id(name, id) }

  @slots[@slot_for(name, key_of(name, @seed))].checked_sub(1)
}

// Returns the name's id, which is the next one if the name is new.
pub fn Names.add(edit self, name: Str) -> u32 {
  claim @has_id(name.bytes, result) and (old @list).is_prefix_of(@list)

  key = key_of(name, @seed)
  at = @slot_for(name, key)
  if @slots[at] > 0 { return @slots[at] - 1 }
  @slots[at] = u32(@keys.size)
  @keys.push(key)
  @list.push(name)

  // The table is kept sparse, so that most guesses are right.
  if @list.size * 6 > @slots.size {
    @slots = List.filled(@slots.size * 4, 0)
    for id, each in @list {
      free = @slot_for(each, @keys[id + 1])
      @slots[free] = u32(id + 1)
    }
  }

  u32(@list.size - 1)
}
