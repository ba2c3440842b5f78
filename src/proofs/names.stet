part of names

// A word that's read from a batch runs on past its name's end, but padding hides that.
pub proof fn padding_spells(word: u64, name: [u8], at: Size) {
  require at <= name.size < 65_536, cells.begins_with(word, name, at)
  claim padded(word, u64(name.size - at)) == word_at(name, at)

  one_word_spells(padded(word, u64(name.size - at)), word_at(name, at), name, at)
}

pub proof fn probe_is_right(first: u64, second: u64, name: [u8]) {
  require name.size < 65_536, cells.begins_with(first, name, 0), cells.begins_with(second, name, 8)
  claim is_probe_for(padded(first, u64(name.size)), high_probe(second, u64(name.size)), name)
}

proof fn one_word_spells(a: u64, b: u64, name: [u8], at: Size) {
  require spells(a, name, at), spells(b, name, at)
  claim a == b
}

proof fn text_has_no_marks(name: [u8]) {
  require is_utf8(name)
  claim every byte in name { byte < 0xf8 }
}

// UTF-8 has neither the padding nor the mark of a long name, so no other name has a short one's
// key.
proof fn short_key_is_unique(key: Key, short: [u8], other: [u8]) {
  require is_utf8(short), is_utf8(other), short.size <= max_short_size
  require key.is_for(short), key.is_for(other)
  claim short == other

  text_has_no_marks(short)
  text_has_no_marks(other)
}

pub proof fn guess_is_right(known: Names, id: u32, low: u64, high: u64, name: [u8]) {
  require is_utf8(name), is_probe_for(low, high, name), known.is_guess_for(id, low, high)
  claim id == no_guess or known.has_id(name, id)

  if id != no_guess {
    other = known.list[id].bytes
    if name.size <= max_short_size {
      short_key_is_unique(Key { low, high }, name, other)
    } else {
      text_has_no_marks(other)
      prove byte_of(high, 0) == (other.get(8) else 0xff)
    }
  }
}
