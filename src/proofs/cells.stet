part of cells

// The number in a word's first `count` bytes, if each is a digit.
spec fn value_in(digits: u64, count: Int) -> Int {
  if 0 < count <= 8 {
    value_in(digits, count - 1) * 10 + byte_of(digits, count - 1)
  } else {
    0
  }
}

spec fn has_only_digits(digits: u64) -> Bool {
  every k in 0..8 { byte_of(digits, k) <= 9 }
}

spec fn pair_in(digits: u64, at: Int) -> u16 {
  opaque

  require 0 <= at < 4

  join_digits(u16.wrap(digits >> (at * 16)))
}

spec fn four_in(digits: u64, at: Int) -> u32 {
  opaque

  require 0 <= at < 2

  join_pairs(u32(pair_in(digits, 2 * at)) | (u32(pair_in(digits, 2 * at + 1)) << 16))
}

proof fn pairs_join(low: u16, high: u16) {
  require low < 100, high < 100
  claim join_pairs(u32(low) | (u32(high) << 16)) == low * 100 + high
}

proof fn joins_add_up(digits: u64) {
  require has_only_digits(digits)
  claim four_in(digits, 0) * 10_000 + four_in(digits, 1) == value_in(digits, 8) < 100_000_000

  prove every at in 0..4 {
    pair_in(digits, at) == byte_of(digits, 2 * at) * 10 + byte_of(digits, 2 * at + 1)
  }

  pairs_join(pair_in(digits, 0), pair_in(digits, 1))
  pairs_join(pair_in(digits, 2), pair_in(digits, 3))
}

// A word has the bytes of `text`, less '0', with zeros before them.
spec fn ends_with(digits: u64, text: [u8]) -> Bool {
  text.size <= 8 and every k in 0..8 {
    byte_of(digits, k) == ((text.get(k + text.size - 8) else '0') ^ '0')
  }
}

proof fn digit_by_xor(byte: u8) {
  require (byte ^ '0') <= 9
  claim '0' <= byte <= '9' and digit_of(byte) == (byte ^ '0')
}

proof fn values_agree(digits: u64, text: [u8], count: Int) {
  require ends_with(digits, text), has_only_digits(digits), 0 <= count <= 8

  spec start = text[..max(count + text.size - 8, 0)]
  claim value_in(digits, count) == value_of_digits(start, 10)
  claim every byte in start { '0' <= byte <= '9' }

  if count > 0 {
    values_agree(digits, text, count - 1)
    digit_by_xor(text.get(count - 1 + text.size - 8) else '0')
  }
}

proof fn cell_is_moved_up(word: u64, cell: [u8]) {
  require 1 <= cell.size <= 8, begins_with(word, cell, 0)
  claim ends_with(digits_of(word, u64(cell.size)), cell)
}

proof fn whole_is_read(word: u64, cell: [u8]) {
  spec digits = digits_of(word, u64(cell.size))

  require 1 <= cell.size <= 8, begins_with(word, cell, 0), has_only_digits(digits)

  claim number_in(cell, false) == value_in(digits, 8)

  values_agree(digits, cell, 8)
}

// `digits` are `bytes` without the point at `at`.
spec fn lacks_point(digits: u64, bytes: u64, at: Int) -> Bool {
  require 0 <= at < 8

  byte_of(bytes, at) == ('.' ^ '0') and byte_of(digits, 0) == 0 and every k in 1..8 {
    byte_of(digits, k) == byte_of(bytes, if k > at { k } else { k - 1 })
  }
}

proof fn decimal_is_read(word: u64, cell: [u8]) {
  spec bytes = digits_of(word, u64(cell.size))
  spec digits = without_point(bytes).0
  spec scale = without_point(bytes).1

  require 1 <= cell.size <= 8,
    begins_with(word, cell, 0),
    has_only_digits(digits),
    (word & 0xff) != '.'

  claim number_in(cell, true) == value_in(digits, 8) * scale

  cell_is_moved_up(word, cell)
  if scale == 1000 {
    values_agree(digits, cell, 8)
  } else {
    places = if scale == 100 { 1 } else if scale == 10 { 2 } else { 3 }
    point = cell.size - 1 - places
    prove lacks_point(digits, bytes, 7 - places)
    prove byte_of(word, 0) == cell[0]
    prove point > 0 and cell[point] == '.'
    prove ends_with(digits, cell[..point] + cell[point + 1..])
    values_agree(digits, cell[..point] + cell[point + 1..], 8)
    prove cell.find('.') == point
  }
}

pub proof fn word_is_in_cell(
  batch: Cells,
  row: Int,
  column: Size,
  start: u64,
  size: u64,
  skip: u64,
  word: u64,
) {
  require batch.is_span(row, column, start, size), batch.has_word(word, start + skip)
  claim if batch.bytes_in(row, column) is some(cell) {
    size == cell.size < 65_536 and begins_with(word, cell, skip)
  }
}

// Unless it's `unread`, this is the number in any cell that has this first word and this size.
spec fn is_number_for(number: u64, word: u64, size: u64, is_decimal: Bool) -> Bool {
  opaque

  number == unread or every cell: List<u8> {
    if cell.size == size and begins_with(word, cell, 0) { number_in(cell, is_decimal) == number }
  }
}
