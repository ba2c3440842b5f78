// Finds the cells in a batch of unquoted CSV lines, and reads a column's numbers, with SIMD.
part proofs/cells

import masks
import cpu/filters
import cpu/simd
import cpu/simd512

pub const max_batch_bytes = 1 << 15
pub type Offset = u16
pub type Start = Int where 0 <= it < 65_536

// A valid row has at least eight cells of one byte, and their separators.
pub const max_rows = max_batch_bytes / 16
pub type RowCount = Int where 0 <= it <= max_rows
pub type Row = Int where 0 <= it < max_rows

// `text` has room for any Offset and a vector after it, so that loads need no bounds checks.
// `starts` has where each cell starts, row after row, and then where the batch ends.
pub data Cells {
  text: [u8; 65_536 + 64] = [0; 65_536 + 64],
  starts: [Offset; max_batch_bytes + 128] = [0; max_batch_bytes + 128],
  bounds: [u32; max_batch_bytes] = [0; max_batch_bytes],  // each start with the next, for gathers
  width: Size = 8,                                        // how many cells a row has
  rows: RowCount = 0,
  has_crlf: Bool = false,
  has_odd_bytes: Bool = false,  // any space, control character or character beyond ASCII
} where 8 <= width <= max_batch_bytes and rows * width <= max_batch_bytes

// `bounds` agrees with `starts` for the first `count` cells.
pub spec fn Cells.has_bounds(self, count: Int) -> Bool {
  count <= max_batch_bytes
    and every at in 0..count { @bounds[at] == @starts[at] + @starts[at + 1] * 65_536 }
}

pub spec fn Cells.is_split(self) -> Bool { @has_bounds(@rows * @width) }

data Counts { cells: Size, lines: Size, odd_bytes: Size }

simd fn Cells.find_starts(edit self, size: Size) -> Counts {
  require size <= max_batch_bytes
  claim @has_bounds(result.cells)

  simd512.enable()
  var written = 1, lines: Size = 0, low_bytes: Size = 0
  for at in 0..size by 64 {
    line_ends = masks.bitmask_x64(k => @text[at + k] == '\n')
    ends = masks.bitmask_x64(k => @text[at + k] == ',') | line_ends
    low_bytes += masks.bitmask_x64(k => i8.wrap(@text[at + k]) <= '"').count_ones()
    lines += line_ends.count_ones()
    for half in 0..2 {
      var after = [Offset(0); 32]
      for k in 0..32 { after[k] = Offset(at + 1 + half * 32) + Offset(k) }
      written = filters.append_selected_u16(
        after,
        (ends >> (half * 32)) & 0xffff_ffff,
        edit @starts,
        written,
      )
    }
  }

  for at in 0..written - 1 {
    @bounds[at] = u32(@starts[at]) | (u32(@starts[at + 1]) << 16)
  }

  Counts { cells: written - 1, lines, odd_bytes: low_bytes - lines }
}

simd fn count_of(byte: u8, text: [u8]) -> Int { text.count(each => each == byte) }

// Splits the first `size` bytes of `text`, which end in a line feed. Returns false unless they're
// UTF-8 with no quotes, and each line has `width` cells and the same kind of ending.
pub fn Cells.split(edit self, size: Size) -> Bool {
  require size <= max_batch_bytes
  claim if result { @is_split() }

  @text[size..size + 64].fill('x')
  counts = @find_starts(size)
  if counts.cells != counts.lines * @width or counts.lines > max_rows { return false }

  @rows = counts.lines
  returns = if counts.odd_bytes == 0 { 0 } else { count_of('\r', @text[..size]) }
  @has_crlf = returns > 0
  @has_odd_bytes = counts.odd_bytes > returns
  if @has_crlf and returns != @rows { return false }
  if @has_odd_bytes and (@text[..size].has('"') or @text[..size].utf8() is none) { return false }

  for row in 1..=@rows {
    end = @starts[row * @width]
    if @text[end - 1] != '\n' or (@has_crlf and @text[end - 2] != '\r') { return false }
  }

  true
}

// How many bytes come between a cell in this column and the next cell.
inline fn Cells.gap_after(self, column: Size) -> Int { 1 + Int(@has_crlf and column == @width - 1) }

// The same as `cell`, for proofs.
pub spec fn Cells.bytes_in(self, row: Int, column: Size) -> [u8]? {
  if not (0 <= row < @rows and column < @width) { return none }
  at = row * @width + column
  (start, end) = (@starts[at], @starts[at + 1] - @gap_after(column))
  if start <= end { @text[start..end] } else { none }
}

pub spec fn Cells.text_in(self, row: Int, column: Size) -> [u8]? {
  bytes = try @bytes_in(row, column)
  if is_utf8(bytes) { bytes } else { none }
}

pub inline fn Cells.cell(self, row: Size, column: Size) -> [u8] {
  claim if @bytes_in(row, column) is some(bytes) { result == bytes }

  at = row * @width + column
  @text[@starts[at]..@starts[at + 1] - @gap_after(column)]
}

// Calls `visit` with each row, and the start and size of its cell in this column.
pub inline fn Cells.each_cell<E>(self, column: Size, visit: fn(Row, Start, Int) fails E) {
  require column < @width

  (gap, width, rows) = (@gap_after(column), @width, @rows)
  for row in 0..rows {
    at = row * width + column
    start = @starts[at]
    visit(row, start, Int(@starts[at + 1]) - start - gap)
  }
}

// A word's bytes are numbered from the lowest.
pub spec fn byte_of(word: u64, k: Int) -> u8 {
  require 0 <= k < 8

  u8.wrap(word >> (8 * k))
}

// Whether a word has the bytes of `cell` from `at`, for as far as that goes.
pub spec fn begins_with(word: u64, cell: [u8], at: Int) -> Bool {
  every k in 0..8 {
    if cell.get(at + k) is some(byte) { byte_of(word, k) == byte }
  }
}

// Vector code takes this many rows at a time.
pub const lanes = 16
pub type Words = [u64; lanes]

// Whether this is where a row's cell in this column starts, and its size.
pub spec fn Cells.is_span(self, row: Int, column: Size, start: u64, size: u64) -> Bool {
  if @bytes_in(row, column) is some(cell) {
    start + size < 65_536 and cell == @text[start..start + size]
  }
}

// Where the cells of a column start, and their sizes, in the rows from `first`. Lanes that would be
// past the last row repeat it.
pub inline fn Cells.spans(self, first: Row, column: Size) -> (Words, Words) {
  require first < @rows, column < @width
  claim every k in 0..lanes {
    if @is_split() { @is_span(first + k, column, result.0[k], result.1[k]) }
  }

  gap = u64(@gap_after(column))
  (width, start, last) =
    (u32(@width), u32(first * @width + column), u32((@rows - 1) * @width + column))
  var at = [u32(0); lanes], starts = [u64(0); lanes], sizes = [u64(0); lanes]
  for k in 0..lanes { at[k] = min(start +% u32(k) *% width, last) }
  for k in 0..lanes { sizes[k] = @bounds[at[k]] }
  for k in 0..lanes { starts[k] = sizes[k] & 0xffff }
  for k in 0..lanes { sizes[k] = (sizes[k] >> 16) -% starts[k] -% gap }

  (starts, sizes)
}

pub spec fn Cells.has_word(self, word: u64, at: Int) -> Bool {
  if 0 <= at < 65_536 {
    every k in 0..8 { byte_of(word, k) == @text[at + k] }
  }
}

// The word that's `skip` bytes into each cell, which runs on past the cell's end.
pub inline fn Cells.words(self, starts: Words, skip: u64 = 0) -> Words {
  claim every k in 0..lanes { @has_word(result[k], starts[k] + skip) }

  var words = [u64(0); lanes]
  for k in 0..lanes {
    words[k] = @text.load_le64(Int((starts[k] +% skip) & 0xffff))
  }

  words
}

const each_byte: u64 = 0x0101_0101_0101_0101

// Stands for a cell that the quick code can't read, though it may be valid.
pub const unread: u64 = 1 << 62

// A cell's whole number, or its thousandths if it has no more than three decimal places.
pub spec fn number_in(cell: [u8], is_decimal: Bool) -> Int? {
  if not is_decimal { return cell.parse_digits(10) }
  (whole, some(places)) = cell.cut('.') else return (try cell.parse_digits(10)) * 1000
  if whole.size == 0 or not (1 <= places.size <= 3) { return none }
  (try (whole + places).parse_digits(10)) * [100, 10, 1][places.size - 1]
}

// The first `size` bytes of a word, less '0', moved to the word's top so that zeros lead them.
inline fn digits_of(word: u64, size: u64) -> u64 {
  claim if 1 <= size <= 8 {
    every k in 0..8 {
      byte_of(result, k) == if k + size < 8 { 0 } else { byte_of(word, k + size - 8) ^ '0' }
    }
  }

  (word ^ (each_byte * '0')) <<% Int((64 -% size *% 8) & 63)
}

inline fn join_digits(two: u16) -> u16 { (two *% (10 * 256 + 1)) >> 8 }
inline fn join_pairs(two: u32) -> u32 { (two *% (100 * 65_536 + 1)) >> 16 }

// The numbers whose digits are each word's bytes, with the most significant one lowest. Neighbors
// are joined in ever wider lanes, where one multiplication scales the first and adds the second.
inline fn numbers_of(digits: Words) -> Words {
  claim every k in 0..lanes {
    if has_only_digits(digits[k]) { result[k] == value_in(digits[k], 8) < 100_000_000 }
  }

  var pairs = [u16(0); lanes * 4], fours = [u32(0); lanes * 2], numbers = [u64(0); lanes]
  for k in 0..lanes * 4 { pairs[k] = u16.wrap(digits[k / 4] >> (k % 4 * 16)) }
  for k in 0..lanes * 4 { pairs[k] = join_digits(pairs[k]) }
  prove every k in 0..lanes * 4 { pairs[k] == pair_in(digits[k / 4], k % 4) }
  for k in 0..lanes * 2 { fours[k] = u32(pairs[2 * k]) | (u32(pairs[2 * k + 1]) << 16) }
  for k in 0..lanes * 2 { fours[k] = join_pairs(fours[k]) }
  prove every k in 0..lanes * 2 { fours[k] == four_in(digits[k / 2], k % 2) }
  for k in 0..lanes { numbers[k] = u64(fours[2 * k]) * 10_000 + fours[2 * k + 1] }

  prove every k in 0..lanes {
    if has_only_digits(digits[k]) { numbers[k] == value_in(digits[k], 8) < 100_000_000 }
  } by {
    joins_add_up(digits[k])
  }

  numbers
}

inline fn are_digits(digits: u64) -> Bool {
  claim result == has_only_digits(digits)

  ((digits | (digits +% each_byte * 0x76)) & (each_byte * 0x80)) == 0
}

inline fn whole_numbers(words: Words, sizes: Words) -> Words {
  claim every k in 0..lanes { is_number_for(result[k], words[k], sizes[k], false) } by {
    prove every cell: List<u8> {
      if result[k] != unread and cell.size == sizes[k] and begins_with(words[k], cell, 0) {
        number_in(cell, false) == result[k]
      }
    } by {
      whole_is_read(words[k], cell)
    }
  }

  var digits = words
  for k in 0..lanes { digits[k] = digits_of(words[k], sizes[k]) }
  var numbers = numbers_of(digits)
  for k in 0..lanes {
    numbers[k] = if are_digits(digits[k]) & (sizes[k] -% 1 < 8) { numbers[k] } else { unread }
  }

  numbers
}

// Returns the digits, and what to multiply their number by to get thousandths.
inline fn without_point(bytes: u64) -> (u64, u64) {
  claim if has_only_digits(result.0) {
    (result.1 == 1000 and result.0 == bytes)
      or (result.1 == 100 and lacks_point(result.0, bytes, 6))
      or (result.1 == 10 and lacks_point(result.0, bytes, 5))
      or (result.1 == 1 and lacks_point(result.0, bytes, 4))
  }

  // This is the top bit of the byte that's a point, among the three where one may be.
  others = bytes ^ (each_byte * ('.' ^ '0'))
  point = ~((others +% each_byte * 0x7f) | others) & 0x0080_8080_0000_0000

  var scale: u64 = if point == 0 { 1000 } else { 100 }
  scale = if point == 1 << 47 { 10 } else { scale }
  scale = if point == 1 << 39 { 1 } else { scale }

  // The whole part moves up a byte, over the point.
  fraction = if point == 0 { u64.max_value() } else { 0 -% (point << 1) }
  ((bytes & fraction) | ((bytes <<% 8) & ~fraction), scale)
}

// Reads up to three decimal places, so nothing is rounded.
inline fn thousandths(words: Words, sizes: Words) -> Words {
  claim every k in 0..lanes { is_number_for(result[k], words[k], sizes[k], true) } by {
    prove every cell: List<u8> {
      if result[k] != unread and cell.size == sizes[k] and begins_with(words[k], cell, 0) {
        number_in(cell, true) == result[k]
      }
    } by {
      decimal_is_read(words[k], cell)
    }
  }

  var digits = words, scales = words
  for k in 0..lanes {
    (digits[k], scales[k]) = without_point(digits_of(words[k], sizes[k]))
  }

  var numbers = numbers_of(digits)
  spec unscaled = numbers
  for k in 0..lanes {
    is_read = are_digits(digits[k]) & (sizes[k] -% 1 < 8) & ((words[k] & 0xff) != '.')
    numbers[k] = if is_read {
      (numbers[k] & 0xffff_ffff) * (scales[k] & 0xffff_ffff)
    } else {
      unread
    }
  }

  prove every k in 0..lanes {
    numbers[k] == unread
      or (has_only_digits(digits[k]) and 1 <= sizes[k] <= 8 and (words[k] & 0xff) != '.')
  }

  prove every k in 0..lanes {
    numbers[k] == unread or numbers[k] == (unscaled[k] & 0xffff_ffff) * (scales[k] & 0xffff_ffff)
  }

  numbers
}

pub type Numbers = [u64; max_rows + lanes]

inline fn raise(edit highest: Words, values: Words) {
  claim every k in 0..lanes { highest[k] == max((old highest)[k], values[k]) }

  for k in 0..lanes { highest[k] = max(highest[k], values[k]) }
}

inline fn put(edit numbers: Numbers, first: Row, values: Words) {
  claim every row in 0..first + lanes {
    numbers[row] == if row < first { (old numbers)[row] } else { values[row - first] }
  }

  for k in 0..lanes { numbers[first + k] = values[k] }
}

pub spec fn Cells.is_read(self, row: Int, column: Size, is_decimal: Bool, number: u64) -> Bool {
  opaque

  number == unread
    or if @bytes_in(row, column) is some(cell) { number_in(cell, is_decimal) == number }
}

// Reads a column of whole numbers, or of decimals as thousandths. A cell is left `unread` if it has
// more than eight bytes or three decimal places, or is invalid. Returns the largest number.
pub simd fn Cells.read_numbers(self, column: Size, is_decimal: Bool, edit numbers: Numbers) -> u64 {
  require column < @width
  proved require @is_split()
  claim every row in 0..@rows {
    numbers[row] <= result and @is_read(row, column, is_decimal, numbers[row])
  }

  simd512.enable()
  simd.enable_gathers()
  var highest = [u64(0); lanes]
  for first in 0..@rows by lanes {
    invariant every row in 0..first { numbers[row] <= highest[row % lanes] }
    invariant every row in 0..first { @is_read(row, column, is_decimal, numbers[row]) }

    (starts, sizes) = @spans(first, column)
    words = @words(starts)
    values = if is_decimal { thousandths(words, sizes) } else { whole_numbers(words, sizes) }
    prove every k in 0..lanes { @is_read(first + k, column, is_decimal, values[k]) } by {
      prove is_number_for(values[k], words[k], sizes[k], is_decimal)
    }

    raise(edit highest, values)
    put(edit numbers, first, values)
  }

  highest.max() else 0
}
