// Finds the cells in a batch of unquoted CSV lines, and reads a column's numbers, with SIMD.
import masks

pub const max_batch_bytes = 1 << 15
pub type Offset = u16

// A valid row has at least eight cells of one byte, and their separators.
pub const max_rows = max_batch_bytes / 16
pub type RowCount = Int where 0 <= it <= max_rows

// `text` has room for any Offset and a vector after it, so that loads need no bounds checks.
// `starts` has where each cell starts, row after row, and then where the batch ends.
pub data Cells {
  text: [u8; 65_536 + 64] = [0; 65_536 + 64],
  starts: [Offset; max_batch_bytes + 128] = [0; max_batch_bytes + 128],
  width: Size = 8,  // how many cells a row has
  rows: RowCount = 0,
  has_crlf: Bool = false,
  has_odd_bytes: Bool = false,  // any space, control character or character beyond ASCII
}

data Counts { cells: Size, lines: Size, odd_bytes: Size }

simd fn Cells.find_starts(edit self, size: Size) -> Counts {
  require size <= max_batch_bytes

  var cells: Size = 0, lines: Size = 0, low_bytes: Size = 0, at: Size = 0
  while at < size {
    line_ends = masks.bitmask_x64(k => @text[at + k] == '\n')
    var ends = masks.bitmask_x64(k => @text[at + k] == ',') | line_ends
    low_bytes += masks.bitmask_x64(k => i8.wrap(@text[at + k]) <= '"').count_ones()
    lines += line_ends.count_ones()

    // Starts are written in groups, to save branches. The next pass overwrites any extra ones.
    var next = cells + 1
    cells += ends.count_ones()
    loop {
      edit group = @starts[next..next + 8]
      for k in 0..8 {
        group[k] = Offset(at + 1 + masks.first_set_bit(ends))
        ends = masks.clear_first_set_bit(ends)
      }

      if ends == 0 { break }
      next += 8
    }

    at += 64
  }

  Counts { cells, lines, odd_bytes: low_bytes - lines }
}

simd fn count_of(byte: u8, text: [u8]) -> Int { text.count(each => each == byte) }

// Splits the first `size` bytes of `text`, which end in a line feed. Returns false unless they're
// UTF-8 with no quotes, and each line has `width` cells and the same kind of ending.
pub fn Cells.split(edit self, size: Size) -> Bool {
  require size <= max_batch_bytes, @width >= 8

  @text[size..size + 64].fill('x')
  counts = @find_starts(size)
  if counts.cells != counts.lines * @width or counts.lines > max_rows { return false }

  @rows = counts.lines
  returns = if counts.odd_bytes == 0 { 0 } else { count_of('\r', @text[..size]) }
  @has_crlf = returns > 0
  @has_odd_bytes = counts.odd_bytes > returns
  if @has_crlf and returns != @rows { return false }
  if @has_odd_bytes and (@text[..size].has('"') or @text[..size].utf8() is none) { return false }

  for row in 1..=@rows {
    end = @starts[row * @width]
    if @text[end - 1] != '\n' or (@has_crlf and @text[end - 2] != '\r') { return false }
  }

  true
}

// How many bytes come between a cell in this column and the next cell.
inline fn Cells.gap_after(self, column: Size) -> Int { 1 + Int(@has_crlf and column == @width - 1) }

pub inline fn Cells.cell(self, row: Size, column: Size) -> [u8] {
  at = row * @width + column
  @text[@starts[at]..@starts[at + 1] - @gap_after(column)]
}

// Calls `visit` with each row, and the start and size of its cell in this column.
pub inline fn Cells.each_cell<E>(self, column: Size, visit: fn(RowCount, Offset, u16) fails E) {
  gap = u16(@gap_after(column))
  width = @width
  var at = column
  for row in 0..@rows {
    start = @starts[at]
    visit(row, start, @starts[at + 1] - start - gap)
    at += width
  }
}

const each_byte: u64 = 0x0101_0101_0101_0101

// Stands for a cell that the quick code can't read, though it may be valid.
pub const unread: u64 = 1 << 62

// The first `size` bytes of a word, less '0', moved to the word's top so that zeros lead them.
inline fn digits_of(word: u64, size: u16) -> u64 {
  (word ^ (each_byte * '0')) <<% Int((64 -% u64(size) *% 8) & 63)
}

// The number whose digits are a word's bytes, with the most significant one lowest.
inline fn number_of(digits: u64) -> u32 {
  pairs = ((digits <<% 3) +% (digits <<% 1) +% (digits >> 8)) & 0x00ff_00ff_00ff_00ff
  firsts = pairs & 0x0000_00ff_0000_00ff
  fours = (firsts << 6) + (firsts << 5) + (firsts << 2) + ((pairs >> 16) & 0x0000_00ff_0000_00ff)
  u32.wrap((fours & 0xffff) * 10_000 + (fours >> 32))
}

inline fn are_digits(digits: u64) -> Bool {
  ((digits | (digits +% each_byte * 0x76)) & (each_byte * 0x80)) == 0
}

inline fn whole_number(word: u64, size: u16) -> u64 {
  digits = digits_of(word, size)
  if are_digits(digits) & (u64(size) -% 1 < 8) { number_of(digits) } else { unread }
}

// Reads up to three decimal places, so nothing is rounded.
inline fn thousandths(word: u64, size: u16) -> u64 {
  bytes = digits_of(word, size)
  point = u64('.' ^ '0')
  (fraction, scale, shortest) = if ((bytes >> 48) & 0xff) == point {
    (u64(0xff00_0000_0000_0000), u64(100), u64(3))
  } else if ((bytes >> 40) & 0xff) == point {
    (u64(0xffff_0000_0000_0000), u64(10), u64(4))
  } else if ((bytes >> 32) & 0xff) == point {
    (u64(0xffff_ff00_0000_0000), u64(1), u64(5))
  } else {
    (u64.max_value(), u64(1000), u64(1))
  }

  // The whole part moves up a byte, over the point.
  digits = (bytes & fraction) | ((bytes <<% 8) & ~fraction)
  is_read = are_digits(digits) & (shortest <= size) & (size <= 8)
  if is_read { u64(number_of(digits)) * u32.wrap(scale) } else { unread }
}

pub type Numbers = [u64; max_rows]

// Reads a column of whole numbers, or of decimals as thousandths. A cell is left `unread` if it has
// more than eight bytes or three decimal places, or is invalid. Returns the largest of the numbers.
pub simd fn Cells.read_numbers(
  self,
  column: Size,
  is_decimal: Bool,
  edit numbers: Numbers,
  edit sizes: [u16; max_rows],
) -> u64 {
  @each_cell(column, (row, start, size) => {
    numbers[row] = @text.load_le64(start)
    sizes[row] = size
  })

  if is_decimal {
    for row in 0..@rows { numbers[row] = thousandths(numbers[row], sizes[row]) }
  } else {
    for row in 0..@rows { numbers[row] = whole_number(numbers[row], sizes[row]) }
  }

  var largest = 0
  for row in 0..@rows { largest = max(largest, Int.wrap(numbers[row])) }
  u64(largest)
}
