// Reads a snapshot: CSV with a header, and a row for each server. Every number's range is checked
// here.
import csv
import masks
import unicode
import ./cells { number_in }
import ./fleet { Fleet }
import ./model { Megabytes, Rate, Reading }
import ./names { Seed }
import ./part { Part, Server }
import ./policy { Policy }

pub data Invalid { line: Int, reason: Text }

const a_name = "a name"
const a_rate = "a number from 0 to 2000000"
const a_size = "a whole number from 0 to 4294967295"

// What's done with decimal places. Those past the third are rounded in the direction that makes a
// shift less safe.
pub type Places = whole | down | up

const max_megabytes = Int(u32.max_value())

pub table Column | holds: Str                       | places: Places | largest: Int {
  server         | a_name                           | :whole         | 0
  service        | a_name                           | :whole         | 0
  zone           | a_name                           | :whole         | 0
  capacity_rps   | a_rate                           | :down          | model.max_rate
  rps            | a_rate                           | :up            | model.max_rate
  memory_mb      | a_size                           | :whole         | max_megabytes
  memory_used_mb | a_size                           | :whole         | max_megabytes
  age_s          | "a number of seconds, 0 or more" | :up            | Int.max_value()
}

// Reads a number such as 12.5 as a count of thousandths.
fn parse_thousandths(text: [u8], rounding: Places) -> Int? {
  (whole, fraction) = text.cut('.')
  var thousandths = try (try whole.parse_digits(10)).checked_mul(1000)
  digits = fraction else return thousandths
  if digits.is_empty() or not digits.all(byte => byte.is_digit()) { return none }

  var part = 0
  for at in 0..3 {
    part = part * 10 + if digits.get(at) is some(digit) { digit - '0' } else { 0 }
  }

  if rounding is :up and digits.size > 3 and digits[3..].any(digit => digit != '0') { part += 1 }

  thousandths.checked_add(part)
}

// Reads a cell of a column of numbers.
pub fn Column.parse(self, cell: [u8]) -> Int? {
  number = try if @places is :whole {
    cell.parse_digits(10)
  } else {
    parse_thousandths(cell, @places)
  }

  if number <= @largest { number } else { none }
}

pub proof fn quick_number_is_plain(column: Column, cell: [u8]) {
  claim if number_in(cell, column.places is not :whole) is some(number)
      and number <= column.largest {
    column.parse(cell) is some(plain) and plain == number
  }
}

// A space after a comma would otherwise make a second zone with the same name to the eye.
pub fn is_name(cell: Str) -> Bool { not cell.is_empty() and unicode.trim(cell).size == cell.size }

// One row's cells. `positions` says where each Column is among them.
type Row { cells: [Text], positions: [Size], line: Int }

fn Row.cell(self, column: Column) -> Str { @cells[@positions[Int(column)]] }

fn Row.invalid(self, column: Column) -> Invalid {
  Invalid { line: @line, reason: "{column.name} has to be {column.holds}, not \"{@cell(column)}\"" }
}

fn Row.name(self, column: Column) -> Str {
  if not is_name(@cell(column)) { fail @invalid(column) }
  @cell(column)
}

fn Row.number(self, column: Column) -> Int {
  column.parse(@cell(column)) else fail @invalid(column)
}

fn Row.server(self) -> Server {
  zone = @name(:zone)
  Server {
    name: @name(:server),
    zone,
    reading: Reading {
      capacity: Rate(@number(:capacity_rps)),
      rate: Rate(@number(:rps)),
      memory: Megabytes(@number(:memory_mb)),
      memory_used: Megabytes(@number(:memory_used_mb)),
    },
    age_ms: @number(:age_s),
    service: @name(:service),
  }
}

// Whether a CR or LF comes after an odd number of quotes, as any that's in a quoted cell does. It's
// much quicker than searching each cell.
simd fn has_quoted_line_break(text: [u8]) -> Bool {
  var block = [u8(0); 64], quoted: u64 = 0
  for chunk in text.chunks(64) {
    if chunk.size < 64 { block.fill(0) }
    block[..chunk.size].copy_from(chunk)

    // Each quote flips its own bit and all later ones, starting from how the last block ended.
    quoted = masks.bitmask_x64(k => block[k] == '"') ^ (quoted >> 63)
    for step in 0..6 { quoted ^= quoted <<% (1 << step) }
    breaks = masks.bitmask_x64(k => block[k] == '\n') | masks.bitmask_x64(k => block[k] == '\r')
    if (quoted & breaks) != 0 { return true }
  }

  false
}

fn line_break_in_cell(line: Int) -> Invalid {
  Invalid { line, reason: "a cell can't have a line break (CR or LF) in it" }
}

// A row has to be one line, or two stray quotes could hide the rows between them.
fn next_row(edit reader: csv.Reader, searches_cells: Bool) -> Bool {
  has_row = reader.next() catch csv.ParseError { kind: :bare_cr, .. } {
    fail line_break_in_cell(reader.line)
  }

  if has_row and searches_cells and reader.row.any(cell => cell.has('\n') or cell.has('\r')) {
    fail line_break_in_cell(reader.line)
  }

  has_row
}

// Reads the header, which has to be one line too.
fn named_reader(text: Str) -> csv.Reader {
  var header = csv.reader(text, ',')
  _ = next_row(edit header, searches_cells: true)
  csv.named_reader(text, ',')
}

// Where each Column is in the header that has just been read.
fn positions_in(reader: csv.Reader) -> List<Size> {
  Column.all.map(column => {
    Size(reader.names.find_where(name => name == column.name) else fail Invalid {
      line: reader.line,
      reason: "the header has no column called {column.name}",
    })
  })
}

// A snapshot's first line, with its ending, and how many cells that has.
pub data Header { line: Text, width: Size, positions: List<Size> }
  where positions.size == Column.all.size

pub fn Header.position(self, column: Column) -> Size { @positions[Int(column)] }

pub fn parse_header(line: Str) -> Header? {
  reader = named_reader(line) catch _ { return none }
  Header { line, width: reader.names.size, positions: positions_in(reader) catch _ { return none } }
}

fn each_row(text: Str, visit: fn(Row) fails Invalid) {
  {
    var reader = named_reader(text)
    positions = positions_in(reader)
    searches_cells = has_quoted_line_break(text)
    while next_row(edit reader, searches_cells) {
      visit(Row { cells: reader.row, positions, line: reader.line })
    }
  } catch csv.ParseError(e) {
    fail Invalid { line: e.line, reason: "{e.kind.message()}" }
  }
}

// `text` starts with a header.
pub fn add_rows(text: Str, policy: Policy, edit into: Part) {
  proved require into.is_valid()
  claim into.is_valid() and into.keeps(old into)

  each_row(text, row => into.add(row.server(), policy))
}

// A server that's listed twice would have its capacity counted twice.
fn check_unique(text: Str) {
  var seen = Set<Text>()
  each_row(text, row => if not seen.add(row.cell(:server)) {
    fail Invalid { line: row.line, reason: "the server {row.cell(:server)} is listed twice" }
  })
}

// A new part is started whenever one has `label_bytes` of labels.
pub fn parse(
  text: Str,
  policy: Policy,
  seed: Seed,
  label_bytes: Size = part.max_label_bytes,
) -> Fleet {
  var parts: List<Part> = [Part(seed)]
  each_row(text, row => {
    if parts[parts.size - 1].labels.size >= label_bytes { parts.push(Part(seed)) }
    parts[parts.size - 1].add(row.server(), policy)
  })

  for edit each in parts { each.finish() }
  (joined, may_repeat) = fleet.join(parts)
  if may_repeat { check_unique(text) }
  joined
}
