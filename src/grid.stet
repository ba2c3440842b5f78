// Lines up a table's columns as `unicode.format_table` does. Its rows come in runs, so that cores
// can write them side by side.
import parallel
import unicode
import ./units { number_room, put_text }

// Some rows' cells, one after another. `ends` has where each cell ends in `bytes`.
pub type Rows { bytes: List<u8> = [], size: Size = 0, ends: List<Size> = [] }

pub fn Rows.new() -> Rows { Rows {} }

pub fn Rows.is_empty(self) -> Bool { @ends.is_empty() }

inline fn Rows.add(edit self, room: Size, put: fn(edit [u8], Size) -> Size) {
  if @size + room > @bytes.size { @bytes.grow_to(@size + room + 512, 0) }
  @size = put(edit @bytes, @size)
  @ends.push(@size)
}

// Every row is padded to its column's widest cell, so longer text is cut. Any host's name fits.
const max_text_bytes = 255

pub fn Rows.add_text(edit self, text: Str) {
  shown = text.first_bytes(max_text_bytes)
  mark = if shown.size < text.size { "..." } else { "" }
  @add(
    shown.size + mark.size,
    (edit out, at) => put_text(edit out, put_text(edit out, at, shown), mark),
  )
}

pub fn Rows.add_count(edit self, count: Int) {
  @add(number_room, (edit out, at) => units.put_whole(edit out, at, u64(count)))
}

pub fn Rows.add_rate(edit self, rate: Int) {
  @add(number_room, (edit out, at) => units.put_thousandths(edit out, at, u64(rate)))
}

pub fn Rows.add_delay(edit self, micros: Int) {
  @add(
    number_room,
    (edit out, at) => put_text(edit out, units.put_thousandths(edit out, at, u64(micros)), "ms"),
  )
}

pub fn Rows.add_percent(edit self, permille: i128) {
  @add(
    number_room,
    (edit out, at) => put_text(edit out, units.put_tenths(edit out, at, permille), "%"),
  )
}

inline fn Rows.each_cell(self, column_count: Size, visit: fn(Size, [u8])) {
  var start: Size = 0, column: Size = 0
  for end in @ends {
    visit(column, @bytes[start..end])
    start = end
    column = if column + 1 == column_count { 0 } else { column + 1 }
  }
}

// Each column's widest cell. It's none unless each byte is a character that's shown as it is.
simd fn Rows.widths(self, column_count: Size) -> List<Size>? {
  if @bytes[..@size].count(byte => byte -% ' ' > '~' - ' ') > 0 { return none }
  var widths = List.filled(column_count, Size(0))
  @each_cell(column_count, (column, cell) => { widths[column] = max(widths[column], cell.size) })
  widths
}

// The last column is aligned right, so every line has the same size.
fn Rows.lines(self, widths: [Size], text_columns: Size) -> List<u8> {
  line_size = widths.sum(width => width + 2) - 1
  var out = List.filled(@ends.size / widths.size * line_size, u8(' ')), at: Size = 0
  @each_cell(widths.size, (column, cell) => {
    padding = if column < text_columns { 0 } else { widths[column] - cell.size }
    _ = put_text(edit out, at + padding, cell)
    at += widths[column] + 2
    if column == widths.size - 1 {
      out[at - 2] = '\n'
      at -= 1
    }
  })

  out
}

fn format_any_text(runs: [Rows], column_count: Size, text_columns: Size) -> List<u8> {
  var rows = List<List<Text>>()
  for run in runs {
    run.each_cell(column_count, (column, cell) => {
      if column == 0 { rows.push([]) }
      rows[rows.size - 1].push(cell.utf8_lossy())
    })
  }

  alignments =
    List.filled_by(column_count, at => if at < text_columns { unicode.Align.left } else { :right })
  unicode.format_table(rows, alignments).into_bytes()
}

// Returns the table in pieces. The first `text_columns` are aligned left, and the numbers after
// them right.
pub fn format(header: [Str], text_columns: Size, take runs: List<Rows>) -> List<List<u8>> {
  require text_columns < header.size

  var first = Rows(), widths = List.filled(header.size, Size(0))
  for name in header { first.add_text(name) }
  runs.insert(0, first)
  for found in parallel.map(runs, run => run.widths(header.size)) {
    run_widths = found else return [format_any_text(runs, header.size, text_columns)]
    for column, width in run_widths { widths[column] = max(widths[column], width) }
  }

  parallel.map(runs, run => run.lines(widths, text_columns))
}
