import ./snapshot { Column }

// The quick code may leave a cell unread only if it's invalid, long or has to be rounded.
fn expect_plain_numbers(cell: [u8]) {
  word = concat([cell, ",1.5,99\n"]).load_le64(0)
  size = u64(cell.size)
  is_quick = cell.size <= 8 and (cell.cut('.').1?.size else 0) <= 3
  for (column, quick) in [
    (Column.memory_mb, whole_numbers([word; lanes], [size; lanes])[0]),
    (Column.age_s, thousandths([word; lanes], [size; lanes])[0]),
  ] {
    expect quick == if is_quick and column.parse(cell) is some(plain) { u64(plain) } else { unread }
  }
}

test "any digits and points are read as the plain code reads them" (picks: List<u8>) {
  for size in 0..=min(picks.size, 12) {
    expect_plain_numbers(picks[..size].map(pick => "0123456789.9"[pick % 12]))
  }
}

test "no other byte passes for a digit or a point" {
  text = each("7", "1.5", "99999999", "1234.567", "12345.67")
  for at in 0..text.size {
    var cell = copy text.bytes
    for byte in 0..256 {
      cell[at] = u8(byte)
      expect_plain_numbers(cell)
    }
  }
}

// A scanner that left every batch to the plain reader would still meet its claims.
test "ordinary lines are split into their cells" {
  rows: List<Text> = ["a,web,east,100,1.25,8,4,0", "{each("b", "bé b")},db,west,1,0,1,1,61"]
  ending = each("\n", "\r\n")
  text = (rows.join(ending) + ending).repeat(20)
  var batch = Box.of(Cells {})
  batch.text[..text.size].copy_from(text.bytes)
  is_split = batch.split(text.size)
  expect is_split and batch.rows == 40
  for row in 0..40 {
    expect List.filled_by(8, column => batch.cell(row, column).utf8_lossy()).join(",")
      == rows[row % 2]
  }
}
