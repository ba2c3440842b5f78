import ./answered { any_answered }

test "the forecast is the plain one, however it's cut up" (seed: u32, size: u8, label_bytes: u16) {
  asked = any_answered(seed, each(:capacity, :room), label_bytes) else return
  job = rows.Writer(asked.servers, asked.found.shifts, asked.policy)
  var buffer = Buffer {}, written = copy rows.header.bytes
  for piece in pieces_of(asked.servers, 1 + size % 40) {
    job.write(piece, edit buffer)
    written.extend(buffer.text())
  }

  expect written.utf8() == asked.expected.forecast
}
