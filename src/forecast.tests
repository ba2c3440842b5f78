import ./plain/answer as plain
import ./report
import ./samples
import ./snapshot

test "the forecast is the plain one, however it's cut up" (seed: u32, size: u8, label_bytes: u16) {
  sample = samples.any_sample(seed, 200, each(:capacity, :room))
  :given(_, _, text, _, _) = plain.answer(sample.snapshot, sample.policy, sample.tried) else return
  servers = snapshot.parse(sample.snapshot.utf8_lossy(), sample.policy, seed, label_bytes)
  shifts = report.make(servers, :bytes([]), sample.policy, sample.tried).shifts
  job = rows.Writer(servers, shifts, sample.policy)
  var buffer = Buffer {}, written = copy rows.header.bytes
  for piece in pieces_of(servers, 1 + size % 40) {
    job.write(piece, edit buffer)
    written.extend(buffer.text())
  }

  expect written.utf8() == text
}
