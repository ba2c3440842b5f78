import ./plain/answer as plain
import ./samples
import ./snapshot

test "the routes are the plain ones, however they're cut up" (
  seed: u32,
  batch_work: u8,
  label_bytes: u16,
) {
  sample = samples.any_sample(seed, 200, each(:capacity, :room))
  :given(_, _, _, text, _) = plain.answer(sample.snapshot, sample.policy, sample.tried) else return
  servers = snapshot.parse(sample.snapshot.utf8_lossy(), sample.policy, seed, label_bytes)
  shifts = report.make(servers, :bytes([]), sample.policy, sample.tried).shifts
  var written = List<u8>()
  Writer(servers, shifts, sample.policy).write(Int(batch_work) * 4, piece => written.extend(piece))
  expect written.utf8() == text
}
