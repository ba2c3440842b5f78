import ./plain/answer as plain
import ./samples
import ./snapshot

test "the report is the plain one, however its services are batched" (seed: u32, batch_work: u8) {
  sample = samples.any_sample(seed, 200, each(:capacity, :room))
  :given(is_safe, text, _, _, _) =
    plain.answer(sample.snapshot, sample.policy, sample.tried) else return
  servers = snapshot.parse(sample.snapshot.utf8_lossy(), sample.policy, seed)
  made = make(servers, :bytes([]), sample.policy, sample.tried, Int(batch_work) * 4)
  expect made.is_safe == is_safe and made.pieces.flatten().utf8() == text
}
