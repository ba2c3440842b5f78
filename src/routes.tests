import ./answered { any_answered }

test "the routes are the plain ones, however they're cut up" (
  seed: u32,
  batch_work: u8,
  label_bytes: u16,
) {
  asked = any_answered(seed, each(:capacity, :room), label_bytes) else return
  job = Writer(asked.servers, asked.found.shifts, asked.policy)
  var written = List<u8>()
  job.write(Int(batch_work) * 4, piece => written.extend(piece))
  expect written.utf8() == asked.expected.routes
}
