import ./answered { any_answered }

test "the report is the plain one, however its services are batched" (seed: u32, batch_work: u8) {
  asked = any_answered(seed, each(:capacity, :room), batch_work: Int(batch_work) * 4) else return
  expect asked.found.is_safe == asked.expected.is_safe
  expect asked.found.report.pieces.flatten().utf8() == asked.expected.report
}
