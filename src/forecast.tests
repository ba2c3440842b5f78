import ./plain/answer as plain
import ./report
import ./samples
import ./snapshot

test "the forecast is the plain one, however it's cut up" (seed: u32, rows: u8, label_bytes: u16) {
  sample = samples.any_sample(seed, 200)
  :given(_, _, text) = plain.answer(sample.snapshot, sample.policy, sample.tried) else return
  servers = snapshot.parse(sample.snapshot.utf8_lossy(), sample.policy, seed, label_bytes)
  shifts = report.make(servers, :bytes([]), sample.policy, sample.tried).shifts
  job = job_for(servers, shifts, sample.policy.limits)
  pieces = pieces_of(servers, 1 + rows % 40).map(piece => job.text_of(piece))
  expect concat([header, pieces.flatten()]).utf8() == text
}

test "64-bit arithmetic gives the model's forecast" (reading: Reading, added: u32, limits: Limits) {
  var quick = [u8(0); numbers_room], exact = [u8(0); numbers_room]
  for shift in 0..32 {
    server = Reading { ..reading, rate: reading.rate >> shift, memory: reading.memory >> shift }
    change = min(Int(added >> shift), server.capacity) - server.rate
    quick_end = put_forecast_quickly(edit quick, 0, server, change, limits)
    exact_end = put_forecast(edit exact, 0, server, change, limits)
    expect quick[..quick_end] == exact[..exact_end]
  }
}
