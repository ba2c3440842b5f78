// The start that the tests of the report, the forecast and the routes share.
import ./answer { Answer }
import ./batch
import ./fleet { Fleet }
import ./part
import ./plain/answer as plain
import ./policy { Policy, Spread }
import ./samples
import ./snapshot

// A generated question, with the program's answer and the plain version's.
pub data Answered { servers: Fleet, policy: Policy, found: Answer, expected: plain.Outputs }

// It's none if the plain version refuses the question.
pub fn any_answered(
  seed: u32,
  spread: Spread,
  label_bytes: Size = part.max_label_bytes,
  batch_work: Int = batch.usual_work,
) -> Answered? {
  sample = samples.any_sample(seed, 200, spread)
  :given(expected) = plain.answer(sample.snapshot, sample.policy, sample.tried) else return none
  servers = snapshot.parse(sample.snapshot.utf8_lossy(), sample.policy, seed, label_bytes)
  found = answer.make(servers, :bytes([]), sample.policy, sample.tried, batch_work)
  Answered { servers, policy: sample.policy, found, expected }
}
