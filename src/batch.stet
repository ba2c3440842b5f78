// Divides the services into batches of about equal work, for the cores to share.
import ./fleet { Service }

// Work is counted in servers. A batch should be worth handing to a core, yet leave half a million
// servers in dozens of batches, so that the cores finish together.
pub const usual_work = 16_000

// A service has its own lists to allocate and rows to write, however small it is. Counting that as
// about this many servers keeps thousands of tiny services from ending up in one batch.
const work_per_service = 200

// The services from `start` up to `end`, and about how long they take to plan.
pub data Batch { start: Size, end: Size, work: Int }

// Each batch starts where the one before it ends, and they have `count` services in all.
pub spec fn are_end_to_end(batches: [Batch], count: Size) -> Bool {
  (batches.last()?.end else 0) == count and every i in 0..batches.size {
    (if i == 0 { 0 } else { batches[i - 1].end }) == batches[i].start <= batches[i].end <= count
  }
}

pub fn batches_of(services: [Service], batch_work: Int) -> List<Batch> {
  claim are_end_to_end(result, services.size)

  var batches = List<Batch>(), start: Size = 0, work = 0
  for at, service in services {
    work += service.size + work_per_service
    if work >= batch_work or at == services.size - 1 {
      batches.push(Batch { start, end: at + 1, work })
      (start, work) = (at + 1, 0)
    }
  }

  batches
}

// The batches' positions, in the order to start them, so that no core is left with a large one at
// the end.
pub fn largest_first(batches: [Batch]) -> List<Size> {
  claim every at in result { at < batches.size }
  claim every at in 0..batches.size { result.has(at) }

  positions = List.filled_by(batches.size, at => Size(at))
  positions.sorted_by(at => -batches[at].work)
}
