// Plans every service, on all cores, and decides whether the answer is yes.
import cores
import ./batch { Batch, batches_of, largest_first, usual_work }
import ./fleet { Fleet, Service }
import ./model { Percent }
import ./plan { Shift }
import ./policy { Policy }
import ./report { Report, Section }
import ./source { Source }

pub data Answer {
  is_safe: Bool,
  shifts: List<Shift>,  // one for each service
  overloaded: Int,      // how many of those move some traffic and leave a receiver past a limit
  report: Report,
}

// How many services can't move what was asked, and how many have a shift that isn't safe.
data Tally { blocked: Int = 0, overloaded: Int = 0 }

fn Tally.plus(self, other: Tally) -> Tally {
  Tally { blocked: @blocked + other.blocked, overloaded: @overloaded + other.overloaded }
}

// What's been found of one batch of services.
data Findings { shifts: List<Shift> = [], tally: Tally = Tally {}, section: Section = Section() }

// Whether there's a shift for each of these services, which answers the question for its servers.
pub spec fn are_answers(
  shifts: [Shift],
  servers: Fleet,
  services: [Service],
  chosen: Policy,
  tried: Percent?,
) -> Bool {
  shifts.size == services.size and every i in 0..shifts.size {
    servers.known_pool(services[i].runs) is some(columns)
      and shifts[i].answers(tried, columns, chosen)
  }
}

// Whether each service's shift safely moves all of its drained traffic, or the part that was tried.
pub spec fn all_move(
  shifts: [Shift],
  servers: Fleet,
  services: [Service],
  chosen: Policy,
  tried: Percent?,
) -> Bool {
  shifts.size == services.size and every i in 0..shifts.size {
    servers.known_pool(services[i].runs) is some(columns)
      and shifts[i].safely_moves(tried else 100, columns, chosen)
  }
}

// Whether each service's shift moves nothing, or leaves its receivers within their limits.
pub spec fn all_are_safe(
  shifts: [Shift],
  servers: Fleet,
  services: [Service],
  chosen: Policy,
) -> Bool {
  shifts.size == services.size and every i in 0..shifts.size {
    servers.known_pool(services[i].runs) is some(columns) and shifts[i].is_safe(columns, chosen)
  }
}

// The shifts are these services' answers. None is `blocked` exactly if all of them move, and none
// is `overloaded` exactly if all are safe.
spec fn are_tallied(
  shifts: [Shift],
  tally: Tally,
  servers: Fleet,
  services: [Service],
  chosen: Policy,
  tried: Percent?,
) -> Bool {
  are_answers(shifts, servers, services, chosen, tried)
    and tally.blocked >= 0
    and (tally.blocked == 0) == all_move(shifts, servers, services, chosen, tried)
    and tally.overloaded >= 0
    and (tally.overloaded == 0) == all_are_safe(shifts, servers, services, chosen)
}

// Plans a service, and has the report describe it while its pool is at hand. One that has no server
// in a drained zone needs no plan, and is left out of the report.
fn Findings.add(
  edit self,
  servers: Fleet,
  from: Source,
  service: Service,
  chosen: Policy,
  tried: Percent?,
) {
  claim @shifts.size == old @shifts.size + 1 and (old @shifts).is_prefix_of(@shifts)
  claim servers.known_pool(service.runs) is some(planned)
    and @shifts[old @shifts.size].answers(tried, planned, chosen)
    and @tally.blocked
      == old @tally.blocked
        + Int(not @shifts[old @shifts.size].safely_moves(tried else 100, planned, chosen))
    and @tally.overloaded
      == old @tally.overloaded + Int(not @shifts[old @shifts.size].is_safe(planned, chosen))

  pool = servers.pool(service.runs)
  if pool.count(:source) == 0 and pool.count(:stale_source) == 0 {
    proof plan.nothing_to_move(pool, chosen, tried)
    @shifts.push(Shift {})
    return
  }

  made = plan.make(pool, chosen, tried)
  @shifts.push(made.shift)
  @tally.blocked += Int(not made.can_move(tried else 100))
  @tally.overloaded += Int(made.shift.amount > made.safe_shift)
  @section.add(servers, from, service, pool, made, chosen.spread)
}

spec fn Findings.is_for(
  self,
  batch: Batch,
  servers: Fleet,
  chosen: Policy,
  tried: Percent?,
) -> Bool {
  opaque

  batch.start <= batch.end <= servers.services.size
    and are_tallied(
      @shifts,
      @tally,
      servers,
      servers.services[batch.start..batch.end],
      chosen,
      tried,
    )
}

fn plan_batch(
  servers: Fleet,
  from: Source,
  batch: Batch,
  chosen: Policy,
  tried: Percent?,
) -> Findings {
  claim if succeeds { result.is_for(batch, servers, chosen, tried) }

  services = servers.services[batch.start..batch.end]
  var found = Findings {}
  for at, service in services {
    invariant are_tallied(found.shifts, found.tally, servers, services[..at], chosen, tried)

    found.add(servers, from, service, chosen, tried)
  }

  found
}

fn plan_batches(
  servers: Fleet,
  from: Source,
  batches: [Batch],
  chosen: Policy,
  tried: Percent?,
) -> List<Findings> {
  claim if succeeds {
    result.size == batches.size
      and every i in 0..batches.size { result[i].is_for(batches[i], servers, chosen, tried) }
  }

  order = largest_first(batches)
  found = cores.map(order, at => plan_batch(servers, from, batches[at], chosen, tried))
  prove every i in 0..order.size { found[i].is_for(batches[order[i]], servers, chosen, tried) }

  var in_order = List.filled(batches.size, Findings {})
  for i, findings in take found {
    invariant every at in order[..i] { in_order[at].is_for(batches[at], servers, chosen, tried) }

    in_order[order[i]] = findings
  }

  in_order
}

// Only tests change `batch_work`.
pub fn make(
  servers: Fleet,
  from: Source,
  chosen: Policy,
  tried: Percent?,
  batch_work: Int = usual_work,
) -> Answer {
  claim if succeeds {
    are_answers(result.shifts, servers, servers.services, chosen, tried)
      and result.is_safe == all_move(result.shifts, servers, servers.services, chosen, tried)
      and (result.overloaded == 0) == all_are_safe(result.shifts, servers, servers.services, chosen)
  }

  claim if succeeds { result.report.ends_with_notes() }

  batches = batches_of(servers.services, batch_work)
  by_batch = plan_batches(servers, from, batches, chosen, tried)
  var shifts = List<Shift>(), tally = Tally {}, sections = List<Section>()
  for at, found in take by_batch {
    invariant shifts.size == if at == 0 { 0 } else { batches[at - 1].end }
    invariant are_tallied(shifts, tally, servers, servers.services[..shifts.size], chosen, tried)

    shifts.extend(found.shifts)
    tally = tally.plus(found.tally)
    sections.push(found.section)
  }

  Answer {
    is_safe: tally.blocked == 0,
    shifts,
    overloaded: tally.overloaded,
    report: report.make(sections, tally.blocked, chosen, tried),
  }
}
