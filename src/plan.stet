// Decides how much of one service's traffic can leave the drained zones, and where it goes. The
// SIMD search proposes the amount, and the plain model checks it before it's recommended.
import ./model { Limits, Percent, Rate, is_within }
import ./search { Limiter }
import ./shares
import ./snapshot { Server }
import ./trial { Pool }

pub data Policy {
  zones: List<Text>,
  max_age: Duration,
  limits: Limits,
  excluded: Set<Text> = Set(),  // the names of servers and zones that mustn't receive traffic
}

pub type Role = source | receiver | stale | excluded | no_capacity

// A failing zone is where readings are likeliest to be stale, and its traffic still has to move.
pub fn role_of(server: Server, policy: Policy) -> Role {
  if policy.zones.has(server.zone) { return :source }
  if server.age > policy.max_age { return :stale }
  if policy.excluded.has(server.name) or policy.excluded.has(server.zone) { return :excluded }

  // A server that reports no memory at all would otherwise never reach its memory limit.
  if server.reading.capacity == 0 or server.reading.memory == 0 { :no_capacity } else { :receiver }
}

// What a shift takes from each server is in proportion to `offers`, and what it gives is in
// proportion to `weights`.
fn offers(servers: [Server], policy: Policy) -> List<Rate> {
  servers.map(server => if role_of(server, policy) is :source { server.reading.rate } else { 0 })
}

fn weights(servers: [Server], policy: Policy) -> List<Rate> {
  servers.map(server => if role_of(server, policy) is :receiver {
    server.reading.capacity
  } else {
    0
  })
}

// The rules that hold for any shift, safe or not, given the change in each server's rate.
pub spec fn is_lawful(changes: [Int], shift: Int, servers: [Server], policy: Policy) -> Bool {
  changes.size == servers.size
    and changes.sum(change => max(change, 0)) == shift
    and changes.sum(change => max(-change, 0)) == shift
    and every i in 0..servers.size { is_allowed(changes[i], servers[i], policy) }
}

spec fn is_allowed(change: Int, server: Server, policy: Policy) -> Bool {
  if policy.zones.has(server.zone) { return -server.reading.rate <= change <= 0 }
  if server.age > policy.max_age { return change == 0 }
  if policy.excluded.has(server.name) or policy.excluded.has(server.zone) { return change == 0 }
  change == 0 or (change > 0 and server.reading.capacity > 0)
}

// The change in each server's rate when `shift` moves out of the drained zones.
fn changes_for(shift: Int, servers: [Server], policy: Policy) -> List<Int> {
  tested claim is_lawful(result, shift, servers, policy)

  offered = offers(servers, policy)
  weighted = weights(servers, policy)
  if shift < 0 or shift > offered.sum(rate => Int(rate)) { panic("a shift is part of the traffic") }
  if shift > 0 and weighted.all(weight => weight == 0) { panic("a shift has somewhere to go") }

  taken = shares.deal(shift, offered)
  given = shares.deal(shift, weighted)
  List.filled_by(servers.size, i => given[i] - taken[i])
}

pub const max_limiters = 5

// `traffic` is the service's whole rate in the drained zones, and `limiters` are the first few
// servers that moving all of it would take past a limit. `changes` has an item for each server.
pub data Plan { traffic: Int, safe_shift: Int, changes: List<Int>, limiters: List<Limiter> }

// The plan's changes are those of the largest safe shift.
pub fn recommend(servers: [Server], policy: Policy) -> Plan {
  tested claim is_lawful(result.changes, result.safe_shift, servers, policy)
  tested claim every i in 0..servers.size {
    if result.changes[i] > 0 {
      is_within(servers[i].reading, result.changes[i], policy.limits)
    }
  }

  traffic = offers(servers, policy).sum(rate => Int(rate))
  first = first_to_cross(servers, policy)
  safe_shift = min(traffic, first.first()?.safe_shift else 0)
  changes = changes_for(safe_shift, servers, policy)
  for i, server in servers {
    if changes[i] > 0
        and not model.predict(server.reading, changes[i], policy.limits).verdict.is_safe() {
      panic("the SIMD search and the plain model agree")
    }
  }

  Plan { traffic, safe_shift, changes, limiters: first.filter(each => each.safe_shift < traffic) }
}

pub fn Plan.can_move(self, percent: Percent) -> Bool { part_of(@traffic, percent) <= @safe_shift }

fn part_of(traffic: Int, percent: Percent) -> Int { Int((i128(traffic) * percent + 99) / 100) }

// Like `recommend`, but its changes move this much of the traffic, whether that's safe or not. If
// no server can receive it, they move nothing.
pub fn what_if(percent: Percent, servers: [Server], policy: Policy) -> Plan {
  tested claim is_lawful(
    result.changes,
    result.changes.sum(change => max(change, 0)),
    servers,
    policy,
  )

  safe = recommend(servers, policy)
  if not servers.any(server => role_of(server, policy) is :receiver) { return safe }
  Plan { ..safe, changes: changes_for(part_of(safe.traffic, percent), servers, policy) }
}

// The first receivers to pass a limit, each by its position in `servers`.
fn first_to_cross(servers: [Server], policy: Policy) -> List<Limiter> {
  var receivers = List<Size>()
  for at, server in servers {
    if role_of(server, policy) is :receiver { receivers.push(at) }
  }

  pool = Pool(receivers.map(at => servers[at].reading), policy.limits)
  search.limiters(pool, max_limiters)
    .map(limiter => Limiter { ..limiter, at: receivers[limiter.at] })
}
