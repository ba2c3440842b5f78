// The plain version of a plan. It bisects for everything, and judges servers by `model.predict`.
import ../model { Limits, Percent, Reading, Verdict }
import ../policy { Policy }
import ./snapshot { Server }

pub type Role = source | receiver | stale | excluded | no_capacity | full

// The most that can be added with the server still within its limits, or zero if it's past one.
fn room_of(reading: Reading, limits: Limits) -> Int {
  max(first_level(added => not model.predict(reading, added, limits).verdict.is_safe()) - 1, 0)
}

pub fn role_of(server: Server, policy: Policy) -> Role {
  if policy.zones.has(server.zone) { return :source }
  if server.age > policy.max_age { return :stale }
  if policy.excluded.has(server.name) or policy.excluded.has(server.zone) { return :excluded }
  if policy.targets.size > 0
      and not policy.targets.any(name => name == server.name or name == server.zone) {
    return :excluded
  }

  if server.reading.capacity == 0 or server.reading.memory == 0 { return :no_capacity }
  if policy.spread is :capacity { return :receiver }
  if model.predict(server.reading, 1, policy.limits).verdict.is_safe() { :receiver } else { :full }
}

const full = 1 << 31

fn share(weight: Int, level: Int) -> Int { weight * level / full }
fn total_at(weights: [Int], level: Int) -> Int { weights.sum(weight => share(weight, level)) }

// The lowest level that meets a test, which every higher level and `full` have to meet too.
fn first_level(meets: fn(Int) -> Bool) -> Int {
  var low = 0, high = full
  while low < high {
    middle = low + (high - low) / 2
    if meets(middle) { high = middle } else { low = middle + 1 }
  }

  high
}

pub fn deal(amount: Int, weights: [Int]) -> List<Int> {
  whole = weights.sum()
  if amount == 0 or whole == 0 { return List.filled(weights.size, 0) }

  rounds = (amount - 1) / whole
  rest = amount - rounds * whole
  level = first_level(next => total_at(weights, next) >= rest) - 1
  var parts = List<Int>(), left = rest - total_at(weights, level)
  for weight in weights {
    extra = min(left, share(weight, level + 1) - share(weight, level))
    parts.push(rounds * weight + share(weight, level) + extra)
    left -= extra
  }

  parts
}

fn offers(servers: [Server], policy: Policy) -> List<Int> {
  servers.map(each => if role_of(each, policy) is :source { Int(each.reading.rate) } else { 0 })
}

fn weights(servers: [Server], policy: Policy) -> List<Int> {
  servers.map(each => if role_of(each, policy) is :receiver {
    if policy.spread is :room {
      room_of(each.reading, policy.limits)
    } else {
      each.reading.capacity
    }
  } else {
    0
  })
}

fn changes_for(shift: Int, servers: [Server], policy: Policy) -> List<Int> {
  taken = deal(shift, offers(servers, policy))
  given = deal(shift, weights(servers, policy))
  List.filled_by(servers.size, i => given[i] - taken[i])
}

pub data Limiter { at: Int, threshold: Int, verdict: Verdict }
pub data Plan { traffic: Int, safe_shift: Int, changes: List<Int>, limiters: List<Limiter> }

fn verdict_at(reading: Reading, level: Int, limits: Limits) -> Verdict {
  model.predict(reading, share(reading.capacity, level), limits).verdict
}

// The first five receivers to pass a limit.
fn first_to_cross(servers: [Server], policy: Policy) -> List<Limiter> {
  capacities = weights(servers, policy)
  var crossings = List<(Int, Int)>()
  for at, server in servers {
    if capacities[at] == 0 { continue }
    level = first_level(tried => not verdict_at(server.reading, tried, policy.limits).is_safe())
    crossings.push((level, at))
  }

  crossings.sort()
  crossings.first_items(5).map(((level, at)) => Limiter {
    at,
    threshold: if level == 0 {
      0
    } else {
      total_at(capacities[..at], level) + total_at(capacities[at..], level - 1)
    },
    verdict: verdict_at(servers[at].reading, level, policy.limits),
  })
}

// The five receivers or full servers with the least room for their capacity.
fn least_room(servers: [Server], policy: Policy) -> List<Limiter> {
  var all = List<Limiter>()
  for at, server in servers {
    if role_of(server, policy) is not :receiver | :full { continue }
    room = room_of(server.reading, policy.limits)
    now = model.predict(server.reading, 0, policy.limits).verdict
    beyond = model.predict(server.reading, room + 1, policy.limits).verdict
    all.push(Limiter { at, threshold: room, verdict: if now.is_safe() { beyond } else { now } })
  }

  // Fractions that differ do so by more than one part in 2^62.
  all.sort_by(each => (i128(each.threshold) << 64) / servers[each.at].reading.capacity)
  all.truncate(5)
  all
}

fn part_of(traffic: Int, percent: Percent) -> Int { Int((i128(traffic) * percent + 99) / 100) }

pub fn Plan.can_move(self, percent: Percent) -> Bool { part_of(@traffic, percent) <= @safe_shift }

pub fn make(servers: [Server], policy: Policy, tried: Percent?) -> Plan {
  traffic = offers(servers, policy).sum()
  (most, limiters) = if policy.spread is :room {
    room = weights(servers, policy).sum()
    (room, if room < traffic { least_room(servers, policy) } else { [] })
  } else {
    first = first_to_cross(servers, policy)
    (first.first()?.threshold else 0, first.filter(each => each.threshold < traffic))
  }

  safe_shift = min(traffic, most)
  shift = if tried is some(percent) and servers.any(each => role_of(each, policy) is :receiver) {
    part_of(traffic, percent)
  } else {
    safe_shift
  }

  Plan { traffic, safe_shift, changes: changes_for(shift, servers, policy), limiters }
}
