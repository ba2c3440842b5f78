// Decides how much of one service's traffic can leave the drained zones, and where it goes.
part proofs/plan

import ./model { Limits, Percent, Rate, Reading, is_within }
import ./peaks { Peaks }
import ./policy { Listing, Policy, Role }
import ./pool { Pool }
import ./search { Limiter }
import ./shares { Split, full, total_at }

// An amount of traffic, with how it's taken from the sources and given to the receivers.
pub data Shift { amount: Int = 0, taken: Split = Split {}, given: Split = Split {} }

// The change in the rate of the service's server at `at`.
pub inline fn Shift.change(self, at: Size, role: Role, reading: Reading) -> Int {
  claim result == @exact_change(at, role, reading)

  @given.part(at, pool.weight(role, reading.capacity))
    - @taken.part(at, pool.offer(role, reading.rate))
}

// Writes the changes for the servers from `first` in a pool, where that one is at `at` in the
// service.
pub inline fn Shift.write_changes(self, servers: Pool, first: Size, at: Size, edit changes: [Int]) {
  require first + changes.size <= servers.size()
  claim every i in 0..changes.size {
    changes[i] == @exact_change(at + i, servers.roles[first + i], servers.reading(first + i))
  }

  for i in 0..changes.size {
    changes[i] = @change(at + i, servers.roles[first + i], servers.reading(first + i))
  }
}

// The same as `change`, for proofs, in arithmetic that can't overflow.
pub spec fn Shift.exact_change(self, at: Size, role: Role, reading: Reading) -> Int {
  @given.exact_part(at, pool.weight(role, reading.capacity))
    - @taken.exact_part(at, pool.offer(role, reading.rate))
}

pub spec fn Shift.change_in(self, servers: Pool, at: Int) -> Int {
  if 0 <= at < servers.size() {
    @exact_change(at, servers.roles[at], servers.reading(at))
  } else {
    0
  }
}

// The rules that hold for any shift, safe or not.
pub spec fn Shift.is_lawful(self, servers: Pool) -> Bool {
  range_list(0, servers.size()).sum(i => max(@change_in(servers, i), 0)) == @amount
    and range_list(0, servers.size()).sum(i => max(-@change_in(servers, i), 0)) == @amount
    and every i in 0..servers.size() {
      is_allowed(@change_in(servers, i), servers.roles[i], servers.reading(i))
    }
}

spec fn is_allowed(change: Int, role: Role, reading: Reading) -> Bool {
  if role is :source | :stale_source { return -reading.rate <= change <= 0 }
  change == 0 or (change > 0 and role is :receiver and reading.capacity > 0)
}

// What a lawful shift does to a server, from its age and names.
pub proof fn only_the_right_servers_change(
  shift: Shift,
  servers: Pool,
  at: Size,
  server: Listing,
  chosen: Policy,
) {
  require shift.is_lawful(servers), at < servers.size(), chosen.assigns(servers.roles[at], server)

  spec change = shift.change_in(servers, at)
  claim if chosen.is_stale(server.age_ms) or chosen.drains(server.zone) { change <= 0 }
  claim if chosen.excludes(server.name) or chosen.excludes(server.zone) { change <= 0 }
  claim if change < 0 { chosen.drains(server.zone) }
}

// Receivers gain by their capacities and sources lose by their rates, to within two units.
pub proof fn changes_are_in_proportion(shift: Shift, servers: Pool, a: Size, b: Size) {
  require a < servers.size(), b < servers.size()

  spec a_change = shift.change_in(servers, a)
  spec b_change = shift.change_in(servers, b)
  claim if servers.roles[a] is :receiver and servers.roles[b] is :receiver {
    a_change * servers.capacities[b] <= (b_change + 2) * servers.capacities[a]
  }

  claim if servers.roles[a] is :source | :stale_source
      and servers.roles[b] is :source | :stale_source {
    -a_change * servers.rates[b] <= (2 - b_change) * servers.rates[a]
  }

  shares.parts_are_in_proportion(shift.given, a, servers.capacities[a], b, servers.capacities[b])
  shares.parts_are_in_proportion(shift.taken, a, servers.rates[a], b, servers.rates[b])
}

spec fn drained_rate(servers: Pool, at: Int) -> Int {
  if servers.roles.get(at) is some(:source | :stale_source) { servers.rates[at] } else { 0 }
}

// All of a service's requests in the drained zones.
pub spec fn traffic_of(servers: Pool) -> Int {
  range_list(0, servers.size()).sum(i => drained_rate(servers, i))
}

// Whether the server at `at` is a receiver that's past a limit after this shift.
spec fn Shift.overloads(self, servers: Pool, at: Size, limits: Limits) -> Bool {
  servers.roles.get(at) is some(:receiver)
    and not is_within(servers.reading(at), @change_in(servers, at), limits)
}

// It's always safe to move nothing.
pub spec fn Shift.is_safe(self, servers: Pool, limits: Limits) -> Bool {
  @amount == 0 or every i in 0..servers.size() { not @overloads(servers, i, limits) }
}

// Whether this is a safe way to move at least `percent` of the drained zones' traffic.
pub spec fn Shift.safely_moves(self, percent: Percent, servers: Pool, limits: Limits) -> Bool {
  @is_lawful(servers)
    and @is_safe(servers, limits)
    and @amount * 100 >= traffic_of(servers) * percent
}

spec fn has_receiver(servers: Pool) -> Bool {
  any i in 0..servers.size() { servers.roles[i] is :receiver and servers.capacities[i] > 0 }
}

// Whether this is the shift to report: the percentage that was tried, or else the largest safe one.
// If it falls short of what was asked, so does every other.
pub spec fn Shift.answers(self, tried: Percent?, servers: Pool, limits: Limits) -> Bool {
  opaque

  has_right_amount = match tried {
    some(percent) if has_receiver(servers) =>
      0 <= @amount * 100 - traffic_of(servers) * percent < 100
    some(_) => @amount == 0
    none => every other: Shift {
      if other.is_lawful(servers) { other.is_safe(servers, limits) == (other.amount <= @amount) }
    }
  }

  asked = tried else 100
  @is_lawful(servers)
    and has_right_amount
    and (@safely_moves(asked, servers, limits)
      or every other: Shift { not other.safely_moves(asked, servers, limits) })
}

fn shift_of(amount: Int, servers: Pool, offers: [Rate], weights: [Rate]) -> Shift {
  proved require servers.has_offers(offers), servers.has_weights(weights)
  proved require 0 <= amount <= offers.sum(), amount == 0 or weights.sum() > 0
  claim result.amount == amount and result.is_lawful(servers) by {
    sides_add_up(result, servers, offers, weights, servers.size())
  }

  claim if amount == 0 { result.given == Split {} }

  Shift { amount, taken: shares.split(amount, offers), given: shares.split(amount, weights) }
}

// Returns the peaks after a shift that the search called safe, and stops the program if it isn't.
// The search is proved, so this guards against a fault in the compiler or the processor.
fn checked_peaks(shift: Shift, servers: Pool, weights: [Rate], limits: Limits) -> Peaks {
  require weights.size == servers.size()
  claim every i in 0..weights.size {
    if shift.amount > 0 and peaks.receives(servers, weights, i) {
      is_within(servers.reading(i), shift.given.exact_part(i, weights[i]), limits)
    }
  }

  highest = peaks.after(servers, weights, shift.given, limits.memory_growth)
  if shift.amount > 0 and not highest.are_within(limits) {
    panic("the SIMD search and the exact peaks agree")
  }

  highest
}

pub const max_limiters = 5

// `traffic` is the service's whole rate in the drained zones, and `limiters` are the first few
// servers that moving all of it would take past a limit. The peaks are those after `shift`.
pub data Plan { traffic: Int, safe_shift: Int, limiters: List<Limiter>, shift: Shift, peaks: Peaks }

fn part_of(traffic: Int, percent: Percent) -> Int { Int((i128(traffic) * percent + 99) / 100) }

pub fn Plan.can_move(self, percent: Percent) -> Bool { part_of(@traffic, percent) <= @safe_shift }

// The plan's shift is the largest safe one, unless a percentage is `tried`. Then it moves that much
// of the traffic, whether that's safe or not, or nothing if no server can receive it.
pub fn make(servers: Pool, limits: Limits, tried: Percent? = none) -> Plan {
  claim result.shift.is_lawful(servers)
  claim result.traffic == traffic_of(servers) and 0 <= result.safe_shift <= result.traffic

  // Every shift up to the safe one is safe, and no larger one is.
  claim every other: Shift {
    if other.is_lawful(servers) {
      other.is_safe(servers, limits) == (other.amount <= result.safe_shift)
    }
  }

  // A recommendation moves just that much, and takes no server past a limit.
  claim if tried is none {
    result.shift.amount == result.safe_shift and every i in 0..servers.size() {
      change = result.shift.change_in(servers, i)
      if change > 0 { is_within(servers.reading(i), change, limits) }
    }
  }

  // A percentage that's tried is moved, rounded up.
  claim if tried is some(percent) {
    if has_receiver(servers) {
      0 <= result.shift.amount * 100 - traffic_of(servers) * percent < 100
    } else {
      result.shift.amount == 0
    }
  }

  // After a yes, the plan's shift does what was asked. After a no, none could.
  claim if result.can_move(tried else 100) {
    result.shift.safely_moves(tried else 100, servers, limits)
  } else {
    every other: Shift { not other.safely_moves(tried else 100, servers, limits) }
  }

  // The limiters are the first servers to pass a limit, and each crosses just where it says.
  claim search.are_limiters(
    result.limiters,
    servers,
    servers.weights(),
    result.traffic,
    limits,
    max_limiters,
  )

  // No receiver is worse off than the peaks, whether the shift is recommended or tried.
  claim every i in 0..servers.size() {
    if servers.roles[i] is :receiver and servers.capacities[i] > 0 {
      result.peaks.cover(
        servers.reading(i),
        result.shift.change_in(servers, i),
        limits.memory_growth,
      )
    }
  }

  // This gathers the claims above that the report passes on.
  claim result.shift.answers(tried, servers, limits)

  (offers, weights) = (servers.offers(), servers.weights())
  traffic = total_at(offers, full)
  proof offers_add_up(servers, offers, servers.size())
  can_receive = weights.any(weight => weight > 0)
  limiters = search.limiters(servers, weights, traffic, limits, max_limiters)
  safe_shift = if can_receive { limiters.first()?.safe_shift else traffic } else { 0 }
  prove every other: Shift {
    if other.is_lawful(servers) {
      other.is_safe(servers, limits) == (other.amount <= safe_shift)
    }
  } by {
    first_limiter_decides(other, limiters, servers, offers, weights, limits)
  }

  safe = shift_of(safe_shift, servers, offers, weights)
  safe_peaks = checked_peaks(safe, servers, weights, limits)
  if tried is some(percent) and can_receive {
    shift = shift_of(part_of(traffic, percent), servers, offers, weights)
    highest = peaks.after(servers, weights, shift.given, limits.memory_growth)
    return Plan { traffic, safe_shift, limiters, shift, peaks: highest }
  }

  Plan { traffic, safe_shift, limiters, shift: safe, peaks: safe_peaks }
}
