// Decides how much of one service's traffic can leave the drained zones, and where it goes. The
// SIMD search proposes the amount, and the exact peaks check it before it's recommended.
import ./model { Limits, Percent, Rate, Reading, is_within }
import ./peaks { Peaks }
import ./policy { Listing, Policy, Role }
import ./pool { Pool }
import ./search { Limiter }
import ./shares { Split, full, total_at }

// An amount of traffic, with how it's taken from the sources and given to the receivers.
pub data Shift { amount: Int = 0, taken: Split = Split {}, given: Split = Split {} }

// The change in the rate of the service's server at `at`.
pub inline fn Shift.change(self, at: Size, role: Role, reading: Reading) -> Int {
  @given.part(at, pool.weight(role, reading.capacity))
    - @taken.part(at, pool.offer(role, reading.rate))
}

// Writes the changes for the servers from `first` in a pool, where that one is at `at` in the
// service.
pub inline fn Shift.write_changes(self, servers: Pool, first: Size, at: Size, edit changes: [Int]) {
  require first + changes.size <= servers.size()

  for i in 0..changes.size {
    changes[i] = @change(at + i, servers.roles[first + i], servers.reading(first + i))
  }
}

// The same as `change`, for proofs.
spec fn Shift.change_in(self, servers: Pool, at: Int) -> Int {
  if not (0 <= at < servers.size()) { return 0 }
  @given.exact_part(at, pool.weight(servers.roles[at], servers.capacities[at]))
    - @taken.exact_part(at, pool.offer(servers.roles[at], servers.rates[at]))
}

pub proof fn change_is_exact(shift: Shift, servers: Pool, at: Size) {
  require at < servers.size()
  claim shift.change(at, servers.roles[at], servers.reading(at)) == shift.change_in(servers, at)
}

// The rules that hold for any shift, safe or not.
spec fn is_lawful(shift: Shift, servers: Pool) -> Bool {
  range_list(0, servers.size()).sum(i => max(shift.change_in(servers, i), 0)) == shift.amount
    and range_list(0, servers.size()).sum(i => max(-shift.change_in(servers, i), 0)) == shift.amount
    and every i in 0..servers.size() {
      is_allowed(shift.change_in(servers, i), servers.roles[i], servers.reading(i))
    }
}

spec fn is_allowed(change: Int, role: Role, reading: Reading) -> Bool {
  if role is :source | :stale_source { return -reading.rate <= change <= 0 }
  change == 0 or (change > 0 and role is :receiver and reading.capacity > 0)
}

// What a lawful shift does to a server, from its age and names.
pub proof fn only_the_right_servers_change(
  shift: Shift,
  servers: Pool,
  at: Size,
  server: Listing,
  chosen: Policy,
) {
  require is_lawful(shift, servers), at < servers.size(), chosen.assigns(servers.roles[at], server)

  spec change = shift.change_in(servers, at)
  claim if chosen.is_stale(server.age_ms) or chosen.drains(server.zone) { change <= 0 }
  claim if chosen.excludes(server.name) or chosen.excludes(server.zone) { change <= 0 }
  claim if change < 0 { chosen.drains(server.zone) }
}

spec fn are_columns_of(servers: Pool, offers: [Rate], weights: [Rate]) -> Bool {
  offers.size == servers.size()
    and weights.size == servers.size()
    and every i in 0..servers.size() {
      offers[i] == pool.offer(servers.roles[i], servers.rates[i])
        and weights[i] == pool.weight(servers.roles[i], servers.capacities[i])
    }
}

// No server both gives and receives, so the gains and the losses are each one split's parts.
proof fn sides_add_up(shift: Shift, servers: Pool, offers: [Rate], weights: [Rate], count: Size) {
  require are_columns_of(servers, offers, weights), count <= servers.size()
  claim range_list(0, count).sum(i => max(shift.change_in(servers, i), 0))
    == shift.given.total(weights, count)
  claim range_list(0, count).sum(i => max(-shift.change_in(servers, i), 0))
    == shift.taken.total(offers, count)

  if count > 0 { sides_add_up(shift, servers, offers, weights, count - 1) }
}

fn shift_of(amount: Int, servers: Pool, offers: [Rate], weights: [Rate]) -> Shift {
  proved require are_columns_of(servers, offers, weights)
  proved require 0 <= amount <= offers.sum(), amount == 0 or weights.sum() > 0
  claim result.amount == amount and is_lawful(result, servers) by {
    sides_add_up(result, servers, offers, weights, servers.size())
  }

  claim if amount == 0 { result.given == Split {} }

  Shift { amount, taken: shares.split(amount, offers), given: shares.split(amount, weights) }
}

// Returns the peaks after a shift that the search called safe, and stops the program if it isn't.
fn checked_peaks(shift: Shift, servers: Pool, weights: [Rate], limits: Limits) -> Peaks {
  require weights.size == servers.size()
  claim every i in 0..weights.size {
    if shift.amount > 0 and peaks.receives(servers, weights, i) {
      is_within(servers.reading(i), shift.given.exact_part(i, weights[i]), limits)
    }
  }

  highest = peaks.after(servers, weights, shift.given, limits.memory_growth)
  if shift.amount > 0 and not highest.are_within(limits) {
    panic("the SIMD search and the exact peaks agree")
  }

  highest
}

pub const max_limiters = 5

// `traffic` is the service's whole rate in the drained zones, and `limiters` are the first few
// servers that moving all of it would take past a limit. The peaks are those after `shift`.
pub data Plan { traffic: Int, safe_shift: Int, limiters: List<Limiter>, shift: Shift, peaks: Peaks }

fn part_of(traffic: Int, percent: Percent) -> Int { Int((i128(traffic) * percent + 99) / 100) }

pub fn Plan.can_move(self, percent: Percent) -> Bool { part_of(@traffic, percent) <= @safe_shift }

// The plan's shift is the largest safe one, unless a percentage is `tried`. Then it moves that much
// of the traffic, whether that's safe or not, or nothing if no server can receive it.
pub fn make(servers: Pool, limits: Limits, tried: Percent? = none) -> Plan {
  claim is_lawful(result.shift, servers)
  claim if tried is none {
    result.shift.amount == result.safe_shift and every i in 0..servers.size() {
      change = result.shift.change_in(servers, i)
      if change > 0 { is_within(servers.reading(i), change, limits) }
    }
  }

  (offers, weights) = (servers.offers(), servers.weights())
  traffic = total_at(offers, full)
  has_receiver = weights.any(weight => weight > 0)
  limiters = search.limiters(servers, weights, traffic, limits, max_limiters)
  safe_shift = if has_receiver { limiters.first()?.safe_shift else traffic } else { 0 }
  if safe_shift < 0 or safe_shift > traffic { panic("a shift is part of the traffic") }

  safe = shift_of(safe_shift, servers, offers, weights)
  safe_peaks = checked_peaks(safe, servers, weights, limits)
  if tried is some(percent) and has_receiver {
    shift = shift_of(part_of(traffic, percent), servers, offers, weights)
    highest = peaks.after(servers, weights, shift.given, limits.memory_growth)
    return Plan { traffic, safe_shift, limiters, shift, peaks: highest }
  }

  Plan { traffic, safe_shift, limiters, shift: safe, peaks: safe_peaks }
}
