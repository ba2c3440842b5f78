// Decides how much of one service's traffic can leave the drained zones, and where it goes.
part proofs/plan

import ./model { Percent, Rate, Reading, is_within }
import ./peaks { Peaks }
import ./policy { Listing, Policy, Role }
import ./pool { Pool, offer, weight }
import ./search { Limiter }
import ./shares { Split, full, total_at }
import ./tightest

// An amount of traffic, with how it's taken from the sources and given to the receivers.
pub data Shift { amount: Int = 0, taken: Split = Split {}, given: Split = Split {} }

// The change in the rate of the service's server at `at`.
pub inline fn Shift.change(self, at: Size, role: Role, reading: Reading, chosen: Policy) -> Int {
  claim result == @exact_change(at, role, reading, chosen)

  @given.part(at, weight(role, reading, chosen)) - @taken.part(at, offer(role, reading.rate))
}

// Writes the changes for the servers from `first` in a pool, where that one is at `at` in the
// service.
pub inline fn Shift.write_changes(
  self,
  pool: Pool,
  first: Size,
  at: Size,
  chosen: Policy,
  edit changes: [Int],
) {
  require first + changes.size <= pool.size()
  claim every i in 0..changes.size {
    changes[i] == @exact_change(at + i, pool.roles[first + i], pool.reading(first + i), chosen)
  }

  // The same loop is here twice, since it's only vectorized if it's known not to need rooms.
  if chosen.spread is :capacity {
    for i in 0..changes.size {
      changes[i] = @change(at + i, pool.roles[first + i], pool.reading(first + i), chosen)
    }
  } else {
    for i in 0..changes.size {
      changes[i] = @change(at + i, pool.roles[first + i], pool.reading(first + i), chosen)
    }
  }
}

// The same as `change`, for proofs, in arithmetic that can't overflow.
pub spec fn Shift.exact_change(
  self,
  at: Size,
  role: Role,
  reading: Reading,
  chosen: Policy,
) -> Int {
  @given.exact_part(at, weight(role, reading, chosen))
    - @taken.exact_part(at, offer(role, reading.rate))
}

pub spec fn Shift.change_in(self, pool: Pool, at: Int, chosen: Policy) -> Int {
  if 0 <= at < pool.size() {
    @exact_change(at, pool.roles[at], pool.reading(at), chosen)
  } else {
    0
  }
}

// The rules that hold for any shift, safe or not.
pub spec fn Shift.is_lawful(self, pool: Pool, chosen: Policy) -> Bool {
  range_list(0, pool.size()).sum(i => max(@change_in(pool, i, chosen), 0)) == @amount
    and range_list(0, pool.size()).sum(i => max(-@change_in(pool, i, chosen), 0)) == @amount
    and every i in 0..pool.size() {
      is_allowed(@change_in(pool, i, chosen), pool.roles[i], pool.reading(i))
    }
}

spec fn is_allowed(change: Int, role: Role, reading: Reading) -> Bool {
  if role is :source | :stale_source { return -reading.rate <= change <= 0 }
  change == 0 or (change > 0 and role is :receiver and reading.capacity > 0)
}

// What a lawful shift does to a server, from its age and names.
pub proof fn only_the_right_servers_change(
  shift: Shift,
  pool: Pool,
  at: Size,
  server: Listing,
  chosen: Policy,
) {
  require shift.is_lawful(pool, chosen), at < pool.size(), chosen.assigns(pool.roles[at], server)

  spec change = shift.change_in(pool, at, chosen)
  claim if chosen.is_stale(server.age_ms) or chosen.drains(server.zone) { change <= 0 }
  claim if chosen.excludes(server.name) or chosen.excludes(server.zone) { change <= 0 }
  claim if chosen.is_full(server.reading) { change <= 0 }
  claim if change < 0 { chosen.drains(server.zone) }
  claim if change > 0 and chosen.targets.size > 0 {
    any name in chosen.targets { name.bytes == server.name or name.bytes == server.zone }
  }
}

// Receivers gain by their capacities or their rooms, and sources lose by their rates, to within two
// units.
pub proof fn changes_are_in_proportion(shift: Shift, pool: Pool, a: Size, b: Size, chosen: Policy) {
  require a < pool.size(), b < pool.size()

  spec a_change = shift.change_in(pool, a, chosen)
  spec b_change = shift.change_in(pool, b, chosen)
  spec a_room = model.room(pool.reading(a), chosen.limits)
  spec b_room = model.room(pool.reading(b), chosen.limits)
  claim if pool.roles[a] is :receiver and pool.roles[b] is :receiver {
    match chosen.spread {
      :capacity => a_change * pool.capacities[b] <= (b_change + 2) * pool.capacities[a]
      :room => a_change * b_room <= (b_change + 2) * a_room
    }
  }

  claim if pool.roles[a] is :source | :stale_source and pool.roles[b] is :source | :stale_source {
    -a_change * pool.rates[b] <= (2 - b_change) * pool.rates[a]
  }

  shares.parts_are_in_proportion(shift.given, a, pool.capacities[a], b, pool.capacities[b])
  shares.parts_are_in_proportion(shift.given, a, a_room, b, b_room)
  shares.parts_are_in_proportion(shift.taken, a, pool.rates[a], b, pool.rates[b])
}

spec fn drained_rate(pool: Pool, at: Int) -> Int {
  if pool.roles.get(at) is some(:source | :stale_source) { pool.rates[at] } else { 0 }
}

// All of a service's requests in the drained zones.
pub spec fn traffic_of(pool: Pool) -> Int {
  range_list(0, pool.size()).sum(i => drained_rate(pool, i))
}

// Whether the server at `at` is a receiver that's past a limit after this shift. A balancer that
// spreads by room can pass one by, so it then has to have gained something.
spec fn Shift.overloads(self, pool: Pool, at: Size, chosen: Policy) -> Bool {
  pool.roles.get(at) is some(:receiver)
    and (chosen.spread is :capacity or @change_in(pool, at, chosen) > 0)
    and not is_within(pool.reading(at), @change_in(pool, at, chosen), chosen.limits)
}

// It's always safe to move nothing.
pub spec fn Shift.is_safe(self, pool: Pool, chosen: Policy) -> Bool {
  @amount == 0 or every i in 0..pool.size() { not @overloads(pool, i, chosen) }
}

// No shift passes for safe if it adds traffic to any server and leaves that past a limit.
pub proof fn no_overload_is_safe(shift: Shift, pool: Pool, at: Size, chosen: Policy) {
  require shift.is_lawful(pool, chosen), at < pool.size()

  spec change = shift.change_in(pool, at, chosen)
  claim if change > 0 and not is_within(pool.reading(at), change, chosen.limits) {
    not shift.is_safe(pool, chosen)
  }
}

// Whether this is a safe way to move at least `percent` of the drained zones' traffic.
pub spec fn Shift.safely_moves(self, percent: Percent, pool: Pool, chosen: Policy) -> Bool {
  @is_lawful(pool, chosen)
    and @is_safe(pool, chosen)
    and @amount * 100 >= traffic_of(pool) * percent
}

spec fn has_receiver(pool: Pool, chosen: Policy) -> Bool {
  any i in 0..pool.size() { weight(pool.roles[i], pool.reading(i), chosen) > 0 }
}

// Whether these gains, in any proportions at all, go only to receivers and take none past a limit.
spec fn is_safe_sharing(gains: [Rate], pool: Pool, chosen: Policy) -> Bool {
  gains.size == pool.size() and every i in 0..gains.size {
    if gains[i] > 0 {
      pool.roles[i] is :receiver and is_within(pool.reading(i), gains[i], chosen.limits)
    }
  }
}

// Whether `amount` is all of the traffic, or as much as any way of sharing could safely move.
spec fn is_most_possible(amount: Int, pool: Pool, chosen: Policy) -> Bool {
  amount == traffic_of(pool) or every gains: List<Rate> {
    if is_safe_sharing(gains, pool, chosen) { gains.sum() <= amount }
  }
}

// Whether this is the shift to report: the percentage that was tried, or else the largest safe one.
// If it falls short of what was asked, so does every other.
pub spec fn Shift.answers(self, tried: Percent?, pool: Pool, chosen: Policy) -> Bool {
  opaque

  has_right_amount = match tried {
    some(percent) if has_receiver(pool, chosen) =>
      0 <= @amount * 100 - traffic_of(pool) * percent < 100
    some(_) => @amount == 0
    none => every other: Shift {
      if other.is_lawful(pool, chosen) { other.is_safe(pool, chosen) == (other.amount <= @amount) }
    }
  }

  asked = tried else 100
  @is_lawful(pool, chosen)
    and has_right_amount
    and (if tried is none and chosen.spread is :room { is_most_possible(@amount, pool, chosen) })
    and (@safely_moves(asked, pool, chosen)
      or every other: Shift { not other.safely_moves(asked, pool, chosen) })
}

fn shift_of(amount: Int, pool: Pool, offers: [Rate], weights: [Rate], chosen: Policy) -> Shift {
  proved require pool.has_offers(offers), pool.has_weights(weights, chosen)
  proved require 0 <= amount <= offers.sum(), amount == 0 or weights.sum() > 0
  claim result.amount == amount and result.is_lawful(pool, chosen) by {
    sides_add_up(result, pool, offers, weights, chosen, pool.size())
  }

  claim if amount == 0 { result.given == Split {} }

  Shift { amount, taken: shares.split(amount, offers), given: shares.split(amount, weights) }
}

// Returns the peaks after a shift that the search called safe, and stops the program if it isn't.
// The search is proved, so this guards against a fault in the compiler or the processor.
fn checked_peaks(shift: Shift, pool: Pool, weights: [Rate], chosen: Policy) -> Peaks {
  require weights.size == pool.size()
  claim every i in 0..weights.size {
    if shift.amount > 0 and peaks.receives(pool, weights, i) {
      is_within(pool.reading(i), shift.given.exact_part(i, weights[i]), chosen.limits)
    }
  }

  highest = peaks.after(pool, weights, shift.given, chosen.limits.memory_growth)
  if shift.amount > 0 and not highest.are_within(chosen.limits) {
    panic("the SIMD search and the exact peaks agree")
  }

  highest
}

pub const max_limiters = 5

// `traffic` is the service's whole rate in the drained zones. If it can't all move, `limiters` are
// the first few servers that it would take past a limit, or in a spread by room, those with the
// least. The peaks are those after `shift`.
pub data Plan { traffic: Int, safe_shift: Int, limiters: List<Limiter>, shift: Shift, peaks: Peaks }

fn part_of(traffic: Int, percent: Percent) -> Int { Int((i128(traffic) * percent + 99) / 100) }

pub fn Plan.can_move(self, percent: Percent) -> Bool { part_of(@traffic, percent) <= @safe_shift }

// Every shift up to `amount` is safe, and no larger one is.
spec fn is_largest_safe(amount: Int, pool: Pool, chosen: Policy) -> Bool {
  0 <= amount <= traffic_of(pool) and every other: Shift {
    if other.is_lawful(pool, chosen) { other.is_safe(pool, chosen) == (other.amount <= amount) }
  }
}

// Returns the safe shift and its limiters. The first server to pass a limit stops the rest.
fn most_by_capacity(
  traffic: Int,
  pool: Pool,
  offers: [Rate],
  weights: [Rate],
  chosen: Policy,
) -> (Int, List<Limiter>) {
  proved require chosen.spread is :capacity, traffic == traffic_of(pool) >= 0
  proved require pool.has_offers(offers), pool.has_weights(weights, chosen)
  claim is_largest_safe(result.0, pool, chosen) and (result.0 == 0 or weights.sum() > 0)
  claim search.are_limiters(result.1, pool, weights, traffic, chosen.limits, max_limiters)

  limiters = search.limiters(pool, weights, traffic, chosen.limits, max_limiters)
  can_receive = weights.any(each => each > 0)
  safe_shift = if can_receive { limiters.first()?.threshold else traffic } else { 0 }
  prove every other: Shift {
    if other.is_lawful(pool, chosen) { other.is_safe(pool, chosen) == (other.amount <= safe_shift) }
  } by {
    first_limiter_decides(other, limiters, pool, offers, weights, chosen)
  }

  (safe_shift, limiters)
}

// Returns the safe shift and its limiters. Every receiver can be filled to its limit.
fn most_by_room(traffic: Int, pool: Pool, rooms: [Rate], chosen: Policy) -> (Int, List<Limiter>) {
  proved require chosen.spread is :room, traffic == traffic_of(pool) >= 0
  proved require pool.has_weights(rooms, chosen)
  claim is_largest_safe(result.0, pool, chosen) and result.0 <= rooms.sum()
  claim is_most_possible(result.0, pool, chosen)

  all_room = total_at(rooms, full)
  prove every other: Shift {
    if other.is_lawful(pool, chosen) {
      other.amount <= traffic and other.is_safe(pool, chosen) == (other.amount <= all_room)
    }
  } by {
    total_room_decides(other, pool, rooms, chosen)
  }

  if traffic <= all_room { return (traffic, []) }
  (all_room, tightest.find(pool, rooms, chosen.limits, max_limiters))
}

// The plan's shift is the largest safe one, unless a percentage is `tried`. Then it moves that much
// of the traffic, whether that's safe or not, or nothing if no server can receive it.
pub fn make(pool: Pool, chosen: Policy, tried: Percent? = none) -> Plan {
  claim result.shift.is_lawful(pool, chosen)
  claim result.traffic == traffic_of(pool) and 0 <= result.safe_shift <= result.traffic

  // Every shift up to the safe one is safe, and no larger one is.
  claim every other: Shift {
    if other.is_lawful(pool, chosen) {
      other.is_safe(pool, chosen) == (other.amount <= result.safe_shift)
    }
  }

  // In a spread by room, no other way of sharing does better.
  claim if chosen.spread is :room { is_most_possible(result.safe_shift, pool, chosen) }

  // A recommendation moves just that much, and takes no server past a limit.
  claim if tried is none {
    result.shift.amount == result.safe_shift and every i in 0..pool.size() {
      change = result.shift.change_in(pool, i, chosen)
      if change > 0 { is_within(pool.reading(i), change, chosen.limits) }
    }
  }

  // A percentage that's tried is moved, rounded up.
  claim if tried is some(percent) {
    if has_receiver(pool, chosen) {
      0 <= result.shift.amount * 100 - traffic_of(pool) * percent < 100
    } else {
      result.shift.amount == 0
    }
  }

  // After a yes, the plan's shift does what was asked. After a no, none could.
  claim if result.can_move(tried else 100) {
    result.shift.safely_moves(tried else 100, pool, chosen)
  } else {
    every other: Shift { not other.safely_moves(tried else 100, pool, chosen) }
  }

  // The limiters are the first servers to pass a limit, and each crosses just where it says.
  claim if chosen.spread is :capacity {
    search.are_limiters(
      result.limiters,
      pool,
      pool.weights(chosen),
      result.traffic,
      chosen.limits,
      max_limiters,
    )
  }

  // No receiver is worse off than the peaks, whether the shift is recommended or tried.
  claim every i in 0..pool.size() {
    if weight(pool.roles[i], pool.reading(i), chosen) > 0 {
      result.peaks.cover(
        pool.reading(i),
        result.shift.change_in(pool, i, chosen),
        chosen.limits.memory_growth,
      )
    }
  }

  // This gathers the claims above that the report passes on.
  claim result.shift.answers(tried, pool, chosen)

  (offers, weights) = (pool.offers(), pool.weights(chosen))
  traffic = total_at(offers, full)
  can_receive = weights.any(each => each > 0)
  (safe_shift, limiters) = match chosen.spread {
    :capacity => most_by_capacity(traffic, pool, offers, weights, chosen)
    :room => most_by_room(traffic, pool, weights, chosen)
  }

  safe = shift_of(safe_shift, pool, offers, weights, chosen)
  safe_peaks = checked_peaks(safe, pool, weights, chosen)
  if tried is some(percent) and can_receive {
    shift = shift_of(part_of(traffic, percent), pool, offers, weights, chosen)
    highest = peaks.after(pool, weights, shift.given, chosen.limits.memory_growth)
    return Plan { traffic, safe_shift, limiters, shift, peaks: highest }
  }

  Plan { traffic, safe_shift, limiters, shift: safe, peaks: safe_peaks }
}
