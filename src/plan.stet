// Decides how much of one service's traffic can leave the drained zones, and where it goes. The
// SIMD search proposes the amount, and exact scalar code checks it before it's recommended.
import ./model { Limits, Percent, Rate, Reading, is_within }
import ./peaks { Peaks }
import ./policy { Role }
import ./pool { Pool }
import ./search { Limiter }
import ./shares { Split, full, total_at }

// An amount of traffic, with how it's taken from the sources and given to the receivers.
pub data Shift { amount: Int = 0, taken: Split = Split {}, given: Split = Split {} }

// The change in the rate of the service's server at `at`.
pub inline fn Shift.change(self, at: Size, role: Role, reading: Reading) -> Int {
  @given.part(at, pool.weight(role, reading.capacity))
    - @taken.part(at, pool.offer(role, reading.rate))
}

// Writes the changes for the servers from `first` in a pool, where that one is at `at` in the
// service.
pub inline fn Shift.write_changes(self, servers: Pool, first: Size, at: Size, edit changes: [Int]) {
  require first + changes.size <= servers.size()

  for i in 0..changes.size {
    changes[i] = @change(at + i, servers.roles[first + i], servers.reading(first + i))
  }
}

pub fn Shift.changes(self, servers: Pool) -> List<Int> {
  List.filled_by(servers.size(), at => @change(at, servers.roles[at], servers.reading(at)))
}

// The rules that hold for any shift, safe or not.
pub spec fn is_lawful(shift: Shift, servers: Pool) -> Bool {
  changes = shift.changes(servers)
  changes.sum(change => max(change, 0)) == shift.amount
    and changes.sum(change => max(-change, 0)) == shift.amount
    and every i in 0..servers.size() {
      is_allowed(changes[i], servers.roles[i], servers.reading(i))
    }
}

spec fn is_allowed(change: Int, role: Role, reading: Reading) -> Bool {
  if role is :source | :stale_source { return -reading.rate <= change <= 0 }
  change == 0 or (change > 0 and role is :receiver and reading.capacity > 0)
}

pub const max_limiters = 5

// `traffic` is the service's whole rate in the drained zones, and `limiters` are the first few
// servers that moving all of it would take past a limit. The peaks are those after `shift`.
pub data Plan { traffic: Int, safe_shift: Int, limiters: List<Limiter>, shift: Shift, peaks: Peaks }

fn part_of(traffic: Int, percent: Percent) -> Int { Int((i128(traffic) * percent + 99) / 100) }

pub fn Plan.can_move(self, percent: Percent) -> Bool { part_of(@traffic, percent) <= @safe_shift }

// The plan's shift is the largest safe one, unless a percentage is `tried`. Then it moves that much
// of the traffic, whether that's safe or not, or nothing if no server can receive it.
pub fn make(servers: Pool, limits: Limits, tried: Percent? = none) -> Plan {
  tested claim is_lawful(result.shift, servers)
  tested claim if tried is none {
    result.shift.amount == result.safe_shift and every i, change in result.shift.changes(servers) {
      if change > 0 { is_within(servers.reading(i), change, limits) }
    }
  }

  (offers, weights) = (servers.offers(), servers.weights())
  traffic = total_at(offers, full)
  has_receiver = weights.any(weight => weight > 0)
  limiters = search.limiters(servers, weights, traffic, limits, max_limiters)
  safe_shift = if has_receiver { limiters.first()?.safe_shift else traffic } else { 0 }
  if safe_shift < 0 or safe_shift > traffic { panic("a shift is part of the traffic") }

  var amount = safe_shift, given = shares.split(safe_shift, weights)
  var highest = peaks.after(servers, weights, given, limits.memory_growth)
  if safe_shift > 0 and not highest.are_within(limits) {
    panic("the SIMD search and the exact peaks agree")
  }

  if tried is some(percent) and has_receiver {
    amount = part_of(traffic, percent)
    given = shares.split(amount, weights)
    highest = peaks.after(servers, weights, given, limits.memory_growth)
  }

  shift = Shift { amount, taken: shares.split(amount, offers), given }
  Plan { traffic, safe_shift, limiters, shift, peaks: highest }
}
