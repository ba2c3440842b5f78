// One service's servers, as columns that SIMD code can read.
import ./model { Megabytes, Rate, Reading }
import ./policy { Policy, Role }

pub data Pool {
  roles: List<Role> = [],
  capacities: List<Rate> = [],
  rates: List<Rate> = [],
  memories: List<Megabytes> = [],
  memories_used: List<Megabytes> = [],
}
  where capacities.size == roles.size
    and rates.size == roles.size
    and memories.size == roles.size
    and memories_used.size == roles.size

pub fn Pool.of(servers: [(Role, Reading)]) -> Pool {
  Pool {
    roles: servers.map(((role, _)) => role),
    capacities: servers.map(((_, reading)) => reading.capacity),
    rates: servers.map(((_, reading)) => reading.rate),
    memories: servers.map(((_, reading)) => reading.memory),
    memories_used: servers.map(((_, reading)) => reading.memory_used),
  }
}

pub inline fn Pool.size(self) -> Size { @roles.size }

pub inline fn Pool.reading(self, at: Size) -> Reading {
  require at < @size()

  Reading {
    capacity: @capacities[at],
    rate: @rates[at],
    memory: @memories[at],
    memory_used: @memories_used[at],
  }
}

// What a shift takes from a server is in proportion to its offer, and what it gives is in
// proportion to its weight.
pub inline fn offer(role: Role, rate: Rate) -> Rate {
  if role.is_source() { rate } else { 0 }
}

pub inline fn weight(role: Role, reading: Reading, chosen: Policy) -> Rate {
  match chosen.spread {
    :capacity => open_capacity(role, reading.capacity)
    :room => if role is :receiver { model.room(reading, chosen.limits) } else { 0 }
  }
}

inline fn open_capacity(role: Role, capacity: Rate) -> Rate {
  if role is :receiver { capacity } else { 0 }
}

pub spec fn Pool.has_offers(self, offers: [Rate]) -> Bool {
  offers.size == @size() and every i in 0..@size() { offers[i] == offer(@roles[i], @rates[i]) }
}

pub spec fn Pool.has_weights(self, weights: [Rate], chosen: Policy) -> Bool {
  weights.size == @size()
    and every i in 0..@size() { weights[i] == weight(@roles[i], @reading(i), chosen) }
}

pub spec fn Pool.has_open_capacities(self, weights: [Rate]) -> Bool {
  weights.size == @size()
    and every i in 0..@size() { weights[i] == open_capacity(@roles[i], @capacities[i]) }
}

pub simd fn Pool.offers(self) -> List<Rate> {
  List.filled_by(@size(), at => offer(@roles[at], @rates[at]))
}

// The weights for a spread by capacity.
pub simd fn Pool.open_capacities(self) -> List<Rate> {
  List.filled_by(@size(), at => open_capacity(@roles[at], @capacities[at]))
}

pub fn Pool.weights(self, chosen: Policy) -> List<Rate> {
  claim @has_weights(result, chosen)

  if chosen.spread is :capacity { return @open_capacities() }
  List.filled_by(@size(), at => weight(@roles[at], @reading(at), chosen))
}

pub simd fn Pool.count(self, role: Role) -> Int { @roles.count(each => each == role) }

// How many servers have traffic, though they report no capacity or no memory.
pub simd fn Pool.count_busy_without_capacity(self) -> Int {
  var found = 0
  for at, role in @roles { found += Int((role == :no_capacity) & (@rates[at] > 0)) }
  found
}
