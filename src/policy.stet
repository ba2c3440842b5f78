// What a responder asked for, and the part that it gives each server.
import ./model { Limits, Reading }

// What receivers gain in proportion to.
pub type Spread = capacity | room

pub data Policy {
  zones: List<Text>,
  max_age: Duration,
  limits: Limits,
  excluded: Set<Text> = Set(),  // the names of servers and zones that mustn't receive traffic
  targets: Set<Text> = Set(),   // if there are any, the only servers and zones that may
  spread: Spread = :capacity,
}

// A `full` server would be a receiver, but the spread is by room and it has none.
pub type Role = receiver | source | stale_source | stale | excluded | no_capacity | full

pub inline fn Role.is_source(self) -> Bool { self is :source | :stale_source }

// A server that reports no memory at all would otherwise never reach its memory limit.
pub inline fn is_blank(capacity: u32, memory: u32) -> Bool { (capacity == 0) | (memory == 0) }

// A failing zone is where readings are likeliest to be stale, and its traffic still has to move.
pub fn role_of(
  is_drained: Bool,
  is_stale: Bool,
  is_excluded: Bool,
  is_blank: Bool,
  is_full: Bool,
) -> Role {
  claim result.is_source() == is_drained
  claim if is_drained or is_stale or is_excluded or is_full { result is not :receiver }

  if is_drained {
    if is_stale { :stale_source } else { :source }
  } else if is_stale {
    :stale
  } else if is_excluded {
    :excluded
  } else if is_blank {
    :no_capacity
  } else if is_full {
    :full
  } else {
    :receiver
  }
}

// What a snapshot's row says of a server.
pub spec data Listing { name: [u8], zone: [u8], age_ms: Int, reading: Reading }

pub spec fn Policy.drains(self, zone: [u8]) -> Bool {
  any each in @zones { each.bytes == zone }
}

pub spec fn Policy.excludes(self, name: [u8]) -> Bool {
  any each in @excluded { each.bytes == name }
}

pub spec fn Policy.is_target(self, name: [u8]) -> Bool {
  any each in @targets { each.bytes == name }
}

pub spec fn Policy.is_stale(self, age_ms: Int) -> Bool { age_ms * 1000 > @max_age.micros() }

pub spec fn Policy.may_receive(self, server: Listing) -> Bool {
  not @is_stale(server.age_ms)
    and not @drains(server.zone)
    and not @excludes(server.name)
    and not @excludes(server.zone)
    and (@targets.is_empty() or @is_target(server.name) or @is_target(server.zone))
    and server.reading.capacity > 0
    and server.reading.memory > 0
}

pub spec fn Policy.is_full(self, reading: Reading) -> Bool {
  @spread is :room and not model.is_within(reading, 1, @limits)
}

// Whether this is the role that a server's age, names and reading call for.
pub spec fn Policy.assigns(self, role: Role, server: Listing) -> Bool {
  (role is :source | :stale_source) == @drains(server.zone)
    and (role is :receiver) == (@may_receive(server) and not @is_full(server.reading))
    and (role is :full) == (@may_receive(server) and @is_full(server.reading))
    and (role is :stale | :stale_source) == @is_stale(server.age_ms)
}

// The age isn't a Duration, which would cut it down to the largest `max_age`.
pub fn Policy.role(self, name: Str, zone: Str, age_ms: Int, reading: Reading) -> Role {
  claim @assigns(result, Listing { name: name.bytes, zone: zone.bytes, age_ms, reading })

  is_wanted = @targets.is_empty() or @targets.has(name) or @targets.has(zone)
  is_excluded = @excluded.has(name) or @excluded.has(zone) or not is_wanted
  role_of(
    @zones.any(each => each == zone),
    age_ms > @max_age.ms(),
    is_excluded,
    is_blank(reading.capacity, reading.memory),
    @spread is :room and model.room(reading, @limits) == 0,
  )
}

// Whether a zone is closed to traffic, by being drained or excluded.
pub fn Policy.closes(self, zone: Str) -> Bool {
  claim result == (@drains(zone.bytes) or @excludes(zone.bytes))

  @zones.any(each => each == zone) or @excluded.has(zone)
}
