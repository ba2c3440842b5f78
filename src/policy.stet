// What a responder asked for, and the part that it gives each server.
import ./model { Limits, Reading }

pub data Policy {
  zones: List<Text>,
  max_age: Duration,
  limits: Limits,
  excluded: Set<Text> = Set(),  // the names of servers and zones that mustn't receive traffic
}

pub type Role = receiver | source | stale_source | stale | excluded | no_capacity

pub inline fn Role.is_source(self) -> Bool { self is :source | :stale_source }

// A server that reports no memory at all would otherwise never reach its memory limit.
pub inline fn is_blank(capacity: u32, memory: u32) -> Bool { (capacity == 0) | (memory == 0) }

// A failing zone is where readings are likeliest to be stale, and its traffic still has to move.
pub fn role_of(is_drained: Bool, is_stale: Bool, is_excluded: Bool, is_blank: Bool) -> Role {
  claim result.is_source() == is_drained
  claim if is_drained or is_stale or is_excluded { result is not :receiver }

  if is_drained {
    if is_stale { :stale_source } else { :source }
  } else if is_stale {
    :stale
  } else if is_excluded {
    :excluded
  } else if is_blank {
    :no_capacity
  } else {
    :receiver
  }
}

pub fn Policy.role(self, name: Str, zone: Str, age: Duration, reading: Reading) -> Role {
  is_excluded = @excluded.has(name) or @excluded.has(zone)
  role_of(
    @zones.any(each => each == zone),
    age > @max_age,
    is_excluded,
    is_blank(reading.capacity, reading.memory),
  )
}
