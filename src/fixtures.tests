// What most tests' snapshots and questions start from.
import ./model { Limits }
import ./policy { Policy }

pub const header = "server,service,zone,capacity_rps,rps,memory_mb,memory_used_mb,age_s\n"

// These are written out here, so that the tests notice a change to the options' defaults.
pub const default_limits = Limits {
  load: 80,
  delay_micros: 100_000,
  memory: 90,
  memory_growth: 100,
}

// Drains east, with no options.
pub const east = Policy { zones: ["east"], max_age: 60s, limits: default_limits }
