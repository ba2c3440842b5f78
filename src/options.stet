// The command line. The comments on `Options` are the text of --help.
import cli
import ./model { Limits, Percent }
import ./policy { Policy, Spread }

pub type Zones = List<Text> where it.size > 0
pub type Span = Duration where it >= 0s, "can't be negative"

// Finds how much of each service's traffic can safely leave the given zones. Exits with 0 if all of
// it can, 1 if it can't, and 2 if there's no answer.
pub data Options {
  snapshot: cli.FileOrDash,
  zones: Zones,
  forecast: cli.File?,  // write each server's predicted load, delay and memory here, as CSV
  routes: cli.FileOrDash?,  // write each service's change in each zone here, as CSV
  tried: Percent?,  // predict moving this much of the traffic, even if it isn't safe
  spread: Spread = :capacity,  // share the traffic out in proportion to this
  to: List<Text>,  // send the traffic only to this server or zone
  exclude: List<Text>,  // send nothing to this server or zone
  max_load: Percent = 80,  // the limit on a server's rate, as a percentage of its capacity
  max_delay: Span = 100ms,  // the limit on a request's mean time, waiting and being served
  max_memory: Percent = 90,  // the limit on a server's memory in use
  memory_growth: Percent = 100,  // how much of its memory a server takes from idle to full load
  max_age: Span = 60s,  // a reading that's older than this is stale
}

pub Options is cli.Cli {
  snapshot as "SNAPSHOT",
  zones as "ZONE",
  forecast as "--forecast FILE",
  routes as "--routes FILE",
  tried as "--try PERCENT",
  spread as "--spread",
  to as "--to NAME",
  exclude as "--exclude NAME",
  max_load as "--max-load PERCENT",
  max_memory as "--max-memory PERCENT",
  memory_growth as "--memory-growth PERCENT"
}

pub fn Options.policy(self) -> Policy {
  Policy {
    zones: @zones,
    max_age: @max_age,
    excluded: Set.of(@exclude),
    targets: Set.of(@to),
    spread: @spread,
    limits: Limits {
      load: @max_load,
      delay_micros: @max_delay.micros(),
      memory: @max_memory,
      memory_growth: @memory_growth,
    },
  }
}

pub fn Options.prints_routes(self) -> Bool { @routes is some(out) and out.path() is none }
