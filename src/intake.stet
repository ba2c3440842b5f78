// Reads the snapshot for a question, and refuses a question whose names don't fit it.
import cores
import io
import ./complaint { Refusal }
import ./fleet { Fleet }
import ./likeness
import ./load
import ./policy { Policy }
import ./snapshot
import ./source { Source }

fn read_snapshot(from: Source, policy: Policy, keeps_labels: Bool) -> Fleet {
  seed = Random.bytes(8).load_le64(0)
  load.read(from, policy, load.Settings {
    seed,
    max_parts: cores.count(),
    keeps_labels,
  }) catch failure {
    match failure {
      load.CutOff(_) => fail Refusal {
        message: "the snapshot may be cut off: its last line needs a line break",
      }
      load.NotUtf8(_) => fail Refusal { message: "the snapshot isn't UTF-8" }
      snapshot.Invalid(e) => fail Refusal { message: "line {e.line}: {e.reason}" }
      io.Error(e) => fail e
    }
  }
}

// Picks which of several unknown exclusions to complain of. Any would do, but the complaint is kept
// as it has always been. Starting from the exclusions in the order given, each known one is
// replaced by the list's last as its server or zone comes up, service by service. The pick is then
// the list's first, so it's the first that was given if that one is unknown.
//
// That takes every server's name and zone, which a plain report doesn't keep. So this reads the
// snapshot again, and only a run that's about to be refused pays for that.
fn pick_unknown_exclusion(from: Source, policy: Policy) -> Text {
  servers = read_snapshot(from, policy, keeps_labels: true)
  var unseen = copy policy.excluded
  for service in servers.services {
    for at in 0..service.size {
      label = servers.label(from, service, at)
      _ = unseen.swap_remove(label.name)
      _ = unseen.swap_remove(label.zone)
    }
  }

  // If every exclusion has turned up, this read saw other rows than the first did.
  unseen.keys().first() else fail from.changed()
}

fn unknown_among(names: Set<Text>, servers: Fleet) -> List<Text> {
  names.keys().filter(name => not servers.has_zone(name) and not servers.has_named(name))
}

// A misspelled zone has no traffic, so it would look safe to drain. A misspelled exclusion would
// let its server receive traffic, and a misspelled target would leave its share to the others.
fn check_names(servers: Fleet, from: Source, policy: Policy) {
  claim if succeeds {
    every zone in policy.zones { servers.lists_zone(zone.bytes) }
  }

  for zone in policy.zones {
    if not servers.has_zone(zone) {
      fail Refusal { message: "the snapshot has no zone called {zone}" }
    }
  }

  name = match unknown_among(policy.excluded, servers) {
    [] => unknown_among(policy.targets, servers).min() else return
    [only] => only
    else => pick_unknown_exclusion(from, policy)
  }

  fail Refusal { message: "the snapshot has no server or zone called {name}" }
}

// Traffic that left a failing data center could go back to it under another spelling.
fn check_spellings(servers: Fleet, policy: Policy) {
  pair = likeness.find(servers, policy) else return
  (open, closed) = (likeness.shown(pair.open), likeness.shown(pair.closed))
  fail Refusal {
    message: "the zones \"{open}\" and \"{closed}\" look alike: "
      + "drain or exclude \"{open}\" too, or correct the snapshot",
  }
}

// `keeps_labels` keeps each server's name and zone in memory, as the forecast and the routes need.
pub fn read(from: Source, policy: Policy, keeps_labels: Bool) -> Fleet {
  servers = read_snapshot(from, policy, keeps_labels)
  check_names(servers, from, policy)
  check_spellings(servers, policy)
  servers
}
