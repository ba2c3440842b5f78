// Finds zones whose names look alike, which may be one data center under two spellings.
import unicode
import ./fleet { Fleet }
import ./policy { Policy }

// Names look alike if they have the same key. Invisible characters go first, since one could hide a
// space at the end, or come between a letter and its accent.
fn key(name: Str) -> Text {
  var visible = ""
  for char in name.chars {
    if not unicode.is_default_ignorable(char) { visible.push_char(char) }
  }

  unicode.name_key(visible)
}

spec fn is_closed(zone: Str, chosen: Policy) -> Bool {
  chosen.drains(zone.bytes) or chosen.excludes(zone.bytes)
}

// This zone is drained or excluded, or it looks like none of the snapshot's zones that are.
spec fn is_clear(zone: Str, servers: Fleet, chosen: Policy) -> Bool {
  is_closed(zone, chosen) or every each in servers.parts {
    every other in each.zones.list { not is_closed(other, chosen) or key(other) != key(zone) }
  }
}

pub spec fn are_zones_clear(servers: Fleet, chosen: Policy) -> Bool {
  every each in servers.parts {
    every zone in each.zones.list { is_clear(zone, servers, chosen) }
  }
}
