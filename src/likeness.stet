// Finds zones whose names look alike, which may be one data center under two spellings.
import parallel
import unicode
import ./fleet { Fleet }
import ./policy { Policy }

// Names look alike if they have the same key. Invisible characters go first, since one could hide a
// space at the end, or come between a letter and its accent.
fn key(name: Str) -> Text {
  if name.is_ascii() { return unicode.trim(name).lower_ascii() }
  var visible = ""
  for char in name.chars {
    if not unicode.is_default_ignorable(char) { visible.push_char(char) }
  }

  unicode.name_key(visible)
}

spec fn is_closed(zone: Str, chosen: Policy) -> Bool {
  chosen.drains(zone.bytes) or chosen.excludes(zone.bytes)
}

// This zone is drained or excluded, or it looks like none of the snapshot's zones that are.
spec fn is_clear(zone: Str, servers: Fleet, chosen: Policy) -> Bool {
  is_closed(zone, chosen) or every each in servers.parts {
    every other in each.zones.list { not is_closed(other, chosen) or key(other) != key(zone) }
  }
}

pub spec fn are_zones_clear(servers: Fleet, chosen: Policy) -> Bool {
  every each in servers.parts {
    every zone in each.zones.list { is_clear(zone, servers, chosen) }
  }
}

// `open` is neither drained nor excluded, and looks like `closed`, which is.
pub data Pair { open: Text, closed: Text }

// The snapshot's zones that are drained or excluded, in its order, with a zone for each part that
// has it. An excluded name that's only a server's isn't among them.
fn closed_zones(servers: Fleet, chosen: Policy) -> List<Text> {
  claim every zone in result {
    is_closed(zone, chosen) and any each in servers.parts { each.zones.list.has(zone) }
  }

  claim every each in servers.parts {
    every zone in each.zones.list { not is_closed(zone, chosen) or result.has(zone) }
  }

  servers.parts.flat_map(each => parallel.filter(each.zones.list, zone => chosen.closes(zone)))
}

// Of several zones, this gives those that are first in the snapshot.
pub fn find(servers: Fleet, chosen: Policy) -> Pair? {
  claim (result is none) == are_zones_clear(servers, chosen)

  closed = closed_zones(servers, chosen)
  closed_keys = closed.map(zone => key(zone))
  keys = Set.of(closed_keys)
  for each in servers.parts {
    zones = each.zones.list[..]
    if parallel.find_where(zones, zone => keys.has(key(zone)) and not chosen.closes(zone))
        is some(at) {
      twin = closed_keys.find(key(zones[at])) else panic("its key is in the set")
      return Pair { open: zones[at], closed: closed[twin] }
    }
  }

  none
}

// Writes each invisible character as its number, such as U+200B.
pub fn shown(name: Str) -> Text {
  var out = ""
  for char in name.chars {
    if unicode.is_default_ignorable(char) {
      out.add("U+{Int(char).hex(4).upper_ascii()}")
    } else {
      out.push_char(char)
    }
  }

  out
}
