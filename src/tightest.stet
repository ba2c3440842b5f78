// Finds the servers that have the least room for their size.
import ./model { Limits, Rate }
import ./pool { Pool }
import ./search { Limiter }
import ./trial { flags_after }

// Whether the server at `a` has less room than the one at `b`, as exact fractions of capacity.
inline fn has_less_room(pool: Pool, rooms: [Rate], a: Size, b: Size) -> Bool {
  Int(rooms[a]) * pool.capacities[b] < Int(rooms[b]) * pool.capacities[a]
}

// The `count` receivers or full servers with the least room, in that order and then the pool's.
pub fn find(pool: Pool, rooms: [Rate], limits: Limits, count: Size) -> List<Limiter> {
  require rooms.size == pool.size()

  var found = List<Size>()
  for at, role in pool.roles {
    if role is not :receiver | :full { continue }
    if found.size == count and found.last() is some(last) {
      if not has_less_room(pool, rooms, at, last) { continue }
    }

    found.insert(found.find_where(each => has_less_room(pool, rooms, at, each)) else found.size, at)
    found.truncate(count)
  }

  found.map(at => {
    now = flags_after(pool.reading(at), 0, limits)
    flags = if now != 0 { now } else { flags_after(pool.reading(at), rooms[at] + 1, limits) }
    Limiter { at, threshold: rooms[at], verdict: trial.verdict_of(flags) }
  })
}
