part of search

proof fn crossing_is_exact(reading: Reading, level: Level, limits: Limits) {
  claim is_within(reading, share(reading.capacity, level), limits)
    == (level < crossing_level(reading, limits))

  model.margin_is_exact(reading, share(reading.capacity, level), limits)
}

// Dealing passes through `early`, which is in the first round, on its way to `late`.
spec fn precedes(early: Split, late: Split) -> Bool {
  early.rounds == 0
    and (late.rounds > 0
      or early.level < late.level
      or (early.level == late.level and early.cut <= late.cut))
}

proof fn parts_grow(early: Split, late: Split, at: Size, weight: Rate) {
  require precedes(early, late)
  claim early.exact_part(at, weight) <= late.exact_part(at, weight)
}

proof fn totals_grow(early: Split, late: Split, weights: [Rate], at: Size) {
  require precedes(early, late), at < weights.size
  claim early.total(weights, weights.size) <= late.total(weights, weights.size)
  claim if early.exact_part(at, weights[at]) < late.exact_part(at, weights[at]) {
    early.total(weights, weights.size) < late.total(weights, weights.size)
  }

  prove every i in 0..weights.size {
    early.exact_part(i, weights[i]) <= late.exact_part(i, weights[i])
  }
}

// A server is within its limits until its turn at its crossing level, and past them from then on.
proof fn turn_is_limit(reading: Reading, at: Size, given: Split, weights: [Rate], limits: Limits) {
  spec level = crossing_level(reading, limits)
  spec amount = given.total(weights, weights.size)

  require at < weights.size, weights[at] == reading.capacity, amount > 0

  claim is_within(reading, given.exact_part(at, reading.capacity), limits)
    == (amount <= total_before(weights, at, level))

  model.margin_is_exact(reading, given.exact_part(at, reading.capacity), limits)
  if level > 0 {
    turn = turn_of(at, level)
    prove turn.exact_part(at, reading.capacity) <= model.margin(reading, limits)

    // Of two splits, the earlier gives no more to this server, or in all.
    if precedes(given, turn) {
      parts_grow(given, turn, at, reading.capacity)
      totals_grow(given, turn, weights, at)
    } else {
      totals_grow(turn, given, weights, at)
    }
  }
}

proof fn turns_are_in_order(weights: [Rate], early: Crossing, late: Crossing) {
  require early.1 < weights.size, not is_before(late, early)
  claim 0 <= total_before(weights, early.1, early.0) <= total_before(weights, late.1, late.0)
}

// A server that's safe at `top` doesn't cross until more than `amount` has been dealt.
proof fn late_turn(weights: [Rate], at: Size, level: Level, top: Level, amount: Int) {
  require at < weights.size, top < level, top * weights.sum() > (amount + weights.size) * full
  claim total_before(weights, at, level) >= amount

  shares.total_is_near_exact(weights, top)
  shares.total_by_levels(Split { level: top }, weights, weights.size)
  totals_grow(Split { level: top }, turn_of(at, level), weights, at)
}

proof fn crossings_are_limiters(
  first: [Crossing],
  found: [Limiter],
  pool: Pool,
  weights: [Rate],
  amount: Int,
  top: Level,
  limits: Limits,
  count: Size,
) {
  require pool.has_open_capacities(weights), are_first(first, pool, top, limits, count, pool.size())
  require top == full or top * weights.sum() > (amount + weights.size) * full
  require found.size == first.size
  require every i in 0..found.size {
    found[i].at == first[i].1
      and found[i].threshold == total_before(weights, first[i].1, first[i].0)
  }

  claim are_in_order(found)
  claim every given: Split {
    if 0 < given.total(weights, weights.size) <= amount {
      explain(found, pool, weights, given, limits, count)
    }
  } by {
    total = given.total(weights, weights.size)
    prove every i in 0..found.size {
      is_past(pool, found[i].at, given, limits) == (total > found[i].threshold)
    } by {
      turn_is_limit(pool.reading(found[i].at), found[i].at, given, weights, limits)
    }

    prove every at in 0..pool.size() {
      if is_past(pool, at, given, limits) {
        (any each in found { each.at == at })
          or (found.size == count and every each in found { total > each.threshold })
      }
    } by {
      level = crossing_level(pool.reading(at), limits)
      turn_is_limit(pool.reading(at), at, given, weights, limits)
      if level > top { late_turn(weights, at, level, top, amount) }
      prove is_ranked(first, (level, at), count)
      prove every i in 0..first.size {
        if is_before(first[i], (level, at)) { total > found[i].threshold }
      } by {
        turns_are_in_order(weights, first[i], (level, at))
      }
    }
  }

  prove every j in 0..found.size {
    every i in 0..j { found[i].threshold <= found[j].threshold }
  } by {
    turns_are_in_order(weights, first[i], first[j])
  }
}

// The split just before it's this server's turn to rise to `level`.
spec fn turn_of(at: Size, level: Level) -> Split {
  require level > 0

  Split { level: level - 1, cut: at }
}

spec fn total_before(weights: [Rate], at: Size, level: Level) -> Int {
  if level == 0 { 0 } else { turn_of(at, level).total(weights, weights.size) }
}

spec fn is_before(a: Crossing, b: Crossing) -> Bool { a.0 < b.0 or (a.0 == b.0 and a.1 < b.1) }

// Whether the server at `at` is a receiver that's past a limit at `top`.
spec fn crosses_by(pool: Pool, at: Size, top: Level, limits: Limits) -> Bool {
  at < pool.size()
    and pool.roles[at] is :receiver
    and crossing_level(pool.reading(at), limits) <= top
}

// `found` has the first `count` crossings among the servers before `end`, in order.
spec fn are_first(
  found: [Crossing],
  pool: Pool,
  top: Level,
  limits: Limits,
  count: Size,
  end: Int,
) -> Bool {
  found.size <= count
    and (every each in found {
      each.1 < end
        and crosses_by(pool, each.1, top, limits)
        and each.0 == crossing_level(pool.reading(each.1), limits)
    })
    and (every j in 0..found.size {
      every i in 0..j { is_before(found[i], found[j]) }
    })
    and every at in 0..min(end, pool.size()) {
      if crosses_by(pool, at, top, limits) {
        is_ranked(found, (crossing_level(pool.reading(at), limits), at), count)
      }
    }
}

// A crossing is in the list, or else the list is full of earlier ones.
spec fn is_ranked(found: [Crossing], crossing: Crossing, count: Size) -> Bool {
  found.has(crossing) or (found.size == count and every each in found { is_before(each, crossing) })
}
