part of plan

// No server both gives and receives, so the gains and the losses are each one split's parts.
proof fn sides_add_up(
  shift: Shift,
  pool: Pool,
  offers: [Rate],
  weights: [Rate],
  chosen: Policy,
  count: Size,
) {
  require pool.has_offers(offers), pool.has_weights(weights, chosen), count <= pool.size()
  claim range_list(0, count).sum(i => max(shift.change_in(pool, i, chosen), 0))
    == shift.given.total(weights, count)
  claim range_list(0, count).sum(i => max(-shift.change_in(pool, i, chosen), 0))
    == shift.taken.total(offers, count)

  if count > 0 {
    sides_add_up(shift, pool, offers, weights, chosen, count - 1)
  }
}

pub proof fn changes_cancel(shift: Shift, pool: Pool, chosen: Policy, count: Size) {
  claim range_list(0, count).sum(i => shift.change_in(pool, i, chosen))
    == range_list(0, count).sum(i => max(shift.change_in(pool, i, chosen), 0))
      - range_list(0, count).sum(i => max(-shift.change_in(pool, i, chosen), 0))

  if count > 0 { changes_cancel(shift, pool, chosen, count - 1) }
}

proof fn amount_is_within_traffic(shift: Shift, pool: Pool, chosen: Policy) {
  require shift.is_lawful(pool, chosen)
  claim 0 <= shift.amount <= traffic_of(pool)

  sum_le(
    range_list(0, pool.size()),
    i => max(-shift.change_in(pool, i, chosen), 0),
    i => drained_rate(pool, i),
  )
}

proof fn first_limiter_decides(
  shift: Shift,
  limiters: [Limiter],
  pool: Pool,
  offers: [Rate],
  weights: [Rate],
  chosen: Policy,
) {
  require pool.has_offers(offers), pool.has_weights(weights, chosen), shift.is_lawful(pool, chosen)
  require chosen.spread is :capacity
  require search.are_limiters(
    limiters,
    pool,
    weights,
    traffic_of(pool),
    chosen.limits,
    max_limiters,
  )
  claim 0 <= shift.amount <= traffic_of(pool)
  claim if weights.sum() == 0 { shift.amount == 0 }
  claim shift.is_safe(pool, chosen) == (limiters.size == 0 or shift.amount <= limiters[0].threshold)

  sides_add_up(shift, pool, offers, weights, chosen, pool.size())
  shares.total_by_levels(shift.given, weights, weights.size)
  amount_is_within_traffic(shift, pool, chosen)
  prove every i in 0..pool.size() {
    search.is_past(pool, i, shift.given, chosen.limits) == shift.overloads(pool, i, chosen)
  }

  if shift.amount > 0 {
    prove search.explain(limiters, pool, weights, shift.given, chosen.limits, max_limiters)
  }
}

proof fn total_room_decides(shift: Shift, pool: Pool, rooms: [Rate], chosen: Policy) {
  require chosen.spread is :room, pool.has_weights(rooms, chosen)
  require shift.is_lawful(pool, chosen)
  claim 0 <= shift.amount <= traffic_of(pool)
  claim shift.is_safe(pool, chosen) == (shift.amount <= rooms.sum())

  offers = range_list(0, pool.size()).map(i => offer(pool.roles[i], pool.rates[i]))
  sides_add_up(shift, pool, offers, rooms, chosen, pool.size())
  amount_is_within_traffic(shift, pool, chosen)
  shares.parts_pass_weights_together(shift.given, rooms, rooms.size)
  prove every i in 0..pool.size() {
    shift.overloads(pool, i, chosen) == (shift.given.exact_part(i, rooms[i]) > rooms[i])
  }
}

// A service with no server in a drained zone needs no plan.
pub proof fn nothing_to_move(pool: Pool, chosen: Policy, tried: Percent?) {
  require every role in pool.roles { not role.is_source() }
  claim Shift {}.answers(tried, pool, chosen)
  claim Shift {}.safely_moves(tried else 100, pool, chosen)

  prove traffic_of(pool) == 0
  prove every i in 0..pool.size() { Shift {}.change_in(pool, i, chosen) == 0 }
  prove every other: Shift {
    if other.is_lawful(pool, chosen) { other.amount == 0 }
  } by {
    amount_is_within_traffic(other, pool, chosen)
  }
}
