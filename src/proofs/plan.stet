part of plan

// No server both gives and receives, so the gains and the losses are each one split's parts.
proof fn sides_add_up(
  shift: Shift,
  servers: Pool,
  offers: [Rate],
  weights: [Rate],
  chosen: Policy,
  count: Size,
) {
  require servers.has_offers(offers), servers.has_weights(weights, chosen), count <= servers.size()
  claim range_list(0, count).sum(i => max(shift.change_in(servers, i, chosen), 0))
    == shift.given.total(weights, count)
  claim range_list(0, count).sum(i => max(-shift.change_in(servers, i, chosen), 0))
    == shift.taken.total(offers, count)

  if count > 0 {
    sides_add_up(shift, servers, offers, weights, chosen, count - 1)
  }
}

pub proof fn changes_cancel(shift: Shift, servers: Pool, chosen: Policy, count: Size) {
  claim range_list(0, count).sum(i => shift.change_in(servers, i, chosen))
    == range_list(0, count).sum(i => max(shift.change_in(servers, i, chosen), 0))
      - range_list(0, count).sum(i => max(-shift.change_in(servers, i, chosen), 0))

  if count > 0 { changes_cancel(shift, servers, chosen, count - 1) }
}

proof fn amount_is_within_traffic(shift: Shift, servers: Pool, chosen: Policy) {
  require shift.is_lawful(servers, chosen)
  claim 0 <= shift.amount <= traffic_of(servers)

  sum_le(
    range_list(0, servers.size()),
    i => max(-shift.change_in(servers, i, chosen), 0),
    i => drained_rate(servers, i),
  )
}

proof fn first_limiter_decides(
  shift: Shift,
  limiters: [Limiter],
  servers: Pool,
  offers: [Rate],
  weights: [Rate],
  chosen: Policy,
) {
  require servers.has_offers(offers),
    servers.has_weights(weights, chosen),
    shift.is_lawful(servers, chosen)
  require chosen.spread is :capacity
  require search.are_limiters(
    limiters,
    servers,
    weights,
    traffic_of(servers),
    chosen.limits,
    max_limiters,
  )
  claim 0 <= shift.amount <= traffic_of(servers)
  claim if weights.sum() == 0 { shift.amount == 0 }
  claim shift.is_safe(servers, chosen)
    == (limiters.size == 0 or shift.amount <= limiters[0].threshold)

  sides_add_up(shift, servers, offers, weights, chosen, servers.size())
  shares.total_by_levels(shift.given, weights, weights.size)
  amount_is_within_traffic(shift, servers, chosen)
  prove every i in 0..servers.size() {
    search.is_past(servers, i, shift.given, chosen.limits) == shift.overloads(servers, i, chosen)
  }

  if shift.amount > 0 {
    prove search.explain(limiters, servers, weights, shift.given, chosen.limits, max_limiters)
  }
}

proof fn total_room_decides(shift: Shift, servers: Pool, rooms: [Rate], chosen: Policy) {
  require chosen.spread is :room, servers.has_weights(rooms, chosen)
  require shift.is_lawful(servers, chosen)
  claim 0 <= shift.amount <= traffic_of(servers)
  claim shift.is_safe(servers, chosen) == (shift.amount <= rooms.sum())

  offers = range_list(0, servers.size()).map(i => pool.offer(servers.roles[i], servers.rates[i]))
  sides_add_up(shift, servers, offers, rooms, chosen, servers.size())
  amount_is_within_traffic(shift, servers, chosen)
  shares.parts_pass_weights_together(shift.given, rooms, rooms.size)
  prove every i in 0..servers.size() {
    shift.overloads(servers, i, chosen) == (shift.given.exact_part(i, rooms[i]) > rooms[i])
  }
}

// A service with no server in a drained zone needs no plan.
pub proof fn nothing_to_move(servers: Pool, chosen: Policy, tried: Percent?) {
  require every role in servers.roles { not role.is_source() }
  claim Shift {}.answers(tried, servers, chosen)
  claim Shift {}.safely_moves(tried else 100, servers, chosen)

  prove traffic_of(servers) == 0
  prove every i in 0..servers.size() { Shift {}.change_in(servers, i, chosen) == 0 }
  prove every other: Shift {
    if other.is_lawful(servers, chosen) { other.amount == 0 }
  } by {
    amount_is_within_traffic(other, servers, chosen)
  }
}
