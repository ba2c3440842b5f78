part of part

spec fn blocks_of(owners: [u32], service: Int) -> Int { owners.count(owner => owner == service) }
spec fn blocks_below(owners: [u32], service: Int) -> Int { owners.count(owner => owner < service) }

// Where a block comes in a stable sort by service.
spec fn rank(owners: [u32], block: Size) -> Int {
  require block < owners.size

  blocks_below(owners, owners[block]) + blocks_of(owners[..block], owners[block])
}

spec fn is_listed(order: [u32], owners: [u32], block: Size) -> Bool {
  block < owners.size and order.get(rank(owners, block)) is some(listed) and listed == block
}

proof fn below_next(owners: [u32], service: Int) {
  claim blocks_below(owners, service + 1)
    == blocks_below(owners, service) + blocks_of(owners, service)

  if owners.size > 0 { below_next(owners[..owners.size - 1], service) }
}

proof fn below_later(owners: [u32], service: Int, later: Int) {
  claim if service < later {
    blocks_below(owners, later) >= blocks_below(owners, service) + blocks_of(owners, service)
  }

  if owners.size > 0 { below_later(owners[..owners.size - 1], service, later) }
}

proof fn ranks_differ(owners: [u32], first: Size, second: Size) {
  require first < second < owners.size
  claim rank(owners, first) != rank(owners, second)

  below_later(owners, owners[first], owners[second])
  below_later(owners, owners[second], owners[first])
}
