// A whole snapshot: its parts, and where each service's servers are among them.
part proofs/fleet

import parallel
import ./model { Megabytes, Rate }
import ./names { Names }
import ./part { Block, Part, Place, Stored, block_size }
import ./policy { Role }
import ./pool { Pool }
import ./snapshot { Header }
import ./source { Source }

// `count` servers in a row of one service, in the blocks that a part's `order` lists from `first`.
pub data Run { part: Size, first: Size, count: Size }

// Its servers are in the snapshot's order.
pub data Service { name: Text, size: Size = 0, runs: List<Run> = [] }

// The services are in order of name. There's a `header` if any label was left in the file.
pub data Fleet { parts: List<Part>, services: List<Service>, header: Header? = none }

fn services_of(parts: [Part]) -> List<Service> {
  var ids = Names(parts[0].seed), services = List<Service>()
  for at, each in parts {
    for local_id, name in each.services.list {
      id = ids.add(name)
      if id == services.size { services.push(Service { name }) }
      count = each.server_count(local_id)
      services[id].runs.push(Run { part: at, first: each.starts[local_id], count })
      services[id].size += count
    }
  }

  services.sort_by(service => service.name[..])
  services
}

fn has_repeated_hash(parts: [Part], bucket: Size) -> Bool {
  var hashes = List<u64>()
  hashes.reserve(parts.sum(each => each.hashes[bucket].size))
  for each in parts { hashes.extend(each.hashes[bucket]) }

  // A slot holds one more than a position in `hashes`, or zero if it's free.
  var slots = List.filled(4 << hashes.size.bit_width(), u32(0))
  mask = slots.size - 1
  for position, hash in hashes {
    var at = Int(hash >> 16) & mask
    while slots[at] != 0 {
      if hashes[slots[at] - 1] == hash { return true }
      at = (at + 1) & mask
    }

    slots[at] = u32(position + 1)
  }

  false
}

// Joins finished parts, and also says whether a server may be listed twice.
pub fn join(take parts: List<Part>) -> (Fleet, Bool) {
  require parts.size > 0

  (services, repeats) = parallel.both_complete(
    () => services_of(parts),
    () => parallel.filled_by(part.bucket_count, bucket => has_repeated_hash(parts, bucket)),
  )

  for edit each in parts { each.hashes = [] }
  (Fleet { parts, services }, repeats.has(true))
}

pub spec fn Fleet.lists_zone(self, name: [u8]) -> Bool {
  any each in @parts {
    any zone in each.zones.list { zone.bytes == name }
  }
}

pub fn Fleet.has_zone(self, name: Str) -> Bool {
  claim if result { @lists_zone(name.bytes) }

  @parts.any(each => each.zones.find(name) is not none)
}

// Whether there's a server with this name, which has to be one that's excluded or a target.
pub fn Fleet.has_named(self, name: Str) -> Bool { @parts.any(each => each.named.has(name)) }

// Blocks are in the order that they were filled, so each is a cache miss, unless it's asked for
// this many blocks ahead.
const lead = 6

pub fn Fleet.prefetch(self, run: Run) {
  home = @parts[run.part]
  for block in home.order[run.first..run.first + min(run.count.ceil_div(block_size), lead)] {
    home.blocks.prefetch(block)
  }
}

// Calls `visit` with each of a run's blocks, after its number and before how many servers it has.
pub inline fn Fleet.each_block(self, run: Run, visit: fn(Int, Block, Size)) {
  home = @parts[run.part]
  order = home.order[run.first..run.first + run.count.ceil_div(block_size)]
  for at, block in order {
    if order.get(at + lead) is some(later) { home.blocks.prefetch(later) }
    visit(at, home.blocks[block], min(run.count - at * block_size, block_size))
  }
}

pub spec fn size_of(runs: [Run]) -> Int { runs.sum(run => run.count) }

pub spec fn Fleet.server_in(self, run: Run, at: Int) -> Stored? {
  home = try @parts.get(run.part)
  block = try home.blocks.get(try home.order.get(run.first + at / block_size))
  if at < 0 { none } else { block.server(at % block_size) }
}

// The server at `at`, counting through all of these runs.
pub spec fn Fleet.server(self, runs: [Run], at: Int) -> Stored? {
  last = try runs.last()
  earlier = runs[..runs.size - 1]
  if at < size_of(earlier) { @server(earlier, at) } else { @server_in(last, at - size_of(earlier)) }
}

pub simd fn Fleet.pool(self, runs: [Run]) -> Pool {
  claim result.size() == size_of(runs)
  claim every k in 0..result.size() {
    @server(runs, k) is some(server)
      and result.roles[k] == server.role
      and result.reading(k) == server.reading
  }

  // Whole blocks are copied, and the next run overwrites the lanes that weren't in use.
  if runs.first() is some(first) { @prefetch(first) }
  room = runs.sum(run => run.count) + block_size
  var roles = List.filled(room, Role.receiver)
  var capacities = List.filled(room, Rate(0)), rates = List.filled(room, Rate(0))
  var memories = List.filled(room, Megabytes(0)), memories_used = List.filled(room, Megabytes(0))
  var at: Size = 0
  for i, run in runs {
    invariant at == size_of(runs[..i])

    if runs.get(i + 1) is some(next) { @prefetch(next) }
    proof run_is_in_place(self, runs, i)
    @each_block(run, (number, block, count) => {
      invariant at == size_of(runs[..i]) + min(number * block_size, run.count)

      roles[at..at + block_size].copy_from(block.roles)
      capacities[at..at + block_size].copy_from(block.capacities)
      rates[at..at + block_size].copy_from(block.rates)
      memories[at..at + block_size].copy_from(block.memories)
      memories_used[at..at + block_size].copy_from(block.memories_used)
      at += count
    })
  }

  roles.truncate(at)
  capacities.truncate(at)
  rates.truncate(at)
  memories.truncate(at)
  memories_used.truncate(at)
  Pool { roles, capacities, rates, memories, memories_used }
}

// The same as `pool`, for claims. To a proof, it's none if `pool` wouldn't return.
pub fn Fleet.known_pool(self, runs: [Run]) -> Pool? { @pool(runs) }

pub simd fn Fleet.places(self, runs: [Run]) -> List<Place> {
  claim result.size == size_of(runs)
  claim every k in 0..result.size { @server(runs, k)?.place == result[k] }

  var places = List.filled(runs.sum(run => run.count) + block_size, Place(0)), at: Size = 0
  for i, run in runs {
    invariant at == size_of(runs[..i])

    proof run_is_in_place(self, runs, i)
    @each_block(run, (number, block, count) => {
      invariant at == size_of(runs[..i]) + min(number * block_size, run.count)

      places[at..at + block_size].copy_from(block.places)
      at += count
    })
  }

  places.truncate(at)
  places
}

// Each part numbers its zones its own way, so one zone can have several of these.
pub data ZoneId { part: u32, id: u32 }

pub inline fn Fleet.zone_name(self, zone: ZoneId) -> Str { @parts[zone.part].zones.list[zone.id] }

pub spec fn Fleet.is_zone(self, zone: ZoneId, name: Str) -> Bool {
  @parts.get(zone.part) is some(home) and home.zones.list.get(zone.id) is some(own) and own == name
}

// Each server's zone, if labels were kept.
pub fn Fleet.zones(self, runs: [Run]) -> List<ZoneId> {
  places = @places(runs)
  var zones = List.filled(places.size, ZoneId { part: 0, id: 0 }), first: Size = 0
  for run in runs {
    home = @parts[run.part]
    for at in first..first + run.count {
      zones[at] = ZoneId { part: u32(run.part), id: u32(home.label(places[at]).zone) }
    }

    first += run.count
  }

  zones
}

pub data Label { name: Text, zone: Text }

// Only a row with no quotes is left in the file.
fn label_in_file(from: Source, header: Header, at: Size) -> Label {
  line = from.line_at(at)
  var label = Label { name: "", zone: "" }, column = 0
  for cell in (line.strip_suffix("\r") else line).split(',') {
    if column == header.position(:server) { label.name = cell.utf8_lossy() }
    if column == header.position(:zone) { label.zone = cell.utf8_lossy() }
    column += 1
  }

  if column != header.width { fail from.changed() }
  label
}

// The name and zone of the service's server at `at`.
pub fn Fleet.label(self, from: Source, service: Service, at: Size) -> Label {
  var left = at
  for run in service.runs {
    if left >= run.count {
      left -= run.count
      continue
    }

    home = @parts[run.part]
    block = home.blocks[home.order[run.first + left / block_size]]
    place = block.places[left % block_size]
    if place >= part.in_file and home.origin is some(origin) and @header is some(header) {
      return label_in_file(from, header, origin + (place - part.in_file))
    }

    kept = home.label(place)
    return Label { name: home.name(kept), zone: home.zones.list[kept.zone] }
  }

  panic("the service has that many servers")
}
