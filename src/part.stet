// The servers in one stretch of a snapshot, grouped by service as they're read.
part proofs/part

import leb128
import ./model { Megabytes, Rate, Reading }
import ./names { Names, Seed }
import ./policy { Listing, Policy, Role }

// Where to find a server's name and zone. It's `in_file` plus how far its row is from the part's
// `origin`, or else a position in the part's `labels`.
pub type Place = u32
pub const in_file: Place = 1 << 31

// A part covers no more of a file than this, and takes no more rows once its labels reach this
// size, so that a Place can hold any of them.
pub const max_label_bytes = 1 << 30

// A few servers of one service. Blocks let a part group its rows in one pass, and waste little.
pub const block_size = 8

pub data Block {
  capacities: [Rate; block_size] = [0; block_size],
  rates: [Rate; block_size] = [0; block_size],
  memories: [Megabytes; block_size] = [0; block_size],
  memories_used: [Megabytes; block_size] = [0; block_size],
  places: [Place; block_size] = [0; block_size],
  roles: [Role; block_size] = [:receiver; block_size],
}

// What a block has for one server.
pub spec data Stored { role: Role, reading: Reading, place: Place }

pub spec fn Block.server(self, lane: Size) -> Stored {
  require lane < block_size

  reading = Reading {
    capacity: @capacities[lane],
    rate: @rates[lane],
    memory: @memories[lane],
    memory_used: @memories_used[lane],
  }

  Stored { role: @roles[lane], reading, place: @places[lane] }
}

// Hashes of server names are kept in buckets, each small enough to search for repeats in the cache.
pub const bucket_count = 64

pub data Part {
  seed: Seed,
  services: Names,
  zones: Names,
  blocks: List<Block> = [],
  owners: List<u32> = [],   // each block's service
  cursors: List<u32> = [],  // for each service, the lane after its last server, counting all blocks
  origin: Size? = none,     // an offset in the file, if labels are to be left there where they can
  labels: List<u8> = [],
  hashes: List<List<u64>> = List.filled(bucket_count, List<u64>()),
  named: Set<Text> = Set(),  // the servers here that are excluded or are targets

  // `finish` sets these. Service `id` has the blocks `order[starts[id]..starts[id + 1]]`.
  order: List<u32> = [],
  starts: List<u32> = [],
}

pub fn Part.new(seed: Seed) -> Part { Part { seed, services: Names(seed), zones: Names(seed) } }

// What's in a lane, counting the lanes of all blocks.
pub spec fn in_lane(blocks: [Block], lane: u32) -> Stored? {
  (try blocks.get(lane / block_size)).server(lane % block_size)
}

// The service that a lane has been given to, if it has.
pub spec fn owner_of(owners: [u32], cursors: [u32], lane: u32) -> u32? {
  service = try owners.get(lane / block_size)
  if lane < try cursors.get(service) { service } else { none }
}

pub spec fn Part.owner(self, lane: u32) -> u32? { owner_of(@owners, @cursors, lane) }

// A cursor that's partway through a block is in one of its own service's.
spec fn are_cursors_for(cursors: [u32], owners: [u32]) -> Bool {
  every service in 0..cursors.size {
    cursors[service] <= owners.size * block_size
      and (cursors[service] % block_size == 0 or owners[cursors[service] / block_size] == service)
  }
}

pub spec fn Part.is_valid(self) -> Bool {
  @owners.size == @blocks.size and are_cursors_for(@cursors, @owners)
}

// It has every server, service and zone that `earlier` had, unchanged.
pub spec fn Part.keeps(self, earlier: Part) -> Bool {
  @seed == earlier.seed
    and earlier.services.list.is_prefix_of(@services.list)
    and earlier.zones.list.is_prefix_of(@zones.list)
    and every lane: u32 {
      if earlier.owner(lane) is not none {
        @owner(lane) == earlier.owner(lane)
          and in_lane(@blocks, lane) == in_lane(earlier.blocks, lane)
      }
    }
}

// A lane has this server's reading, and the role that its age and names call for.
pub spec fn has_listing(blocks: [Block], lane: u32, server: Listing, chosen: Policy) -> Bool {
  in_lane(blocks, lane) is some(stored)
    and stored.reading == server.reading
    and chosen.assigns(stored.role, server)
}

// Makes room for a stretch of `whole` bytes, given what's come of its first `read` bytes.
pub fn Part.reserve_like_so_far(edit self, read: Size, whole: Size) {
  rows = @hashes.sum(bucket => bucket.size) * whole / read
  blocks = rows / block_size * 5 / 4
  @blocks.reserve_exact(blocks)
  @owners.reserve(blocks)
  @labels.reserve(@labels.size * whole / read * 9 / 8)
  for edit bucket in @hashes { bucket.reserve_exact(rows / bucket_count * 9 / 8) }
}

fn Part.service_id(edit self, name: Str) -> u32 {
  id = @services.add(name)
  if id == @cursors.size { @cursors.push(0) }
  id
}

pub fn Part.note_hashes(edit self, hashes: [u64]) {
  edit buckets = @hashes[..bucket_count]
  for hash in hashes { buckets[Int(hash % bucket_count)].push(hash) }
}

// Names are copied by moves of this many bytes, whatever their size.
pub const move_size = 32

const special = ascii_set(",\"\r\n")

// Whether a name has to be quoted as a cell of CSV.
pub fn needs_quotes(name: [u8]) -> Bool {
  name.find_in(special) is not none or name.starts_with("\u{feff}")
}

// A usual label is a byte for its name's size, a byte for its zone's id, and the name, which takes
// at most two moves and needs no quotes. Any other starts with this, and has LEB128 for the
// numbers.
const unusual_mark: u8 = 0xff

pub fn Part.keep_label(edit self, name: [u8], zone: u32) -> Place {
  place = Place(@labels.size)
  if name.size <= 2 * move_size and zone <= 0xff and not needs_quotes(name) {
    @labels.extend([u8(name.size), u8(zone)])
  } else {
    @labels.push(unusual_mark)
    leb128.put(edit @labels, u64(name.size))
    leb128.put(edit @labels, zone)
  }

  @labels.extend(name)
  place
}

// Writes the usual label for a name that's at the start of `text`.
pub inline fn put_usual_label(edit out: [u8], text: [u8], size: u8, zone: u8) {
  require out.size >= 2 + 2 * move_size, text.size >= 2 * move_size

  (out[0], out[1]) = (size, zone)
  out[2..2 + move_size].copy_from(text[..move_size])
  if size > move_size {
    out[2 + move_size..2 + 2 * move_size].copy_from(text[move_size..2 * move_size])
  }
}

// Where a server's name is in `labels`, and its zone's id.
pub data Kept { start: Size, size: Size, zone: Size }

pub inline fn Part.label(self, place: Place) -> Kept {
  var at = Int(place) + 1
  if @labels[place] != unusual_mark {
    return Kept { start: at + 1, size: @labels[place], zone: @labels[at] }
  }

  size = leb128.read(@labels, edit at) else panic("a label starts with its size")
  zone = leb128.read(@labels, edit at) else panic("a label has a zone")
  Kept { start: at, size: Size(size), zone: Size(zone) }
}

pub fn Part.name(self, label: Kept) -> Str {
  @labels[label.start..label.start + label.size].utf8() else panic("only UTF-8 is read")
}

pub spec fn are_distinct(lanes: [u32]) -> Bool {
  every j in 0..lanes.size {
    every i in 0..j { lanes[i] != lanes[j] }
  }
}

// Finds a lane for a server of each of these services, counting the lanes of all blocks.
pub fn Part.take_lanes(edit self, services: [u32], edit lanes: [u32]) {
  require lanes.size == services.size
  proved require @is_valid()
  claim @is_valid() and @keeps(old self)

  // Each lane was free, and no two servers get the same one.
  claim every i in 0..lanes.size {
    (old self).owner(lanes[i]) is none and @owner(lanes[i]) == services[i]
  }

  claim are_distinct(lanes)

  // Whether a service needs a new block is hard to predict, so there's no branch on it.
  var blocks = u32(@blocks.size)
  @owners.grow_by(services.size, 0)
  edit cursors = @cursors[..]
  edit owners = @owners[..]
  for row, service in services {
    invariant old @blocks.size <= blocks <= old @blocks.size + row
      and are_cursors_for(cursors, owners[..blocks])
    invariant every lane: u32 {
      if (old self).owner(lane) is some(owner) {
        owner_of(owners[..blocks], cursors, lane) == owner
      }
    }

    invariant every i in 0..row {
      (old self).owner(lanes[i]) is none
        and owner_of(owners[..blocks], cursors, lanes[i]) == services[i]
    }

    cursor = cursors[service]
    needs_block = u32(cursor % block_size == 0)
    lanes[row] = (cursor & (needs_block -% 1)) | (blocks * block_size * needs_block)
    cursors[service] = lanes[row] + 1
    owners[blocks] = service
    blocks += needs_block
  }

  @owners.truncate(blocks)
  @blocks.grow_to(blocks, Block {})
}

pub inline fn store(edit blocks: [Block], at: u32, role: Role, reading: Reading, place: Place) {
  claim in_lane(blocks, at) == Stored { role, reading, place }
  claim every other: u32 {
    other == at or in_lane(blocks, other) == in_lane(old blocks, other)
  }

  edit block = blocks[at / block_size]
  lane = at % block_size
  block.capacities[lane] = reading.capacity
  block.rates[lane] = reading.rate
  block.memories[lane] = reading.memory
  block.memories_used[lane] = reading.memory_used
  block.places[lane] = place
  block.roles[lane] = role
}

// One row of a snapshot.
pub data Server { name: Str, service: Str, zone: Str, reading: Reading, age_ms: Int }

pub fn Part.add(edit self, server: Server, policy: Policy) {
  spec listing = Listing {
    name: server.name.bytes,
    zone: server.zone.bytes,
    age_ms: server.age_ms,
    reading: server.reading,
  }

  proved require @is_valid()
  claim @is_valid() and @keeps(old self)
  claim any id in 0..@zones.list.size { @zones.has_id(server.zone.bytes, id) }
  claim any lane: u32 {
    (old self).owner(lane) is none
      and @owner(lane) is some(owner)
      and @services.has_id(server.service.bytes, owner)
      and has_listing(@blocks, lane, listing, policy)
  }

  @note_hashes([names.hash(server.name, @seed)])
  if policy.excluded.has(server.name) or policy.targets.has(server.name) { @named.add(server.name) }
  zone = @zones.add(server.zone)
  place = @keep_label(server.name, zone)
  var lanes = [u32(0)]
  @take_lanes([@service_id(server.service)], edit lanes)
  role = policy.role(server.name, server.zone, server.age_ms, server.reading)
  store(edit @blocks, lanes[0], role, server.reading, place)
}

// Lists each service's blocks, with a counting sort.
pub fn Part.finish(edit self) {
  // Each service's stretch of `order` has just its own blocks, in the order that they were filled.
  claim @starts.size == @cursors.size + 1 and @order.size == @owners.size
  claim every id in 0..@starts.size { @starts[id] == blocks_below(@owners, id) }
  claim every block in 0..@owners.size { is_listed(@order, @owners, block) }
  claim identical(self, Part { ..old self, order: @order, starts: @starts })

  var ends = List.filled(@cursors.size + 1, u32(0))
  for owner in @owners { ends[owner] += 1 }

  for id in 1..ends.size {
    invariant every i in 0..ends.size {
      ends[i] == blocks_of(@owners, i) + if i < id { blocks_below(@owners, i) } else { 0 }
    }

    proof below_next(@owners, id - 1)
    ends[id] += ends[id - 1]
  }

  @order = List.filled(@owners.size, 0)
  for block, owner in reverse @owners {
    invariant every id in 0..ends.size {
      ends[id] == blocks_below(@owners, id) + blocks_of(@owners[..block], id)
    }

    invariant every done in block..@owners.size { is_listed(@order, @owners, done) }

    prove every done in block + 1..@owners.size { rank(@owners, done) != rank(@owners, block) } by {
      ranks_differ(@owners, block, done)
    }

    ends[owner] -= 1
    prove ends[owner] == rank(@owners, block)
    @order[ends[owner]] = u32(block)
  }

  @starts = ends
}

pub fn Part.server_count(self, service: Size) -> Size {
  full_blocks = @starts[service + 1] - @starts[service] - 1
  Int(full_blocks) * block_size + (@cursors[service] - 1) % block_size + 1
}
