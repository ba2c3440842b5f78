// Adds batches of a snapshot's lines to a Part, a column at a time. It has to give the same servers
// as `snapshot.add_rows`, and leaves that to read what it can't and to word every complaint.
part proofs/scanner

import masks
import cpu/simd
import cpu/simd512
import ./cells { Cells, Numbers, lanes, max_rows }
import ./model { Rate, Reading }
import ./names { Names }
import ./part { Part }
import ./policy { Listing, Policy, Role }
import ./snapshot { Column, Header }
import ./trial

// The whole snapshot has to be read in order, because it may be invalid, has a line that's longer
// than a batch, or doesn't begin with its header.
pub data NeedsPlainReader {}

// The facts that decide a server's role, as bits, so that it takes a lookup and no branch.
type Facts = u8
const drained: Facts = 1
const stale: Facts = 2
const excluded: Facts = 4
const blank: Facts = 8
const full: Facts = 16
const wanted: Facts = 32  // It or its zone is a target, or there are no targets.

fn role_for(facts: Int) -> Role {
  policy.role_of(
    is_drained: (facts & drained) != 0,
    is_stale: (facts & stale) != 0,
    is_excluded: (facts & excluded) != 0 or (facts & wanted) == 0,
    is_blank: (facts & blank) != 0,
    is_full: (facts & full) != 0,
  )
}

const roles: List<Role> = List.filled_by(64, role_for)

type Ids = [u32; max_rows + 32]

// A quick test of whether the question may name a server, by the top bits of its name's hash.
const filter_bits = 12
const filter_size = 1 << filter_bits
type NameFilter = [Bool; filter_size]

inline fn filter_slot(hash: u64) -> Int { Int(hash >> (64 - filter_bits)) }

pub type Scanner {
  pub cells: Cells = Cells {},
  capacities: Numbers = [0; max_rows + lanes],
  rates: Numbers = [0; max_rows + lanes],
  memories: Numbers = [0; max_rows + lanes],
  memories_used: Numbers = [0; max_rows + lanes],
  ages: Numbers = [0; max_rows + lanes],
  hashes: Numbers = [0; max_rows + lanes],
  probes: names.Probes = names.Probes {},
  services: Ids = [0; max_rows + 32],
  zones: Ids = [0; max_rows + 32],
  lanes: Ids = [0; max_rows + 32],
  places: Ids = [0; max_rows + 32],
  facts: [Facts; max_rows] = [0; max_rows],
  may_be_named: NameFilter = [false; filter_size],
}

// The scanner's shortcuts are right for this policy and this part.
pub spec fn Scanner.is_ready(self, chosen: Policy, zone_facts: [u8], into: Part) -> Bool {
  into.is_valid()
    and are_facts_of(zone_facts, into.zones.list, chosen)
    and @suspects_all(chosen, into.seed)
}

pub spec fn Scanner.suspects_all(self, chosen: Policy, seed: names.Seed) -> Bool {
  (every name in chosen.excluded { is_suspect(name.bytes, @may_be_named, seed) })
    and every name in chosen.targets { is_suspect(name.bytes, @may_be_named, seed) }
}

pub fn for_header(header: Header, chosen: Policy, seed: names.Seed) -> Box<Scanner> {
  claim result.suspects_all(chosen, seed)

  var made = Box.of(Scanner {})
  made.cells.width = header.width
  for name in chosen.excluded {
    made.may_be_named[filter_slot(names.hash(name, seed))] = true
  }

  for name in chosen.targets {
    made.may_be_named[filter_slot(names.hash(name, seed))] = true
  }

  made
}

// Whether this is the number that the plain reader finds in a row's cell.
spec fn is_parsed(batch: Cells, row: Int, header: Header, column: Column, number: Int) -> Bool {
  opaque

  number <= column.largest
    and if batch.bytes_in(row, header.position(column)) is some(cell) {
      column.parse(cell) is some(plain) and plain == number
    }
}

fn read_numbers(batch: Cells, header: Header, column: Column, edit numbers: Numbers) {
  proved require batch.is_split()
  claim if succeeds {
    every row in 0..batch.rows { is_parsed(batch, row, header, column, numbers[row]) }
  }

  position = header.position(column)
  largest = u64(min(column.largest, Int(cells.unread - 1)))
  highest = batch.read_numbers(position, column.places is not :whole, edit numbers)
  prove every i in 0..batch.rows {
    numbers[i] > largest or is_parsed(batch, i, header, column, numbers[i])
  } by {
    if batch.bytes_in(i, position) is some(cell) { snapshot.quick_number_is_plain(column, cell) }
  }

  if highest <= largest { return }
  for row in 0..batch.rows {
    invariant every i in 0..batch.rows {
      (i >= row and numbers[i] > largest) or is_parsed(batch, i, header, column, numbers[i])
    }

    if numbers[row] <= largest { continue }
    numbers[row] = u64(column.parse(batch.cell(row, position)) else fail NeedsPlainReader {})
  }
}

fn name_in(cell: [u8]) -> Str {
  name = cell.utf8() else panic("the batch is UTF-8")
  if not snapshot.is_name(name) { fail NeedsPlainReader {} }
  name
}

simd fn read_keys(batch: Cells, position: Size, edit probes: names.Probes) {
  require position < batch.width
  proved require batch.is_split()
  claim every row in 0..batch.rows {
    is_probed(batch, row, position, probes.lows[row], probes.highs[row])
  }

  simd512.enable()
  simd.enable_gathers()
  for first in 0..batch.rows by lanes {
    (starts, sizes) = batch.spans(first, position)
    (firsts, seconds) = (batch.words(starts), batch.words(starts, 8))
    probes.set(first, firsts, seconds, sizes)
    prove every row in first..first + lanes {
      is_probed(batch, row, position, probes.lows[row], probes.highs[row])
    } by {
      k = row - first
      if batch.bytes_in(row, position) is some(name) {
        names.probe_is_right(firsts[k], seconds[k], name)
      }
    }
  }
}

simd fn read_ids(
  batch: Cells,
  position: Size,
  edit known: Names,
  edit probes: names.Probes,
  edit ids: Ids,
) {
  proved require batch.is_split()
  claim (old known.list).is_prefix_of(known.list)
  claim if succeeds {
    every row in 0..batch.rows { is_id(batch, row, position, known.list, ids[row]) }
  }

  read_keys(batch, position, edit probes)
  known.guess(edit probes, batch.rows, edit ids)
  prove every i in 0..batch.rows {
    ids[i] == names.no_guess or is_id(batch, i, position, known.list, ids[i])
  } by {
    if batch.text_in(i, position) is some(name) {
      names.guess_is_right(known, ids[i], probes.lows[i], probes.highs[i], name)
    }
  }

  for first in 0..batch.rows by 32 {
    invariant every i in 0..batch.rows {
      (i >= first and ids[i] == names.no_guess) or is_id(batch, i, position, known.list, ids[i])
    }

    var misses: u64 = masks.bitmask_x32(k => ids[first + k] == names.no_guess)
    while misses != 0 {
      invariant every i in 0..batch.rows {
        (first <= i < first + 32 and has_bit(misses, i - first))
          or (i >= first + 32 and ids[i] == names.no_guess)
          or is_id(batch, i, position, known.list, ids[i])
      }

      row = first + masks.first_set_bit(misses)
      if row >= batch.rows { break }
      cell = batch.cell(row, position)
      ids[row] = known.find(cell) else known.add(name_in(cell))
      misses = masks.clear_first_set_bit(misses)
    }
  }
}

// Adds the word that's `done` bytes into a name, unless the name has ended.
inline fn with_word(state: u64, word: u64, size: u64, done: u64) -> u64 {
  next = names.mix_twice(state, names.padded(word, size -% done))
  if size > done { next } else { state }
}

// Gives what `names.hash` does, and returns the size of the shortest name.
simd fn hash_names(batch: Cells, position: Size, seed: names.Seed, edit hashes: Numbers) -> u64 {
  require position < batch.width
  proved require batch.is_split()
  claim every row in 0..batch.rows { is_hashed(batch, row, position, seed, 65_536, hashes[row]) }

  simd512.enable()
  simd.enable_gathers()
  var shortest = [u64.max_value(); lanes]
  for first in 0..batch.rows by lanes {
    (starts, sizes) = batch.spans(first, position)
    var states = [seed; lanes], done: u64 = 0
    loop {
      invariant every k in 0..lanes { is_hashed(batch, first + k, position, seed, done, states[k]) }

      words = batch.words(starts, done)
      prove every k in 0..lanes {
        is_hashed(
          batch,
          first + k,
          position,
          seed,
          done + 8,
          with_word(states[k], words[k], sizes[k], done),
        )
      } by {
        one_more_word(
          batch,
          first + k,
          position,
          seed,
          starts[k],
          sizes[k],
          done,
          words[k],
          states[k],
        )
      }

      for k in 0..lanes { states[k] = with_word(states[k], words[k], sizes[k], done) }

      done += 8
      if masks.bitmask_x16(k => sizes[k] > done) == 0 { break }
    }

    prove every k in 0..lanes { sizes[k] <= done }
    prove every k in 0..lanes {
      is_hashed(batch, first + k, position, seed, 65_536, states[k])
    }

    for k in 0..lanes { hashes[first + k] = states[k] }
    for k in 0..lanes { shortest[k] = min(shortest[k], sizes[k]) }
  }

  shortest.min() else 0
}

// What the question says of a server's or a zone's name.
fn look_up_name(name: Str, chosen: Policy) -> Facts {
  (excluded * u8(chosen.excluded.has(name))) | (wanted * u8(chosen.targets.has(name)))
}

fn Scanner.read_server_names(edit self, position: Size, chosen: Policy, edit into: Part) {
  proved require @cells.is_split(), @suspects_all(chosen, into.seed)
  claim if succeeds {
    every row in 0..@cells.rows {
      if @cells.text_in(row, position) is some(name) { @facts[row] == facts_of_name(name, chosen) }
    }
  }

  if hash_names(@cells, position, into.seed, edit @hashes) == 0 { fail NeedsPlainReader {} }
  if @cells.has_odd_bytes {
    for row in 0..@cells.rows { _ = name_in(@cells.cell(row, position)) }
  }

  hashes = @hashes[..@cells.rows]
  into.note_hashes(hashes)
  @facts[..hashes.size].fill(0)
  if chosen.excluded.is_empty() and chosen.targets.is_empty() { return }
  for row, hash in hashes {
    // This is the hash that `for_header` marked, so no server that's named is skipped.
    prove if @cells.text_in(row, position) is some(name) {
      hash == names.hash_of(name, into.seed, name.size.ceil_div(8))
    }

    if not @may_be_named[filter_slot(hash)] { continue }
    name = name_in(@cells.cell(row, position))
    @facts[row] = look_up_name(name, chosen)
    if @facts[row] != 0 { into.named.add(name) }
  }
}

// Keeps the labels if all of them are usual ones, and returns whether they were.
simd fn keep_usual_labels(
  batch: Cells,
  position: Size,
  zones: Ids,
  edit labels: List<u8>,
  edit places: Ids,
) -> Bool {
  require position < batch.width

  room = 2 + 2 * part.move_size
  before = labels.size
  labels.grow_by(batch.rows * room, 0)
  edit out = labels[..]
  var at = before, is_usual = not batch.has_odd_bytes
  batch.each_cell(position, (row, start, size) => {
    if 0 <= size <= 2 * part.move_size and zones[row] <= 0xff {
      places[row] = u32(at)
      part.put_usual_label(edit out[at..at + room], batch.text[start..], u8(size), u8(zones[row]))
      at += 2 + size
    } else {
      is_usual = false
    }
  })

  labels.truncate(if is_usual { at } else { before })
  is_usual
}

fn Scanner.keep_labels(edit self, position: Size, edit into: Part) {
  if keep_usual_labels(@cells, position, @zones, edit into.labels, edit @places) { return }
  for row in 0..@cells.rows {
    @places[row] = into.keep_label(@cells.cell(row, position), @zones[row])
  }
}

inline fn facts_of_reading(age_ms: u64, capacity: u64, memory: u64, max_age_ms: Int) -> Facts {
  (if Int.wrap(age_ms) > max_age_ms { stale } else { 0 })
    | (if policy.is_blank(u32.wrap(capacity), u32.wrap(memory)) { blank } else { 0 })
}

simd fn Scanner.note_readings(edit self, max_age_ms: Int) {
  claim every row in 0..@cells.rows {
    @facts[row]
      == ((old @facts)[row]
        | facts_of_reading(@ages[row], @capacities[row], @memories[row], max_age_ms))
  }

  simd512.enable()
  for row in 0..@cells.rows {
    @facts[row] |= facts_of_reading(@ages[row], @capacities[row], @memories[row], max_age_ms)
  }
}

inline fn Scanner.reading(self, row: Int) -> Reading {
  Reading {
    capacity: Rate(@capacities[row]),
    rate: Rate(@rates[row]),
    memory: u32(@memories[row]),
    memory_used: u32(@memories_used[row]),
  }
}

simd fn Scanner.note_rooms(edit self, chosen: Policy) {
  claim every row in 0..@cells.rows {
    every reading: Reading {
      if @has_reading(row, reading) {
        @facts[row] == ((old @facts)[row] | facts_of_room(reading, chosen))
      }
    }
  }

  simd512.enable()
  if chosen.spread is :capacity { return }
  for row in 0..@cells.rows {
    @facts[row] |= if trial.flags_after(@reading(row), 1, chosen.limits) == 0 { 0 } else { full }
  }
}

fn Scanner.store(self, zone_facts: [Facts], edit blocks: [part.Block]) {
  spec taken = @lanes[..@cells.rows]
  proved require part.are_distinct(taken)
  claim every row in 0..@cells.rows { @is_stored(row, zone_facts, blocks) }
  claim every lane: u32 {
    taken.has(lane) or part.in_lane(blocks, lane) == part.in_lane(old blocks, lane)
  }

  for row in 0..@cells.rows {
    invariant every i in 0..row { @is_stored(i, zone_facts, blocks) }

    blocks.prefetch(@lanes[row + 8] / part.block_size)
    part.store(
      edit blocks,
      @lanes[row],
      roles[@facts[row] | zone_facts[@zones[row]]],
      @reading(row),
      @places[row],
    )
  }
}

fn look_up_zones(edit facts: List<Facts>, zones: [Text], chosen: Policy) {
  proved require are_facts_of(facts, zones, chosen)
  claim are_facts_of(facts, zones, chosen)

  of_every_zone = wanted * u8(chosen.targets.is_empty())
  for zone in zones[facts.size..] {
    facts.push(look_up_name(zone, chosen) | (drained * u8(chosen.zones.has(zone))) | of_every_zone)
  }
}

// The row is in a lane of its service, with its numbers and the role that its age and names call
// for. This says nothing of a name that isn't UTF-8, which `Cells.split` is tested to refuse.
spec fn Scanner.is_added(self, row: Int, header: Header, chosen: Policy, into: Part) -> Bool {
  opaque

  if @cells.text_in(row, header.position(:server)) is some(name)
      and @cells.text_in(row, header.position(:zone)) is some(zone)
      and @cells.text_in(row, header.position(:service)) is some(service) {
    into.owner(@lanes[row]) is some(owner)
      and into.services.has_id(service, owner)
      and into.zones.has_id(zone, @zones[row])
      and part.in_lane(into.blocks, @lanes[row]) is some(stored)
      and is_parsed(@cells, row, header, :capacity_rps, stored.reading.capacity)
      and is_parsed(@cells, row, header, :rps, stored.reading.rate)
      and is_parsed(@cells, row, header, :memory_mb, stored.reading.memory)
      and is_parsed(@cells, row, header, :memory_used_mb, stored.reading.memory_used)
      and is_parsed(@cells, row, header, :age_s, @ages[row])
      and chosen.assigns(stored.role, Listing {
        name,
        zone,
        age_ms: @ages[row],
        reading: stored.reading,
      })
  }
}

// Adds the rows that `cells` has split, which start at `at` in the file.
fn Scanner.add_cells(
  edit self,
  at: Size,
  header: Header,
  chosen: Policy,
  edit zone_facts: List<u8>,
  edit into: Part,
) {
  proved require @cells.is_split(), @is_ready(chosen, zone_facts, into)
  claim if succeeds { @is_ready(chosen, zone_facts, into) and into.keeps(old into) }
  claim if succeeds {
    every row in 0..@cells.rows { @is_added(row, header, chosen, into) }
  }

  read_numbers(@cells, header, :capacity_rps, edit @capacities)
  read_numbers(@cells, header, :rps, edit @rates)
  read_numbers(@cells, header, :memory_mb, edit @memories)
  read_numbers(@cells, header, :memory_used_mb, edit @memories_used)
  read_numbers(@cells, header, :age_s, edit @ages)

  read_ids(@cells, header.position(:service), edit into.services, edit @probes, edit @services)
  into.cursors.grow_to(into.services.list.size, 0)
  read_ids(@cells, header.position(:zone), edit into.zones, edit @probes, edit @zones)
  look_up_zones(edit zone_facts, into.zones.list, chosen)

  @read_server_names(header.position(:server), chosen, edit into)
  if into.origin is some(origin) {
    first = part.in_file + u32(at - origin)
    @cells.each_cell(0, (row, start, _) => { @places[row] = u32(first + start) })
  } else {
    @keep_labels(header.position(:server), edit into)
  }

  @note_readings(chosen.max_age.ms())
  @note_rooms(chosen)
  into.take_lanes(@services[..@cells.rows], edit @lanes[..@cells.rows])
  @store(zone_facts, edit into.blocks)
  prove every row in 0..@cells.rows { @is_added(row, header, chosen, into) } by {
    prove @is_stored(row, zone_facts, into.blocks)
    if @cells.text_in(row, header.position(:server)) is some(name)
        and @cells.text_in(row, header.position(:zone)) is some(zone)
        and part.in_lane(into.blocks, @lanes[row]) is some(stored) {
      prove @has_reading(row, stored.reading)
      prove zone_facts[@zones[row]] == facts_of_zone(zone, chosen)
      prove @facts[row]
        == ((facts_of_name(name, chosen)
            | facts_of_reading(@ages[row], @capacities[row], @memories[row], chosen.max_age.ms()))
          | facts_of_room(stored.reading, chosen))
      facts_give_role(
        Listing { name, zone, age_ms: @ages[row], reading: stored.reading },
        chosen,
        @ages[row],
      )
      prove chosen.assigns(stored.role, Listing {
        name,
        zone,
        age_ms: @ages[row],
        reading: stored.reading,
      })
    }
  }
}

// Adds the lines that are the first `size` bytes of `cells.text`, and start at `at` in the file.
// `zone_facts` has an item for each of the part's zones that has been looked up.
pub fn Scanner.add_lines(
  edit self,
  at: Size,
  size: Size,
  header: Header,
  chosen: Policy,
  edit zone_facts: List<u8>,
  edit into: Part,
) {
  proved require @is_ready(chosen, zone_facts, into)
  claim if succeeds { @is_ready(chosen, zone_facts, into) and into.keeps(old into) }

  if @cells.split(size) {
    @add_cells(at, header, chosen, edit zone_facts, edit into)
  } else {
    lines = @cells.text[..size].utf8() else fail NeedsPlainReader {}
    snapshot.add_rows(header.line + lines, chosen, edit into) catch _ { fail NeedsPlainReader {} }
  }
}
