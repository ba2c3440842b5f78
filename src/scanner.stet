// Adds batches of a snapshot's lines to a Part, a column at a time. It has to give the same servers
// as `snapshot.add_rows`, and leaves that to read what it can't and to word every complaint.
import masks
import cpu/simd
import cpu/simd512
import ./cells { Cells, Numbers, lanes, max_rows }
import ./model { Rate, Reading }
import ./names { Names }
import ./part { Part }
import ./policy { Policy, Role }
import ./snapshot { Column, Header }

// The whole snapshot has to be read in order, because it's invalid or can't be cut at any line.
pub data NeedsPlainReader {}

// The facts that decide a server's role, as bits, so that it takes a lookup and no branch.
type Facts = u8
const drained: Facts = 1
const stale: Facts = 2
const excluded: Facts = 4
const blank: Facts = 8

const roles: List<Role> = List.filled_by(
  16,
  facts => policy.role_of(
    is_drained: (facts & drained) != 0,
    is_stale: (facts & stale) != 0,
    is_excluded: (facts & excluded) != 0,
    is_blank: (facts & blank) != 0,
  ),
)

type Ids = [u32; max_rows + 32]

pub type Scanner {
  pub cells: Cells = Cells {},
  capacities: Numbers = [0; max_rows + lanes],
  rates: Numbers = [0; max_rows + lanes],
  memories: Numbers = [0; max_rows + lanes],
  memories_used: Numbers = [0; max_rows + lanes],
  ages: Numbers = [0; max_rows + lanes],
  hashes: Numbers = [0; max_rows + lanes],
  probes: names.Probes = names.Probes {},
  services: Ids = [0; max_rows + 32],
  zones: Ids = [0; max_rows + 32],
  lanes: Ids = [0; max_rows + 32],
  places: Ids = [0; max_rows + 32],
  facts: [Facts; max_rows] = [0; max_rows],
  may_be_excluded: [Bool; 4096] = [false; 4096],  // by the top bits of a name's hash
}

pub fn for_header(header: Header, chosen: Policy, seed: names.Seed) -> Box<Scanner> {
  var made = Box.of(Scanner {})
  made.cells.width = header.width
  for name in chosen.excluded {
    made.may_be_excluded[Int(names.hash(name, seed) >> 52)] = true
  }

  made
}

fn read_numbers(batch: Cells, header: Header, column: Column, edit numbers: Numbers) {
  position = header.position(column)
  largest = u64(min(column.largest, Int(cells.unread - 1)))
  if batch.read_numbers(position, column.places is not :whole, edit numbers) <= largest { return }
  for row in 0..batch.rows {
    if numbers[row] <= largest { continue }
    numbers[row] = u64(column.parse(batch.cell(row, position)) else fail NeedsPlainReader {})
  }
}

fn name_in(cell: [u8]) -> Str {
  if not snapshot.is_name(cell) { fail NeedsPlainReader {} }
  cell.utf8() else panic("the batch is UTF-8")
}

simd fn read_keys(batch: Cells, position: Size, edit probes: names.Probes) {
  require position < batch.width

  simd512.enable()
  simd.enable_gathers()
  for first in 0..batch.rows by lanes {
    (starts, sizes) = batch.spans(first, position)
    probes.set(first, batch.words(starts), batch.words(starts, 8), sizes)
  }
}

simd fn read_ids(
  batch: Cells,
  position: Size,
  edit known: Names,
  edit probes: names.Probes,
  edit ids: Ids,
) {
  read_keys(batch, position, edit probes)
  known.guess(edit probes, batch.rows, edit ids)
  for first in 0..batch.rows by 32 {
    var misses = masks.bitmask_x32(k => ids[first + k] == names.no_guess)
    while misses != 0 {
      row = first + masks.first_set_bit(misses)
      if row >= batch.rows { break }
      cell = batch.cell(row, position)
      ids[row] = known.find(cell) else known.add(name_in(cell))
      misses &= misses - 1
    }
  }
}

// Gives what `names.hash` does, and returns the size of the shortest name.
simd fn hash_names(batch: Cells, position: Size, seed: names.Seed, edit hashes: Numbers) -> u64 {
  require position < batch.width

  simd512.enable()
  simd.enable_gathers()
  var shortest = [u64.max_value(); lanes]
  for first in 0..batch.rows by lanes {
    (starts, sizes) = batch.spans(first, position)
    var states = [seed; lanes], done: u64 = 0
    loop {
      words = batch.words(starts, done)
      for k in 0..lanes {
        next = names.mix_twice(states[k], names.padded(words[k], sizes[k] -% done))
        states[k] = if sizes[k] > done { next } else { states[k] }
      }

      done += 8
      var unfinished: u32 = 0
      for k in 0..lanes {
        unfinished |= if sizes[k] > done { u32(1) << k } else { 0 }
      }

      if unfinished == 0 { break }
    }

    for k in 0..lanes { hashes[first + k] = states[k] }
    for k in 0..lanes { shortest[k] = min(shortest[k], sizes[k]) }
  }

  shortest.min() else 0
}

fn Scanner.read_server_names(edit self, position: Size, chosen: Policy, edit into: Part) {
  if hash_names(@cells, position, into.seed, edit @hashes) == 0 { fail NeedsPlainReader {} }
  if @cells.has_odd_bytes {
    for row in 0..@cells.rows {
      if not snapshot.is_name(@cells.cell(row, position)) { fail NeedsPlainReader {} }
    }
  }

  hashes = @hashes[..@cells.rows]
  into.note_hashes(hashes)
  @facts[..hashes.size].fill(0)
  if chosen.excluded.is_empty() { return }
  for row, hash in hashes {
    if not @may_be_excluded[Int(hash >> 52)] { continue }
    name = name_in(@cells.cell(row, position))
    if chosen.excluded.has(name) {
      into.excluded.add(name)
      @facts[row] = excluded
    }
  }
}

// Keeps the labels if all of them are usual ones, and returns whether they were.
simd fn keep_usual_labels(
  batch: Cells,
  position: Size,
  zones: Ids,
  edit labels: List<u8>,
  edit places: Ids,
) -> Bool {
  require position < batch.width

  room = 2 + 2 * part.move_size
  before = labels.size
  labels.grow_by(batch.rows * room, 0)
  edit out = labels[..]
  var at = before, is_usual = not batch.has_odd_bytes
  batch.each_cell(position, (row, start, size) => {
    if 0 <= size <= 2 * part.move_size and zones[row] <= 0xff {
      places[row] = u32(at)
      part.put_usual_label(edit out[at..at + room], batch.text[start..], u8(size), u8(zones[row]))
      at += 2 + size
    } else {
      is_usual = false
    }
  })

  labels.truncate(if is_usual { at } else { before })
  is_usual
}

fn Scanner.keep_labels(edit self, position: Size, edit into: Part) {
  if keep_usual_labels(@cells, position, @zones, edit into.labels, edit @places) { return }
  for row in 0..@cells.rows {
    @places[row] = into.keep_label(@cells.cell(row, position), @zones[row])
  }
}

simd fn Scanner.note_readings(edit self, max_age_ms: Int) {
  simd512.enable()
  for row in 0..@cells.rows {
    is_blank = policy.is_blank(u32.wrap(@capacities[row]), u32.wrap(@memories[row]))
    @facts[row] |= (if Int.wrap(@ages[row]) > max_age_ms { stale } else { 0 })
      | (if is_blank { blank } else { 0 })
  }
}

fn Scanner.store(self, zone_facts: [Facts], edit blocks: [part.Block]) {
  for row in 0..@cells.rows {
    blocks.prefetch(@lanes[row + 8] / part.block_size)
    reading = Reading {
      capacity: Rate(@capacities[row]),
      rate: Rate(@rates[row]),
      memory: u32(@memories[row]),
      memory_used: u32(@memories_used[row]),
    }

    part.store(
      edit blocks,
      @lanes[row],
      roles[@facts[row] | zone_facts[@zones[row]]],
      reading,
      @places[row],
    )
  }
}

// Adds the lines that are the first `size` bytes of `cells.text`, and start at `at` in the file.
// `zone_facts` has an item for each of the part's zones that has been looked up.
pub fn Scanner.add_lines(
  edit self,
  at: Size,
  size: Size,
  header: Header,
  chosen: Policy,
  edit zone_facts: List<u8>,
  edit into: Part,
) {
  if not @cells.split(size) {
    lines = @cells.text[..size].utf8() else fail NeedsPlainReader {}
    snapshot.add_rows(header.line + lines, chosen, edit into) catch _ { fail NeedsPlainReader {} }
    return
  }

  read_numbers(@cells, header, :capacity_rps, edit @capacities)
  read_numbers(@cells, header, :rps, edit @rates)
  read_numbers(@cells, header, :memory_mb, edit @memories)
  read_numbers(@cells, header, :memory_used_mb, edit @memories_used)
  read_numbers(@cells, header, :age_s, edit @ages)

  read_ids(@cells, header.position(:service), edit into.services, edit @probes, edit @services)
  into.cursors.grow_to(into.services.list.size, 0)
  read_ids(@cells, header.position(:zone), edit into.zones, edit @probes, edit @zones)
  for zone in into.zones.list[zone_facts.size..] {
    zone_facts.push(
      (drained * u8(chosen.zones.has(zone))) | (excluded * u8(chosen.excluded.has(zone)))
    )
  }

  @read_server_names(header.position(:server), chosen, edit into)
  if into.origin is some(origin) {
    first = part.in_file + u32(at - origin)
    @cells.each_cell(0, (row, start, _) => { @places[row] = u32(first + start) })
  } else {
    @keep_labels(header.position(:server), edit into)
  }

  @note_readings(chosen.max_age.ms())
  into.take_lanes(@services[..@cells.rows], edit @lanes[..@cells.rows])
  @store(zone_facts, edit into.blocks)
}
