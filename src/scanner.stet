// Adds batches of a snapshot's lines to a Part, a column at a time. It has to give the same servers
// as `snapshot.add_rows`, and leaves that to read what it can't and to word every complaint.
import hint
import ./cells { Cells, Numbers, max_rows }
import ./model { Rate, Reading }
import ./names { Names }
import ./part { Part }
import ./policy { Policy, Role }
import ./snapshot { Column, Header }

// The whole snapshot has to be read in order, because it's invalid or can't be cut at any line.
pub data NeedsPlainReader {}

// The facts that decide a server's role, as bits, so that it takes a lookup and no branch.
type Facts = u8
const drained: Facts = 1
const stale: Facts = 2
const excluded: Facts = 4
const blank: Facts = 8

const roles: List<Role> = List.filled_by(
  16,
  facts => policy.role_of(
    is_drained: (facts & drained) != 0,
    is_stale: (facts & stale) != 0,
    is_excluded: (facts & excluded) != 0,
    is_blank: (facts & blank) != 0,
  ),
)

type Ids = [u32; max_rows]

pub type Scanner {
  pub cells: Cells = Cells {},
  capacities: Numbers = [0; max_rows],
  rates: Numbers = [0; max_rows],
  memories: Numbers = [0; max_rows],
  memories_used: Numbers = [0; max_rows],
  ages: Numbers = [0; max_rows],
  sizes: [u16; max_rows] = [0; max_rows],
  services: Ids = [0; max_rows],
  zones: Ids = [0; max_rows],
  places: Ids = [0; max_rows],
  facts: [Facts; max_rows] = [0; max_rows],
  may_be_excluded: [Bool; 4096] = [false; 4096],  // by the top bits of a name's hash
}

pub fn for_header(header: Header, chosen: Policy, seed: names.Seed) -> Box<Scanner> {
  var made = Box.of(Scanner {})
  made.cells.width = header.width
  for name in chosen.excluded {
    made.may_be_excluded[Int(names.hash(name, seed) >> 52)] = true
  }

  made
}

fn read_numbers(
  batch: Cells,
  header: Header,
  column: Column,
  edit numbers: Numbers,
  edit sizes: [u16; max_rows],
) {
  position = header.position(column)
  largest = u64(min(column.largest, Int(cells.unread - 1)))
  if batch.read_numbers(position, column.places is not :whole, edit numbers, edit sizes)
      <= largest {
    return
  }

  for row in 0..batch.rows {
    if numbers[row] <= largest { continue }
    numbers[row] = u64(column.parse(batch.cell(row, position)) else fail NeedsPlainReader {})
  }
}

fn name_in(cell: [u8]) -> Str {
  if not snapshot.is_name(cell) { fail NeedsPlainReader {} }
  cell.utf8() else panic("the batch is UTF-8")
}

fn add_name(cell: [u8], edit known: Names) -> u32 {
  hint.no_inline()
  known.find(cell) else known.add(name_in(cell))
}

simd fn read_ids(batch: Cells, position: Size, edit known: Names, edit ids: Ids) {
  batch.each_cell(position, (row, start, size) => {
    low = batch.text.load_le64(start)
    high = batch.text.load_le64(Int(start) + 8)
    ids[row] = known.find_short(low, high, size)
      else add_name(batch.text[start..Int(start) + size], edit known)
  })
}

simd fn Scanner.read_server_names(edit self, position: Size, chosen: Policy, edit into: Part) {
  seed = into.seed
  @cells.each_cell(position, (row, start, size) => {
    name = @cells.text[start..Int(start) + size]
    if size == 0 or (@cells.has_odd_bytes and not snapshot.is_name(name)) {
      fail NeedsPlainReader {}
    }

    hash = names.hash(name, seed)
    into.note_hash(hash)
    @facts[row] = 0
    if @may_be_excluded[Int(hash >> 52)] and chosen.excluded.has(name_in(name)) {
      into.excluded.add(name_in(name))
      @facts[row] = excluded
    }
  })
}

simd fn Scanner.keep_labels(edit self, position: Size, edit into: Part) {
  if @cells.has_odd_bytes { into.may_need_quotes = true }
  @cells.each_cell(position, (row, start, size) => {
    @places[row] = into.keep_label(@cells.text[start..Int(start) + size], @zones[row])
  })
}

simd fn Scanner.store(self, zone_facts: [Facts], max_age_ms: Int, edit into: Part) {
  for row in 0..@cells.rows {
    reading = Reading {
      capacity: Rate(@capacities[row]),
      rate: Rate(@rates[row]),
      memory: u32(@memories[row]),
      memory_used: u32(@memories_used[row]),
    }

    facts = @facts[row]
      | zone_facts[@zones[row]]
      | (stale * u8(@ages[row] > max_age_ms))
      | (blank * u8(policy.is_blank(reading)))
    into.store(@services[row], roles[facts], reading, @places[row])
  }
}

// Adds the lines that are the first `size` bytes of `cells.text`, and start at `at` in the file.
// `zone_facts` has an item for each of the part's zones that has been looked up.
pub fn Scanner.add_lines(
  edit self,
  at: Size,
  size: Size,
  header: Header,
  chosen: Policy,
  edit zone_facts: List<u8>,
  edit into: Part,
) {
  if not @cells.split(size) {
    lines = @cells.text[..size].utf8() else fail NeedsPlainReader {}
    snapshot.add_rows(header.line + lines, chosen, edit into) catch _ { fail NeedsPlainReader {} }
    return
  }

  read_numbers(@cells, header, :capacity_rps, edit @capacities, edit @sizes)
  read_numbers(@cells, header, :rps, edit @rates, edit @sizes)
  read_numbers(@cells, header, :memory_mb, edit @memories, edit @sizes)
  read_numbers(@cells, header, :memory_used_mb, edit @memories_used, edit @sizes)
  read_numbers(@cells, header, :age_s, edit @ages, edit @sizes)

  read_ids(@cells, header.position(:service), edit into.services, edit @services)
  into.cursors.grow_to(into.services.list.size, 0)
  read_ids(@cells, header.position(:zone), edit into.zones, edit @zones)
  for zone in into.zones.list[zone_facts.size..] {
    zone_facts.push(
      (drained * u8(chosen.zones.has(zone))) | (excluded * u8(chosen.excluded.has(zone)))
    )
  }

  @read_server_names(header.position(:server), chosen, edit into)
  if into.origin is some(origin) {
    first = part.in_file + u32(at - origin)
    @cells.each_cell(0, (row, start, _) => { @places[row] = first + start })
  } else {
    @keep_labels(header.position(:server), edit into)
  }

  @store(zone_facts, chosen.max_age.ms(), edit into)
}
