// Writes a piece of the forecast as CSV.
part proofs/rows

import csv
import cpu/simd512
import ./fleet { Fleet, Run }
import ./model { Limits, Reading }
import ./outlook { Outlooks }
import ./part { Part, Place, Stored, move_size }
import ./plan { Shift }
import ./policy { Policy, Role }
import ./pool { Pool }
import ./units { number_room, put_tenths, put_text, put_thousandths }

pub const header = "server,service,zone,role,rps,change_rps,new_rps,"
  + "load_percent,delay_ms,memory_percent,past_limit\n"

// Names as cells, each quoted if it has to be and followed by a comma.
pub fn cells_of(names: [Text]) -> Text {
  var out = ""
  csv.add_exact_row(edit out, names + [""], ',', :lf)
  _ = out.pop()
  out
}

fn role_name(role: Role) -> Text {
  if role.is_source() { "source" } else { role.name }
}

// Cells that one move can copy. Longer ones are cut short, but keep their `size`.
data PaddedCells { bytes: [u8; move_size], size: Size }

fn padded(text: Str) -> PaddedCells {
  var bytes = [u8(0); move_size]
  _ = put_text(edit bytes, 0, text.bytes.first_items(move_size))
  PaddedCells { bytes, size: text.size }
}

// A run of a service's servers, and the position in the service of its first.
pub data Stretch { service: Size, at: Size, run: Run }

// Its run has the very servers that its service has from `at` on.
pub spec fn Stretch.is_in(self, servers: Fleet) -> Bool {
  servers.services.get(@service) is some(service)
    and @at + @run.count <= fleet.size_of(service.runs)
    and every k in 0..@run.count {
      servers.server_in(@run, k) == servers.server(service.runs, @at + k)
    }
}

// A server's service, and its position there.
pub spec data Position { service: Int, at: Int }

pub spec fn positions(service: Int, start: Int, end: Int) -> [Position] {
  range_list(start, end).map(at => Position { service, at })
}

pub spec fn positions_in(piece: [Stretch]) -> [Position] {
  piece.flat_map(stretch => positions(stretch.service, stretch.at, stretch.at + stretch.run.count))
}

const role_count = Role.all.size

// For each part, `middles` has the cells for each role with each zone that a usual label can name.
pub type Writer {
  servers: read Fleet,
  shifts: [Shift],
  chosen: read Policy,
  middles: List<List<PaddedCells>>,
}

pub fn Writer.new(servers: Fleet, shifts: [Shift], chosen: Policy) -> Writer {
  middles = servers.parts.map(each => each.zones.list.first_items(256).flat_map(zone => {
    Role.all.map(role => padded(cells_of([zone, role_name(role)])))
  }))

  Writer { servers, shifts, chosen, middles }
}

inline fn put_comma(edit out: [u8], at: Size) -> Size {
  out[at] = ','
  at + 1
}

// The cell is empty for a server that has none of the resource.
fn put_percent(edit out: [u8], at: Size, part: i128, whole: Int) -> Size {
  put_comma(
    edit out,
    if whole == 0 { at } else { put_tenths(edit out, at, units.permille_up(part, whole)) },
  )
}

// Writes a row's cells from `rps` on, for any server.
fn put_any_numbers(
  edit out: [u8],
  start: Size,
  reading: Reading,
  change: Int,
  limits: Limits,
) -> Size {
  forecast = model.predict(reading, change, limits)
  var at = put_comma(edit out, put_thousandths(edit out, start, reading.rate))
  if change < 0 { at = put_text(edit out, at, "-") }
  at = put_comma(edit out, put_thousandths(edit out, at, u64(change.abs())))
  at = put_comma(edit out, put_thousandths(edit out, at, u64(forecast.rate)))
  at = put_percent(edit out, at, forecast.rate, reading.capacity)
  if forecast.delay_micros is some(micros) { at = put_thousandths(edit out, at, u64(micros)) }
  at = put_percent(
    edit out,
    put_comma(edit out, at),
    forecast.memory_hundredths,
    Int(reading.memory) * 100,
  )
  put_text(edit out, put_text(edit out, at, units.limits_passed(forecast.verdict)), "\n")
}

// A piece's servers, in the forecast's order.
data Sheet { pool: Pool, places: List<Place>, changes: List<Int>, outlooks: Outlooks }

// Whether a row has the server at `position`, and the change that its service's shift gives it.
spec fn Writer.is_row_for(self, position: Position, row: Stored, change: Int) -> Bool {
  opaque

  @servers.services.get(position.service) is some(service)
    and @shifts.get(position.service) is some(shift)
    and @servers.server(service.runs, position.at) == row
    and if @servers.pool(service.runs) returns planned {
      change == shift.change_in(planned, position.at, @chosen)
    }
}

spec fn Writer.are_rows_for(
  self,
  wanted: [Position],
  pool: Pool,
  places: [Place],
  changes: [Int],
) -> Bool {
  wanted.size <= places.size
    and pool.size() == places.size == changes.size
    and every i in 0..wanted.size {
      row = Stored { role: pool.roles[i], reading: pool.reading(i), place: places[i] }
      @is_row_for(wanted[i], row, changes[i])
    }
}

pub spec fn Writer.can_write(self, piece: [Stretch]) -> Bool {
  every stretch in piece { stretch.is_in(@servers) }
}

simd fn Writer.sheet_of(self, piece: [Stretch]) -> Sheet {
  proved require @can_write(piece)
  claim result.changes.size == positions_in(piece).size
  claim @are_rows_for(positions_in(piece), result.pool, result.places, result.changes)
  claim result.outlooks.are_for(result.pool, result.changes, @chosen.limits)

  simd512.enable()
  runs = piece.map(stretch => stretch.run)
  (pool, places) = (@servers.pool(runs), @servers.places(runs))
  var changes = List.filled(pool.size(), 0), first: Size = 0
  for i, stretch in piece {
    invariant first == fleet.size_of(runs[..i]) == positions_in(piece[..i]).size
    invariant @are_rows_for(positions_in(piece[..i]), pool, places, changes)

    end = first + stretch.run.count
    @shifts[stretch.service].write_changes(
      pool,
      first,
      stretch.at,
      @chosen,
      edit changes[first..end],
    )
    prove every k in first..end {
      row = Stored { role: pool.roles[k], reading: pool.reading(k), place: places[k] }
      @is_row_for(
        Position { service: stretch.service, at: stretch.at + k - first },
        row,
        changes[k],
      )
    } by {
      fleet.run_is_in_place(@servers, runs, i)
      stretch_has_its_changes(self, stretch, k - first, Stored {
        role: pool.roles[k],
        reading: pool.reading(k),
        place: places[k],
      })
    }

    first = end
  }

  outlooks = outlook.of(pool, changes, @chosen.limits)
  Sheet { places, pool, changes, outlooks }
}

// Writes any row, and makes room for more. `service` is its cell.
fn Writer.put_any_row(
  self,
  edit out: List<u8>,
  start: Size,
  sheet: Sheet,
  row: Size,
  part_at: Size,
  service: Str,
) -> Size {
  home = @servers.parts[part_at]
  label = home.label(sheet.places[row])
  (name, zone, role) = (home.name(label), home.zones.list[label.zone], sheet.pool.roles[row])
  out.grow_to(start + 2 * (name.size + zone.size) + service.size + 32 * number_room, 0)

  var at = if part.needs_quotes(name) {
    put_text(edit out, start, cells_of([name]))
  } else {
    put_comma(edit out, put_text(edit out, start, name))
  }

  at = put_text(edit out, at, service)
  at = if @middles[part_at].get(label.zone * role_count + Int(role)) is some(middle)
      and middle.size <= move_size {
    put_text(edit out, at, middle.bytes[..middle.size])
  } else {
    put_text(edit out, at, cells_of([zone, role_name(role)]))
  }

  put_any_numbers(edit out, at, sheet.pool.reading(row), sheet.changes[row], @chosen.limits)
}

// Up to seven bytes of text, with the first one lowest, and how many in the top byte.
fn packed(text: Str) -> u64 { text.bytes.load_le64_padded() | (u64(text.size) << 56) }

const wholes: List<u64> = List.filled_by(10_000, n => packed("{n}"))
const fraction_cells: List<u64> = List.filled_by(1000, n => packed("{units.fraction(n)},"))
const percent_cells: List<u64> = List.filled_by(1001, n => packed("{n / 10}.{n % 10},"))

// The most that writing a usual row can touch.
const row_room = 256

inline fn put_packed(edit line: [u8], at: Size, text: u64) -> Size {
  line.store_le64(at, text)
  at + Int((text >> 56) & 7)
}

inline fn put_number_cell(edit line: [u8], start: Size, thousandths: u32) -> Size {
  whole = thousandths / 1000
  var at = start
  if whole < 10_000 {
    at = put_packed(edit line, at, wholes[whole])
  } else {
    at = put_packed(edit line, at, wholes[whole / 10_000])
    line.store_le32(at, units.four_digits[whole % 10_000])
    at += 4
  }

  put_packed(edit line, at, fraction_cells[thousandths - whole * 1000])
}

// Labels are in the snapshot's order, so each is a cache miss, unless it's asked for this many rows
// ahead.
const lead = 12

inline fn prefetch_label(labels: [u8], place: Place) {
  labels.prefetch(place)
  labels.prefetch(Int(place) + move_size + 1)
}

// Writes rows from `first` for as long as they're usual and there's room. Returns where it stopped,
// in `out` and among the rows.
simd fn Writer.put_usual_rows(
  self,
  edit out: [u8],
  start: Size,
  sheet: Sheet,
  first: Size,
  end: Size,
  part_at: Size,
  service: PaddedCells,
) -> (Size, Size) {
  home = @servers.parts[part_at]
  (labels, middles) = (home.labels[..], @middles[part_at][..])
  (places, changes) = (sheet.places[..end], sheet.changes[..end])
  (roles, rates) = (sheet.pool.roles[..end], sheet.pool.rates[..end])
  (loads, memories) = (sheet.outlooks.loads[..end], sheet.outlooks.memories[..end])
  delays = sheet.outlooks.delays_micros[..end]
  if service.size > move_size { return (start, first) }

  var written = start
  for row in first..end {
    if row + lead < end { prefetch_label(labels, places[row + lead]) }
    place = Int(places[row])
    if written > out.size - row_room or place > labels.size - 2 - 2 * move_size {
      return (written, row)
    }

    (size, zone) = (labels[place], labels[place + 1])
    if size > 2 * move_size or loads[row] >= outlook.unusual { return (written, row) }
    middle = middles[Int(zone) * role_count + Int(roles[row])]
    if middle.size > move_size { return (written, row) }

    edit line = out[written..written + row_room]
    line[..move_size].copy_from(labels[place + 2..place + 2 + move_size])
    if size > move_size {
      line[move_size..2 * move_size].copy_from(
        labels[place + 2 + move_size..place + 2 + 2 * move_size]
      )
    }

    var at = put_comma(edit line, size)
    line[at..at + move_size].copy_from(service.bytes)
    at += service.size
    line[at..at + move_size].copy_from(middle.bytes)
    at = put_number_cell(edit line, at + middle.size, rates[row])

    change = i32.wrap(changes[row])
    line[at] = '-'
    at = put_number_cell(edit line, at + Int(change < 0), u32(Int(change).abs()))
    at = put_number_cell(edit line, at, u32(Int(rates[row]) + change))
    at = put_packed(edit line, at, percent_cells[loads[row]])
    at = put_number_cell(edit line, at, delays[row])
    at = put_packed(edit line, at, percent_cells[memories[row]])
    line[at] = '\n'
    written += at + 1
  }

  (written, end)
}

// It holds a piece's text, and is used again for later ones.
pub data Buffer { bytes: List<u8> = [], size: Size = 0 }

pub fn Buffer.text(self) -> [u8] { @bytes[..@size] }

pub fn Writer.write(self, piece: [Stretch], edit buffer: Buffer) {
  proved require @can_write(piece)

  sheet = @sheet_of(piece)
  edit out = buffer.bytes
  out.grow_to(sheet.places.size * 100 + row_room, 0)
  var at: Size = 0, row: Size = 0
  var service = ""
  for i, stretch in piece {
    end = row + stretch.run.count
    if piece.get(i + 1) is some(next) {
      for place in sheet.places[end..end + min(next.run.count, lead)] {
        prefetch_label(@servers.parts[next.run.part].labels, place)
      }
    }

    if i == 0 or stretch.service != piece[i - 1].service {
      service = cells_of([@servers.services[stretch.service].name])
    }

    loop {
      (at, row) = @put_usual_rows(edit out, at, sheet, row, end, stretch.run.part, padded(service))
      if row == end { break }
      at = @put_any_row(edit out, at, sheet, row, stretch.run.part, service)
      row += 1
    }
  }

  buffer.size = at
}
