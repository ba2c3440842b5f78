// Writes each server's predicted state as CSV, for a program to read or apply.
import cores
import csv
import file_changes
import io
import ./fleet { Fleet, Run }
import ./model { Limits, Reading }
import ./part { block_size }
import ./plan { Shift }
import ./policy { Role }
import ./units { number_room, put_tenths, put_text, put_thousandths }

const header = "server,service,zone,role,rps,change_rps,new_rps,"
  + "load_percent,delay_ms,memory_percent,past_limit\n"

// A name as a cell, quoted if it has to be, and then a comma.
fn cell_of(name: Str) -> Text {
  var out = ""
  csv.add_exact_row(edit out, [name, ""], ',', :lf)
  _ = out.pop()
  out
}

const special = ascii_set(",\"\r\n")

fn may_need_quotes(name: Str) -> Bool {
  name.find_in(special) is not none or name.starts_with("\u{feff}")
}

// Most names are copied by one move of this many bytes, so every source and target has that many to
// spare.
const move_size = 32

inline fn put_name(edit out: [u8], at: Size, from: [u8], start: Size, size: Size) -> Size {
  if size <= move_size and start + move_size <= from.size {
    out[at..at + move_size].copy_from(from[start..start + move_size])
  } else {
    out[at..at + size].copy_from(from[start..start + size])
  }

  at + size
}

data Padded { bytes: List<u8>, size: Size }

fn padded(text: Str) -> Padded {
  Padded { bytes: concat([text, [0; move_size]]), size: text.size }
}

inline fn Padded.put(self, edit out: [u8], at: Size) -> Size {
  put_name(edit out, at, @bytes, 0, @size)
}

const role_cells: List<Padded> =
  Role.all.map(role => padded(if role.is_source() { "source," } else { "{role.name}," }))

inline fn put_comma(edit out: [u8], at: Size) -> Size {
  out[at] = ','
  at + 1
}

// The cell is empty for a server that has none of the resource.
fn put_percent(edit out: [u8], at: Size, part: i128, whole: Int) -> Size {
  if whole == 0 {
    at
  } else {
    put_tenths(edit out, at, u64(units.permille_up(part, whole)))
  }
}

// Writes the cells from `load_percent` on, for any server.
fn put_forecast(
  edit out: [u8],
  start: Size,
  reading: Reading,
  change: Int,
  limits: Limits,
) -> Size {
  forecast = model.predict(reading, change, limits)
  var at = put_comma(edit out, put_percent(edit out, start, forecast.rate, reading.capacity))
  if forecast.delay_micros is some(micros) { at = put_thousandths(edit out, at, u64(micros)) }
  at = put_percent(
    edit out,
    put_comma(edit out, at),
    forecast.memory_hundredths,
    Int(reading.memory) * 100,
  )
  put_text(edit out, put_comma(edit out, at), units.limits_passed(forecast.verdict))
}

// The same, in 64-bit arithmetic if the server keeps up and has a usual amount of memory.
inline fn put_forecast_quickly(
  edit out: [u8],
  start: Size,
  reading: Reading,
  change: Int,
  limits: Limits,
) -> Size {
  rate = reading.rate + change
  if rate >= reading.capacity or not (0 < reading.memory < 1 << 25) {
    return put_forecast(edit out, start, reading, change, limits)
  }

  capacity = u64(reading.capacity)
  load = (u64(rate) * 1000 + capacity - 1) / capacity
  spare = u32(reading.capacity - rate)
  micros = (model.delay_scale - 1) / spare + 1
  growth = u64(max(change, 0)) * reading.memory * u64(limits.memory_growth)
  hundredths = u64(reading.memory_used) * 100 + (growth + capacity - 1) / capacity
  memory = (hundredths * 10 + reading.memory - 1) / reading.memory

  var at = put_comma(edit out, put_tenths(edit out, start, load))
  at = put_comma(edit out, put_thousandths(edit out, at, u64(micros)))
  at = put_comma(edit out, put_tenths(edit out, at, memory))
  verdict = model.Verdict {
    load: load > limits.load * 10,
    delay: micros > limits.delay_micros,
    memory: memory > limits.memory * 10,
  }

  if verdict.is_safe() { at } else { put_text(edit out, at, units.limits_passed(verdict)) }
}

// The most that `put_numbers` writes or overwrites.
const numbers_room = 7 * number_room

inline fn put_numbers(
  edit out: [u8],
  start: Size,
  reading: Reading,
  change: Int,
  limits: Limits,
) -> Size {
  var at = put_comma(edit out, put_thousandths(edit out, start, reading.rate))
  out[at] = '-'
  at = put_comma(edit out, put_thousandths(edit out, at + Int(change < 0), u64(change.abs())))
  at = put_comma(edit out, put_thousandths(edit out, at, u64(reading.rate + change)))
  at = put_forecast_quickly(edit out, at, reading, change, limits)
  out[at] = '\n'
  at + 1
}

// A run of a service's servers, and the position in the service of its first.
data Stretch { service: Size, at: Size, run: Run }

// Cuts the fleet into pieces of about `rows` servers, in the forecast's order.
fn pieces_of(servers: Fleet, rows: Size) -> List<List<Stretch>> {
  var pieces: List<List<Stretch>> = [[]], room = rows
  for service, each in servers.services {
    var at: Size = 0
    for run in each.runs {
      var done: Size = 0
      while done < run.count {
        if room <= 0 {
          pieces.push([])
          room = rows
        }

        count = min(run.count - done, room.round_up(block_size))
        pieces[pieces.size - 1].push(Stretch {
          service,
          at,
          run: Run { ..run, first: run.first + done / block_size, count },
        })

        (done, at, room) = (done + count, at + count, max(room - count, 0))
      }
    }
  }

  pieces
}

// `zones` has the cells for each part's zones.
data Job { servers: read Fleet, shifts: [Shift], limits: Limits, zones: List<List<Padded>> }

fn job_for(servers: Fleet, shifts: [Shift], limits: Limits) -> Job {
  zones = servers.parts.map(each => each.zones.list.map(zone => padded(cell_of(zone))))
  Job { servers, shifts, limits, zones }
}

// Writes a stretch's rows at `start`, growing `out` as it has to, and returns where they end.
simd fn Job.put_rows(
  self,
  edit out: List<u8>,
  start: Size,
  stretch: Stretch,
  service: Padded,
) -> Size {
  home = @servers.parts[stretch.run.part]
  zones = @zones[stretch.run.part]
  shift = @shifts[stretch.service]
  var at = start, position = stretch.at
  @servers.each_block(stretch.run, (block, count) => {
    for lane in 0..count {
      label = home.label(block.places[lane])
      zone = zones[label.zone]
      room = 2 * label.size + service.size + zone.size + 2 * move_size + numbers_room
      if at + room > out.size { out.grow_to((at + room) * 5 / 4, 0) }

      at = if home.may_need_quotes and may_need_quotes(home.name(label)) {
        put_text(edit out, at, cell_of(home.name(label)))
      } else {
        put_comma(edit out, put_name(edit out, at, home.labels, label.start, label.size))
      }

      (role, reading) = (block.roles[lane], block.reading(lane))
      at = zone.put(edit out, service.put(edit out, at))
      at = role_cells[Int(role)].put(edit out, at)
      at = put_numbers(edit out, at, reading, shift.change(position, role, reading), @limits)
      position += 1
    }
  })

  at
}

fn Job.text_of(self, piece: [Stretch]) -> List<u8> {
  var out = List.filled(piece.sum(stretch => stretch.run.count) * 100, u8(0)), at: Size = 0
  for stretch in piece {
    at = @put_rows(edit out, at, stretch, padded(cell_of(@servers.services[stretch.service].name)))
  }

  out.truncate(at)
  out
}

const piece_rows = 2048

// Saves the forecast, given each service's shift.
pub fn save(path: Path, servers: Fleet, shifts: [Shift], limits: Limits) {
  require shifts.size == servers.services.size

  job = job_for(servers, shifts, limits)
  pieces = pieces_of(servers, piece_rows)

  // A plain file can be written from any core, while the others go on with later pieces.
  if (io.stat_no_follow(path) catch _ { none })?.kind is some(:file) | none {
    file_changes.save_by_writer(path, out => {
      out.add(header)
      out = cores.fold(
        pieces,
        :in_order,
        out.take(),
        piece => job.text_of(piece),
        (edit writer, take text) => writer.add(text),
      )
    })
  } else {
    io.save_or_print(path, add => {
      add(header)
      for batch in pieces.chunks(16) {
        for text in cores.map(batch, piece => job.text_of(piece)) { add(text) }
      }
    })
  }
}
