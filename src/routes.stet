// Totals each service's changes by zone, and writes them as CSV.
import file_changes
import io
import parallel
import ./fleet { Fleet, Service }
import ./part
import ./plan { Shift }
import ./policy { Policy }
import ./pool { Pool }
import ./report { Batch }
import ./rows
import ./units { number_room, put_text }

const header = "service,zone,rps,change_rps,new_rps\n"

// A zone's position among all of the fleet's, in order of their bytes.
type Rank = u32

// What one service has in one zone now, and how that changes.
data Route { zone: Rank, rate: Int = 0, change: Int = 0 }

// The routes that change, in order. `zones` has each server's.
fn routes_of(shift: Shift, servers: Pool, zones: [Rank], chosen: Policy) -> List<Route> {
  require zones.size == servers.size()

  var totals = Map<Rank, Route>()
  for at, zone in zones {
    edit total = totals.get_or_insert(zone, Route { zone })
    total.rate += servers.rates[at]
    total.change += shift.change(at, servers.roles[at], servers.reading(at), chosen)
  }

  var found = totals.values().filter(route => route.change != 0)
  found.sort_by_int(route => route.zone)
  found
}

// Each part numbers its zones its own way, so `ranks` has a list for each. `names` is by rank.
pub type Writer {
  servers: read Fleet,
  shifts: [Shift],
  chosen: read Policy,
  names: List<Str>,
  ranks: List<List<Rank>>,
}

// The fleet's labels have to have been kept.
pub fn Writer.new(servers: Fleet, shifts: [Shift], chosen: Policy) -> Writer {
  require shifts.size == servers.services.size

  var listed = List<(Str, u32, u32)>()
  for at, each in servers.parts {
    for id, name in each.zones.list { listed.push((name, u32(at), u32(id))) }
  }

  listed.sort()
  var names = List<Str>()
  var ranks = servers.parts.map(each => List.filled(each.zones.list.size, Rank(0)))
  for (name, at, id) in listed {
    if names.last() != name { names.push(name) }
    ranks[at][id] = Rank(names.size - 1)
  }

  Writer { servers, shifts, chosen, names, ranks }
}

// The zone of each of a service's servers.
fn Writer.zones_of(self, service: Service) -> List<Rank> {
  places = @servers.places(service.runs)
  var zones = List.filled(places.size, Rank(0)), first: Size = 0
  for run in service.runs {
    (home, ranks) = (@servers.parts[run.part], @ranks[run.part])
    for at in first..first + run.count { zones[at] = ranks[home.label(places[at]).zone] }
    first += run.count
  }

  zones
}

fn add_name(edit out: List<u8>, name: Str) {
  if part.needs_quotes(name) { return out.extend(rows.cells_of([name])) }
  out.extend(name)
  out.push(',')
}

fn add_numbers(edit out: List<u8>, route: Route) {
  var line = [u8(0); 4 * number_room]
  var at = put_text(edit line, units.put_thousandths(edit line, 0, u64(route.rate)), ",")
  if route.change < 0 { at = put_text(edit line, at, "-") }
  at = put_text(edit line, units.put_thousandths(edit line, at, u64(route.change.abs())), ",")
  at = units.put_thousandths(edit line, at, u64(route.rate + route.change))
  out.extend(line[..at])
  out.push('\n')
}

fn Writer.text_of(self, batch: Batch) -> List<u8> {
  var out = List<u8>()
  for at in batch.start..batch.end {
    (service, shift) = (@servers.services[at], @shifts[at])
    if shift.amount == 0 { continue }
    zones = @zones_of(service)
    for route in routes_of(shift, @servers.pool(service.runs), zones, @chosen) {
      add_name(edit out, service.name)
      add_name(edit out, @names[route.zone])
      add_numbers(edit out, route)
    }
  }

  out
}

// No more than this many batches' text is held at once.
const held_batches = 16

// Passes the text to `add`, in pieces. Only tests change `batch_work`.
pub fn Writer.write<E>(self, batch_work: Int = 16_000, add: fn([u8]) fails E) {
  add(header)
  for batches in report.batches_of(@servers.services, batch_work).chunks(held_batches) {
    for text in parallel.map(batches, batch => @text_of(batch)) { add(text) }
  }
}

// Saves the routes, and calls `meanwhile` once they're written. If that fails, a file keeps what it
// had.
pub fn Writer.save<E>(self, path: Path, meanwhile: fn() fails E | io.Error) {
  if (io.stat_no_follow(path) catch _ { none })?.kind is some(:file) | none {
    return file_changes.save_by_writer(path, out => {
      @write(text => out.add(text))
      out.sync()
      meanwhile()
    })
  }

  // A link's file is replaced at the end too, but a pipe's reader may be waiting for that end.
  is_file = io.stat(path)?.kind is some(:file) | none
  io.save_or_print(path, add => {
    @write(add)
    if is_file { meanwhile() }
  })

  if not is_file { meanwhile() }
}
