// Totals each service's changes by zone, and writes them as CSV.
import parallel
import ./batch { Batch, batches_of, usual_work }
import ./fleet { Fleet, ZoneId }
import ./part
import ./plan { Shift }
import ./policy { Policy }
import ./pool { Pool }
import ./rows
import ./units { number_room, put_text }

const header = "service,zone,rps,change_rps,new_rps\n"

// What one service has in one zone now, and how that changes.
data Route { zone: Str, rate: Int = 0, change: Int = 0 }

pub type Writer { servers: read Fleet, shifts: [Shift], chosen: read Policy }

// The fleet's labels have to have been kept.
pub fn Writer.new(servers: Fleet, shifts: [Shift], chosen: Policy) -> Writer {
  require shifts.size == servers.services.size

  Writer { servers, shifts, chosen }
}

// The total rate and change of those of the first `count` servers that are in this zone.
spec fn Writer.rate_in(self, zone: Str, pool: Pool, zones: [ZoneId], count: Size) -> Int {
  require count <= zones.size == pool.size()

  if count == 0 { return 0 }
  @rate_in(zone, pool, zones, count - 1)
    + if @servers.is_zone(zones[count - 1], zone) { pool.rates[count - 1] } else { 0 }
}

spec fn Writer.change_in(
  self,
  zone: Str,
  shift: Shift,
  pool: Pool,
  zones: [ZoneId],
  count: Size,
) -> Int {
  require count <= zones.size

  if count == 0 { return 0 }
  @change_in(zone, shift, pool, zones, count - 1)
    + if @servers.is_zone(zones[count - 1], zone) {
      shift.change_in(pool, count - 1, @chosen)
    } else {
      0
    }
}

// One service's routes that change, in order. `zones` has each server's.
fn Writer.routes_of(self, shift: Shift, pool: Pool, zones: [ZoneId]) -> List<Route> {
  require zones.size == pool.size()
  claim if shift.is_lawful(pool, @chosen) { result.sum(route => route.change) == 0 }
  claim every route in result {
    route.rate == @rate_in(route.zone, pool, zones, zones.size)
      and route.change == @change_in(route.zone, shift, pool, zones, zones.size)
      and route.change != 0
  }

  claim every zone: Text {
    @change_in(zone, shift, pool, zones, zones.size) == 0
      or any route in result { route.zone == zone }
  }

  var totals = Map<Str, Route>()
  for at, id in zones {
    invariant totals.values().sum(route => route.change)
      == range_list(0, at).sum(i => shift.change_in(pool, i, @chosen))
    invariant every zone: Text {
      if totals.get(zone) is some(total) {
        total.zone == zone
          and total.rate == @rate_in(zone, pool, zones, at)
          and total.change == @change_in(zone, shift, pool, zones, at)
      } else {
        @rate_in(zone, pool, zones, at) == 0 and @change_in(zone, shift, pool, zones, at) == 0
      }
    }

    zone = @servers.zone_name(id)
    edit total = totals.get_or_insert(zone, Route { zone })
    total.rate += pool.rates[at]
    total.change += shift.change(at, pool.roles[at], pool.reading(at), @chosen)
  }

  proof plan.changes_cancel(shift, pool, @chosen, zones.size)
  var found = totals.values()
  found.retain(route => route.change != 0)
  found.sort_by(route => route.zone)
  found
}

fn add_name(edit out: List<u8>, name: Str) {
  if part.needs_quotes(name) { return out.extend(rows.cells_of([name])) }
  out.extend(name)
  out.push(',')
}

fn add_numbers(edit out: List<u8>, route: Route) {
  var line = [u8(0); 4 * number_room]
  var at = put_text(edit line, units.put_thousandths(edit line, 0, u64(route.rate)), ",")
  if route.change < 0 { at = put_text(edit line, at, "-") }
  at = put_text(edit line, units.put_thousandths(edit line, at, u64(route.change.abs())), ",")
  at = units.put_thousandths(edit line, at, u64(route.rate + route.change))
  out.extend(line[..at])
  out.push('\n')
}

fn Writer.text_of(self, batch: Batch) -> List<u8> {
  var out = List<u8>()
  for at in batch.start..batch.end {
    (service, shift) = (@servers.services[at], @shifts[at])
    if shift.amount == 0 { continue }
    zones = @servers.zones(service.runs)
    for route in @routes_of(shift, @servers.pool(service.runs), zones) {
      add_name(edit out, service.name)
      add_name(edit out, route.zone)
      add_numbers(edit out, route)
    }
  }

  out
}

// No more than this many batches' text is held at once.
const held_batches = 16

// Passes the text to `add`, in pieces. Only tests change `batch_work`.
pub fn Writer.write<E>(self, batch_work: Int = usual_work, add: fn([u8]) fails E) {
  add(header)
  for batches in batches_of(@servers.services, batch_work).chunks(held_batches) {
    for text in parallel.map(batches, batch => @text_of(batch)) { add(text) }
  }
}
