// Writes each server's predicted state as CSV, for a program to read or apply.
import csv
import io
import ./fleet { Fleet, Label }
import ./model { Limits, Reading }
import ./policy { Role }
import ./plan { Shift }
import ./units

const header = "server,service,zone,role,rps,change_rps,new_rps,"
  + "load_percent,delay_ms,memory_percent,past_limit\n"

type Thousandths = Decimal(3)
type Tenths = Decimal(1)

fn thousandths(count: Int) -> Text { Thousandths.units(count).text().without_trailing_zeros() }

// It's empty for a server that has none of the resource.
fn percent_cell(part: i128, whole: Int) -> Text {
  if whole == 0 { "" } else { Tenths.units(units.permille_up(part, whole)).text() }
}

fn add_row(
  edit out: Text,
  service: Str,
  server: Label,
  role: Role,
  reading: Reading,
  change: Int,
  limits: Limits,
) {
  forecast = model.predict(reading, change, limits)
  cells: List<Text> = [
    server.name,
    service,
    server.zone,
    if role.is_source() { "source" } else { role.name },
    thousandths(reading.rate),
    thousandths(change),
    thousandths(forecast.rate),
    percent_cell(forecast.rate, reading.capacity),
    if forecast.delay_micros is some(micros) { thousandths(micros) } else { "" },
    percent_cell(forecast.memory_hundredths, Int(reading.memory) * 100),
    units.limits_passed(forecast.verdict),
  ]

  csv.add_exact_row(edit out, cells, ',', :lf)
}

pub fn write(servers: Fleet, shifts: [Shift], limits: Limits, add: fn([u8]) fails io.Error) {
  require shifts.size == servers.services.size

  add(header)
  var out = ""
  for i, service in servers.services {
    pool = servers.pool(service)
    for at, change in shifts[i].changes(pool) {
      add_row(
        edit out,
        service.name,
        servers.label(service, at),
        pool.roles[at],
        pool.reading(at),
        change,
        limits,
      )
    }

    add(out)
    out.clear()
  }
}
