// Writes each server's predicted state as CSV, for a program to read or apply.
import csv
import io
import ./model
import ./plan { Plan }
import ./policy { Policy }
import ./snapshot { Server, Service }
import ./units { thousandths }

const header = "server,service,zone,role,rps,change_rps,new_rps,"
  + "load_percent,delay_ms,memory_percent,past_limit\n"

// It's empty for a server that has none of the resource.
fn percent_cell(part: i128, whole: Int) -> Text {
  if whole == 0 { "" } else { units.tenths(units.permille_up(part, whole)) }
}

fn add_row(edit out: Text, service: Str, server: Server, change: Int, policy: Policy) {
  reading = server.reading
  forecast = model.predict(reading, change, policy.limits)
  cells: List<Text> = [
    server.name,
    service,
    server.zone,
    if server.role(policy).is_source() { "source" } else { server.role(policy).name },
    thousandths(reading.rate),
    thousandths(change),
    thousandths(forecast.rate),
    percent_cell(forecast.rate, reading.capacity),
    if forecast.delay_micros is some(micros) { thousandths(micros) } else { "" },
    percent_cell(forecast.memory_hundredths, Int(reading.memory) * 100),
    units.limits_passed(forecast.verdict),
  ]

  csv.add_exact_row(edit out, cells, ',', :lf)
}

pub fn write(services: [Service], plans: [Plan], policy: Policy, add: fn([u8]) fails io.Error) {
  require plans.size == services.size

  add(header)
  var out = ""
  for i, service in services {
    for at, server in service.servers {
      change = plans[i].shift.change(at, server.role(policy), server.reading)
      add_row(edit out, service.name, server, change, policy)
    }

    add(out)
    out.clear()
  }
}
