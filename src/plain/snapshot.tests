// The plain version of reading a snapshot, which keeps a record for each server.
import csv
import unicode
import ../model { Megabytes, Rate, Reading }

pub data Server { name: Text, zone: Text, reading: Reading, age: Duration, line: Int = 0 }
pub data Service { name: Text, servers: List<Server> }

pub data Invalid { line: Int, reason: Text }

const a_name = "a name"
const a_rate = "a number from 0 to 2000000"
const a_size = "a whole number from 0 to 4294967295"

table Column     | holds: Str {
  server         | a_name
  service        | a_name
  zone           | a_name
  capacity_rps   | a_rate
  rps            | a_rate
  memory_mb      | a_size
  memory_used_mb | a_size
  age_s          | "a number of seconds, 0 or more"
}

type Rounding = down | up

// Reads a number such as 12.5 as a count of thousandths.
fn parse_thousandths(text: Str, rounding: Rounding) -> Int? {
  (whole, fraction) = text.cut('.')
  var thousandths = try (try whole.parse_digits(10)).checked_mul(1000)
  digits = fraction else return thousandths
  if digits.is_empty() or not digits.bytes.all(byte => byte.is_digit()) { return none }

  var part = 0
  for at in 0..3 {
    part = part * 10 + if digits.get(at) is some(digit) { digit - '0' } else { 0 }
  }

  if rounding is :up and digits.size > 3 and digits.bytes[3..].any(digit => digit != '0') {
    part += 1
  }

  thousandths.checked_add(part)
}

// One row's cells. `positions` says where each Column is among them.
type Row { cells: [Text], positions: [Size], line: Int }

fn Row.cell(self, column: Column) -> Str { @cells[@positions[Int(column)]] }

fn Row.invalid(self, column: Column) -> Invalid {
  Invalid { line: @line, reason: "{column.name} has to be {column.holds}, not \"{@cell(column)}\"" }
}

// A space after a comma would otherwise make a second zone with the same name to the eye.
fn Row.name(self, column: Column) -> Str {
  name = @cell(column)
  if name.is_empty() or unicode.trim(name).size != name.size { fail @invalid(column) }
  name
}

fn Row.rate(self, column: Column, rounding: Rounding) -> Rate {
  thousandths = parse_thousandths(@cell(column), rounding) else fail @invalid(column)
  Rate.of(thousandths) else fail @invalid(column)
}

fn Row.megabytes(self, column: Column) -> Megabytes {
  number = @cell(column).parse_digits(10) else fail @invalid(column)
  Megabytes.of(number) else fail @invalid(column)
}

// Digits past the third decimal place are rounded in the direction that makes a shift less safe.
fn Row.server(self) -> Server {
  zone = @name(:zone)
  Server {
    name: @name(:server),
    zone,
    reading: Reading {
      capacity: @rate(:capacity_rps, :down),
      rate: @rate(:rps, :up),
      memory: @megabytes(:memory_mb),
      memory_used: @megabytes(:memory_used_mb),
    },
    age: Duration.from_ms(parse_thousandths(@cell(:age_s), :up) else fail @invalid(:age_s)),
    line: @line,
  }
}

// A server that's listed twice would have its capacity counted twice.
fn check_unique(text: Str, positions: [Size]) {
  var reader = csv.named_reader(text, ','), names = Set<Text>()
  while reader.next() {
    name = reader.row[positions[Int(Column.server)]]
    if not names.add(name) {
      fail Invalid { line: reader.line, reason: "the server {name} is listed twice" }
    }
  }
}

// Reads the next row, which can't have a CR or LF in any cell.
fn next_line(edit reader: csv.Reader) -> Bool {
  var has_row = true, has_break = true
  {
    has_row = reader.next()
    has_break = has_row and reader.row.join("").bytes.any(byte => byte is '\r' | '\n')
  } catch csv.ParseError { kind: :bare_cr, .. } {}

  if has_break {
    fail Invalid { line: reader.line, reason: "a cell can't have a line break (CR or LF) in it" }
  }

  has_row
}

fn read_services(text: Str) -> List<Service> {
  var header = csv.reader(text, ',')
  _ = next_line(edit header)
  var reader = csv.named_reader(text, ',')
  positions = Column.all.map(column => {
    Size(reader.names.find_where(name => name == column.name) else fail Invalid {
      line: reader.line,
      reason: "the header has no column called {column.name}",
    })
  })

  var services = List<Service>(), service_at = Map<Text, Size>()
  while next_line(edit reader) {
    row = Row { cells: reader.row, positions, line: reader.line }
    server = row.server()
    service = row.name(:service)
    at = service_at.get_or_insert(service, services.size)
    if at == services.size { services.push(Service { name: service, servers: [] }) }
    services[at].servers.push(server)
  }

  check_unique(text, positions)
  services.sort_by(service => service.name[..])
  services
}

// Returns the services in order of name, each with its servers in the snapshot's order.
pub fn parse(text: Str) -> List<Service> {
  read_services(text) catch csv.ParseError(e) {
    fail Invalid { line: e.line, reason: "{e.kind.message()}" }
  }
}
