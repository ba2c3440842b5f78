import ./fixtures { default_limits, header }
import ./fleet { Label }

test parse_thousandths {
  "12", :up                     => 12_000
  "12.5", :down                 => 12_500
  "0.001", :up                  => 1
  "0.0010", :up                 => 1
  "0.00101", :up                => 2
  "0.00199", :down              => 1
  "0.9999", :up                 => 1000
  "", :up                       => none
  "1.", :up                     => none
  ".5", :up                     => none
  "-1", :up                     => none
  "1.2.3", :up                  => none
  "1e3", :up                    => none
  "NaN", :up                    => none
  "9223372036854775.808", :down => none
}

fn read(text: Str, max_age: Duration = 60s, label_bytes: Size = 1000) -> Fleet {
  parse(text, Policy { zones: [], max_age, limits: default_limits }, 1, label_bytes)
}

fn server_names(servers: Fleet) -> List<(Text, List<Text>)> {
  servers.services.map(
    each => (each.name, List.filled_by(each.size, at => servers.label(:bytes([]), each, at).name))
  )
}

test "servers are grouped by service" {
  text = "{header}w1,web,east,100,1,8,4,0\nd1,db,east,1,1,1,1,1\nw2,web,west,1,1,1,1,1"
  expect server_names(read(text, label_bytes: each(1, 1000)))
    == [("db", ["d1"]), ("web", ["w1", "w2"])]
}

test "a service's servers stay in order across blocks and parts" (count: u8, label_bytes: u8) {
  rows = List.filled_by(count, at => "s{at},{at % 3},east,{at},1,1,1,1\n")
  servers = read(header + rows.join(""), label_bytes: label_bytes)
  for first, service in servers.services {
    numbers = List.filled_by(count, at => at).filter(at => at % 3 == first)
    expect server_names(servers)[first].1 == numbers.map(at => "s{at}")
    expect servers.pool(service.runs).capacities == numbers.map(at => Rate(at * 1000))
  }
}

test "columns are found by name, in a spreadsheet's CSV" {
  text = "\u{feff}age_s,rack,rps,capacity_rps,memory_used_mb,memory_mb,zone,service,server\r\n"
    + "1.5,r9,20.0001,99.9999,4,8,\"east, hall 2\",web,w1\r\n\r\n"
  reading = Reading { capacity: 99_999, rate: 20_001, memory: 8, memory_used: 4 }
  servers = read(text, 1500ms)
  service = servers.services[0]
  expect servers.label(:bytes([]), service, 0) == Label { name: "w1", zone: "east, hall 2" }
  expect servers.pool(service.runs).reading(0) == reading
  expect servers.pool(service.runs).roles == [:receiver]
  expect read(text, 1499ms).pool(service.runs).roles == [:stale]
}

fn complaint(text: Str) -> Text {
  _ = read(text) catch e { return "{e.line}: {e.reason}" }
  "accepted"
}

fn row_complaint(row: Str) -> Text { complaint("{header}a,web,east,1,1,1,1,1\n{row}\n") }

test row_complaint {
  "b,web,east,2000000,2000000,4294967295,0,0" => "accepted"
  "a,db,west,1,1,1,1,1"                       => "3: the server a is listed twice"
  ",web,east,1,1,1,1,1"                       => `3: server has to be a name, not ""`
  "b,,east,1,1,1,1,1"                         => `3: service has to be a name, not ""`
  "b,web, east,1,1,1,1,1"                     => `3: zone has to be a name, not " east"`
  "b,web,east,,1,1,1,1"                       => `3: capacity_rps has to be a number from 0 to 2000000, not ""`
  "b,web,east,1,2000000.001,1,1,1"            => `3: rps has to be a number from 0 to 2000000, not "2000000.001"`
  "b,web,east,1,1,4294967296,1,1"             => `3: memory_mb has to be a whole number from 0 to 4294967295, not "4294967296"`
  "b,web,east,1,1,1,1,-1"                     => `3: age_s has to be a number of seconds, 0 or more, not "-1"`
  "b,web,east,1,1,1,1"                        => "3: a row has a different number of cells than the header"
  "\"b,web,east,1,1,1,1,1"                    => "3: a quote isn't closed"
}

expect complaint("") == "1: the header has no column called server"
expect complaint(header.replace("age_s", "age")) == "1: the header has no column called age_s"

test "a complaint about the header has the header's line" {
  blanks = each(0..3)
  expect complaint(each("\n", "\r\n").repeat(blanks) + "server" + each("", "\n", "\n\na\n"))
    == "{blanks + 1}: the header has no column called service"
}

test "a line break is found in quotes, and only there, however far they reach" {
  (before, inside) = ("x".repeat(each(0, 1, 61, 62, 63, 64)), "x".repeat(each(0, 1, 62, 63, 200)))
  (ending, quote) = (each("\n", "\r"), each("", "\"\""))
  expect has_quoted_line_break("{before}\"{inside}{quote}{ending}\"\n")
  expect not has_quoted_line_break("{before}\"{inside}{quote}\"{ending}".repeat(each(1, 5)))
}
