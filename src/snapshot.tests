const header = "server,service,zone,capacity_rps,rps,memory_mb,memory_used_mb,age_s\n"

test parse_thousandths {
  "12", :up                     => 12_000
  "12.5", :down                 => 12_500
  "0.001", :up                  => 1
  "0.0010", :up                 => 1
  "0.00101", :up                => 2
  "0.00199", :down              => 1
  "0.9999", :up                 => 1000
  "", :up                       => none
  "1.", :up                     => none
  ".5", :up                     => none
  "-1", :up                     => none
  "1.2.3", :up                  => none
  "1e3", :up                    => none
  "NaN", :up                    => none
  "9223372036854775.808", :down => none
}

test "servers are grouped by service" {
  services = parse("{header}w1,web,east,100,1,8,4,0\nd1,db,east,1,1,1,1,1\nw2,web,west,1,1,1,1,1")
  expect services.map(service => (service.name, service.servers.map(server => server.name)))
    == [("db", ["d1"]), ("web", ["w1", "w2"])]
}

test "columns are found by name, in a spreadsheet's CSV" {
  text = "\u{feff}age_s,rack,rps,capacity_rps,memory_used_mb,memory_mb,zone,service,server\r\n"
    + "1.5,r9,20.0001,99.9999,4,8,\"east, hall 2\",web,w1\r\n\r\n"
  reading = Reading { capacity: 99_999, rate: 20_001, memory: 8, memory_used: 4 }
  expect parse(text)[0].servers
    == [Server { name: "w1", zone: Frozen.of("east, hall 2"), reading, age: 1500ms }]
}

fn complaint(text: Str) -> Text {
  _ = parse(text) catch e { return "{e.line}: {e.reason}" }
  "accepted"
}

fn row_complaint(row: Str) -> Text { complaint("{header}a,web,east,1,1,1,1,1\n{row}\n") }

test row_complaint {
  "b,web,east,2000000,2000000,4294967295,0,0" => "accepted"
  "a,db,west,1,1,1,1,1"                       => "3: the server a is listed twice"
  ",web,east,1,1,1,1,1"                       => `3: server has to be a name, not ""`
  "b,,east,1,1,1,1,1"                         => `3: service has to be a name, not ""`
  "b,web, east,1,1,1,1,1"                     => `3: zone has to be a name, not " east"`
  "b,web,east,,1,1,1,1"                       => `3: capacity_rps has to be a number from 0 to 2000000, not ""`
  "b,web,east,1,2000000.001,1,1,1"            => `3: rps has to be a number from 0 to 2000000, not "2000000.001"`
  "b,web,east,1,1,4294967296,1,1"             => `3: memory_mb has to be a whole number from 0 to 4294967295, not "4294967296"`
  "b,web,east,1,1,1,1,-1"                     => `3: age_s has to be a number of seconds, 0 or more, not "-1"`
  "b,web,east,1,1,1,1"                        => "3: a row has a different number of cells than the header"
  "\"b,web,east,1,1,1,1,1"                    => "3: a quote isn't closed"
}

expect complaint("") == "1: the header has no column called server"
expect complaint(header.replace("age_s", "age")) == "1: the header has no column called age_s"
