import ./fixtures { east, header }
import ./load

fn look_alike(a: Str, b: Str) -> Bool { key(a) == key(b) }

test look_alike {
  "east", "EAST"                                 => true
  "straße", "STRASSE"                            => true
  "οδος", "ΟΔΟΣ"                                 => true
  "\u{212a}yiv", "kyiv"                          => true
  "zürich", "ZU\u{308}RICH"                      => true
  "e\u{323}\u{302}", "e\u{302}\u{323}"           => true
  "e\u{302}\u{34f}\u{323}", "\u{1ec7}"           => true
  "\u{200b} \u{200b}\u{3000}east \u{ad}", "east" => true
  "ea\u{fe0f}st\u{3164}\u{e0100}", "east"        => true
  "\u{200b}", "\u{2060}"                         => true
  "zürich", "zurich"                             => false
  "us-east", "us_east"                           => false
  "hall 2", "hall2"                              => false
  "hall 2", "hall\u{a0}2"                        => false
  "hall \u{200b} 2", "hall 2"                    => false
  "\u{ff45}ast", "east"                          => false
  "\u{435}ast", "east"                           => false
  "east\u{0}", "east"                            => false
}

test "an invisible character never changes a key, even one that's all ASCII" {
  for code in 0..128 {
    name = "{Char(u8(code))}a{Char(u8(code))}"
    expect look_alike(name, name + "\u{200b}")
  }
}

// Each zone has one server, and the first of those is called "North".
fn found(zones: [Text], drained: Text, excluded: [Text], max_parts: Size) -> Pair? {
  var text = Text(header)
  for at, zone in zones {
    text.add("{if at == 0 { "North" } else { "s{at}" }},web,{zone},1,1,1,1,1\n")
  }

  chosen = Policy { ..east, zones: [drained], excluded: Set.of(excluded) }
  settings = load.Settings { seed: 1, part_bytes: 1, max_parts }
  find(load.read(:bytes(text.bytes), chosen, settings), chosen)
}

test "the zones that are named are the first in the snapshot, however it's divided" {
  zones: List<Text> = ["s", "WEST", "East", "west", "EAST", "West", "east"]
  parts = each(1..9)
  expect found(zones, "east", [], parts) == Pair { open: "East", closed: "east" }
  expect found(zones, "east", ["East"], parts) == Pair { open: "EAST", closed: "East" }
  expect found(zones, "east", ["West", "west"], parts) == Pair { open: "WEST", closed: "west" }
  expect found(zones, "east", ["East", "EAST"], parts) is none
}

test "a zone that looks like an excluded server is no fault" {
  expect found(["east", "north"], "east", ["North"], 1) is none
}
