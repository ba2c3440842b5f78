test "each name has one id" (seed: Seed, texts: List<Text>) {
  var names = Names(seed), ids = Map<Text, Int>()
  for text in texts + texts {
    expect (names.find(text) is none) == not ids.has(text)
    expect names.add(text) == ids.get_or_insert(text, ids.size)
  }

  expect names.list == ids.keys()
}

test "names that differ only in size are told apart, as the table grows" {
  var names = Names(1)
  for _ in 0..2 {
    for size in 0..300 { expect names.add("\u{0}".repeat(size)) == size }
  }
}

test "every byte of a name changes its hash" {
  var hashes = Set<u64>()
  for size in 0..50 {
    var name = List.filled(size, u8('a'))
    expect hashes.add(hash(name, 1))
    for at in 0..size {
      name[at] = 'b'
      expect hashes.add(hash(name, 1))
      name[at] = 'a'
    }
  }
}
