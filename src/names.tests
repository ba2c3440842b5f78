test "each name has one id" (seed: Seed, texts: List<Text>) {
  var names = Names(seed), ids = Map<Text, Int>()
  for text in texts + texts {
    expect (names.find(text) is none) == not ids.has(text)
    expect names.add(text) == ids.get_or_insert(text, ids.size)
  }

  expect names.list == ids.keys()
}

test "names that differ only in size are told apart, as the table grows" {
  var names = Names(1)
  for _ in 0..2 {
    for size in 0..300 { expect names.add("\u{0}".repeat(size)) == size }
  }
}

test "every byte of a name changes its hash" {
  var hashes = Set<u64>()
  for size in 0..50 {
    var name = List.filled(size, u8('a'))
    expect hashes.add(hash(name, 0x9e37_79b9_7f4a_7c15))
    for at in 0..size {
      name[at] = 'b'
      expect hashes.add(hash(name, 0x9e37_79b9_7f4a_7c15))
      name[at] = 'a'
    }
  }
}

test "a guess is right or none, whatever follows the name" (seed: Seed, after: u64) {
  texts = List.filled_by(20, size => "a".repeat(size + 1))
  var names = Names(seed)
  for text in texts[..10] + texts[14..] { _ = names.add(text) }
  for text in texts {
    bytes = concat([text, after.le_bytes(), after.le_bytes()])
    var probes = Probes {}, ids = [u32(0); max_rows + 32]
    probes.set(0, [bytes.load_le64(0); lanes], [bytes.load_le64(8); lanes], [u64(text.size); lanes])
    names.guess(edit probes, 1, edit ids)
    guessed = ids[0]
    expect guessed == no_guess or guessed == names.find(text)
  }
}

test "names that differ in a few digits have different hashes" (seed: Seed) {
  var hashes = Set<u64>()
  for n in 0..1000 {
    expect hashes.add(hash("host-00{n / 100}-00{n / 10 % 10}-00{n % 10}", seed))
  }
}
