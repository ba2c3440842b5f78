import file_details
import system { FakeDisk, FakeStdin }
import tasks

with Fs, Disk, FileInfo, FileControl = FakeDisk.new(), Stdin = FakeStdin.new([])

test "a line is read whole, however long it is" {
  line = "x".repeat(each(0, 1, 127, 128, 129, 600))
  text = "a\n" + line + each("", "\n", "\nb")
  expect Source.bytes(text.bytes).line_at(2) == line.bytes
}

test "a file's ending is judged as the file ends up" {
  (first, last) = (each("a", "a\n"), each("", "ab", "ab\r", "ab\n", "ab\r\n"))
  io.save("fleet.csv", first)
  ends_well = with_source("fleet.csv", from => {
    found = from.ends_in_line_break()
    if from is :file(_, _) {
      file = io.open_to_write("fleet.csv")
      file.write_at(0, last)
      file.resize(last.size)
    }

    found
  })

  expect ends_well == last.ends_with("\n")
}

test "a file that's cut short isn't read as if it still had its end" {
  io.save("fleet.csv", "first\n")
  var lines = List<List<u8>>()
  with_source("fleet.csv", from => {
    if from is :file(_, _) { io.open_to_write("fleet.csv").resize(3) }
    lines.push(from.line_at(0))
  })

  expect lines == [copy "fir".bytes]
}

test "a file that changes while it's studied is studied again" {
  io.save("fleet.csv", "first\n")
  var calls = 0
  line = with_source("fleet.csv", from => {
    calls += 1
    if calls == 1 { io.open_to_write("fleet.csv").write_at(0, "the second\n") }
    from.line_at(0)
  })

  expect calls == 2 and line == "the second".bytes
}

data Refused { line: Text }

test "a file that's finished while it's studied isn't refused for being unfinished" {
  io.save("fleet.csv", "fir")
  line = with_source("fleet.csv", from => {
    if from is :file(_, _) { io.open_to_write("fleet.csv").write_at(3, "st\n") }
    if from.size() == 3 { fail Refused { line: "fir" } }
    from.line_at(0)
  })

  expect line == "first".bytes
}

test "an answer or a refusal is for the file as it ends up" {
  (last, refused) = (each("first", "fir", "the second"), each("first", "fir", "the second"))
  io.save("fleet.csv", "first")
  var calls = 0
  outcome = with_source("fleet.csv", from => {
    line = from.line_at(0).utf8_lossy()
    calls += 1
    if line != last {
      file = io.open_to_write("fleet.csv")
      file.write_at(0, last)
      file.resize(last.size)
    }

    if line == refused { fail Refused { line } }
    "answered {line}"
  }) catch Refused(e) {
    "refused {e.line}"
  }

  expect outcome == if last == refused { "refused {last}" } else { "answered {last}" }
  expect calls == if last == "first" { 1 } else { 2 }
}

// What a collector does to the snapshot while it's being studied.
type Step = rest | append | overwrite | cut | empty | rename

// Returns whether that wrote to or resized a file that was already open.
fn Step.take_on(self, path: Path) -> Bool {
  _ = tasks.sleep(1s)
  had = io.read(path)
  match self {
    :rest => return false
    :append => io.open_to_write(path).add("more")
    :overwrite => io.open_to_write(path).write_at(0, had.map(byte => byte + 1))
    :cut => io.open_to_write(path).resize(had.size / 2)
    :empty => io.open_to_write(path).resize(0)
    :rename => {
      io.save(path, "another")
      return false
    }
  }

  self is not :overwrite or not had.is_empty()
}

// How the snapshot is given. `in_order` is standard input that can't be opened as a file.
type Way = named | redirected | in_order

test "an answer or a complaint is only ever for a file that was at rest for its last read" {
  (way, start) = (each(Way.all), each("", "first"))
  (steps, is_faulty) = ([each(Step.all), each(Step.all)], each(false, true))
  io.save("fleet.csv", start)
  if way is :redirected {
    Stdin.open_file.answer_next(:ok(io.open("fleet.csv").into_handle()))
  }

  if way is :in_order {
    Stdin.input = copy start.bytes
    io.make_folders("/dev")

    // The real /dev/stdin stays with the open file, even if another takes its name.
    file_details.make_hard_link("fleet.csv", "open.csv")
    file_details.make_symlink("/here/open.csv", "/dev/stdin")
  }

  var reads = List<(Text, Bool)>()
  outcome: Text? = with_source(if way is :named { "fleet.csv" } else { none }, from => {
    had = io.read_text("fleet.csv")
    reads.push((had, steps[reads.size].take_on("fleet.csv")))
    line = from.line_at(0).utf8_lossy()
    if is_faulty { fail Refused { line } }
    line
  }) catch failure {
    match failure {
      Refused(e) => e.line
      Refusal(e) => {
        expect e.message == "the snapshot is still being written"
        none
      }
      io.Error(e) => fail e
    }
  }

  (had, has_changed) = reads[reads.size - 1]
  expect outcome == if has_changed { none } else { had }
  expect reads.size == if way is :named and reads[0].1 { 2 } else { 1 }
}
