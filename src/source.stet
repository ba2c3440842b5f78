// A snapshot's bytes, which any core can read at any offset.
import io
import ./complaint { Refusal }

pub type Source = file(read io.File, size: Size) | bytes([u8])

pub fn Source.size(self) -> Size {
  match self {
    :file(_, size) => size
    :bytes(bytes) => bytes.size
  }
}

// The failure for a file that no longer has what it had. It's the one that std gives for that too.
pub fn Source.changed(self) -> io.Error {
  :file(file, _) = self else panic("bytes in memory don't change")
  file.error(:changed)
}

// Reads as much as there is from `at`, and returns how much that was.
pub fn Source.read(self, at: Size, edit into: [u8]) -> Size {
  size = min(into.size, @size() - at)
  match self {
    :file(file, _) => if file.read_at(at, edit into[..size]) < size { fail @changed() }
    :bytes(bytes) => into[..size].copy_from(bytes[at..at + size])
  }

  size
}

pub fn Source.ends_in_line_break(self) -> Bool {
  if @size() == 0 { return false }
  var last = [u8(0)]
  _ = @read(@size() - 1, edit last)
  last[0] == '\n'
}

// The bytes from `at` up to the next line feed.
pub fn Source.line_at(self, at: Size) -> List<u8> {
  var room: Size = 128
  loop {
    var line = List.filled(room, u8(0))
    size = @read(at, edit line)
    line.truncate(line[..size].find_or_end('\n'))
    if line.size < room { return line }
    room *= 4
  }
}

// Calls `study` with the bytes of the snapshot at `path`, or of standard input. If those change
// before it ends, neither its result nor its failure counts:
// - A named file gets a second read, and is refused if it changes during that too.
// - A file on standard input has just one read, so it's refused at once.
// - A pipe isn't watched, and so is never refused.
pub fn with_source<T: Owned, E>(path: Path?, study: fn(Source) -> T fails E | io.Error) -> T {
  last_read = match path {
    some(name) if is_file(name) => study_in_place(name, study) else study_copy(path, study)
    else => study_copy(path, study)
  }

  last_read else fail Refusal { message: "the snapshot is still being written" }
}

fn is_file(path: Path) -> Bool { io.stat(path)?.kind is some(:file) }

// Reads the file as `study` asks for it, which saves memory. Returns none if the file changes.
fn study_in_place<T: Owned, E>(path: Path, study: fn(Source) -> T fails E | io.Error) -> T? {
  file = io.open(path)
  unless_changed(
    () => file.stat(),
    () => {
      // A file with no size, such as one in /proc, may still have bytes.
      size = file.stat().size
      if size == 0 { study(:bytes(file.reader().read_all())) } else { study(:file(file, size)) }
    },
  )
}

// Reads the whole snapshot into memory first. Returns none if it's a file, and changes.
fn study_copy<T: Owned, E>(path: Path?, study: fn(Source) -> T fails E | io.Error) -> T? {
  if open_file(path) is some(file) {
    return unless_changed(() => file.stat(), () => study(:bytes(file.reader().read_all())))
  }

  unless_changed(
    () => if path is none { stat_of_stdin() } else { none },
    () => study(:bytes(io.reader_or_stdin(path).read_all())),
  )
}

// It's none for what can only be read in order, such as a pipe.
fn open_file(path: Path?) -> io.File? {
  name = path else return io.open_stdin()
  if is_file(name) { io.open(name) } else { none }
}

// Standard input has to be read in order if it's partly read or open for writing, but may still be
// a file. Where the system won't say, it's taken for a pipe.
fn stat_of_stdin() -> io.Stat? {
  stat = try (io.stat("/dev/stdin") catch _ { none })
  if stat.kind is :file { stat } else { none }
}

// Returns none if the file changes, whether `stat` shows that or a read in `work` runs into it.
fn unless_changed<T: Owned, E>(
  stat: fn() -> io.Stat? fails io.Error,
  work: fn() -> T fails E | io.Error,
) -> T? {
  before = stat()
  found = work() catch failure {
    if failure is io.Error { reason: :changed, .. } or stat() != before { return none }
    fail failure
  }

  if stat() == before { found } else { none }
}
