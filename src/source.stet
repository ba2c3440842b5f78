// A snapshot's bytes, which any core can read at any offset.
import io

pub type Source = file(read io.File, size: Size) | bytes([u8])

pub fn Source.size(self) -> Size {
  match self {
    :file(_, size) => size
    :bytes(bytes) => bytes.size
  }
}

// The failure for a file that no longer has what it had.
pub fn Source.changed(self) -> io.Error {
  :file(file, _) = self else panic("bytes in memory don't change")
  file.error(:changed)
}

// Reads as much as there is from `at`, and returns how much that was.
pub fn Source.read(self, at: Size, edit into: [u8]) -> Size {
  size = min(into.size, @size() - at)
  match self {
    :file(file, _) => if file.read_at(at, edit into[..size]) < size { fail @changed() }
    :bytes(bytes) => into[..size].copy_from(bytes[at..at + size])
  }

  size
}

pub fn Source.ends_in_line_break(self) -> Bool {
  if @size() == 0 { return false }
  var last = [u8(0)]
  _ = @read(@size() - 1, edit last)
  last[0] == '\n'
}

// The bytes from `at` up to the next line feed.
pub fn Source.line_at(self, at: Size) -> List<u8> {
  var room: Size = 128
  loop {
    var line = List.filled(room, u8(0))
    size = @read(at, edit line)
    line.truncate(line[..size].find_or_end('\n'))
    if line.size < room { return line }
    room *= 4
  }
}

pub data StillBeingWritten {}

// If the file that `stat` describes changes, that's the failure, whether `work` gave an answer or
// failed.
fn unless_changed<T: Owned, E>(
  stat: fn() -> io.Stat? fails io.Error,
  work: fn() -> T fails E | io.Error,
) -> T {
  before = stat()
  found = (work() catch io.Error { reason: :changed, .. } {
    fail StillBeingWritten {}
  }) catch failure {
    if stat() != before { fail StillBeingWritten {} }
    fail failure
  }

  if stat() != before { fail StillBeingWritten {} }
  found
}

// It's none for what can only be read in order, such as a pipe.
fn open_plain_file(path: Path?) -> io.File? {
  name = path else return io.open_stdin()
  if io.stat(name)?.kind is some(:file) { io.open(name) } else { none }
}

// Standard input has to be read in order if it's partly read or open for writing, but may still be
// a file. Where the system won't say, it's taken for a pipe.
fn stat_of_stdin() -> io.Stat? {
  stat = try (io.stat("/dev/stdin") catch _ { none })
  if stat.kind is :file { stat } else { none }
}

// A file with no size, such as one in /proc, may still have bytes.
fn study_in_place<T: Owned, E>(file: io.File, study: fn(Source) -> T fails E | io.Error) -> T {
  size = file.stat().size
  if size == 0 { study(:bytes(file.reader().read_all())) } else { study(:file(file, size)) }
}

// Calls `study` with the file's bytes, or with standard input's. A named file is read in place, and
// some of its rows twice, so if it changes meanwhile, `study` starts again on a copy in memory.
// Standard input is only read as such a copy. If a file changes while its copy is made or studied,
// there's no answer.
pub fn with_source<T: Owned, E>(path: Path?, study: fn(Source) -> T fails E | io.Error) -> T {
  if path is not none and open_plain_file(path) is some(file) {
    {
      return unless_changed(() => file.stat(), () => study_in_place(file, study))
    } catch StillBeingWritten(_) {}
  }

  if open_plain_file(path) is some(file) {
    return unless_changed(() => file.stat(), () => study(:bytes(file.reader().read_all())))
  }

  unless_changed(
    () => if path is none { stat_of_stdin() } else { none },
    () => study(:bytes(io.reader_or_stdin(path).read_all())),
  )
}
