// A snapshot's bytes, which any core can read at any offset.
import file_details
import io

pub type Source = file(read io.File, size: Size) | bytes([u8])

pub fn Source.size(self) -> Size {
  match self {
    :file(_, size) => size
    :bytes(bytes) => bytes.size
  }
}

// The failure for a file that no longer has what it had.
pub fn Source.changed(self) -> io.Error {
  :file(file, _) = self else panic("bytes in memory don't change")
  file.error(:changed)
}

// Reads as much as there is from `at`, and returns how much that was.
pub fn Source.read(self, at: Size, edit into: [u8]) -> Size {
  size = min(into.size, @size() - at)
  match self {
    :file(file, _) => if file.read_at(at, edit into[..size]) < size { fail @changed() }
    :bytes(bytes) => into[..size].copy_from(bytes[at..at + size])
  }

  size
}

pub fn Source.ends_in_line_break(self) -> Bool {
  if @size() == 0 { return false }
  var last = [u8(0)]
  _ = @read(@size() - 1, edit last)
  last[0] == '\n'
}

// The bytes from `at` up to the next line feed.
pub fn Source.line_at(self, at: Size) -> List<u8> {
  var room: Size = 128
  loop {
    var line = List.filled(room, u8(0))
    size = @read(at, edit line)
    line.truncate(line[..size].find_or_end('\n'))
    if line.size < room { return line }
    room *= 4
  }
}

// Whether `other` is the file at `path`, or with no path, the one that's on standard input.
pub fn is_same_file(path: Path?, other: Path) -> Bool {
  if path is some(name) { return io.is_same_file(other, name) }
  Stdin.stat_file() is :ok(input) and io.stat(other) is some(stat) and stat.is_same_file(input)
}

// Whether saving to `other` would make the file that `path` names, if that doesn't exist yet.
pub fn is_same_place(path: Path, other: Path) -> Bool {
  if io.stat(path) is not none or io.stat(other) is not none { return false }
  (first, second) = (file_details.resolve_link(path), file_details.resolve_link(other))
  io.is_within(first, second) and io.is_within(second, first)
}

// If the file changes, this fails with `changed`, whether `study` gave an answer or failed. It's
// none for a file with no size, such as one in /proc.
fn study_in_place<T: Owned, E>(file: io.File, study: fn(Source) -> T fails E | io.Error) -> T? {
  before = file.stat()
  if before.size == 0 { return none }
  found = study(:file(file, before.size)) catch failure {
    if file.stat() != before { fail file.error(:changed) }
    fail failure
  }

  if file.stat() != before { fail file.error(:changed) }
  found
}

// Calls `study` with the file's bytes, or with standard input's. A plain file is read in place, and
// some of its rows twice, so if it changes meanwhile, `study` starts again on a copy in memory.
pub fn with_source<T: Owned, E>(path: Path?, study: fn(Source) -> T fails E | io.Error) -> T {
  if path is some(name) and io.stat(name) is some(stat) and stat.kind is :file {
    file = io.open(name)
    found = study_in_place(file, study) catch io.Error { reason: :changed, .. } { none }
    if take found is some(result) { return result }
  }

  study(:bytes(io.reader_or_stdin(path).read_all()))
}
