// Reads a snapshot on all cores, each of which takes a stretch of its lines in small batches.
import cores
import io
import ./cells { max_batch_bytes }
import ./fleet { Fleet }
import ./names { Seed }
import ./part { Part }
import ./policy { Policy }
import ./scanner { NeedsPlainReader }
import ./snapshot { Header }

pub type Source = file(io.File, size: Size) | bytes(List<u8>)

fn Source.size(self) -> Size {
  match self {
    :file(_, size) => size
    :bytes(bytes) => bytes.size
  }
}

// Reads as much as there is from `at`, and returns how much that was.
fn Source.read(self, at: Size, edit into: [u8]) -> Size {
  size = min(into.size, @size() - at)
  match self {
    :file(file, _) => if file.read_at(at, edit into[..size]) < size { fail file.error(:changed) }
    :bytes(bytes) => into[..size].copy_from(bytes[at..at + size])
  }

  size
}

// Only tests change these. A part that's smaller than `part_bytes` isn't worth a core.
pub data Sizes {
  batch_bytes: Size = max_batch_bytes - 1,
  part_bytes: Size = 1 << 18,
  max_parts: Size,
}

data Job { source: read Source, header: Header, policy: read Policy, seed: Seed, batch_bytes: Size }

// Reads the lines that start from `from` up to `to`.
fn Job.read_part(self, from: Size, to: Size) -> Part {
  var reader = scanner.for_header(@header, @policy, @seed)
  var zone_facts = List<u8>()
  var servers = Part(@seed)
  edit text = reader.cells.text[..]
  lead = @source.read(from - 1, edit text[..@batch_bytes])
  first = from + (text[..lead].find('\n') else lead)
  if first - from == @batch_bytes { fail NeedsPlainReader {} }

  var at = first
  while at < to {
    edit batch = reader.cells.text[..]
    var size = @source.read(at, edit batch[..@batch_bytes])
    if at + size == @source.size() and batch[size - 1] is not '\n' | '\r' {
      batch[size] = '\n'
      size += 1
    }

    last = min(to - at, size) - 1
    size = 1 + match batch[last..size].find('\n') {
      some(past) => last + past
      none => batch[..size].find_last('\n') else fail NeedsPlainReader {}
    }

    reader.add_lines(size, @header, @policy, edit zone_facts, edit servers)
    if at == first and at + size < to { servers.reserve_like_so_far(size, to - at) }
    at += size
  }

  servers.finish()
  servers
}

fn read_header(source: Source, batch_bytes: Size) -> Header {
  var start = List.filled(min(batch_bytes, source.size()), u8(0))
  _ = source.read(0, edit start)
  end = start.find('\n') else fail NeedsPlainReader {}
  line = start[..end + 1].utf8() else fail NeedsPlainReader {}
  snapshot.parse_header(line) else fail NeedsPlainReader {}
}

fn read_quickly(source: Source, policy: Policy, seed: Seed, sizes: Sizes) -> Fleet {
  header = read_header(source, sizes.batch_bytes)
  start = header.line.size
  size = source.size() - start
  count = max(min(size / sizes.part_bytes, sizes.max_parts), size / part.max_label_bytes + 1)
  each = size.ceil_div(count)
  job = Job { source, header, policy, seed, batch_bytes: sizes.batch_bytes }
  bounds =
    List.filled_by(count, at => (start + min(at * each, size), start + min((at + 1) * each, size)))
  parts = cores.map(bounds, ((from, to)) => job.read_part(from, to))
  (joined, may_repeat) = fleet.join(parts)
  if may_repeat { fail NeedsPlainReader {} }
  joined
}

pub data NotUtf8 {}

fn read_plainly(bytes: [u8], policy: Policy, seed: Seed) -> Fleet {
  snapshot.parse(bytes.utf8() else fail NotUtf8 {}, policy, seed)
}

pub fn read(source: Source, policy: Policy, seed: Seed, sizes: Sizes) -> Fleet {
  read_quickly(source, policy, seed, sizes) catch NeedsPlainReader(_) {
    match source {
      :file(file, _) => read_plainly(file.read_all(), policy, seed)
      :bytes(bytes) => read_plainly(bytes, policy, seed)
    }
  }
}
