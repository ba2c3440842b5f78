// Reads a snapshot on all cores, each of which takes a stretch of its lines in small batches.
import cores
import io
import ./cells { max_batch_bytes }
import ./fleet { Fleet }
import ./names { Seed }
import ./part { Part }
import ./policy { Policy }
import ./scanner { NeedsPlainReader }
import ./snapshot { Header }
import ./source { Source }

// Unless labels are kept, a server's name and zone are read from the file again when they're
// wanted. Only tests change the sizes. A part that's smaller than `part_bytes` isn't worth a
// core.
pub data Settings {
  seed: Seed,
  max_parts: Size,
  keeps_labels: Bool = false,
  batch_bytes: Size = max_batch_bytes - 1,
  part_bytes: Size = 1 << 20,
}

data Job { source: Source, header: Header, policy: read Policy, settings: Settings }

// Whether there's no zero byte from `from` up to `to`, for a snapshot that's in memory.
spec fn is_unwiped(source: Source, from: Int, to: Int) -> Bool {
  if source is :bytes(bytes) {
    every at in from..to { bytes.get(at) != 0 }
  }
}

// Reads as `Source.read` does, but leaves a zero byte to the plain reader, which finds the first.
fn read_batch(source: Source, at: Size, edit into: [u8]) -> Size {
  claim if succeeds { result <= into.size and is_unwiped(source, at, at + result) }

  size = source.read(at, edit into)
  if into[..size].has(0) { fail NeedsPlainReader {} }
  size
}

// Reads the lines that start from `from` up to `to`.
fn Job.read_part(self, from: Size, to: Size) -> Part {
  claim if succeeds { is_unwiped(@source, from, to) }

  var reader = scanner.for_header(@header, @policy, @settings.seed)
  var zone_facts = List<u8>()
  var servers = Part(@settings.seed)
  if not @settings.keeps_labels { servers.origin = from }
  edit text = reader.cells.text[..]
  lead = read_batch(@source, from - 1, edit text[..@settings.batch_bytes])
  first = from + (text[..lead].find('\n') else lead)
  if first - from == @settings.batch_bytes { fail NeedsPlainReader {} }

  var at = first
  while at < to {
    invariant reader.is_ready(@policy, zone_facts, servers)
    invariant is_unwiped(@source, from, at)

    edit batch = reader.cells.text[..]
    var size = read_batch(@source, at, edit batch[..@settings.batch_bytes])
    last = min(to - at, size) - 1
    size = 1 + match batch[last..size].find('\n') {
      some(past) => last + past
      none => batch[..size].find_last('\n') else fail NeedsPlainReader {}
    }

    reader.add_lines(at, size, @header, @policy, edit zone_facts, edit servers)
    if at == first and at + size < to { servers.reserve_like_so_far(size, to - at) }
    at += size
  }

  servers.finish()
  servers
}

fn Job.read_parts(self, bounds: [(Size, Size)]) -> List<Part> {
  claim if succeeds {
    every i in 0..bounds.size { is_unwiped(@source, bounds[i].0, bounds[i].1) }
  }

  cores.map(bounds, stretch => @read_part(stretch.0, stretch.1))
}

fn read_header(source: Source, batch_bytes: Size) -> Header {
  claim if succeeds { is_unwiped(source, 0, result.line.size) }

  var start = List.filled(min(batch_bytes, source.size()), u8(0))
  _ = read_batch(source, 0, edit start)
  end = start.find('\n') else fail NeedsPlainReader {}
  line = start[..end + 1].utf8() else fail NeedsPlainReader {}
  snapshot.parse_header(line) else fail NeedsPlainReader {}
}

// Stretches that are end to end leave out no byte.
proof fn stretches_join(source: Source, bounds: [(Size, Size)], count: Size) {
  require 1 <= count <= bounds.size
  require every i in 0..count { is_unwiped(source, bounds[i].0, bounds[i].1) }
  require every i in 1..count { bounds[i].0 == bounds[i - 1].1 }
  claim is_unwiped(source, bounds[0].0, bounds[count - 1].1)

  if count > 1 { stretches_join(source, bounds, count - 1) }
}

fn read_quickly(source: Source, policy: Policy, settings: Settings) -> Fleet {
  claim if succeeds { is_unwiped(source, 0, source.size()) }

  header = read_header(source, settings.batch_bytes)
  start = header.line.size
  size = source.size() - start
  count = max(min(size / settings.part_bytes, settings.max_parts), size / part.max_label_bytes + 1)
  each = size.ceil_div(count)
  job = Job { source, header, policy, settings }
  bounds: List<(Size, Size)> =
    List.filled_by(count, at => (start + min(at * each, size), start + min((at + 1) * each, size)))
  parts = job.read_parts(bounds)
  proof stretches_join(source, bounds, count)
  (joined, may_repeat) = fleet.join(parts)
  if may_repeat { fail NeedsPlainReader {} }
  Fleet { ..joined, header: job.header }
}

pub data NotUtf8 {}
pub data CutOff {}

fn read_plainly(bytes: [u8], policy: Policy, seed: Seed) -> Fleet {
  if bytes.find(0) is some(at) {
    line = 1 + bytes[..at].count(byte => byte == '\n')
    fail snapshot.Invalid { line, reason: "there's a zero byte, so rows may have been wiped" }
  }

  snapshot.parse(bytes.utf8() else fail NotUtf8 {}, policy, seed)
}

pub fn read(source: Source, policy: Policy, settings: Settings) -> Fleet {
  // Only a snapshot that ends in a line break is read, whether it's in memory or in a file.
  claim if succeeds and source is :bytes(bytes) { bytes.last() == '\n' }
  claim every whole: List<u8> {
    if succeeds
        and source is :file(file, size)
        and io.holds(file.name, whole)
        and whole.size == size {
      whole.last() == '\n'
    }
  }

  // No part of it has been wiped.
  claim if succeeds and source is :bytes(bytes) { not bytes.has(0) }

  if not source.ends_in_line_break() { fail CutOff {} }
  read_quickly(source, policy, settings) catch NeedsPlainReader(_) {
    match source {
      :file(file, _) => read_plainly(file.read_all(), policy, settings.seed)
      :bytes(bytes) => read_plainly(bytes, policy, settings.seed)
    }
  }
}
