// Reads a snapshot on all cores, each of which takes a stretch of its lines in small batches.
import cores
import io
import ./cells { max_batch_bytes }
import ./fleet { Fleet }
import ./names { Seed }
import ./part { Part }
import ./policy { Policy }
import ./scanner { NeedsPlainReader }
import ./snapshot { Header }
import ./source { Source }

// Unless labels are kept, a server's name and zone are read from the file again when they're
// wanted. Only tests change the sizes. A part that's smaller than `part_bytes` isn't worth a
// core.
pub data Settings {
  seed: Seed,
  max_parts: Size,
  keeps_labels: Bool = false,
  batch_bytes: Size = max_batch_bytes - 1,
  part_bytes: Size = 1 << 20,
}

data Job { source: Source, header: Header, policy: read Policy, settings: Settings }

// Reads the lines that start from `from` up to `to`.
fn Job.read_part(self, from: Size, to: Size) -> Part {
  var reader = scanner.for_header(@header, @policy, @settings.seed)
  var zone_facts = List<u8>()
  var servers = Part(@settings.seed)
  if not @settings.keeps_labels { servers.origin = from }
  edit text = reader.cells.text[..]
  lead = @source.read(from - 1, edit text[..@settings.batch_bytes])
  first = from + (text[..lead].find('\n') else lead)
  if first - from == @settings.batch_bytes { fail NeedsPlainReader {} }

  var at = first
  while at < to {
    invariant reader.is_ready(@policy, zone_facts, servers)

    edit batch = reader.cells.text[..]
    var size = @source.read(at, edit batch[..@settings.batch_bytes])
    last = min(to - at, size) - 1
    size = 1 + match batch[last..size].find('\n') {
      some(past) => last + past
      none => batch[..size].find_last('\n') else fail NeedsPlainReader {}
    }

    reader.add_lines(at, size, @header, @policy, edit zone_facts, edit servers)
    if at == first and at + size < to { servers.reserve_like_so_far(size, to - at) }
    at += size
  }

  servers.finish()
  servers
}

fn read_header(source: Source, batch_bytes: Size) -> Header {
  var start = List.filled(min(batch_bytes, source.size()), u8(0))
  _ = source.read(0, edit start)
  end = start.find('\n') else fail NeedsPlainReader {}
  line = start[..end + 1].utf8() else fail NeedsPlainReader {}
  snapshot.parse_header(line) else fail NeedsPlainReader {}
}

fn read_quickly(source: Source, policy: Policy, settings: Settings) -> Fleet {
  header = read_header(source, settings.batch_bytes)
  start = header.line.size
  size = source.size() - start
  count = max(min(size / settings.part_bytes, settings.max_parts), size / part.max_label_bytes + 1)
  each = size.ceil_div(count)
  job = Job { source, header, policy, settings }
  bounds =
    List.filled_by(count, at => (start + min(at * each, size), start + min((at + 1) * each, size)))
  parts = cores.map(bounds, ((from, to)) => job.read_part(from, to))
  (joined, may_repeat) = fleet.join(parts)
  if may_repeat { fail NeedsPlainReader {} }
  Fleet { ..joined, header: job.header }
}

pub data NotUtf8 {}
pub data CutOff {}

fn read_plainly(bytes: [u8], policy: Policy, seed: Seed) -> Fleet {
  snapshot.parse(bytes.utf8() else fail NotUtf8 {}, policy, seed)
}

pub fn read(source: Source, policy: Policy, settings: Settings) -> Fleet {
  // Only a snapshot that ends in a line break is read, whether it's in memory or in a file.
  claim if succeeds and source is :bytes(bytes) { bytes.last() == '\n' }
  claim every whole: List<u8> {
    if succeeds
        and source is :file(file, size)
        and io.holds(file.name, whole)
        and whole.size == size {
      whole.last() == '\n'
    }
  }

  // No part of it has been wiped.
  claim if succeeds and source is :bytes(bytes) { not bytes.has(0) }

  if not source.ends_in_line_break() { fail CutOff {} }
  read_quickly(source, policy, settings) catch NeedsPlainReader(_) {
    match source {
      :file(file, _) => read_plainly(file.read_all(), policy, settings.seed)
      :bytes(bytes) => read_plainly(bytes, policy, settings.seed)
    }
  }
}
