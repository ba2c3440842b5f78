// Writes each server's predicted state as CSV, for a program to read or apply.
import file_changes
import io
import parallel
import ./destination
import ./fleet { Fleet, Run, size_of }
import ./part { block_size }
import ./plan { Shift }
import ./policy { Policy }
import ./rows { Buffer, Position, Stretch, positions }

// Every server of the first `count` services, in the forecast's order.
spec fn all_positions(servers: Fleet, count: Size) -> [Position] {
  require count <= servers.services.size

  if count == 0 { return [] }
  all_positions(servers, count - 1)
    + positions(count - 1, 0, size_of(servers.services[count - 1].runs))
}

// The pieces have just the `wanted` servers, in that order.
spec fn cover(pieces: [List<Stretch>], wanted: [Position], servers: Fleet) -> Bool {
  pieces.flat_map(piece => rows.positions_in(piece)) == wanted and every piece in pieces {
    every stretch in piece { stretch.is_in(servers) }
  }
}

// Cuts the fleet into pieces of about `size` servers, in the forecast's order.
fn pieces_of(servers: Fleet, size: Size) -> List<List<Stretch>> {
  claim cover(result, all_positions(servers, servers.services.size), servers)

  var pieces: List<List<Stretch>> = [[]], room = size
  for service, each in servers.services {
    var at: Size = 0
    for i, run in each.runs {
      invariant at == size_of(each.runs[..i])

      proof fleet.run_is_in_place(servers, each.runs, i)
      var done: Size = 0
      while done < run.count {
        invariant at == size_of(each.runs[..i]) + done
        invariant done == run.count or (done < run.count and done % block_size == 0)
        invariant cover(
          pieces,
          all_positions(servers, service) + positions(service, 0, at),
          servers,
        )

        if room <= 0 {
          pieces.push([])
          room = size
        }

        count = min(run.count - done, room.round_up(block_size))
        stretch = Stretch {
          service,
          at,
          run: Run { ..run, first: run.first + done / block_size, count },
        }

        prove stretch.is_in(servers)
        prove positions(service, 0, at + count)
          == positions(service, 0, at) + positions(service, at, at + count)
        add_to_last(edit pieces, stretch)
        (done, at, room) = (done + count, at + count, max(room - count, 0))
      }
    }
  }

  pieces
}

fn add_to_last(edit pieces: List<List<Stretch>>, stretch: Stretch) {
  claim pieces.flat_map(piece => rows.positions_in(piece))
    == (old pieces).flat_map(piece => rows.positions_in(piece))
      + positions(stretch.service, stretch.at, stretch.at + stretch.run.count)

  pieces[pieces.size - 1].push(stretch)
}

const piece_rows = 1024
const batch_pieces = 6

fn fill(edit buffers: List<Buffer>, job: rows.Writer, batch: [List<Stretch>]) {
  proved require every piece in batch { job.can_write(piece) }

  buffers.grow_to(batch.size, Buffer {})
  buffers.truncate(batch.size)
  buffers.parallel_each((at, edit buffer) => job.write(batch[at], edit buffer))
}

// One core writes a batch while the others make the next. The runtime starts the disk on the first
// bytes early only in a lone task, so `cores.fold` would leave far more for the final sync.
fn write_while_filling(edit out: file_changes.Writer, job: rows.Writer, pieces: [List<Stretch>]) {
  proved require every piece in pieces { job.can_write(piece) }

  out.add(rows.header)
  var ready = List<Buffer>(), next = List<Buffer>()
  for batch in pieces.chunks(batch_pieces) {
    _ = parallel.both_complete(
      () => for buffer in ready { out.add(buffer.text()) },
      () => fill(edit next, job, batch),
    )
    swap(edit ready, edit next)
  }

  for buffer in ready { out.add(buffer.text()) }
}

// Saves the forecast, given each service's shift.
pub fn save(path: Path, servers: Fleet, shifts: [Shift], chosen: Policy) {
  require shifts.size == servers.services.size

  job = rows.Writer(servers, shifts, chosen)
  pieces = pieces_of(servers, piece_rows)
  if destination.is_plain_file(path) {
    file_changes.save_by_writer(path, out => write_while_filling(edit out, job, pieces))
    return
  }

  // It may be a pipe or a terminal, which can keep a write waiting.
  io.save_or_print(path, add => {
    add(rows.header)
    var buffers = List<Buffer>()
    for batch in pieces.chunks(batch_pieces) {
      fill(edit buffers, job, batch)
      for buffer in buffers { add(buffer.text()) }
    }
  })
}
