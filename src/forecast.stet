// Writes each server's predicted state as CSV, for a program to read or apply.
import file_changes
import io
import parallel
import ./fleet { Fleet, Run }
import ./model { Limits }
import ./part { block_size }
import ./plan { Shift }
import ./rows { Buffer, Stretch }

// Cuts the fleet into pieces of about `size` servers, in the forecast's order.
fn pieces_of(servers: Fleet, size: Size) -> List<List<Stretch>> {
  var pieces: List<List<Stretch>> = [[]], room = size
  for service, each in servers.services {
    var at: Size = 0
    for run in each.runs {
      var done: Size = 0
      while done < run.count {
        if room <= 0 {
          pieces.push([])
          room = size
        }

        count = min(run.count - done, room.round_up(block_size))
        pieces[pieces.size - 1].push(Stretch {
          service,
          at,
          run: Run { ..run, first: run.first + done / block_size, count },
        })

        (done, at, room) = (done + count, at + count, max(room - count, 0))
      }
    }
  }

  pieces
}

const piece_rows = 1024
const batch_pieces = 6

fn fill(edit buffers: List<Buffer>, job: rows.Writer, batch: [List<Stretch>]) {
  buffers.grow_to(batch.size, Buffer {})
  buffers.truncate(batch.size)
  buffers.parallel_each((at, edit buffer) => job.write(batch[at], edit buffer))
}

// One core writes a batch while the others make the next. The runtime starts the disk on the first
// bytes early only in a lone task, so `cores.fold` would leave far more for the final sync.
fn write_while_filling(edit out: file_changes.Writer, job: rows.Writer, pieces: [List<Stretch>]) {
  out.add(rows.header)
  var ready = List<Buffer>(), next = List<Buffer>()
  for batch in pieces.chunks(batch_pieces) {
    _ = parallel.both_complete(
      () => for buffer in ready { out.add(buffer.text()) },
      () => fill(edit next, job, batch),
    )
    swap(edit ready, edit next)
  }

  for buffer in ready { out.add(buffer.text()) }
}

// Saves the forecast, given each service's shift.
pub fn save(path: Path, servers: Fleet, shifts: [Shift], limits: Limits) {
  require shifts.size == servers.services.size

  job = rows.Writer(servers, shifts, limits)
  pieces = pieces_of(servers, piece_rows)
  if (io.stat_no_follow(path) catch _ { none })?.kind is some(:file) | none {
    file_changes.save_by_writer(path, out => write_while_filling(edit out, job, pieces))
    return
  }

  // It may be a pipe or a terminal, which can keep a write waiting.
  io.save_or_print(path, add => {
    add(rows.header)
    var buffers = List<Buffer>()
    for batch in pieces.chunks(batch_pieces) {
      fill(edit buffers, job, batch)
      for buffer in buffers { add(buffer.text()) }
    }
  })
}
