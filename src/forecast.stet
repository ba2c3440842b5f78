// Writes each server's predicted state as CSV, for a program to read or apply.
import cores
import file_changes
import io
import ./fleet { Fleet, Run }
import ./model { Limits }
import ./part { block_size }
import ./plan { Shift }
import ./rows { Stretch, header }

// Cuts the fleet into pieces of about `size` servers, in the forecast's order.
fn pieces_of(servers: Fleet, size: Size) -> List<List<Stretch>> {
  var pieces: List<List<Stretch>> = [[]], room = size
  for service, each in servers.services {
    var at: Size = 0
    for run in each.runs {
      var done: Size = 0
      while done < run.count {
        if room <= 0 {
          pieces.push([])
          room = size
        }

        count = min(run.count - done, room.round_up(block_size))
        pieces[pieces.size - 1].push(Stretch {
          service,
          at,
          run: Run { ..run, first: run.first + done / block_size, count },
        })

        (done, at, room) = (done + count, at + count, max(room - count, 0))
      }
    }
  }

  pieces
}

const piece_rows = 2048

// Saves the forecast, given each service's shift.
pub fn save(path: Path, servers: Fleet, shifts: [Shift], limits: Limits) {
  require shifts.size == servers.services.size

  job = rows.Writer(servers, shifts, limits)
  pieces = pieces_of(servers, piece_rows)

  // A plain file can be written from any core, while the others go on with later pieces.
  if (io.stat_no_follow(path) catch _ { none })?.kind is some(:file) | none {
    file_changes.save_by_writer(path, out => {
      out.add(header)
      out = cores.fold(
        pieces,
        :in_order,
        out.take(),
        piece => job.text_of(piece),
        (edit writer, take text) => writer.add(text),
      )
    })
  } else {
    io.save_or_print(path, add => {
      add(header)
      for batch in pieces.chunks(16) {
        for text in cores.map(batch, piece => job.text_of(piece)) { add(text) }
      }
    })
  }
}
