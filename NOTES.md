# Notes

## Open questions
None.

## Rules that must always hold
1. No request is lost or invented: what a service's servers give up equals what its other servers
   receive, exactly.
2. Only a server in a drained zone gives up requests, and no more than it has.
3. A server receives nothing if it's stale, excluded or `full`, if its zone is drained or looks like
   a drained or excluded one, or if `--to` is given and names neither it nor its zone.
4. A recommended shift pushes no receiving server past its limit on load, delay or memory, under
   either spread.
5. The recommended shift is the largest safe one: any more would take a server past a limit, or is
   more than the zone has. Under `--spread room`, no way of sharing among the receivers could safely
   move more.
6. The answer is yes exactly if every service can safely move all of its traffic out of the drained
   zones, or the part that `--try` asks for.
7. The SIMD code gives every server the same verdict as the plain code.
8. The forecast and the routes are for the shift that's reported. Each route's change equals its
   servers' changes in the forecast, and each service's add up to exactly zero.
9. A snapshot that gets an answer ends in a line break, has no zero byte, and wasn't seen to change
   during its last read. Each line after its header that isn't blank counts as exactly one server.
10. Routes hide no risk. Printing them in place of the report never hides one of its notes, and
    those that add traffic to a server and leave it past a limit always come with the warning.

## Other rules
The owner decided the lines that are marked (owner), and the rest were decided here.

### The snapshot's contents
- A snapshot with any bad row is refused whole, since skipping a row could hide traffic. (owner)
- A CR or LF inside any cell is refused, even in quotes, in the header or in a column that's
  ignored. Quoted commas, doubled quotes and blank lines are allowed, and lines end in LF or CRLF.
- A name can't be empty, or begin or end with a space, such as a no-break one. No two columns can
  have the same name, even if they're ignored.
- Digits past the third decimal place round a capacity down, and a rate or an age up.
- A snapshot with no last line break is called cut off, even if it's empty, and whatever else is
  wrong, unless it's still being written.
- A zero byte is named before any other fault in the header or the rows. The complaint has the first
  one's line, counted by line feeds from 1.

### A snapshot that changes
- A named file that changes during its read is read again, once, and is refused as still being
  written if it changes again. `/dev/stdin` counts as a name. A file that's redirected to `-` has
  just one read. A snapshot that's piped, or replaced by a rename, is never refused for changing.
- A read lasts until the answer is worked out. A change is seen by the file's size and modification
  time, so `touch` is one.

### Names in the question
- A zone, an `--exclude` name or a `--to` name that isn't in the snapshot is refused, in that order.
  Of several such `--to` names, the complaint has the first in order of their bytes.
- A name that's both a server's and a zone's means both. Neither repeating `--to` names nor their
  order changes anything. (owner)
- A server that `--to` leaves out is treated as if `--exclude` had named it. (owner)
- Excluding a server in a drained zone changes nothing. `--to` may name a server or a zone that's
  drained, excluded, stale or full, and it still receives nothing.

### Zones that look alike
- Two zones look alike if their names differ only in case, in how an accent is encoded, in invisible
  characters (Unicode's default ignorable ones), or in spaces that those leave at either end. Names
  are never merged. (owner)
- Case is Unicode's full folding, so `ß` looks like `SS`.
- The complaint names the first zone in the snapshot that's at fault, and the first drained or
  excluded one there that it looks like.
- `--to` leaves out servers, and doesn't exclude their zones. So a zone that looks like a drained or
  excluded one is refused even if `--to` sends it nothing. One that only looks like a `--to` zone
  is another zone, which gets nothing and no complaint.

### The shift
- A server that's exactly at a limit is within it, and a reading exactly `--max-age` old is fresh. A
  server whose rate reaches its capacity is past any delay limit.
- A stale server in a drained zone still has traffic to move, at its last reported rate. The report
  warns that there may be more. (owner)
- Under `--spread room`, `--try` shares by room too. A server can be `full` in any service, even one
  with nothing to move, and then isn't among the receivers or in the peaks. (owner)
- `--try` rounds the amount to move up. A service with no receivers moves nothing, and the answer is
  no if it had any to move.
- When servers tie for a thousandth of a request, the one that's first in the snapshot gets it.

### The report
- It leaves out services with no server in a drained zone, and names up to five limiting servers for
  each of the rest. Only the first one's `beyond rps` is a safe shift, and `room rps` is what that
  one server can take.
- Under `--spread room`, a service whose safe shift is less than its traffic lists receivers or full
  servers, by least room as an exact fraction of capacity, and then in the snapshot's order. `limit`
  names those that a server is past now, or else those that a thousandth more than its room would
  pass. (owner)
- A shown load, delay or memory is rounded up, and a shown safe percentage down.
- Its tables show a name's first 255 bytes, and `...` if it has more.
- Its last note counts the servers in its services that have traffic and that the forecast calls
  `no_capacity`. So one that's stale, excluded, drained or left out by `--to` isn't counted. (owner)

### The forecast and the routes
- The forecast has every server, with its whole name. Its delay is empty if the queue would never
  empty, and a server that gives up requests keeps its memory.
- The routes have a row for each service and zone whose change isn't zero, in order of their bytes.
  `rps` counts all of the service's servers in that zone, whatever their roles. (owner)
- Routes are unsafe for a service that moves some traffic and leaves a receiver past a limit, even
  one that was past it already and gains nothing. The warning counts those services, whether the
  routes are printed or saved. Counts in notes and warnings have no commas. (owner)

### Writing the answer out
- Neither output can be written over the snapshot, nor the routes over the forecast, under any name,
  even one that doesn't exist yet. `--routes -` isn't a file, so it's never refused for that.
  (owner)
- A refusal leaves both files as they were. Neither is replaced until both are written, and if
  either can't be saved, nothing is printed on standard output. So an output that's named
  `/dev/stdout`, `/dev/fd/1` or `/proc/self/fd/1` is printed only once the other is saved. (owner)
- Notes and the warning of unsafe routes go to standard error last of all. If they can't be written,
  the exit code is 2.
- If output is lost after routes were saved or began to be printed, as with `| head`, that isn't a
  refusal. The exit code is 2, and the routes' notes and warning follow the complaint.

## Limits that the owner has accepted
- A reading is stale as of when the snapshot was taken, so a file always gives the same answer. The
  program can't tell that a whole snapshot is old, or is missing servers, as after a cut that falls
  just after a line break.
- Only zones are compared for likeness, and not servers or services. Other likenesses, such as
  `us-east` and `us_east`, go unnoticed.
- The program gives no warning about sharing a zone's total. README.md's is all that's needed.
- The program may look at the size and time of `/dev/stdin`, to watch a redirected file for changes.
- The routes or the forecast can overwrite a snapshot that came through a pipe, which hides its
  file.
- Two runs that save to the same names at once can leave files that disagree, whatever their exit
  codes.
- The forecast and the routes are replaced one after the other, so a crash or a failure just then
  can leave a new forecast beside old routes. For a run by itself, exit code 0 or 1 means that they
  match.
- Two new names that differ only in case, on a disk that ignores it, can't be seen to be one file
  until the forecast is saved. The routes are refused then, and that forecast stays.
- A link of your own to `/dev/stdout`, or to one of its other names, isn't recognized as standard
  output.
- Running out of memory or a signal ends a run with an exit code other than 0, 1 or 2. A signal
  leaves out the notes and the warning, as SIGPIPE does when an output that's named `/dev/stdout`
  loses its reader.
