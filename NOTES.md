# Notes

## Open questions
None.

## Rules that must always hold
1. No request is lost or invented: what a service's servers give up equals what its other servers
   receive, exactly.
2. A recommended shift pushes no receiving server past its limit on load, delay or memory, under
   either spread.
3. A server with a stale reading receives nothing, and nor does one that's excluded or in a zone
   that's being drained, or one that's `full`.
4. Only a server in a drained zone gives up requests, and no more than it has.
5. The recommended shift is the largest safe one: any more would take a server past a limit, or is
   more than the zone has. Under `--spread room`, no way of sharing among the receivers could safely
   move more.
6. The SIMD code gives every server the same verdict as the plain code.
7. The answer is yes exactly if every service can safely move all of its traffic out of the drained
   zones, or the part that `--try` asks for.
8. The forecast's changes are those of the shift that's reported.
9. A snapshot that gets an answer ends in a line break, and each line after its header that isn't
   blank counts as exactly one server.
10. No traffic goes to a zone that looks like a drained or excluded one.
11. Each service's changes in the routes add up to exactly zero, and each equals its servers'
    changes in the forecast.
12. With `--to`, no server gains traffic unless it or its zone is named.
13. A snapshot that has a zero byte, or is seen to change during its last read, gets no answer.
14. Printing the routes in place of the report never hides one of its notes.
15. Routes that add traffic to a server and leave it past a limit always come with the warning.

## Other rules
The owner has decided these:
- Moved traffic is spread over the service's servers in all other zones. By default that's in
  proportion to capacity, so one busy server can limit its whole service. One that's already past a
  limit makes the safe shift zero, because such a balancer would still send it traffic.
- With `--to`, only the servers that are named, or whose zones are, share the traffic. Any other is
  treated as if `--exclude` had named it, so what they can't take doesn't move. A name that's both a
  server's and a zone's means both, and neither repeating names nor their order changes anything.
- Under `--spread room`, it's in proportion to room, even under `--try`. A server that would be a
  receiver but has no room is `full`, in any service, and isn't among the receivers or in the peaks.
- Under `--spread room`, a service whose safe shift is less than its traffic lists up to five
  receivers or full servers, by least room as an exact fraction of capacity, and then in the
  snapshot's order. `limit` names those that a server is past now, or else those that a thousandth
  more than its room would pass.
- The routes have a row for each service and zone whose change isn't zero, in order of their bytes.
  `rps` counts all of the service's servers in that zone, whatever their roles.
- Routes are unsafe for a service that moves some traffic and leaves a receiver past a limit, even one
  that was past it already and gains nothing. Counts in notes and warnings have no commas.
- The routes can't be written over the snapshot or the forecast, under any name, even one that
  doesn't exist yet. A refusal leaves both files as they were. If either can't be saved, nothing is
  printed on standard output. The next five items are the accepted limits of that.
- Two runs that save to the same names at once can leave files that disagree, whatever their exit
  codes.
- The routes or the forecast can overwrite a snapshot that came through a pipe, which hides its file.
- With both a forecast and routes, neither file is replaced until both are written. They're then
  replaced one after the other, so a crash or a failure just then can leave a new forecast beside
  old routes. For a run by itself, exit code 0 or 1 means that they match.
- `--routes -` isn't a file, so it's never refused as overwriting one. An output that's named
  `/dev/stdout`, `/dev/fd/1` or `/proc/self/fd/1` is printed only once the other is saved. A link of
  your own to one of those isn't recognized.
- Two new names that differ only in case, on a disk that ignores it, can't be seen to be one file
  until the forecast is saved. The routes are refused then, and that forecast stays.
- Memory grows by the worst that a server could do and still reach its capacity, which is a point of
  memory for each point of load.
- A stale server in a drained zone still has traffic to move, at its last reported rate. The report
  warns that there may be more.
- The report's last note counts the servers in its services that have traffic and that the forecast
  calls `no_capacity`. So one that's stale, excluded, drained or left out by `--to` isn't counted.
- A reading is stale as of when the snapshot was taken, so a file always gives the same answer. The
  program can't tell that a whole snapshot is old, or is missing servers.
- Any exit code but 0 or 1 means that there's no answer. A refusal's is 2, but running out of memory
  or a signal gives another.
- A snapshot with any bad row is refused whole, since skipping a row could hide traffic.
- Only zones are compared for likeness, and only by README.md's rule. Its warning about sharing a
  zone's total is all that's needed, so the program gives none.

And these were decided here:
- A server that's exactly at a limit is within it, and a reading exactly `--max-age` old is fresh. A
  server whose rate reaches its capacity is past any delay limit.
- A server that reports no capacity or no memory receives nothing.
- A name can't be empty, or begin or end with a space, such as a no-break one. No two columns can
  have the same name, even if they're ignored.
- A snapshot with no last line break is called cut off, even if it's empty, and whatever else is
  wrong, unless it's still being written.
- A zero byte is named before any other fault in the snapshot's header or rows. Its line is counted
  by line feeds, from 1.
- A read of the snapshot lasts until the answer is worked out, for standard input too. A change is
  seen by the file's size and modification time, so `touch` is one. A file that's given as
  `/dev/stdin` counts as named, and gets a second read.
- A zone, an `--exclude` name or a `--to` name that isn't in the snapshot is refused, in that order.
  Of several such `--to` names, the complaint has the first in order of their bytes. Excluding a
  server in a drained zone changes nothing.
- `--to` may name a server or a zone that's drained, excluded, stale or full. That isn't refused,
  and it still receives nothing.
- `--to` leaves out servers, and doesn't exclude their zones. So a zone that looks like a drained or
  excluded one is refused even if `--to` sends it nothing. One that only looks like a `--to` zone
  is another zone, which gets nothing and no complaint.
- A complaint that zones look alike names the first such zone in the snapshot, and the first drained
  or excluded one there that it looks like. Case is Unicode's full folding, so `ß` looks like `SS`.
- Digits past the third decimal place round a capacity down, and a rate or an age up.
- A shown load, delay or memory is rounded up, and a shown safe percentage down. `--try` rounds the
  amount to move up.
- When servers tie for a thousandth of a request, the one that's first in the snapshot gets it.
- The report leaves out services with no server in a drained zone, and names up to five limiting
  servers for each of the rest. Only the first one's `beyond rps` is a safe shift, and `room rps`
  is what that one server can take.
- The report's tables show a name's first 255 bytes, and `...` if it has more. The forecast has all
  of it.
- The forecast has every server. Its delay is empty if the queue would never empty, and a server that
  gives up requests keeps its memory. It can't be written over the snapshot, unless that was
  piped.
- Notes and the warning of unsafe routes go to standard error last of all. If they can't be written,
  the exit code is 2.
- If output is lost after routes were saved or began to be printed, as with `| head`, that isn't a
  refusal. The exit code is 2, and the routes' notes and warning follow the complaint. A signal
  ends a run with neither, as SIGPIPE does when an output that's named `/dev/stdout` loses its reader.
- Under `--try`, a service with no receivers moves nothing, and the answer is no if it had any to move.
