# Can We Drain This Zone

Given a snapshot of a fleet, this predicts each server's load, delay and memory if traffic leaves a
failing zone. It reports the largest safe shift for each service, and the servers that limit it.
On four cores, half a million servers take about 25 ms and 25 MB. With a forecast file, they take
about 65 ms and 43 MB.

Build it with `stet build`, which writes tmp/main. Then:

    $ tmp/main examples/fleet.csv east
    No: 1 of 2 services can't fully leave east.

    service  rps  safe rps    safe  receivers  stale  peak load  worst delay  peak memory
    cart     300       150   50.0%          2      0      71.0%      6.897ms        90.0%
    web      800       800  100.0%          2      1      66.7%          3ms        64.2%

    The first servers to pass a limit:
    service  server  zone   limit   beyond rps  load now  memory now
    cart     cart-2  west   memory         150     40.0%       75.0%
    cart     cart-3  south  load       240.001     56.0%       37.5%

So cart can move 150 of the 300 requests a second that it has in east, and any more takes cart-2
past its memory limit. The peaks are those of the receiving servers after the shift. The exit code
is 0 for yes and 1 for no. Any other means that there's no answer, and a refusal's is 2.

    tmp/main examples/fleet.csv east south                  # drain two zones at once
    tmp/main examples/fleet.csv east --spread room          # give each server what it can take
    tmp/main examples/fleet.csv east --to west --to web-5   # send it only to these
    tmp/main examples/fleet.csv east --exclude cart-2       # send nothing to this server or zone
    tmp/main examples/fleet.csv east --try 75               # predict this shift, safe or not
    tmp/main examples/fleet.csv east --forecast tmp/out.csv # write every server's new state
    tmp/main examples/fleet.csv east --routes -             # print each zone's totals instead

## The snapshot
It's a CSV file, or `-` for standard input, with these columns in any order. Others are ignored.

| Column | Holds |
|-|-|
| `server`, `service`, `zone` | Names. A server can be listed only once. |
| `capacity_rps`, `rps` | The requests a second that it can serve, and that it gets now, up to 2,000,000 |
| `memory_mb`, `memory_used_mb` | Its memory, and how much is in use, in whole megabytes |
| `age_s` | How old the reading was when the snapshot was taken, in seconds |

One line is one server, so a snapshot with a CR or LF inside any cell is refused, even if that's in
quotes, in the header or in a column that's ignored. Quoted commas, doubled quotes and blank lines
are allowed.

A snapshot has to end in a line break, LF or CRLF, or it's refused, since it may be cut off. A cut
just after a line break can't be seen: the answer is then for the servers that are left.

A snapshot with a zero byte anywhere is refused, with the first one's line, since rows may have been
wiped. That can happen when two collectors write one file.

A file that changes during the read is read again, once. If it changes again before the answer is
worked out, it's refused as still being written. A file that's redirected to standard input has just
one read, and is refused if it changes during that. **A collector that's paused goes unnoticed,** and
the answer is for the rows that it has written so far. So have it write to another name, and rename
the finished file into place. A snapshot that's replaced that way, or piped, is never refused for
changing.

Two zones look alike if their names differ only in case, in how an accent is encoded, in invisible
characters (Unicode's default ignorable ones), or in spaces that those leave at either end. If a
zone that's neither drained nor excluded looks like one that is, there's no answer: drain or exclude
it too, or correct the snapshot. Names are never merged, and servers' and services' names aren't
compared this way. Other likenesses, such as `us-east` and `us_east`, go unnoticed.

## The model
Traffic stays in its service. It leaves the zone's servers in proportion to their rates, and goes to
the others in proportion to their capacities or their room, in thousandths of a request a second.

| Limit | Prediction | Option and default |
|-|-|-|
| Load | rate / capacity | `--max-load 80` |
| Delay | 1 / (capacity − rate), the mean time in an M/M/1 queue | `--max-delay 100ms` |
| Memory | Each added point of load adds a point of memory in use | `--max-memory 90` |

A point for a point is the worst case. If your servers grow by less, say so with `--memory-growth`,
as a percentage of that. A reading older than `--max-age` (60s) is stale.

A server that reports no capacity or no memory receives nothing. If any in the report's services has
traffic now, a balancer would probably send it more, so the report ends by counting them:

    Servers with traffic but no capacity or memory: 1. This answer holds only if they're sent no more.

### Which spread
**`--spread capacity`**, the default, suits a balancer that shares traffic by each server's size,
and can't be told to spare one. A server that's already past a limit makes its service's safe shift
zero, since that balancer would still send it traffic. Take it out of rotation, and `--exclude` it.

**`--spread room`** suits a balancer that takes a weight for each server. A server's room is the
most that can be added to its rate with it still within all three limits. One that has none is
`full`, and receives nothing, even under `--try`. The safe shift is the receivers' total room, or
all of the traffic if that's less. If some can't move, the report lists the servers with the least
room for their capacity.

## Where the traffic goes
`--to NAME` names a server or a zone to send the traffic to, and can be repeated. Those servers
share it by the chosen spread, and any other is treated as if `--exclude` had named it. What they
can't take doesn't spill over, so the answer is then no. A service with none of them moves nothing.

    $ tmp/main examples/fleet.csv east --to south --routes -
    service,zone,rps,change_rps,new_rps
    cart,east,300,-120,180
    cart,south,280,120,400
    web,east,800,-400,400
    web,south,400,400,800

A name that's both a server's and a zone's means both, and one that isn't in the snapshot is
refused. A server that's stale, excluded or in a drained zone receives nothing, even if it's named.

## Routes
`--routes FILE` writes how each service's traffic changes in each zone, for the shift that's
reported. `--routes -` prints that in place of the report, with the same exit code, and prints the
notes that would end the report on standard error.

    $ tmp/main examples/fleet.csv east --routes -
    service,zone,rps,change_rps,new_rps
    cart,east,300,-150,150
    cart,south,280,75,355
    cart,west,200,75,275
    web,east,800,-800,0
    web,south,400,266.666,666.666
    web,west,800,533.334,1333.334

`rps` counts all of the service's servers in the zone, even stale ones. A zone that doesn't change
has no row.

Under `--try`, routes can overload a server. Whether they're printed or saved, standard error then
ends with a count of the services that move some traffic and leave a receiver past a limit:

    Unsafe routes. Services with a server past a limit: 1.

**A zone's total is only safe if each of its servers gets its change in the forecast.** Sharing it
by capacity among all of the zone's servers can overload one under `--spread room`, or if any is
stale, excluded or left out by `--to`. So ask for `--forecast` too, and set the weights from that.

## Speed
Each core reads a stretch of the file, 32 KB at a time, and SIMD finds the cells and reads them a
column at a time. For each service, a SIMD trial of the whole shift tests every server's load, delay
and memory, and algebra then says where the servers that it flags would cross. About half of a
forecast's time is spent by the system, in saving and syncing the file.

`--spread room` adds about 2 ms, or 6 ms if all of the servers are in one service. `--routes` keeps
the same names in memory as a forecast, and takes about half as long, or as long if it has about as
many rows as there are servers. `--to` costs about what `--exclude` does.

Quoted cells and blank lines take two or three times as long to read. A snapshot with a line of
over 32 KB or an error is read on one core, in about 0.2 s. Standard input is held in memory whole.
`python3 bench/round.py tmp tmp/main` times five typical questions.

Zones are checked for look-alikes once each, and not once a row. That only shows with very many:
half a million different zones add about 5 ms, or 30 ms if their names aren't ASCII.

## What's proved
The proofs are about runs that give an answer. They don't rule out a refusal or a crash.

They cover two stages: giving each row's server a role, and planning from each service's list of
servers. Finding the rows and columns, gathering the servers into those lists, and printing the
names and numbers are only tested, so every rule below relies on those tests too.

A *source* is a server that traffic leaves, and a *receiver* is one that shares it. A shift is
*safe* if it moves nothing, or leaves every receiver within its limits. Other servers, such as full
or excluded ones, may be past a limit even when the answer is yes.

**The snapshot** (`load.read`, `likeness.find`, `main`)
- It ends in a line break. For a file, that's if nothing changes it during the read.
- If it's held in memory, as standard input is, it has no zero byte. For a named file that's read in
  place, the same checks are only tested, as is the line that a complaint gives.
- Of the zones that were read, any that looks like a drained or excluded one is drained or excluded
  itself. Which names look alike is only tested.

**Each server's role** (`Policy.role`, `Part.add`, `Scanner.add_cells`)
- A server is a source exactly if its zone is drained.
- Any other is a receiver exactly if its reading is no older than `--max-age`, neither it nor its
  zone is excluded, it has capacity and memory, and, with `--to`, it or its zone is named.
- Under `--spread room`, such a server is full instead, exactly if another thousandth of a request
  would leave it past a limit.
- Each server is stored under its own service, its zone is among those that were read, and no later
  row overwrites either.
- All of that holds for both the SIMD reader and the plain one. Given a row's cells, with names in
  UTF-8, the SIMD reader gets the plain one's numbers, and never takes one zone or service for
  another.

**Each service's plan** (`plan.make`, `only_the_right_servers_change`, `changes_are_in_proportion`)
- The requests removed and the requests added are exactly equal.
- A server whose reading is older than `--max-age`, or that's excluded, full or in a drained zone,
  receives nothing, even under `--try`. Only a server in a drained zone gives, and no more than it
  has.
- With `--to`, no server gains traffic unless it or its zone is named.
- The traffic to move is all that the service has in the drained zones.
- Moving any amount up to the safe shift, by the chosen spread, is safe. Any more would leave a
  receiver past a limit, unless there's no more traffic or no receiver.
- A server's room is exactly the most that it can take (`model.room`). Under `--spread room`, no way
  of sharing among the receivers could safely move more than the safe shift.
- A recommendation moves just the safe shift. `--try` moves the percentage that was asked for,
  rounded up, or nothing if no server can receive.
- Receivers gain in proportion to their capacity or room, and sources give in proportion to their
  rates. Compared with any other, none is more than 0.002 requests a second short.
- Under `--spread capacity`, the limiting servers are the first to pass a limit, in order. Each is
  past one exactly when more than its `beyond rps` moves, unless it was past one already.
- No receiver is worse off than the peaks.

**The answer** (`report.make`, `main`)
- It's yes, with exit code 0, only if every service's shift safely moves all of its traffic, or the
  part that was tried.
- It's no, with 1, only if some service can't safely move that much to its receivers by the chosen
  spread. A no under `--spread capacity` can be a yes under `--spread room`.
- Reading and planning are given the same options, and each drained zone is one that was read.

**SIMD verdicts** (`model.predict`, `trial.run`, `outlook.of`)
- The plain model calls a server safe exactly when it keeps up and is within all three limits.
- The trial gives each receiver the plain model's verdict on each limit.
- Any server that the forecast's SIMD code calls safe is safe in the plain model, with the same
  load, delay and memory. Floats guess those numbers, and integers check each guess as the program
  runs. That the other servers' rows then come from the plain model is only tested.

**The forecast's rows** (`forecast.pieces_of`, `Writer.sheet_of`, `Shift.write_changes`)
- Each server in a service's list gets one row, in order, with the change that the service's shift
  gives it. That all of those rows are written out is only tested.

**The routes** (`Writer.routes_of`, `main`)
- They're made from the same shifts as the report and the forecast.
- Given a service's shift, its servers and each one's zone, the routes' changes add up to exactly
  zero. Each route has the total rate of the servers in its zone, and the total of the changes that
  the shift gives them, as the forecast's rows do. A zone has a route exactly if that isn't zero.

**Warnings** (`report.make`, `no_overload_is_safe`, `main`)
- Routes come with a warning on standard error if any service's shift isn't safe, and no shift counts
  as safe if it adds traffic to a server and leaves that past a limit. The warning's words and count
  are only tested.
- With `--routes -`, the notes that end the report are written to standard error, byte for byte.

### Checked on every run
Before the program recommends moving any traffic, it compares the receivers' peak load, delay and
memory with the limits. If one were past, it would stop without an answer.

### Only tested
- Turning the options into limits and names, and passing those on to the code that reads each row.
- Finding each column by its header, cutting the file into rows and cells with none left out, and
  the plain reader's numbers. That each line that isn't blank is one server is tested by counting.
- Refusing a bad snapshot, such as one that isn't UTF-8, lists a server twice or has a line break in
  a cell.
- Refusing an `--exclude` or `--to` name that isn't in the snapshot, and that the forecast calls a
  server `excluded` if `--to` leaves it out.
- Which names look alike (`likeness.key`), and which two zones a complaint names.
- Gathering all of a service's stored servers under one name (`fleet.join`). Sorting them by service
  within each stretch of the file is proved (`Part.finish`).
- That the forecast doesn't replace the snapshot, and that the routes replace neither.
- That a snapshot that changes is read again, and refused if it changes during its last read.
  test/collector.py runs a collector beside the built program.
- Turning the proved numbers into the text of the report, the forecast and the routes, putting names
  beside them, and writing all of it out. A crash or a failing disk leaves each file old or new.
- For the routes: finding each server's zone, going through every service with its own shift, and
  the order of the rows.
- The report's notes, and their counts of stale servers and of those with no capacity or memory.
- That standard error has just the notes and then the warning, and that routes keep those if
  output is lost after they got out.
- That the peaks aren't overstated, which limit is named for a limiting server, and which servers
  have the least room.
- That a valid snapshot gets an answer, and that SIMD code reads and judges ordinary rows itself.

src/plain has a plain version of the whole program, and generated snapshots have to get its answers
byte for byte. Only the scripts run the real vector instructions. They compare every cell of the
built program's report, forecast and routes with a separate calculation, test/oracle.py.
test/large.py does that on half a million servers, and test/varied.py for 120 mixes of layout,
zones, limits, `--try` and `--exclude`, under each spread, and 40 with `--to`. They run the widest
vectors that the machine has, so to try AVX2 on one that has AVX-512:

    stet build --no-avx512 -o tmp/avx2 && (cd tmp && PROGRAM=$PWD/avx2 ../test/varied.py)
