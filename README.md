# Can We Drain This Zone

When a data center is failing, you need to know whether moving its traffic will overload the healthy
machines. Given a snapshot of a fleet, this command predicts each server's load, delay and memory if
traffic leaves a zone. It reports the largest safe shift for each service, and the servers that
limit it. On four cores, half a million servers take about 25 ms and 25 MB.

## Asking a question
Build it with `stet build`, which writes tmp/main. Then name a snapshot and a zone to drain:

    $ tmp/main examples/fleet.csv east
    No: 1 of 2 services can't fully leave east.

    service  rps  safe rps    safe  receivers  stale  peak load  worst delay  peak memory
    cart     300       150   50.0%          2      0      71.0%      6.897ms        90.0%
    web      800       800  100.0%          2      1      66.7%          3ms        64.2%

    The first servers to pass a limit:
    service  server  zone   limit   beyond rps  load now  memory now
    cart     cart-2  west   memory         150     40.0%       75.0%
    cart     cart-3  south  load       240.001     56.0%       37.5%

So cart can move 150 of the 300 requests a second that it has in east, and any more takes cart-2
past its memory limit. The peaks are those of the receiving servers after the shift. The exit code
is 0 for yes and 1 for no. Any other means that there's no answer, and a refusal's is 2.

You can change the question in these ways, and `--help` lists every option:

    tmp/main examples/fleet.csv east south                  # drain two zones at once
    tmp/main examples/fleet.csv east --spread room          # give each server what it can take
    tmp/main examples/fleet.csv east --to west --to web-5   # send it only to these
    tmp/main examples/fleet.csv east --exclude cart-2       # send nothing to this server or zone
    tmp/main examples/fleet.csv east --try 75               # predict this shift, safe or not
    tmp/main examples/fleet.csv east --forecast tmp/out.csv # write every server's new state
    tmp/main examples/fleet.csv east --routes -             # print each zone's totals instead

## Two warnings
**A zone's total is only safe if each of its servers gets its change in the forecast.** Sharing a
total from `--routes` by capacity among all of the zone's servers can overload one under
`--spread room`, or if any is stale, excluded or left out by `--to`. So ask for `--forecast` too,
and set the weights from that.

**A collector that's paused goes unnoticed,** and the answer is for the rows that it has written so
far. So have it write the snapshot to another name, and rename the finished file into place.

## The model
Traffic stays in its service. It leaves the drained zones' servers in proportion to their rates, and
goes to the service's other servers, in thousandths of a request a second. Each has three limits:

| Limit | Prediction | Option and default |
|-|-|-|
| Load | rate / capacity | `--max-load 80` |
| Delay | 1 / (capacity − rate), the mean time in an M/M/1 queue | `--max-delay 100ms` |
| Memory | Each added point of load adds a point of memory in use | `--max-memory 90` |

A point for a point is the worst case. If your servers grow by less, say so with `--memory-growth`,
as a percentage of that.

A server receives nothing if it's excluded, reports no capacity or no memory, or has a stale
reading, which is one older than `--max-age` (60s). With `--to`, only the servers and zones that you
name receive, and what they can't take doesn't move. The receivers share in one of two ways:

- **`--spread capacity`**, the default, suits a balancer that shares traffic by each server's size.
  That balancer would send more even to a server that's already past a limit, so one such server
  makes its service's safe shift zero. Take it out of rotation, and `--exclude` it.
- **`--spread room`** suits a balancer that takes a weight for each server. Each gets traffic in
  proportion to its room, which is the most that it can gain and stay within all three limits. One
  that has none is `full`, and receives nothing.

## The snapshot
It's a CSV file, or `-` for standard input, with these columns in any order. Others are ignored.

| Column | Holds |
|-|-|
| `server`, `service`, `zone` | Names. A server can be listed only once. |
| `capacity_rps`, `rps` | The requests a second that it can serve, and that it gets now, up to 2,000,000 |
| `memory_mb`, `memory_used_mb` | Its memory, and how much is in use, in whole megabytes |
| `age_s` | How old the reading was when the snapshot was taken, in seconds |

Each line is one server, and the last has to end in a line break. A snapshot is refused if it has a
bad row, looks cut off or wiped, or keeps changing while it's read. It's also refused if a zone
that you neither drain nor exclude looks like one that you do, as `East` looks like `east`.

## The forecast and the routes
`--forecast FILE` writes each server's change, and its new load, delay and memory, as CSV.
`--routes FILE` writes the same changes as a total for each service and zone. `--routes -` prints
those in place of the report, with the same exit code, and puts any notes that would end the report
on standard error.

    $ tmp/main examples/fleet.csv east --routes -
    service,zone,rps,change_rps,new_rps
    cart,east,300,-150,150
    cart,south,280,75,355
    cart,west,200,75,275
    web,east,800,-800,0
    web,south,400,266.666,666.666
    web,west,800,533.334,1333.334

Under `--try`, routes can overload a server. Standard error then ends with a warning that they're
unsafe.

## What's proved
`stet prove` shows that the rules below hold for every run that gives an answer. It doesn't rule out
a refusal or a crash. The proofs start from each row's cells and end with numbers, so they rely on
the reading, gathering and printing that the next section lists as only tested.

A shift is *safe* if it moves nothing, or leaves every receiver within its limits. Other servers,
such as full or excluded ones, may be past a limit even when the answer is yes.

- **No request is lost or invented.** The requests removed and those added are exactly equal. They
  follow the model's proportions, so that no server's share is more than 0.002 requests a second
  short beside another's.
- **Only the right servers change,** even under `--try`. Only a server in a drained zone gives, and
  no more than it has. None gains if it's stale, excluded, full or drained, or left out by `--to`.
- **The recommended shift is the largest safe one.** Any smaller one is safe too. Under
  `--spread room`, no way of sharing among the receivers could safely move more. `--try` moves the
  percentage that you ask for, rounded up, or nothing if no server can receive.
- **The answer follows from the shifts.** It's yes only if every service safely moves all of its
  traffic, or the part that was tried. It's no only if some service can't, by the chosen spread.
- **No receiver is worse off than the peaks.** Under `--spread capacity`, the limiting servers are
  the first to pass a limit, in order. Each passes one exactly when more than its `beyond rps`
  moves, unless it was past one already. A server's room is exactly the most that it can take.
- **SIMD agrees with the plain code.** It reads the same numbers from a row's cells, gives each
  server the same role, and gives each receiver the same verdict on each limit. A server that it
  calls safe in the forecast is safe, with the same load, delay and memory.
- **The forecast and the routes come from the reported shifts.** The forecast has one row for each
  server. Given each server's zone, a route is the total of its servers' changes, and a service's
  routes add up to zero.
- **Routes hide no risk.** They come with a warning if any service's shift isn't safe, and printed
  ones come with the report's notes.
- **The snapshot passed its checks.** It has every drained zone, and any zone that looks like a
  drained or excluded one is drained or excluded itself. It ends in a line break, provided that it
  didn't change during the read. If it's held in memory, as standard input is, it has no zero byte.

One rule is also checked on every run. Before the program recommends moving any traffic, it compares
the receivers' peaks with the limits, and would stop without an answer if one were past.

## What's only tested
- **Much of the reading** is only tested. That covers turning the options into limits and names,
  cutting the snapshot into rows and cells, the plain reader's numbers, and gathering each service's
  servers into one list. It's also only tested that a valid snapshot gets an answer.
- **Most refusals** are only tested. Those are the ones for a bad row, an unknown `--exclude` or
  `--to` name, a file that changes, and a zero byte in a named file. Which zones' names look alike
  is only tested too.
- **Printing** is only tested. That covers turning the proved numbers into text, putting the right
  names beside them, finding each server's zone and each service's shift for the routes, and writing
  out every row in order. It also covers the words and counts of the notes and the warning.
- **Some details** are only tested. Those are which limit the report names for a server, which
  servers have the least room, that the peaks aren't overstated, and the forecast's numbers for a
  server that SIMD doesn't call safe.
- **Saving** is only tested. The tests check that no output replaces the snapshot or the other
  output, that a crash or a failing disk leaves each file old or new, and that routes keep their
  warnings if later output is lost.

## Working on it
Start with src/main.stet, which calls `intake.read`, `answer.make` and `output.write` in turn.
NOTES.md has the rules that must always hold, the edge cases and the accepted limits.

`stet test` runs the tests, and those of the whole command are in src/command. Generated snapshots
have to get the same answers, byte for byte, from a plain version of the program in src/plain.
`stet test --scripts` also runs the scripts in test/, which compare the built program with a
separate calculation, test/oracle.py, on up to half a million servers. Keep both of those apart
from the code that they check.

Only the scripts run the real vector instructions, and they use the widest that the machine has. To
try AVX2 on a machine that has AVX-512, run:

    stet build --no-avx512 -o tmp/avx2 && (cd tmp && PROGRAM=$PWD/avx2 ../test/varied.py)

To time five typical questions, run `python3 bench/round.py tmp tmp/main`.
