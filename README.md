# Can We Drain This Zone

Given a snapshot of a fleet, this predicts each server's load, delay and memory if traffic leaves a
failing zone. It reports the largest safe shift for each service, and the servers that limit it.
On four cores, half a million servers take about 25 ms and 25 MB. With a forecast file, they take
about 65 ms and 43 MB.

Build it with `stet build`, which writes tmp/main. Then:

    $ tmp/main examples/fleet.csv east
    No: 1 of 2 services can't fully leave east.

    service  rps  safe rps    safe  receivers  stale  peak load  worst delay  peak memory
    cart     300       150   50.0%          2      0      71.0%      6.897ms        90.0%
    web      800       800  100.0%          2      1      66.7%          3ms        64.2%

    The first servers to pass a limit:
    service  server  zone   limit   beyond rps  load now  memory now
    cart     cart-2  west   memory         150     40.0%       75.0%
    cart     cart-3  south  load       240.001     56.0%       37.5%

So cart can move 150 of the 300 requests a second that it has in east, and any more takes cart-2
past its memory limit. The peaks are those of the receiving servers after the shift. The exit code
is 0 for yes, 1 for no, and 2 if there's no answer.

    tmp/main examples/fleet.csv east south                  # drain two zones at once
    tmp/main examples/fleet.csv east --exclude cart-2       # send nothing to this server or zone
    tmp/main examples/fleet.csv east --try 75               # predict this shift, safe or not
    tmp/main examples/fleet.csv east --forecast tmp/out.csv # write every server's new state

## The snapshot
It's a CSV file, or `-` for standard input, with these columns in any order. Others are ignored.

| Column | Holds |
|-|-|
| `server`, `service`, `zone` | Names. A server can be listed only once. |
| `capacity_rps`, `rps` | The requests a second that it can serve, and that it gets now, up to 2,000,000 |
| `memory_mb`, `memory_used_mb` | Its memory, and how much is in use, in whole megabytes |
| `age_s` | How old the reading was when the snapshot was taken, in seconds |

## The model
Traffic stays in its service. It leaves the zone's servers in proportion to their rates, and goes to
the others in proportion to their capacities, in thousandths of a request a second.

| Limit | Prediction | Option and default |
|-|-|-|
| Load | rate / capacity | `--max-load 80` |
| Delay | 1 / (capacity − rate), the mean time in an M/M/1 queue | `--max-delay 100ms` |
| Memory | Each added point of load adds a point of memory in use | `--max-memory 90` |

A point for a point is the worst case. If your servers grow by less, say so with `--memory-growth`,
as a percentage of that. A reading older than `--max-age` (60s) is stale.

A server that's already past a limit makes its service's safe shift zero, since a balancer would
still send it traffic. Take it out of rotation, and `--exclude` it.

## Speed
Each core reads a stretch of the file, 32 KB at a time, and SIMD finds the cells and reads them a
column at a time. For each service, a SIMD trial of the whole shift gives every server's load, delay
and verdict, and algebra then says where the servers that it flags would cross. About half of a
forecast's time is spent by the system, in saving and syncing the file.

Quoted cells and blank lines take two or three times as long to read. A snapshot with a line break
inside a cell, a line of over 32 KB or an error is read on one core, in about 0.2 s. Standard input
is held in memory whole. `python3 bench/round.py tmp tmp/main` times five typical questions.

## What's proved
These hold for each service's plan, given the servers and options as they were read.
- The requests removed and the requests added are exactly equal. In a recommendation, both equal the
  safe shift.
- Only servers marked as in a drained zone give up requests, and none gives up more than it has.
- A server that's marked as stale, excluded or in a drained zone receives nothing, even under
  `--try`. Marking each server, from its age and names, is only tested.
- The plain model calls a server safe exactly when it keeps up and is within all three limits.

**Checked on every run:** before a shift is recommended, the receivers' peak load, delay and memory
are compared with the limits. If one were past, the program would stop without an answer. It's proved
that no receiver is worse off than those peaks.

**Only tested:** that SIMD verdicts match the plain ones, that the shift is the largest safe one, that
it's spread in proportion, which servers limit it, and that the peaks aren't overstated. So are
reading the snapshot, and writing the report and the forecast. src/plain has a plain version of the
whole program, and generated snapshots have to get its answers byte for byte. test/large.py checks
the built program's shifts, first limiting servers and forecast changes on half a million servers,
against a separate calculation.
