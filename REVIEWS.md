# Reviews

## 2027-01-08, at 621d92d
There's one minor bug, and six gaps for the owner to decide. The first two gaps matter more than the
bug. I found no wrong number or panic on any snapshot that was whole and didn't change.

### Bug: two runs at once leave a forecast and routes that disagree
    tmp/main examples/fleet.csv east --forecast tmp/f.csv --routes tmp/r.csv &
    tmp/main examples/fleet.csv west --forecast tmp/f.csv --routes tmp/r.csv; wait

Both files should be from one run, or a run should exit with 2. NOTES.md says that exit code 0 or 1
means that they match, and its accepted limits cover a crash or a failure, but not a second run.
In 55 of 100 tries, one file drained east and the other sent traffic into it. The runs always exited
with 1 and 0, and gave no warning. Each file by itself was whole.

### Gaps for the owner to decide
The rows below go under the header of examples/fleet.csv. The worst gap is first.

1. **A snapshot that's still being written can get a false yes.** A collector wrote 500,000 rows,
   flushing each line: `hN,web,west,1000,500,16000,4000,5` for the first half, and east for the rest.
   Asked about east just after its first rows arrived, the program said "Yes: all traffic can leave
   east." in 19 of 20 tries, with no warning. The finished file gets a no, with 60% safe. NOTES.md
   allows this ("read again, once, as it is then"), though the file grows throughout the run.
   Should one that keeps changing be refused?
2. **The routes alone can overload a server under the default spread too.** Take the rows below.
   `east --to spare --routes -` exits with 0 and prints `web,west,790,400,1190`. A balancer that
   shares west's extra 400 by capacity takes `busy` to 99%. An excluded or stale server in a
   receiving zone is at the same risk. README.md warned of this only for `--spread room`, so I
   widened that. Should the program warn too?

       a,web,east,1000,400,16000,4000,5
       spare,web,west,1000,0,16000,4000,5
       busy,web,west,1000,790,16000,4000,5

3. **`--routes -` loses the warning about stale readings.** With the one row
   `a,web,east,1000,0,16000,4000,9000`, the report for east warns that there may be more traffic to
   move. `east --routes -` exits with 0 and says nothing, even on standard error. The forecast
   calls a stale source just `source`. Should the warning go to standard error?
4. **A server that's listed under two spellings counts twice.** `a,web,east,1000,500,16000,4000,5`
   and `b,web,west,1000,500,16000,4000,5` get a no for east. Repeat b's row as `B`, or after an
   invisible byte-order mark, as joining two exports could, and it's a yes. Should servers that look
   alike be refused, as zones are?
5. **`us_east` receives traffic when `us-east` is drained,** as README.md says. With a in `us-east`,
   b as above and `c,web,us_east,1000,0,16000,4000,5`, it's a yes, and c gets half of the traffic.
   Should zones that differ only in punctuation look alike?
6. **A piped snapshot can be overwritten.** `cat s.csv | tmp/main - east --routes s.csv` replaces
   it. NOTES.md admits that for the forecast, but says that the routes can't, "under any name".
   A pipe hides its file, so is this accepted for the routes too?

### What else was tried
- About 8,700 generated snapshots of up to 60,000 rows, on AVX-512 and AVX2, from a file and a pipe.
  A new checker tested the exit code, roles, changes, verdicts and routes, under mixes of every
  option. They had odd and very long names, quotes, mixed line endings, blank lines, ties and the
  largest numbers. A quarter had one bad or repeated row, and each of those was refused.
- Half a million servers in 18 shapes, such as one service, a service or a zone each, 508 columns
  and a 4.5 GB file, and with 40,000 `--to` names or 2,000 drained zones. None took over 1.5 s.
- A snapshot that's replaced, cut or removed during the read: each got the old file's answer or a
  refusal. One that's overwritten in place got neither file's answer once in 40 tries, as in gap 1.
- Kills while saving, full and closed outputs, pipes, the program's own output as its input, and
  odd values for the options.

## 2027-01-08, a second review, at 5aee7e1
I found no new bug, and six more gaps for the owner to decide. The code hasn't changed since the
review above, so its bug and gaps still stand.

### Gaps for the owner to decide
The worst is first. Gaps 2 to 5 start from these rows, under the header of examples/fleet.csv. They
get a no for east, with nothing safe to move, since c is at 99% load.

    a,web,east,1000,400,16000,4000,5
    b,web,west,1000,100,16000,4000,5
    c,web,west,1000,990,16000,4000,5

1. **A snapshot with rows wiped to zero bytes can get a false yes.** The zeros are read as part of a
   name, so the file isn't refused. Here they replace cart-1's row. The no becomes "Yes: all traffic
   can leave east.", with exit code 0 and no warning, and cart drops out of the report.

       cp examples/fleet.csv tmp/s.csv
       dd if=/dev/zero of=tmp/s.csv bs=1 seek=256 count=37 conv=notrunc
       tmp/main tmp/s.csv east

   A file gets such a hole if a second collector opens it while the first is writing, and then dies.
   I did that to 30,000 rows, with the one busy server in the hole, and asked once the file was at
   rest. It got a false yes in 100 of 100 tries if they wrote whole lines, and in 11 of 100 if they
   wrote 4 KB blocks. NOTES.md accepts that missing servers go unnoticed, as after a cut at a line
   break (`head -6 examples/fleet.csv` gets a yes too), but this damage can be seen. Should a
   snapshot with a zero byte be refused?
2. **A busy server with a zero reading vanishes from the report.** Set c's `memory_mb` or
   `capacity_rps` to 0, as a failed probe might, and it's a yes with a peak load of 50%. NOTES.md
   says that c then receives nothing, but it's plainly in rotation, so a balancer would send it more.
   The report counts stale and full servers, but only the forecast shows these. Should it warn of one
   that has traffic?
3. **A service under two spellings hides its busy server.** Change c's service to `Web`, and it's the
   same yes, with `Web` nowhere in the report. README.md says that services aren't compared for
   likeness. Should they be?
4. **One unreachable server or tiny rate leaves the whole fleet with no answer.** Add
   `d,mail,west,,,,,9000`, which is stale and in a service with nothing to move, and it exits with 2.
   So does an `rps` of `1e-05` or a `memory_used_mb` of `4000.0`, as Python prints floats, or an
   `age_s` of `-0.002` from clock skew. Refusing is deliberate and safe, but a run names only one bad
   row, in the middle of an outage. Should any of these be accepted, or all bad rows be listed?
5. **Unsafe routes look like safe ones.** Remove c, and set b's rate to 790. `east --routes -` moves
   a safe 10 requests, and with `--try 100` it takes b to 119%. Both exit with 1, print the same
   columns and say nothing on standard error. Whoever is handed the routes can't tell which they
   have. Should routes that overload a server come with a warning?
6. **Traffic goes to a zone that looks just like the drained one.** Draining `us east` sends traffic
   to `us east` spelled with a no-break space, and the routes show two rows with what looks like one
   name. `east` with a control character after it, or a color code before it, also receives when
   `east` is drained. README.md's rule leaves these out, like gap 5 of the first review. Should it
   cover them?

### What else was tried
- Every cell of the report's tables, the forecast and the routes, against a new checker in exact
  fractions, on about 10,000 snapshots of up to 400 rows, with both the plain and the release build.
  That takes in what's only tested: the peaks, the limit that's named, and the order by least room.
  All matched, once the checker rounded shown memory up to 0.01 MB first, as the program does. That
  can add 0.1 to a percentage, or more on a server of a few megabytes, and changed no verdict.
- Half a million servers on 1, 2, 3 and 4 cores, in both builds and in one from before `--to`
  (d4ed731). All gave the same bytes, and `--to` gave those of the old build with the other zones
  excluded. A plain report's time and memory haven't changed.
- 4,000 drained racks in a quoted snapshot took 0.4 s. The only slow case was draining 40,000 of
  half a million zones, at 8 s.
- 380 files with a header or a row of about 32 KB or 64 KB, at the start, middle or end.
- 4,896 pairs of zones that differ in case or in how an accent is encoded, from Python's Unicode
  tables. Each was refused.
- Slow non-blocking pipes, sockets and a terminal, outputs that append to a log, 255-byte file
  names, signals, and too little memory or too few open files. No run that failed exited with 0 or 1,
  or left part of a file. Running out of memory exits with 102, where README.md says 2 for no answer.
