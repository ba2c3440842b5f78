# Reviews

## 2027-01-08, at 621d92d
There's one minor bug, and six gaps for the owner to decide. The first two gaps matter more than the
bug. I found no wrong number or panic on any snapshot that was whole and didn't change.

### Bug: two runs at once leave a forecast and routes that disagree
    tmp/main examples/fleet.csv east --forecast tmp/f.csv --routes tmp/r.csv &
    tmp/main examples/fleet.csv west --forecast tmp/f.csv --routes tmp/r.csv; wait

Both files should be from one run, or a run should exit with 2. NOTES.md says that exit code 0 or 1
means that they match, and its accepted limits cover a crash or a failure, but not a second run.
In 55 of 100 tries, one file drained east and the other sent traffic into it. The runs always exited
with 1 and 0, and gave no warning. Each file by itself was whole.

### Gaps for the owner to decide
The rows below go under the header of examples/fleet.csv. The worst gap is first.

1. **A snapshot that's still being written can get a false yes.** A collector wrote 500,000 rows,
   flushing each line: `hN,web,west,1000,500,16000,4000,5` for the first half, and east for the rest.
   Asked about east just after its first rows arrived, the program said "Yes: all traffic can leave
   east." in 19 of 20 tries, with no warning. The finished file gets a no, with 60% safe. NOTES.md
   allows this ("read again, once, as it is then"), though the file grows throughout the run.
   Should one that keeps changing be refused?
2. **The routes alone can overload a server under the default spread too.** Take the rows below.
   `east --to spare --routes -` exits with 0 and prints `web,west,790,400,1190`. A balancer that
   shares west's extra 400 by capacity takes `busy` to 99%. An excluded or stale server in a
   receiving zone is at the same risk. README.md warned of this only for `--spread room`, so I
   widened that. Should the program warn too?

       a,web,east,1000,400,16000,4000,5
       spare,web,west,1000,0,16000,4000,5
       busy,web,west,1000,790,16000,4000,5

3. **`--routes -` loses the warning about stale readings.** With the one row
   `a,web,east,1000,0,16000,4000,9000`, the report for east warns that there may be more traffic to
   move. `east --routes -` exits with 0 and says nothing, even on standard error. The forecast
   calls a stale source just `source`. Should the warning go to standard error?
4. **A server that's listed under two spellings counts twice.** `a,web,east,1000,500,16000,4000,5`
   and `b,web,west,1000,500,16000,4000,5` get a no for east. Repeat b's row as `B`, or after an
   invisible byte-order mark, as joining two exports could, and it's a yes. Should servers that look
   alike be refused, as zones are?
5. **`us_east` receives traffic when `us-east` is drained,** as README.md says. With a in `us-east`,
   b as above and `c,web,us_east,1000,0,16000,4000,5`, it's a yes, and c gets half of the traffic.
   Should zones that differ only in punctuation look alike?
6. **A piped snapshot can be overwritten.** `cat s.csv | tmp/main - east --routes s.csv` replaces
   it. NOTES.md admits that for the forecast, but says that the routes can't, "under any name".
   A pipe hides its file, so is this accepted for the routes too?

### What else was tried
- About 8,700 generated snapshots of up to 60,000 rows, on AVX-512 and AVX2, from a file and a pipe.
  A new checker tested the exit code, roles, changes, verdicts and routes, under mixes of every
  option. They had odd and very long names, quotes, mixed line endings, blank lines, ties and the
  largest numbers. A quarter had one bad or repeated row, and each of those was refused.
- Half a million servers in 18 shapes, such as one service, a service or a zone each, 508 columns
  and a 4.5 GB file, and with 40,000 `--to` names or 2,000 drained zones. None took over 1.5 s.
- A snapshot that's replaced, cut or removed during the read: each got the old file's answer or a
  refusal. One that's overwritten in place got neither file's answer once in 40 tries, as in gap 1.
- Kills while saving, full and closed outputs, pipes, the program's own output as its input, and
  odd values for the options.
