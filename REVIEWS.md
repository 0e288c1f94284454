# Reviews

## 2027-01-07, at 78b972e
One bug, of speed. No wrong mark, gap or request was found.

### Bug: a request for ten doubts takes 16 minutes
The sol has ten timed panoramas of 100 frames each, or 3,120 steps. A sixth of its reports arrived,
all but the last from the innermost sequence.

```sh
{ echo 'sequence sol';  for i in $(seq 10); do printf "p$i: call pano\nt$i: timeout 20m\nend\n"; done
  echo 'sequence pano'; for i in $(seq 10); do echo "r$i: call row"; done
  echo 'sequence row';  for i in $(seq 10); do echo "f$i: call frame"; done
  printf 'sequence frame\naim: do A\nshot: do S\n'; } > sol.seq
{ seq 6 6 3400 | sed 's/$/ frame.shot/'; echo '3500 finished'; } > morning.log
tmp/main sol.seq morning.log --settle "$(seq -s, -f 'p%g/r5/f5/shot' 10)" --room 500
```

**It should answer in seconds.** The ticket for `--settle` (cd2a544) says "Ten doubts in a sol of
3,000 steps, with a sixth of its reports, should take seconds at most". README.md gives 40 s for the
worst shape with such a record.

**It took 962 s,** on one core, and printed nothing until then. The build from before `--oldest`
took 948 s and printed the same, so the last ticket didn't bring this in. On the same files:

| Options | Time |
|-|-|
| none | 3 s |
| those ten steps, with no `--room` | 0.8 s |
| `--settle p8/r5/f5/shot`, which is just one of them | 109 s |
| `--settle frame.shot` | 10 s |
| `--settle frame.shot --room 500` | stopped after 570 s |

The reports needn't be evenly spaced. With a random run of this sol, a random quarter of the frames'
reports, ten random steps and `--room 1200`, it took 165 s.

### For the owner to decide
- **`no room for` can name reports that wouldn't help.** On the files in example/,
  `--settle drive --oldest 8 --room 0` says `no room for 8 (1 report)`, and with `--room 1` the step
  is `too late`. With `--oldest 3`, `no room for 3 (1 report)` becomes
  `no room for 5-8 (4 reports)`. A team could win more room for nothing. This follows the ticket,
  and is the second open question in NOTES.md.
- **The request departs from the ticket where the ticket would call a step sure wrongly.** That's
  the first open question. It isn't rare: about 1 in 20 of the requests below were chosen again.
- **A file that's cut short can give a wrong mark with no warning,** if one label begins another.
  With `d1` in a branch and `d12` in its `else`, a last line `2 s.d12` that's cut to `2 s.d1` has
  `d1` observed and `d12` skipped. The only sign is the missing line end, which is accepted.
- **So can forgetting `--first 0`,** if report 0 is missing. Take a branch around `x` and `y`, and
  then `z`. The one report `3 s.z` has `x` and `y` skipped, though they may have run.
- **One byte that isn't UTF-8, even in a note, refuses the whole file,** and no line is named.

### What was tried
- A new brute-force model in Python, which runs the sequences without the program's graph. It agreed
  on 53,000 small runs (marks, the count of paths, and each gap's count of doubts), on 3,100
  contradictions, and on the whole text of 157,000 requests with `--oldest`, with and without a
  room. It follows README.md where that departs from the ticket.
- `--oldest` at the edges of gaps, malformed numbers and names, and 18-digit report numbers.
- Files that are empty, swapped, cut short, linked or piped, the output fed back in, a full disk,
  and control characters in a command.
- About 170 made-up sols of 500 to 3,500 steps, timed with and without `--settle` and `--oldest`.
  None panicked, and only the shape above took longer than README.md's worst times.
- test/large.sh, which has the million steps, and passes. Ranking 200,000 doubts in one gap took
  150 s, which README.md warns of, and the owner has said that real plans are far smaller.
