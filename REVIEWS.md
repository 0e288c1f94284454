# Reviews

## 2027-01-08, at 29e2545
A second review, of what the one below left out. One bug, of speed. No wrong answer was found. The
code is the same as for that review, so its bug is still there too.

### Bug: with many notes, a request takes minutes even if the reports arrived at random
The sol has 3,155 steps, with calls four deep and **no timeouts**. Two of every three reports are
notes, and a random sixth of all the reports arrived, from every sequence. The bug below had timed
calls, no notes, and only the innermost sequence's reports, so try a cure on both. Save this as
make.py:

```python
import random, sys
r, notes = random.Random(5).random, float(sys.argv[1])
plan = 'sequence arm\naim: do A\nok: if c\ndrill: do D\nelse\nwait: do W\nend\nstow: do S\n'
run, inner, log = ['arm.aim', 'arm.ok', 'arm.stow'], 'arm', []
for name, n in ('spot', 4), ('rock', 5), ('site', 5), ('sol', 5):
    plan = f'sequence {name}\n' + ''.join(f'{inner}{i}: call {inner}\n' for i in range(n)) + plan
    run, inner = [e for i in range(n) for e in [f'{name}.{inner}{i}'] + run], name
for e in run + ['finished']:
    while r() < notes: log.append('note')
    if e != 'arm.ok': log.append(e)
    else: log += ['arm.ok true', 'arm.drill'] if r() < .5 else ['arm.ok false', 'arm.wait']
open('sol.seq', 'w').write(plan)
open('morning.log', 'w').writelines(f'{n} {e}\n' for n, e in enumerate(log, 1) if r() < 1/6)
```

```sh
python3 make.py 0.67
ten=$(echo site{0..4}/rock{1,3}/spot2/arm1/drill | tr ' ' ,)  # in bash
tmp/main sol.seq morning.log --settle "$ten" --room 100
tmp/main sol.seq morning.log --settle arm.drill --room 500
```

**The first should answer in seconds.** The ticket for `--settle` (cd2a544) says "Ten doubts in a
sol of 3,000 steps, with a sixth of its reports, should take seconds at most". For "a sixth, at
random", README.md gives 0.05 s as the worst, even with a room that's too small. The second has no
promised time, but it asks about every drilling, as that ticket's own example does.

**They took 108 s and 22 minutes,** on one core each. The share of notes is make.py's argument:

| Options | No notes | 0.5 | 0.67 |
|-|-|-|-|
| none | 0.01 s | 0.04 s | 0.2 s |
| the ten steps, `--room 100` | 0.01 s | 0.4 s | **108 s** |
| the ten steps, `--room 500` | | | 44 s |
| the ten steps, no `--room` | | | 6 s |
| `--settle arm.drill --room 500` | 0.2 s | 18 s | **1,326 s** |
| `--settle arm.drill` | | | 3 s |

This record is the slowest of eight seeds. With ten random drillings and `--room 100`, those took
from 0.3 to 33 s, and five took over 5 s. Fewer notes can be enough: of 286 other sols of nested
calls, with no notes or half notes, 10 took between 10 and 34 s for ten doubts. Those all had half
notes, and timed calls.

### For the owner to decide
- **A record that ends with a note can get `Request: none`, though a gap very likely has the
  answer.** With example/sol412.seq and just `1 sol412.wake` and `40 note x`, `--settle drive` says
  `may be still to come`, since 2-39 might all be notes. The whole sol has 15 steps, and the ranking
  puts 2-39 first. A team that waits could see it erased. This follows the ticket.
- **`may be still to come` ignores erased reports above the highest that arrived.** With only
  `1 sol412.wake`, `--settle drive --oldest 500` says so, with no hint that 2-499 are gone. This
  follows the ticket too.
- **Joining files with `cat` can lose a report with no warning.** If one ends in `4 note hot` with
  no line end, and the next begins `12 sol412.park`, report 12 becomes part of the note. Naming the
  files separately is safe.

### What was tried
- A new model in Python for sols of 30 to 220 steps, as the earlier models only ran small ones. On
  12,000 sols it agreed on the marks, the REPORT column, the branches' ways, the text and order of
  up to 40 paths, and the ranking's order, counts and named doubts. Of those sols, 4,869 had more
  than the 32 doubts that are ranked in one batch. It also agreed on the text of 20,832 requests,
  with `--oldest` and with or without a room. It follows README.md where that departs from the
  ticket.
- 1,153 contradictions, in sols of up to 4,000 steps. Each named the right report, within 0.02 s.
- The ranking's time, on 267 sols of 2,000 to 4,000 steps with up to four notes to a step. The worst
  took 34 s and 2 GB, with 6,400 reports that were nearly all notes. README.md warns of that shape.
- Requests in 2,344 more sols of that size, with reports lost at random, in bursts, or for half the
  run. None panicked, and only those with many notes took over 3 s.
- Standard input named twice, byte order marks, UTF-16, a cut copy of a note beside the whole one,
  labels that look like options, a branch's report with no outcome, and notes after `finished`.

## 2027-01-07, at 78b972e
One bug, of speed. No wrong mark, gap or request was found.

### Bug: a request for ten doubts takes 16 minutes
The sol has ten timed panoramas of 100 frames each, or 3,120 steps. A sixth of its reports arrived,
all but the last from the innermost sequence.

```sh
{ echo 'sequence sol';  for i in $(seq 10); do printf "p$i: call pano\nt$i: timeout 20m\nend\n"; done
  echo 'sequence pano'; for i in $(seq 10); do echo "r$i: call row"; done
  echo 'sequence row';  for i in $(seq 10); do echo "f$i: call frame"; done
  printf 'sequence frame\naim: do A\nshot: do S\n'; } > sol.seq
{ seq 6 6 3400 | sed 's/$/ frame.shot/'; echo '3500 finished'; } > morning.log
tmp/main sol.seq morning.log --settle "$(seq -s, -f 'p%g/r5/f5/shot' 10)" --room 500
```

**It should answer in seconds.** The ticket for `--settle` (cd2a544) says "Ten doubts in a sol of
3,000 steps, with a sixth of its reports, should take seconds at most". README.md gives 40 s for the
worst shape with such a record.

**It took 962 s,** on one core, and printed nothing until then. The build from before `--oldest`
took 948 s and printed the same, so the last ticket didn't bring this in. On the same files:

| Options | Time |
|-|-|
| none | 3 s |
| those ten steps, with no `--room` | 0.8 s |
| `--settle p8/r5/f5/shot`, which is just one of them | 109 s |
| `--settle frame.shot` | 10 s |
| `--settle frame.shot --room 500` | stopped after 570 s |

The reports needn't be evenly spaced. With a random run of this sol, a random quarter of the frames'
reports, ten random steps and `--room 1200`, it took 165 s.

### For the owner to decide
- **`no room for` can name reports that wouldn't help.** On the files in example/,
  `--settle drive --oldest 8 --room 0` says `no room for 8 (1 report)`, and with `--room 1` the step
  is `too late`. With `--oldest 3`, `no room for 3 (1 report)` becomes
  `no room for 5-8 (4 reports)`. A team could win more room for nothing. This follows the ticket,
  and is the second open question in NOTES.md.
- **The request departs from the ticket where the ticket would call a step sure wrongly.** That's
  the first open question. It isn't rare: about 1 in 20 of the requests below were chosen again.
- **A file that's cut short can give a wrong mark with no warning,** if one label begins another.
  With `d1` in a branch and `d12` in its `else`, a last line `2 s.d12` that's cut to `2 s.d1` has
  `d1` observed and `d12` skipped. The only sign is the missing line end, which is accepted.
- **So can forgetting `--first 0`,** if report 0 is missing. Take a branch around `x` and `y`, and
  then `z`. The one report `3 s.z` has `x` and `y` skipped, though they may have run.
- **One byte that isn't UTF-8, even in a note, refuses the whole file,** and no line is named.

### What was tried
- A new brute-force model in Python, which runs the sequences without the program's graph. It agreed
  on 53,000 small runs (marks, the count of paths, and each gap's count of doubts), on 3,100
  contradictions, and on the whole text of 157,000 requests with `--oldest`, with and without a
  room. It follows README.md where that departs from the ticket.
- `--oldest` at the edges of gaps, malformed numbers and names, and 18-digit report numbers.
- Files that are empty, swapped, cut short, linked or piped, the output fed back in, a full disk,
  and control characters in a command.
- About 170 made-up sols of 500 to 3,500 steps, timed with and without `--settle` and `--oldest`.
  None panicked, and only the shape above took longer than README.md's worst times.
- test/large.sh, which has the million steps, and passes. Ranking 200,000 doubts in one gap took
  150 s, which README.md warns of, and the owner has said that real plans are far smaller.
