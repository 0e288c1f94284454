# What the Rover Did

`rover` reconstructs which commands a rover executed from the sequences that were uploaded and the
numbered reports that have arrived. It marks each step, lists the paths that fit the evidence, and
ranks the missing report ranges by how many doubts they could settle. It can also choose the reports
to have sent again, so that they're sure to settle the steps that you name.

    stet build -o tmp/rover
    tmp/rover example/sol412.seq example/morning.log

```text
Reports: 4 received, 1 repeated
Gaps: 2-3, 5-8, 10-11
Steps: 3 observed, 2 implied, 5 skipped, 6 unknown

MARK      REPORT  STEP
observed  1       wake: do WAKE_UP
implied           power: if battery above 40% => true or false
unknown             drive: do DRIVE_TO ridge
skipped             stuck: timeout 20m
skipped               hazcam: call photo
skipped                 aim: do POINT_MAST
skipped                 shot: do TAKE_IMAGE
skipped               give_up: stop
unknown             pano: call photo
unknown               aim: do POINT_MAST
unknown               shot: do TAKE_IMAGE
unknown             nap: do SLEEP 2h
observed  9       dust: if dust below 0.8 => true
implied             sample: do DRILL 5cm
observed  12      park: do STOW_ARM
unknown           finished

Paths up to the last step report: 2
  1. power true, reaches park
  2. power false, reaches park

MISSING    COULD SETTLE  DOUBTS
2-3        5             drive, pano, pano/aim, pano/shot and 1 more
5-8        5             drive, pano, pano/aim, pano/shot and 1 more
13 onward  1             finished
10-11      0
```

| Mark | Meaning |
|-|-|
| observed | It ran, and its report arrived. |
| implied | Every consistent path passes through it, but its report may be a missing one. |
| skipped | No consistent path passes through it. |
| unknown | Some do and some don't. These are the doubts. |

In the REPORT column, `7?` means that the step may have issued report 7, and `7..12?` that it may
have issued one of several. `pano/aim` is the step `aim` inside the call `pano`. A path is told by
its timeouts and the branches that are in doubt.

Give any number of report files, or `-` for standard input. `--first N` is the number of the run's
first report (1 by default), and `--paths N` is how many paths to list (5). The exit code is 1 if
the reports contradict the sequences, 2 for input that can't be used, and 3 if output was lost. A
closed pipe, as with `| head`, gives 141.

## Asking for reports
    tmp/rover example/sol412.seq example/morning.log --settle drive,photo.shot,finished --room 5

```text
Reports: 4 received, 1 repeated
Gaps: 2-3, 5-8, 10-11
Steps: 3 observed, 2 implied, 5 skipped, 6 unknown

Request: 2-3 (2 reports)
  drive: sure
  hazcam/shot: already skipped
  pano/shot: sure
  finished: may be still to come
```

`--settle NAMES` takes steps, separated by commas, most important first. A name is a full name such
as `pano/aim`, or `SEQUENCE.LABEL` for that step in every call, or `finished` for the run's end. A
step that's named twice keeps its first place. `--room N` is the most reports that the pass can
carry, with no limit by default. An empty name, one that fits no listed step, and `--room` or
`--oldest` without `--settle` exit with 2, even if the reports contradict the sequences.

Some gaps are *sure to settle* a step if, whatever they turn out to hold, it's no longer unknown
once their reports are added. A request is made of whole gaps, and never has "N onward".

| A step's line | Meaning |
|-|-|
| sure | The request is sure to settle it. |
| already MARK | It isn't in doubt. |
| no room for GAPS | It needs those gaps beyond the request, and they don't fit. |
| too late | All the gaps together would be sure to settle it, but what isn't erased is not. |
| may be still to come | Even all the gaps together aren't sure to settle it. |

Each unknown step takes its turn. It begins with all the gaps, and leaves out each that it can do
without and that isn't in the request: the longest first, and of equals the later. What's left is
added if the request then still fits the room. The turns go round until a round adds nothing. **This
won't always find the smallest request,** so a step can have no room when another choice would fit.

### Erased reports
`--oldest N` is the oldest report that the rover still holds, and a request has no number below it.
A gap that lies wholly below N is erased, and each step begins with all the others. With
`--oldest 5` and no room given, the request above is `5-8 (4 reports)`.

A gap that begins below N and reaches it is written and judged only from N on, and only those
numbers count toward its length and the room. Its erased numbers stay missing, so a step is never
sure on the strength of erased reports.

## Sequences
All are in one file, and the run begins with the first. Indentation is free. In both kinds of file,
lines end with LF, CR LF or CR, and one that begins with `#` is a comment. Both have to be UTF-8,
and a refusal names the first line that isn't. Names and labels have letters, digits, `_` and `-`.

| Line | Meaning |
|-|-|
| `sequence NAME` | Begins a sequence. |
| `LABEL: do COMMAND` | Runs a command. |
| `LABEL: if CONDITION` … `else` … `end` | Branches. The `else` is optional. |
| `LABEL: call NAME` | Runs another sequence, and comes back. |
| `LABEL: timeout 20m` … `end` | Right after a `do` or a `call`: what runs if that takes too long. A call may be cut short at any point. |
| `LABEL: return` | Leaves this sequence. |
| `LABEL: stop` | Ends the run. |

## Reports
Each line is one report, and they may come in any order. A report's line must have a line end, even
the last in a file or on standard input, since what's left of a cut report can look like another.
The sequences need no final line end.

| Line | Meaning |
|-|-|
| `7 SEQUENCE.LABEL` | That step began, or that timeout struck. |
| `8 SEQUENCE.LABEL true` or `false` | That branch went that way. |
| `9 note ANY TEXT` | Something else, which isn't a step. |
| `10 finished` | The run ended. |

The marks assume that **every step issues one report**, so that a short gap can rule out a long
branch. NOTES.md has the other assumptions.

## Limits
- **A wrong `--first` can give wrong marks,** and can't always be noticed. If the run began at 0
  and report 0 is missing, leaving out `--first 0` can mark a step skipped that may have run.
- **Name files of reports separately, and don't join them.** If one ends in a note with no line end,
  the next file's first report becomes part of that note, and is lost with no warning.
- **`may be still to come` doesn't promise that the report is still to come.** It may be in a gap,
  or erased. The line only says that the gaps aren't sure to settle the step.

## What's proved, and what's tested
A *consistent path* is a way through the sequences that fits the reports that arrived, numbered from
`--first`. Each missing number may be one step's report, or no step's, and the path may halt
anywhere after the last step report. src/history.stet defines this, src/explanation.stet has the
main claims, and src/request.stet those about a request.

**Proved** for every input, whenever the program gives an answer or refuses the reports:
- Every consistent path passes through each step that's marked implied or observed, and none passes
  through one that's marked skipped.
- A step is marked unknown only if one consistent path passes through it and another doesn't.
- An observed step's report arrived, on every consistent path. An implied step's report is missing
  on at least one.
- Reports are said to contradict the sequences if no path fits them, and only then.
- Each report that's read counts once, none is made up, and every further copy counts as a repeat.
- A report is refused if it's below `--first`, or a different one has the same number. Otherwise a
  file of reports that can be read as UTF-8 is bad input only if a line can't be parsed, as one with
  no line end can't.
- The same reports give the same gaps and marks, whatever order they came in.
- The gaps are exactly the missing numbers, from the run's first to the highest that was received.
- Each missing range is ranked once: by how many doubts it's credited with, then the shorter, and
  then the earlier. Which doubts it's credited with is only tested.
- Once all the requested reports are added, whatever they say, no step that was called sure is
  marked unknown, even if no erased report ever arrives.
- Nor is a step that had no room, once the gaps after its `no room for` are added too.
- A request is made of whole gaps, except that one may begin at `--oldest`. It has only missing
  numbers, none below `--oldest`, and never more than the room. The same goes for the gaps after
  `no room for`, apart from the room.

That a step's gaps are enough is checked on every call: quicker code chooses them, a proved search
confirms them, and the program would panic if they fell short. It's only tested that they're the
ones that the rule above chooses, that those after `no room for` really don't fit, and that a step
is called sure whenever it should be. So are `already`, `too late` and `may be still to come`.

The proofs start from a graph of the steps, and from each line of the reports as it was parsed. They
stop before the answer is put into words. So reading the options and files, splitting them into
lines, parsing those, and adding up the repeats of several files are only tested. The proofs don't
show that the program never panics, or that it finishes.

**Checked on every run:** that each edge of the graph leads to a later step, and with `--settle`,
that the steps that can come next from any point all report differently. The proofs rely on those,
and the program panics if one is false.

**Only tested,** against a slow model that tries every path and numbering of small made-up runs,
which begin at various numbers:
- Reading the sequences, and expanding their calls and timeouts into the graph.
- The REPORT column, the way that each branch went, and the listed paths.
- The doubts that each range could settle. These are also checked by supplying each thing that a
  range might hold, and seeing which marks change.
- Which report a contradiction names.
- Which gaps a request chooses, and which line each wanted step gets, such as `too late`.
- The printing. For 600 runs, 600 with `--settle` and 900 with `--oldest` too, all that the command
  prints is compared with the model's text.

Other tests check that malformed lines are refused, which steps a name stands for, the exit codes,
and that shuffling the reports, repeating them and splitting them over files changes nothing printed
but the count of repeats. Nor does the way that lines end. Wherever a file of reports is cut, it's
refused or read as just the reports whose lines are whole. Bytes that aren't UTF-8 are placed as a
malformed line would be.

The model's runs have at most about 25 steps. The sweeps that choose among many gaps are compared
with a search for each gap, on runs of up to about 130 steps. Larger ones have only examples, in
src/ranking.tests, test/large.sh and test/speed.py. slow/speed.sh times a few more.

## Size
A million steps with 200,000 reports spread through them take about 5 seconds and under 1 GB. The
ranking's work grows much faster where many doubts lie together, with no report that pins down one
step among them. That includes all the steps still to come, if the record ends with a gap and a
note. These times are for a plan with no branches, on four cores:

| Doubts together | Gaps among them | Time |
|-|-|-|
| 20,000 | 1 | 1 s |
| 100,000 | 1 | 25 s |
| 2,000 | 200 | 1 s |
| 4,000 | 400 | 7 s |

Memory grows with the number of steps times how deep the calls go, since the listing indents each
call, and each timeout around a step is another way out of it. Half a million steps inside 100 timed
calls take 2 GB, and inside 1,000 they take over 7 GB. A command's text is also copied for each
call.

A request skips the ranking, and a gap of a billion numbers costs no more than one of a million. Its
time depends on how little the reports say about where the rover was. The longest are with a room
that's too small, since no step can then build on the others. Such steps share the cores. These
times are on four, and on one they're up to four times as long.

| The sol in REVIEWS.md | Its ten steps | The slowest ten found | Every drilling or shot |
|-|-|-|-|
| 3,155 steps, with many notes | 1 s | 7 s | 3 s, or 15 s with `--room 500` |
| 3,120 steps, in timed panoramas | 2 s | 6 s | 12 s, or 65 s with `--room 500` |

These are for ten wanted steps in made-up sols of about 3,000 steps, in ten shapes:

| The reports that arrived | Most shapes | The worst shapes |
|-|-|-|
| A sixth, at random | 0.01 s | 0.05 s |
| The same, with two notes to a step | 0.1 s | 4 s, for calls four deep |
| A sixth, all from the innermost sequence | 0.1 s | 20 s, for long timed calls |
| Only notes, and `finished` | 0.2 s | minutes |

**These shapes stay slow:**
- Long timed calls of the same sequence, if only the innermost sequence's reports arrive, at uneven
  intervals. Ten steps take 5 to 20 s.
- Records that are nearly all notes. Ten steps take up to 40 s if both ways of a branch call the
  same 1,500 steps. In long timed calls they take up to 50 s, and with too little room, over 150 s.
- Sols like the two in REVIEWS.md, if the doubts share their part of the record with a gap of over
  128 numbers, or gaps that average over 16. Each gap then takes a search of its own, which can add
  up to minutes. A part ends wherever a report pins down one step.

Ten doubts in the million steps above take 4 seconds, and up to 1.2 GB. With `--oldest`, a request
usually takes about as long as without.
