# What the Rover Did

A rover sends its most urgent reports first, so the record of a sol (one day's work) arrives full of
holes. `rover` is a command for the team that wrote the day's command sequences. It reads those
sequences and the numbered reports that have arrived, and works out which steps ran, which didn't,
and which are still in doubt. It can also choose the missing reports to have sent again, so that
they're sure to settle the steps that you care about.

Every answer assumes that **each step issues exactly one report,** with the next number, as it
starts. Notes, which are reports about anything else, share that numbering. So a gap of three
missing numbers hides at most three steps, and perhaps none, and a short gap can rule out a long
branch. NOTES.md has the other assumptions.

## A first run
The example has two files. example/sol412.seq holds the sequences that were uploaded:

```text
sequence sol412
  wake: do WAKE_UP
  power: if battery above 40%
    drive: do DRIVE_TO ridge
    stuck: timeout 20m
      hazcam: call photo
      give_up: stop
    end
    pano: call photo
  else
    nap: do SLEEP 2h
  end
  dust: if dust below 0.8
    sample: do DRILL 5cm
  end
  park: do STOW_ARM

sequence photo
  aim: do POINT_MAST
  shot: do TAKE_IMAGE
```

example/morning.log holds the reports that have arrived:

```text
# Urgent reports come first.
4 note left wheel current is high
12 sol412.park
1 sol412.wake
9 sol412.dust true
4 note left wheel current is high
```

From the top of the project, build the program and run it on them:

    stet build -o tmp/rover
    tmp/rover example/sol412.seq example/morning.log

```text
Reports: 4 received, 1 repeated
Gaps: 2-3, 5-8, 10-11
Steps: 3 observed, 2 implied, 5 skipped, 6 unknown

MARK      REPORT  STEP
observed  1       wake: do WAKE_UP
implied           power: if battery above 40% => true or false
unknown             drive: do DRIVE_TO ridge
skipped             stuck: timeout 20m
skipped               hazcam: call photo
skipped                 aim: do POINT_MAST
skipped                 shot: do TAKE_IMAGE
skipped               give_up: stop
unknown             pano: call photo
unknown               aim: do POINT_MAST
unknown               shot: do TAKE_IMAGE
unknown             nap: do SLEEP 2h
observed  9       dust: if dust below 0.8 => true
implied             sample: do DRILL 5cm
observed  12      park: do STOW_ARM
unknown           finished

Paths up to the last step report: 2
  1. power true, reaches park
  2. power false, reaches park

MISSING    COULD SETTLE  DOUBTS
2-3        5             drive, pano, pano/aim, pano/shot and 1 more
5-8        5             drive, pano, pano/aim, pano/shot and 1 more
13 onward  1             finished
10-11      0
```

A *consistent path* is a way through the sequences that fits the reports that arrived. It may halt
anywhere after the last report that came from a step, so silence after that settles nothing. Each
step is marked by what those paths do.

| Mark | Meaning |
|-|-|
| observed | It ran, and its report arrived. |
| implied | Every consistent path passes through it, but its report may be a missing one. |
| skipped | No consistent path passes through it. |
| unknown | Some do and some don't. These are the doubts. |

A report doesn't say which call of a sequence it came from. So the REPORT column can also have `7?`,
if the step may have issued report 7, or `7..12?`, if it may have issued one of several.

The paths come next, each described by its timeouts and by the branches that are in doubt. The last
table ranks the missing ranges by how many doubts they could settle. There, `pano/aim` is the step
`aim` inside the call `pano`, and `13 onward` is the numbers after the highest report.

You can give any number of report files, or `-` for standard input. `--first N` is the number of the
run's first report (1 by default), and `--paths N` is how many paths to list (5 by default). The
exit code is 1 if the reports contradict the sequences, 2 if the input can't be used, and 3 if
output was lost. A closed pipe, as with `| head`, gives 141.

## The two formats
In both kinds of file, lines end with LF, CR LF or CR, and one that begins with `#` is a comment.
Both have to be UTF-8, and a refusal names the first line that isn't.

### Sequences
All the sequences are in one file, and the run begins with the first. Indentation is free. Names and
labels are made of letters, digits, `_` and `-`.

| Line | Meaning |
|-|-|
| `sequence NAME` | Begins a sequence. |
| `LABEL: do COMMAND` | Runs a command. |
| `LABEL: if CONDITION` … `else` … `end` | Branches. The `else` is optional. |
| `LABEL: call NAME` | Runs another sequence, and comes back. |
| `LABEL: timeout 20m` … `end` | Right after a `do` or a `call`: what runs if that takes too long. A call may be cut short at any point. |
| `LABEL: return` | Leaves this sequence. |
| `LABEL: stop` | Ends the run. |

### Reports
Each line is one report, and they may come in any order. A report's line must have a line end, even
the last in a file or on standard input, since what's left of a cut report can look like another.
The sequences need no final line end.

| Line | Meaning |
|-|-|
| `7 SEQUENCE.LABEL` | That step began, or that timeout struck. |
| `8 SEQUENCE.LABEL true` or `false` | That branch went that way. |
| `9 note ANY TEXT` | Something else, which isn't a step. |
| `10 finished` | The run ended. |

## Asking for reports
To find which reports to have sent again, name the steps that you want settled:

    tmp/rover example/sol412.seq example/morning.log --settle drive,photo.shot,finished --room 5

```text
Reports: 4 received, 1 repeated
Gaps: 2-3, 5-8, 10-11
Steps: 3 observed, 2 implied, 5 skipped, 6 unknown

Request: 2-3 (2 reports)
  drive: sure
  hazcam/shot: already skipped
  pano/shot: sure
  finished: may be still to come
```

`--settle NAMES` takes steps, separated by commas, most important first. A name is a full name such
as `pano/aim`, or `SEQUENCE.LABEL` for that step in every call, or `finished` for the run's end. A
step that's named twice keeps its first place. `--room N` is the most reports that the rover can
send in its next pass, with no limit by default. An empty name, one that fits no listed step, and
`--room` or `--oldest` without `--settle` exit with 2, even if the reports contradict the sequences.

Some gaps are *sure to settle* a step if, whatever they turn out to hold, it's no longer unknown
once their reports are added. A request is made of whole gaps, and never has "N onward".

| A step's line | Meaning |
|-|-|
| sure | The request is sure to settle it. |
| already MARK | It isn't in doubt. |
| no room for GAPS | It needs those gaps beyond the request, and they don't fit. |
| too late | All the gaps together would be sure to settle it, but what isn't erased is not. |
| may be still to come | Even all the gaps together aren't sure to settle it. |

Each unknown step takes its turn. It begins with all the gaps, and leaves out each that it can do
without and that isn't in the request: the longest first, and of equals the later. What's left is
added if the request then still fits the room. The turns go round until a round adds nothing. **This
won't always find the smallest request,** so a step can have no room when another choice would fit.

### Erased reports
`--oldest N` is the oldest report that the rover still holds, and a request has no number below it.
A gap that lies wholly below N is erased, and each step begins with all the others. With
`--oldest 5` and no `--room`, the request above is `5-8 (4 reports)`.

A gap that begins below N and reaches it is written and judged only from N on, and only those
numbers count toward its length and the room. Its erased numbers stay missing, so a step is never
sure on the strength of erased reports.

## Limits
- **A wrong `--first` can give wrong marks,** and can't always be noticed. If the run began at 0
  and report 0 is missing, leaving out `--first 0` can mark a step skipped that may have run.
- **Name files of reports separately, and don't join them.** If one ends in a note with no line end,
  the next file's first report becomes part of that note, and is lost with no warning.
- **`may be still to come` doesn't promise that the report is still to come.** It may be in a gap,
  or erased. The line only says that the gaps aren't sure to settle the step.

## What's proved, and what's tested

### Proved
src/history.stet defines a consistent path, src/explanation.stet has the main claims, and
src/request.stet has those about a request. These hold for every input, whenever the program gives
an answer or refuses the reports:
- Every consistent path passes through each step that's marked implied or observed, and none passes
  through one that's marked skipped.
- A step is marked unknown only if one consistent path passes through it and another doesn't.
- An observed step's report arrived, on every consistent path. An implied step's report is missing
  on at least one.
- Reports are said to contradict the sequences if no path fits them, and only then.
- Each report that's read counts once, none is made up, and every further copy counts as a repeat.
- A report is refused if it's below `--first`, or a different one has the same number. Otherwise a
  file of reports that can be read as UTF-8 is bad input only if a line can't be parsed, as one with
  no line end can't.
- The same reports give the same gaps and marks, whatever order they came in.
- The gaps are exactly the missing numbers, from the run's first to the highest that was received.
- Each missing range is ranked once: by how many doubts it's credited with, then the shorter, and
  then the earlier. Which doubts it's credited with is only tested.
- Once all the requested reports are added, whatever they say, no step that was called sure is
  marked unknown, even if no erased report ever arrives.
- Nor is a step that had no room, once the gaps after its `no room for` are added too.
- A request is made of whole gaps, except that one may begin at `--oldest`. It has only missing
  numbers, none below `--oldest`, and never more than the room. The same goes for the gaps after
  `no room for`, apart from the room.

The proofs start from a graph of the steps, and from each line of the reports as it was parsed. They
stop before the answer is put into words. They don't show that the program never panics, or that it
finishes.

### Checked as the program runs
The proofs rely on three things that are checked on every call. If one were false, the program would
panic and give no answer.
- Each edge of the graph leads to a later step.
- With `--settle`, the steps that can come next from any point all report differently.
- Where a step has many short gaps to choose among, quicker code that isn't proved chooses them. A
  proved search then confirms that they're enough. Elsewhere that needs no check.

### Only tested
These are compared with a slow model, which tries every path and numbering of made-up runs of up to
about 25 steps:
- Reading the sequences, and expanding their calls and timeouts into the graph.
- The REPORT column, the way that each branch went, and the listed paths.
- The doubts that each range could settle. These are also checked by supplying each thing that a
  range might hold, and seeing which marks change.
- Which report a contradiction names.
- Which gaps a request chooses, and which line each wanted step gets. So it's only tested that a
  step is called sure whenever it should be, that the gaps after `no room for` really don't fit, and
  that `already`, `too late` and `may be still to come` are right.
- All the text that's printed, with and without `--settle` and `--oldest`.

Other tests cover reading the options and files, parsing and refusing lines, which steps a name
stands for, and the exit codes. They check that shuffling the reports, repeating them and splitting
them over files changes only the count of repeats, and that line ends change nothing. They also
check that a file of reports that's cut short is refused, or read as just its whole lines.

The quicker way of choosing gaps is compared with a search for each gap, on runs of up to about 130
steps. Larger runs have only examples, in src/ranking.tests, test/large.sh and test/speed.py.

`stet prove` checks the proofs, and `stet test --scripts` runs the tests. `slow/speed.sh tmp/rover`
times a few more requests.

## Size
These times are on four cores. On one core they can be four times as long.

- A sol of about 3,000 steps is usually marked and ranked within a few seconds.
- With a sixth of its reports, a request for ten steps usually takes under a second. It can take up
  to about ten seconds if the reports say little about where the rover was.
- A request for hundreds of steps can take about a minute, if the room is too small for them.
- A plan may have up to a million steps. With 200,000 reports spread through those, the marks or a
  request for ten steps take about 5 seconds and 1 GB.

A report *pins down* a step if no other step could have issued it. Such reports cut the record into
regions, and the work grows quickly with the size of a region. **These shapes stay slow:**
- The ranking is slow if thousands of doubts share a region. It takes 7 seconds for 4,000 doubts
  among 400 gaps, and 25 for 100,000 around one gap. If the record ends with a gap and a note, all
  the steps still to come share a region.
- A request for ten steps takes 5 to 20 seconds in long timed calls of the same sequence, if only
  the innermost sequence's reports arrive, at uneven intervals.
- A request can take minutes if the record is nearly all notes. So can one in a large region that
  has a gap of over 128 numbers, or gaps that average over 16.
- Memory grows with the number of steps times the depth of the calls. Half a million steps inside
  100 timed calls take 2 GB, and inside 1,000 they take over 7 GB.
