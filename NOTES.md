# Notes

## Rules that must always hold
1. A step is marked observed or implied only if every consistent path passes through it, skipped
   only if none does, and unknown only if one does and another doesn't. A missing report alone never
   proves that a step was skipped.
2. A report that's received twice counts once, and the order of arrival changes nothing.
3. The gaps in the numbering are listed exactly: every missing number, and no received one.
4. A range is credited with just the doubts that it could settle, and those with most come first.
5. Evidence that contradicts itself or the sequences is refused, and never explained away.
6. Wherever a file of reports is cut short, it's either refused or read as just the reports whose
   whole lines are left.
7. Once the requested reports arrive, whatever they hold, no step that was called sure is still
   unknown. Nor is one that had no room, once the gaps after its `no room for` arrive too.
8. A request has only missing numbers, none below `--oldest`, and never more than the room.

## Other rules
- A range could settle a doubt if something that it might hold would change that mark, with no other
  range recovered. Each doubt is judged by itself, so the count is an upper bound for one recovery.
- "N onward" isn't ranked once the report that the run finished has arrived.
- Commands, conditions and time limits are only text. Any branch may go either way, and any timeout
  may strike, since reports carry no times.
- There are no loops, and a sequence can't call itself, even through others.
- The limit of 1,000,000 steps is for each sequence, once its calls are expanded. SPEC.md gives no
  limit, but calls multiply, and 100 lines could stand for more steps than any machine can hold.
  Nothing else is limited, since real plans have a few thousand steps.
- A sequence that's never called is checked but not listed, so no name in `--settle` fits its steps.
  A listed step that can't be reached is marked skipped.
- A step may be labeled `finished`. Outside a call, the paths and doubts then name it just as they
  do the end of the run, and so do a request's lines. In `--settle`, `finished` is only the run's
  end, and such a step is asked for as `SEQUENCE.finished`.
- Report numbers have up to 18 digits and don't wrap around.
- Two reports are the same if they have the same number and words, however they're spaced.
- A file is refused for its first faulty line, but any line that isn't UTF-8 comes before that, even
  a comment. A last report with no line end is refused for that, even if it's also malformed or a
  repeat.
- A contradiction names the first report that no path explains along with those before it. The
  faulty report may be an earlier one. But if any report names no uploaded step, the first such is
  named instead.
- The names in `--settle` are taken as written, so one with a space fits no step.
- `--oldest` only says what can be sent again. Reports below it that have arrived count as evidence,
  and the summary lists erased gaps too.
- With `--settle`, `--paths` has no effect. If an option is given twice, the last one counts.
