# Notes

## Open questions
SPEC.md gives no file formats and doesn't say how the rover reports. These are the answers assumed.

- **Does every step issue a report?** Assumed yes: exactly one, with the next number, as it starts.
  Reports about other things share the numbering. So a gap of three numbers hides at most three
  steps, and perhaps none. If some commands are silent, a step could be wrongly marked skipped.
- **Did the rover get to the end?** Not assumed. It may have halted anywhere after the last step
  report that arrived, so later steps are never implied.
- **Does a report say which call it came from?** Assumed not. It names a sequence and a step, so if
  a sequence is called twice, either call may have issued it.
- **What is a doubt, and when could a range settle it?** A doubt is a step marked unknown. A range
  could settle it if something that the range might hold would change that mark, with no other range
  recovered. Each doubt is judged by itself, so the count is an upper bound for any one recovery.
  Nothing says that no more reports will come, so silence after the last one settles nothing.
- **How large are real plans, and should the ranking be optional?** Assumed a few thousand steps.
  The marks aren't printed until the ranking is done, and that can take minutes on larger plans
  (README.md, Size). The alternative is an option or a limit on work that leaves the ranking out.
- **Should more than the number of steps be limited?** Assumed not, since the team writes its own
  sequences. But a file of 20 to 50 KB can be within that limit and still exhaust the memory
  (README.md, Size). The alternative is to limit the depth of calls and the size of the listing too.

## Rules that must always hold
1. A step is marked implied or observed only if every consistent path passes through it.
2. A step is marked skipped only if no consistent path passes through it. A missing report alone
   never proves that.
3. A step is left unknown only if one consistent path passes through it and another doesn't.
4. A report that's received twice counts once, and the order of arrival changes nothing.
5. The gaps in the numbering are listed exactly: every missing number, and no received one.
6. A range is credited with just the doubts that it could settle, and those with most come first.
7. Evidence that contradicts itself or the sequences is refused, and never explained away.

## Other rules
- Commands, conditions and time limits are only text. Any branch may go either way, and any timeout
  may strike, since reports carry no times.
- There are no loops, and a sequence can't call itself, even through others.
- A sequence may have at most 1,000,000 steps once its calls are expanded. SPEC.md gives no limit,
  but calls multiply, and 100 lines could stand for more steps than any machine can hold.
- Sequences that are never called are checked but not listed. A step that can't be reached is
  marked skipped.
- A step may be labeled `finished`. Outside a call, the paths and doubts then name it just as they
  do the end of the run.
- Report numbers have up to 18 digits and don't wrap around. One below `--first` is refused.
- Two reports are the same if they have the same number and words, however they're spaced.
- The numbers after the highest report aren't a gap. They're ranked as "N onward", unless the report
  that the run finished has arrived.
- Of two ranges that could settle as many doubts, the shorter comes first, and then the earlier.
- A contradiction names the first report that no path explains along with those before it. The
  faulty report may be an earlier one. But if any report names no uploaded step, the first such is
  named instead.
