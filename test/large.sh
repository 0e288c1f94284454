#!/bin/sh
# Runs the built program, $PROGRAM, on the largest plan that it accepts, and on awkward shapes.
set -eu

expect_line() {
  grep -qxF -- "$1" out || { echo "expected the line '$1', but got: $(head -c 600 out)"; exit 1; }
}

# A million steps, in blocks of five. Each block's first report arrives, and the gap after it is too
# short for the else in odd blocks, and long enough for either way in even ones.
awk 'BEGIN {
  print "sequence s"
  for (i = 0; i < 200000; i++)
    printf "a%d: do A\nb%d: if c\nt%d: do T\nelse\ne%d: do E\nf%d: do F\nend\n", i, i, i, i, i
}' > plan
awk 'BEGIN {
  n = 1
  for (i = 0; i < 200000; i++) { printf "%d s.a%d\n", n, i; n += 4 - i % 2 }
  printf "%d finished\n", n
}' > reports
"$PROGRAM" plan reports reports > out
expect_line 'Reports: 200001 received, 200001 repeated'
expect_line 'Steps: 200001 observed, 300000 implied, 200000 skipped, 300000 unknown'
"$PROGRAM" plan reports --settle t199998,t1,e0 > out
expect_line 'Request: 2-4, 699995-699997 (6 reports)'
"$PROGRAM" plan reports --settle t199998,t1,e0,t100000 --oldest 350003 > out
expect_line 'Request: 350003-350004, 699995-699997 (5 reports)'
expect_line '  e0: too late'

# Two long gaps with only a note between them, so that the rover may have been almost anywhere.
printf '400000 note\n900000 finished\n' | timeout 60 "$PROGRAM" plan - --settle t0,t100000 > out
expect_line 'Request: 1-399999, 400001-899999 (899998 reports)'

# With gaps that could each hide the whole plan, every branch is in doubt.
awk '{ print $1 "0000000", $2 }' reports > sparse
"$PROGRAM" plan sparse > out
expect_line 'Steps: 200001 observed, 200000 implied, 0 skipped, 600000 unknown'

echo 'extra: do X' >> plan
if "$PROGRAM" plan reports > out 2>&1; then echo 'a plan over the limit was accepted'; exit 1; fi
expect_line 'rover: plan:1400002: with its calls, s has over 1,000,000 steps'

# Calls 2,000 deep.
awk 'BEGIN {
  for (i = 0; i < 2000; i++) printf "sequence s%d\nc: call s%d\n", i, i + 1
  print "sequence s2000\nx: do X"
}' > plan
echo '2001 s2000.x' | "$PROGRAM" plan - > out
expect_line 'Steps: 1 observed, 2000 implied, 0 skipped, 1 unknown'

# The hard case for the ranking: 1,000 doubts that no step report divides, and 100 gaps among them.
awk 'BEGIN {
  print "sequence s"
  for (i = 0; i < 250; i++) printf "b%d: if c\nc%d: call f\nend\n", i, i
  print "sequence f\nx: do X\ny: do Y"
}' > plan
awk 'BEGIN { for (i = 1; i <= 100; i++) printf "%d note\n", 7 * i }' | "$PROGRAM" plan - > out
expect_line 'Steps: 0 observed, 0 implied, 0 skipped, 1001 unknown'

# Six numbers could hold six false branches, each of which settles its own four steps.
grep -q '^1-6  *24  ' out || { echo "the first range was misjudged: $(grep '^1-6 ' out)"; exit 1; }

# Ten doubts in a sol of 3,000 steps, in which a sixth of the reports arrive. None of those says
# which call it came from, or whether it drilled.
awk 'BEGIN {
  print "sequence sol"
  for (i = 0; i < 500; i++) printf "c%d: call arm\n", i
  print "sequence arm\naim: do A\nok: if c\ndrill: do D\nelse\nwait: do W\nend\nstow: do S"
}' > plan
names=$(awk 'BEGIN { for (i = 0; i < 10; i++) printf "%sc%d/drill", i ? "," : "", 48 * i }')
awk 'BEGIN {
  for (n = 5; n <= 2500; n += 5) if (n % 30) printf "%d arm.stow\n", n
  print "2501 finished"
}' > reports
timeout 20 "$PROGRAM" plan reports --settle "$names" --room 13 > out
expect_line 'Request: 1-4, 236-244 (13 reports)'
expect_line '  c96/drill: no room for 476-484 (9 reports)'

# The hard case for a request: all but the last report are notes, and the 100 spare numbers let a
# drilling fall in any of 21 gaps.
awk 'BEGIN { for (i = 1; i <= 520; i++) printf "%d note\n", 6 * i; print "3121 finished" }' > notes
timeout 20 "$PROGRAM" plan notes --settle "$names" > out
[ "$(grep -c ': sure$' out)" = 10 ] || { echo "some aren't sure: $(tail -n 10 out)"; exit 1; }

# A gap of a billion numbers, which holds the whole sol.
echo '1000000001 finished' | timeout 20 "$PROGRAM" plan - --settle "$names" > out
expect_line 'Request: 1-1000000000 (1000000000 reports)'

# Three steps come before the first drilling, so its report is 4 at the earliest. A third of the
# numbers could hide the whole sol.
echo '1000000001 finished' > reports
timeout 20 "$PROGRAM" plan reports --settle "$names" --oldest 4 > out
expect_line 'Request: 4-1000000000 (999999997 reports)'
expect_line '  c0/drill: sure'
timeout 20 "$PROGRAM" plan reports --settle "$names" --oldest 5 > out
expect_line '  c0/drill: too late'
expect_line '  c48/drill: sure'
timeout 20 "$PROGRAM" plan reports --settle "$names" --oldest 333333333 > out
expect_line 'Request: none'
expect_line '  c432/drill: too late'
