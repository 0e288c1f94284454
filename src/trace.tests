import ./evidence { UnknownEvent }
import ./helpers { case_of, fork, twins }

// Shows the steps that may be hidden in one stretch.
fn hidden(body: Str, reports: Str, at: Int) -> Text {
  case = case_of(body, reports)
  moves = case.trace.hidden_moves(case.plan.flow, at)
  var steps = moves.map(move => case.plan.flow.nodes[move.to].step).sorted()
  steps.dedup()
  steps.map(step => case.plan.name(step)).join(" ")
}

expect hidden(fork, "", 0) == "a b t e1 e2 z finished"
expect hidden(fork, "1 s.a; 5 s.z", 1) == "b t e1 e2"
expect hidden(fork, "1 s.a; 999999999999999999 s.z", 1) == "b t e1 e2"
expect hidden(twins, "4 f.y", 0) == "b l l/x r r/x"

test "a way is ruled out if the missing numbers are too few for it" {
  expect hidden(fork, "1 s.a; 4 s.z", 1) == "b t"
  expect hidden(fork, "1 s.a; 3 note; 5 s.z", 1) == "b"
  expect hidden(fork, "1 s.a; 3 note; 5 s.z", 2) == "t"
}

test "the first report that no path explains is the one blamed" {
  expect case_of(fork, "1 s.a; 3 s.z; 9 finished") fails Contradiction { stretch: 1 }
  expect case_of(fork, "1 s.a; 5 s.t; 9 s.e2") fails Contradiction { stretch: 2 }
  expect case_of(fork, "7 s.z; 9 s.a") fails Contradiction { stretch: 1 }
  expect case_of(fork, "1 s.a; 2 s.a") fails Contradiction { stretch: 1 }
  expect case_of(fork, "1 note; 2 s.b true") fails Contradiction { stretch: 0 }
}

test "a report has to be one that some step could issue" {
  event = each("s.q", "t.a", "s.b", "s.a true")
  expect case_of(fork, "4 {event}") fails UnknownEvent { number: 4, .. }
}
