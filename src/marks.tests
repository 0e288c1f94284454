import ./helpers { case_of, fork, twins }

// Shows the first letter of each step's mark. The last is for the report that the run finished.
fn marked(body: Str, reports: Str) -> Text {
  case = case_of(body, reports)
  find(case.plan.flow, case.trace).marks[1..].map(mark => mark.name.first_bytes(1)).join("")
}

test "a report from one branch implies it, and rules out the other" {
  expect marked(fork, "4 s.e2") == "iisiouu"
  expect marked(fork, "2 s.b true; 9 finished") == "ioissio"
}

test "a missing report alone doesn't show that a step was skipped" {
  expect marked(fork, "") == "uuuuuuu"
  expect marked(fork, "1 s.a; 5 s.z") == "oiuuuou"
}

test "the numbering can rule out the longer branch" {
  expect marked(fork, "1 s.a; 4 s.z") == "oiissou"
}

test "the rover may have halted after its last step report" {
  expect marked(fork, "1 s.a; 50 note") == "ouuuuuu"
}

test "a report that either of two calls could have issued is credited to neither" {
  expect marked(twins, "4 f.y") == "iuuuuuuuuu"
  expect marked(twins, "1 s.b false; 4 f.y") == "ossssiiouu"
  expect marked("l: call f; r: call f; sequence f; x: do X", "4 f.x; 9 finished") == "iiiio"
}

test "a timeout may have cut a call short" {
  timed = "c: call f; late: timeout; h: do H; end; sequence f; x: do X; y: do Y; z: do Z"
  expect marked(timed, "2 f.x; 9 s.h") == "iouuiou"
  expect marked(timed, "2 f.x; 3 s.late") == "iossouu"
  expect marked(timed, "2 f.x; 5 finished") == "iouuuuo"
}

expect marked("a: stop; b: do B", "") == "usu"
