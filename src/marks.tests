import ./helpers { case_in, case_of, fork, twins }
import ./model
import ./trace { Contradiction }

// Shows the first letter of each step's mark. The last is for the report that the run finished.
fn marked(body: Str, reports: Str) -> Text {
  case = case_of(body, reports)
  case.marks[1..].map(mark => mark.name.first_bytes(1)).join("")
}

test "a report from one branch implies it, and rules out the other" {
  expect marked(fork, "4 s.e2") == "iisiouu"
  expect marked(fork, "2 s.b true; 9 finished") == "ioissio"
}

test "a missing report alone doesn't show that a step was skipped" {
  expect marked(fork, "") == "uuuuuuu"
  expect marked(fork, "1 s.a; 5 s.z") == "oiuuuou"
}

test "the numbering can rule out the longer branch" {
  expect marked(fork, "1 s.a; 4 s.z") == "oiissou"
}

test "the rover may have halted after its last step report" {
  expect marked(fork, "1 s.a; 50 note") == "ouuuuuu"
}

test "a report that either of two calls could have issued is credited to neither" {
  expect marked(twins, "4 f.y") == "iuuuuuuuuu"
  expect marked(twins, "1 s.b false; 4 f.y") == "ossssiiouu"
  expect marked("l: call f; r: call f; sequence f; x: do X", "4 f.x; 9 finished") == "iiiio"
}

test "a timeout may have cut a call short" {
  timed = "c: call f; late: timeout; h: do H; end; sequence f; x: do X; y: do Y; z: do Z"
  expect marked(timed, "2 f.x; 9 s.h") == "iouuiou"
  expect marked(timed, "2 f.x; 3 s.late") == "iossouu"
  expect marked(timed, "2 f.x; 5 finished") == "iouuuuo"
}

expect marked("a: stop; b: do B", "") == "usu"

test "the marks are the model's, and a record is refused just if no path fits it" {
  var seen = Map<Text, Int>()
  for seed in 0..1000 {
    world = model.invent(u64(seed))
    stories = world.stories()
    if stories.is_empty() {
      expect case_in(world) fails Contradiction { .. }
      seen.increment("refused")
      continue
    }

    case = case_in(world)
    marks = case.marks
    for step in 1..marks.size {
      expect (seed, marks[step].name) == (seed, world.mark(stories, case.plan.name(step)))
      seen.increment(marks[step].name)
    }
  }

  // The made-up worlds have to keep reaching every kind of answer.
  expect seen.size == 5 and seen.all((_, count) => count >= 10)
}

test "losing a report never makes a step certain" (seed: u64) {
  var world = model.invent(seed)
  if world.stories().is_empty() { return }
  var case = case_in(world)
  for lost in 0..world.slots.size {
    before = case.marks
    world.slots[lost] = :missing
    case = case_in(world)
    for step, mark in case.marks {
      expect mark is :unknown
        or mark == before[step]
        or (before[step], mark) == (:observed, :implied)
    }
  }
}
