import ./helpers { Case, case_in, case_of, fork, twins }
import ./model
import ./wanted

// Each gap is named by the number after it.
fn are_sure(case: Case, name: Str, gaps: [Int], oldest: Int = 0) -> Bool {
  asked = gaps.map(end => case.evidence.ends.find(end) else panic("a gap ends there"))
  doubt = Doubt.new(case.plan.flow, wanted.steps(case.plan, name)[0])
  survey = Survey.new(case.plan.flow, case.trace).erasing(case.evidence, oldest)
  survey.is_sure(case.plan.flow, doubt, Set.of(asked))
}

test "a gap that has to hold the branch's report settles its steps" {
  case = case_of(fork, "1 s.a; 5 s.z")
  expect are_sure(case, "t", [5])
  expect not are_sure(case, "t", [])
}

test "two gaps can be sure together when neither is alone" {
  case = case_of(fork, "1 s.a; 5 note; 9 s.z")
  expect not are_sure(case, "t", [each(5, 9)])
  expect are_sure(case, "t", [5, 9])
}

test "a step's own report doesn't settle it if another call could have issued it" {
  case = case_of(twins, "3 f.x; 5 f.z; 6 finished")
  expect not are_sure(case, "l/y", [5])
  expect are_sure(case, "l/y", [3])
}

test "no gap is sure to settle a step that the rover may not have got to" {
  expect not are_sure(case_of(fork, "1 s.a; 1000000000 note"), "t", [1_000_000_000])
}

test "every choice of gaps is judged as the model judges it" {
  set_time_limit(180s)
  style = each(model.Style.all)
  var sure = 0, unsure = 0
  for seed in 0..300 {
    world = model.invent(u64(seed), style)
    stories = world.stories()
    if stories.is_empty() { continue }
    case = case_in(world)
    var choices: List<List<(Int, Int)>> = [[]]
    for gap in world.gaps() { choices.append(choices.map(others => others + [gap])) }
    for row in world.rows.filter(each_row => world.mark(stories, each_row.step) == "unknown") {
      for gaps in choices {
        expected = model.is_sure(stories, gaps, row.step)
        actual = are_sure(case, row.step, gaps.map(gap => world.first + gap.1))
        expect (seed, row.step, gaps, actual) == (seed, row.step, gaps, expected)
        if expected { sure += 1 } else { unsure += 1 }
      }
    }
  }

  expect min(sure, unsure) >= 300
}

test "the rest of a gap settles a step only if the erased numbers can't hide the way it went" {
  // Either way fits in 2-4, so 5 may be a note. But 3-5 have to hold one of the branch's steps.
  case = case_of(fork, "1 s.a; 6 s.z")
  expect are_sure(case, "t", [6], oldest: each(0..=3))
  expect not are_sure(case, "t", [6], oldest: each(5..=7))
}

test "every choice of gaps is judged as the model judges it, wherever the erasing stops" {
  set_time_limit(180s)
  style = each(model.Style.all)
  var sure = 0, spoiled = 0
  for seed in 0..150 {
    world = model.invent(u64(seed), style)
    stories = world.stories()
    if stories.is_empty() { continue }
    case = case_in(world)
    doubts = world.rows.filter(row => world.mark(stories, row.step) == "unknown")
    for cut in 1..world.slots.size {
      (low, end) = world.gaps().first_where(gap => gap.0 < cut < gap.1) else continue
      var choices: List<List<(Int, Int)>> = [[(cut, end)]]
      for gap in world.gaps().filter(later => later.0 > cut) {
        choices.append(choices.map(others => others + [gap]))
      }

      for row in doubts {
        for gaps in choices {
          expected = model.is_sure(stories, gaps, row.step)
          ends = gaps.map(gap => world.first + gap.1)
          actual = are_sure(case, row.step, ends, world.first + cut)
          expect (seed, row.step, gaps, actual) == (seed, row.step, gaps, expected)
          if expected {
            sure += 1
          } else if model.is_sure(stories, [(low, end)] + gaps[1..], row.step) {
            spoiled += 1
          }
        }
      }
    }
  }

  expect min(sure, spoiled) >= 100
}
