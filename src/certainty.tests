import random
import ./helpers { Case, case_in, case_of, fork, twins }
import ./model { Story, World }
import ./wanted

// Each gap is named by the number after it.
fn are_sure(case: Case, name: Str, gaps: [Int], oldest: Int = 0) -> Bool {
  asked = gaps.map(end => case.evidence.ends.find(end) else panic("a gap ends there"))
  doubt = Doubt.new(case.plan.flow, wanted.steps(case.plan, name)[0])
  survey = Survey.new(case.plan.flow, case.trace).erasing(case.evidence, oldest)
  survey.is_sure(case.plan.flow, doubt, Set.of(asked))
}

test "a gap that has to hold the branch's report settles its steps" {
  case = case_of(fork, "1 s.a; 5 s.z")
  expect are_sure(case, "t", [5])
  expect not are_sure(case, "t", [])
}

test "two gaps can be sure together when neither is alone" {
  case = case_of(fork, "1 s.a; 5 note; 9 s.z")
  expect not are_sure(case, "t", [each(5, 9)])
  expect are_sure(case, "t", [5, 9])
}

test "a step's own report doesn't settle it if another call could have issued it" {
  case = case_of(twins, "3 f.x; 5 f.z; 6 finished")
  expect not are_sure(case, "l/y", [5])
  expect are_sure(case, "l/y", [3])
}

test "no gap is sure to settle a step that the rover may not have got to" {
  expect not are_sure(case_of(fork, "1 s.a; 1000000000 note"), "t", [1_000_000_000])
}

test "the rest of a gap settles a step only if the erased numbers can't hide the way it went" {
  // Either way fits in 2-4, so 5 may be a note. But 3-5 have to hold one of the branch's steps.
  case = case_of(fork, "1 s.a; 6 s.z")
  expect are_sure(case, "t", [6], oldest: each(0..=3))
  expect not are_sure(case, "t", [6], oldest: each(5..=7))
}

// Each way to choose some of the gaps, which keep their order.
fn choices_of(gaps: [(Int, Int)]) -> List<List<(Int, Int)>> {
  var choices: List<List<(Int, Int)>> = [[]]
  for gap in gaps { choices.append(choices.map(others => others + [gap])) }
  choices
}

// A made-up world, as the model and the program each see it, and the steps that are in doubt.
data Trial { seed: Int, world: World, stories: List<Story>, case: Case, doubts: List<Text> }

// Returns none if the world's reports contradict its sequences.
fn trial_of(seed: Int, style: model.Style) -> Trial? {
  world = model.invent(u64(seed), style)
  stories = world.stories()
  if stories.is_empty() { return none }
  doubts = world.rows.map(row => row.step).filter(step => world.mark(stories, step) == "unknown")
  Trial { seed, case: case_in(world), world, stories, doubts }
}

// Checks that the program judges the gaps as the model does, and returns whether they're sure.
fn Trial.check(self, step: Str, gaps: [(Int, Int)], oldest: Int = 0) -> Bool {
  expected = model.is_sure(@stories, gaps, step)
  actual = are_sure(@case, step, gaps.map(gap => @world.first + gap.1), oldest)
  expect (@seed, step, gaps, actual) == (@seed, step, gaps, expected)
  expected
}

test "every choice of gaps is judged as the model judges it" {
  set_time_limit(180s)
  style = each(model.Style.all)
  var sure = 0, unsure = 0
  for seed in 0..300 {
    trial = trial_of(seed, style) else continue
    for gaps in choices_of(trial.world.gaps()) {
      for step in trial.doubts {
        if trial.check(step, gaps) { sure += 1 } else { unsure += 1 }
      }
    }
  }

  expect min(sure, unsure) >= 300
}

test "every choice of gaps is judged as the model judges it, wherever the erasing stops" {
  set_time_limit(180s)
  style = each(model.Style.all)
  var sure = 0, spoiled = 0
  for seed in 0..150 {
    trial = trial_of(seed, style) else continue
    world = trial.world
    for cut in 1..world.slots.size {
      (low, end) = world.gaps().first_where(gap => gap.0 < cut < gap.1) else continue
      for later in choices_of(world.gaps().filter(gap => gap.0 > cut)) {
        for step in trial.doubts {
          if trial.check(step, [(cut, end)] + later, oldest: world.first + cut) {
            sure += 1
          } else if model.is_sure(trial.stories, [(low, end)] + later, step) {
            spoiled += 1
          }
        }
      }
    }
  }

  expect min(sure, spoiled) >= 100
}

// What's kept if each gap is left out in turn, with a whole search each time.
fn sift_slowly(
  case: Case,
  survey: Survey,
  doubt: Doubt,
  asked: Set<Int>,
  spare: [Int],
) -> List<Int> {
  var kept = asked.union(Set.of(spare))
  for at in spare {
    kept.swap_remove(at)
    if not survey.is_sure(case.plan.flow, doubt, kept) { kept.add(at) }
  }

  spare.filter(at => kept.has(at))
}

// Calls three deep, some of them timed, and a run that loses most of its reports and has many
// notes. It's too large for the model, and has dozens of gaps between the reports that pin it down.
fn invent_case(edit rng: random.Rng) -> Case {
  var plan = "sequence arm; ok: if c; drill: do D; end; stow: do S"
  var inner = "arm"
  var timed = Set<Text>()
  for name in ["spot", "rock", "s"] {
    var calls = ""
    for i in 0..2 + rng.below(2) {
      calls += "c{i}: call {inner}; "
      if rng.below(6) == 0 {
        calls += "t{i}: timeout; end; "
        timed.add("{name}.t{i}")
      }
    }

    plan = (if name == "s" { "" } else { "sequence {name}; " }) + calls + plan
    inner = name
  }

  uploaded = case_of(plan, "").plan
  events = uploaded.events.keys()
  var reports = "", number = 1, node = 0
  notes = rng.below(7)
  arrivals = 2 + rng.below(3)
  while uploaded.flow.next[node].first() is some(first) {
    if rng.below(10) < notes {
      if rng.below(arrivals) == 0 { reports += "{number} note;" }
    } else {
      // Most timeouts don't strike.
      ways = uploaded.flow.next[node].filter(to => {
        to == first or rng.below(20) == 0 or not timed.has(events[uploaded.flow.nodes[to].event])
      })

      node = ways[rng.below(ways.size)]
      event = events[uploaded.flow.nodes[node].event]
      odds = if event == "finished" {
        1 + rng.below(2)
      } else if event.starts_with("arm") {
        arrivals
      } else {
        20
      }

      if rng.below(odds) == 0 { reports += "{number} {event};" }
    }

    number += 1
  }

  case_of(plan, reports)
}

// The stretches that have a missing number from `oldest` on.
fn gaps_from(case: Case, oldest: Int) -> List<Int> {
  List
    .filled_by(case.evidence.ends.size, at => at)
    .filter(at => case.evidence.stretches[at].missing > 0 and case.evidence.ends[at] > oldest)
}

test "sifting keeps just the gaps that a search for each would, if what it keeps is enough" {
  set_time_limit(180s)
  var exact = 0, too_shallow = 0
  for seed in 0..150 {
    var rng = random.new(u64(seed))
    case = invent_case(edit rng)
    flow = case.plan.flow
    oldest = if seed % 2 == 0 { 0 } else { rng.below(20) }
    survey = Survey.new(flow, case.trace).erasing(case.evidence, oldest)
    var gaps = gaps_from(case, oldest)
    for _ in 0..4 {
      step = 1 + rng.below(case.marks.size - 1)
      doubt = Doubt.new(flow, step)
      if case.marks[step] is not :unknown or not survey.is_sure(flow, doubt, Set.of(gaps)) {
        continue
      }

      // Any order has to work, and the gaps outside the region have to make no difference.
      rng.shuffle(edit gaps)
      asked = Set.of(gaps.first_items(rng.below(4)))
      expected = sift_slowly(case, survey, doubt, asked, gaps[asked.size..])
      region = regions.of_step(regions.split(flow, case.trace), step)
      spare = gaps[asked.size..].filter(at => region.has(at))
      for depth in [1, 4, 16, flow.nodes.size] {
        kept = survey.sift(flow, doubt, region, asked, spare, Scope { before: depth, after: depth })
        if depth == flow.nodes.size or survey.is_sure(flow, doubt, asked.union(Set.of(kept))) {
          expect (seed, step, depth, kept) == (seed, step, depth, expected)
          if kept.size > 3 { exact += 1 }
        } else {
          too_shallow += 1
        }
      }
    }
  }

  expect min(exact, too_shallow) >= 40
}

test "the gaps in a doubt's region are sure to settle it just if all the gaps are" {
  set_time_limit(180s)
  var sure = 0, unsure = 0
  for seed in 0..60 {
    var rng = random.new(u64(seed))
    case = invent_case(edit rng)
    flow = case.plan.flow
    oldest = if seed % 2 == 0 { 0 } else { rng.below(60) }
    survey = Survey.new(flow, case.trace).erasing(case.evidence, oldest)
    gaps = gaps_from(case, oldest)
    for region in regions.split(flow, case.trace) {
      inside = gaps.filter(at => region.has(at))
      if inside.size == gaps.size { continue }
      for step in region.doubts(case.marks) {
        doubt = Doubt.new(flow, step)
        expected = survey.is_sure(flow, doubt, Set.of(gaps))
        expect (seed, step, survey.is_sure(flow, doubt, Set.of(inside))) == (seed, step, expected)
        if expected { sure += 1 } else { unsure += 1 }
      }
    }
  }

  expect min(sure, unsure) >= 100
}
