import ./helpers { Case, case_in, case_of, fork, twins }
import ./model

// Returns each stretch in rank order, with the names of the doubts that it could settle.
fn ranked(case: Case, batch_size: BatchSize = 32) -> List<(Int, List<Text>)> {
  rank(case.plan.flow, case.trace, case.marks, batch_size)
    .map(prospect => (prospect.stretch, prospect.doubts.map(step => case.plan.name(step))))
}

fn counts(body: Str, reports: Str) -> List<(Int, Int)> {
  ranked(case_of(body, reports)).map(((stretch, doubts)) => (stretch, doubts.size))
}

expect counts(fork, "5 s.z; 1 s.a") == [(1, 3), (2, 1)]
expect counts(fork, "") == [(0, 7)]

test "a range that holds only the branch's report settles both of its ways" {
  expect counts(fork, "1 s.a; 3 note; 6 s.z; 7 finished") == [(1, 3), (2, 3), (4, 0)]
}

test "a range inside an ambiguous call doesn't say which call it was" {
  expect counts(twins, "3 f.x; 5 f.z; 6 finished") == [(0, 8), (1, 0), (3, 0)]
}

test "the reports still to come can't settle a step of a call that they can't tell apart" {
  // Whichever call it is, all that can follow is f.y, f.z and finished.
  expect ranked(case_of(twins, "3 f.x")).last() == (1, ["finished"])
}

test "a timeout that could fall on either side of a note may be settled by either range" {
  body = "a: do A; late: timeout; end; b: do B; c: do C"
  expect counts(body, "5 note; 10 finished") == [(0, 1), (1, 1), (2, 0)]
}

test "doubts in several batches, behind exponentially many ways to fill a range" {
  var body = "b: if c; l: call f; else; r: call f; end; sequence f; x: do X"
  for n in 0..50 { body += "; b{n}: if c; t{n}: do T; end" }
  ranks = ranked(case_of(body + "; z: do Z", "3 f.x; 200 f.z; 201 finished"))

  // The first range says which call ran, and so rules out all of the other. The second can only
  // rule out a step of both calls at once.
  expect ranks.map(((stretch, doubts)) => (stretch, doubts.size)) == [(0, 206), (1, 100), (3, 0)]
  expect ranks[1].1.all(name => name.contains("/t"))
}

test "the ranking is the model's" {
  set_time_limit(180s)
  style = each(model.Style.varied, :roomy)
  var partial = 0
  for seed in 0..1000 {
    world = model.invent(u64(seed), style)
    stories = world.stories()
    if stories.is_empty() { continue }
    case = case_in(world)
    doubts = List
      .filled_by(case.plan.steps.size, step => case.plan.name(step))
      .filter(name => world.mark(stories, name) == "unknown")

    // A range is named by the number after it, or by none if it has no end.
    expected = world.ranges()
      .map(range => (range, world.settled_by(stories, range, doubts)))
      .sorted_by(((range, settled)) => (-settled.size, range.1 - range.0, range.0))
      .map(((range, settled)) => (world.number_after(range), settled))

    actual = ranked(case).map(((stretch, settled)) => (case.evidence.ends.get(stretch), settled))
    expect (seed, actual) == (seed, expected)
    expect (seed, ranked(case, batch_size: 3)) == (seed, ranked(case))
    if expected.any(((_, settled)) => 0 < settled.size < doubts.size) { partial += 1 }
  }

  expect partial >= 50
}

// This owes nothing to how the search or the model tells paths apart. It hands the program each
// thing that a range might hold, and sees which of its marks, which are proved, then change.
test "a range is credited with just the doubts whose marks its reports could change" {
  set_time_limit(180s)
  style = each(model.Style.all)
  for seed in 0..150 {
    // Some worlds begin too near the largest number for all of their later reports to have one.
    world = model.World { ..model.invent(u64(seed), style), first: 1 }
    stories = world.stories()
    if stories.is_empty() { continue }
    case = case_in(world)
    var credited = Map<Int?, List<Text>>()
    for (stretch, doubts) in ranked(case) { credited[case.evidence.ends.get(stretch)] = doubts }
    for range in world.ranges() {
      later = world.recoveries(stories, range).map(recovered => case_in(recovered).marks)
      changed = List
        .filled_by(case.marks.size, step => step)
        .filter(step => case.marks[step] is :unknown)
        .filter(step => later.any(marks => marks[step] is not :unknown))
        .map(step => case.plan.name(step))

      expect (seed, range, credited[world.number_after(range)]) == (seed, range, changed)
    }
  }
}
