import ./helpers { Case, case_in, case_of, fork, twins }
import ./model

fn named(case: Case, path: [Int]) -> List<(Text, Int)> {
  path[1..].map(
    at => (case.plan.name(case.plan.flow.nodes[at].step), case.plan.flow.nodes[at].event)
  )
}

fn shown(body: Str, reports: Str) -> List<Text> {
  case = case_of(body, reports)
  list(case.plan.flow, case.trace, 9).paths
    .map(path => named(case, path).map(step => step.0).join(" "))
}

expect shown(fork, "4 note").is_empty()
expect shown(fork, "5 s.z") == ["a b t z", "a b e1 e2 z"]
expect shown(twins, "4 f.y") == ["b l l/x l/y", "b r r/x r/y"]
expect shown("l: call f; r: call f; sequence f; x: do X", "9 f.x") == ["l l/x", "l l/x r r/x"]

test "a path that could be numbered in several ways is listed once" {
  expect shown(fork, "3 note; 7 note; 20 s.t; 30 note") == ["a b t"]
}

test "the listing stops at its limit, however many paths there are" {
  case = case_of(List.filled_by(100, n => "b{n}: if c; end").join(";"), "101 finished")
  limit = each(0, 3)
  listing = list(case.plan.flow, case.trace, limit)
  expect listing.paths.size == limit and listing.has_more

  two = case_of(fork, "5 s.z")
  expect not list(two.plan.flow, two.trace, 2).has_more
}

test "the paths are the model's" {
  for seed in 0..500 {
    world = model.invent(u64(seed))
    last = world.slots.find_last_where(slot => slot is :event(_)) else continue
    stories = world.stories()
    if stories.is_empty() { continue }

    case = case_in(world)
    var expected = Set<List<(Text, Int)>>()
    for story in stories {
      if story.taken.last() != last { continue }
      expected.add(story.path.map(issued => (issued.step, case.plan.events[issued.event])))
    }

    actual = list(case.plan.flow, case.trace, 100_000).paths.map(path => named(case, path))
    expect (seed, actual.sorted()) == (seed, expected.keys().sorted())
  }
}
