import ./helpers { Case, case_of, fork, twins }

// The regions that have doubts.
fn regions_of(case: Case) -> List<Region> {
  split(case.plan.flow, case.trace).filter(region => not region.doubts(case.marks).is_empty())
}

// Shows each region's stretches and doubts.
fn shown(body: Str, reports: Str) -> Text {
  case = case_of(body, reports)
  regions_of(case)
    .map(region => {
      names = region.doubts(case.marks).map(step => case.plan.name(step))
      "{region.start}..{region.end} {names.join(",")}"
    })
    .join("; ")
}

expect shown(fork, "1 s.a; 5 s.z") == "1..2 t,e1,e2; 2..3 finished"
expect shown(fork, "3 s.t; 5 finished") == ""

test "a note or an ambiguous report doesn't end a region" {
  expect shown(fork, "1 s.a; 4 note; 6 s.z; 7 finished") == "1..3 t,e1,e2"
  expect shown(twins, "4 f.y; 6 finished") == "0..2 l,l/x,l/y,l/z,r,r/x,r/y,r/z"
}

test "a doubt is found in the region that lists it, even after the last report" {
  case = case_of(fork, each("", "1 s.a; 5 s.z", "1 s.a; 4 note", "4 note; 9 finished"))
  all = split(case.plan.flow, case.trace)
  for region in all {
    for step in region.doubts(case.marks) { expect of_step(all, step) == region }
  }
}

test "a layer's exits lead to the same steps in the next one" {
  case = case_of(twins, "4 f.y; 6 finished")
  layers = regions_of(case)[0].layers(case.plan.flow, case.trace)
  expect layers.size == 2 and layers[0].nodes[0].step == 0 and layers[0].exits.size == 2
  expect layers[0].exits.all(
    exit => exit.to is some(to) and layers[1].nodes[to].step == exit.to_step
  )
  expect layers[1].exits.all(exit => exit.to is none)
}
