import ./helpers { case_of, twins }

fn named(body: Str, names: Str) -> List<Text> {
  built = case_of(body, "").plan
  steps(built, names).map(step => built.name(step))
}

expect named(twins, "r/y,finished,b") == ["r/y", "finished", "b"]

test "SEQUENCE.LABEL stands for that step in every call, in the listing's order" {
  expect named(twins, "f.z,s.b,f.x") == ["l/z", "r/z", "b", "l/x", "r/x"]
}

test "a step that's named twice keeps its first place" {
  expect named(twins, "r/x,b,f.x,s.b,r/x") == ["r/x", "b", "l/x"]
}

test "finished is the run's end, even if a step has that label" {
  built = case_of("finished: do F; z: do Z", "").plan
  expect steps(built, "finished") == [3]
  expect steps(built, "s.finished") == [1]
}

test "an empty name is refused" {
  expect named(twins, each("", ",", "b,", ",b", "b,,l")) fails BadName.empty
}

test "a name that fits no listed step is refused" {
  name = each("x", "l/", "/b", "l/l/x", "s.x", "s.l/x", "s.b true", " b", "s.", ".", "idle.n")
  expect named(twins + "; sequence idle; n: do N", "b,{name}") fails BadName.unlisted(name)
}
