// Whittles some gaps down to those that a doubt needs.
//
// There are two ways, in searches.stet and sweeps.stet. They keep the same gaps, and each is far
// quicker on some records. Both look near the step first, where most doubts are decided. A shallow
// look may leave out too much, but never keeps a gap without cause. So once what it kept turns out
// to be enough, a deeper look would keep the same.
part of certainty

// Begins with `asked` and `spare`, and leaves out each of `spare` in turn if the doubt can do
// without it. `spare` has to be in the doubt's region. Returns none if even all of them aren't
// enough.
pub fn Survey.whittle(
  self,
  flow: Flow,
  doubt: Doubt,
  region: Region,
  asked: Set<Int>,
  spare: [Int],
) -> Set<Int>? {
  claim if result is some(kept) {
    not @has_rivals(flow, doubt, kept) and every at in kept { asked.has(at) or spare.has(at) }
  }

  all = Set.of(spare).union(asked)
  if not @is_sure(flow, doubt, all) { return none }
  if suits_sifting(@stages[region.start..@stop_of(region)], spare.size) {
    whittle_by_sifting(flow, self, doubt, region, asked, spare)
  } else {
    whittle_by_searching(flow, self, doubt, all, spare)
  }
}

// These limits come from timing both ways on made-up sols.
const fewest_sifted_gaps = 9
const longest_sifted_gap = 128
const longest_average_sifted_gap = 16
const most_stages_per_step_report = 8

// Sifting wins where many short gaps lie between reports that many steps could have issued. It has
// to follow the paths right through a long gap, and notes alone rule out too few pairs.
fn suits_sifting(stages: [Stage], spare_count: Int) -> Bool {
  step_reports = stages.count(stage => stage.stretch.event is not none)
  spare_count >= fewest_sifted_gaps
    and stages.all(stage => stage.stretch.missing <= longest_sifted_gap)
    and stages.sum(stage => stage.stretch.missing) <= longest_average_sifted_gap * stages.size
    and stages.size <= most_stages_per_step_report * step_reports
}
