// Finds which gaps a doubt can do without, by a search for each gap. whittling.stet chooses between
// this and the sweeps.
part of certainty

// How many nodes before the step the first search begins, and how many times further each next one
// does.
const first_search_depth = 4
const search_growth = 4

// How many times more gaps each look ahead leaves out than the one before.
const look_ahead_growth = 4

// Returns what's left of `all` once each of `spare` that can be has been left out.
fn whittle_by_searching(
  flow: Flow,
  survey: Survey,
  doubt: Doubt,
  all: Set<Int>,
  spare: [Int],
) -> Set<Int> {
  proved require every at in spare { all.has(at) }
  proved require not survey.has_rivals(flow, doubt, all)
  claim every at in result { all.has(at) }
  claim not survey.has_rivals(flow, doubt, result)

  var kept = all.difference(Set.of(spare))
  for floor in doubt.floors_above(0) + [0] {
    if not survey.is_sure(flow, doubt, kept, floor) {
      kept = leave_out(flow, survey, doubt, floor, all, spare, kept)
    }
  }

  kept
}

// Ever lower floors, down to but not including `floor`.
fn Doubt.floors_above(self, floor: Int) -> List<Int> {
  var floors = List<Int>(), depth = first_search_depth
  while @floor(depth) > floor {
    floors.push(@floor(depth))
    depth *= search_growth
  }

  floors
}

// Tries leaving out each of `spare` in turn, with a search for each. `guess` has the gaps that are
// likely to be needed, and only changes how long this takes.
fn leave_out(
  flow: Flow,
  survey: Survey,
  doubt: Doubt,
  floor: Int,
  take kept: Set<Int>,
  spare: [Int],
  guess: Set<Int>,
) -> Set<Int> {
  proved require every at in spare { kept.has(at) }
  claim every at in result { (old kept).has(at) }
  claim every at in old kept { result.has(at) or spare.has(at) }

  // With no floor, what it keeps is enough.
  claim if floor == 0 and not survey.has_rivals(flow, doubt, old kept) {
    not survey.has_rivals(flow, doubt, result)
  }

  shallower = doubt.floors_above(floor)

  // These of the kept gaps are known to be enough. More never settle less, so any other gap can be
  // left out without a search.
  var enough = kept
  for turn, gap in spare {
    invariant every at: Int {
      if kept.has(at) or enough.has(at) { (old kept).has(at) }
    }

    invariant every at in old kept { spare.has(at) or (kept.has(at) and enough.has(at)) }

    _ = kept.swap_remove(gap)
    if not enough.has(gap) { continue }
    if shallower.all(other => survey.is_sure(flow, doubt, kept, other))
        and survey.is_sure(flow, doubt, kept, floor) {
      unlikely = spare[turn + 1..].filter(at => not guess.has(at))
      enough = look_ahead(flow, survey, doubt, floor, kept, unlikely)
    } else {
      kept.add(gap)
    }
  }

  // Every gap has had its turn, so these are all that were kept.
  enough
}

// Leaves out ever more of the first of `unlikely`, for as long as what remains is enough.
fn look_ahead(
  flow: Flow,
  survey: Survey,
  doubt: Doubt,
  floor: Int,
  kept: Set<Int>,
  unlikely: [Int],
) -> Set<Int> {
  claim every at in result { kept.has(at) }
  claim every at in kept { result.has(at) or unlikely.has(at) }
  claim if floor == 0 and not survey.has_rivals(flow, doubt, kept) {
    not survey.has_rivals(flow, doubt, result)
  }

  var enough = kept, count = 1
  while count < unlikely.size {
    count *= look_ahead_growth
    fewer = kept.difference(Set.of(unlikely.first_items(count)))
    if not survey.is_sure(flow, doubt, fewer, floor) { break }
    enough = fewer
  }

  enough
}
