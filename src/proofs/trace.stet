// Why the two passes lose no consistent path: each is closed under a path's moves, so induction
// along the path, forward and then backward, shows that they cover its every place.
part of trace

spec fn is_covered(
  stretches: [Stretch],
  since: [Map<Int, Int>],
  until: [Map<Int, Int>],
  place: Place,
) -> Bool {
  0 <= place.stretch < stretches.size
    and since.size == stretches.size
    and until.size == stretches.size
    and is_within(since[place.stretch], place.node, place.used)
    and is_within(until[place.stretch], place.node, stretches[place.stretch].missing - place.used)
}

spec fn is_ceiling(flow: Flow, stretch: Stretch, ceiling: Int, later: Int) -> Bool {
  every from: Int, to: Int {
    if to <= later and issues(flow, stretch, from, to) { from <= ceiling }
  }
}

spec fn are_ceilings(flow: Flow, stretches: [Stretch], ceilings: [Int]) -> Bool {
  ceilings.size == stretches.size
    and (ceilings.size == 0 or ceilings[ceilings.size - 1] == flow.nodes.size - 1)
    and every at in 0..stretches.size - 1 {
      is_ceiling(flow, stretches[at], ceilings[at], ceilings[at + 1])
    }
}

spec fn is_forward_closed(
  flow: Flow,
  stretches: [Stretch],
  ceilings: [Int],
  since: [Map<Int, Int>],
  at: Int,
) -> Bool {
  if not (0 <= at < since.size <= stretches.size and at < ceilings.size) { return false }
  if not is_spread(
    flow.next,
    Window { low: 0, high: ceilings[at] },
    since[at],
    stretches[at].missing,
  ) {
    return false
  }

  if at == 0 { return since[0].get(0) == 0 }
  every from, _ in since[at - 1] {
    every to: Int {
      if issues(flow, stretches[at - 1], from, to) { since[at].get(to) == 0 }
    }
  }
}

spec fn is_spread_back(
  flow: Flow,
  since: Map<Int, Int>,
  until: Map<Int, Int>,
  missing: Int,
) -> Bool {
  every to, steps in until {
    steps >= missing or every from, _ in since {
      if flow.has_edge(from, to) { is_within(until, from, steps + 1) }
    }
  }
}

spec fn is_backward_closed(
  flow: Flow,
  stretches: [Stretch],
  since: [Map<Int, Int>],
  until: [Map<Int, Int>],
  at: Int,
) -> Bool {
  if not (0 <= at < since.size and since.size == until.size == stretches.size) { return false }
  if not is_spread_back(flow, since[at], until[at], stretches[at].missing) { return false }
  if at == since.size - 1 {
    return every from, _ in since[at] { until[at].get(from) == 0 }
  }

  every from, _ in since[at] {
    every to, _ in until[at + 1] {
      if issues(flow, stretches[at], from, to) { until[at].get(from) == 0 }
    }
  }
}

proof fn is_under_ceiling(flow: Flow, stretches: [Stretch], ceilings: [Int], route: Route, i: Int) {
  require are_ceilings(flow, stretches, ceilings) and stretches.size > 0
  require is_consistent(flow, stretches, route.places) and 0 <= i < route.places.size
  claim 0 <= route.places[i].stretch < stretches.size
    and route.places[i].node <= ceilings[route.places[i].stretch]
  decreases route.places.size - i

  prove every j in 0..route.places.size { 0 <= route.places[j].node < flow.nodes.size }

  if i < route.places.size - 1 { is_under_ceiling(flow, stretches, ceilings, route, i + 1) }
}

proof fn is_reached(
  flow: Flow,
  stretches: [Stretch],
  ceilings: [Int],
  since: [Map<Int, Int>],
  route: Route,
  i: Int,
) {
  require since.size == stretches.size
    and stretches.size > 0
    and is_consistent(flow, stretches, route.places)
    and 0 <= i < route.places.size
  require are_ceilings(flow, stretches, ceilings)
  require every at in 0..since.size { is_forward_closed(flow, stretches, ceilings, since, at) }
  claim 0 <= route.places[i].stretch < stretches.size
    and 0 <= route.places[i].used <= stretches[route.places[i].stretch].missing
  claim is_within(since[route.places[i].stretch], route.places[i].node, route.places[i].used)
  decreases i

  is_under_ceiling(flow, stretches, ceilings, route, i)
  if i > 0 { is_reached(flow, stretches, ceilings, since, route, i - 1) }
}

proof fn is_kept(
  flow: Flow,
  stretches: [Stretch],
  ceilings: [Int],
  since: [Map<Int, Int>],
  until: [Map<Int, Int>],
  route: Route,
  i: Int,
) {
  require since.size == until.size == stretches.size and stretches.size > 0
  require is_consistent(flow, stretches, route.places) and 0 <= i < route.places.size
  require are_ceilings(flow, stretches, ceilings)
  require every at in 0..since.size { is_forward_closed(flow, stretches, ceilings, since, at) }
  require every at in 0..since.size { is_backward_closed(flow, stretches, since, until, at) }
  claim is_covered(stretches, since, until, route.places[i])
  decreases route.places.size - i

  is_reached(flow, stretches, ceilings, since, route, i)
  if i < route.places.size - 1 {
    is_kept(flow, stretches, ceilings, since, until, route, i + 1)
  }
}
