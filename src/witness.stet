// Builds consistent paths a move at a time, for the proofs that some path does a certain thing.
import ./consistency {
  Place, Route, Stretch, closes, hides, is_consistent, is_at, is_explicable, may_avoid, may_run,
  may_run_unseen, runs, runs_unseen,
}
import ./flow { Flow }

pub spec fn is_move(flow: Flow, stretches: [Stretch], from: Place, to: Place) -> Bool {
  hides(flow, stretches, from, to) or closes(flow, stretches, from, to)
}

spec fn is_walk(flow: Flow, stretches: [Stretch], walk: [Place]) -> Bool {
  walk.size > 0 and every i in 1..walk.size { is_move(flow, stretches, walk[i - 1], walk[i]) }
}

pub spec fn is_way_to(flow: Flow, stretches: [Stretch], walk: Route, place: Place) -> Bool {
  is_walk(flow, stretches, walk.places)
    and walk.places[0] == Place { node: 0, stretch: 0, used: 0 }
    and walk.places[walk.places.size - 1] == place
}

// Some path gets from the start to this place, and explains the reports before it.
pub spec fn is_reachable(flow: Flow, stretches: [Stretch], place: Place) -> Bool {
  opaque
  any walk: Route { is_way_to(flow, stretches, walk, place) }
}

proof fn reach_by(flow: Flow, stretches: [Stretch], walk: Route, place: Place) {
  require is_way_to(flow, stretches, walk, place)
  claim is_reachable(flow, stretches, place)
}

pub proof fn reach_start(flow: Flow, stretches: [Stretch]) {
  claim is_reachable(flow, stretches, Place { node: 0, stretch: 0, used: 0 })

  start = Place { node: 0, stretch: 0, used: 0 }
  reach_by(flow, stretches, Route { places: [start] }, start)
}

pub proof fn reach_next(flow: Flow, stretches: [Stretch], from: Place, to: Place) {
  require is_reachable(flow, stretches, from) and is_move(flow, stretches, from, to)
  claim is_reachable(flow, stretches, to)

  prove every walk: Route {
    if is_way_to(flow, stretches, walk, from) { is_reachable(flow, stretches, to) }
  } by {
    reach_by(flow, stretches, Route { places: walk.places + [to] }, to)
  }
}

spec fn is_way_on(flow: Flow, stretches: [Stretch], walk: Route, place: Place) -> Bool {
  is_walk(flow, stretches, walk.places)
    and walk.places[0] == place
    and walk.places[walk.places.size - 1].stretch == stretches.size - 1
}

// Some path goes on from this place, and explains the reports after it.
pub spec fn can_end(flow: Flow, stretches: [Stretch], place: Place) -> Bool {
  opaque
  any walk: Route { is_way_on(flow, stretches, walk, place) }
}

proof fn end_by(flow: Flow, stretches: [Stretch], walk: Route, place: Place) {
  require is_way_on(flow, stretches, walk, place)
  claim can_end(flow, stretches, place)
}

pub proof fn end_here(flow: Flow, stretches: [Stretch], place: Place) {
  require place.stretch == stretches.size - 1
  claim can_end(flow, stretches, place)

  end_by(flow, stretches, Route { places: [place] }, place)
}

pub proof fn end_later(flow: Flow, stretches: [Stretch], from: Place, to: Place) {
  require is_move(flow, stretches, from, to) and can_end(flow, stretches, to)
  claim can_end(flow, stretches, from)

  prove every walk: Route {
    if is_way_on(flow, stretches, walk, to) { can_end(flow, stretches, from) }
  } by {
    end_by(flow, stretches, Route { places: [from] + walk.places }, from)
  }
}

pub spec fn makes(path: [Place], from: Place, to: Place) -> Bool {
  any i in 1..path.size { path[i - 1] == from and path[i] == to }
}

// Some consistent path makes this move.
pub spec fn is_made(flow: Flow, stretches: [Stretch], from: Place, to: Place) -> Bool {
  opaque
  any route: Route {
    is_consistent(flow, stretches, route.places) and makes(route.places, from, to)
  }
}

proof fn make_by(flow: Flow, stretches: [Stretch], route: Route, i: Int) {
  require is_consistent(flow, stretches, route.places) and 0 < i < route.places.size
  claim is_made(flow, stretches, route.places[i - 1], route.places[i])
}

proof fn join_walks(
  flow: Flow,
  stretches: [Stretch],
  before: Route,
  from: Place,
  to: Place,
  after: Route,
) {
  require is_way_to(flow, stretches, before, from) and is_way_on(flow, stretches, after, to)
  require is_move(flow, stretches, from, to)
  claim is_made(flow, stretches, from, to)

  make_by(flow, stretches, Route { places: before.places + after.places }, before.places.size)
}

pub proof fn join(flow: Flow, stretches: [Stretch], from: Place, to: Place) {
  require is_reachable(flow, stretches, from) and can_end(flow, stretches, to)
  require is_move(flow, stretches, from, to)
  claim is_made(flow, stretches, from, to)

  prove every before: Route {
    if is_way_to(flow, stretches, before, from) { is_made(flow, stretches, from, to) }
  } by {
    prove every after: Route {
      if is_way_on(flow, stretches, after, to) { is_made(flow, stretches, from, to) }
    } by {
      join_walks(flow, stretches, before, from, to, after)
    }
  }
}

spec fn is_node(flow: Flow, place: Place) -> Bool { 0 <= place.node < flow.nodes.size }

pub proof fn only_goes_forward(flow: Flow, stretches: [Stretch], route: Route, i: Int) {
  require is_consistent(flow, stretches, route.places) and 0 <= i < route.places.size
  claim every k in 0..=i { is_node(flow, route.places[k]) }
  claim every k in 0..=i {
    every j in 0..=k {
      flow.nodes[route.places[j].node].step <= flow.nodes[route.places[k].node].step
    }
  }

  decreases i

  if i > 0 { only_goes_forward(flow, stretches, route, i - 1) }
}

// The path that makes a move runs the step that it lands on, and avoids those that it leaps over.
pub proof fn move_shows(flow: Flow, stretches: [Stretch], from: Place, to: Place) {
  require is_made(flow, stretches, from, to) and is_node(flow, from) and is_node(flow, to)
  claim may_run(flow, stretches, flow.nodes[to.node].step)
  claim if hides(flow, stretches, from, to) {
    may_run_unseen(flow, stretches, flow.nodes[to.node].step)
  }

  claim every step in flow.nodes[from.node].step + 1..flow.nodes[to.node].step {
    may_avoid(flow, stretches, step)
  }

  landing = flow.nodes[to.node].step
  prove every route: Route {
    if is_consistent(flow, stretches, route.places) and makes(route.places, from, to) {
      runs(flow, route.places, landing)
        and (runs_unseen(flow, stretches, route.places, landing)
          or not hides(flow, stretches, from, to))
        and every step in flow.nodes[from.node].step + 1..landing {
          not runs(flow, route.places, step)
        }
    }
  } by {
    only_goes_forward(flow, stretches, route, route.places.size - 1)
  }
}

// A path that halts avoids every later step.
pub proof fn halt_shows(flow: Flow, stretches: [Stretch], end: Place, step: Int) {
  require is_reachable(flow, stretches, end) and end.stretch == stretches.size - 1
  require is_node(flow, end) and step > flow.nodes[end.node].step
  claim may_avoid(flow, stretches, step)

  prove every route: Route {
    if is_way_to(flow, stretches, route, end) {
      is_consistent(flow, stretches, route.places) and not runs(flow, route.places, step)
    }
  } by {
    only_goes_forward(flow, stretches, route, route.places.size - 1)
  }
}
