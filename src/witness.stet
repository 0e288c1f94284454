// Builds consistent paths a move at a time, for the proofs that some path does a certain thing.
import ./consistency { Place, Route, Stretch, closes, hides, is_consistent, is_explicable }
import ./flow { Flow }

pub spec fn is_move(flow: Flow, stretches: [Stretch], from: Place, to: Place) -> Bool {
  hides(flow, stretches, from, to) or closes(flow, stretches, from, to)
}

spec fn is_walk(flow: Flow, stretches: [Stretch], walk: [Place]) -> Bool {
  walk.size > 0 and every i in 1..walk.size { is_move(flow, stretches, walk[i - 1], walk[i]) }
}

spec fn is_way_to(flow: Flow, stretches: [Stretch], walk: Route, place: Place) -> Bool {
  is_walk(flow, stretches, walk.places)
    and walk.places[0] == Place { node: 0, stretch: 0, used: 0 }
    and walk.places[walk.places.size - 1] == place
}

// Some path gets from the start to this place, and explains the reports before it.
pub spec fn is_reachable(flow: Flow, stretches: [Stretch], place: Place) -> Bool {
  opaque
  any walk: Route { is_way_to(flow, stretches, walk, place) }
}

proof fn reach_by(flow: Flow, stretches: [Stretch], walk: Route, place: Place) {
  require is_way_to(flow, stretches, walk, place)
  claim is_reachable(flow, stretches, place)
}

pub proof fn reach_start(flow: Flow, stretches: [Stretch]) {
  claim is_reachable(flow, stretches, Place { node: 0, stretch: 0, used: 0 })

  start = Place { node: 0, stretch: 0, used: 0 }
  reach_by(flow, stretches, Route { places: [start] }, start)
}

pub proof fn reach_next(flow: Flow, stretches: [Stretch], from: Place, to: Place) {
  require is_reachable(flow, stretches, from) and is_move(flow, stretches, from, to)
  claim is_reachable(flow, stretches, to)

  prove every walk: Route {
    if is_way_to(flow, stretches, walk, from) { is_reachable(flow, stretches, to) }
  } by {
    reach_by(flow, stretches, Route { places: walk.places + [to] }, to)
  }
}

pub proof fn reach_end(flow: Flow, stretches: [Stretch], end: Place) {
  require is_reachable(flow, stretches, end) and end.stretch == stretches.size - 1
  claim is_explicable(flow, stretches)

  prove every walk: Route {
    if is_way_to(flow, stretches, walk, end) { is_consistent(flow, stretches, walk.places) }
  }
}
