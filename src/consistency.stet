// What it means for a path to be consistent with the evidence. The search is proved in these
// terms, and proofs/explanation.stet shows that they agree with history.stet's.
import ./flow { Flow }

// A run of missing numbers, each of which may hide a step, and the received report that ends it.
// `missing` counts those numbers, and the event is none if that report is a note. The last stretch
// has no report, and a path may halt anywhere in it.
pub data Stretch { missing: Int, event: Int? } where missing >= 0

// A point on a path: the node that it last ran, the stretch that the numbering has reached, and how
// many of that stretch's missing numbers its steps have taken.
pub spec data Place { node: Int, stretch: Int, used: Int }

// A path of any length. `every` and `any` over a bare List would leave out the longest ones.
pub spec data Route { places: List<Place> }

pub spec fn is_consistent(flow: Flow, stretches: [Stretch], path: [Place]) -> Bool {
  path.size > 0
    and path[0] == Place { node: 0, stretch: 0, used: 0 }
    and path[path.size - 1].stretch == stretches.size - 1
    and every i in 1..path.size {
      hides(flow, stretches, path[i - 1], path[i]) or closes(flow, stretches, path[i - 1], path[i])
    }
}

pub spec fn is_explicable(flow: Flow, stretches: [Stretch]) -> Bool {
  any route: Route { is_consistent(flow, stretches, route.places) }
}

// A step runs, and its report is one of the missing ones.
pub spec fn hides(flow: Flow, stretches: [Stretch], from: Place, to: Place) -> Bool {
  0 <= from.stretch < stretches.size
    and to.stretch == from.stretch
    and to.used == from.used + 1
    and to.used <= stretches[to.stretch].missing
    and flow.has_edge(from.node, to.node)
}

// The next received report is issued: by a step that reports just that, or by none if it's a note.
pub spec fn closes(flow: Flow, stretches: [Stretch], from: Place, to: Place) -> Bool {
  0 <= from.stretch < stretches.size - 1
    and to.stretch == from.stretch + 1
    and to.used == 0
    and issues(flow, stretches[from.stretch], from.node, to.node)
}

pub spec fn issues(flow: Flow, stretch: Stretch, from: Int, to: Int) -> Bool {
  event = stretch.event else return to == from
  flow.has_edge(from, to) and flow.nodes[to].event == event
}

pub spec fn is_at(flow: Flow, place: Place, step: Int) -> Bool { flow.is_node_of(place.node, step) }

pub spec fn runs(flow: Flow, path: [Place], step: Int) -> Bool {
  any place in path { is_at(flow, place, step) }
}

// Whether the path has the step's report among the missing ones.
pub spec fn runs_unseen(flow: Flow, stretches: [Stretch], path: [Place], step: Int) -> Bool {
  any i in 1..path.size {
    hides(flow, stretches, path[i - 1], path[i]) and is_at(flow, path[i], step)
  }
}

pub spec fn may_run(flow: Flow, stretches: [Stretch], step: Int) -> Bool {
  opaque
  any route: Route {
    is_consistent(flow, stretches, route.places) and runs(flow, route.places, step)
  }
}

pub spec fn may_avoid(flow: Flow, stretches: [Stretch], step: Int) -> Bool {
  opaque
  any route: Route {
    is_consistent(flow, stretches, route.places) and not runs(flow, route.places, step)
  }
}

pub spec fn may_run_unseen(flow: Flow, stretches: [Stretch], step: Int) -> Bool {
  opaque
  any route: Route {
    is_consistent(flow, stretches, route.places)
      and runs_unseen(flow, stretches, route.places, step)
  }
}
