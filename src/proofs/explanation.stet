// Why the claims about stretches carry over to report numbers: a path through the stretches and a
// history can be built side by side, a number at a time, so that each does what the other does.
part of explanation

// A record, its stretches, and the step that's being asked about.
spec data Question { plan: Plan, received: Record, evidence: Evidence, step: Int }

spec fn Question.is_sound(self) -> Bool { @evidence.describes(@plan, @received) }

spec fn Question.low(self, at: Int) -> Int { @evidence.low(at) }

// Whether the number comes before the report that ends the stretch.
spec fn Question.is_inside(self, at: Int, number: Int) -> Bool {
  at == @evidence.ends.size or (0 <= at < @evidence.ends.size and number < @evidence.ends[at])
}

// The two do the same at the step.
spec fn Question.are_alike(self, route: Route, history: History) -> Bool {
  runs(@plan.flow, route.places, @step) == history.runs(@plan, @step)
    and runs_unseen(@plan.flow, @evidence.stretches, route.places, @step)
      == history.runs_unseen(@plan, @received, @step)
}

// The two are right so far, are alike, and have both got to `place`.
spec fn Question.are_abreast(self, route: Route, history: History, place: Place) -> Bool {
  next = history.next_number(@received)
  is_way_to(@plan.flow, @evidence.stretches, route, place)
    and history.fits_so_far(@plan, @received)
    and @are_alike(route, history)
    and history.nodes[history.nodes.size - 1] == place.node
    and start_of(@received, @evidence.ends, place.stretch) <= next
    and @is_inside(place.stretch, next - 1)
    and 0 <= place.used <= place.node < @plan.flow.nodes.size
    and place.used <= max(next - @low(place.stretch), 0)
}

spec fn longer(history: History, node: Int) -> History { History { nodes: history.nodes + [node] } }
spec fn further(route: Route, place: Place) -> Route { Route { places: route.places + [place] } }

// What the next number is, by where it falls in its stretch.
proof fn number_is(question: Question, at: Int, number: Int) {
  require question.is_sound() and question.is_inside(at, number - 1)
  require start_of(question.received, question.evidence.ends, at) <= number
  claim if number < question.low(at) { question.received.reports.get(number) is some(:note(_)) }
  claim if number >= question.low(at) and question.is_inside(at, number) {
    not question.received.reports.has(number)
  }
}

// The next number goes to no step.
proof fn both_wait(question: Question, route: Route, history: History, place: Place) {
  require question.is_sound() and question.are_abreast(route, history, place)
  require question.is_inside(place.stretch, history.next_number(question.received))
  claim question.are_abreast(route, longer(history, place.node), place)
}

// The next number is a missing one, and goes to a step.
proof fn both_hide(question: Question, route: Route, history: History, from: Place, to: Place) {
  spec next = history.next_number(question.received)

  require question.is_sound() and question.are_abreast(route, history, from)
  require next >= question.low(from.stretch) and question.is_inside(from.stretch, next)
  require hides(question.plan.flow, question.evidence.stretches, from, to)

  claim question.are_abreast(further(route, to), longer(history, to.node), to)

  number_is(question, from.stretch, next)
}

// The next number is the report that ends the stretch.
proof fn both_close(question: Question, route: Route, history: History, from: Place, to: Place) {
  require question.is_sound() and question.are_abreast(route, history, from)
  require not question.is_inside(from.stretch, history.next_number(question.received))
  require closes(question.plan.flow, question.evidence.stretches, from, to)
  claim question.are_abreast(further(route, to), longer(history, to.node), to)
}

spec fn start() -> Place { Place { node: 0, stretch: 0, used: 0 } }

// The path that goes with the history's first `size` moments.
spec fn Question.route_of(self, history: History, size: Int) -> Route {
  claim result.places.size > 0
  decreases max(size, 0)

  if size <= 1 or size > history.nodes.size { return Route { places: [start()] } }
  route = @route_of(history, size - 1)
  last = route.places[route.places.size - 1]
  node = history.nodes[size - 1]
  if not @is_inside(last.stretch, @received.first + size - 2) {
    further(route, Place { node, stretch: last.stretch + 1, used: 0 })
  } else if node != last.node {
    further(route, Place { node, stretch: last.stretch, used: last.used + 1 })
  } else {
    route
  }
}

spec fn end_of(route: Route) -> Place { route.places.last() else start() }

proof fn route_keeps_up(question: Question, history: History, size: Int) {
  require question.is_sound() and history.fits_so_far(question.plan, question.received)
  require 1 <= size <= history.nodes.size

  spec whole = question.route_of(history, size)
  claim question.are_abreast(whole, History { nodes: history.nodes[..size] }, end_of(whole))

  decreases size

  if size > 1 {
    route_keeps_up(question, history, size - 1)
    route = question.route_of(history, size - 1)
    so_far = History { nodes: history.nodes[..size - 1] }
    from = end_of(route)
    node = history.nodes[size - 1]
    next = question.received.first + size - 2
    prove can_number(question.plan, question.received, next, from.node, node)

    // Each number ends the stretch, hides a step, or goes to no step.
    if not question.is_inside(from.stretch, next) {
      both_close(question, route, so_far, from, Place { node, stretch: from.stretch + 1, used: 0 })
    } else if node != from.node {
      to = Place { node, stretch: from.stretch, used: from.used + 1 }
      both_hide(question, route, so_far, from, to)
    } else {
      both_wait(question, route, so_far, from)
    }
  }
}

proof fn history_has_route(question: Question, history: History) {
  require question.is_sound() and history.fits(question.plan, question.received)

  spec route = question.route_of(history, history.nodes.size)
  claim is_consistent(question.plan.flow, question.evidence.stretches, route.places)
  claim question.are_alike(route, history)

  route_keeps_up(question, history, history.nodes.size)
}

// The history, made to stay at `node` until the next number is `number`.
spec fn waited(received: Record, history: History, node: Int, number: Int) -> History {
  decreases max(number - history.next_number(received), 0)

  if number <= history.next_number(received) { return history }
  longer(waited(received, history, node, number - 1), node)
}

proof fn wait_until(question: Question, route: Route, history: History, place: Place, number: Int) {
  require question.is_sound() and question.are_abreast(route, history, place)
  require history.next_number(question.received) <= number
  require question.is_inside(place.stretch, number - 1)

  spec later = waited(question.received, history, place.node, number)
  claim question.are_abreast(route, later, place) and later.next_number(question.received) == number

  decreases number - history.next_number(question.received)

  if number > history.next_number(question.received) {
    wait_until(question, route, history, place, number - 1)
    both_wait(question, route, waited(question.received, history, place.node, number - 1), place)
  }
}

// The number that a move takes, if hidden steps take the earliest that they can.
spec fn Question.number_of(self, from: Place, to: Place) -> Int {
  if to.stretch == from.stretch {
    @low(from.stretch) + from.used
  } else {
    @evidence.ends.get(from.stretch) else 0
  }
}

// The history that goes with the path's first `size` places.
spec fn Question.history_of(self, route: Route, size: Int) -> History {
  decreases max(size, 0)

  if size <= 1 or size > route.places.size { return History { nodes: [0] } }
  from = route.places[size - 2]
  to = route.places[size - 1]
  longer(waited(@received, @history_of(route, size - 1), from.node, @number_of(from, to)), to.node)
}

// The history has passed over none of the missing numbers that the path may still want.
spec fn Question.is_prompt(self, history: History, place: Place) -> Bool {
  history.next_number(@received) <= @low(place.stretch) + place.used
}

proof fn history_follows(
  question: Question,
  route: Route,
  history: History,
  from: Place,
  to: Place,
) {
  require question.is_sound() and question.are_abreast(route, history, from)
  require question.is_prompt(history, from)
  require is_move(question.plan.flow, question.evidence.stretches, from, to)

  spec ready = waited(question.received, history, from.node, question.number_of(from, to))
  claim question.are_abreast(further(route, to), longer(ready, to.node), to)
  claim question.is_prompt(longer(ready, to.node), to)

  wait_until(question, route, history, from, question.number_of(from, to))
  if to.stretch == from.stretch {
    both_hide(question, route, ready, from, to)
  } else {
    both_close(question, route, ready, from, to)
  }
}

proof fn history_keeps_up(question: Question, route: Route, size: Int) {
  require question.is_sound() and 1 <= size <= route.places.size
  require is_consistent(question.plan.flow, question.evidence.stretches, route.places)

  spec whole = question.history_of(route, size)
  claim question.are_abreast(Route { places: route.places[..size] }, whole, route.places[size - 1])
  claim question.is_prompt(whole, route.places[size - 1])

  decreases size

  if size > 1 {
    history_keeps_up(question, route, size - 1)
    so_far = Route { places: route.places[..size - 1] }
    to = route.places[size - 1]
    history_follows(
      question,
      so_far,
      question.history_of(route, size - 1),
      route.places[size - 2],
      to,
    )
  }
}

// The path's history, which then waits out any notes at the end of the record.
spec fn Question.whole_history_of(self, route: Route) -> History {
  waited(@received, @history_of(route, route.places.size), end_of(route).node, @evidence.unheard)
}

proof fn route_has_history(question: Question, route: Route) {
  require question.is_sound()
  require is_consistent(question.plan.flow, question.evidence.stretches, route.places)

  spec whole = question.whole_history_of(route)
  claim whole.fits(question.plan, question.received) and question.are_alike(route, whole)

  history_keeps_up(question, route, route.places.size)
  history = question.history_of(route, route.places.size)
  if history.next_number(question.received) < question.evidence.unheard {
    wait_until(question, route, history, end_of(route), question.evidence.unheard)
  }
}

// What some consistent path does, some history that fits does too.
proof fn paths_have_histories(question: Question) {
  spec flow = question.plan.flow
  spec stretches = question.evidence.stretches

  require question.is_sound()

  claim if is_explicable(flow, stretches) { can_fit(question.plan, question.received) }
  claim if may_run(flow, stretches, question.step) {
    can_run(question.plan, question.received, question.step)
  }

  claim if may_avoid(flow, stretches, question.step) {
    can_avoid(question.plan, question.received, question.step)
  }

  claim if may_run_unseen(flow, stretches, question.step) {
    can_run_unseen(question.plan, question.received, question.step)
  }

  prove every route: Route {
    if is_consistent(flow, stretches, route.places) {
      question.whole_history_of(route).fits(question.plan, question.received)
        and question.are_alike(route, question.whole_history_of(route))
    }
  } by {
    route_has_history(question, route)
  }
}

proof fn histories_are_shared(plan: Plan, one: Record, other: Record) {
  require one.first == other.first and one.reports == other.reports
  claim every history: History { history.fits(plan, one) == history.fits(plan, other) }
  claim can_fit(plan, one) == can_fit(plan, other)
}

// Only one mark is both right for every history, and no vaguer than it has to be.
proof fn mark_is_fixed(plan: Plan, one: Record, other: Record, step: Int, a: Mark, b: Mark) {
  require one.first == other.first and one.reports == other.reports and can_fit(plan, one)
  require is_sharp(plan, one, step, a) and is_sharp(plan, other, step, b)
  require every history: History {
    if history.fits(plan, one) {
      is_right(plan, one, history, step, a) and is_right(plan, other, history, step, b)
    }
  }

  claim a == b

  histories_are_shared(plan, one, other)
  prove every history: History {
    history.runs_unseen(plan, one, step) == history.runs_unseen(plan, other, step)
  }
}

proof fn route_grows(question: Question, history: History, size: Int, later: Int) {
  require 1 <= size <= later <= history.nodes.size
  claim question.route_of(history, later).places.has(end_of(question.route_of(history, size)))
  decreases later

  if later > size { route_grows(question, history, size, later - 1) }
}

proof fn stretches_are_in_order(question: Question, at: Int, later: Int) {
  require question.is_sound() and 0 <= at < later <= question.evidence.ends.size
  claim question.evidence.ends[at] < start_of(question.received, question.evidence.ends, later)
  decreases later

  if later > at + 1 { stretches_are_in_order(question, at, later - 1) }
}

// Wherever a history is among a stretch's missing numbers, the trace has that node.
pub proof fn history_is_traced(
  plan: Plan,
  received: Record,
  found: Explanation,
  history: History,
  at: Int,
  number: Int,
) {
  require found.covers(plan, received) and history.fits(plan, received)
  require 0 <= at <= found.evidence.ends.size and found.evidence.low(at) <= number
  require at == found.evidence.ends.size or number <= found.evidence.ends[at]

  spec node = history.before(received, number)
  claim found.trace.has_node(at, node, found.evidence.stretches[at].missing)
  claim if number == found.evidence.low(at) { found.trace.has_node(at, node, 0) }
  claim 0 <= node < plan.flow.nodes.size

  question = Question { plan, received, evidence: found.evidence, step: 0 }
  history_lasts(plan, received, found.evidence, history, at)
  size = min(number - received.first + 1, history.nodes.size)
  route_keeps_up(question, history, size)
  route_grows(question, history, size, history.nodes.size)
  history_has_route(question, history)

  place = end_of(question.route_of(history, size))
  if place.stretch < at { stretches_are_in_order(question, place.stretch, at) }
  if at < place.stretch { stretches_are_in_order(question, at, place.stretch) }
}

pub proof fn history_lasts(
  plan: Plan,
  received: Record,
  gathered: Evidence,
  history: History,
  at: Int,
) {
  require gathered.describes(plan, received) and history.fits(plan, received)
  require 0 <= at <= gathered.ends.size
  claim received.first
    <= start_of(received, gathered.ends, at)
    <= gathered.low(at)
    <= history.next_number(received)
}
