// Finds the moves that consistent paths make, without listing the paths, of which there may be very
// many. A path is consistent if its steps can issue the step reports that arrived, in order, with
// its other steps fitting into the missing numbers between them.
part proofs/trace, proofs/trace_exact

import ./consistency { Place, Route, Stretch, closes, hides, is_consistent, is_explicable, issues }
import ./flow { Flow }
import ./nearby { Window, is_led_to, is_spread, is_within, spread }
import ./witness { can_end, is_made, is_reachable }

// For each stretch, `since` has the fewest of its numbers that a path needs to get to a node, and
// `until` the fewest more that it needs from there, if it's to explain all that follows.
pub type Trace {
  pub readonly stretches: List<Stretch>,
  since: List<Map<Int, Int>>,
  until: List<Map<Int, Int>>,
}
  claim @since.size == @stretches.size and @until.size == @stretches.size
  claim @stretches.last() is some(last) and last.event is none

pub data Move { from: Int, to: Int }

// No path explains the report that ends this stretch, together with those before it.
pub data Contradiction { stretch: Int }

pub spec fn Trace.allows(self, place: Place) -> Bool {
  is_covered(@stretches, @since, @until, place)
}

// All that the trace records is true of some path through this flow.
pub spec fn Trace.is_true_of(self, flow: Flow) -> Bool {
  opaque
  every at in 0..@stretches.size {
    are_reachable(flow, @stretches, at, @since[at])
      and can_all_end(flow, @stretches, at, @until[at])
  }
}

// Some consistent path makes the move under one of the stretch's missing numbers.
pub spec fn is_hidden_move(flow: Flow, stretches: [Stretch], at: Int, move: Move) -> Bool {
  opaque
  any from: Place, to: Place {
    from.node == move.from
      and to.node == move.to
      and from.stretch == at
      and hides(flow, stretches, from, to)
      and is_made(flow, stretches, from, to)
  }
}

// Some consistent path leaves the stretch by this move, or halts there if it's the last.
pub spec fn is_closing_move(flow: Flow, stretches: [Stretch], at: Int, move: Move) -> Bool {
  opaque
  if at == stretches.size - 1 {
    return any end: Place {
      end.node == move.to and end.stretch == at and is_reachable(flow, stretches, end)
    }
  }

  any from: Place, to: Place {
    from.node == move.from
      and to.node == move.to
      and from.stretch == at
      and closes(flow, stretches, from, to)
      and is_made(flow, stretches, from, to)
  }
}

pub fn follow(flow: Flow, stretches: [Stretch]) -> Trace {
  require stretches.last() is some(last) and last.event is none
  claim if succeeds { result.stretches == stretches }

  // No consistent path is lost, and the evidence is never refused while there is one.
  claim every route: Route {
    if is_consistent(flow, stretches, route.places) {
      succeeds and every place in route.places { result.allows(place) }
    }
  }

  // Evidence that no path fits is refused.
  claim if succeeds { is_explicable(flow, stretches) }
  claim if succeeds { result.is_true_of(flow) }

  ceilings = find_ceilings(flow, stretches)
  since = look_forward(flow, stretches, ceilings)
  if since[since.size - 1].is_empty() {
    prove every route: Route { not is_consistent(flow, stretches, route.places) } by {
      if is_consistent(flow, stretches, route.places) {
        is_reached(flow, stretches, ceilings, since, route, route.places.size - 1)
      }
    }

    fail Contradiction { stretch: first_unexplained(flow, stretches) }
  }

  until = look_back(flow, stretches, since)
  prove every route: Route {
    if is_consistent(flow, stretches, route.places) {
      every i in 0..route.places.size { is_covered(stretches, since, until, route.places[i]) }
    }
  } by {
    prove every i in 0..route.places.size {
      is_covered(stretches, since, until, route.places[i])
    } by {
      is_kept(flow, stretches, ceilings, since, until, route, i)
    }
  }

  Trace { stretches, since, until }
}

// Bisects for the first report that no path explains, given that some report is like that.
fn first_unexplained(flow: Flow, stretches: [Stretch]) -> Int {
  List.filled_by(stretches.size - 1, at => at).partition_point(at => {
    so_far = stretches[..=at] + [Stretch { missing: 0, event: none }]
    not look_forward(flow, so_far, find_ceilings(flow, so_far))[at + 1].is_empty()
  })
}

// For each stretch, the last node from which the later step reports could still be issued in order.
// Without this, the search of a wide gap would run far past the report that ends it.
fn find_ceilings(flow: Flow, stretches: [Stretch]) -> List<Int> {
  claim are_ceilings(flow, stretches, result)

  var ceilings = List.filled(stretches.size, flow.nodes.size - 1)
  for at in reverse 0..stretches.size - 1 {
    ceilings[at] = ceiling_before(flow, stretches[at], ceilings[at + 1])
  }

  ceilings
}

fn ceiling_before(flow: Flow, stretch: Stretch, later: Int) -> Int {
  claim is_ceiling(flow, stretch, result, later)

  event = stretch.event else return later
  issuer = flow.nodes[..later + 1].find_last_where(node => node.event == event) else return -1
  issuer - 1
}

fn look_forward(flow: Flow, stretches: [Stretch], ceilings: [Int]) -> List<Map<Int, Int>> {
  claim result.size == stretches.size
  claim every at in 0..result.size { is_forward_closed(flow, stretches, ceilings, result, at) }
  claim every at in 0..result.size { are_reachable(flow, stretches, at, result[at]) }

  var since = List<Map<Int, Int>>()
  for at, stretch in stretches {
    invariant since.size == at

    entries: List<Int> = if at == 0 {
      [0]
    } else {
      entries_after(flow, stretches[at - 1], since[at - 1])
    }

    since.push(spread(flow.next, Window { low: 0, high: ceilings[at] }, entries, stretch.missing))
    proof spread_is_reachable(flow, stretches, since, entries, at)
  }

  since
}

fn entries_after(flow: Flow, stretch: Stretch, since: Map<Int, Int>) -> List<Int> {
  claim every from, _ in since {
    every to: Int {
      if issues(flow, stretch, from, to) { result.has(to) }
    }
  }

  claim every to in result { is_entered(flow, stretch, since, to) }

  var entries = List<Int>()
  for node, _ in since { entries.append(after_report(flow, node, stretch)) }
  entries
}

fn look_back(flow: Flow, stretches: [Stretch], since: [Map<Int, Int>]) -> List<Map<Int, Int>> {
  proved require since.size == stretches.size
  claim result.size == stretches.size
  claim every at in 0..result.size { is_backward_closed(flow, stretches, since, result, at) }
  claim every at in 0..result.size { can_all_end(flow, stretches, at, result[at]) }

  var until = List.filled(since.size, Map<Int, Int>())
  for at in reverse 0..since.size {
    exits = if at == since.size - 1 {
      since[at].keys()
    } else {
      exits_before(flow, stretches[at], since[at], until[at + 1])
    }

    low = since[at].keys().min() else panic("some path gets through every stretch")
    until[at] =
      spread(flow.previous, Window { low, high: flow.nodes.size }, exits, stretches[at].missing)
    proof spread_can_end(flow, stretches, until, exits, at)
  }

  until
}

fn exits_before(
  flow: Flow,
  stretch: Stretch,
  since: Map<Int, Int>,
  later: Map<Int, Int>,
) -> List<Int> {
  claim every from, _ in since {
    every to, _ in later {
      if issues(flow, stretch, from, to) { result.has(from) }
    }
  }

  claim every from in result { is_left(flow, stretch, from, later) }

  var exits = List<Int>()
  for node, _ in since {
    if after_report(flow, node, stretch).any(to => later.has(to)) { exits.push(node) }
  }

  exits
}

// Where a path that's at `node` can be once the report that ends the stretch has been issued.
fn after_report(flow: Flow, node: Int, stretch: Stretch) -> List<Int> {
  claim every to: Int { result.has(to) == issues(flow, stretch, node, to) }

  event = stretch.event else return [node]
  flow.next[node].filter(to => flow.nodes[to].event == event)
}

// Whether a path that's at `node`, and has used `used` of the stretch's numbers, can explain all
// that follows.
pub fn Trace.can_finish(self, at: Int, node: Int, used: Int) -> Bool {
  @until[at].get(node) is some(needed) and used + needed <= @stretches[at].missing
}

pub spec fn Trace.has_node(self, at: Int, node: Int, most: Int) -> Bool {
  0 <= at < @stretches.size
    and @since[at].get(node) is some(used)
    and used <= most
    and is_within(@until[at], node, @stretches[at].missing - used)
}

// The nodes that consistent paths can be at, having used at most `most` of the stretch's numbers.
pub fn Trace.nodes_within(self, at: Int, most: Int) -> List<Int> {
  claim every node: Int { result.has(node) == @has_node(at, node, most) }

  var nodes = List<Int>()
  for node, used in @since[at] {
    if used <= most and @can_finish(at, node, used) { nodes.push(node) }
  }

  nodes
}

// The node that every consistent path is at as the stretch begins, or none if they differ.
pub fn Trace.only_entry(self, at: Int) -> Int? {
  // This goes through `until`, because `since` can have far more nodes that no such path has.
  var entry: Int? = none
  for node, _ in @until[at] {
    if @since[at].get(node) != 0 or not @can_finish(at, node, 0) { continue }
    if entry is not none { return none }
    entry = node
  }

  entry
}

// The moves that consistent paths make under the stretch's missing numbers.
pub fn Trace.hidden_moves(self, flow: Flow, at: Int) -> List<Move> {
  claim every from: Place, to: Place {
    if from.stretch == at and @allows(from) and @allows(to) and hides(flow, @stretches, from, to) {
      result.has(Move { from: from.node, to: to.node })
    }
  }

  claim if @is_true_of(flow) {
    every move in result { is_hidden_move(flow, @stretches, at, move) }
  }

  var moves = List<Move>()
  since = @since[at]
  for from, used in since {
    invariant every move in moves { @fits_hidden(flow, at, move) }
    invariant every done, taken in since {
      _rest.has(done) or every to in flow.next[done] {
        if is_within(@until[at], to, @stretches[at].missing - taken - 1) {
          moves.has(Move { from: done, to })
        }
      }
    }

    add_moves(edit moves, from, flow.next[from].filter(to => @can_finish(at, to, used + 1)))
  }

  prove if @is_true_of(flow) {
    every move in moves { is_hidden_move(flow, @stretches, at, move) }
  } by {
    prove every move in moves { is_hidden_move(flow, @stretches, at, move) } by {
      hidden_move_is_made(flow, self, at, move)
    }
  }

  moves
}

// The moves by which consistent paths leave the stretch. At a note or the end, they stay put.
pub fn Trace.closing_moves(self, flow: Flow, at: Int) -> List<Move> {
  claim every from: Place, to: Place {
    if from.stretch == at and @allows(from) and @allows(to) and closes(flow, @stretches, from, to) {
      result.has(Move { from: from.node, to: to.node })
    }
  }

  claim every end: Place {
    if end.stretch == at == @stretches.size - 1 and @allows(end) {
      result.has(Move { from: end.node, to: end.node })
    }
  }

  claim if @is_true_of(flow) {
    every move in result { is_closing_move(flow, @stretches, at, move) }
  }

  var moves = List<Move>()
  is_last = at == @stretches.size - 1
  since = @since[at]
  for from, _ in since {
    invariant every move in moves { @fits_closing(flow, at, move) }
    invariant every done, _ in since {
      _rest.has(done) or every to: Int {
        if issues(flow, @stretches[at], done, to)
            and (is_last or is_within(@until[at + 1], to, @stretches[at + 1].missing)) {
          moves.has(Move { from: done, to })
        }
      }
    }

    targets = after_report(flow, from, @stretches[at])
    add_moves(edit moves, from, targets.filter(to => is_last or @can_finish(at + 1, to, 0)))
  }

  prove if @is_true_of(flow) {
    every move in moves { is_closing_move(flow, @stretches, at, move) }
  } by {
    prove every move in moves { is_closing_move(flow, @stretches, at, move) } by {
      closing_move_is_made(flow, self, at, move)
    }
  }

  moves
}

fn add_moves(edit moves: List<Move>, from: Int, targets: [Int]) {
  claim every move in old moves { moves.has(move) }
  claim every to in targets { moves.has(Move { from, to }) }
  claim every move in moves {
    (old moves).has(move) or (move.from == from and targets.has(move.to))
  }

  for to in targets { moves.push(Move { from, to }) }
}
