// Why the two passes invent no path: each distance that they record is the length of a real chain
// of moves.
part of trace

spec fn are_reachable(flow: Flow, stretches: [Stretch], at: Int, since: Map<Int, Int>) -> Bool {
  every node, used in since {
    used >= 0 and is_reachable(flow, stretches, Place { node, stretch: at, used })
  }
}

spec fn is_entered(flow: Flow, stretch: Stretch, since: Map<Int, Int>, to: Int) -> Bool {
  any from, _ in since { issues(flow, stretch, from, to) }
}

proof fn chain_is_reachable(
  flow: Flow,
  stretches: [Stretch],
  entries: [Int],
  at: Int,
  node: Int,
  used: Int,
) {
  require 0 <= at < stretches.size and used <= stretches[at].missing
  require every entry in entries {
    is_reachable(flow, stretches, Place { node: entry, stretch: at, used: 0 })
  }

  require is_led_to(flow.next, entries, node, used)
  claim used >= 0 and is_reachable(flow, stretches, Place { node, stretch: at, used })
  decreases max(used, 0)

  if used > 0 {
    place = Place { node, stretch: at, used }
    prove every from in 0..flow.next.size {
      if flow.next[from].has(node) and is_led_to(flow.next, entries, from, used - 1) {
        is_reachable(flow, stretches, place)
      }
    } by {
      chain_is_reachable(flow, stretches, entries, at, from, used - 1)
      witness.reach_next(flow, stretches, Place { node: from, stretch: at, used: used - 1 }, place)
    }
  }
}

proof fn spread_is_reachable(
  flow: Flow,
  stretches: [Stretch],
  since: [Map<Int, Int>],
  entries: [Int],
  at: Int,
) {
  require 0 <= at < since.size <= stretches.size
  require at == 0 or are_reachable(flow, stretches, at - 1, since[at - 1])
  require every entry in entries {
    if at == 0 { entry == 0 } else { is_entered(flow, stretches[at - 1], since[at - 1], entry) }
  }

  require every node, used in since[at] {
    used <= stretches[at].missing and is_led_to(flow.next, entries, node, used)
  }

  claim are_reachable(flow, stretches, at, since[at])

  witness.reach_start(flow, stretches)
  prove every entry in entries {
    is_reachable(flow, stretches, Place { node: entry, stretch: at, used: 0 })
  } by {
    if at > 0 {
      place = Place { node: entry, stretch: at, used: 0 }
      prove every node, used in since[at - 1] {
        if issues(flow, stretches[at - 1], node, entry) { is_reachable(flow, stretches, place) }
      } by {
        witness.reach_next(flow, stretches, Place { node, stretch: at - 1, used }, place)
      }
    }
  }

  prove every node, used in since[at] {
    used >= 0 and is_reachable(flow, stretches, Place { node, stretch: at, used })
  } by {
    chain_is_reachable(flow, stretches, entries, at, node, used)
  }
}

// A path that's at the node can end if it has at least `needed` of the stretch's numbers left.
spec fn can_end_within(flow: Flow, stretches: [Stretch], at: Int, node: Int, needed: Int) -> Bool {
  0 <= at < stretches.size and 0 <= needed <= stretches[at].missing and every place: Place {
    if place.node == node and place.stretch == at and place.used + needed <= stretches[at].missing {
      can_end(flow, stretches, place)
    }
  }
}

spec fn can_all_end(flow: Flow, stretches: [Stretch], at: Int, until: Map<Int, Int>) -> Bool {
  every node, needed in until { can_end_within(flow, stretches, at, node, needed) }
}

spec fn is_left(flow: Flow, stretch: Stretch, from: Int, later: Map<Int, Int>) -> Bool {
  any to, _ in later { issues(flow, stretch, from, to) }
}

proof fn chain_can_end(flow: Flow, stretches: [Stretch], exits: [Int], place: Place, needed: Int) {
  require 0 <= place.stretch < stretches.size
  require place.used + needed <= stretches[place.stretch].missing
  require every exit in exits { can_end_within(flow, stretches, place.stretch, exit, 0) }
  require is_led_to(flow.previous, exits, place.node, needed)
  claim can_end(flow, stretches, place)
  decreases max(needed, 0)

  if needed > 0 {
    prove every node in 0..flow.previous.size {
      if flow.previous[node].has(place.node) and is_led_to(flow.previous, exits, node, needed - 1) {
        can_end(flow, stretches, place)
      }
    } by {
      to = Place { node, stretch: place.stretch, used: place.used + 1 }
      chain_can_end(flow, stretches, exits, to, needed - 1)
      witness.end_later(flow, stretches, place, to)
    }
  }
}

proof fn exit_can_end(flow: Flow, stretches: [Stretch], later: Map<Int, Int>, place: Place) {
  require 0 <= place.stretch < stretches.size - 1
  require can_all_end(flow, stretches, place.stretch + 1, later)
  require is_left(flow, stretches[place.stretch], place.node, later)
  claim can_end(flow, stretches, place)

  prove every node, _ in later {
    if issues(flow, stretches[place.stretch], place.node, node) { can_end(flow, stretches, place) }
  } by {
    witness.end_later(flow, stretches, place, Place { node, stretch: place.stretch + 1, used: 0 })
  }
}

proof fn spread_can_end(
  flow: Flow,
  stretches: [Stretch],
  until: [Map<Int, Int>],
  exits: [Int],
  at: Int,
) {
  require 0 <= at < until.size and until.size == stretches.size
  require at == until.size - 1
    or (can_all_end(flow, stretches, at + 1, until[at + 1])
      and every exit in exits { is_left(flow, stretches[at], exit, until[at + 1]) })

  require every node, needed in until[at] {
    needed <= stretches[at].missing and is_led_to(flow.previous, exits, node, needed)
  }

  claim can_all_end(flow, stretches, at, until[at])

  prove every place: Place {
    if place.stretch == at and exits.has(place.node) { can_end(flow, stretches, place) }
  } by {
    if at == until.size - 1 {
      witness.end_here(flow, stretches, place)
    } else {
      exit_can_end(flow, stretches, until[at + 1], place)
    }
  }

  prove every node, needed in until[at] { can_end_within(flow, stretches, at, node, needed) } by {
    prove every place: Place {
      if place.node == node
          and place.stretch == at
          and place.used + needed <= stretches[at].missing {
        can_end(flow, stretches, place)
      }
    } by {
      chain_can_end(flow, stretches, exits, place, needed)
    }
  }
}

spec fn Trace.fits_hidden(self, flow: Flow, at: Int, move: Move) -> Bool {
  0 <= at < @stretches.size
    and flow.has_edge(move.from, move.to)
    and @since[at].get(move.from) is some(used)
    and is_within(@until[at], move.to, @stretches[at].missing - used - 1)
}

spec fn Trace.fits_closing(self, flow: Flow, at: Int, move: Move) -> Bool {
  0 <= at < @stretches.size
    and issues(flow, @stretches[at], move.from, move.to)
    and @since[at].has(move.from)
    and (at == @stretches.size - 1 or @until[at + 1].has(move.to))
}

proof fn hidden_move_is_made(flow: Flow, trace: Trace, at: Int, move: Move) {
  require trace.is_true_of(flow) and trace.fits_hidden(flow, at, move)
  claim is_hidden_move(flow, trace.stretches, at, move)

  from = Place { node: move.from, stretch: at, used: trace.since[at][move.from] }
  to = Place { node: move.to, stretch: at, used: from.used + 1 }
  witness.join(flow, trace.stretches, from, to)
}

proof fn closing_move_is_made(flow: Flow, trace: Trace, at: Int, move: Move) {
  require trace.is_true_of(flow) and trace.fits_closing(flow, at, move)
  claim is_closing_move(flow, trace.stretches, at, move)

  from = Place { node: move.from, stretch: at, used: trace.since[at][move.from] }
  if at < trace.stretches.size - 1 {
    witness.join(flow, trace.stretches, from, Place { node: move.to, stretch: at + 1, used: 0 })
  }
}
