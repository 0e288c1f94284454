// Why the two passes invent no path: each distance that they record is the length of a real chain
// of moves.
part of trace

spec fn are_reachable(flow: Flow, stretches: [Stretch], at: Int, since: Map<Int, Int>) -> Bool {
  every node, used in since {
    used >= 0 and is_reachable(flow, stretches, Place { node, stretch: at, used })
  }
}

spec fn is_entered(flow: Flow, stretch: Stretch, since: Map<Int, Int>, to: Int) -> Bool {
  any from, _ in since { issues(flow, stretch, from, to) }
}

proof fn chain_is_reachable(
  flow: Flow,
  stretches: [Stretch],
  entries: [Int],
  at: Int,
  node: Int,
  used: Int,
) {
  require 0 <= at < stretches.size and used <= stretches[at].room
  require every entry in entries {
    is_reachable(flow, stretches, Place { node: entry, stretch: at, used: 0 })
  }

  require is_led_to(flow.next, entries, node, used)
  claim used >= 0 and is_reachable(flow, stretches, Place { node, stretch: at, used })
  decreases max(used, 0)

  if used > 0 {
    place = Place { node, stretch: at, used }
    prove every from in 0..flow.next.size {
      if flow.next[from].has(node) and is_led_to(flow.next, entries, from, used - 1) {
        is_reachable(flow, stretches, place)
      }
    } by {
      chain_is_reachable(flow, stretches, entries, at, from, used - 1)
      witness.reach_next(flow, stretches, Place { node: from, stretch: at, used: used - 1 }, place)
    }
  }
}

proof fn spread_is_reachable(
  flow: Flow,
  stretches: [Stretch],
  since: [Map<Int, Int>],
  entries: [Int],
  at: Int,
) {
  require 0 <= at < since.size <= stretches.size
  require at == 0 or are_reachable(flow, stretches, at - 1, since[at - 1])
  require every entry in entries {
    if at == 0 { entry == 0 } else { is_entered(flow, stretches[at - 1], since[at - 1], entry) }
  }

  require every node, used in since[at] {
    used <= stretches[at].room and is_led_to(flow.next, entries, node, used)
  }

  claim are_reachable(flow, stretches, at, since[at])

  witness.reach_start(flow, stretches)
  prove every entry in entries {
    is_reachable(flow, stretches, Place { node: entry, stretch: at, used: 0 })
  } by {
    if at > 0 {
      place = Place { node: entry, stretch: at, used: 0 }
      prove every node, used in since[at - 1] {
        if issues(flow, stretches[at - 1], node, entry) { is_reachable(flow, stretches, place) }
      } by {
        witness.reach_next(flow, stretches, Place { node, stretch: at - 1, used }, place)
      }
    }
  }

  prove every node, used in since[at] {
    used >= 0 and is_reachable(flow, stretches, Place { node, stretch: at, used })
  } by {
    chain_is_reachable(flow, stretches, entries, at, node, used)
  }
}

proof fn is_explained(flow: Flow, stretches: [Stretch], since: [Map<Int, Int>]) {
  require since.size == stretches.size > 0 and not since[since.size - 1].is_empty()
  require are_reachable(flow, stretches, since.size - 1, since[since.size - 1])
  claim is_explicable(flow, stretches)

  prove every node, used in since[since.size - 1] { is_explicable(flow, stretches) } by {
    witness.reach_end(flow, stretches, Place { node, stretch: since.size - 1, used })
  }
}
