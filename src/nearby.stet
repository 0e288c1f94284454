// A breadth-first search that's proved to miss nothing within its limit, and to invent nothing.

// The nodes that a search may move to.
pub data Window { low: Int, high: Int }

pub fn Window.has(self, node: Int) -> Bool { @low <= node <= @high }

// Returns the distance of each node that's at most `limit` links from one of `starts`.
pub fn spread(links: [List<Int>], window: Window, starts: [Int], limit: Int) -> Map<Int, Int> {
  claim every node in starts { result.get(node) == 0 }
  claim is_spread(links, window, result, limit)
  claim every node, steps in result {
    steps <= max(limit, 0) and is_led_to(links, starts, node, steps)
  }

  var distances = Map<Int, Int>(), frontier = List<Int>(), distance = 0
  for node in starts {
    invariant every known, steps in distances { steps == 0 and frontier.has(known) }

    if not distances.has(node) {
      distances[node] = 0
      frontier.push(node)
    }
  }

  while distance < limit and not frontier.is_empty() {
    invariant every node in frontier { is_led_to(links, starts, node, distance) }
    invariant every node in starts { distances.get(node) == 0 }
    invariant every node, steps in distances {
      0 <= steps <= distance
        and (is_followed(links, window, distances, node, steps + 1)
          or (steps == distance and frontier.has(node)))
    }

    distance += 1
    frontier = advance(links, window, edit distances, frontier, distance)
  }

  distances
}

// Gives `distance` to each new node that's one link from the frontier, and returns those nodes.
fn advance(
  links: [List<Int>],
  window: Window,
  edit distances: Map<Int, Int>,
  frontier: [Int],
  distance: Int,
) -> List<Int> {
  proved require every _, steps in distances { steps <= distance }
  claim has_grown(old distances, distances, result, distance)
  claim every from in frontier { is_followed(links, window, distances, from, distance) }
  claim every to in result { is_next_to(links, frontier, to) }

  var reached = List<Int>()
  for at, from in frontier {
    for link, to in links[from] {
      invariant has_grown(old distances, distances, reached, distance)

      // Every link so far has been followed: those of the earlier nodes, and this one's.
      invariant every done in frontier[..at] {
        is_followed(links, window, distances, done, distance)
      }

      invariant every done in links[from][..link] {
        not window.has(done) or is_within(distances, done, distance)
      }

      if window.has(to) and not distances.has(to) {
        distances[to] = distance
        reached.push(to)
      }
    }
  }

  reached
}

// The widest window for which a flag for each node is quicker than a Map of a few.
const narrow = 1 << 14

// Like `spread`, for starts in the window, but quicker since it leaves out the distances.
pub fn reach(links: [List<Int>], window: Window, starts: [Int], limit: Int) -> List<Int> {
  claim every walk: Walk {
    if walk.is_from(links, window, starts, limit) { result.has(walk.nodes[limit]) }
  }

  if window.high - window.low > narrow {
    distances = spread(links, window, starts, limit)
    prove every walk: Walk {
      if walk.is_from(links, window, starts, limit) { distances.has(walk.nodes[limit]) }
    } by {
      spread_keeps_up(links, window, starts, limit, distances, walk, limit)
    }

    return distances.keys()
  }

  var is_found = List.filled(window.high - window.low + 1, false), found = List<Int>()
  found.reserve(2 * starts.size + 32)
  add_new(window, starts, edit is_found, edit found)

  var done = 0, distance = 0
  while distance < limit and done < found.size {
    invariant are_flagged(window, is_found, found) and are_closed(links, window, found, done)
    invariant every walk: Walk {
      if walk.is_from(links, window, starts, limit) {
        found.has(walk.nodes[0]) and found.has(walk.nodes[distance])
      }
    }

    end = found.size
    for at in done..end {
      invariant are_flagged(window, is_found, found) and are_closed(links, window, found, at)

      add_new(window, links[found[at]], edit is_found, edit found)
    }

    done = end
    distance += 1
  }

  prove every walk: Walk {
    if done == found.size and walk.is_from(links, window, starts, limit) {
      found.has(walk.nodes[limit])
    }
  } by {
    stays_found(links, window, starts, limit, found, walk, limit)
  }

  found
}

inline fn add_new(window: Window, nodes: [Int], edit is_found: [Bool], edit found: List<Int>) {
  proved require are_flagged(window, is_found, found)
  claim are_flagged(window, is_found, found)
  claim found.size >= old found.size and found[..old found.size] == old found
  claim every node in nodes { not window.has(node) or found.has(node) }

  for node in nodes {
    if window.has(node) and not is_found[node - window.low] {
      is_found[node - window.low] = true
      found.push(node)
    }
  }
}

// Where something is at each moment.
pub spec data Walk { nodes: List<Int> }

// It begins at one of `starts`, keeps to the window, and `limit` times stays put or follows a link.
pub spec fn Walk.is_from(
  self,
  links: [List<Int>],
  window: Window,
  starts: [Int],
  limit: Int,
) -> Bool {
  limit >= 0
    and @nodes.size == limit + 1
    and starts.has(@nodes[0])
    and (every node in @nodes { window.low <= node <= window.high })
    and every i in 1..@nodes.size {
      @nodes[i] == @nodes[i - 1]
        or (0 <= @nodes[i - 1] < links.size and links[@nodes[i - 1]].has(@nodes[i]))
    }
}

spec fn are_flagged(window: Window, is_found: [Bool], found: [Int]) -> Bool {
  every offset, flag in is_found { not flag or found.has(window.low + offset) }
}

// The links from the first `done` of the nodes lead to no others in the window.
spec fn are_closed(links: [List<Int>], window: Window, found: [Int], done: Int) -> Bool {
  every at, from in found {
    at >= done
      or (0 <= from < links.size
        and every to in links[from] { not window.has(to) or found.has(to) })
  }
}

proof fn stays_found(
  links: [List<Int>],
  window: Window,
  starts: [Int],
  limit: Int,
  found: [Int],
  walk: Walk,
  i: Int,
) {
  require walk.is_from(links, window, starts, limit) and 0 <= i <= limit
  require are_closed(links, window, found, found.size) and found.has(walk.nodes[0])
  claim found.has(walk.nodes[i])
  decreases i

  if i > 0 {
    stays_found(links, window, starts, limit, found, walk, i - 1)
  }
}

proof fn spread_keeps_up(
  links: [List<Int>],
  window: Window,
  starts: [Int],
  limit: Int,
  distances: Map<Int, Int>,
  walk: Walk,
  i: Int,
) {
  require walk.is_from(links, window, starts, limit) and 0 <= i <= limit
  require is_spread(links, window, distances, limit) and is_within(distances, walk.nodes[0], 0)
  claim is_within(distances, walk.nodes[i], i)
  decreases i

  if i > 0 {
    spread_keeps_up(links, window, starts, limit, distances, walk, i - 1)
  }
}

// Some chain of exactly `steps` links leads from one of `starts` to the node.
pub spec fn is_led_to(links: [List<Int>], starts: [Int], node: Int, steps: Int) -> Bool {
  decreases max(steps, 0)

  if steps <= 0 { return steps == 0 and starts.has(node) }
  any from in 0..links.size {
    links[from].has(node) and is_led_to(links, starts, from, steps - 1)
  }
}

spec fn is_next_to(links: [List<Int>], sources: [Int], to: Int) -> Bool {
  any from in sources { 0 <= from < links.size and links[from].has(to) }
}

pub spec fn is_within(distances: Map<Int, Int>, node: Int, most: Int) -> Bool {
  distances.get(node) is some(steps) and steps <= most
}

pub spec fn is_followed(
  links: [List<Int>],
  window: Window,
  distances: Map<Int, Int>,
  from: Int,
  most: Int,
) -> Bool {
  0 <= from < links.size
    and every to in links[from] { not window.has(to) or is_within(distances, to, most) }
}

// No link within the limit was missed.
pub spec fn is_spread(
  links: [List<Int>],
  window: Window,
  distances: Map<Int, Int>,
  limit: Int,
) -> Bool {
  every node, steps in distances {
    steps >= limit or is_followed(links, window, distances, node, steps + 1)
  }
}

spec fn has_grown(
  before: Map<Int, Int>,
  after: Map<Int, Int>,
  added: [Int],
  distance: Int,
) -> Bool {
  (every node, steps in before { after.get(node) == steps }) and every node, steps in after {
    before.get(node) == steps or (steps == distance and added.has(node))
  }
}
