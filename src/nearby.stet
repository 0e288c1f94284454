// A breadth-first search that's proved to miss nothing within its limit, and to invent nothing.

// The nodes that a search may move to.
pub data Window { low: Int, high: Int }

pub fn Window.has(self, node: Int) -> Bool { @low <= node <= @high }

// Returns the distance of each node that's at most `limit` links from one of `starts`.
pub fn spread(links: [List<Int>], window: Window, starts: [Int], limit: Int) -> Map<Int, Int> {
  claim every node in starts { result.get(node) == 0 }
  claim is_spread(links, window, result, limit)
  claim every node, steps in result {
    steps <= max(limit, 0) and is_led_to(links, starts, node, steps)
  }

  var distances = Map<Int, Int>(), frontier = List<Int>(), distance = 0
  for node in starts {
    invariant every known, steps in distances { steps == 0 and frontier.has(known) }

    if not distances.has(node) {
      distances[node] = 0
      frontier.push(node)
    }
  }

  while distance < limit and not frontier.is_empty() {
    invariant every node in frontier { is_led_to(links, starts, node, distance) }
    invariant every node in starts { distances.get(node) == 0 }
    invariant every node, steps in distances {
      0 <= steps <= distance
        and (is_followed(links, window, distances, node, steps + 1)
          or (steps == distance and frontier.has(node)))
    }

    distance += 1
    frontier = advance(links, window, edit distances, frontier, distance)
  }

  distances
}

// Gives `distance` to each new node that's one link from the frontier, and returns those nodes.
fn advance(
  links: [List<Int>],
  window: Window,
  edit distances: Map<Int, Int>,
  frontier: [Int],
  distance: Int,
) -> List<Int> {
  proved require every _, steps in distances { steps <= distance }
  claim has_grown(old distances, distances, result, distance)
  claim every from in frontier { is_followed(links, window, distances, from, distance) }
  claim every to in result { is_next_to(links, frontier, to) }

  var reached = List<Int>()
  for at, from in frontier {
    for link, to in links[from] {
      invariant has_grown(old distances, distances, reached, distance)

      // Every link so far has been followed: those of the earlier nodes, and this one's.
      invariant every done in frontier[..at] {
        is_followed(links, window, distances, done, distance)
      }

      invariant every done in links[from][..link] {
        not window.has(done) or is_within(distances, done, distance)
      }

      if window.has(to) and not distances.has(to) {
        distances[to] = distance
        reached.push(to)
      }
    }
  }

  reached
}

// The widest window for which a flag for each node is quicker than a Map of a few.
const narrow = 1 << 14

// Returns the nodes that are at most `limit` links from one of `starts`, which are in the window.
pub fn reach(links: [List<Int>], window: Window, starts: [Int], limit: Int) -> List<Int> {
  if window.high - window.low > narrow { return spread(links, window, starts, limit).keys() }
  var is_found = List.filled(window.high - window.low + 1, false), found = List<Int>()
  found.reserve(2 * starts.size + 32)
  for node in starts {
    if window.has(node) and not replace(edit is_found[node - window.low], true) { found.push(node) }
  }

  var done = 0, distance = 0
  while distance < limit and done < found.size {
    end = found.size
    for i in done..end {
      for to in links[found[i]] {
        if window.has(to) and not replace(edit is_found[to - window.low], true) { found.push(to) }
      }
    }

    done = end
    distance += 1
  }

  found
}

// Some chain of exactly `steps` links leads from one of `starts` to the node.
pub spec fn is_led_to(links: [List<Int>], starts: [Int], node: Int, steps: Int) -> Bool {
  decreases max(steps, 0)

  if steps <= 0 { return steps == 0 and starts.has(node) }
  any from in 0..links.size {
    links[from].has(node) and is_led_to(links, starts, from, steps - 1)
  }
}

spec fn is_next_to(links: [List<Int>], sources: [Int], to: Int) -> Bool {
  any from in sources { 0 <= from < links.size and links[from].has(to) }
}

pub spec fn is_within(distances: Map<Int, Int>, node: Int, most: Int) -> Bool {
  distances.get(node) is some(steps) and steps <= most
}

pub spec fn is_followed(
  links: [List<Int>],
  window: Window,
  distances: Map<Int, Int>,
  from: Int,
  most: Int,
) -> Bool {
  0 <= from < links.size
    and every to in links[from] { not window.has(to) or is_within(distances, to, most) }
}

// No link within the limit was missed.
pub spec fn is_spread(
  links: [List<Int>],
  window: Window,
  distances: Map<Int, Int>,
  limit: Int,
) -> Bool {
  every node, steps in distances {
    steps >= limit or is_followed(links, window, distances, node, steps + 1)
  }
}

spec fn has_grown(
  before: Map<Int, Int>,
  after: Map<Int, Int>,
  added: [Int],
  distance: Int,
) -> Bool {
  (every node, steps in before { after.get(node) == steps }) and every node, steps in after {
    before.get(node) == steps or (steps == distance and added.has(node))
  }
}
