// Lists consistent paths, as far as the step that issued the last step report that arrived.
import ./flow { Flow }
import ./trace { Trace }

// Each path is a list of nodes that begins with node 0.
pub data Listing { paths: List<List<Int>>, has_more: Bool }

// A node that a path has reached after `length` others. The path's reports may have been numbered
// in several ways, so `places` has each stretch that it could be in, and how little of it is used.
data Visit { node: Int, length: Int, places: Map<Int, Int> }

// Every visit leads to a consistent path, so the work depends on `limit` and not on their number.
pub fn list(flow: Flow, trace: Trace, limit: Size) -> Listing {
  var paths = List<List<Int>>(), path = List<Int>()
  last = trace.stretches.find_last_where(stretch => stretch.event is not none)
    else return Listing { paths, has_more: false }

  var start = Visit { node: 0, length: 0, places: Map() }
  start.enter(trace, 0)
  var pending: List<Visit> = [start]
  while pending.pop() is some(visit) {
    path.truncate(visit.length)
    path.push(visit.node)
    if visit.places.has(last + 1) {
      if paths.size == limit { return Listing { paths, has_more: true } }
      paths.push(copy path)
    }

    for node in reverse flow.next[visit.node] {
      onward = visit.move_to(flow, trace, node, last)
      if not onward.places.is_empty() { pending.push(onward) }
    }
  }

  Listing { paths, has_more: false }
}

fn Visit.move_to(self, flow: Flow, trace: Trace, node: Int, last: Int) -> Visit {
  var onward = Visit { node, length: @length + 1, places: Map() }
  for at, used in @places {
    if at > last { continue }
    if trace.can_finish(at, node, used + 1) {
      _ = onward.places.get_or_insert(at, used + 1)
      if trace.stretches[at].event is none { onward.enter(trace, at + 1) }
    }

    if trace.stretches[at].event == flow.nodes[node].event { onward.enter(trace, at + 1) }
  }

  onward
}

// Adds the start of a stretch, and of those that follow it with only notes in between.
fn Visit.enter(edit self, trace: Trace, first: Int) {
  for at in first..trace.stretches.size {
    if @places.get(at) == 0 or not trace.can_finish(at, @node, 0) { break }
    @places[at] = 0
    if trace.stretches[at].event is not none { break }
  }
}
