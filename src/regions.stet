// Splits the record wherever all consistent paths are at the same node. What happened on one side
// of such a point says nothing about the other, so each region's doubts can be weighed alone. Both
// the ranking and the requests do that.
import graph { Graph }
import ./flow { Flow, Node }
import ./marks { Mark }
import ./trace { Move, Trace }

// The stretches from `start` up to `end`, and the steps from `start_step` up to `end_step`. All
// paths are at one node of `start_step` as the region begins. The last region has the stretch after
// the last report, so its paths may halt without meeting again.
pub data Region { start: Int, end: Int, start_step: Int, end_step: Int }

// A way out of a layer. `to` is a node of the next layer, if there is one.
pub data Exit { from: Int, to: Int?, to_step: Int }

// One stretch's consistent moves, with its nodes numbered afresh so that lists can hold their data.
pub data Layer {
  missing: Int,
  is_endless: Bool,  // it has the numbers after the last report
  nodes: List<Node>,
  next: Graph,
  previous: Graph,
  exits: List<Exit>,
}

// Every stretch and every step is in just one region, and the regions are in order.
pub fn split(flow: Flow, trace: Trace) -> List<Region> {
  var regions = List<Region>(), start = 0, start_step = 0
  for end in 1..trace.stretches.size {
    meeting = trace.only_entry(end) else continue
    end_step = flow.nodes[meeting].step
    regions.push(Region { start, end, start_step, end_step })
    start = end
    start_step = end_step
  }

  regions.push(Region { start, end: trace.stretches.size, start_step, end_step: flow.step_count() })
  regions
}

// Finds the step among all the regions that `split` returned.
pub fn of_step(regions: [Region], step: Int) -> Region {
  regions[regions.partition_point(region => region.end_step <= step)]
}

pub fn Region.has(self, stretch: Int) -> Bool { @start <= stretch < @end }

// The region's unknown steps, in order.
pub fn Region.doubts(self, marks: [Mark]) -> List<Int> {
  var doubts = List<Int>()
  for step in @start_step..@end_step {
    if marks[step] is :unknown { doubts.push(step) }
  }

  doubts
}

// Node 0 of the first layer is where every path enters the region.
pub fn Region.layers(self, flow: Flow, trace: Trace) -> List<Layer> {
  var layers = List<Layer>(), later = Map<Int, Int>()
  for at in reverse @start..@end {
    hidden = trace.hidden_moves(flow, at)
    closing = trace.closing_moves(flow, at)
    ids = number_nodes(hidden + closing)
    next = Graph.from_edges(ids.size, hidden.map(move => (ids[move.from], ids[move.to])))
      else panic("every move's nodes were numbered")

    layers.push(Layer {
      missing: trace.stretches[at].missing,
      is_endless: at == trace.stretches.size - 1,
      nodes: ids.keys().map(node => flow.nodes[node]),
      previous: next.reversed(),
      next,
      exits: closing.map(move => Exit {
        from: ids[move.from],
        to: later.get(move.to),
        to_step: flow.nodes[move.to].step,
      }),
    })

    later = ids
  }

  layers.reverse()
  layers
}

// A consistent path moves on from every node that it reaches, so the moves' sources are all of
// them.
fn number_nodes(moves: [Move]) -> Map<Int, Int> {
  var ids = Map<Int, Int>()
  for node in moves.map(move => move.from).sorted() { _ = ids.get_or_insert(node, ids.size) }
  ids
}
