// Splits the record wherever all consistent paths are at the same node. What happened on one side
// of such a point says nothing about the other, so each region's doubts can be weighed alone.
import graph { Graph }
import ./flow { Flow, Node }
import ./marks { Mark }
import ./trace { Move, Trace }

// The stretches from `start` up to `end`, and the unknown steps that belong to them, in order.
pub data Region { start: Int, end: Int, doubts: List<Int> }

// A way out of a layer. `to` is a node of the next layer, if there is one.
pub data Exit { from: Int, to: Int?, to_step: Int }

// One stretch's consistent moves, with its nodes numbered afresh so that lists can hold their data.
pub data Layer {
  missing: Int,
  is_endless: Bool,  // it has the numbers after the last report
  nodes: List<Node>,
  next: Graph,
  previous: Graph,
  exits: List<Exit>,
}

// Returns the regions that have doubts.
pub fn split(flow: Flow, trace: Trace, marks: [Mark]) -> List<Region> {
  var regions = List<Region>(), start = 0, first_step = 0
  for at in 0..trace.stretches.size {
    var end_step = marks.size
    if at < trace.stretches.size - 1 {
      moves = trace.closing_moves(flow, at)
      if moves.any(move => move.to != moves[0].to) { continue }
      end_step = flow.nodes[moves[0].to].step
    }

    var doubts = List<Int>()
    for step in first_step..end_step {
      if marks[step] is :unknown { doubts.push(step) }
    }

    if not doubts.is_empty() { regions.push(Region { start, end: at + 1, doubts }) }
    start = at + 1
    first_step = end_step
  }

  regions
}

// Node 0 of the first layer is where every path enters the region.
pub fn Region.layers(self, flow: Flow, trace: Trace) -> List<Layer> {
  var layers = List<Layer>(), later = Map<Int, Int>()
  for at in reverse @start..@end {
    hidden = trace.hidden_moves(flow, at)
    closing = trace.closing_moves(flow, at)
    ids = number_nodes(hidden + closing)
    next = Graph.from_edges(ids.size, hidden.map(move => (ids[move.from], ids[move.to])))
      else panic("every move's nodes were numbered")

    layers.push(Layer {
      missing: trace.stretches[at].missing,
      is_endless: at == trace.stretches.size - 1,
      nodes: ids.keys().map(node => flow.nodes[node]),
      previous: next.reversed(),
      next,
      exits: closing.map(move => Exit {
        from: ids[move.from],
        to: later.get(move.to),
        to_step: flow.nodes[move.to].step,
      }),
    })

    later = ids
  }

  layers.reverse()
  layers
}

// A consistent path moves on from every node that it reaches, so the moves' sources are all of
// them.
fn number_nodes(moves: [Move]) -> Map<Int, Int> {
  var ids = Map<Int, Int>()
  for node in moves.map(move => move.from).sorted() { _ = ids.get_or_insert(node, ids.size) }
  ids
}
