// Finds the moves that consistent paths make, without listing the paths, of which there may be very
// many. A path is consistent if its steps can issue the step reports that arrived, in order, with
// its other steps fitting into the missing numbers between them.
import ./flow { Flow }

// A run of missing numbers, each of which may hide a step, and the received report that ends it.
// The event is none if that report is a note. The last stretch has no report, and a path may halt
// anywhere in it.
pub data Stretch { room: Int, event: Int? }

// What a stretch allows. `since` has the fewest of its numbers that a path needs to get to a node,
// and `until` the fewest more that it needs from there, if it's to explain all that follows.
data Stage { since: Map<Int, Int>, until: Map<Int, Int> }

pub type Trace { pub readonly stretches: List<Stretch>, stages: List<Stage> }

pub data Move { from: Int, to: Int }

// No path explains the report that ends this stretch, together with those before it.
pub data Contradiction { stretch: Int }

pub fn follow(flow: Flow, take stretches: List<Stretch>) -> Trace {
  var stages = look_forward(flow, stretches)
  last = stages.size - 1
  for at in reverse 0..stages.size {
    var exits = List<Int>()
    for node, _ in stages[at].since {
      if at == last or can_close(flow, node, stretches[at], stages[at + 1].until) {
        exits.push(node)
      }
    }

    stages[at].until = spread(flow.previous, exits, stretches[at].room)
  }

  Trace { stretches, stages }
}

fn look_forward(flow: Flow, stretches: [Stretch]) -> List<Stage> {
  var stages = List<Stage>(), entries: List<Int> = [0]
  for at, stretch in stretches {
    since = spread(flow.next, entries, stretch.room)
    entries = []
    for node, _ in since { entries.append(after_report(flow, node, stretch)) }
    if entries.is_empty() { fail Contradiction { stretch: at } }
    stages.push(Stage { since, until: Map() })
  }

  stages
}

// Where a path that's at `node` can be once the report that ends the stretch has been issued.
pub fn after_report(flow: Flow, node: Int, stretch: Stretch) -> List<Int> {
  event = stretch.event else return [node]
  flow.next[node].filter(to => flow.nodes[to].event == event)
}

fn can_close(flow: Flow, node: Int, stretch: Stretch, later: Map<Int, Int>) -> Bool {
  after_report(flow, node, stretch).any(to => later.has(to))
}

// Returns the distance of each node that's at most `limit` links from one of `starts`.
fn spread(links: [List<Int>], starts: [Int], limit: Int) -> Map<Int, Int> {
  var distances = Map<Int, Int>(), frontier = List<Int>(), distance = 0
  for node in starts {
    if not distances.has(node) {
      distances[node] = 0
      frontier.push(node)
    }
  }

  while distance < limit and not frontier.is_empty() {
    distance += 1
    var reached = List<Int>()
    for from in frontier {
      for to in links[from] {
        if not distances.has(to) {
          distances[to] = distance
          reached.push(to)
        }
      }
    }

    frontier = reached
  }

  distances
}

// Whether a path that's at `node`, and has used `used` of the stretch's numbers, can explain all
// that follows.
pub fn Trace.can_finish(self, at: Int, node: Int, used: Int) -> Bool {
  @stages[at].until.get(node) is some(needed) and used + needed <= @stretches[at].room
}

// The moves that consistent paths make under the stretch's missing numbers.
pub fn Trace.hidden_moves(self, flow: Flow, at: Int) -> List<Move> {
  var moves = List<Move>()
  for from, used in @stages[at].since {
    for to in flow.next[from] {
      if @can_finish(at, to, used + 1) { moves.push(Move { from, to }) }
    }
  }

  moves
}

// The moves by which consistent paths leave the stretch. At a note or the end, they stay put.
pub fn Trace.closing_moves(self, flow: Flow, at: Int) -> List<Move> {
  var moves = List<Move>()
  for from, _ in @stages[at].since {
    for to in after_report(flow, from, @stretches[at]) {
      if at == @stages.size - 1 or @can_finish(at + 1, to, 0) { moves.push(Move { from, to }) }
    }
  }

  moves
}
