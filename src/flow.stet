// Every way that the sequences can run, as a graph whose nodes each issue one report.

// A step has one node, except that a branch has one for each outcome. Node 0 is step 0, which is
// the moment before the run. Every edge leads to a later step, so no step runs twice.
pub data Node { step: Int, event: Int }

pub type Flow {
  pub readonly nodes: List<Node>,
  pub readonly next: List<List<Int>>,
  pub readonly previous: List<List<Int>>,
}

pub fn Flow.new(take nodes: List<Node>, take next: List<List<Int>>) -> Flow {
  var previous = List.filled(nodes.size, List<Int>())
  for from, targets in next {
    for to in targets { previous[to].push(from) }
  }

  Flow { nodes, next, previous }
}

pub fn Flow.step_count(self) -> Int { @nodes[@nodes.size - 1].step + 1 }
