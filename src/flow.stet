// Every way that the sequences can run, as a graph whose nodes each issue one report.

// A step has one node, except that a branch has one for each outcome. Node 0 is step 0, which is
// the moment before the run. Every edge leads to a later step, so no step runs twice.
pub data Node { step: Int, event: Int }

pub type Flow {
  pub readonly nodes: List<Node>,
  pub readonly next: List<List<Int>>,
  pub readonly previous: List<List<Int>>,
}
  claim @nodes.size > 0 and @next.size == @nodes.size and @previous.size == @nodes.size
  claim @nodes[0].step == 0
  claim every node in @nodes { 0 <= node.step <= @nodes[@nodes.size - 1].step }
  claim every from, targets in @next {
    every to in targets { from < to < @previous.size and @previous[to].has(from) }
  }
  claim every from, targets in @next {
    every to in targets {
      0 <= to < @nodes.size and @nodes[from].step < @nodes[to].step
    }
  }
  claim every to, sources in @previous {
    every from in sources { 0 <= from < @next.size and @next[from].has(to) }
  }

pub fn Flow.new(take nodes: List<Node>, take next: List<List<Int>>) -> Flow {
  require nodes.size > 0 and next.size == nodes.size and nodes[0].step == 0
  require nodes.all(node => 0 <= node.step <= nodes[nodes.size - 1].step)

  var previous = List.filled(nodes.size, List<Int>())
  for from, targets in next {
    for to in targets {
      if to <= from or nodes[to].step <= nodes[from].step {
        panic("every edge leads to a later step")
      }

      previous[to].push(from)
    }
  }

  Flow { nodes, next, previous }
}

pub fn Flow.step_count(self) -> Int { @nodes[@nodes.size - 1].step + 1 }

pub spec fn Flow.has_edge(self, from: Int, to: Int) -> Bool {
  0 <= from < @next.size and 0 <= to < @nodes.size and @next[from].has(to)
}

pub spec fn Flow.is_node_of(self, node: Int, step: Int) -> Bool {
  0 <= node < @nodes.size and @nodes[node].step == step
}
