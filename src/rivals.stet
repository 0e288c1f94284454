// What the proofs say of two paths, of which one runs a step and the other avoids it.
import ./flow { Flow }
import ./nearby { Walk, Window }
import ./pairs { Pair }

// Where they are as a stretch's missing numbers begin, and then as each is given out.
pub spec data Leg { pairs: List<Pair> }

// A leg for each stretch.
pub spec data Rivals { legs: List<Leg> }

pub spec fn step_of(flow: Flow, node: Int) -> Int {
  if 0 <= node < flow.nodes.size { flow.nodes[node].step } else { -1 }
}

pub spec fn Leg.start(self) -> Pair { @pairs.first() else Pair { one: 0, other: 0 } }
pub spec fn Leg.end(self) -> Pair { @pairs.last() else Pair { one: 0, other: 0 } }

pub spec fn Leg.one(self) -> Walk { Walk { nodes: @pairs.map(pair => pair.one) } }
pub spec fn Leg.other(self) -> Walk { Walk { nodes: @pairs.map(pair => pair.other) } }

pub spec fn is_link(links: [List<Int>], from: Int, to: Int) -> Bool {
  0 <= from < links.size and links[from].has(to)
}

// Both keep to the window, and at each number they stay put or follow one of their own links.
pub spec fn Leg.follows(self, running: [List<Int>], avoiding: [List<Int>], window: Window) -> Bool {
  @pairs.size > 0
    and (every pair in @pairs { is_inside(window, pair) })
    and every i in 1..@pairs.size {
      (@pairs[i].one == @pairs[i - 1].one or is_link(running, @pairs[i - 1].one, @pairs[i].one))
        and (@pairs[i].other == @pairs[i - 1].other
          or is_link(avoiding, @pairs[i - 1].other, @pairs[i].other))
    }
}

pub spec fn is_inside(window: Window, pair: Pair) -> Bool {
  window.low <= pair.one <= window.high and window.low <= pair.other <= window.high
}

// Each number but the first `erased` goes to no step on either path, or to steps that report alike.
pub spec fn Leg.is_alike(self, flow: Flow, erased: Int) -> Bool {
  every i in max(erased, 0) + 1..@pairs.size {
    @pairs[i] == @pairs[i - 1]
      or (@pairs[i].one != @pairs[i - 1].one
        and @pairs[i].other != @pairs[i - 1].other
        and report_alike(flow, @pairs[i].one, @pairs[i].other))
  }
}

pub spec fn report_alike(flow: Flow, one: Int, other: Int) -> Bool {
  0 <= one < flow.nodes.size
    and 0 <= other < flow.nodes.size
    and flow.nodes[one].event == flow.nodes[other].event
}
