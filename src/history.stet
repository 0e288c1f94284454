// What the rover could have done, in terms of the report numbers themselves. The program's main
// claims are stated in these terms, so that they owe nothing to how the record is cut into
// stretches.
import ./plan { Plan }
import ./record { Record }

// The node that the rover had last run at each moment: before the run's first report, and then as
// each number was given out. It stays where it is for a report that isn't a step's.
pub spec data History { nodes: List<Int> }

// The history starts at the start, lasts until every received report, and agrees with each.
pub spec fn History.fits(self, plan: Plan, received: Record) -> Bool {
  @fits_so_far(plan, received)
    and every number, _ in received.reports { number < @next_number(received) }
}

pub spec fn History.fits_so_far(self, plan: Plan, received: Record) -> Bool {
  @nodes.size > 0 and @nodes[0] == 0 and every n in 1..@nodes.size {
    can_number(plan, received, received.first + n - 1, @nodes[n - 1], @nodes[n])
  }
}

pub spec fn History.next_number(self, received: Record) -> Int { received.first + @nodes.size - 1 }

// The node that the rover had last run before the number was given out.
pub spec fn History.before(self, received: Record, number: Int) -> Int {
  @nodes.get(min(number - received.first, @nodes.size - 1)) else 0
}

// A missing number may have gone to any step that could come next, or to none.
pub spec fn can_number(plan: Plan, received: Record, number: Int, from: Int, to: Int) -> Bool {
  match received.reports.get(number) {
    none => to == from or plan.flow.has_edge(from, to)
    some(:note(_)) => to == from
    some(:event(name)) =>
      plan.flow.has_edge(from, to) and plan.events.get(name) == plan.flow.nodes[to].event
  }
}

pub spec fn History.runs(self, plan: Plan, step: Int) -> Bool {
  any node in @nodes { plan.flow.is_node_of(node, step) }
}

// Whether the step runs, and its report is one of the missing ones.
pub spec fn History.runs_unseen(self, plan: Plan, received: Record, step: Int) -> Bool {
  any n in 1..@nodes.size {
    @nodes[n] != @nodes[n - 1]
      and plan.flow.is_node_of(@nodes[n], step)
      and not received.reports.has(received.first + n - 1)
  }
}

pub spec fn can_fit(plan: Plan, received: Record) -> Bool {
  any history: History { history.fits(plan, received) }
}

pub spec fn can_run(plan: Plan, received: Record, step: Int) -> Bool {
  any history: History { history.fits(plan, received) and history.runs(plan, step) }
}

pub spec fn can_avoid(plan: Plan, received: Record, step: Int) -> Bool {
  any history: History {
    history.fits(plan, received) and not history.runs(plan, step)
  }
}

pub spec fn can_run_unseen(plan: Plan, received: Record, step: Int) -> Bool {
  any history: History {
    history.fits(plan, received) and history.runs_unseen(plan, received, step)
  }
}
