// Marks each step by the paths that are consistent with the evidence.
import ./flow { Flow }
import ./trace { Move, Trace }

pub type Mark = observed | implied | skipped | unknown

// What the consistent paths do at one step.
pub data Usage {
  may_run: Bool = false,
  may_be_hidden: Bool = false,  // its report may be a missing one
  // the first and last stretch whose received report it may have issued
  reports: (Int, Int)? = none,
  // the furthest step that a path goes to from here, or past them all if it may halt
  reach: Int = 0,
}

pub data Findings {
  marks: List<Mark>,
  usages: List<Usage>,
  is_possible: List<Bool>,  // for each node, whether a consistent path has it
}

pub fn find(flow: Flow, trace: Trace) -> Findings {
  var usages = List.filled(flow.step_count(), Usage {})
  var is_possible = List.filled(flow.nodes.size, false)
  for at, stretch in trace.stretches {
    for move in trace.hidden_moves(flow, at) {
      note_move(edit usages, flow, move)
      usages[flow.nodes[move.to].step].may_be_hidden = true
      is_possible[move.to] = true
    }

    for move in trace.closing_moves(flow, at) {
      edit usage = usages[flow.nodes[move.to].step]
      if at == trace.stretches.size - 1 {
        usage.reach = flow.step_count()
      } else if stretch.event is not none {
        usage.reports = (if usage.reports is some((first, _)) { first } else { at }, at)
        note_move(edit usages, flow, move)
        is_possible[move.to] = true
      }
    }
  }

  Findings { marks: marks_of(usages), usages, is_possible }
}

fn note_move(edit usages: [Usage], flow: Flow, move: Move) {
  from = flow.nodes[move.from].step
  to = flow.nodes[move.to].step
  usages[to].may_run = true
  usages[from].reach = max(usages[from].reach, to)
}

// Paths only go forward, so one avoids a step just if it leaps over it, or halts before it.
fn marks_of(usages: [Usage]) -> List<Mark> {
  var marks = List<Mark>(), reach = 0
  for step, usage in usages {
    marks.push(mark_of(reach > step, usage.may_run, usage.may_be_hidden))
    reach = max(reach, usage.reach)
  }

  marks
}

table mark_of(may_be_avoided: Bool, may_run: Bool, may_be_hidden: Bool) -> Mark {
  true  | true  | _     => :unknown
  true  | false | _     => :skipped
  false | _     | true  => :implied
  false | _     | false => :observed
}
