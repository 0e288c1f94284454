// Marks each step by the paths that are consistent with the evidence.
part proofs/marks, proofs/marks_exact

import ./consistency {
  Place, Route, Stretch, closes, hides, is_at, is_consistent, is_explicable, may_avoid, may_run,
  may_run_unseen, runs, runs_unseen,
}
import ./flow { Flow }
import ./trace { Move, Trace, is_closing_move, is_hidden_move }
import ./witness { is_made, is_reachable }

pub type Mark = observed | implied | skipped | unknown

// What the consistent paths do at one step.
pub data Usage {
  may_run: Bool = false,
  may_be_hidden: Bool = false,  // its report may be a missing one
  // the first and last stretch whose received report it may have issued
  reports: (Int, Int)? = none,
  // the furthest step that a path goes to from here, or past them all if it may halt
  reach: Int = 0,
}

pub data Findings {
  marks: List<Mark>,
  usages: List<Usage>,
  is_possible: List<Bool>,  // for each node, whether a consistent path has it
}

pub data Reconstruction { trace: Trace, findings: Findings }

// Whether a path bears out everything that the marks say.
pub spec fn agrees(flow: Flow, stretches: [Stretch], marks: [Mark], path: [Place]) -> Bool {
  every step, mark in marks {
    match mark {
      :observed => runs(flow, path, step) and not runs_unseen(flow, stretches, path, step)
      :implied => runs(flow, path, step)
      :skipped => not runs(flow, path, step)
      :unknown => true
    }
  }
}

// Whether each mark that leaves something open has consistent paths to show for it.
pub spec fn are_sharp(flow: Flow, stretches: [Stretch], marks: [Mark]) -> Bool {
  every step, mark in marks {
    match mark {
      :unknown => may_run(flow, stretches, step) and may_avoid(flow, stretches, step)
      :implied => may_run_unseen(flow, stretches, step)
      :observed | :skipped => true
    }
  }
}

pub fn reconstruct(flow: Flow, stretches: [Stretch]) -> Reconstruction {
  claim if succeeds { result.trace.stretches == stretches }

  // Whatever the rover really did, its reports aren't refused, and no mark is wrong.
  claim every route: Route {
    if is_consistent(flow, stretches, route.places) {
      succeeds and agrees(flow, stretches, result.findings.marks, route.places)
    }
  }

  // Reports that fit no path are refused. Every step has a mark, and none is vaguer than it must
  // be.
  claim if succeeds {
    is_explicable(flow, stretches)
      and result.findings.marks.size == flow.step_count()
      and are_sharp(flow, stretches, result.findings.marks)
  }

  // The trace loses no consistent path.
  claim every route: Route {
    if succeeds and is_consistent(flow, stretches, route.places) {
      every place in route.places { result.trace.allows(place) }
    }
  }

  traced = trace.follow(flow, stretches)
  Reconstruction { findings: find(flow, traced), trace: traced }
}

fn find(flow: Flow, trace: Trace) -> Findings {
  proved require trace.is_true_of(flow)
  claim result.marks.size == flow.step_count() and are_sharp(flow, trace.stretches, result.marks)
  claim every route: Route {
    if is_consistent(flow, trace.stretches, route.places)
        and every place in route.places { trace.allows(place) } {
      agrees(flow, trace.stretches, result.marks, route.places)
    }
  }

  var usages = List.filled(flow.step_count(), Usage {})
  var is_possible = List.filled(flow.nodes.size, false)
  for at, stretch in trace.stretches {
    // Every move that the trace allows before this stretch has been recorded.
    invariant has_stretches(flow, trace, usages, at)

    // Nothing has been recorded that no consistent path does.
    invariant are_borne_out(flow, trace.stretches, usages)

    hidden = trace.hidden_moves(flow, at)
    spec before = usages
    tally_moves(edit usages, edit is_possible, flow, hidden, none)
    proof moves_bear_out(flow, trace.stretches, at, hidden, true, before, usages)

    spec between = usages
    if at == trace.stretches.size - 1 {
      halts = trace.closing_moves(flow, at)
      tally_halts(edit usages, flow, halts)
      proof halts_bear_out(flow, trace.stretches, halts, between, usages)
    } else if stretch.event is not none {
      closing = trace.closing_moves(flow, at)
      tally_moves(edit usages, edit is_possible, flow, closing, at)
      proof moves_bear_out(flow, trace.stretches, at, closing, false, between, usages)
    }
  }

  marks = marks_of(usages)
  prove every route: Route {
    if is_consistent(flow, trace.stretches, route.places)
        and every place in route.places { trace.allows(place) } {
      agrees(flow, trace.stretches, marks, route.places)
    }
  } by {
    marks_hold(flow, trace, usages, marks, route.places)
  }

  Findings { marks, usages, is_possible }
}

// `ending` is the stretch whose received report the moves issue, or none if they're hidden.
fn tally_moves(
  edit usages: [Usage],
  edit is_possible: [Bool],
  flow: Flow,
  moves: [Move],
  ending: Int?,
) {
  claim has_grown(old usages, usages)
  claim every move in moves { has_move(flow, usages, move.from, move.to, ending is none) }
  claim comes_from_moves(flow, moves, ending is none, old usages, usages)

  for move in moves {
    from = flow.nodes[move.from].step
    to = flow.nodes[move.to].step
    is_possible[move.to] = true
    usages[from].reach = max(usages[from].reach, to)
    edit usage = usages[to]
    usage.may_run = true
    if ending is some(at) {
      usage.reports = (if usage.reports is some((first, _)) { first } else { at }, at)
    } else {
      usage.may_be_hidden = true
    }
  }
}

fn tally_halts(edit usages: [Usage], flow: Flow, halts: [Move]) {
  claim has_grown(old usages, usages)
  claim every halt in halts { has_halt(flow, usages, halt.to) }
  claim comes_from_halts(flow, halts, old usages, usages)

  past_all = usages.size
  for halt in halts {
    edit usage = usages[flow.nodes[halt.to].step]
    usage.reach = max(usage.reach, past_all)
  }
}

// Paths only go forward, so one avoids a step just if it leaps over it, or halts before it.
fn marks_of(usages: [Usage]) -> List<Mark> {
  claim result.size == usages.size
  claim every step, mark in result { is_justified(usages, step, mark) }
  claim every step, mark in result { is_called_for(usages, step, mark) }

  var marks = List<Mark>(), reach = 0
  for step, usage in usages {
    invariant every earlier in 0..step { usages[earlier].reach <= reach }
    invariant reach == 0 or any earlier in 0..step { usages[earlier].reach == reach }

    marks.push(mark_of(reach > step, usage.may_run, usage.may_be_hidden))
    reach = max(reach, usage.reach)
  }

  marks
}

table mark_of(may_be_avoided: Bool, may_run: Bool, may_be_hidden: Bool) -> Mark {
  true  | true  | _     => :unknown
  true  | false | _     => :skipped
  false | _     | true  => :implied
  false | _     | false => :observed
}
