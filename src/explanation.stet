// Takes the plan and the record to the marks. The program's main claims are here.
part proofs/explanation

import ./consistency {
  Place, Route, Stretch, closes, hides, is_at, is_consistent, is_explicable, may_avoid, may_run,
  may_run_unseen, runs, runs_unseen,
}
import ./evidence { Evidence, start_of }
import ./history { History, can_avoid, can_fit, can_number, can_run, can_run_unseen }
import ./marks { Findings, Mark, Reconstruction, agrees }
import ./plan { Plan }
import ./record { Record }
import ./trace { Trace }
import ./witness { is_move, is_way_to }

pub data Explanation { evidence: Evidence, trace: Trace, findings: Findings }

// The stretches are the record's own, and the trace loses no path through them.
pub spec fn Explanation.covers(self, plan: Plan, received: Record) -> Bool {
  @evidence.describes(plan, received)
    and @trace.stretches == @evidence.stretches
    and every route: Route {
      if is_consistent(plan.flow, @evidence.stretches, route.places) {
        every place in route.places { @trace.allows(place) }
      }
    }
}

// No path explains the report `number`. `after` is the step report before it, if there is one.
pub data Unexplained { number: Int, after: Int? }

// Whether a history bears out a step's mark.
pub spec fn is_right(
  plan: Plan,
  received: Record,
  history: History,
  step: Int,
  mark: Mark,
) -> Bool {
  match mark {
    :observed => history.runs(plan, step) and not history.runs_unseen(plan, received, step)
    :implied => history.runs(plan, step)
    :skipped => not history.runs(plan, step)
    :unknown => true
  }
}

// Whether a mark that leaves something open has histories to show for it.
pub spec fn is_sharp(plan: Plan, received: Record, step: Int, mark: Mark) -> Bool {
  match mark {
    :unknown => can_run(plan, received, step) and can_avoid(plan, received, step)
    :implied => can_run_unseen(plan, received, step)
    :observed | :skipped => true
  }
}

pub fn explain(plan: Plan, received: Record) -> Explanation {
  // Whatever the rover really did, its reports aren't refused, and no mark is wrong.
  claim every history: History {
    if history.fits(plan, received) {
      succeeds and every step, mark in result.findings.marks {
        is_right(plan, received, history, step, mark)
      }
    }
  }

  // Reports that nothing explains are refused.
  claim succeeds == can_fit(plan, received)

  // Every step has a mark, and none is vaguer than it has to be.
  claim if succeeds {
    result.findings.marks.size == plan.flow.step_count()
      and every step, mark in result.findings.marks { is_sharp(plan, received, step, mark) }
  }

  // The ranges that go on to be ranked or requested are the record's own.
  claim if succeeds { result.covers(plan, received) }

  gathered = evidence.gather(plan, received)
  prove every history: History {
    if history.fits(plan, received) { is_explicable(plan.flow, gathered.stretches) }
  } by {
    history_has_route(Question { plan, received, evidence: gathered, step: 0 }, history)
  }

  Reconstruction { trace, findings } = marks.reconstruct(plan.flow, gathered.stretches) catch e {
    fail unexplained(gathered, e.stretch)
  }

  prove every history: History {
    if history.fits(plan, received) {
      every step, mark in findings.marks { is_right(plan, received, history, step, mark) }
    }
  } by {
    prove every step, mark in findings.marks { is_right(plan, received, history, step, mark) } by {
      history_has_route(Question { plan, received, evidence: gathered, step }, history)
    }
  }

  proof paths_have_histories(Question { plan, received, evidence: gathered, step: 0 })
  prove every step, mark in findings.marks { is_sharp(plan, received, step, mark) } by {
    paths_have_histories(Question { plan, received, evidence: gathered, step })
  }

  Explanation { evidence: gathered, trace, findings }
}

fn unexplained(gathered: Evidence, stretch: Int) -> Unexplained {
  before = gathered.stretches[..stretch].find_last_where(each => each.event is not none)
  Unexplained { number: gathered.ends[stretch], after: before.map(at => gathered.ends[at]) }
}

// Two records with the same reports get the same gaps and marks, whatever order those came in.
pub proof fn order_is_ignored(plan: Plan, one: Record, other: Record) {
  require one.first == other.first and one.reports == other.reports
  claim one.gaps() == other.gaps()
  claim can_fit(plan, one) == can_fit(plan, other)
  claim if explain(plan, one) returns a and explain(plan, other) returns b {
    a.findings.marks == b.findings.marks
  }

  prove one.numbers() == other.numbers()

  histories_are_shared(plan, one, other)
  if explain(plan, one) returns a and explain(plan, other) returns b {
    prove every step, mark in a.findings.marks { mark == b.findings.marks[step] } by {
      mark_is_fixed(plan, one, other, step, mark, b.findings.marks[step])
    }
  }
}
