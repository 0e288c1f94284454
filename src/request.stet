// Chooses the gaps to have sent again, so that they're sure to settle the wanted steps.
part proofs/request

import parallel
import ./certainty { Doubt, Survey, settles }
import ./evidence { Evidence }
import ./explanation { Explanation }
import ./flow { Flow }
import ./history { can_avoid, can_run }
import ./marks { Mark }
import ./plan { Plan }
import ./record { Gap, Number, Record }
import ./regions { Region }

// The most reports that a pass can carry.
pub type Room = Int where it >= 0

// The reports below `oldest` are erased, and can't be sent again.
pub data Pass { room: Room?, oldest: Number }

pub type Outcome =
  | already(Mark)
  | sure
  | no_room(List<Gap>)  // what the step needs, beyond the request
  | too_late
  | still_to_come

pub data Verdict { step: Int, outcome: Outcome }

pub data Request { gaps: List<Gap>, verdicts: List<Verdict> }

pub fn size(gaps: [Gap]) -> Int { gaps.sum(gap => gap.high - gap.low + 1) }

pub spec fn fits(gaps: [Gap], room: Room?) -> Bool {
  if room is some(most) { gaps.sum(gap => gap.high - gap.low + 1) <= most } else { true }
}

// Every number in it is missing, and it can't be made longer at either end, except below `oldest`.
pub spec fn is_whole_gap(received: Record, gap: Gap, oldest: Int) -> Bool {
  received.first <= gap.low <= gap.high
    and (every number in gap.low..=gap.high { not received.reports.has(number) })
    and (gap.low == received.first or gap.low == oldest or received.reports.has(gap.low - 1))
    and received.reports.has(gap.high + 1)
}

// The later record has all that was received, and a report for every number in the gaps.
pub spec fn supplies(later: Record, received: Record, gaps: [Gap]) -> Bool {
  later.extends(received) and every gap in gaps {
    every number in gap.low..=gap.high { later.reports.has(number) }
  }
}

// Whatever the gaps turn out to hold, the histories that still fit agree about the step.
pub spec fn are_sure_to_settle(plan: Plan, received: Record, gaps: [Gap], step: Int) -> Bool {
  every later: Record {
    if supplies(later, received, gaps) {
      not (can_run(plan, later, step) and can_avoid(plan, later, step))
    }
  }
}

// So the program no longer marks the step as unknown.
pub proof fn settled_step_is_known(
  plan: Plan,
  received: Record,
  gaps: [Gap],
  step: Int,
  later: Record,
) {
  require are_sure_to_settle(plan, received, gaps, step) and supplies(later, received, gaps)
  claim if explanation.explain(plan, later) returns found {
    found.findings.marks.get(step) is not some(:unknown)
  }
}

pub fn choose(
  plan: Plan,
  received: Record,
  found: Explanation,
  wanted: [Int],
  pass: Pass,
) -> Request {
  proved require found.covers(plan, received)

  // Once the requested reports arrive, no step that was called sure is still in doubt.
  claim every verdict in result.verdicts {
    if verdict.outcome is :sure {
      are_sure_to_settle(plan, received, result.gaps, verdict.step)
    }
  }

  // Nor is one that had no room, if the gaps that it was said to need arrive too. They all can.
  claim every verdict in result.verdicts {
    if verdict.outcome is :no_room(needed) {
      are_sure_to_settle(plan, received, result.gaps + needed, verdict.step)
        and every gap in needed {
          is_whole_gap(received, gap, pass.oldest) and gap.low >= pass.oldest
        }
    }
  }

  // A request has only missing numbers, none that's erased, and never more than the room.
  claim every gap in result.gaps { is_whole_gap(received, gap, pass.oldest) }
  claim every gap in result.gaps { gap.low >= pass.oldest }
  claim fits(result.gaps, pass.room)

  survey = Survey.new(plan.flow, found.trace).erasing(found.evidence, pass.oldest)
  Draft { asked, turns } = take_turns(plan, received, found, survey, wanted, pass)
  gaps = gaps_of(found.evidence, asked, pass.oldest)
  verdicts = turns.map(turn => turn.verdict(found.evidence, asked, pass.oldest))
  prove every i, verdict in verdicts {
    promised_gaps_settle(plan, received, gaps, pass.oldest, verdict)
  } by {
    listed_need_settles(
      plan,
      received,
      found.evidence,
      survey,
      asked,
      pass.oldest,
      gaps,
      turns[i],
      verdict,
    )
  }

  Request {
    gaps,
    verdicts: tell_too_late(plan.flow, found.evidence, survey, pass.oldest, verdicts),
  }
}

type Need =
  | unweighed
  | already(Mark)
  | unmet                        // even all the gaps that aren't erased aren't enough
  | stretches(Set<Int>, Region)  // enough with those that are asked for, and perhaps among them

// Whether the step may need something else, now that `asked` has gained the stretches in `added`.
// Gaps that it was keeping anyway make no difference, and nor do those outside its region.
fn Need.is_outdated(self, asked: Set<Int>, added: Set<Int>) -> Bool {
  :stretches(needed, region) = self else return false
  added.any(at => region.has(at) and not needed.has(at)) and not asked.has_all(needed)
}

data Turn { step: Int, need: Need }

fn Turn.verdict(self, evidence: Evidence, asked: Set<Int>, oldest: Int) -> Verdict {
  claim verdict_lists_need(self, evidence, asked, oldest, result)

  outcome: Outcome = match @need {
    :unweighed => panic("the last round weighed every step")
    :already(mark) => :already(mark)
    :unmet => :still_to_come
    :stretches(needed, _) if asked.has_all(needed) => :sure
    :stretches(needed, _) => :no_room(gaps_of(evidence, needed.difference(asked), oldest))
  }

  Verdict { step: @step, outcome }
}

// How many steps may be weighed ahead of their turns, to keep all the cores busy.
const most_ahead = 31

// The stretches that are asked for, and what each wanted step needs.
data Draft { asked: Set<Int>, turns: List<Turn> }

// Goes round the wanted steps until a round adds nothing. A step is weighed again only if it may
// need something else.
fn take_turns(
  plan: Plan,
  received: Record,
  found: Explanation,
  survey: Survey,
  wanted: [Int],
  pass: Pass,
) -> Draft {
  proved require found.covers(plan, received) and survey.covers(plan.flow, found.trace)

  claim are_gaps(found.evidence, result.asked, pass.oldest)
  claim fits(gaps_of(found.evidence, result.asked, pass.oldest), pass.room)
  claim every turn in result.turns {
    need_is_enough(plan, received, found.evidence, survey, result.asked, pass.oldest, turn)
  }

  var asked = Set<Int>()
  var turns = wanted.map(step => Turn {
    step,
    need: match found.findings.marks[step] {
      :unknown => :unweighed
      mark => :already(mark)
    },
  })

  var misses = 0  // how many steps have had no room since the request last grew
  loop {
    invariant are_gaps(found.evidence, asked, pass.oldest)
    invariant fits(gaps_of(found.evidence, asked, pass.oldest), pass.room)
    invariant every turn in turns {
      need_is_enough(plan, received, found.evidence, survey, asked, pass.oldest, turn)
    }

    before = asked.size
    for at in 0..turns.size {
      invariant are_gaps(found.evidence, asked, pass.oldest)
      invariant fits(gaps_of(found.evidence, asked, pass.oldest), pass.room)
      invariant every turn in turns {
        need_is_enough(plan, received, found.evidence, survey, asked, pass.oldest, turn)
      }

      if turns[at].need is :unweighed {
        // Once steps stop fitting, the next few are unlikely to change the request either.
        end = min(at + 1 + min(misses, most_ahead), turns.size)
        weigh_all(plan, received, found, survey, pass.oldest, asked, edit turns[at..end])
      }

      :stretches(needed, _) = turns[at].need else continue
      added = needed.difference(asked)
      if added.is_empty() { continue }
      more = asked.union(added)
      if pass.room is some(most) and size(gaps_of(found.evidence, more, pass.oldest)) > most {
        misses += 1
        continue
      }

      proof needs_stay_enough(
        plan, received, found.evidence, survey, asked, more, pass.oldest, turns,
      )
      asked = more
      misses = 0
      for edit turn in turns {
        if turn.need.is_outdated(asked, added) { turn.need = :unweighed }
      }
    }

    if asked.size == before { return Draft { asked, turns } }
  }
}

// A step that no request can settle is too late, if all the gaps would have been sure to settle it.
fn tell_too_late(
  flow: Flow,
  evidence: Evidence,
  take survey: Survey,
  oldest: Int,
  verdicts: [Verdict],
) -> List<Verdict> {
  proved require survey.is_cut_as(evidence)
  claim every verdict in result { verdict.outcome is :too_late or verdicts.has(verdict) }

  gaps = stretches_with_gaps(evidence, 0)
  is_any_erased = gaps.any(at => evidence.gap(at).low < oldest)
  whole = survey.erasing(evidence, 0)
  verdicts.map(verdict => {
    is_too_late = is_any_erased
      and verdict.outcome is :still_to_come
      and whole.is_sure(flow, Doubt.new(flow, verdict.step), Set.of(gaps))
    if is_too_late { Verdict { ..verdict, outcome: :too_late } } else { verdict }
  })
}

fn weigh_all(
  plan: Plan,
  received: Record,
  found: Explanation,
  survey: Survey,
  oldest: Int,
  asked: Set<Int>,
  edit turns: [Turn],
) {
  proved require found.covers(plan, received) and survey.covers(plan.flow, found.trace)
  claim every at, turn in turns {
    identical(turn, (old turns)[at])
      or need_is_enough(plan, received, found.evidence, survey, asked, oldest, turn)
  }

  weighed = parallel.map(turns, turn => {
    if turn.need is not :unweighed { return turn }
    Turn { ..turn, need: weigh(plan, received, found, survey, turn.step, oldest, asked) }
  })

  for at, turn in weighed { turns[at] = turn }
}

// Begins with all the gaps that aren't erased, and leaves out each that isn't asked for and that
// the step can do without: the longest first, and of equals the later.
fn weigh(
  plan: Plan,
  received: Record,
  found: Explanation,
  survey: Survey,
  step: Int,
  oldest: Int,
  asked: Set<Int>,
) -> Need {
  proved require found.covers(plan, received) and survey.covers(plan.flow, found.trace)
  claim need_is_enough(plan, received, found.evidence, survey, asked, oldest, Turn {
    step,
    need: result,
  })

  flow = plan.flow
  doubt = Doubt.new(flow, step)
  gaps = stretches_with_gaps(found.evidence, oldest)
  region = regions.of_step(regions.split(flow, found.trace), step)
  spare = gaps
    .filter(at => region.has(at) and not asked.has(at))
    .sorted_by(at => (-size([found.evidence.gap_from(at, oldest)]), -at))

  enough = survey.whittle(flow, doubt, region, asked, spare) else return :unmet
  proof certainty.sure_gaps_settle(plan, received, found, survey, doubt, enough, step)
  :stretches(enough.difference(asked), region)
}

// Those that have a missing number from `oldest` on.
fn stretches_with_gaps(evidence: Evidence, oldest: Int) -> List<Int> {
  claim every at: Int { result.has(at) == has_gap(evidence, at, oldest) }

  var stretches = List<Int>()
  for at in 0..evidence.ends.size {
    if evidence.stretches[at].missing > 0 and evidence.ends[at] > oldest { stretches.push(at) }
  }

  stretches
}

// The stretches' missing numbers from `oldest` on, in rising order.
fn gaps_of(evidence: Evidence, stretches: Set<Int>, oldest: Int) -> List<Gap> {
  claim are_listed(evidence, stretches, oldest, result)
  claim every gap in result {
    any at in stretches { is_gap_of(evidence, at, oldest, gap) }
  }

  stretches.keys().sorted().map(at => evidence.gap_from(at, oldest))
}
