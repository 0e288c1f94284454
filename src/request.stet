// Chooses the gaps to have sent again, so that they're sure to settle the wanted steps.
part proofs/request

import parallel
import ./certainty { Doubt, Survey }
import ./evidence { Evidence }
import ./explanation { Explanation }
import ./history { can_avoid, can_run }
import ./marks { Mark }
import ./plan { Plan }
import ./record { Gap, Number, Record }
import ./regions { Region }

// The most reports that a pass can carry.
pub type Room = Int where it >= 0

// The reports below `oldest` are erased, and can't be sent again.
pub data Pass { room: Room?, oldest: Number }

pub type Outcome =
  | already(Mark)
  | sure
  | no_room(List<Gap>)  // what the step needs, beyond the request
  | too_late
  | still_to_come

pub data Verdict { step: Int, outcome: Outcome }

pub data Request { gaps: List<Gap>, verdicts: List<Verdict> }

pub fn size(gaps: [Gap]) -> Int { gaps.sum(gap => gap.high - gap.low + 1) }

pub spec fn fits(gaps: [Gap], room: Room?) -> Bool {
  if room is some(most) { gaps.sum(gap => gap.high - gap.low + 1) <= most } else { true }
}

// Every number in it is missing, and it can't be made longer at either end, except below `oldest`.
pub spec fn is_whole_gap(received: Record, gap: Gap, oldest: Int) -> Bool {
  received.first <= gap.low <= gap.high
    and (every number in gap.low..=gap.high { not received.reports.has(number) })
    and (gap.low == received.first or gap.low == oldest or received.reports.has(gap.low - 1))
    and received.reports.has(gap.high + 1)
}

// The later record has all that was received, and a report for every number in the gaps.
pub spec fn supplies(later: Record, received: Record, gaps: [Gap]) -> Bool {
  later.extends(received) and every gap in gaps {
    every number in gap.low..=gap.high { later.reports.has(number) }
  }
}

// Whatever the gaps turn out to hold, the histories that still fit agree about the step.
pub spec fn are_sure_to_settle(plan: Plan, received: Record, gaps: [Gap], step: Int) -> Bool {
  every later: Record {
    if supplies(later, received, gaps) {
      not (can_run(plan, later, step) and can_avoid(plan, later, step))
    }
  }
}

// So the program no longer marks the step as unknown.
pub proof fn settled_step_is_known(
  plan: Plan,
  received: Record,
  gaps: [Gap],
  step: Int,
  later: Record,
) {
  require are_sure_to_settle(plan, received, gaps, step) and supplies(later, received, gaps)
  claim if explanation.explain(plan, later) returns found {
    found.findings.marks.get(step) is not some(:unknown)
  }
}

pub fn choose(
  plan: Plan,
  received: Record,
  found: Explanation,
  wanted: [Int],
  pass: Pass,
) -> Request {
  proved require found.covers(plan, received)

  // Once the requested reports arrive, no step that was called sure is still in doubt.
  claim every verdict in result.verdicts {
    if verdict.outcome is :sure {
      are_sure_to_settle(plan, received, result.gaps, verdict.step)
    }
  }

  // Nor is one that had no room, if the gaps that it was said to need arrive too. They all can.
  claim every verdict in result.verdicts {
    if verdict.outcome is :no_room(needed) {
      are_sure_to_settle(plan, received, result.gaps + needed, verdict.step)
        and every gap in needed {
          is_whole_gap(received, gap, pass.oldest) and gap.low >= pass.oldest
        }
    }
  }

  // A request has only missing numbers, none that's erased, and never more than the room.
  claim every gap in result.gaps { is_whole_gap(received, gap, pass.oldest) }
  claim every gap in result.gaps { gap.low >= pass.oldest }
  claim fits(result.gaps, pass.room)

  situation = Situation.new(plan, received, found, pass.oldest)
  Draft { asked, turns } = take_turns(situation, wanted, pass.room)
  gaps = gaps_of(found.evidence, asked, pass.oldest)
  verdicts = turns.map(turn => turn.verdict(found.evidence, asked, pass.oldest))
  prove every i, verdict in verdicts {
    promised_gaps_settle(plan, received, gaps, pass.oldest, verdict)
  } by {
    listed_need_settles(situation, asked, gaps, turns[i], verdict)
  }

  Request { gaps, verdicts }
}

// All that a step is weighed against, which stays the same as the request grows.
type Situation {
  plan: read Plan,
  received: read Record,
  found: read Explanation,
  oldest: Int,
  regions: List<Region>,
  survey: Survey,
  unerased: Survey,  // as if every missing report could still be sent
}
  claim @found.covers(@plan, @received) and @survey.covers(@plan.flow, @found.trace)
  claim every at, end in @found.evidence.ends {
    @found.evidence.low(at) + @survey.erased(at) >= min(@oldest, end)
  }

fn Situation.new(plan: Plan, received: Record, found: Explanation, oldest: Int) -> Situation {
  proved require found.covers(plan, received)

  unerased = Survey.new(plan.flow, found.trace)
  Situation {
    plan,
    received,
    found,
    oldest,
    regions: regions.split(plan.flow, found.trace),
    survey: unerased.erasing(found.evidence, oldest),
    unerased,
  }
}

type Need =
  | unweighed
  | already(Mark)
  | too_late
  | still_to_come
  | stretches(Set<Int>, Region)  // enough with those that are asked for, and perhaps among them

// Whether the step may need something else, now that `asked` has gained the stretches in `added`.
// Gaps that it was keeping anyway make no difference, and nor do those outside its region.
fn Need.is_outdated(self, asked: Set<Int>, added: Set<Int>) -> Bool {
  :stretches(needed, region) = self else return false
  added.any(at => region.has(at) and not needed.has(at)) and not asked.has_all(needed)
}

data Turn { step: Int, need: Need }

fn Turn.verdict(self, evidence: Evidence, asked: Set<Int>, oldest: Int) -> Verdict {
  claim verdict_lists_need(self, evidence, asked, oldest, result)

  outcome: Outcome = match @need {
    :unweighed => panic("the last round weighed every step")
    :already(mark) => :already(mark)
    :too_late => :too_late
    :still_to_come => :still_to_come
    :stretches(needed, _) if asked.has_all(needed) => :sure
    :stretches(needed, _) => :no_room(gaps_of(evidence, needed.difference(asked), oldest))
  }

  Verdict { step: @step, outcome }
}

// How many steps may be weighed ahead of their turns, to keep all the cores busy.
const most_ahead = 31

// The stretches that are asked for, and what each wanted step needs.
data Draft { asked: Set<Int>, turns: List<Turn> }

// Goes round the wanted steps until a round adds nothing. A step is weighed again only if it may
// need something else.
fn take_turns(situation: Situation, wanted: [Int], room: Room?) -> Draft {
  claim can_be_sent(situation, result.asked, room)
  claim every turn in result.turns { need_is_enough(situation, result.asked, turn) }

  evidence = situation.found.evidence
  var asked = Set<Int>()
  var turns = wanted.map(step => Turn {
    step,
    need: match situation.found.findings.marks[step] {
      :unknown => :unweighed
      mark => :already(mark)
    },
  })

  var misses = 0  // how many steps have had no room since the request last grew
  loop {
    invariant can_be_sent(situation, asked, room)
    invariant every turn in turns { need_is_enough(situation, asked, turn) }

    before = asked.size
    for at in 0..turns.size {
      invariant can_be_sent(situation, asked, room)
      invariant every turn in turns { need_is_enough(situation, asked, turn) }

      if turns[at].need is :unweighed {
        // Once steps stop fitting, the next few are unlikely to change the request either.
        end = min(at + 1 + min(misses, most_ahead), turns.size)
        situation.weigh_all(asked, edit turns[at..end])
      }

      :stretches(needed, _) = turns[at].need else continue
      added = needed.difference(asked)
      if added.is_empty() { continue }
      more = asked.union(added)
      if room is some(most) and size(gaps_of(evidence, more, situation.oldest)) > most {
        misses += 1
        continue
      }

      proof needs_stay_enough(situation, asked, more, turns)
      asked = more
      misses = 0
      for edit turn in turns {
        if turn.need.is_outdated(asked, added) { turn.need = :unweighed }
      }
    }

    if asked.size == before { return Draft { asked, turns } }
  }
}

// Weighs those of the turns that are waiting for it, on all the cores.
fn Situation.weigh_all(self, asked: Set<Int>, edit turns: [Turn]) {
  claim every at, turn in turns {
    identical(turn, (old turns)[at]) or need_is_enough(self, asked, turn)
  }

  weighed = parallel.map(turns, turn => {
    if turn.need is not :unweighed { return turn }
    Turn { ..turn, need: @weigh(turn.step, asked) }
  })

  for at, turn in weighed { turns[at] = turn }
}

// Begins with all the gaps in the step's region that aren't erased, and leaves out each that isn't
// asked for and that the step can do without: the longest first, and of equals the later.
fn Situation.weigh(self, step: Int, asked: Set<Int>) -> Need {
  claim need_is_enough(self, asked, Turn { step, need: result })

  doubt = Doubt.new(@plan.flow, step)
  region = regions.of_step(@regions, step)
  spare = stretches_with_gaps(@found.evidence, region, @oldest)
    .filter(at => not asked.has(at))
    .sorted_by(at => (-size([@found.evidence.gap_from(at, @oldest)]), -at))

  enough = @survey.whittle(@plan.flow, doubt, region, asked, spare) else {
    return if @could_have_settled(doubt, region) { :too_late } else { :still_to_come }
  }

  proof certainty.sure_gaps_settle(@plan, @received, @found, @survey, doubt, enough, step)
  :stretches(enough.difference(asked), region)
}

// For a doubt that no request is sure to settle, whether one would have been before the erasing.
fn Situation.could_have_settled(self, doubt: Doubt, region: Region) -> Bool {
  gaps = stretches_with_gaps(@found.evidence, region, @received.first)
  is_any_erased = gaps.any(at => @found.evidence.gap(at).low < @oldest)
  is_any_erased and @unerased.is_sure(@plan.flow, doubt, Set.of(gaps))
}

// Those in the region that have a gap from `oldest` on. The numbers after the last report aren't
// one.
fn stretches_with_gaps(evidence: Evidence, region: Region, oldest: Int) -> List<Int> {
  claim every at: Int {
    result.has(at) == (region.has(at) and has_gap(evidence, at, oldest))
  }

  var stretches = List<Int>()
  for at in region.start..min(region.end, evidence.ends.size) {
    if evidence.stretches[at].missing > 0 and evidence.ends[at] > oldest { stretches.push(at) }
  }

  stretches
}

// The stretches' missing numbers from `oldest` on, in rising order.
fn gaps_of(evidence: Evidence, stretches: Set<Int>, oldest: Int) -> List<Gap> {
  claim are_listed(evidence, stretches, oldest, result)
  claim every gap in result {
    any at in stretches { is_gap_of(evidence, at, oldest, gap) }
  }

  stretches.keys().sorted().map(at => evidence.gap_from(at, oldest))
}
