// Why what a step needs stays enough as the request grows, and once it's listed as gaps.
part of request

spec fn has_gap(evidence: Evidence, at: Int, oldest: Int) -> Bool {
  0 <= at < evidence.ends.size
    and evidence.ends[at] > oldest
    and evidence.stretches.get(at) is some(stretch)
    and stretch.missing > 0
}

spec fn are_gaps(evidence: Evidence, stretches: Set<Int>, oldest: Int) -> Bool {
  every at in stretches { has_gap(evidence, at, oldest) }
}

spec fn is_gap_of(evidence: Evidence, at: Int, oldest: Int, gap: Gap) -> Bool {
  gap.low == max(evidence.low(at), oldest)
    and evidence.ends.get(at) is some(end)
    and gap.high == end - 1
}

spec fn are_listed(evidence: Evidence, stretches: Set<Int>, oldest: Int, gaps: [Gap]) -> Bool {
  every at in stretches {
    any gap in gaps { is_gap_of(evidence, at, oldest, gap) }
  }
}

proof fn listed_gaps_are_whole(plan: Plan, received: Record, evidence: Evidence, oldest: Int) {
  require evidence.describes(plan, received)
  claim every at: Int, gap: Gap {
    if has_gap(evidence, at, oldest) and is_gap_of(evidence, at, oldest, gap) {
      is_whole_gap(received, gap, oldest)
    }
  }
}

// The stretches have gaps that aren't erased, and those fit the room.
spec fn can_be_sent(situation: Situation, asked: Set<Int>, room: Room?) -> Bool {
  evidence = situation.found.evidence
  are_gaps(evidence, asked, situation.oldest)
    and fits(gaps_of(evidence, asked, situation.oldest), room)
}

// What the step needs isn't erased, and is sure to settle it together with `asked`.
spec fn need_is_enough(situation: Situation, asked: Set<Int>, turn: Turn) -> Bool {
  :stretches(needed, _) = turn.need else return true
  Situation { plan, received, found, oldest, survey, .. } = situation
  are_gaps(found.evidence, needed, oldest) and every later: Record {
    if later.extends(received)
        and (every at in asked { found.evidence.is_filled(later, at, survey.erased(at)) })
        and every at in needed { found.evidence.is_filled(later, at, survey.erased(at)) } {
      not (can_run(plan, later, turn.step) and can_avoid(plan, later, turn.step))
    }
  }
}

proof fn needs_stay_enough(situation: Situation, fewer: Set<Int>, more: Set<Int>, turns: [Turn]) {
  require every turn in turns { need_is_enough(situation, fewer, turn) }
  require every at in fewer { more.has(at) }
  claim every turn in turns { need_is_enough(situation, more, turn) }
}

// The verdict lists just what the step needs beyond `asked`.
spec fn verdict_lists_need(
  turn: Turn,
  evidence: Evidence,
  asked: Set<Int>,
  oldest: Int,
  verdict: Verdict,
) -> Bool {
  verdict.step == turn.step and match verdict.outcome {
    :sure => turn.need is :stretches(needed, _) and every at in needed { asked.has(at) }
    :no_room(gaps) => turn.need is :stretches(needed, _)
      and (every at in needed {
        asked.has(at) or any gap in gaps { is_gap_of(evidence, at, oldest, gap) }
      })
      and every gap in gaps {
        any at in needed { is_gap_of(evidence, at, oldest, gap) }
      }
    else => true
  }
}

// The requested gaps, with any that had no room, are sure to settle the step if the verdict says
// so.
spec fn promised_gaps_settle(
  plan: Plan,
  received: Record,
  gaps: [Gap],
  oldest: Int,
  verdict: Verdict,
) -> Bool {
  match verdict.outcome {
    :sure => are_sure_to_settle(plan, received, gaps, verdict.step)
    :no_room(needed) => are_sure_to_settle(plan, received, gaps + needed, verdict.step)
      and every gap in needed { is_whole_gap(received, gap, oldest) and gap.low >= oldest }
    else => true
  }
}

proof fn listed_need_settles(
  situation: Situation,
  asked: Set<Int>,
  gaps: [Gap],
  turn: Turn,
  verdict: Verdict,
) {
  spec evidence = situation.found.evidence
  spec oldest = situation.oldest

  require are_gaps(evidence, asked, oldest) and are_listed(evidence, asked, oldest, gaps)
  require need_is_enough(situation, asked, turn)
  require verdict_lists_need(turn, evidence, asked, oldest, verdict)

  claim promised_gaps_settle(situation.plan, situation.received, gaps, oldest, verdict)

  listed_gaps_are_whole(situation.plan, situation.received, evidence, oldest)
}
