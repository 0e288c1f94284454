// Why a step that was called sure stays so as the request grows, and once it's listed as gaps.
part of request

spec fn has_gap(evidence: Evidence, at: Int, oldest: Int) -> Bool {
  0 <= at < evidence.ends.size
    and evidence.ends[at] > oldest
    and evidence.stretches.get(at) is some(stretch)
    and stretch.room > 0
}

spec fn are_gaps(evidence: Evidence, stretches: Set<Int>, oldest: Int) -> Bool {
  every at in stretches { has_gap(evidence, at, oldest) }
}

spec fn is_gap_of(evidence: Evidence, at: Int, oldest: Int, gap: Gap) -> Bool {
  gap.low == max(evidence.low(at), oldest)
    and evidence.ends.get(at) is some(end)
    and gap.high == end - 1
}

spec fn are_listed(evidence: Evidence, stretches: Set<Int>, oldest: Int, gaps: [Gap]) -> Bool {
  every at in stretches {
    any gap in gaps { is_gap_of(evidence, at, oldest, gap) }
  }
}

proof fn listed_gaps_are_whole(plan: Plan, received: Record, evidence: Evidence, oldest: Int) {
  require evidence.describes(plan, received)
  claim every at: Int, gap: Gap {
    if has_gap(evidence, at, oldest) and is_gap_of(evidence, at, oldest, gap) {
      is_whole_gap(received, gap, oldest)
    }
  }
}

spec fn are_kept(
  plan: Plan,
  received: Record,
  evidence: Evidence,
  survey: Survey,
  asked: Set<Int>,
  verdicts: [Verdict],
) -> Bool {
  every verdict in verdicts {
    if verdict.outcome is :sure {
      settles(plan, received, evidence, survey, asked, verdict.step)
    }
  }
}

proof fn more_gaps_keep_verdicts(
  plan: Plan,
  received: Record,
  evidence: Evidence,
  survey: Survey,
  fewer: Set<Int>,
  more: Set<Int>,
  verdicts: [Verdict],
) {
  require are_kept(plan, received, evidence, survey, fewer, verdicts)
    and every at in fewer { more.has(at) }
  claim are_kept(plan, received, evidence, survey, more, verdicts)
}

proof fn listed_gaps_settle(
  plan: Plan,
  received: Record,
  evidence: Evidence,
  survey: Survey,
  asked: Set<Int>,
  oldest: Int,
  gaps: [Gap],
  step: Int,
) {
  require settles(plan, received, evidence, survey, asked, step)
    and are_listed(evidence, asked, oldest, gaps)
  require every at in asked { evidence.low(at) + survey.erased(at) >= oldest }
  claim are_sure_to_settle(plan, received, gaps, step)
}
