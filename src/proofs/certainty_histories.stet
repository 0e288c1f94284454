// Why the search's answer holds of the record once the asked gaps have arrived: two histories that
// fit it and differ about the step could be cut into legs, and would then be rivals.
part of certainty

// The stage has every node that the trace has in that stretch.
spec fn Stage.covers(self, trace: Trace, at: Int) -> Bool {
  trace.stretches.get(at) == @stretch and every node: Int {
    (@window.has(node) or not trace.has_node(at, node, @stretch.missing))
      and (@entries.has(node) or not trace.has_node(at, node, 0))
  }
}

spec fn masks_stretch(masked: [List<Int>], flow: Flow, trace: Trace, at: Int) -> Bool {
  stretch = trace.stretches.get(at) else return false
  every pair: Pair {
    if trace.has_node(at, pair.one, stretch.missing)
        and trace.has_node(at, pair.other, stretch.missing) {
      masks(masked, flow, pair)
    }
  }
}

pub spec fn Survey.is_cut_as(self, evidence: Evidence) -> Bool {
  @stages.size == evidence.stretches.size
    and evidence.ends.size < @stages.size
    and every at, stage in @stages { stage.stretch == evidence.stretches[at] }
}

pub spec fn Survey.differs_only_in_erasing(self, other: Survey) -> Bool {
  identical(@stages, other.stages) and identical(@masked, other.masked)
}

// Two histories that fit the record.
spec data Dispute { plan: Plan, received: Record, found: Explanation, one: History, other: History }

spec fn Dispute.is_sound(self) -> Bool {
  @found.covers(@plan, @received) and @one.fits(@plan, @received) and @other.fits(@plan, @received)
}

spec fn Dispute.before(self, number: Int) -> Pair {
  Pair { one: @one.before(@received, number), other: @other.before(@received, number) }
}

// The number after the stretch's missing ones.
spec fn Dispute.end(self, at: Int) -> Int {
  @found.evidence.ends.get(at) else @one.next_number(@received)
}

spec fn Dispute.leg(self, at: Int) -> Leg {
  Leg { pairs: range_list(@found.evidence.low(at), @end(at) + 1).map(number => @before(number)) }
}

spec fn Dispute.rivals(self) -> Rivals {
  Rivals { legs: range_list(0, @found.evidence.stretches.size).map(at => @leg(at)) }
}

// At every number, the history stays put or follows one of the links.
spec fn keeps_to(links: [List<Int>], history: History) -> Bool {
  every n in 1..history.nodes.size {
    history.nodes[n] == history.nodes[n - 1]
      or is_link(links, history.nodes[n - 1], history.nodes[n])
  }
}

spec fn Dispute.is_over(self, doubt: Doubt) -> Bool {
  keeps_to(doubt.running, @one)
    and keeps_to(doubt.avoiding, @other)
    and not @other.runs(@plan, doubt.step)
}

proof fn goes_forward(plan: Plan, received: Record, history: History, n: Int, later: Int) {
  require history.fits_so_far(plan, received) and 0 <= n <= later < history.nodes.size
  claim step_of(plan.flow, history.nodes[n]) <= step_of(plan.flow, history.nodes[later])
  decreases later

  if later > n { goes_forward(plan, received, history, n, later - 1) }
}

proof fn never_leaps(plan: Plan, received: Record, history: History, doubt: Doubt) {
  require history.fits_so_far(plan, received) and history.runs(plan, doubt.step)
  require doubt.is_about(plan.flow, doubt.step)
  claim keeps_to(doubt.running, history)
  claim step_of(plan.flow, history.nodes[history.nodes.size - 1]) >= doubt.step

  prove every later in 0..history.nodes.size {
    every n in 0..later + 1 {
      step_of(plan.flow, history.nodes[n]) <= step_of(plan.flow, history.nodes[later])
    }
  } by {
    goes_forward(plan, received, history, n, later)
  }
}

proof fn waits_out_notes(plan: Plan, received: Record, history: History, start: Int, limit: Int) {
  require history.fits_so_far(plan, received) and are_notes(received, start, limit)
  require received.first <= start and limit <= history.next_number(received)
  claim history.before(received, limit) == history.before(received, start)
  decreases limit - start

  if limit > start { waits_out_notes(plan, received, history, start, limit - 1) }
}

proof fn leg_has_ends(dispute: Dispute, at: Int) {
  spec evidence = dispute.found.evidence
  spec start = start_of(dispute.received, evidence.ends, at)

  require dispute.is_sound() and 0 <= at <= evidence.ends.size

  claim dispute.received.first <= evidence.low(at) <= dispute.end(at)
  claim dispute.leg(at).start() == dispute.before(start)
  claim dispute.leg(at).end() == dispute.before(dispute.end(at))

  // Neither moves during the notes that come before the missing numbers.
  waits_out_notes(dispute.plan, dispute.received, dispute.one, start, evidence.low(at))
  waits_out_notes(dispute.plan, dispute.received, dispute.other, start, evidence.low(at))
}

proof fn leg_is_closed(dispute: Dispute, doubt: Doubt, stage: Stage, next: Stage, at: Int) {
  spec to = dispute.leg(at + 1).start()

  require dispute.is_sound()
    and dispute.is_over(doubt)
    and 0 <= at < dispute.found.evidence.ends.size
  require stage.stretch == dispute.found.evidence.stretches[at] and next.admits(to)

  claim doubt.closes(stage, next, dispute.leg(at).end(), to)
  claim stage.stretch.event is none or report_alike(dispute.plan.flow, to.one, to.other)

  leg_has_ends(dispute, at + 1)
  number = dispute.end(at)
  from = dispute.before(number)
  prove dispute.received.reports.has(number)
  prove can_number(dispute.plan, dispute.received, number, from.one, to.one)
  prove can_number(dispute.plan, dispute.received, number, from.other, to.other)
}

proof fn leg_is_alike(dispute: Dispute, later: Record, at: Int, erased: Int) {
  require dispute.is_sound() and erased >= 0 and dispute.found.evidence.is_filled(later, at, erased)
  require later.first == dispute.received.first
  require dispute.one.fits(dispute.plan, later) and dispute.other.fits(dispute.plan, later)
  claim dispute.leg(at).is_alike(dispute.plan.flow, erased)

  moments = dispute.leg(at).pairs
  low = dispute.found.evidence.low(at)
  prove every i in erased + 1..moments.size {
    later.reports.has(low + i - 1)
      and can_number(dispute.plan, later, low + i - 1, moments[i - 1].one, moments[i].one)
      and can_number(dispute.plan, later, low + i - 1, moments[i - 1].other, moments[i].other)
  }
}

proof fn leg_is_surveyed(dispute: Dispute, survey: Survey, doubt: Doubt, at: Int, is_asked: Bool) {
  spec flow = dispute.plan.flow
  spec found = dispute.found
  spec leg = dispute.leg(at)

  require dispute.is_sound() and dispute.is_over(doubt) and survey.covers(flow, found.trace)
  require 0 <= at <= found.evidence.ends.size
  require if is_asked { at < found.evidence.ends.size and leg.is_alike(flow, 0) }

  claim survey.has_leg(flow, doubt, at, is_asked, leg)

  leg_has_ends(dispute, at)
  low = found.evidence.low(at)
  missing = found.evidence.stretches[at].missing
  history_is_traced(dispute.plan, dispute.received, found, dispute.one, at, low)
  history_is_traced(dispute.plan, dispute.received, found, dispute.other, at, low)
  prove every i, pair in leg.pairs {
    pair == dispute.before(low + i)
      and 0 <= pair.one < flow.nodes.size
      and found.trace.has_node(at, pair.one, missing)
      and found.trace.has_node(at, pair.other, missing)
  } by {
    history_is_traced(dispute.plan, dispute.received, found, dispute.one, at, low + i)
    history_is_traced(dispute.plan, dispute.received, found, dispute.other, at, low + i)
  }

  prove survey.stages[at].covers(found.trace, at)
    and masks_stretch(survey.masked, flow, found.trace, at)
  prove leg.follows(doubt.running, doubt.avoiding, survey.stages[at].window)
}

proof fn dispute_has_rivals(dispute: Dispute, survey: Survey, doubt: Doubt, asked: Set<Int>) {
  spec flow = dispute.plan.flow
  spec last = dispute.found.evidence.ends.size

  require dispute.is_sound() and survey.covers(flow, dispute.found.trace)
  require doubt.is_about(flow, doubt.step)
  require dispute.one.runs(dispute.plan, doubt.step)
    and not dispute.other.runs(dispute.plan, doubt.step)
  require every at in asked {
    at < last and dispute.leg(at).is_alike(flow, survey.erased(at))
  }

  claim survey.are_rivals(flow, doubt, asked, dispute.rivals())

  never_leaps(dispute.plan, dispute.received, dispute.one, doubt)
  prove dispute.is_over(doubt)
  leg_has_ends(dispute, 0)
  leg_has_ends(dispute, last)
  legs = dispute.rivals().legs
  prove every at in 0..last + 1 {
    survey.has_leg(flow, doubt, at, survey.fills(asked, at), legs[at])
  } by {
    leg_is_surveyed(dispute, survey, doubt, at, survey.fills(asked, at))
  }

  prove every at in 0..last {
    doubt.closes(survey.stages[at], survey.stages[at + 1], legs[at].end(), legs[at + 1].start())
      and (survey.stages[at].stretch.event is none
        or report_alike(flow, legs[at + 1].start().one, legs[at + 1].start().other))
  } by {
    leg_is_closed(dispute, doubt, survey.stages[at], survey.stages[at + 1], at)
  }
}

proof fn fitted_before(plan: Plan, received: Record, later: Record, history: History) {
  require later.extends(received) and history.fits(plan, later)
  claim history.fits(plan, received)
}

// What it means for the search to find no rivals.
pub proof fn sure_gaps_settle(
  plan: Plan,
  received: Record,
  found: Explanation,
  survey: Survey,
  doubt: Doubt,
  asked: Set<Int>,
  step: Int,
) {
  require found.covers(plan, received) and survey.covers(plan.flow, found.trace)
  require doubt.is_about(plan.flow, step) and not survey.has_rivals(plan.flow, doubt, asked)
  claim settles(plan, received, found.evidence, survey, asked, step)

  prove every later: Record, one: History, other: History {
    if later.extends(received)
        and (every at in asked { found.evidence.is_filled(later, at, survey.erased(at)) })
        and one.fits(plan, later)
        and one.runs(plan, step)
        and other.fits(plan, later)
        and not other.runs(plan, step) {
      survey.has_rivals(plan.flow, doubt, asked)
    }
  } by {
    dispute = Dispute { plan, received, found, one, other }

    // Both fit the record as it stands too, so the trace has them.
    fitted_before(plan, received, later, one)
    fitted_before(plan, received, later, other)
    prove every at in asked { dispute.leg(at).is_alike(plan.flow, survey.erased(at)) } by {
      leg_is_alike(dispute, later, at, survey.erased(at))
    }

    dispute_has_rivals(dispute, survey, doubt, asked)
  }
}
