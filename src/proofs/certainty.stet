// Why no pair of paths is lost: as each stage begins, a pair is in a block, or else it's still
// short of the step, and is together or will be brought together before it gets there.
part of certainty

// The leg takes the two paths through all of the stage's missing numbers.
spec fn Doubt.crosses(self, stage: Stage, leg: Leg) -> Bool {
  leg.follows(@running, @avoiding, stage.window) and leg.pairs.size == stage.stretch.missing + 1
}

// Both paths take a step, and report alike.
spec fn Doubt.moves_alike(self, flow: Flow, window: Window, from: Pair, to: Pair) -> Bool {
  is_link(@running, from.one, to.one)
    and is_link(@avoiding, from.other, to.other)
    and is_inside(window, to)
    and report_alike(flow, to.one, to.other)
}

spec fn holds(reached: Set<Block>, pair: Pair) -> Bool {
  any block in reached { block.has(pair) }
}

// Every move from a block that isn't in the frontier leads to one that has been reached.
spec fn is_explored(
  flow: Flow,
  doubt: Doubt,
  window: Window,
  reached: Set<Block>,
  frontier: [Block],
) -> Bool {
  every block in reached {
    frontier.has(block) or every from: Pair, to: Pair {
      if block.has(from) and doubt.moves_alike(flow, window, from, to) { holds(reached, to) }
    }
  }
}

proof fn stays_held(flow: Flow, doubt: Doubt, stage: Stage, reached: Set<Block>, leg: Leg, i: Int) {
  require doubt.crosses(stage, leg) and leg.is_alike(flow, 0) and 0 <= i < leg.pairs.size
  require is_explored(flow, doubt, stage.window, reached, []) and holds(reached, leg.start())
  claim holds(reached, leg.pairs[i])
  decreases i

  if i > 0 { stays_held(flow, doubt, stage, reached, leg, i - 1) }
}

spec fn is_closing(links: [List<Int>], stage: Stage, from: Int, to: Int) -> Bool {
  if stage.stretch.event is none { to == from } else { is_link(links, from, to) }
}

spec fn Stage.admits(self, pair: Pair) -> Bool {
  @entries.has(pair.one) and @entries.has(pair.other)
}

// The report that ends the stage takes both paths into the next.
spec fn Doubt.closes(self, stage: Stage, next: Stage, from: Pair, to: Pair) -> Bool {
  is_closing(@running, stage, from.one, to.one)
    and is_closing(@avoiding, stage, from.other, to.other)
    and next.admits(to)
}

// All of the stretch's missing numbers will arrive.
spec fn Survey.fills(self, asked: Set<Int>, at: Int) -> Bool { asked.has(at) and @erased(at) == 0 }

spec fn Survey.has_leg(self, flow: Flow, doubt: Doubt, at: Int, is_asked: Bool, leg: Leg) -> Bool {
  stage = @stages.get(at) else return false
  leg.follows(doubt.running, doubt.avoiding, stage.window)
    and stage.admits(leg.start())
    and (every pair in leg.pairs {
      0 <= pair.one < flow.nodes.size
        and step_of(flow, pair.other) != doubt.step
        and masks(@masked, flow, pair)
    })
    and if at == @stages.size - 1 {
      stage.stretch.missing == Int.max_value() and not is_asked
    } else {
      leg.pairs.size == stage.stretch.missing + 1 and (leg.is_alike(flow, 0) or not is_asked)
    }
}

// The first node isn't taken to be given away, if the other is a lookalike.
spec fn masks(masked: [List<Int>], flow: Flow, pair: Pair) -> Bool {
  pair.one == pair.other
    or not report_alike(flow, pair.one, pair.other)
    or (pair.one < masked.size and masked[pair.one] == flow.previous[pair.one])
}

// Two paths through all the stages, which differ about the step but fill the asked gaps alike.
spec fn Survey.are_rivals(self, flow: Flow, doubt: Doubt, asked: Set<Int>, rivals: Rivals) -> Bool {
  legs = rivals.legs
  doubt.is_about(flow, doubt.step)
    and doubt.step > 0
    and reports_tell_ways(flow)
    and 0 < legs.size
    and legs.size == @stages.size
    and legs[0].start() == Pair { one: 0, other: 0 }
    and step_of(flow, legs[legs.size - 1].end().one) >= doubt.step
    and (every at in 0..legs.size { @has_leg(flow, doubt, at, @fills(asked, at), legs[at]) })
    and (every at in 0..legs.size { not asked.has(at) or legs[at].is_alike(flow, @erased(at)) })
    and every at in 0..legs.size - 1 {
      doubt.closes(@stages[at], @stages[at + 1], legs[at].end(), legs[at + 1].start())
        and (@stages[at].stretch.event is none
          or report_alike(flow, legs[at + 1].start().one, legs[at + 1].start().other))
    }
}

spec fn is_together(flow: Flow, doubt: Doubt, pair: Pair) -> Bool {
  pair.one == pair.other and step_of(flow, pair.one) < doubt.step
}

spec fn may_part(flow: Flow, doubt: Doubt, leads: Set<Int>, pair: Pair) -> Bool {
  is_together(flow, doubt, pair) and leads.has(pair.one)
}

spec fn is_far(flow: Flow, doubt: Doubt, leads: Set<Int>, pair: Pair) -> Bool {
  step_of(flow, pair.one) < doubt.step and not leads.has(pair.one)
}

// The pair needn't be in a block as a stage begins.
spec fn can_wait(flow: Flow, doubt: Doubt, leads: Set<Int>, pair: Pair) -> Bool {
  is_far(flow, doubt, leads, pair) or is_together(flow, doubt, pair)
}

// The pair needn't be followed through the stage.
spec fn is_idle(flow: Flow, doubt: Doubt, is_asked: Bool, leads: Set<Int>, pair: Pair) -> Bool {
  is_far(flow, doubt, leads, pair) or (is_asked and is_together(flow, doubt, pair))
}

// The links lead back along the first `count` moves of the path that runs the step.
spec fn is_retraced(links: [List<Int>], stage: Stage, leg: Leg, count: Int) -> Bool {
  0 <= count < leg.pairs.size
    and 0 <= leg.start().one
    and stage.entries.has(leg.start().one)
    and most_steps(leg, count) <= stage.stretch.missing
    and every i in 1..count + 1 {
      leg.pairs[i].one == leg.pairs[i - 1].one
        or (stage.window.low <= leg.pairs[i - 1].one < leg.pairs[i].one <= stage.window.high
          and is_link(links, leg.pairs[i].one, leg.pairs[i - 1].one))
    }
}

// Each step goes to a later node, which bounds their number even in the last leg.
spec fn most_steps(leg: Leg, count: Int) -> Int {
  if 0 <= count < leg.pairs.size { min(count, leg.pairs[count].one - leg.start().one) } else { 0 }
}

// `leads` has every entry from which the links can be retraced to the goal.
spec fn has_ways_to(links: [List<Int>], stage: Stage, goal: Int, leads: Set<Int>) -> Bool {
  opaque
  every leg: Leg {
    every i in 0..leg.pairs.size {
      if is_retraced(links, stage, leg, i) and leg.pairs[i].one == goal {
        leads.has(leg.start().one)
      }
    }
  }
}

proof fn way_is_led(links: [List<Int>], stage: Stage, leads: Set<Int>, leg: Leg, i: Int) {
  require 0 <= i < leg.pairs.size
  claim if is_retraced(links, stage, leg, i)
      and has_ways_to(links, stage, leg.pairs[i].one, leads) {
    leads.has(leg.start().one)
  }
}

proof fn spread_retraces(links: [List<Int>], stage: Stage, near: Map<Int, Int>, leg: Leg, i: Int) {
  require is_spread(links, stage.window, near, stage.stretch.missing)
    and is_retraced(links, stage, leg, i)
  claim most_steps(leg, i) >= 0
  claim if is_within(near, leg.pairs[i].one, stage.stretch.missing - most_steps(leg, i)) {
    near.has(leg.start().one)
  }

  decreases i

  if i > 0 { spread_retraces(links, stage, near, leg, i - 1) }
}

spec fn comes_before(flow: Flow, stage: Stage, from: Int, nodes: Set<Int>) -> Bool {
  any to in nodes { is_closing(flow.previous, stage, to, from) }
}

spec fn Survey.links(self, flow: Flow, is_asked: Bool) -> [List<Int>] {
  if is_asked { @masked } else { flow.previous }
}

spec fn has_ways_to_step(links: [List<Int>], stage: Stage, doubt: Doubt, leads: Set<Int>) -> Bool {
  every node in doubt.nodes {
    not stage.window.has(node) or has_ways_to(links, stage, node, leads)
  }
}

// No lead is missing from stage `first` on.
spec fn Survey.are_leads(
  self,
  flow: Flow,
  doubt: Doubt,
  asked: Set<Int>,
  leads: [Set<Int>],
  first: Int,
) -> Bool {
  0 <= first
    and leads.size == @stages.size
    and (every at in first..leads.size {
      has_ways_to_step(@links(flow, @fills(asked, at)), @stages[at], doubt, leads[at])
    })
    and every at in first..leads.size - 1 {
      @stages[at + 1].entries.size <= 1 or every node: Int {
        if comes_before(flow, @stages[at], node, leads[at + 1]) {
          has_ways_to(@links(flow, @fills(asked, at)), @stages[at], node, leads[at])
        }
      }
    }
}

spec fn reports_tell_ways(flow: Flow) -> Bool {
  every targets in flow.next {
    every one in targets {
      every other in targets { one == other or not report_alike(flow, one, other) }
    }
  }
}

// A pair that isn't followed doesn't get to the step in the gap.
proof fn stays_short(
  survey: Survey,
  flow: Flow,
  doubt: Doubt,
  at: Int,
  is_asked: Bool,
  leads: Set<Int>,
  leg: Leg,
  i: Int,
) {
  spec links = survey.links(flow, is_asked)

  require doubt.is_about(flow, doubt.step) and reports_tell_ways(flow)
  require survey.has_leg(flow, doubt, at, is_asked, leg) and 0 <= i < leg.pairs.size
  require has_ways_to_step(links, survey.stages[at], doubt, leads)
  require is_idle(flow, doubt, is_asked, leads, leg.start())

  claim step_of(flow, leg.pairs[i].one) < doubt.step
  claim (is_asked and leg.pairs[i].one == leg.pairs[i].other)
    or (is_retraced(links, survey.stages[at], leg, i) and not leads.has(leg.start().one))

  decreases i

  if i > 0 {
    stays_short(survey, flow, doubt, at, is_asked, leads, leg, i - 1)
    way_is_led(links, survey.stages[at], leads, leg, i)
  }
}

proof fn idle_pair_waits(
  survey: Survey,
  flow: Flow,
  doubt: Doubt,
  asked: Set<Int>,
  leads: [Set<Int>],
  rivals: Rivals,
  at: Int,
) {
  require survey.are_rivals(flow, doubt, asked, rivals) and 0 <= at < survey.stages.size - 1
  require survey.are_leads(flow, doubt, asked, leads, 0)
  require is_idle(flow, doubt, survey.fills(asked, at), leads[at], rivals.legs[at].start())
  claim can_wait(flow, doubt, leads[at + 1], rivals.legs[at + 1].start())

  leg = rivals.legs[at]
  next = rivals.legs[at + 1]
  to = next.start()
  prove survey.has_leg(flow, doubt, at + 1, survey.fills(asked, at + 1), next)
  prove doubt.closes(survey.stages[at], survey.stages[at + 1], leg.end(), to)
  stays_short(survey, flow, doubt, at, survey.fills(asked, at), leads[at], leg, leg.pairs.size - 1)
  way_is_led(
    survey.links(flow, survey.fills(asked, at)),
    survey.stages[at],
    leads[at],
    leg,
    leg.pairs.size - 1,
  )
  way_is_led(
    survey.links(flow, survey.fills(asked, at + 1)),
    survey.stages[at + 1],
    leads[at + 1],
    next,
    0,
  )
  prove if leg.end().one == leg.end().other or survey.stages[at + 1].entries.size <= 1 {
    to.one == to.other
  }

  prove if leads[at + 1].has(to.one) {
    comes_before(flow, survey.stages[at], leg.end().one, leads[at + 1])
  }
}
