// Why no pair of paths is lost in a gap.
part of certainty

// The leg takes the two paths through all of the stage's missing numbers.
spec fn Doubt.crosses(self, stage: Stage, leg: Leg) -> Bool {
  leg.follows(@running, @avoiding, stage.window) and leg.pairs.size == stage.stretch.room + 1
}

// Both paths take a step, and report alike.
spec fn Doubt.moves_alike(self, flow: Flow, window: Window, from: Pair, to: Pair) -> Bool {
  is_link(@running, from.one, to.one)
    and is_link(@avoiding, from.other, to.other)
    and is_inside(window, to)
    and report_alike(flow, to.one, to.other)
}

spec fn holds(reached: Set<Block>, pair: Pair) -> Bool {
  any block in reached { block.has(pair) }
}

// Every move from a block that isn't in the frontier leads to one that has been reached.
spec fn is_explored(
  flow: Flow,
  doubt: Doubt,
  window: Window,
  reached: Set<Block>,
  frontier: [Block],
) -> Bool {
  every block in reached {
    frontier.has(block) or every from: Pair, to: Pair {
      if block.has(from) and doubt.moves_alike(flow, window, from, to) { holds(reached, to) }
    }
  }
}

proof fn stays_held(flow: Flow, doubt: Doubt, stage: Stage, reached: Set<Block>, leg: Leg, i: Int) {
  require doubt.crosses(stage, leg) and leg.is_alike(flow) and 0 <= i < leg.pairs.size
  require is_explored(flow, doubt, stage.window, reached, []) and holds(reached, leg.start())
  claim holds(reached, leg.pairs[i])
  decreases i

  if i > 0 { stays_held(flow, doubt, stage, reached, leg, i - 1) }
}
