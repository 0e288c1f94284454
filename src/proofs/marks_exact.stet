// Why no mark is vaguer than it must be: all that the usages record comes from a move, and some
// consistent path makes each of those.
part of marks

spec fn is_borne_out(flow: Flow, stretches: [Stretch], step: Int, usage: Usage) -> Bool {
  (may_run(flow, stretches, step) or not usage.may_run)
    and (may_run_unseen(flow, stretches, step) or not usage.may_be_hidden)
    and every leapt in step + 1..usage.reach { may_avoid(flow, stretches, leapt) }
}

spec fn are_borne_out(flow: Flow, stretches: [Stretch], usages: [Usage]) -> Bool {
  every step, usage in usages { is_borne_out(flow, stretches, step, usage) }
}

spec fn lands_on(flow: Flow, moves: [Move], step: Int) -> Bool {
  any move in moves { flow.is_node_of(move.to, step) }
}

spec fn comes_from_moves(
  flow: Flow,
  moves: [Move],
  are_hidden: Bool,
  before: [Usage],
  after: [Usage],
) -> Bool {
  before.size == after.size and every step, usage in after {
    (usage.may_run == before[step].may_run or lands_on(flow, moves, step))
      and (usage.may_be_hidden == before[step].may_be_hidden
        or (are_hidden and lands_on(flow, moves, step)))
      and (usage.reach == before[step].reach or any move in moves {
        flow.is_node_of(move.from, step) and flow.is_node_of(move.to, usage.reach)
      })
  }
}

spec fn comes_from_halts(flow: Flow, halts: [Move], before: [Usage], after: [Usage]) -> Bool {
  before.size == after.size and every step, usage in after {
    usage.may_run == before[step].may_run
      and usage.may_be_hidden == before[step].may_be_hidden
      and (usage.reach == before[step].reach or lands_on(flow, halts, step))
  }
}

spec fn is_called_for(usages: [Usage], step: Int, mark: Mark) -> Bool {
  0 <= step < usages.size and match mark {
    :unknown => usages[step].may_run and any earlier in 0..step { usages[earlier].reach > step }
    :implied => usages[step].may_be_hidden
    :observed | :skipped => true
  }
}

spec fn is_real(flow: Flow, stretches: [Stretch], at: Int, move: Move, is_hidden: Bool) -> Bool {
  if is_hidden {
    is_hidden_move(flow, stretches, at, move)
  } else {
    at < stretches.size - 1 and is_closing_move(flow, stretches, at, move)
  }
}

spec fn is_shown(flow: Flow, stretches: [Stretch], move: Move, is_hidden: Bool) -> Bool {
  if not (0 <= move.from < flow.nodes.size and 0 <= move.to < flow.nodes.size) { return true }
  landing = flow.nodes[move.to].step
  may_run(flow, stretches, landing)
    and (may_run_unseen(flow, stretches, landing) or not is_hidden)
    and every leapt in flow.nodes[move.from].step + 1..landing { may_avoid(flow, stretches, leapt) }
}

proof fn real_move_shows(flow: Flow, stretches: [Stretch], at: Int, move: Move, is_hidden: Bool) {
  require is_real(flow, stretches, at, move, is_hidden)
  claim is_shown(flow, stretches, move, is_hidden)

  if 0 <= move.from < flow.nodes.size and 0 <= move.to < flow.nodes.size {
    prove every from: Place, to: Place {
      if from.node == move.from
          and to.node == move.to
          and is_made(flow, stretches, from, to)
          and (hides(flow, stretches, from, to) or not is_hidden) {
        is_shown(flow, stretches, move, is_hidden)
      }
    } by {
      witness.move_shows(flow, stretches, from, to)
    }
  }
}

proof fn moves_bear_out(
  flow: Flow,
  stretches: [Stretch],
  at: Int,
  moves: [Move],
  are_hidden: Bool,
  before: [Usage],
  after: [Usage],
) {
  require every move in moves { is_real(flow, stretches, at, move, are_hidden) }
  require comes_from_moves(flow, moves, are_hidden, before, after)
  require are_borne_out(flow, stretches, before)
  claim are_borne_out(flow, stretches, after)

  prove every move in moves { is_shown(flow, stretches, move, are_hidden) } by {
    real_move_shows(flow, stretches, at, move, are_hidden)
  }
}

proof fn halts_bear_out(
  flow: Flow,
  stretches: [Stretch],
  halts: [Move],
  before: [Usage],
  after: [Usage],
) {
  require every halt in halts { is_closing_move(flow, stretches, stretches.size - 1, halt) }
  require comes_from_halts(flow, halts, before, after) and are_borne_out(flow, stretches, before)
  claim are_borne_out(flow, stretches, after)

  prove every step, usage in after {
    if lands_on(flow, halts, step) {
      every later in step + 1..usage.reach { may_avoid(flow, stretches, later) }
    }
  } by {
    prove every later in step + 1..usage.reach { may_avoid(flow, stretches, later) } by {
      prove every end: Place {
        if is_at(flow, end, step)
            and end.stretch == stretches.size - 1
            and is_reachable(flow, stretches, end) {
          may_avoid(flow, stretches, later)
        }
      } by {
        witness.halt_shows(flow, stretches, end, later)
      }
    }
  }
}
