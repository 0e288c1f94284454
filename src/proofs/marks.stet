// Why the marks hold of every consistent path: the usages record each of its moves, so it can't get
// past a step that no recorded move leaps over, or reach one that none lands on.
part of marks

spec fn has_grown(before: [Usage], after: [Usage]) -> Bool {
  before.size == after.size and every step in 0..before.size {
    (after[step].may_run or not before[step].may_run)
      and (after[step].may_be_hidden or not before[step].may_be_hidden)
      and after[step].reach >= before[step].reach
  }
}

spec fn is_counted(flow: Flow, usages: [Usage], node: Int) -> Bool {
  0 <= node < flow.nodes.size and 0 <= flow.nodes[node].step < usages.size
}

spec fn has_move(flow: Flow, usages: [Usage], from: Int, to: Int, is_hidden: Bool) -> Bool {
  is_counted(flow, usages, from)
    and is_counted(flow, usages, to)
    and usages[flow.nodes[from].step].reach >= flow.nodes[to].step
    and usages[flow.nodes[to].step].may_run
    and (usages[flow.nodes[to].step].may_be_hidden or not is_hidden)
}

spec fn has_halt(flow: Flow, usages: [Usage], node: Int) -> Bool {
  is_counted(flow, usages, node) and usages[flow.nodes[node].step].reach >= usages.size
}

// The usages record all that the trace allows in its first `count` stretches.
spec fn has_stretches(flow: Flow, trace: Trace, usages: [Usage], count: Int) -> Bool {
  (every from: Place, to: Place {
    if from.stretch < count
        and trace.allows(from)
        and trace.allows(to)
        and hides(flow, trace.stretches, from, to) {
      has_move(flow, usages, from.node, to.node, true)
    }
  })
    and (every from: Place, to: Place {
      if from.stretch < count
          and trace.allows(from)
          and trace.allows(to)
          and closes(flow, trace.stretches, from, to) {
        from.node == to.node or has_move(flow, usages, from.node, to.node, false)
      }
    })
    and every end: Place {
      if end.stretch < count and end.stretch == trace.stretches.size - 1 and trace.allows(end) {
        has_halt(flow, usages, end.node)
      }
    }
}

spec fn is_never_leapt(usages: [Usage], step: Int) -> Bool {
  step <= usages.size and every earlier in 0..step { usages[earlier].reach <= step }
}

spec fn is_justified(usages: [Usage], step: Int, mark: Mark) -> Bool {
  0 <= step < usages.size and match mark {
    :observed => is_never_leapt(usages, step) and not usages[step].may_be_hidden
    :implied => is_never_leapt(usages, step)
    :skipped => step > 0 and not usages[step].may_run
    :unknown => true
  }
}

spec fn has_path(flow: Flow, usages: [Usage], path: [Place]) -> Bool {
  path.size > 0 and path[0].node == 0 and usages.size > 0 and every i in 1..path.size {
    path[i - 1].node == path[i].node
      or has_move(flow, usages, path[i - 1].node, path[i].node, false)
  }
}

proof fn cannot_pass(flow: Flow, usages: [Usage], path: [Place], step: Int, i: Int) {
  require has_path(flow, usages, path) and 0 <= i < path.size
  require step >= 0 and is_never_leapt(usages, step)
  claim runs(flow, path, step)
    or (is_counted(flow, usages, path[i].node) and flow.nodes[path[i].node].step < step)
  decreases i

  if i > 0 { cannot_pass(flow, usages, path, step, i - 1) }
}

proof fn marks_hold(flow: Flow, trace: Trace, usages: [Usage], marks: [Mark], path: [Place]) {
  require is_consistent(flow, trace.stretches, path) and every place in path { trace.allows(place) }
  require has_stretches(flow, trace, usages, trace.stretches.size)
  require every step, mark in marks { is_justified(usages, step, mark) }
  claim agrees(flow, trace.stretches, marks, path)

  prove has_path(flow, usages, path)
  prove every step in 0..usages.size {
    if is_never_leapt(usages, step) { runs(flow, path, step) }
  } by {
    cannot_pass(flow, usages, path, step, path.size - 1)
  }

  prove every i in 0..path.size {
    is_counted(flow, usages, path[i].node)
      and (path[i].node == 0 or usages[flow.nodes[path[i].node].step].may_run)
  }
}
