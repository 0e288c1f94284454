// Decides whether some gaps are sure to settle a doubt.
//
// They aren't just if two consistent paths, of which one runs the step and the other avoids it, can
// fill those gaps with the same reports. So this follows every such pair of paths through the
// record. The steps that can follow a node all report differently, so two paths that are together
// can only part in a gap that isn't asked for, or among the numbers that the rover has erased.
part whittling, searches, sweeps, proofs/certainty, proofs/certainty_histories

import bitset { BitSet }
import ./consistency { Stretch }
import ./evidence { Evidence, are_notes, start_of }
import ./explanation { Explanation, history_is_traced, history_lasts }
import ./flow { Flow }
import ./history { History, can_avoid, can_number, can_run }
import ./nearby { Window, is_spread, is_within, reach, spread }
import ./pairs { Block, Pair, has_pair }
import ./plan { Plan }
import ./record { Record }
import ./regions { Region }
import ./rivals { Leg, Rivals, is_inside, is_link, report_alike, step_of }
import ./trace { Trace }

// A stretch, the span of the nodes that consistent paths have in it, and those that they enter by.
data Stage { stretch: Stretch, window: Window, entries: Set<Int> }

// Just `count` of the stage's missing numbers, to be filled. That takes no entries.
fn Stage.part(self, count: Int) -> Stage {
  Stage { stretch: Stretch { ..@stretch, missing: count }, window: @window, entries: Set() }
}

// What the searches for all doubts share. `masked` is like a flow's `previous`, but has no way back
// from a node that its report gives away, which is one that shares no stretch with a lookalike.
// `erasures` has how many of each stage's first missing numbers stay missing even if it's asked
// for. The rest is frozen, so that surveys which differ only in that needn't copy it.
pub type Survey {
  stages: Frozen<List<Stage>>,
  masked: Frozen<List<List<Int>>>,
  erasures: List<Int>,
}
  claim @erasures.size == @stages.size
  claim every at, stage in @stages { 0 <= @erased(at) <= stage.stretch.missing }

pub spec fn Survey.covers(self, flow: Flow, trace: Trace) -> Bool {
  reports_tell_ways(flow) and @stages.size == trace.stretches.size and every at, stage in @stages {
    stage.covers(trace, at) and masks_stretch(@masked, flow, trace, at)
  }
}

pub fn Survey.new(flow: Flow, trace: Trace) -> Survey {
  claim result.covers(flow, trace)

  for targets in flow.next {
    if not lookalikes(flow, targets).is_empty() {
      panic("the steps after a node all report differently")
    }
  }

  prove reports_tell_ways(flow)
  var stages = List<Stage>(), masked = List.filled(flow.nodes.size, List<Int>())
  for at, stretch in trace.stretches {
    invariant stages.size == at and masked.size == flow.nodes.size
    invariant every done in 0..at { masks_stretch(masked, flow, trace, done) }

    stages.push(stage_of(trace, at))
    mask(edit masked, flow, lookalikes(flow, trace.nodes_within(at, stretch.missing)))
  }

  erasures = List.filled(stages.size, 0)
  Survey { stages: Frozen.of(stages), masked: Frozen.of(masked), erasures }
}

// A survey in which no number below `oldest` can be sent again.
pub fn Survey.erasing(take self, evidence: Evidence, oldest: Int) -> Survey {
  proved require @is_cut_as(evidence)
  claim result.differs_only_in_erasing(old self)
  claim every at, end in evidence.ends { evidence.low(at) + result.erased(at) >= min(oldest, end) }

  for at in 0..evidence.ends.size {
    @erasures[at] = (oldest - evidence.gap(at).low).clamp(0, @stages[at].stretch.missing)
  }

  self
}

pub spec fn Survey.erased(self, at: Int) -> Int {
  if 0 <= at < @erasures.size { @erasures[at] } else { 0 }
}

fn mask(edit masked: [List<Int>], flow: Flow, nodes: [Int]) {
  proved require masked.size == flow.nodes.size
  claim every node, sources in masked {
    sources == if nodes.has(node) { flow.previous[node] } else { (old masked)[node] }
  }

  for node in nodes { masked[node] = flow.previous[node] }
}

// Those of the nodes that report just as another of them does.
fn lookalikes(flow: Flow, nodes: [Int]) -> List<Int> {
  claim every one in nodes {
    every other in nodes {
      if one != other and report_alike(flow, one, other) { result.has(one) }
    }
  }

  var issuers = Map<Int, Int>(), repeated = Set<Int>()
  for at, node in nodes {
    invariant every done in nodes[..at] {
      0 <= done < flow.nodes.size
        and (issuers.get(flow.nodes[done].event) == done or repeated.has(flow.nodes[done].event))
    }

    event = flow.nodes[node].event
    if issuers.get_or_insert(event, node) != node { repeated.add(event) }
  }

  nodes.filter(node => repeated.has(flow.nodes[node].event))
}

fn stage_of(trace: Trace, at: Int) -> Stage {
  claim result.covers(trace, at)

  stretch = trace.stretches[at]
  nodes = trace.nodes_within(at, stretch.missing)
  (some(low), some(high)) =
    (nodes.min(), nodes.max()) else panic("some path gets through every stretch")

  Stage { stretch, window: Window { low, high }, entries: Set.of(trace.nodes_within(at, 0)) }
}

// A step, with the edges that are open to a path that runs it, and to one that avoids it.
pub type Doubt { step: Int, nodes: List<Int>, running: List<List<Int>>, avoiding: List<List<Int>> }

pub spec fn Doubt.is_about(self, flow: Flow, step: Int) -> Bool {
  @step == step
    and (every node in 0..flow.nodes.size { @nodes.has(node) or step_of(flow, node) != step })
    and every from: Int, to: Int {
      is_link(@running, from, to)
          == (flow.has_edge(from, to) and not (step_of(flow, from) < step < step_of(flow, to)))
        and is_link(@avoiding, from, to) == (flow.has_edge(from, to) and step_of(flow, to) != step)
    }
}

pub fn Doubt.new(flow: Flow, step: Int) -> Doubt {
  claim result.is_about(flow, step)

  running = List.filled_by(flow.next.size, from => {
    flow.next[from].filter(to => not (flow.nodes[from].step < step < flow.nodes[to].step))
  })

  avoiding = flow.next.map(targets => targets.filter(to => flow.nodes[to].step != step))
  nodes =
    List.filled_by(flow.nodes.size, node => node).filter(node => flow.nodes[node].step == step)
  Doubt { step, nodes, running, avoiding }
}

// The node that's `depth` before the step. A floor that cuts off less than half saves nothing, and
// breaks the pairs into more blocks, so that's 0.
fn Doubt.floor(self, depth: Int) -> Int {
  if 2 * depth < @nodes[0] { @nodes[0] - depth } else { 0 }
}

pub spec fn Survey.has_rivals(self, flow: Flow, doubt: Doubt, asked: Set<Int>) -> Bool {
  opaque
  any rivals: Rivals { @are_rivals(flow, doubt, asked, rivals) }
}

// Whatever the asked stretches turn out to hold, the histories that still fit agree about the step.
// The numbers that the survey takes to be erased needn't arrive.
pub spec fn settles(
  plan: Plan,
  received: Record,
  evidence: Evidence,
  survey: Survey,
  asked: Set<Int>,
  step: Int,
) -> Bool {
  opaque
  every later: Record {
    if later.extends(received)
        and every at in asked { evidence.is_filled(later, at, survey.erased(at)) } {
      not (can_run(plan, later, step) and can_avoid(plan, later, step))
    }
  }
}

// `asked` has the stretches whose missing numbers are to be sent again. A `floor` above 0 is
// quicker, but misses the paths that part at an earlier node, so only false is then to be trusted.
pub fn Survey.is_sure(self, flow: Flow, doubt: Doubt, asked: Set<Int>, floor: Int = 0) -> Bool {
  claim if result and floor == 0 { not @has_rivals(flow, doubt, asked) }

  leads = @leads(flow, doubt, asked, floor)
  last = @stages.size - 1
  var blocks = List<Block>()
  for at in 0..last {
    invariant every rivals: Rivals {
      if floor == 0 and @are_rivals(flow, doubt, asked, rivals) {
        has_pair(blocks, rivals.legs[at].start())
          or can_wait(flow, doubt, leads[at], rivals.legs[at].start())
      }
    }

    prove every rivals: Rivals {
      if floor == 0
          and @are_rivals(flow, doubt, asked, rivals)
          and is_idle(flow, doubt, @fills(asked, at), leads[at], rivals.legs[at].start()) {
        can_wait(flow, doubt, leads[at + 1], rivals.legs[at + 1].start())
      }
    } by {
      idle_pair_waits(self, flow, doubt, asked, leads, rivals, at)
    }

    if blocks.is_empty() and leads[at].is_empty() { continue }

    // Paths can't part where no number is missing, any more than in a gap that's asked for.
    is_known = asked.has(at) or @stages[at].stretch.missing == 0
    blocks = @cross(flow, doubt, at, is_known, leads, blocks) else return false
  }

  prove every rivals: Rivals {
    if floor == 0 and @are_rivals(flow, doubt, asked, rivals) {
      not is_idle(flow, doubt, false, leads[last], rivals.legs[last].start())
    }
  } by {
    if is_idle(flow, doubt, false, leads[last], rivals.legs[last].start()) {
      stays_short(
        self,
        flow,
        doubt,
        last,
        false,
        leads[last],
        rivals.legs[last],
        rivals.legs[last].pairs.size - 1,
      )
    }
  }

  // The numbers after the last report are never asked for, so any pair that's left can part there.
  blocks.is_empty() and leads[last].all(node => flow.nodes[node].step >= doubt.step)
}

// Takes the pairs through a stage. Returns none if two paths meet after the step, since they can
// then stay together to the end. `is_known` means that the stage is asked for or has no gap, so
// that all its reports will be known, except for any that are erased.
fn Survey.cross(
  self,
  flow: Flow,
  doubt: Doubt,
  at: Int,
  is_known: Bool,
  leads: [Set<Int>],
  take blocks: List<Block>,
) -> List<Block>? {
  proved require 0 <= at < @stages.size - 1 and leads.size == @stages.size
  claim every leg: Leg, to: Pair {
    if result is some(crossed)
        and doubt.crosses(@stages[at], leg)
        and (leg.is_alike(flow, @erased(at)) or not is_known)
        and doubt.closes(@stages[at], @stages[at + 1], leg.end(), to)
        and step_of(flow, to.other) != doubt.step
        and (has_pair(old blocks, leg.start())
          or ((not is_known or @erased(at) > 0)
            and may_part(flow, doubt, leads[at], leg.start()))) {
      has_pair(crossed, to) or can_wait(flow, doubt, leads[at + 1], to)
    }
  }

  stage = @stages[at]
  begun = if not is_known {
    with_partings(flow, doubt, leads[at], blocks)
  } else if @erasures[at] == 0 {
    fill_alike(flow, doubt, stage, blocks)
  } else {
    fill_partly(flow, doubt, stage, @erasures[at], with_partings(flow, doubt, leads[at], blocks))
  }

  var later = List<Block>()
  for i, block in begun {
    invariant every leg: Leg, to: Pair {
      if doubt.crosses(stage, leg)
          and doubt.closes(stage, @stages[at + 1], leg.end(), to)
          and step_of(flow, to.other) != doubt.step
          and has_pair(begun[..i], if is_known { leg.end() } else { leg.start() }) {
        has_pair(later, to) or can_wait(flow, doubt, leads[at + 1], to)
      }
    }

    filled = if is_known { block } else { fill_freely(doubt, stage, block) }
    closed = close(flow, doubt, stage, @stages[at + 1], leads[at + 1], filled)
    if closed.meetings().any(node => flow.nodes[node].step > doubt.step) { return none }

    // Paths that are together are taken up again where they may part.
    if closed.running.size == 1 and closed.running == closed.avoiding { continue }
    later.push(closed)
  }

  pairs.merge(later)
}

// For each stage, the entries from which a path can get to the step before a report gives away
// where it is. Any other pair is brought together again before the step, so it needn't be followed.
fn Survey.leads(self, flow: Flow, doubt: Doubt, asked: Set<Int>, floor: Int) -> List<Set<Int>> {
  claim result.size == @stages.size
  claim if floor == 0 { @are_leads(flow, doubt, asked, result, 0) }

  var leads = List.filled(@stages.size, Set<Int>())
  for at in reverse 0..@stages.size {
    invariant if floor == 0 { @are_leads(flow, doubt, asked, leads, at) }

    stage = @stages[at]
    var goals = doubt.nodes.filter(node => stage.window.has(node))
    if at < @stages.size - 1 and @stages[at + 1].entries.size > 1 {
      goals.append(before_report(flow, stage, leads[at + 1]))
    }

    if goals.is_empty() { continue }
    links = if asked.has(at) and @erasures[at] == 0 { @masked.value } else { flow.previous }
    leads[at] = entries_near(links, stage, goals, floor)
  }

  leads
}

// Where a path can be before the report that ends the stage, if it's at one of `nodes` after it.
fn before_report(flow: Flow, stage: Stage, nodes: Set<Int>) -> List<Int> {
  claim every from: Int {
    if comes_before(flow, stage, from, nodes) { result.has(from) }
  }

  if stage.stretch.event is none { return nodes.keys() }
  nodes.keys().flat_map(node => flow.previous[node])
}

fn entries_near(links: [List<Int>], stage: Stage, goals: [Int], floor: Int) -> Set<Int> {
  claim if floor == 0 {
    every goal in goals { has_ways_to(links, stage, goal, result) }
  }

  near = spread(links, stage.window, goals, stage.stretch.missing)
  prove every leg: Leg {
    every i in 0..leg.pairs.size {
      if is_retraced(links, stage, leg, i) and goals.has(leg.pairs[i].one) {
        near.has(leg.start().one)
      }
    }
  } by {
    spread_retraces(links, stage, near, leg, i)
  }

  Set.of(near.keys().filter(node => node >= floor and stage.entries.has(node)))
}

// Adds the pairs that are still together, and so may part in the coming gap.
fn with_partings(
  flow: Flow,
  doubt: Doubt,
  leads: Set<Int>,
  take blocks: List<Block>,
) -> List<Block> {
  claim every pair: Pair {
    if has_pair(old blocks, pair) or may_part(flow, doubt, leads, pair) { has_pair(result, pair) }
  }

  met = Set.of(blocks.flat_map(block => block.meetings()))
  for node in leads {
    invariant every pair: Pair {
      if has_pair(old blocks, pair)
          or (may_part(flow, doubt, leads, pair) and not _rest.has(pair.one)) {
        has_pair(blocks, pair)
      }
    }

    if flow.nodes[node].step < doubt.step and not met.has(node) {
      blocks.push(Block { running: [node], avoiding: [node] })
    }
  }

  blocks
}

// Where the pairs can be after a gap whose reports stay missing. The nodes aren't put in order.
fn fill_freely(doubt: Doubt, stage: Stage, block: Block) -> Block {
  claim every leg: Leg {
    if doubt.crosses(stage, leg) and block.has(leg.start()) { result.has(leg.end()) }
  }

  running = reach(doubt.running, stage.window, block.running, stage.stretch.missing)
  avoiding = reach(doubt.avoiding, stage.window, block.avoiding, stage.stretch.missing)
  prove every leg: Leg {
    if doubt.crosses(stage, leg) and block.has(leg.start()) {
      running.has(leg.end().one) and avoiding.has(leg.end().other)
    }
  } by {
    prove leg.one().is_from(doubt.running, stage.window, block.running, stage.stretch.missing)
    prove leg.other().is_from(doubt.avoiding, stage.window, block.avoiding, stage.stretch.missing)
  }

  Block { running, avoiding }
}

// Where the pairs can be after a gap that both paths fill with the same reports. The shortest lists
// of reports come first, so a block that's met again has no more numbers left than it had before.
fn fill_alike(flow: Flow, doubt: Doubt, stage: Stage, blocks: [Block]) -> List<Block> {
  claim every leg: Leg {
    if doubt.crosses(stage, leg) and leg.is_alike(flow, 0) and has_pair(blocks, leg.start()) {
      has_pair(result, leg.end())
    }
  }

  var reached = Set.of(blocks), frontier = copy blocks, used = 0
  while used < stage.stretch.missing and not frontier.is_empty() {
    invariant every leg: Leg {
      if doubt.crosses(stage, leg) and leg.is_alike(flow, 0) and has_pair(blocks, leg.start()) {
        holds(reached, leg.start()) and holds(reached, leg.pairs[used])
      }
    }

    frontier = advance(flow, doubt, stage.window, edit reached, frontier)
    used += 1
  }

  prove every leg: Leg {
    if frontier.is_empty()
        and doubt.crosses(stage, leg)
        and leg.is_alike(flow, 0)
        and holds(reached, leg.start()) {
      holds(reached, leg.end())
    }
  } by {
    stays_held(flow, doubt, stage, reached, leg, stage.stretch.missing)
  }

  reached.into_list()
}

// Where the pairs can be after a gap whose erased reports stay missing, and whose others are the
// same on both paths.
fn fill_partly(
  flow: Flow,
  doubt: Doubt,
  stage: Stage,
  erased: Int,
  blocks: [Block],
) -> List<Block> {
  require 0 <= erased <= stage.stretch.missing
  claim every leg: Leg {
    if doubt.crosses(stage, leg) and leg.is_alike(flow, erased) and has_pair(blocks, leg.start()) {
      has_pair(result, leg.end())
    }
  }

  head = stage.part(erased)
  tail = stage.part(stage.stretch.missing - erased)
  parted = blocks.map(block => fill_freely(doubt, head, block))
  filled = fill_alike(flow, doubt, tail, pairs.merge(parted))
  prove every leg: Leg {
    if doubt.crosses(stage, leg) and leg.is_alike(flow, erased) and has_pair(blocks, leg.start()) {
      has_pair(filled, leg.end())
    }
  } by {
    // The leg is cut in two where the erased numbers end.
    before = Leg { pairs: leg.pairs[..erased + 1] }
    after = Leg { pairs: leg.pairs[erased..] }

    // The first piece crosses the erased numbers, and the second goes on from it alike.
    prove doubt.crosses(head, before) and before.start() == leg.start()
    prove doubt.crosses(tail, after) and after.is_alike(flow, 0) and after.start() == before.end()
  }

  filled
}

// Adds the blocks that are one report on from the frontier, and returns those that are new.
fn advance(
  flow: Flow,
  doubt: Doubt,
  window: Window,
  edit reached: Set<Block>,
  frontier: [Block],
) -> List<Block> {
  proved require is_explored(flow, doubt, window, reached, frontier)
  claim is_explored(flow, doubt, window, reached, result)
  claim every block in old reached { reached.has(block) }
  claim every from: Pair, to: Pair {
    if holds(old reached, from) and doubt.moves_alike(flow, window, from, to) { holds(reached, to) }
  }

  var fresh = List<Block>()
  moved = frontier.flat_map(block => after_each_report(flow, doubt, window, block))
  prove every from: Pair, to: Pair {
    if has_pair(frontier, from) and doubt.moves_alike(flow, window, from, to) {
      has_pair(moved, to)
    }
  }

  for at, block in moved {
    invariant every known in old reached { reached.has(known) }
    invariant every known in moved[..at] { reached.has(known) }
    invariant every known in reached { (old reached).has(known) or fresh.has(known) }

    if reached.add(block) { fresh.push(block) }
  }

  fresh
}

// Returns a block for each report that both paths could issue next.
fn after_each_report(flow: Flow, doubt: Doubt, window: Window, block: Block) -> List<Block> {
  claim every from: Pair, to: Pair {
    if block.has(from) and doubt.moves_alike(flow, window, from, to) { has_pair(result, to) }
  }

  split_by_report(flow, move_both(doubt, window, block))
}

// Where the pairs can be once each path has taken one step, whatever they report. The nodes aren't
// put in order.
fn move_both(doubt: Doubt, window: Window, block: Block) -> Block {
  Block {
    running: successors(doubt.running, window, block.running),
    avoiding: successors(doubt.avoiding, window, block.avoiding),
  }
}

fn successors(links: [List<Int>], window: Window, nodes: [Int]) -> List<Int> {
  claim every from in nodes {
    every to: Int {
      if is_link(links, from, to) and window.has(to) { result.has(to) }
    }
  }

  var found = List<Int>()
  found.reserve(2 * nodes.size)
  for from in nodes {
    for to in links[from] {
      if window.has(to) { found.push(to) }
    }
  }

  found
}

// Keeps the pairs whose nodes report alike, in a block for each report.
fn split_by_report(flow: Flow, block: Block) -> List<Block> {
  claim every pair: Pair {
    if block.has(pair) and report_alike(flow, pair.one, pair.other) { has_pair(result, pair) }
  }

  var alike = List<Block>()

  // Most blocks have only a few running nodes, and then a Map costs more than it saves.
  if block.running.size <= 8 {
    for at, one in block.running {
      invariant every done in block.running[..at] {
        every pair: Pair {
          if block.has(pair)
              and report_alike(flow, pair.one, pair.other)
              and report_alike(flow, pair.one, done) {
            has_pair(alike, pair)
          }
        }
      }

      if block.running[..at].any(node => reports_as(flow, node, one))
          or not block.avoiding.any(node => reports_as(flow, node, one)) {
        continue
      }

      running = block.running.filter(node => reports_as(flow, node, one))
      alike.push(Block.new(running, block.avoiding.filter(node => reports_as(flow, node, one))))
    }

    return alike
  }

  others = by_event(flow, block.avoiding)
  ones = by_event(flow, block.running)
  for event, running in ones {
    invariant every pair: Pair {
      if block.has(pair) and report_alike(flow, pair.one, pair.other) {
        _rest.has(flow.nodes[pair.one].event) or has_pair(alike, pair)
      }
    }

    if others.get(event) is some(avoiding) { alike.push(Block.new(running, avoiding)) }
  }

  alike
}

fn by_event(flow: Flow, nodes: [Int]) -> Map<Int, List<Int>> {
  claim every node in nodes {
    0 <= node < flow.nodes.size
      and result.get(flow.nodes[node].event) is some(group)
      and group.has(node)
  }

  var groups = Map<Int, List<Int>>()
  for node in nodes { groups.get_or_insert(flow.nodes[node].event, []).push(node) }
  groups
}

fn reports_as(flow: Flow, node: Int, other: Int) -> Bool {
  flow.nodes[node].event == flow.nodes[other].event
}

// Where the pairs can be once the report that ends the stage has been issued. `leads` are the next
// stage's.
fn close(
  flow: Flow,
  doubt: Doubt,
  stage: Stage,
  next: Stage,
  leads: Set<Int>,
  block: Block,
) -> Block {
  claim every from: Pair, to: Pair {
    if block.has(from) and doubt.closes(stage, next, from, to) {
      result.has(to) or is_far(flow, doubt, leads, to)
    }
  }

  running = enter(doubt.running, stage, next, block.running)
    .filter(node => flow.nodes[node].step >= doubt.step or leads.has(node))

  if running.is_empty() { return Block { running, avoiding: [] } }
  Block.new(running, enter(doubt.avoiding, stage, next, block.avoiding))
}

// After a step's report, every entry of the next stage is a node that issues that report.
fn enter(links: [List<Int>], stage: Stage, next: Stage, nodes: [Int]) -> List<Int> {
  claim every from in nodes {
    every to in next.entries {
      if is_closing(links, stage, from, to) { result.has(to) }
    }
  }

  if stage.stretch.event is none { return nodes.filter(node => next.entries.has(node)) }
  var entered = List<Int>()
  for from in nodes {
    for to in links[from] {
      if next.entries.has(to) { entered.push(to) }
    }
  }

  entered
}
