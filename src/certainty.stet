// Decides whether some gaps are sure to settle a doubt.
//
// They aren't just if two consistent paths, of which one runs the step and the other avoids it, can
// fill those gaps with the same reports. So this follows every such pair of paths through the
// record. The steps that can follow a node all report differently, so two paths that are together
// can only part in a gap that isn't asked for.
import ./consistency { Stretch }
import ./flow { Flow }
import ./nearby { Window, spread }
import ./pairs { Block }
import ./trace { Trace }

// A stretch, the span of the nodes that consistent paths have in it, and those that they enter by.
data Stage { stretch: Stretch, window: Window, entries: Set<Int> }

// What the searches for all doubts share.
pub type Survey { stages: List<Stage> }

pub fn Survey.new(trace: Trace) -> Survey {
  Survey { stages: List.filled_by(trace.stretches.size, at => stage_of(trace, at)) }
}

fn stage_of(trace: Trace, at: Int) -> Stage {
  stretch = trace.stretches[at]
  nodes = trace.nodes_within(at, stretch.room)
  (some(low), some(high)) =
    (nodes.min(), nodes.max()) else panic("some path gets through every stretch")

  Stage { stretch, window: Window { low, high }, entries: Set.of(trace.nodes_within(at, 0)) }
}

// A step, with the edges that are open to a path that runs it, and to one that avoids it.
pub type Doubt { step: Int, running: List<List<Int>>, avoiding: List<List<Int>> }

pub fn Doubt.new(flow: Flow, step: Int) -> Doubt {
  running = List.filled_by(flow.next.size, from => {
    flow.next[from].filter(to => not (flow.nodes[from].step < step < flow.nodes[to].step))
  })

  avoiding = flow.next.map(targets => targets.filter(to => flow.nodes[to].step != step))
  Doubt { step, running, avoiding }
}

// `asked` has the stretches whose missing numbers are to be sent again.
pub fn Survey.is_sure(self, flow: Flow, doubt: Doubt, asked: Set<Int>) -> Bool {
  var blocks = List<Block>()
  last = @stages.size - 1
  for at, stage in @stages {
    // Two paths that meet after the step can stay together to the end.
    met = pairs.meetings(blocks)
    if met.any(node => flow.nodes[node].step > doubt.step) { return false }
    if at < last and asked.has(at) {
      blocks = close(doubt, stage, @stages[at + 1], fill_alike(flow, doubt, stage, blocks))
      continue
    }

    for node in stage.entries {
      if flow.nodes[node].step < doubt.step and not met.has(node) {
        blocks.push(Block { running: [node], avoiding: [node] })
      }
    }

    blocks = blocks.map(block => fill_freely(doubt, stage, block))
    if at < last { blocks = close(doubt, stage, @stages[at + 1], blocks) }
  }

  not blocks.any(block => block.running.any(node => flow.nodes[node].step >= doubt.step))
}

// Where the pairs can be after a gap whose reports stay missing.
fn fill_freely(doubt: Doubt, stage: Stage, block: Block) -> Block {
  Block.new(
    spread(doubt.running, stage.window, block.running, stage.stretch.room).keys(),
    spread(doubt.avoiding, stage.window, block.avoiding, stage.stretch.room).keys(),
  )
}

// Where the pairs can be after a gap that both paths fill with the same reports. The shortest lists
// of reports come first, so a block that's met again has no more room left than it had before.
fn fill_alike(flow: Flow, doubt: Doubt, stage: Stage, blocks: [Block]) -> List<Block> {
  var reached = Set.of(blocks), frontier = copy blocks, used = 0
  while used < stage.stretch.room and not frontier.is_empty() {
    var fresh = List<Block>()
    for block in frontier.flat_map(each => after_each_report(flow, doubt, stage.window, each)) {
      if reached.add(block) { fresh.push(block) }
    }

    frontier = fresh
    used += 1
  }

  reached.keys()
}

// Returns a block for each report that both paths could issue next.
fn after_each_report(flow: Flow, doubt: Doubt, window: Window, block: Block) -> List<Block> {
  others = next_by_event(flow, doubt.avoiding, window, block.avoiding)
  var moved = List<Block>()
  for event, running in next_by_event(flow, doubt.running, window, block.running) {
    if others.get(event) is some(avoiding) { moved.push(Block.new(running, avoiding)) }
  }

  moved
}

fn next_by_event(
  flow: Flow,
  links: [List<Int>],
  window: Window,
  nodes: [Int],
) -> Map<Int, List<Int>> {
  var groups = Map<Int, List<Int>>()
  for from in nodes {
    for to in links[from] {
      if window.has(to) { groups.get_or_insert(flow.nodes[to].event, []).push(to) }
    }
  }

  groups
}

// Where the pairs can be once the report that ends the stage has been issued.
fn close(doubt: Doubt, stage: Stage, next: Stage, blocks: [Block]) -> List<Block> {
  pairs.merge(
    blocks.map(
      block => Block.new(
        enter(doubt.running, stage, next, block.running),
        enter(doubt.avoiding, stage, next, block.avoiding),
      )
    )
  )
}

// After a step's report, every entry of the next stage is a node that issues that report.
fn enter(links: [List<Int>], stage: Stage, next: Stage, nodes: [Int]) -> List<Int> {
  if stage.stretch.event is none { return nodes.filter(node => next.entries.has(node)) }
  nodes.flat_map(from => links[from].filter(to => next.entries.has(to)))
}
