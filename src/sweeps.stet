// Finds which gaps a doubt can do without, with no new search for each gap. whittling.stet
// chooses between this and the searches.
//
// For the start of each stage, one sweep has the pairs that two paths can get to, and another has
// the pairs from which they can go on to the end. A gap is needed if leaving it out would join the
// two. Leaving it out only adds pairs, so a sweep is redone just as far as it changes, and only
// when it's next read. Gaps of one length come from the last to the first, and take one sweep each
// way.
//
// The sweeps aren't proved. `is_sure` checks what they keep.
part of certainty

// How many nodes before the step the first sifting begins, and how many times further each next one
// does. It goes deep in few tries, since it can't build on the last one.
const first_sift_depth = 32
const sift_growth = 8

// Returns `asked`, and those of `spare` that can't be left out. Together they have to be enough.
fn whittle_by_sifting(
  flow: Flow,
  survey: Survey,
  doubt: Doubt,
  region: Region,
  asked: Set<Int>,
  spare: [Int],
) -> Set<Int> {
  claim every at in result { asked.has(at) or spare.has(at) }
  claim not survey.has_rivals(flow, doubt, result)

  var kept = asked, depth = first_sift_depth, has_sifted_all = false
  loop {
    floor = doubt.floor(depth)
    if not survey.is_sure(flow, doubt, kept, floor) {
      if has_sifted_all { panic("a sifting of the whole plan keeps enough") }
      scope = Scope.at_depth(depth)
      kept = Set.of(survey.sift(flow, doubt, region, asked, spare, scope)).union(asked)
      has_sifted_all = min(scope.before, scope.after) >= flow.nodes.size
    } else if floor == 0 {
      return kept
    }

    depth *= sift_growth
  }
}

// How many nodes before a step, and after it, a sifting follows the path that runs it.
data Scope { before: Int, after: Int }

// Looking further after the step costs most, and is needed least.
const nodes_before_per_node_after = 4
const fewest_nodes_after = 64

fn Scope.at_depth(depth: Int) -> Scope {
  Scope { before: depth, after: max(depth / nodes_before_per_node_after, fewest_nodes_after) }
}

// The stage at which the region's sweeps stop. That's the one after it, except that the numbers
// after the last report can't be asked for, and so are never swept.
fn Survey.stop_of(self, region: Region) -> Int { min(region.end, @stages.size - 1) }

// Tries leaving out each of `spare` in turn, and returns those that have to stay. It only finds the
// paths that part and meet again within `scope`, so it may leave out too much.
fn Survey.sift(
  self,
  flow: Flow,
  doubt: Doubt,
  region: Region,
  asked: Set<Int>,
  spare: [Int],
  scope: Scope,
) -> List<Int> {
  claim every at in result { spare.has(at) }

  is_near = doubt.surroundings(scope)
  confined = doubt.confined(is_near, doubt.floor(scope.before))
  ground = Ground {
    flow,
    stages: @stages[region.start..=@stop_of(region)],
    erasures: @erasures[region.start..=@stop_of(region)],
    doubt: confined,
    reversed: confined.reversed(),
    is_near,
  }

  var sieve = Sieve.new(ground, region.has(@stages.size - 1)), needed = List<Int>()
  for at in asked.keys() + spare {
    if region.has(at) { sieve.is_known[at - region.start] = true }
  }

  for at in spare {
    if not sieve.leave_out(ground, at - region.start) { needed.push(at) }
  }

  needed
}

// The path that runs the step keeps near it. The other parts from it there, and may go on anywhere.
fn Doubt.confined(self, is_near: [Bool], floor: Int) -> Doubt {
  Doubt {
    step: @step,
    nodes: @nodes,
    running: List.filled_by(
      @running.size,
      from => @running[from].filter(to => is_near[from] and is_near[to]),
    ),
    avoiding: List.filled_by(@avoiding.size, from => @avoiding[from].filter(_ => from >= floor)),
  }
}

fn Doubt.reversed(self) -> Doubt {
  Doubt { ..self, running: reversed_links(@running), avoiding: reversed_links(@avoiding) }
}

fn reversed_links(links: [List<Int>]) -> List<List<Int>> {
  var sources = List.filled(links.size, List<Int>())
  for from, targets in links {
    for to in targets { sources[to].push(from) }
  }

  sources
}

// Those after the step are counted along the edges, since a timeout may be far down the listing.
fn Doubt.surroundings(self, scope: Scope) -> List<Bool> {
  var is_near = List.filled(@running.size, false)
  is_near[@floor(scope.before)..@nodes[0]].fill(true)
  after = spread(@running, Window { low: 0, high: @running.size }, @nodes, scope.after)
  for node in after.keys().first_items(scope.after) { is_near[node] = true }

  is_near
}

// What stays the same as gaps are left out. The last stage is the one where the sweeps stop.
data Ground {
  flow: read Flow,
  stages: [Stage],
  erasures: [Int],
  doubt: read Doubt,
  reversed: Doubt,
  is_near: List<Bool>,
}

// The pairs at the start of each stage. They're stale if they've grown, or the stage that they go
// on to has been left out, since they were last taken through it.
data Sweep { pairs: List<List<Block>>, is_stale: List<Bool> }

fn Sweep.new(size: Int) -> Sweep {
  Sweep { pairs: List.filled(size, List<Block>()), is_stale: List.filled(size, true) }
}

// `blocks` has every pair that was apart there, so counting them shows whether any is new.
fn Sweep.grow(edit self, at: Int, take blocks: List<Block>) {
  if pairs.count_apart(blocks) == pairs.count_apart(@pairs[at]) { return }
  @pairs[at] = blocks
  @is_stale[at] = true
}

// `forward` is up to date as far as the stage `forward_to`, and `backward` back to `backward_to`.
data Sieve {
  is_known: List<Bool>,  // for each stage, whether its gap is still kept, or it has none
  forward: Sweep,
  backward: Sweep,
  forward_to: Int,
  backward_to: Int,
}

fn Sieve.new(ground: Ground, is_endless: Bool) -> Sieve {
  size = ground.stages.size
  var backward = Sweep.new(size)
  if is_endless {
    // Both paths may halt after the last report, so they needn't meet again.
    entries = ground.stages[size - 1].entries.keys()
    step = ground.doubt.step
    backward.pairs[size - 1] = ground.tidy(size - 1, [
      Block {
        running: entries.filter(node => ground.flow.nodes[node].step >= step),
        avoiding: entries.filter(node => ground.flow.nodes[node].step != step),
      },
    ])
  }

  Sieve {
    is_known: ground.stages.map(stage => stage.stretch.missing == 0),
    forward: Sweep.new(size),
    backward,
    forward_to: 0,
    backward_to: size - 1,
  }
}

// Returns false, and keeps the gap, if two paths could then differ about the step.
fn Sieve.leave_out(edit self, ground: Ground, at: Int) -> Bool {
  @sweep_backward(ground, at + 1)
  reached = ground.pull(at, false, @backward.pairs[at + 1])
  if reached.any(block => ground.may_part(at, block)) { return false }
  before = ground.tidy(at, reached)
  if not before.is_empty() {
    @sweep_forward(ground, at)
    if pairs.overlap(before, @forward.pairs[at]) { return false }
  }

  @is_known[at] = false
  @forward.is_stale[at] = true
  @forward_to = min(@forward_to, at)
  @backward.is_stale[at + 1] = false
  @backward.grow(at, before)
  @backward_to = at
  true
}

fn Sieve.sweep_forward(edit self, ground: Ground, to: Int) {
  while @forward_to < to {
    at = @forward_to
    if replace(edit @forward.is_stale[at], false) {
      reached = ground.push(at, @is_known[at], @forward.pairs[at])
      @forward.grow(at + 1, ground.tidy(at + 1, reached))
    }

    @forward_to += 1
  }
}

fn Sieve.sweep_backward(edit self, ground: Ground, to: Int) {
  while @backward_to > to {
    at = @backward_to - 1
    if replace(edit @backward.is_stale[at + 1], false) {
      reached = ground.pull(at, @is_known[at], @backward.pairs[at + 1])
      @backward.grow(at, ground.tidy(at, reached))
    }

    @backward_to -= 1
  }
}

// Whether the block has two paths that are still together before the step, as the stage begins.
fn Ground.may_part(self, at: Int, block: Block) -> Bool {
  running = block.running.filter(node => node < @doubt.nodes[0] and @stages[at].entries.has(node))
  not running.is_empty() and not Block.new(running, block.avoiding).meetings().is_empty()
}

// Where the pairs can be after the stage, along with any that part in it.
fn Ground.push(self, at: Int, is_known: Bool, blocks: [Block]) -> List<Block> {
  stage = @stages[at]
  var begun = copy blocks
  if not is_known or @erasures[at] > 0 {
    begun = with_partings(@flow, @doubt, stage.entries.filter(node => @is_near[node]), begun)
  }

  filled = if not is_known {
    begun.map(block => fill_freely(@doubt, stage, block))
  } else if @erasures[at] == 0 {
    fill_alike(@flow, @doubt, stage, begun)
  } else {
    fill_partly(@flow, @doubt, stage, @erasures[at], begun)
  }

  if stage.stretch.event is none { return filled }
  filled.map(block => move_both(@doubt, @stages[at + 1].window, block))
}

// Where pairs can be before the stage, if after it they're in `blocks`, or together past the step.
fn Ground.pull(self, at: Int, is_known: Bool, blocks: [Block]) -> List<Block> {
  stage = @stages[at]
  var reached = copy blocks
  met = Set.of(blocks.flat_map(block => block.meetings()))
  for node in @stages[at + 1].entries {
    if @is_near[node] and @flow.nodes[node].step > @doubt.step and not met.has(node) {
      reached.push(Block { running: [node], avoiding: [node] })
    }
  }

  if stage.stretch.event is not none {
    reached = reached.map(block => move_both(@reversed, stage.window, block))
  }

  unseen = if is_known { @erasures[at] } else { stage.stretch.missing }
  if unseen < stage.stretch.missing {
    // Going back, it's the nodes that the paths leave that report alike, and not those they get to.
    last = reached.flat_map(block => split_by_report(@flow, block))
    tail = stage.part(stage.stretch.missing - unseen - 1)
    for block in fill_alike(@flow, @reversed, tail, last) {
      reached.push(move_both(@reversed, stage.window, block))
    }
  }

  if unseen == 0 { return reached }
  head = stage.part(unseen)
  reached.map(block => fill_freely(@reversed, head, block))
}

// Keeps the pairs that can begin the stage. Those that are together needn't be kept, since `push`
// and `pull` add them again.
fn Ground.tidy(self, at: Int, take blocks: List<Block>) -> List<Block> {
  // These are looked up so often that bits pay for themselves.
  low = @stages[at].window.low
  var entries = BitSet.new()
  for node in @stages[at].entries { entries.add(node - low) }
  for edit block in blocks {
    block.running.retain(node => @is_near[node] and entries.has(node - low))
    if not block.running.is_empty() { block.avoiding.retain(node => entries.has(node - low)) }
  }

  blocks.retain(block => block.running.size > 1 or block.running != block.avoiding)
  pairs.merge(blocks)
}
