// Ranks the missing ranges by the doubts that they could settle.
//
// Divide the consistent paths into those that run a doubtful step and those that avoid it. A range
// could settle the doubt just if one side can fill it with a list of reports that the other can't.
// That may be so even if the step's own report can't be in the range. The last range has no end, so
// no list fills it: more may follow whatever has arrived, until the run has finished.
import graph { Graph }
import parallel
import ./flow { Flow }
import ./marks { Mark }
import ./regions { Layer, Region }
import ./trace { Trace }

pub data Prospect { stretch: Int, doubts: List<Int> }

// Has a prospect for each stretch with missing numbers. Among equals, the shorter range comes
// first, and then the earlier one.
pub fn rank(flow: Flow, trace: Trace, marks: [Mark], batch_size: BatchSize = 32) -> List<Prospect> {
  // No range is left out or made up.
  claim every at in 0..trace.stretches.size {
    (trace.stretches[at].missing > 0) == result.any(prospect => prospect.stretch == at)
  }

  claim every prospect in result { 0 <= prospect.stretch < trace.stretches.size }

  // They're in rank order, and so none comes twice.
  claim every j in 0..result.size {
    every i in 0..j { outranks(trace, result[i], result[j]) }
  }

  var prospects = List.filled_by(trace.stretches.size, stretch => Prospect { stretch, doubts: [] })
  for region in regions.split(flow, trace) {
    doubts = region.doubts(marks)
    if doubts.is_empty() { continue }
    for at, settled in weigh(flow, trace, region, doubts, batch_size) {
      prospects[region.start + at].doubts = settled
    }
  }

  prospects.retain(prospect => trace.stretches[prospect.stretch].missing > 0)
  prospects.sort_by(prospect => (-prospect.doubts.size, trace.stretches[prospect.stretch].missing))
  prospects
}

pub spec fn outranks(trace: Trace, one: Prospect, other: Prospect) -> Bool {
  if one.doubts.size != other.doubts.size { return one.doubts.size > other.doubts.size }
  first = trace.stretches.get(one.stretch) else return false
  second = trace.stretches.get(other.stretch) else return false
  if first.missing != second.missing {
    first.missing < second.missing
  } else {
    one.stretch < other.stretch
  }
}

// Returns the doubts that each of the region's stretches could settle.
fn weigh(
  flow: Flow,
  trace: Trace,
  region: Region,
  doubts: [Int],
  batch_size: BatchSize,
) -> List<List<Int>> {
  // The steps that can follow a node all report differently, so a full record fits only one path.
  stretches = trace.stretches[region.start..region.end]
  if stretches.count(stretch => stretch.missing > 0) == 1 {
    return stretches.map(stretch => if stretch.missing > 0 { copy doubts } else { [] })
  }

  layers = region.layers(flow, trace)
  batches = doubts.chunks(batch_size).list()
  var settled = List.filled(layers.size, List<Int>())
  for index, answers in parallel.map(batches, batch => weigh_batch(layers, Batch.new(batch))) {
    for at, lanes in answers {
      for lane, doubt in batches[index] {
        if ((lanes >> lane) & 1) == 1 { settled[at].push(doubt) }
      }
    }
  }

  settled
}

// Returns a word for each layer, with a bit for each of the batch's doubts that it could settle.
fn weigh_batch(layers: [Layer], batch: Batch) -> List<u64> {
  entries = entry_lanes(layers, batch)
  exits = exit_lanes(layers, batch)
  List.filled_by(layers.size, at => search(layers[at], batch, entries[at], exits[at]))
}

// Doubts are weighed up to 32 at a time. In a word of lanes, bit n stands for the paths that run
// the batch's nth doubt, and bit 32 + n for those that avoid it.
pub type BatchSize = Int where 1 <= it <= 32

const low_half: u64 = 0xffff_ffff

fn both_sides(doubts: u64) -> u64 { doubts | (doubts << 32) }
fn either_side(lanes: u64) -> u64 { (lanes | (lanes >> 32)) & low_half }
fn one_side_only(lanes: u64) -> u64 { (lanes ^ (lanes >> 32)) & low_half }

// `earlier[n]` has a bit for each doubt that comes before step `first + n`.
type Batch { first: Int, earlier: List<u64>, all: u64 }

fn Batch.new(doubts: [Int]) -> Batch {
  var earlier = List<u64>(), all: u64 = 0
  for doubt in doubts {
    earlier.grow_to(doubt - doubts[0] + 1, all)
    all = (all << 1) | 1
  }

  Batch { first: doubts[0], earlier, all }
}

fn Batch.before(self, step: Int) -> u64 {
  if step < @first {
    0
  } else if step - @first < @earlier.size {
    @earlier[step - @first]
  } else {
    @all
  }
}

// The lanes that may move between two steps. A path that runs a doubt can't leap over it, and one
// that avoids it can't land on it.
fn Batch.crossing(self, from: Int, to: Int) -> u64 {
  leapt = @before(to) & ~@before(from + 1)
  landed_on = @before(to + 1) & ~@before(to)
  ~(leapt | (landed_on << 32))
}

// The lanes that may end at a step. A path that runs a doubt has to have got that far.
fn Batch.ending(self, step: Int) -> u64 { @before(step + 1) | (@all << 32) }

// For each layer and node, the lanes whose paths can be there as the stretch begins.
fn entry_lanes(layers: [Layer], batch: Batch) -> List<List<u64>> {
  var entries = layers.map(layer => List.filled(layer.nodes.size, u64(0)))
  entries[0][0] = both_sides(batch.all)
  for at, layer in layers {
    reached = spread(layer, layer.next, batch, entries[at])
    for exit in layer.exits {
      to = exit.to else continue
      entries[at + 1][to] |= reached[exit.from]
        & batch.crossing(layer.nodes[exit.from].step, exit.to_step)
    }
  }

  entries
}

// For each layer and node, the lanes whose paths can leave the stretch there and explain the rest.
fn exit_lanes(layers: [Layer], batch: Batch) -> List<List<u64>> {
  var exits = layers.map(layer => List.filled(layer.nodes.size, u64(0))), later = List<u64>()
  for at, layer in reverse layers {
    for exit in layer.exits {
      beyond = if exit.to is some(to) { later[to] } else { batch.ending(exit.to_step) }
      exits[at][exit.from] |= beyond & batch.crossing(layer.nodes[exit.from].step, exit.to_step)
    }

    later = spread(layer, layer.previous, batch, exits[at])
  }

  exits
}

// Carries lanes along the links, in either direction, as far as the layer's missing numbers allow.
fn spread(layer: Layer, links: Graph, batch: Batch, starts: [u64]) -> List<u64> {
  var reached = copy starts, fresh = List.filled(starts.size, u64(0))
  var frontier = threads_of(starts), distance = 0
  while distance < layer.missing and not frontier.is_empty() {
    distance += 1
    var touched = List<Int>()
    for thread in frontier {
      here = layer.nodes[thread.node].step
      for node in links.successors(thread.node) {
        there = layer.nodes[node].step
        gained = thread.lanes & batch.crossing(min(here, there), max(here, there)) & ~reached[node]
        if gained == 0 { continue }
        if fresh[node] == 0 { touched.push(node) }
        fresh[node] |= gained
        reached[node] |= gained
      }
    }

    frontier = touched.map(node => Thread { node, lanes: replace(edit fresh[node], 0) })
  }

  reached
}

// A node, and the lanes whose paths can be at it.
data Thread { node: Int, lanes: u64 }

fn threads_of(lanes: [u64]) -> List<Thread> {
  List
    .filled_by(lanes.size, node => Thread { node, lanes: lanes[node] })
    .filter(thread => thread.lanes != 0)
}

// Tries the lists of reports that could fill the layer, shortest first, and returns the doubts for
// which some list suits only one side. A list is represented by the threads that it leads to.
fn search(layer: Layer, batch: Batch, entries: [u64], exits: [u64]) -> u64 {
  var settled: u64 = 0, visited = Visited {}, length = 0
  var level: List<List<Thread>> = [threads_of(entries)]
  while not level.is_empty() and settled != batch.all {
    var longer = List<List<Thread>>()
    for threads in level {
      settled |= if layer.is_endless {
        settled_onward(layer, batch, threads)
      } else {
        settled_in_gap(threads, exits)
      }

      wanted = visited.add(threads) & ~settled
      if length < layer.missing and wanted != 0 {
        longer.append(after_each_report(layer, batch, threads, both_sides(wanted)))
      }
    }

    level = longer
    length += 1
  }

  settled
}

// Returns the doubts that a list settles, if it's all that its gap holds.
fn settled_in_gap(threads: [Thread], exits: [u64]) -> u64 {
  var accepted: u64 = 0
  for thread in threads { accepted |= thread.lanes & exits[thread.node] }
  one_side_only(accepted)
}

// Returns the doubts that a list in the last range settles, along with what may follow it. It's
// judged once it leaves a single node, as it does when the run finishes, if not before. Further
// reports then fit only one path, so they can settle every later doubt.
fn settled_onward(layer: Layer, batch: Batch, threads: [Thread]) -> u64 {
  [thread] = threads else return 0
  later = batch.all & ~batch.before(layer.nodes[thread.node].step + 1)
  one_side_only(thread.lanes) | later
}

// Returns the threads that are left after each report that could come next, in order of their
// nodes.
fn after_each_report(
  layer: Layer,
  batch: Batch,
  threads: [Thread],
  wanted: u64,
) -> List<List<Thread>> {
  var moved = List<Thread>()
  for thread in threads {
    for node in layer.next.successors(thread.node) {
      crossing = batch.crossing(layer.nodes[thread.node].step, layer.nodes[node].step)
      lanes = thread.lanes & wanted & crossing
      if lanes != 0 { moved.push(Thread { node, lanes }) }
    }
  }

  moved.sort_by(thread => (layer.nodes[thread.node].event, thread.node))
  var groups = List<List<Thread>>()
  for group in moved.chunks_by(thread => layer.nodes[thread.node].event) {
    var merged = List<Thread>()
    for thread in group {
      if edit merged.last() is some(last) and last.node == thread.node {
        last.lanes |= thread.lanes
      } else {
        merged.push(thread)
      }
    }

    groups.push(merged)
  }

  groups
}

// The lanes that each set of nodes has been met with. This is what keeps the search from trying
// exponentially many lists: two that leave a doubt's threads the same have the same future for it.
type Visited { met: Map<List<Int>, List<List<u64>>> = Map() }

// Returns the doubts for which these threads are new.
fn Visited.add(edit self, threads: [Thread]) -> u64 {
  var new: u64 = 0
  for thread in threads { new |= either_side(thread.lanes) }
  edit earlier = @met.get_or_insert(threads.map(thread => thread.node), [])
  for lanes in earlier {
    var differing: u64 = 0
    for at, thread in threads { differing |= either_side(thread.lanes ^ lanes[at]) }
    new &= differing
  }

  if new != 0 { earlier.push(threads.map(thread => thread.lanes)) }
  new
}
