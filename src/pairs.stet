// A set of pairs of nodes, held as blocks, since listing the pairs would take the square of the
// plan's size.

// Pairs each of `running` with each of `avoiding`. `new` and `merge` sort both, as they have to be
// for blocks to be compared, or for their meetings to be found.
pub data Block { running: List<Int>, avoiding: List<Int> }

pub spec data Pair { one: Int, other: Int }

pub spec fn Block.has(self, pair: Pair) -> Bool {
  @running.has(pair.one) and @avoiding.has(pair.other)
}

pub spec fn has_pair(blocks: [Block], pair: Pair) -> Bool {
  any block in blocks { block.has(pair) }
}

pub fn Block.new(take running: List<Int>, take avoiding: List<Int>) -> Block {
  Block { running: in_order(running), avoiding: in_order(avoiding) }
}

fn in_order(take nodes: List<Int>) -> List<Int> {
  claim every node: Int { result.has(node) == (old nodes).has(node) }

  // Where many nodes lie close together, ticking them off is quicker than sorting them.
  if nodes.size > 16
      and (nodes.min(), nodes.max()) is (some(low), some(high))
      and high - low < 16 * nodes.size {
    var is_there = List.filled(high - low + 1, false)
    for at, node in nodes {
      invariant every offset, flag in is_there { not flag or nodes.has(low + offset) }
      invariant every done in nodes[..at] { is_there[done - low] }

      is_there[node - low] = true
    }

    nodes.clear()
    for offset in 0..is_there.size {
      invariant every node: Int {
        nodes.has(node) == (low <= node < low + offset and is_there[node - low])
      }

      if is_there[offset] { nodes.push(low + offset) }
    }

    return nodes
  }

  nodes.sort()
  nodes.dedup()
  nodes
}

// Returns the same pairs, in no more blocks than there are running nodes.
pub fn merge(blocks: [Block]) -> List<Block> {
  claim every pair: Pair {
    if has_pair(blocks, pair) { has_pair(result, pair) }
  }

  var partners = Map<List<Int>, List<Int>>()
  alike = by_holders(blocks)
  for held_by, running in alike {
    invariant every done, nodes in alike {
      _rest.has(done) or every at, block in blocks {
        every one in nodes {
          every other in block.avoiding { not done.has(at) or is_filed(partners, one, other) }
        }
      }
    }

    avoiding = in_order(held_by.flat_map(at => blocks[at].avoiding))
    if not avoiding.is_empty() { file(edit partners, avoiding, running) }
  }

  partners.map((avoiding, running) => Block { running: in_order(running), avoiding })
}

// Groups the running nodes by which of the blocks have them.
fn by_holders(blocks: [Block]) -> Map<List<Int>, List<Int>> {
  claim every at, block in blocks {
    every node in block.running { is_filed(result, node, at) }
  }

  holders = holders_of(blocks)
  var alike = Map<List<Int>, List<Int>>()
  for node, held_by in holders {
    invariant every at, block in blocks {
      every one in block.running {
        holders.get(one) is some(known)
          and known.has(at)
          and (_rest.has(one) or is_filed(alike, one, at))
      }
    }

    file(edit alike, held_by, [node])
  }

  alike
}

fn holders_of(blocks: [Block]) -> Map<Int, List<Int>> {
  claim are_held(result, blocks, blocks.size)

  var holders = Map<Int, List<Int>>()
  for at, block in blocks {
    invariant are_held(holders, blocks, at)

    for i, node in block.running {
      invariant are_held(holders, blocks, at)
      invariant every done in block.running[..i] {
        holders.get(done) is some(known) and known.has(at)
      }

      holders.get_or_insert(node, []).push(at)
    }
  }

  holders
}

spec fn are_held(holders: Map<Int, List<Int>>, blocks: [Block], count: Int) -> Bool {
  every at, block in blocks {
    at >= count
      or every node in block.running { holders.get(node) is some(known) and known.has(at) }
  }
}

// The node is in a group whose key has `item`.
spec fn is_filed(groups: Map<List<Int>, List<Int>>, node: Int, item: Int) -> Bool {
  any key, nodes in groups { key.has(item) and nodes.has(node) }
}

fn file(edit groups: Map<List<Int>, List<Int>>, key: [Int], nodes: [Int]) {
  claim every node: Int, item: Int {
    if is_filed(old groups, node, item) or (key.has(item) and nodes.has(node)) {
      is_filed(groups, node, item)
    }
  }

  groups.get_or_insert(key, []).extend(nodes)
}

// How many pairs of two different nodes some merged blocks have.
pub fn count_apart(merged: [Block]) -> Int {
  merged.sum(block => block.running.size * block.avoiding.size - block.meetings().size)
}

// Whether two lists of merged blocks have a pair in common.
pub fn overlap(ones: [Block], others: [Block]) -> Bool {
  holders = holders_of(others)
  ones.any(block => {
    sharing =
      in_order(block.running.filter_map(node => holders.get(node).map(held_by => held_by[0])))
    sharing.any(at => block.avoiding.any(node => is_among(others[at].avoiding, node)))
  })
}

// The nodes that are paired with themselves.
pub fn Block.meetings(self) -> List<Int> {
  claim every node in result { @running.has(node) and @avoiding.has(node) }

  @running.filter(node => is_among(@avoiding, node))
}

fn is_among(sorted: [Int], node: Int) -> Bool {
  sorted.get(sorted.partition_point(other => other < node)) == node
}
