// A set of pairs of nodes, held as blocks, since listing the pairs would take the square of the
// plan's size.

// Pairs each of `running` with each of `avoiding`. Both are sorted, so blocks can be compared.
pub data Block { running: List<Int>, avoiding: List<Int> }

pub fn Block.new(take running: List<Int>, take avoiding: List<Int>) -> Block {
  Block { running: in_order(running), avoiding: in_order(avoiding) }
}

fn in_order(take nodes: List<Int>) -> List<Int> {
  nodes.sort()
  nodes.dedup()
  nodes
}

// Returns the same pairs, in no more blocks than there are running nodes.
pub fn merge(blocks: [Block]) -> List<Block> {
  var holders = Map<Int, List<Int>>()
  for at, block in blocks {
    for node in block.running { holders.get_or_insert(node, []).push(at) }
  }

  var alike = Map<List<Int>, List<Int>>()
  for node, held_by in holders { alike.get_or_insert(held_by, []).push(node) }

  var partners = Map<List<Int>, List<Int>>()
  for held_by, running in alike {
    avoiding = in_order(held_by.flat_map(at => blocks[at].avoiding))
    if not avoiding.is_empty() { partners.get_or_insert(avoiding, []).extend(running) }
  }

  partners.map((avoiding, running) => Block { running: in_order(running), avoiding })
}

// The nodes that are paired with themselves.
pub fn Block.meetings(self) -> List<Int> { @running.filter(node => is_among(@avoiding, node)) }

fn is_among(sorted: [Int], node: Int) -> Bool {
  sorted.get(sorted.partition_point(other => other < node)) == node
}
