type Small = Int where 0 <= it <= 7

fn blocks_of(sides: [(List<Small>, List<Small>)]) -> List<Block> {
  sides.map(((one, other)) => Block.new(one.map(node => Int(node)), other.map(node => Int(node))))
}

fn listed(blocks: [Block]) -> Set<(Int, Int)> {
  var all = Set<(Int, Int)>()
  for block in blocks {
    for one in block.running { all.extend(block.avoiding.map(other => (one, other))) }
  }

  all
}

test "merging keeps just the same pairs" (sides: List<(List<Small>, List<Small>)>) {
  blocks = blocks_of(sides)
  expect listed(merge(blocks)) == listed(blocks)
  expect merge(blocks).size <= Set.of(blocks.flat_map(block => block.running)).size
}

test "the meetings are the pairs of a node with itself" (sides: List<(List<Small>, List<Small>)>) {
  blocks = blocks_of(sides)
  for node in 0..8 {
    expect blocks.any(block => block.meetings().has(node)) == listed(blocks).has((node, node))
  }
}

test "merged blocks are counted and compared by their pairs" (
  sides: List<(List<Small>, List<Small>)>,
  other_sides: List<(List<Small>, List<Small>)>,
) {
  ones = merge(blocks_of(sides))
  others = merge(blocks_of(other_sides))
  expect count_apart(ones) == listed(ones).count(((one, other)) => one != other)
  expect overlap(ones, others) == listed(ones).has_any(listed(others))
}

test "a block's nodes are sorted and listed once, whether or not they lie close together" (
  offsets: List<u8>,
) {
  stride = each(1, 1_000)
  nodes = offsets.map(offset => 5 + stride * offset) + List.filled_by(20, i => 45 - 2 * i)
  expect Block.new(nodes, []).running == Set.of(nodes).keys().sorted()
}
