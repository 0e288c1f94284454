type Small = Int where 0 <= it <= 11

test "reach finds just what spread does, in a narrow window or a wide one" (
  edges: List<(Small, Small)>,
  starts: List<Small>,
  limit: Small,
) {
  var links = List.filled(12, List<Int>())
  for (from, to) in edges { links[from].push(to) }
  window = Window { low: 2, high: each(9, 100_000) }
  inside = starts.map(node => Int(node)).filter(node => window.has(node))
  expect reach(links, window, inside, limit).sorted()
    == spread(links, window, inside, limit).keys().sorted()
}
