// Returns the weights of the edges 0-2, 0-3, 1-2 and 1-3, and the odds of the toss.
fn round_square(weights: [Size; 4], wins: Bool) -> (List<Int>, (Int, Int)) {
  pairs: List<(Size, Size)> = [(0, 2), (0, 3), (1, 2), (1, 3)]
  var forest = Forest.new(4), odds = (0, 0)
  for at, (left, right) in pairs {
    forest.add(Edge { left, right, weight: weights[at] }, (chance, tries) => {
      odds = (chance, tries)
      wins
    })
  }

  (pairs.map(((left, right)) => forest.weight(left, right) + forest.weight(right, left)), odds)
}

fn Forest.weight(self, node: Size, parent: Size) -> Int {
  if @links[node] is some(link) and link.parent == parent { link.weight } else { 0 }
}

// On average the last edge gains 3 * 2/5 - 2 * 3/5, which is nothing.
test "a cycle is broken in either direction, at fair odds" {
  expect round_square([2, 3, 5, 7], true) == ([5, 0, 2, 10], (2, 5))
  expect round_square([2, 3, 5, 7], false) == ([0, 5, 7, 5], (2, 5))
}

test "every edge that runs out is removed, even the new one" {
  expect round_square([1, 1, 1, 1], true) == ([2, 0, 0, 2], (1, 2))
  expect round_square([1, 1, 1, 1], false) == ([0, 2, 2, 0], (1, 2))
}

type Few = Int where 0 <= it < 5

test "each node keeps its total weight, and leads to a root" (edges: List<(Few, Few, Few, Bool)>) {
  var forest = Forest.new(10), totals = List.filled(10, 0)
  for (left, right, extra, wins) in edges {
    edge = Edge { left, right: 5 + right, weight: 1 + extra }
    forest.add(edge, (_, _) => wins)
    totals[edge.left] += edge.weight
    totals[edge.right] += edge.weight
  }

  for start in 0..10 {
    var node: Size = start
    for _ in 0..10 { node = forest.parent(node) else node }
    expect forest.parent(node) is none
  }

  for node in 0..10 {
    parent = forest.parent(node) else continue
    weight = forest.cut(node)
    totals[node] -= weight
    totals[parent] -= weight
  }

  expect totals.all(total => total == 0)
}
