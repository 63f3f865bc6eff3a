// A weighted bipartite graph that gets rid of each cycle as it forms. This is dependent rounding.
//
// Adding to every other edge of a cycle, and taking as much from the rest, keeps each node's total
// weight. That's done until some edge has nothing left, in a direction that's drawn so that no edge
// gains or loses on average.

// `left` and `right` are nodes on the two sides of the graph. No two nodes have the same number.
pub data Edge { left: Size, right: Size, weight: Size } where weight > 0

data Link { parent: Size, weight: Size }

// Each node has a link toward the root of its tree, unless it's the root.
pub type Forest { links: List<Link?> }

pub fn Forest.new(node_count: Size) -> Forest {
  Forest { links: List<Link?>.filled(node_count, none) }
}

// `toss(wins, tries)` has to return true with a chance of `wins` in `tries`.
pub fn Forest.add(edit self, edge: Edge, toss: fn(Size, Size) -> Bool) {
  @make_root(edge.left)

  // The path from the right node starts with an edge that loses what the new one gains.
  var node = edge.right, loses = true, most_gain = Int.max_value(), most_loss = edge.weight
  while @links[node] is some(link) {
    if loses {
      most_gain = min(most_gain, link.weight)
    } else {
      most_loss = min(most_loss, link.weight)
    }

    (node, loses) = (link.parent, not loses)
  }

  var gain = 0
  if node == edge.left {
    gain = if toss(most_loss, most_loss + most_gain) { most_gain } else { -most_loss }
    @shift_path(edge.right, -gain)
  }

  @set_link(edge.left, edge.right, edge.weight + gain)
}

// Returns the next node on the way to the root. Each edge joins some node to its parent.
pub fn Forest.parent(self, node: Size) -> Size? { @links[node]?.parent }

// Removes the edge from the node to its parent, and returns its weight.
pub fn Forest.cut(edit self, node: Size) -> Size {
  @links[node].take()?.weight else panic("a root has no edge to cut")
}

fn Forest.make_root(edit self, root: Size) {
  var node = root, next = @links[root].take()
  while next is some(link) {
    next = replace(edit @links[link.parent], Link { parent: node, weight: link.weight })
    node = link.parent
  }
}

// Adds the amount to the first edge on the way to the root, takes it from the second, and so on.
fn Forest.shift_path(edit self, start: Size, amount: Int) {
  var node = start, change = amount
  while @links[node] is some(link) {
    @set_link(node, link.parent, link.weight + change)
    (node, change) = (link.parent, -change)
  }
}

fn Forest.set_link(edit self, node: Size, parent: Size, weight: Size) {
  @links[node] = if weight > 0 { Link { parent, weight } } else { none }
}
