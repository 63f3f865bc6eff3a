// Draws a balanced schedule for one parent, in which each category's chance of each turn is exactly
// its part of the parent's records.
//
// A category has a ticket for each record. Its share grows by `size / total` in every turn, and the
// first whole record of that belongs to its first ticket, the next to its second, and so on. So a
// ticket has a stake in several turns, and the stakes of each ticket and of each turn add up to 1.
//
// The stakes are the edges of a `Forest`, which keeps those sums, and each stake's mean. A leaf's
// one stake is then all that it has, and so all that its neighbor has. So in the end each turn is
// paired with one ticket, by a chance that's just the stake that the ticket had in it. A ticket
// only has stakes in the turns that keep its category within one record of its share.
import ./forest { Edge, Forest }

// The first `total` nodes are the turns, and then come each category's tickets. An edge has a turn
// on its left. Weights are multiplied by `total`, so that they're whole numbers.
type Stakes { categories: List<Category>, total: Size, forest: Forest }

data Category { size: Size, first_ticket: Size }

// Returns the index of the category that gets each turn. `toss(wins, tries)` has to return true
// with a chance of `wins` in `tries`.
pub fn draw(sizes: [Size], toss: fn(Size, Size) -> Bool) -> List<Size> {
  require every size in sizes { size > 0 }

  var stakes = Stakes.new(sizes)
  stakes.add_turns(0, stakes.total, toss)
  stakes.winners()
}

fn Stakes.new(sizes: [Size]) -> Stakes {
  total: Size = sizes.sum()
  var categories = List<Category>(), first_ticket = total
  for size in sizes {
    categories.push(Category { size, first_ticket })
    first_ticket += size
  }

  Stakes { categories, total, forest: Forest.new(2 * total) }
}

// Each half is done apart from the other, and then they're joined. If the turns were just added in
// order, a lone record's cycles would reach back to the start, and that would take quadratic time.
fn Stakes.add_turns(edit self, from: Size, to: Size, toss: fn(Size, Size) -> Bool) {
  decreases to - from

  if to - from <= 1 {
    for turn in from..to { @add_turn(turn, toss) }
    return
  }

  middle = (from + to) / 2
  @add_turns(from, middle, toss)
  held = @hold_back(from, middle)
  @add_turns(middle, to, toss)
  for edge in held { @forest.add(edge, toss) }
}

fn Stakes.add_turn(edit self, turn: Size, toss: fn(Size, Size) -> Bool) {
  for category in @categories {
    // The share may reach a whole record partway through the turn. The rest is the next ticket's.
    ticket = category.ticket_at(turn, @total)
    weight = min(category.size, @total - turn * category.size % @total)
    @forest.add(Edge { left: turn, right: ticket, weight }, toss)
    if weight < category.size {
      @forest.add(Edge { left: turn, right: ticket + 1, weight: category.size - weight }, toss)
    }
  }
}

// Returns the ticket whose share is growing as the turn begins.
fn Category.ticket_at(self, turn: Size, total: Size) -> Size {
  @first_ticket + turn * @size / total
}

// Takes out the stakes in these turns of the tickets that also have a stake in the turn `to`.
fn Stakes.hold_back(edit self, from: Size, to: Size) -> List<Edge> {
  var held = List<Edge>()
  for category in @categories {
    ticket = category.ticket_at(to, @total)
    turn = @forest.parent(ticket) else continue
    held.push(Edge { left: turn, right: ticket, weight: @forest.cut(ticket) })
  }

  for turn in from..to {
    ticket = @forest.parent(turn) else continue
    if ticket == @categories[@owner(ticket)].ticket_at(to, @total) {
      held.push(Edge { left: turn, right: ticket, weight: @forest.cut(turn) })
    }
  }

  held
}

fn Stakes.owner(self, ticket: Size) -> Size {
  @categories.partition_point(category => category.first_ticket <= ticket) - 1
}

fn Stakes.winners(self) -> List<Size> {
  var winners = List<Size?>.filled(@total, none)
  for node in 0..2 * @total {
    other = @forest.parent(node) else continue
    winners[min(node, other)] = @owner(max(node, other))
  }

  winners.map(winner => winner else panic("every turn is paired with a ticket"))
}
