// Draws a balanced schedule for one parent, in which each category's chance of each turn is exactly
// its part of the parent's records.
//
// A category has a ticket for each record. Its share grows by `size / total` in every turn, and the
// first whole record of that belongs to its first ticket, the next to its second, and so on. So a
// ticket has a stake in several turns, and the stakes of each ticket and of each turn add up to 1.
//
// The stakes are the edges of a `Forest`, which keeps those sums, and each stake's mean. A leaf's
// one stake is then all that it has, and so all that its neighbor has. So in the end each turn is
// paired with one ticket, by a chance that's just the stake that the ticket had in it. A ticket
// only has stakes in the turns that keep its category within one record of its share.
//
// The quick method enters some categories together, as bundles.stet explains.
part bundles

import ./forest { Edge, Forest }

// The first `total` nodes are the turns, then come each category's tickets, and then the bundles'.
// An edge has a turn on its left. Weights are multiplied by `total`, so that they're whole numbers.
type Stakes { categories: List<Category>, total: Size, least_bundle: Size?, forest: Forest }

// Its share fills one ticket after another, and each holds a weight of `ticket_weight`.
data Category { size: Size, first_ticket: Size, ticket_weight: Size } where ticket_weight > 0

// A schedule whose turns `from..to` are still to be drawn. The stakes can be added in any order, so
// leaving those until last changes no chances. `held` joins the turns before them to the rest.
pub type Draft { stakes: Stakes, from: Size, to: Size, held: List<Edge> }

// `toss(wins, tries)` has to return true with a chance of `wins` in `tries`. `least_bundle` is the
// fewest categories to make a bundle of, or none for no bundles.
pub fn Draft.new(
  sizes: [Size],
  from: Size,
  to: Size,
  toss: fn(Size, Size) -> Bool,
  least_bundle: Size? = none,
) -> Draft {
  require every size in sizes { size > 0 }
  require from <= to <= sizes.sum()
  require if least_bundle is some(least) { least > 1 }

  var stakes = Stakes.new(sizes, least_bundle)
  stakes.add_turns(stakes.categories, 0, from, toss)
  held = stakes.hold_back(stakes.categories, 0, from)
  stakes.add_turns(stakes.categories, to, stakes.total, toss)
  Draft { stakes, from, to, held }
}

// Returns the index of the category that gets each turn. Each call draws the open turns afresh,
// and with them whether a ticket that spans them is paired before or after.
pub fn Draft.finish(self, toss: fn(Size, Size) -> Bool) -> List<Size> {
  var stakes = copy @stakes
  stakes.add_turns(stakes.categories, @from, @to, toss)
  for edge in @held { stakes.forest.add(edge, toss) }
  stakes.winners()
}

fn Stakes.new(sizes: [Size], least_bundle: Size?) -> Stakes {
  total: Size = sizes.sum()
  var categories = List<Category>(), first_ticket = total
  for size in sizes {
    categories.push(Category { size, first_ticket, ticket_weight: total })
    first_ticket += size
  }

  Stakes { categories, total, least_bundle, forest: Forest.new(2 * total + sizes.size) }
}

fn Stakes.add_turns(
  edit self,
  categories: [Category],
  from: Size,
  to: Size,
  toss: fn(Size, Size) -> Bool,
) {
  decreases (to - from, 1)

  if to - from <= 1 {
    for turn in from..to { @add_turn(categories, turn, toss) }
  } else if @bundle_of(categories, from, to) is some(bundle) {
    // allow(deep-input): Each level halves the turns.
    @add_halves(bundle.entrants, from, to, toss)
    @share_out(bundle, from, to, toss)
  } else {
    @add_halves(categories, from, to, toss)
  }
}

// Each half is done apart from the other, and then they're joined. If the turns were just added in
// order, a lone record's cycles would reach back to the start, and that would take quadratic time.
fn Stakes.add_halves(
  edit self,
  categories: [Category],
  from: Size,
  to: Size,
  toss: fn(Size, Size) -> Bool,
) {
  require to - from > 1
  decreases (to - from, 0)

  middle = (from + to) / 2
  @add_turns(categories, from, middle, toss)
  held = @hold_back(categories, from, middle)
  @add_turns(categories, middle, to, toss)
  for edge in held { @forest.add(edge, toss) }
}

fn Stakes.add_turn(edit self, categories: [Category], turn: Size, toss: fn(Size, Size) -> Bool) {
  for category in categories {
    // The share may reach a whole record partway through the turn. The rest is the next ticket's.
    ticket = category.ticket_at(turn)
    weight = category.first_stake(turn, turn + 1)
    @forest.add(Edge { left: turn, right: ticket, weight }, toss)
    if weight < category.size {
      @forest.add(Edge { left: turn, right: ticket + 1, weight: category.size - weight }, toss)
    }
  }
}

// Returns the ticket whose share is growing as the turn begins.
fn Category.ticket_at(self, turn: Size) -> Size { @first_ticket + turn * @size / @ticket_weight }

// Returns the stake in these turns of the ticket whose share is growing as they begin.
fn Category.first_stake(self, from: Size, to: Size) -> Size {
  min((to - from) * @size, @ticket_weight - from * @size % @ticket_weight)
}

// Takes out the stakes in these turns of the tickets that also have a stake in the turn `to`.
fn Stakes.hold_back(edit self, categories: [Category], from: Size, to: Size) -> List<Edge> {
  var held = List<Edge>()
  for category in categories {
    ticket = category.ticket_at(to)
    turn = @forest.parent(ticket) else continue
    held.push(Edge { left: turn, right: ticket, weight: @forest.cut(ticket) })
  }

  for turn in from..to {
    ticket = @forest.parent(turn) else continue
    if @is_bundle(ticket) or ticket == @categories[@owner(ticket)].ticket_at(to) {
      held.push(Edge { left: turn, right: ticket, weight: @forest.cut(turn) })
    }
  }

  held
}

fn Stakes.owner(self, ticket: Size) -> Size {
  @categories.partition_point(category => category.first_ticket <= ticket) - 1
}

fn Stakes.winners(self) -> List<Size> {
  var winners = List<Size?>.filled(@total, none)
  for node in 0..2 * @total {
    other = @forest.parent(node) else continue
    winners[min(node, other)] = @owner(max(node, other))
  }

  winners.map(winner => winner else panic("every turn is paired with a ticket"))
}
