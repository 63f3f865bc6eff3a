// Draws a balanced schedule for one parent, in which each category's chance of each turn is exactly
// its part of the parent's records.
//
// A category has a ticket for each record. Its share grows by `size / total` in every turn, and the
// first whole record of that belongs to its first ticket, the next to its second, and so on. So a
// ticket has a stake in several turns, and the stakes of each ticket and of each turn add up to 1.
//
// The stakes are the edges of a `Forest`, which keeps those sums, and each stake's mean. A leaf's
// one stake is then all that it has, and so all that its neighbor has. So in the end each turn is
// paired with one ticket, by a chance that's just the stake that the ticket had in it. A ticket
// only has stakes in the turns that keep its category within one record of its share.
//
// With hundreds of categories, most have the same ticket all through a short run of turns. Those
// can enter that run as one bundle, whose stakes are then shared out among them. That's far
// quicker, and the chances are the same, but a seed gives another schedule.
import ./forest { Edge, Forest }

// The first `total` nodes are the turns, then come each category's tickets, and then the bundles'.
// An edge has a turn on its left. Weights are multiplied by `total`, so that they're whole numbers.
type Stakes { categories: List<Category>, total: Size, least_bundle: Size?, forest: Forest }

// A bundle has just one ticket, however large its share grows.
data Category { size: Size, first_ticket: Size, is_bundle: Bool = false }

// `entrants` has the categories that aren't members, and one that stands for those that are.
data Bundle { ticket: Size, members: List<Category>, entrants: List<Category> }

// A schedule whose turns `from..to` are still to be drawn. The stakes can be added in any order, so
// leaving those until last changes no chances. `held` joins the turns before them to the rest.
pub type Draft { stakes: Stakes, from: Size, to: Size, held: List<Edge> }

// `toss(wins, tries)` has to return true with a chance of `wins` in `tries`. `least_bundle` is the
// fewest categories to make a bundle of, or none for no bundles.
pub fn Draft.new(
  sizes: [Size],
  from: Size,
  to: Size,
  toss: fn(Size, Size) -> Bool,
  least_bundle: Size? = none,
) -> Draft {
  require every size in sizes { size > 0 }
  require from <= to <= sizes.sum()
  require if least_bundle is some(least) { least > 1 }

  var stakes = Stakes.new(sizes, least_bundle)
  stakes.add_turns(stakes.categories, 0, from, toss)
  held = stakes.hold_back(stakes.categories, 0, from)
  stakes.add_turns(stakes.categories, to, stakes.total, toss)
  Draft { stakes, from, to, held }
}

// Returns the index of the category that gets each turn. Each call draws the open turns afresh,
// and with them whether a ticket that spans them is paired before or after.
pub fn Draft.finish(self, toss: fn(Size, Size) -> Bool) -> List<Size> {
  var stakes = copy @stakes
  stakes.add_turns(stakes.categories, @from, @to, toss)
  for edge in @held { stakes.forest.add(edge, toss) }
  stakes.winners()
}

fn Stakes.new(sizes: [Size], least_bundle: Size?) -> Stakes {
  total: Size = sizes.sum()
  var categories = List<Category>(), first_ticket = total
  for size in sizes {
    categories.push(Category { size, first_ticket })
    first_ticket += size
  }

  Stakes { categories, total, least_bundle, forest: Forest.new(2 * total + sizes.size) }
}

// Each half is done apart from the other, and then they're joined. If the turns were just added in
// order, a lone record's cycles would reach back to the start, and that would take quadratic time.
fn Stakes.add_turns(
  edit self,
  categories: [Category],
  from: Size,
  to: Size,
  toss: fn(Size, Size) -> Bool,
) {
  decreases to - from

  if to - from <= 1 {
    for turn in from..to { @add_turn(categories, turn, toss) }
    return
  }

  bundle = @bundle_of(categories, from, to)
  entrants = if bundle is some(found) { found.entrants[..] } else { categories }
  middle = (from + to) / 2
  @add_turns(entrants, from, middle, toss)
  held = @hold_back(entrants, from, middle)
  @add_turns(entrants, middle, to, toss)
  for edge in held { @forest.add(edge, toss) }
  if bundle is some(found) { @share_out(found, from, to, toss) }
}

fn Stakes.add_turn(edit self, categories: [Category], turn: Size, toss: fn(Size, Size) -> Bool) {
  for category in categories {
    // The share may reach a whole record partway through the turn. The rest is the next ticket's.
    ticket = category.ticket_at(turn, @total)
    weight = category.first_stake(turn, turn + 1, @total)
    @forest.add(Edge { left: turn, right: ticket, weight }, toss)
    if weight < category.size {
      @forest.add(Edge { left: turn, right: ticket + 1, weight: category.size - weight }, toss)
    }
  }
}

// Returns the ticket whose share is growing as the turn begins.
fn Category.ticket_at(self, turn: Size, total: Size) -> Size {
  if @is_bundle { @first_ticket } else { @first_ticket + turn * @size / total }
}

// Returns the stake in these turns of the ticket whose share is growing as they begin.
fn Category.first_stake(self, from: Size, to: Size, total: Size) -> Size {
  share = (to - from) * @size
  if @is_bundle { share } else { min(share, total - from * @size % total) }
}

// Takes out the stakes in these turns of the tickets that also have a stake in the turn `to`.
fn Stakes.hold_back(edit self, categories: [Category], from: Size, to: Size) -> List<Edge> {
  var held = List<Edge>()
  for category in categories {
    ticket = category.ticket_at(to, @total)
    turn = @forest.parent(ticket) else continue
    held.push(Edge { left: turn, right: ticket, weight: @forest.cut(ticket) })
  }

  for turn in from..to {
    ticket = @forest.parent(turn) else continue
    is_bundle = ticket >= 2 * @total
    if is_bundle or ticket == @categories[@owner(ticket)].ticket_at(to, @total) {
      held.push(Edge { left: turn, right: ticket, weight: @forest.cut(turn) })
    }
  }

  held
}

// Bundles the categories that have one ticket all through these turns, if there are enough.
fn Stakes.bundle_of(self, categories: [Category], from: Size, to: Size) -> Bundle? {
  least = try @least_bundle
  if categories.size < least { return none }

  var members = List<Category>(), entrants = List<Category>()
  for category in categories {
    has_one_ticket = category.first_stake(from, to, @total) == (to - from) * category.size
    if has_one_ticket { members.push(category) } else { entrants.push(category) }
  }

  if members.size < least { return none }

  // A bundle inside this one leaves fewer entrants, so it gets another ticket.
  ticket = 2 * @total + entrants.size
  size = members.sum(member => member.size)
  entrants.push(Category { size, first_ticket: ticket, is_bundle: true })
  Bundle { ticket, members, entrants }
}

// Lays the bundle's stakes around a circle, and gives each member in turn an arc as long as its
// share. They start from a random point, so on average each gets its part of every stake.
fn Stakes.share_out(edit self, bundle: Bundle, from: Size, to: Size, toss: fn(Size, Size) -> Bool) {
  circle = scattered(@take_stakes(bundle.ticket, from, to))
  var at = 0, used = pick_below(circle.sum(stake => stake.weight), toss)
  for member in bundle.members {
    var owed = (to - from) * member.size
    while owed > 0 {
      while used >= circle[at].weight {
        (at, used) = ((at + 1) % circle.size, used - circle[at].weight)
      }

      weight = min(owed, circle[at].weight - used)
      @forest.add(Edge { ..circle[at], right: member.ticket_at(from, @total), weight }, toss)
      (owed, used) = (owed - weight, used + weight)
    }
  }
}

// Takes out all the stakes of a ticket that has none outside these turns.
fn Stakes.take_stakes(edit self, ticket: Size, from: Size, to: Size) -> List<Edge> {
  var stakes = List<Edge>()
  for turn in from..to {
    for (node, parent) in [(turn, ticket), (ticket, turn)] {
      if @forest.parent(node) == parent {
        stakes.push(Edge { left: turn, right: ticket, weight: @forest.cut(node) })
      }
    }
  }

  stakes
}

// Reorders the stakes as 0, 4, 2, 6, 1, 5, 3, 7, so that any arc is spread over all their turns. A
// member may itself be a bundle, of the smaller categories. If it got one run of turns, a short
// sample would take or miss those together, and spoil the upper limit.
fn scattered(stakes: [Edge]) -> List<Edge> {
  var places: List<Size> = [0]
  while places.size < stakes.size {
    places = places.map(at => 2 * at) + places.map(at => 2 * at + 1)
  }

  places.filter_map(at => stakes.get(at))
}

// Returns a number from 0 to `count - 1`, each equally likely.
fn pick_below(count: Size, toss: fn(Size, Size) -> Bool) -> Size {
  decreases count

  if count <= 1 { return 0 }
  half = count / 2
  if toss(half, count) { pick_below(half, toss) } else { half + pick_below(count - half, toss) }
}

fn Stakes.owner(self, ticket: Size) -> Size {
  @categories.partition_point(category => category.first_ticket <= ticket) - 1
}

fn Stakes.winners(self) -> List<Size> {
  var winners = List<Size?>.filled(@total, none)
  for node in 0..2 * @total {
    other = @forest.parent(node) else continue
    winners[min(node, other)] = @owner(max(node, other))
  }

  winners.map(winner => winner else panic("every turn is paired with a ticket"))
}
