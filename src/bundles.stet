// The quick method's shortcut through the lottery. The standard method makes no bundles.
//
// With hundreds of categories, most have the same ticket all through a short run of turns. Those
// can enter that run as one bundle, whose stakes are then shared out among them. That's far
// quicker, and the chances are the same, but a seed gives another schedule.
part of lottery

// `entrants` has the categories that aren't members, and one that stands for those that are.
data Bundle { ticket: Size, members: List<Category>, entrants: List<Category> }

// Bundles the categories that have one ticket all through these turns, if there are enough.
fn Stakes.bundle_of(self, categories: [Category], from: Size, to: Size) -> Bundle? {
  least = try @least_bundle
  if categories.size < least { return none }

  var members = List<Category>(), entrants = List<Category>()
  for category in categories {
    has_one_ticket = category.first_stake(from, to) == (to - from) * category.size
    if has_one_ticket { members.push(category) } else { entrants.push(category) }
  }

  if members.size < least { return none }

  // A bundle inside this one leaves fewer entrants, so it gets another ticket.
  ticket = @first_bundle_ticket() + entrants.size
  size = members.sum(member => member.size)

  // Its one ticket holds its share of all the parent's turns, and so never fills.
  entrants.push(Category { size, first_ticket: ticket, ticket_weight: size * @total })
  Bundle { ticket, members, entrants }
}

// The bundles' tickets come after all the others.
fn Stakes.is_bundle(self, ticket: Size) -> Bool { ticket >= @first_bundle_ticket() }

fn Stakes.first_bundle_ticket(self) -> Size { 2 * @total }

// Lays the bundle's stakes around a circle, and gives each member in turn an arc as long as its
// share. They start from a random point, so on average each gets its part of every stake.
fn Stakes.share_out(edit self, bundle: Bundle, from: Size, to: Size, toss: fn(Size, Size) -> Bool) {
  circle = scattered(@take_stakes(bundle.ticket, from, to))
  var at = 0, used = pick_below(circle.sum(stake => stake.weight), toss)
  for member in bundle.members {
    var owed = (to - from) * member.size
    while owed > 0 {
      while used >= circle[at].weight {
        (at, used) = ((at + 1) % circle.size, used - circle[at].weight)
      }

      weight = min(owed, circle[at].weight - used)
      @forest.add(Edge { ..circle[at], right: member.ticket_at(from), weight }, toss)
      (owed, used) = (owed - weight, used + weight)
    }
  }
}

// Takes out all the stakes of a ticket that has none outside these turns.
fn Stakes.take_stakes(edit self, ticket: Size, from: Size, to: Size) -> List<Edge> {
  var stakes = List<Edge>()
  for turn in from..to {
    for (node, parent) in [(turn, ticket), (ticket, turn)] {
      if @forest.parent(node) == parent {
        stakes.push(Edge { left: turn, right: ticket, weight: @forest.cut(node) })
      }
    }
  }

  stakes
}

// Reorders the stakes as 0, 4, 2, 6, 1, 5, 3, 7, so that any arc is spread over all their turns. A
// member may itself be a bundle, of the smaller categories. If it got one run of turns, a short
// sample would take or miss those together, and spoil the upper limit.
fn scattered(stakes: [Edge]) -> List<Edge> {
  var places: List<Size> = [0]
  while places.size < stakes.size {
    places = places.map(at => 2 * at) + places.map(at => 2 * at + 1)
  }

  places.filter_map(at => stakes.get(at))
}

// Returns a number from 0 to `count - 1`, each equally likely.
fn pick_below(count: Size, toss: fn(Size, Size) -> Bool) -> Size {
  decreases count

  if count <= 1 { return 0 }
  half = count / 2
  if toss(half, count) { pick_below(half, toss) } else { half + pick_below(count - half, toss) }
}
