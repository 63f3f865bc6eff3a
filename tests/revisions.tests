// What holds of a revised remainder, and what doesn't, through the public calls alone.
import random
import /src/samples { Group, Place, batch, groups_of, ids, is_proportionate, members, records_at }
import /stopanywhere { Order, Record }

// Returns the group's share at a cutoff, rounded down and rounded up.
fn share_of(group: Group, order: [Record], cutoff: Int) -> (Int, Int) {
  scaled = members(order[..cutoff], group.parent) * group.members(order)
  parent_size = members(order, group.parent)
  (scaled / parent_size, scaled.ceil_div(parent_size))
}

// Checks one parent's groups at one cutoff, for an order that has just been revised.
fn expect_catching_up(order: Order, siblings: [Group], cutoff: Int) {
  var owed = 0, short = 0
  for group in siblings {
    (least, most) = share_of(group, order.records, cutoff)
    (before, count) = (group.members(order.handed_out()), group.members(order.records[..cutoff]))
    expect count <= max(before, most)
    owed += max(0, least - before)
    short += max(0, least - count)
  }

  // Each of the parent's turns can make up for one record at most, so no order could do better.
  turns = members(order.records[order.handed_out_count..cutoff], siblings[0].parent)
  expect short == max(0, owed - turns)
}

// No group has had a record while a sibling, even with one more, had a smaller part of its own out.
fn expect_in_step(order: Order, siblings: [Group], cutoff: Int) {
  counts = siblings.map(group => group.members(order.records[..cutoff]))
  sizes = siblings.map(group => group.members(order.records))
  for served, group in siblings {
    if counts[served] == group.members(order.handed_out()) { continue }
    for other in 0..siblings.size {
      expect (counts[served] - 1) * sizes[other] <= (counts[other] + 1) * sizes[served]
    }
  }
}

fn expect_well_revised(order: Order) {
  for _, siblings in groups_of(order.records).group_by(group => group.parent) {
    for cutoff in order.handed_out_count..=order.records.size {
      expect_catching_up(order, siblings, cutoff)
      expect_in_step(order, siblings, cutoff)
    }
  }
}

fn unbalanced_cutoffs(order: Order) -> List<Int> {
  var found = List<Int>()
  for cutoff in order.handed_out_count..=order.records.size {
    if not order.balance_at(cutoff).all(row => row.is_within_one()) { found.push(cutoff) }
  }

  found
}

data Revision { after: u8, add: List<Place>, withdraw: List<u8> }
type Revisions = List<Revision> where it.size <= 4

test "every level catches up as fast as it can, after each of a run of revisions" (
  places: List<Place>,
  revisions: Revisions,
  seed: Int,
) {
  var rng = random.new(seed)
  var order = Order.new(records_at(places), edit rng)
  for number, revision in revisions {
    _ = order.hand_out(revision.after % 16)
    withdraw = revision.withdraw.filter_map(pick => ids(order.remainder()).get(pick % 32))
    order.revise(edit rng, records_at(revision.add, "step{number}-"), withdraw)
    expect_well_revised(order)
  }
}

test "so does a restored order, however lopsided it was" (
  done: List<Place>,
  waiting: List<Place>,
  seed: Int,
) {
  var rng = random.new(seed), order = Order.restore(records_at(done, "done"), records_at(waiting))
  order.revise(edit rng)
  expect_well_revised(order)
}

test "a region, an office and the records with no office all catch up at once" {
  var rng = random.new(each(0..10))
  var order = Order.new(batch("N/Leeds", 20) + batch("N/York", 7) + batch("S/Bath", 13), edit rng)
  _ = order.hand_out(20)
  order.revise(edit rng, add: batch("W", 11) + batch("N", 9) + batch("S/Dover", 8))
  expect_well_revised(order)
}

test "two new regions catch up together, and not one after the other" {
  var rng = random.new(each(0..10))
  var order = Order.new(batch("North", 100), edit rng)
  _ = order.hand_out(80)
  order.revise(edit rng, add: batch("East", 40) + batch("West", 20))
  expect members(order.remainder()[..18], ["East"]) == 12
  expect members(order.remainder()[..18], ["West"]) == 6
}

test "revisions that change nothing keep the balance" (
  places: List<Place>,
  counts: List<u8>,
  seed: Int,
) {
  var rng = random.new(seed)
  var order = Order.new(records_at(places), edit rng)
  for count in counts {
    _ = order.hand_out(count % 4)
    order.revise(edit rng)
    expect is_proportionate(order.records)
  }
}

// At cutoff 3 the new shares are 12/11 and 15/11, and only one of them can have had a record.
test "the balance can go again after it has held" {
  var rng = random.new(each(0..20))
  parent = each("", "North/")
  var order = Order.new(batch("{parent}a", 1) + batch("{parent}b", 1), edit rng)
  _ = order.hand_out(2)
  order.revise(edit rng, add: batch("{parent}c", 4) + batch("{parent}d", 5))
  expect unbalanced_cutoffs(order) == [3]
  expect_well_revised(order)
}

// North stays ahead to the end, so South stays short, and Lone is never a whole record short. This
// is the exception to rule 6 in NOTES.md.
test "catching up comes before a lone record's chance" {
  var rng = random.new(each(0..20))
  (north, south) = (batch("North", 20), batch("South", 20))
  var order = Order.restore(north[..10] + south[..10], north[10..] + south[10..] + batch("Lone", 1))
  order.revise(edit rng, withdraw: ids(north[10..]))
  expect members(order.remainder()[..6], ["South"]) == 6
  expect_well_revised(order)
}

// The same exception. Small is ahead almost to the end, so one of the others stays short.
test "closing even a small category holds back a lone record" {
  var rng = random.new(each(0..10))
  (north, south, small) = (batch("North", 500), batch("South", 459), batch("Small", 40))
  var order = Order.restore(
    north[..50] + south[..46] + small[..4],
    north[50..] + south[46..] + small[4..] + batch("Lone", 1),
  )
  order.revise(edit rng, withdraw: ids(small[4..]))
  expect members(order.records[..700], ["Lone"]) == 0
}

test "a balance shows that the records with no office are short" {
  var rng = random.new(1), records = List<Record>()
  for office in 0..40 { records += batch("North/{office}", 5) }
  var order = Order.new(records, edit rng)
  _ = order.hand_out(120)
  order.revise(edit rng, add: batch("North", 40))
  no_office = Group { parent: ["North"], name: none }
  expect no_office.members(order.handed_out()) == 0
  expect share_of(no_office, order.records, 120) == (20, 20)
  rows = order.balance_at(120)
  expect rows.size == 42 and rows.filter(row => not row.is_within_one()) == [rows[1]]
  expect rows.filter(row => row.stops_here) == [rows[1]]
  expect rows[..2].all(row => row.category == ["North"]) and rows[1].share() == 20.0
  expect rows[..2].map(row => (row.count, row.size, row.parent_count, row.parent_size))
    == [(120, 240, 120, 240), (0, 40, 120, 240)]
}

test "a late batch catches up if it has one more category" (seed: Int) {
  var rng = random.new(seed)
  var order = Order.new(batch("Leeds", 100), edit rng)
  _ = order.hand_out(50)
  order.revise(edit rng, add: batch("Leeds/Late", 100))
  expect members(order.hand_out(50), ["Leeds", "Late"]) == 50
  rows = order.balance_at(100)[1..]
  expect rows.map(row => (row.category.join("/"), row.stops_here))
    == [("Leeds", true), ("Leeds/Late", false)]
  expect rows.all(row => row.count == 50 and row.size == 100 and row.share() == 50.0)
}
