import random
import ./src/samples { Place, batch, by_id, ids, is_proportionate, members, records_at }

fn fresh(records: [Record], seed: Int = 1) -> Order {
  var rng = random.new(seed)
  Order.new(records, edit rng)
}

test "each record is handed out once, in proportion" (places: List<Place>, seed: Int) {
  records = records_at(places)
  var order = fresh(records, seed), reviewed = List<Record>()
  while order.next() is some(record) { reviewed.push(record) }
  expect by_id(reviewed) == by_id(records) and is_proportionate(reviewed)
  expect order.handed_out() == reviewed and order.remainder().is_empty()
}

// A child with one record is within one of its share anywhere, so it can't keep the others in line.
test "records that stop at a parent share one quota, at every depth and cutoff" {
  var records = records_at(List.filled(9, Place.top)) + batch("N", 6) + batch("N/Leeds", 4)
  for name in ["a", "b", "c", "d"] {
    records += batch(name, 1) + batch("N/{name}", 1) + batch("N/Leeds/{name}", 1)
  }

  expect is_proportionate(fresh(records, each(0..50)).records)
}

test "batches follow the order, and the last one may be short" {
  var order = fresh(batch("North", 5))
  planned = copy order.records
  expect order.hand_out(0) == []
  expect order.hand_out(3) == planned[..3] and order.remainder() == planned[3..]
  expect order.hand_out(3) == planned[3..]
  expect order.hand_out(3) == [] and order.next() is none
}

test "an id can't be used twice, even in different categories" {
  records = batch("North", 2) + [Record { id: "North#1", categories: ["South"] }]
  expect fresh(records) fails :duplicate_id("North#1")
}

expect fresh([]).records == []
expect "{Problem.duplicate_id("7")}" == `more than one record has the id "7"`

test "the balance can be read at any cutoff in the order, and no other" {
  order = fresh(batch("North", 6) + batch("South", 3))
  expect order.balance_at(3).map(row => row.count) == [2, 1]
  expect order.balance_at(each(0..=9)).all(row => row.is_within_one())
  expect order.balance_at(10) fails :cutoff_out_of_range(10)
  expect order.balance_at(-1) fails :cutoff_out_of_range(-1)
}

test "a new region catches up, and the balance then holds to the end" {
  var rng = random.new(each(0..10))
  var order = Order.new(batch("North", 20) + batch("South", 20), edit rng)
  done = order.hand_out(10)
  order.revise(edit rng, add: batch("West", 20))
  expect order.handed_out() == done
  expect members(order.remainder()[..5], ["West"]) == 5
  for cutoff in 15..=60 {
    expect order.balance_at(cutoff).all(row => row.is_within_one())
  }
}

test "a region that shrinks waits until the others have caught up" {
  var rng = random.new(each(0..10))
  var order = Order.new(batch("North", 20) + batch("South", 20), edit rng)
  _ = order.hand_out(10)
  north = order.remainder().filter(record => record.categories == ["North"])
  order.revise(edit rng, withdraw: ids(north[..10]))
  expect members(order.remainder()[..5], ["South"]) == 5
  for cutoff in 15..=30 {
    expect order.balance_at(cutoff).all(row => row.is_within_one())
  }
}

test "a refused revision changes nothing, and uses no random numbers" {
  var rng = random.new(1), order = fresh(batch("North", 4))
  done = order.hand_out(2)
  waiting = copy order.remainder()
  before = copy order
  expect order.revise(edit rng, withdraw: [waiting[0].id, "x"]) fails :unknown_id("x")
  expect order.revise(edit rng, batch("South", 1), [done[1].id]) fails :already_handed_out(_)
  expect order.revise(edit rng, add: [done[0]]) fails :duplicate_id(_)
  expect order.revise(edit rng, add: [waiting[0]]) fails :duplicate_id(_)
  expect order.revise(edit rng, add: batch("a", 1) + batch("a", 1)) fails :duplicate_id("a#0")
  expect order == before
  var unused = random.new(1)
  expect rng.next() == unused.next()
}

test "a waiting record can be moved to another category" {
  var rng = random.new(1), order = fresh(batch("North", 1))
  moved = Record { id: "North#0", categories: ["South"] }
  order.revise(edit rng, add: [moved], withdraw: [moved.id])
  expect order.records == [moved]
}

type Step = hand_out(u8) | revise(List<Place>, List<u8>)

test "no run of revisions loses, repeats or disturbs a record" (
  places: List<Place>,
  steps: List<Step>,
) {
  var rng = random.new(1), waiting = records_at(places), reviewed = List<Record>()
  var order = Order.new(waiting, edit rng)
  for number, step in steps {
    match step {
      :hand_out(count) => {
        reviewed += order.hand_out(count % 8)
        waiting.retain(record => not reviewed.has(record))
      }
      :revise(new_places, picks) => {
        add = records_at(new_places, "step{number}-")
        withdraw = picks.filter_map(pick => ids(waiting).get(pick))
        order.revise(edit rng, add, withdraw)
        waiting = waiting.filter(record => not withdraw.has(record.id)) + add
      }
    }

    expect order.handed_out() == reviewed
    expect by_id(order.remainder()) == by_id(waiting)
  }
}

test "ten thousand records in uneven regions and offices are in proportion at every cutoff" {
  var rng = random.new(1), records = List<Record>()
  for id in 0..10_000 {
    categories: List<Text> = ["region {rng.below(100).isqrt()}", "office {rng.below(225).isqrt()}"]
    records.push(Record { id: "{id}", categories })
  }

  order = fresh(records)
  expect by_id(order.records) == by_id(records) and is_proportionate(order.records)
}
