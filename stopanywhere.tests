import random
import ./src/samples { Place, batch, by_id, is_proportionate, records_at }

fn fresh(records: [Record], seed: Int = 1) -> Order {
  var rng = random.new(seed)
  Order.new(records, edit rng)
}

test "each record is handed out once, in proportion" (places: List<Place>, seed: Int) {
  records = records_at(places)
  var order = fresh(records, seed), reviewed = List<Record>()
  while order.next() is some(record) { reviewed.push(record) }
  expect by_id(reviewed) == by_id(records) and is_proportionate(reviewed)
  expect order.handed_out() == reviewed and order.remainder().is_empty()
}

test "batches follow the order, and the last one may be short" {
  var order = fresh(batch("North", 5))
  planned = copy order.records
  expect order.hand_out(0) == []
  expect order.hand_out(3) == planned[..3] and order.remainder() == planned[3..]
  expect order.hand_out(3) == planned[3..]
  expect order.hand_out(3) == [] and order.next() is none
}

test "an id can't be used twice, even in different categories" {
  records = batch("North", 2) + [Record { id: "North#1", categories: ["South"] }]
  expect fresh(records) fails :duplicate_id("North#1")
}

expect fresh([]).records == []
expect "{Problem.duplicate_id("7")}" == `more than one record has the id "7"`

test "the balance can be read at any cutoff in the order, and no other" {
  order = fresh(batch("North", 6) + batch("South", 3))
  expect order.balance_at(3).map(row => row.count) == [2, 1]
  expect order.balance_at(each(0..=9)).all(row => row.is_within_one())
  expect order.balance_at(10) fails :cutoff_out_of_range(10)
  expect order.balance_at(-1) fails :cutoff_out_of_range(-1)
}
