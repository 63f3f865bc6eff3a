// An auditor may repeat an order with a later version of this package, so each seed has to go on
// giving the order that it does here.
import random
import /src/samples { batch, ids, listed }
import /stopanywhere { Order, Record }

fn fresh(records: [Record], seed: Int) -> List<Record> {
  var rng = random.new(seed)
  Order.new(records, edit rng).records
}

fn offices(records: [Record]) -> Text { records.map(record => record.categories[0]).join(" ") }

test "a seed gives the fresh order that it did when this was written" {
  records = batch("N/a", 3) + batch("N/b", 2) + batch("N", 1) + batch("S", 3) + batch("W", 1)
  expect ids(fresh(records, 1)).join(" ") == "N/a#0 S#2 N/b#1 W#0 N#0 S#0 N/a#1 N/a#2 N/b#0 S#1"
}

test "so do other seeds, whichever category they start with" {
  records = batch("a", 1) + batch("b", 5) + batch("c", 2) + batch("d", 3)
  firsts = List.filled_by(40, seed => fresh(records, seed)[0].categories[0])
  expect firsts.join("") == "bccbcbbadbdcbdddbabbadbbbdddbcbabcbbccdb"
}

test "so does a revision that adds and withdraws records" {
  var rng = random.new(7)
  var order = Order.restore(
    listed("a:North/Leeds b:South"),
    listed("c:North/Leeds d:North/York e:North f:South g:South h"),
  )

  order.revise(edit rng, add: listed("i:West j:West k:North/York"), withdraw: ["g"])
  expect ids(order.remainder()).join(" ") == "k j c i d f e h"
}

test "so does a revision of a parent with too many sizes to have a plan" {
  var rng = random.new(7), records = List<Record>()
  for office in 1..=8 { records += batch("{office}", office) }
  var order = Order.new(records, edit rng)
  expect offices(order.hand_out(5)) == "7 6 4 3 8"
  order.revise(edit rng)
  expect offices(order.hand_out(10)) == "7 8 5 6 2 8 7 1 6 5"
}

// Returns what an empty order becomes by an update, and by adding the same records by hand.
fn updated_and_revised(count: Size) -> (Order, Order) {
  var records = List<Record>()
  for office in 0..50 { records += batch("{office}", 976 + office) }
  var updated = Order.restore([], []), revised = Order.restore([], [])
  var rng = random.new(7), same_rng = random.new(7)
  _ = updated.update(records[..count], edit rng)
  revised.revise(edit same_rng, add: records[..count])
  (updated, revised)
}

test "an update from 50,000 records draws what a revision by hand does" {
  set_time_limit(120s)
  (updated, revised) = updated_and_revised(50_000)
  expect offices(updated.records[..6]) == "36 43 45 32 4 30" and updated == revised
}

test "an update from 50,001 records draws by the quick method, and a revision by hand doesn't" {
  set_time_limit(120s)
  (updated, revised) = updated_and_revised(50_001)
  expect offices(updated.records[..6]) == "34 17 6 16 9 46" and updated.records != revised.records
}
