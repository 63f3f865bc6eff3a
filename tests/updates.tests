// An update compares the order with a whole new list of records.
import json
import random { Rng }
import /src/samples { batch, by_id, ids, is_proportionate, lettered, listed, members }
import /stopanywhere { Changes, Order, Problem, Record }

fn intakes(order: Order, records: [Record]) -> List<Size> {
  records.filter_map(record => order.intake_of(record.id))
}

fn last_week() -> Order {
  Order.restore(
    listed("a:North/Leeds b:South/Bath"),
    listed("c:North/Leeds e:South/Bath d:North/York f:South/Bath"),
  )
}

const this_week =
  listed("h:West f:South/Wells b:South/Bath g:North/York c:North/Leeds a:North/Leeds")

fn expect_refusal(edit order: Order, latest: [Record], edit rng: Rng, problem: Problem) {
  before = (order, json.encode(rng))
  expect order.update(latest, edit rng) fails refusal and refusal == problem
  expect (order, json.encode(rng)) == before
}

test "a list adds, moves and withdraws records, and says which" {
  var rng = random.new(each(0..5)), order = last_week()
  expect order.update(this_week, edit rng)
    == Changes { added: ["h", "g"], moved: ["f"], withdrawn: ["e", "d"] }

  expect order.handed_out() == last_week().handed_out()
  expect by_id(order.remainder()) == listed("c:North/Leeds f:South/Wells g:North/York h:West")
  expect intakes(order, lettered("fghabc")) == [2, 2, 2, 0, 0, 0]
}

test "the same list backwards changes nothing, and uses no random numbers" {
  var rng = random.new(each(0..5)), order = last_week()
  _ = order.update(this_week, edit rng)
  before = (order, json.encode(rng))
  expect order.update(this_week.reversed(), edit rng)
    == Changes { added: [], moved: [], withdrawn: [] }

  expect (order, json.encode(rng)) == before
}

test "a list that repeats an id is refused, even if the copies are alike" {
  var rng = random.new(1), order = last_week()
  _ = order.update(this_week, edit rng)
  latest = this_week.reversed()
  _ = order.update(latest, edit rng)
  expect_refusal(edit order, latest + listed("c:North/Leeds"), edit rng, :duplicate_id("c"))
  expect_refusal(edit order, latest + listed("x x"), edit rng, :duplicate_id("x"))
  expect_refusal(edit order, listed("a:West") + latest, edit rng, :duplicate_id("a"))
  expect_refusal(edit order, listed("x y y x"), edit rng, :duplicate_id("y"))
}

test "a list that would withdraw or move a handed-out record is refused, naming the first" {
  var rng = random.new(1), order = last_week()
  order.record_finding("b", 30)
  (handed_out, id) = each(
    ("a:North/Leeds", "b"),
    ("a:North/Leeds b:South/Wells", "b"),
    ("a:North b:South/Bath x:West", "a"),
    ("b:South/Wells", "a"),
  )

  latest = listed(handed_out) + order.remainder()
  expect_refusal(edit order, latest, edit rng, :already_handed_out(id))
  expect_refusal(edit order, [], edit rng, :already_handed_out("a"))
}

test "a record is moved if its categories differ in any way" {
  var rng = random.new(each(0..5))
  records = lettered("pqrst").map(record => Record { ..record, categories: ["North", "Leeds"] })
  var order = Order.new(records, edit rng)
  latest = listed("t:North/Leeds s:north/Leeds r:North q:North/Leeds/Late p")
  expect order.update(latest, edit rng)
    == Changes { added: [], moved: ["s", "r", "q", "p"], withdrawn: [] }

  expect by_id(order.records) == by_id(latest) and intakes(order, records) == [0, 0, 0, 0, 0]
}

test "an empty list empties the order, and the next fills it again" {
  var rng = random.new(1), order = Order.restore([], lettered("zxy"))
  expect order.update([], edit rng) == Changes { added: [], moved: [], withdrawn: ["z", "x", "y"] }
  expect order.records.is_empty()
  expect order.update(lettered("yx"), edit rng)
    == Changes { added: ["y", "x"], moved: [], withdrawn: [] }
}

test "a region that's new in the list catches up" {
  var rng = random.new(each(0..3))
  (early, west) = (batch("North", 600) + batch("South", 400), batch("West", 1_000))
  var order = Order.new(early, edit rng)
  _ = order.hand_out(200)
  expect order.update(early + west, edit rng)
    == Changes { added: ids(west), moved: [], withdrawn: [] }

  expect west.all(record => order.intake_of(record.id) == 200)
  expect early.all(record => order.intake_of(record.id) == 0)
  expect members(order.hand_out(50), ["West"]) == 50
}

test "a list that's long enough for the quick method is in balance too" {
  set_time_limit(120s)
  var rng = random.new(1), order = Order.restore([], []), latest = List<Record>()
  for office in 1..=40 { latest += batch("North/{office}", 61 * office) }
  expect order.update(latest, edit rng).added == ids(latest)
  expect by_id(order.records) == by_id(latest) and is_proportionate(order.records)
}
