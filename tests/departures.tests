// A departure is a withdrawal or a move, once anything has been handed out.
import random
import /src/samples { batch, ids, listed }
import /stopanywhere { Changes, Order, Record }

// Lists the whole order's departures, and then each row's. A star marks a parent's own records.
fn departures(order: Order) -> Text {
  order.report().rows
    .map(row => {
      "{row.category.join("/")}{if row.stops_here { "*" } else { "" }}:{row.departures}"
    })
    .join(" ")
}

const last_week = listed("a:North/Leeds b:North/Leeds c:North d:North e:South")
const this_week = listed("a:North/Leeds b:North/York c:North")

test "a record departs from every row that it was in, even one that it stays in" {
  var rng = random.new(each(0..5)), order = Order.restore(last_week[..1], last_week[1..])
  order.record_finding("a", 0)
  _ = order.update(this_week, edit rng)
  expect departures(order) == ":3 North:2 North*:1 North/Leeds:1 North/York:0"
  expect order.report().rows[0].upper_limit == 2
  order.revise(edit rng, add: listed("e:South"))
  expect departures(order) == ":3 North:2 North*:1 North/Leeds:1 North/York:0 South:1"
}

test "nothing departs until something has been handed out" {
  var rng = random.new(1), order = Order.restore([], last_week)
  _ = order.update(this_week, edit rng)
  _ = order.hand_out(1)
  expect departures(order) == ":0 North:0 North*:0 North/Leeds:0 North/York:0"
}

test "a record departs once in each revision that withdraws it, even if it's put straight back" {
  var rng = random.new(1), order = Order.restore(listed("a:North"), listed("b:North"))
  for _ in 0..2 {
    order.revise(edit rng, add: listed("b:North"), withdraw: ["b", "b"])
  }

  expect departures(order) == ":2 North:2"
}

test "a parent's own records have the departures from before it had children" {
  var rng = random.new(1), order = Order.restore(listed("a"), listed("b c"))
  order.revise(edit rng, withdraw: ["b"])
  order.revise(edit rng, add: listed("d:North"))
  expect departures(order) == ":1 *:1 North:0"
}

test "a refused revision counts no departures" {
  var rng = random.new(1), order = Order.restore(listed("a"), listed("b c"))
  expect order.revise(edit rng, add: listed("c"), withdraw: ["b"]) fails :duplicate_id("c")
  expect departures(order) == ":0"
}

test "a record that's moved and moved back departs from both places, and is a late one" {
  var rng = random.new(1), order = Order.restore(listed("a:Leeds"), listed("b:Leeds c:York"))
  for latest in [listed("a:Leeds b:York c:York"), listed("a:Leeds b:Leeds c:York")] {
    expect order.update(latest, edit rng) == Changes { added: [], moved: ["b"], withdrawn: [] }
  }

  expect departures(order) == ":2 Leeds:1 York:1"
  expect order.intake_of("b") == 1 and order.intake_of(each("a", "c")) == 0
}

test "a late batch is moved back by a list that drops its category, unless one is handed out" {
  (leeds, late) = (batch("Leeds", 100), batch("Leeds/Late", 100))
  var rng = random.new(1), order = Order.restore(leeds[..50], leeds[50..])
  order.revise(edit rng, add: late)
  var went_on = copy order
  expect order.update(leeds + late, edit rng).is_empty() and order == went_on

  plain = leeds + late.map(record => Record { ..record, categories: ["Leeds"] })
  expect order.update(plain, edit rng) == Changes { added: [], moved: ids(late), withdrawn: [] }
  expect departures(order) == ":100 Leeds:100"

  next = went_on.hand_out(1)[0]
  expect late.has(next)
  expect went_on.update(plain, edit rng) fails :already_handed_out(id) and id == next.id
}
