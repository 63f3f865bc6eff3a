// Saving an order, either whole, with its findings, intakes and departures, or as two parts.
import json { Json }
import random
import /src/samples { Place, batch, lettered, records_at }
import /stopanywhere { Order, Problem, Record, SavedOrder }

fn saved_with_four_findings() -> SavedOrder {
  var order = Order.restore(lettered("abcd"), lettered("efghij"))
  for (id, amount) in [("a", 0), ("b", 30), ("c", -10), ("d", 0)] {
    order.record_finding(id, amount)
  }

  order.save()
}

test "a save is refused for a finding that would be" {
  var saved = saved_with_four_findings()
  (id, amount, expected) = each(
    ("z", 1, Problem.unknown_id("z")),
    ("e", 1, Problem.not_handed_out("e")),
    ("a", 1_000_000_000_001, Problem.amount_out_of_range("a")),
  )

  saved.findings[id] = amount
  expect Order.restore_whole(saved) fails problem and problem == expected
}

test "a save is refused for a repeated id" {
  var saved = saved_with_four_findings()
  saved.remainder += lettered("b")
  expect Order.restore_whole(saved) fails :duplicate_id("b")
}

fn restore_with(intakes: [(Str, Int)]) -> Order {
  var saved = saved_with_four_findings()
  for (id, intake) in intakes { saved.intakes[id] = intake }
  Order.restore_whole(json.decode<SavedOrder>(json.encode(saved)))
}

test "an intake can be from 0 to the number of handed-out records before its record" {
  expect restore_with([("b", 2)]) fails :intake_out_of_range("b")
  expect restore_with([("j", 5)]) fails :intake_out_of_range("j")
  expect restore_with([("c", -1)]) fails :intake_out_of_range("c")
  expect restore_with([("z", 0)]) fails :unknown_id("z")
  order = restore_with([("b", 1), ("j", 4)])
  expect order.intake_of("b") == 1 and order.intake_of("j") == 4 and order.intake_of("c") == 0
  expect restore_with([("a", 0)]) == restore_with([])
}

expect "{Problem.intake_out_of_range("7")}"
  == `the record "7" has an intake that it couldn't have had`

test "a save is refused for a negative count of departures, even if the sum isn't" {
  var saved = saved_with_four_findings()
  saved.departures[["North", "York"]] = 5
  saved.departures[["North", "Leeds"]] = 0
  expect Order.restore_whole(saved).report().rows[0].departures == 5
  saved.departures[["North", "Leeds"]] = -1
  expect Order.restore_whole(saved) fails problem
    and "{problem}" == `the departures from "North/Leeds" are negative`
}

test "a save's ids are checked first, and then its findings, intakes and departures" {
  var saved = SavedOrder { handed_out: lettered("a"), remainder: lettered("bb") }
  saved.findings["b"] = 0
  saved.intakes["a"] = 1
  saved.departures[["Leeds"]] = -1
  expect Order.restore_whole(saved) fails :duplicate_id("b")
  saved.remainder = lettered("b")
  expect Order.restore_whole(saved) fails :not_handed_out("b")
  saved.findings.clear()
  expect Order.restore_whole(saved) fails :intake_out_of_range("a")
  saved.intakes.clear()
  expect Order.restore_whole(saved) fails :negative_departures(category) and category == ["Leeds"]
  saved.departures.clear()
  expect Order.restore_whole(saved) == Order.restore(lettered("a"), lettered("b"))
}

test "a save is written as it always has been, with the departures after it" {
  var rng = random.new(1), order = Order.restore(lettered("a"), batch("North/Leeds", 1))
  order.record_finding("a", -5)
  order.revise(edit rng, add: batch("West", 1), withdraw: ["North/Leeds#0"])
  expect json.encode(order.save())
    == `{"handed_out":[{"id":"a","categories":[]}],`
      + `"remainder":[{"id":"West#0","categories":["West"]}],`
      + `"findings":{"a":-5},"intakes":{"West#0":1},"departures":[[["North","Leeds"],1]]}`
}

test "a save from before there were departures restores with none" {
  text = `{"handed_out":[{"id":"a","categories":[]}],`
    + `"remainder":[{"id":"West#0","categories":["West"]}],`
    + `"findings":{"a":-5},"intakes":{"West#0":1}}`
  order = Order.restore_whole(json.decode<SavedOrder>(text))
  expect order.finding_for("a") == -5 and order.intake_of("West#0") == 1
  expect order.report().rows.map(row => row.departures) == [0, 0, 0]
}

test "a save that gives a category two counts of departures can't be read" {
  text = `{"handed_out":[],"remainder":[],"departures":[[["a"],5],[["a"],0]]}`
  expect json.decode<SavedOrder>(text) fails json.Error { .. }
}

test "a save that gives a record two findings can't be read" {
  text = `{"handed_out":[{"id":"a"}],"remainder":[],"findings":{"a":1,"a":2}}`
  expect json.decode<SavedOrder>(text) fails json.Error { .. }
}

test "a two-part save restores either way, with no findings and every intake 0" {
  saved = json.decode<SavedOrder>(`{"handed_out":[{"id":"a"}],"remainder":[{"id":"b"}]}`)
  order = Order.restore(saved.handed_out, saved.remainder)
  expect order.handed_out() == lettered("a") and order.remainder() == lettered("b")
  expect order.findings() == [] and order.intake_of(each("a", "b")) == 0
  expect Order.restore_whole(saved) == order
}

expect Order.restore(batch("a", 1), batch("a", 2)) fails :duplicate_id("a#0")

data TwoParts is Json { handed_out: List<Record>, remainder: List<Record> }

test "an order's two parts can be saved as JSON and picked up again" (
  places: List<Place>,
  count: u8,
) {
  var rng = random.new(1)
  var order = Order.new(records_at(places), edit rng)
  _ = order.hand_out(count)
  text = json.encode(TwoParts { handed_out: order.handed_out(), remainder: order.remainder() })
  saved = json.decode<TwoParts>(text)
  expect Order.restore(saved.handed_out, saved.remainder) == order
}

data Session is Json { order: SavedOrder, rng: random.Rng }

test "two parts that are saved with the generator are revised as if they had never been put down" {
  var rng = random.new(each(0..5))
  var order = Order.new(batch("North", 12) + batch("South", 8), edit rng)
  _ = order.hand_out(5)
  parts = SavedOrder { handed_out: order.handed_out(), remainder: order.remainder() }
  var session = json.decode<Session>(json.encode(Session { order: parts, rng }))
  var restored = Order.restore(session.order.handed_out, session.order.remainder)
  order.revise(edit rng, add: batch("West", 4))
  restored.revise(edit session.rng, add: batch("West", 4))
  expect restored == order
}

test "an order that's saved whole with its generator goes on as if it had never been put down" {
  var rng = random.new(each(0..5))
  var order = Order.new(batch("North", 12) + batch("South", 8), edit rng)
  for at, record in order.hand_out(5) { order.record_finding(record.id, at - 2) }
  order.revise(edit rng, add: batch("West", 4))
  var session = json.decode<Session>(json.encode(Session { order: order.save(), rng }))
  var restored = Order.restore_whole(session.order)
  expect restored == order and restored != Order.restore(order.handed_out(), order.remainder())
  order.revise(edit rng, add: batch("East", 4))
  restored.revise(edit session.rng, add: batch("East", 4))
  expect restored == order
}
