// A record's intake is how many had been handed out when it was last added or moved.
import random
import /src/samples { batch, lettered }
import /stopanywhere { Order, Record }

test "every intake is 0 until something has been handed out" {
  var rng = random.new(1)
  var order = Order.new(lettered("abc"), edit rng)
  order.revise(edit rng, add: lettered("d"))
  _ = order.hand_out(2)
  expect order.intake_of(each("a", "b", "c", "d")) == 0 and order.intake_of("z") is none
}

test "an added record keeps its intake through later hand-outs and revisions" {
  var rng = random.new(1), order = Order.restore(lettered("ab"), lettered("cd"))
  order.revise(edit rng, add: lettered("e"))
  _ = order.hand_out(1)
  order.revise(edit rng, add: lettered("f"))
  _ = order.hand_out(3)
  order.revise(edit rng)
  expect lettered("abcdef").filter_map(record => order.intake_of(record.id)) == [0, 0, 0, 0, 2, 3]
}

test "a record that's withdrawn and added gets a new intake, even in the same category" {
  var rng = random.new(1), order = Order.restore(lettered("ab"), batch("North", 2))
  moved = Record { id: "North#0", categories: [each("South", "North")] }
  order.revise(edit rng, add: [moved], withdraw: [moved.id])
  expect order.intake_of("North#0") == 2 and order.intake_of("North#1") == 0
}

test "a late record that's withdrawn leaves nothing behind but its departure" {
  var rng = random.new(1), order = Order.restore(lettered("ab"), [])
  order.revise(edit rng, add: lettered("c"))
  order.revise(edit rng, withdraw: ["c"])
  var saved = Order.restore(lettered("ab"), []).save()
  saved.departures[[]] = 1
  expect order.intake_of("c") is none and order == Order.restore_whole(saved)
}
