// The smaller rules in NOTES.md and README.md, and odd input.
import random
import /src/samples { batch, by_id, ids, is_proportionate }
import /stopanywhere { Balance, Order, Problem, Record }

test "ids and names are compared byte for byte, and may be empty" {
  var rng = random.new(1)
  names: List<Text> = ["", "North", "North ", "e\u{301}", "north", "\u{e9}"]
  records = names.map(name => Record { id: name, categories: [name] })
  order = Order.new(records + [Record { id: "no category" }], edit rng)
  rows = order.balance_at(0)
  expect rows[0].stops_here and rows[0].category.is_empty()
  expect rows[1..].map(row => (row.category[0], row.size)) == names.map(name => (name, 1))
}

test "the records that stop at a parent are listed between it and its children" {
  order = Order.restore(
    [],
    [
      Record { id: "a" },
      Record { id: "b", categories: ["North"] },
      Record { id: "c", categories: ["North", ""] },
      Record { id: "d", categories: ["North", "Leeds"] },
      Record { id: "e", categories: ["South"] },
    ],
  )

  expect order.balance_at(2) == [
    Balance { category: [], stops_here: true, count: 1, size: 1, parent_count: 2, parent_size: 5 },
    Balance { category: ["North"], count: 1, size: 3, parent_count: 2, parent_size: 5 },
    Balance {
      category: ["North"],
      stops_here: true,
      count: 1,
      size: 1,
      parent_count: 1,
      parent_size: 3,
    },
    Balance { category: ["North", ""], count: 0, size: 1, parent_count: 1, parent_size: 3 },
    Balance { category: ["North", "Leeds"], count: 0, size: 1, parent_count: 1, parent_size: 3 },
    Balance { category: ["South"], count: 0, size: 1, parent_count: 2, parent_size: 5 },
  ]
}

test "a balance has no rows if no record has a category" {
  order = Order.restore([], [Record { id: "a" }, Record { id: "b" }, Record { id: "c" }])
  expect order.balance_at(each(0..=3)) == []
}

test "an id that's withdrawn twice in one call is withdrawn once, and can be added again" {
  records = batch("North", 3)
  var rng = random.new(1), order = Order.restore([], records)
  order.revise(edit rng, withdraw: ["North#2", "North#2"])
  expect by_id(order.records) == records[..2]
  expect order.revise(edit rng, withdraw: ["North#2"]) fails :unknown_id("North#2")
  order.revise(edit rng, add: records[2..])
  expect by_id(order.records) == records
}

test "a refusal names the record or the cutoff that was at fault" {
  records = batch("North", 3)
  var rng = random.new(1), order = Order.restore(records[..2], records[2..])
  expect order.revise(edit rng, withdraw: ["North#2", "North#1"]) fails :already_handed_out(
    "North#1"
  )
  expect "{Problem.already_handed_out("7")}"
    == `the record "7" has been handed out, so it can't be withdrawn or moved`
  expect "{Problem.unknown_id("7")}" == `no record has the id "7"`
  expect "{Problem.cutoff_out_of_range(-1)}" == "the cutoff -1 is outside the order"
}

test "a revision that changes nothing still redraws, and its seed repeats it" {
  records = batch("North", 12) + batch("South", 8)
  var rng = random.new(1)
  var order = Order.new(records, edit rng)
  _ = order.hand_out(3)
  var same_rng = copy rng, restored = Order.restore(order.handed_out(), order.remainder())
  order.revise(edit rng)
  expect order != restored
  restored.revise(edit same_rng)
  expect order == restored
}

test "an order can be emptied, and can grow after it has run out" {
  var rng = random.new(1), order = Order.restore(batch("North", 1), batch("South", 2))
  order.revise(edit rng, withdraw: ids(order.remainder()))
  expect order.next() is none
  expect order.balance_at(1).map(row => row.category.join("/")) == ["North"]
  order.revise(edit rng, add: batch("West", 1))
  expect order.hand_out(1 << 56) == batch("West", 1)
}

test "categories can be nested hundreds deep" {
  var rng = random.new(1)
  stem = "level/".repeat(200)
  order = Order.new(batch("{stem}a", 2) + batch("{stem}b", 2), edit rng)
  expect is_proportionate(order.records) and order.balance_at(2).size == 202
}
