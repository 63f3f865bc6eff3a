// Recording and listing findings.
import random
import /src/samples { batch, ids, lettered }
import /stopanywhere { Finding, Order, Problem }

const trillion = 1_000_000_000_000

fn with_three_findings() -> Order {
  var order = Order.restore(lettered("abcd"), lettered("efghij"))
  for (id, amount) in [("d", 500), ("a", 0), ("b", 30)] { order.record_finding(id, amount) }
  order
}

fn findings_text(order: Order) -> Text {
  order.findings().map(finding => "{finding.id}={finding.amount}").join(" ")
}

test "findings are listed in their records' order, and a second replaces the first" {
  var order = with_three_findings()
  expect findings_text(order) == "a=0 b=30 d=500"
  expect order.finding_for("b") == 30 and order.finding_for(each("c", "e", "z")) is none
  order.record_finding("c", -10)
  order.record_finding("d", 0)
  expect findings_text(order) == "a=0 b=30 c=-10 d=0"
}

test "an unknown id is refused first, then a waiting record, and then an amount out of range" {
  var order = with_three_findings()
  amount = each(trillion + 1, -trillion - 1, Int.min_value())
  expect order.record_finding("z", amount) fails :unknown_id("z")
  expect order.record_finding("e", amount) fails :not_handed_out("e")
  expect order.record_finding("a", amount) fails :amount_out_of_range("a")
  expect order == with_three_findings()
}

test "an amount can be at either end of its range" {
  var order = with_three_findings()
  amount = each(trillion, -trillion)
  order.record_finding("a", amount)
  expect order.findings()[0] == Finding { id: "a", amount }
}

expect "{Problem.not_handed_out("7")}" == `the record "7" is waiting, so it can't have a finding`
expect "{Problem.amount_out_of_range("7")}" == `the finding for "7" isn't from -10^12 to 10^12`

test "findings don't affect a revision, and it doesn't affect them" {
  records = batch("North/Leeds", 130) + batch("North/York", 50) + batch("South", 120)
  seed = each(0..5)
  var rng = random.new(seed), twin_rng = random.new(seed)
  var order = Order.new(records, edit rng), twin = Order.new(records, edit twin_rng)
  for at, record in order.hand_out(100) { order.record_finding(record.id, at % 7 - 2) }
  _ = twin.hand_out(100)
  findings = order.findings()
  withdraw = ids(order.remainder()[..10])
  order.revise(edit rng, batch("West", 40), withdraw)
  twin.revise(edit twin_rng, batch("West", 40), withdraw)
  expect order.remainder() == twin.remainder() and rng.next() == twin_rng.next()
  expect findings.size == 100 and order.findings() == findings and twin.findings() == []
}
