// Reports whose figures were worked out by hand.
import json
import random
import /src/samples { batch, lettered, members }
import /stopanywhere { Order, Record, Report, ReportRow, SavedOrder }

fn rounded(estimate: F64?) -> Text {
  (estimate else return "none").to_fixed(6).without_trailing_zeros()
}

fn found(row: ReportRow) -> Text {
  "size {row.size}, count {row.count}, errors {row.errors}, total {row.total}"
}

fn estimated(row: ReportRow) -> Text {
  limit = row.upper_limit.map(most => "{most}") else "none"
  "total {rounded(row.estimated_total)}, errors {rounded(row.estimated_errors)}, "
    + "unrepresented {row.unrepresented}, limit {limit}"
}

fn names(report: Report) -> List<Text> {
  report.rows.map(row => row.category.join("/") + if row.stops_here { "*" } else { "" })
}

test "a report counts the findings up to the gap, and follows corrections" {
  var order = Order.restore(lettered("abcd"), lettered("efghij"))
  for (id, amount) in [("d", 500), ("a", 0), ("b", 30)] { order.record_finding(id, amount) }
  var report = order.report()
  expect report.cutoff == 2 and report.gap == Record { id: "c" } and names(report) == [""]
  expect found(report.rows[0]) == "size 10, count 2, errors 1, total 30"
  expect estimated(report.rows[0]) == "total 150, errors 5, unrepresented 0, limit 9"

  order.record_finding("c", -10)
  report = order.report()
  expect report.cutoff == 4 and report.gap is none
  expect found(report.rows[0]) == "size 10, count 4, errors 3, total 520"
  expect estimated(report.rows[0]) == "total 1300, errors 7.5, unrepresented 0, limit 9"

  order.record_finding("d", 0)
  report = order.report()
  expect found(report.rows[0]) == "size 10, count 4, errors 2, total 20"
  expect estimated(report.rows[0]) == "total 50, errors 5, unrepresented 0, limit 8"
}

// Gives the category's first few records a finding of 1, and its others 0.
fn find_errors(edit order: Order, records: [Record], category: Str, errors: Size) {
  for at, record in records.filter(record => record.categories[0] == category) {
    order.record_finding(record.id, Int(at < errors))
  }
}

test "a late region is unrepresented until it has findings, and is then weighted by its size" {
  var rng = random.new(each(0..3))
  var order = Order.new(batch("North", 600) + batch("South", 400), edit rng)
  early = order.hand_out(200)
  expect members(early, ["North"]) == 120
  find_errors(edit order, early, "North", 3)
  find_errors(edit order, early, "South", 1)
  order.revise(edit rng, add: batch("West", 1_000))
  expect names(order.report()) == ["", "North", "South", "West"]
  expect order.report().rows.map(estimated) == [
    "total 40, errors 40, unrepresented 1000, limit none",
    "total 15, errors 15, unrepresented 0, limit 35",
    "total 5, errors 5, unrepresented 0, limit 21",
    "total none, errors none, unrepresented 1000, limit none",
  ]

  late = order.hand_out(50)
  expect members(late, ["West"]) == 50
  find_errors(edit order, late, "West", 10)
  expect order.report().rows.map(estimated) == [
    "total 220, errors 220, unrepresented 0, limit none",
    "total 15, errors 15, unrepresented 0, limit 35",
    "total 5, errors 5, unrepresented 0, limit 21",
    "total 200, errors 200, unrepresented 0, limit 312",
  ]
}

test "late records in an old category are weighted by their intake, which a whole save keeps" {
  var rng = random.new(each(0..20))
  records = batch("Leeds", 200)
  var order = Order.new(records[..100], edit rng)
  early = order.hand_out(50)
  order.revise(edit rng, add: records[100..])
  for record in early + order.hand_out(50) {
    order.record_finding(record.id, if records[100..].has(record) { 7 } else { 0 })
  }

  report = order.report()
  expect names(report) == ["", "Leeds"]
  for row in report.rows {
    expect estimated(row) == "total 700, errors 100, unrepresented 0, limit none"
  }

  expect Order.restore_whole(json.decode<SavedOrder>(json.encode(order.save()))).report() == report
}

data Batch { path: Text, size: Size, findings: List<Int> = [] }

test "offices that aren't within one are parts of their own, and the others are one together" {
  var done = List<Record>(), waiting = List<Record>(), amounts = List<Int>()
  for Batch { path, size, findings } in [
    Batch { path: "North", size: 10, findings: [20] },
    Batch { path: "North/Hull", size: 10 },
    Batch { path: "North/Leeds", size: 6, findings: [0, 12] },
    Batch { path: "North/Ripon", size: 10, findings: [5, 5, 5, 5, 0] },
    Batch { path: "North/York", size: 4 },
    Batch { path: "South", size: 8, findings: [10, 0] },
    Batch { path: "West", size: 2 },
  ] {
    done += batch(path, size)[..findings.size]
    waiting += batch(path, size)[findings.size..]
    amounts += findings
  }

  var order = Order.restore(done, waiting)
  for at, record in done { order.record_finding(record.id, amounts[at]) }
  report = order.report()
  expect names(report).join(" ")
    == " North North* North/Hull North/Leeds North/Ripon North/York South West"
  expect estimated(report.rows[0]) == "total 450, errors 35.666667, unrepresented 10, limit none"
  expect estimated(report.rows[1]) == "total 400, errors 30.666667, unrepresented 10, limit none"
  expect found(report.rows[2]) == "size 10, count 1, errors 1, total 20"
  expect estimated(report.rows[6]) == "total none, errors none, unrepresented 4, limit none"
  expect estimated(report.rows[7]) == "total 40, errors 4, unrepresented 0, limit 7"
}

test "a group whose count is 0 is split no further, so it's only unrepresented in its own rows" {
  leeds = batch("North/Leeds", 9)
  var order = Order.restore(leeds[..2], leeds[2..] + batch("West/Bude", 1))
  for record in leeds[..2] { order.record_finding(record.id, 0) }
  report = order.report()
  expect names(report) == ["", "North", "North/Leeds", "West", "West/Bude"]
  expect report.rows.map(row => row.unrepresented) == [0, 0, 0, 1, 1]
}

test "an order with no records has one empty row" {
  report = Order.restore([], []).report()
  expect report.cutoff == 0 and report.gap is none and names(report) == [""]
  expect found(report.rows[0]) == "size 0, count 0, errors 0, total 0"
  expect estimated(report.rows[0]) == "total none, errors none, unrepresented 0, limit none"
}

test "the whole order's row comes before the one for records with no categories" {
  expect names(Order.restore(lettered("a"), batch("North", 1)).report()) == ["", "*", "North"]
}
