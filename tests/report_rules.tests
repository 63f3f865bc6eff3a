// What must always hold of a report.
import random
import /src/samples { Place, batch, ids, lettered, records_at }
import /stopanywhere { Amount, Order, Record }

type Places = List<Place> where it.size <= 40
type Amounts = List<Amount> where 1 <= it.size <= 8

// Hands out every record, with a revision on the way, and records no findings.
fn all_handed_out(places: Places, late: Places, seed: Int) -> Order {
  var rng = random.new(seed)
  var order = Order.new(records_at(places), edit rng)
  _ = order.hand_out(rng.below(places.size + 1))
  order.revise(edit rng, records_at(late, "late"), ids(order.remainder().first_items(2)))
  _ = order.hand_out(order.records.size)
  order
}

test "once every record has a finding, every estimate is the truth" (
  places: Places,
  late: Places,
  amounts: Amounts,
  seed: Int,
) {
  var order = all_handed_out(places, late, seed)
  for at, id in ids(order.records) { order.record_finding(id, amounts[at % amounts.size]) }
  for row in order.report().rows.filter(row => row.size > 0) {
    expect row.count == row.size and row.unrepresented == 0 and row.upper_limit == row.errors
    expect row.estimated_total == F64(row.total) and row.estimated_errors == F64(row.errors)
  }
}

test "every finding before the gap changes a report, and none after it does" (
  places: Places,
  late: Places,
  gap: u8,
  seed: Int,
) {
  var order = all_handed_out(places, late, seed)
  for id in ids(order.records.first_items(gap % 16)) { order.record_finding(id, 3) }
  for at, id in ids(order.records.first_items(20)) {
    if at == gap % 16 { continue }
    before = order.report()
    order.record_finding(id, 5)
    expect (order.report() != before) == (at < gap % 16)
  }
}

// The errors are in the rarest categories, which most short prefixes miss. At cutoff 1, where the
// noise is greatest, the mean total has a standard deviation of 2.5, and the mean errors of 0.05.
test "a fresh order's estimates average the truth over seeds, at every cutoff" {
  set_time_limit(120s)
  records = batch("N/Leeds", 6) + batch("N/York", 2) + batch("N", 1) + batch("S", 2) + lettered("a")
  truth = Map<Text, Int>.of_pairs([("a", 60), ("N#0", 50), ("S#1", -10)])
  seeds = 10_000
  var totals = List.filled(records.size, 0.0), errors = List.filled(records.size, 0.0)
  for seed in 0..seeds {
    var rng = random.new(seed)
    var order = Order.new(records, edit rng)
    for at, record in order.hand_out(records.size) {
      order.record_finding(record.id, truth.get(record.id) else 0)
      whole = order.report().rows[0]
      totals[at] += whole.estimated_total else panic("there's a finding")
      errors[at] += whole.estimated_errors else panic("there's a finding")
      expect whole.unrepresented == 0 and whole.upper_limit is not none
    }
  }

  expect totals.all(sum => (sum / F64(seeds)).is_near(100.0, 8.0))
  expect errors.all(sum => (sum / F64(seeds)).is_near(3.0, 0.16))
}
