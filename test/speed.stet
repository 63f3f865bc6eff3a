// Times the largest orders and the largest report that have a limit, with offices of uneven sizes.
import random
import stopanywhere { Order, Record }

fn records_in(regions: Size, offices: Size, size_of: fn(Int, Int) -> Int) -> List<Record> {
  var records = List<Record>()
  for region in 0..regions {
    for office in 0..offices {
      for _ in 0..size_of(region, office) {
        records.push(Record { id: "{records.size}", categories: ["{region}", "{office}"] })
      }
    }
  }

  records
}

// Says whether making the order, and then revising it, each take less than the limit.
fn is_in_time(records: [Record], limit: Duration) -> Bool {
  var rng = random.new(1)
  started = Clock.monotonic()
  var order = Order.new(records, edit rng)
  made = Clock.monotonic()
  _ = order.hand_out(records.size / 7)
  order.revise(edit rng)
  (making, revising) = (made - started, Clock.monotonic() - made)
  Console.print("{records.size} records: made in {making}, revised in {revising}")
  making < limit and revising < limit
}

// Says whether recording 100,000 findings one by one, and then reporting, takes under ten seconds.
fn is_reported_in_time(records: [Record]) -> Bool {
  var rng = random.new(1)
  var order = Order.new(records, edit rng)
  started = Clock.monotonic()
  while order.handed_out_count < 100_000 and order.next() is some(record) {
    // A limit takes longest when half of the findings are errors.
    order.record_finding(record.id, rng.below(2))
  }

  report = order.report()
  taken = Clock.monotonic() - started
  Console.print("{records.size} records: {report.cutoff} findings and a report in {taken}")
  report.cutoff == 100_000 and report.rows.all(row => row.upper_limit is not none) and taken < 10s
}

fn main() -> u8 {
  results = [
    is_in_time(records_in(1, 200, (_, office) => 1 + office % 120), 1s),
    is_in_time(records_in(20, 100, (region, office) => 1 + region + 3 * office), 1m),

    // A lone record has a stake in every turn, which makes the longest cycles.
    is_in_time(records_in(1, 2, (_, office) => 1 + 300_000 * office), 1m),
    is_reported_in_time(records_in(20, 100, (_, office) => 51 + 2 * office)),
  ]

  if results.has(false) { 1 } else { 0 }
}
