// Times the largest orders that have a limit, with offices of uneven sizes.
import random
import stopanywhere { Order, Record }

fn records_in(regions: Size, offices: Size, size_of: fn(Int, Int) -> Int) -> List<Record> {
  var records = List<Record>()
  for region in 0..regions {
    for office in 0..offices {
      for _ in 0..size_of(region, office) {
        records.push(Record { id: "{records.size}", categories: ["{region}", "{office}"] })
      }
    }
  }

  records
}

// Says whether making the order, and then revising it, each take less than the limit.
fn is_in_time(records: [Record], limit: Duration) -> Bool {
  var rng = random.new(1)
  started = Clock.monotonic()
  var order = Order.new(records, edit rng)
  made = Clock.monotonic()
  _ = order.hand_out(records.size / 7)
  order.revise(edit rng)
  (making, revising) = (made - started, Clock.monotonic() - made)
  Console.print("{records.size} records: made in {making}, revised in {revising}")
  making < limit and revising < limit
}

fn main() -> u8 {
  results = [
    is_in_time(records_in(1, 200, (_, office) => 1 + office % 120), 1s),
    is_in_time(records_in(20, 100, (region, office) => 1 + region + 3 * office), 1m),

    // A lone record has a stake in every turn, which makes the longest cycles.
    is_in_time(records_in(1, 2, (_, office) => 1 + 300_000 * office), 1m),
  ]

  if results.has(false) { 1 } else { 0 }
}
