// Times the largest orders, updates and report that have a limit, with offices of uneven sizes.
import random
import stopanywhere { Order, Record }

fn records_in(regions: Size, offices: Size, size_of: fn(Int, Int) -> Int) -> List<Record> {
  var records = List<Record>()
  for region in 0..regions {
    for office in 0..offices {
      for _ in 0..size_of(region, office) {
        records.push(Record { id: "{records.size}", categories: ["{region}", "{office}"] })
      }
    }
  }

  records
}

// Says whether making the order, and then revising it, each take less than the limit.
fn is_in_time(records: [Record], limit: Duration) -> Bool {
  var rng = random.new(1)
  started = Clock.monotonic()
  var order = Order.new(records, edit rng)
  made = Clock.monotonic()
  _ = order.hand_out(records.size / 7)
  order.revise(edit rng)
  (making, revising) = (made - started, Clock.monotonic() - made)
  Console.print("{records.size} records: made in {making}, revised in {revising}")
  making < limit and revising < limit
}

// Says whether recording 100,000 findings one by one, and then reporting, takes under ten seconds.
fn is_reported_in_time(records: [Record]) -> Bool {
  var rng = random.new(1)
  var order = Order.new(records, edit rng)
  started = Clock.monotonic()
  while order.handed_out_count < 100_000 and order.next() is some(record) {
    // A limit takes longest when half of the findings are errors.
    order.record_finding(record.id, rng.below(2))
  }

  report = order.report()
  taken = Clock.monotonic() - started
  Console.print("{records.size} records: {report.cutoff} findings and a report in {taken}")
  report.cutoff == 100_000 and report.rows.all(row => row.upper_limit is not none) and taken < 10s
}

// Says whether an update takes under ten seconds. Of every ten records that are waiting, it adds
// one, moves one and withdraws one.
fn is_updated_in_time(records: [Record], handed_out: Size) -> Bool {
  var rng = random.new(1), waiting = copy records[handed_out..], latest = copy records
  for at, edit record in waiting {
    if at % 10 == 0 { record.id = "old {record.id}" }
    if at % 10 == 1 { record.categories = ["closed"] }
  }

  var order = Order.restore(records[..handed_out], waiting)
  rng.shuffle(edit latest)
  started = Clock.monotonic()
  changes = order.update(latest, edit rng)
  taken = Clock.monotonic() - started
  Console.print("{records.size} records, {handed_out} handed out: updated in {taken}")
  is_settled = order.update(records, edit rng).is_empty()
  changes.added.size == waiting.size.ceil_div(10) and is_settled and taken < 10s
}

// Says whether an update that replaces one record takes under ten seconds. That leaves the order in
// balance, so each parent at each of the four levels looks for a draw that agrees with it.
fn is_nested_update_in_time() -> Bool {
  var latest = List<Record>()
  for office in 0..2_000 {
    path = [office % 6, office / 6 % 6, office / 36 % 6, office / 216]
    for _ in 0..65 + 9 * path.sum(number => number % 6) {
      latest.push(Record { id: "{latest.size}", categories: path.map(number => "{number}") })
    }
  }

  var rng = random.new(1), order = Order.restore([], [])
  _ = order.update(latest, edit rng)
  _ = order.hand_out(43_001)
  latest = copy order.records
  latest[latest.size - 1].id = "new"
  rng.shuffle(edit latest)
  started = Clock.monotonic()
  changes = order.update(latest, edit rng)
  taken = Clock.monotonic() - started
  Console.print("{latest.size} records, in four levels: updated in {taken}")
  changes.added == ["new"] and taken < 10s
}

fn main() -> u8 {
  results = [
    is_in_time(records_in(1, 200, (_, office) => 1 + office % 120), 1s),
    is_in_time(records_in(20, 100, (region, office) => 1 + region + 3 * office), 1m),

    // A lone record has a stake in every turn, which makes the longest cycles.
    is_in_time(records_in(1, 2, (_, office) => 1 + 300_000 * office), 1m),
    is_reported_in_time(records_in(20, 100, (_, office) => 51 + 2 * office)),
    is_updated_in_time(records_in(20, 100, (_, office) => 51 + 2 * office), 43_000),

    // This has about as many different sizes as there can be, and all of it is drawn afresh.
    is_updated_in_time(records_in(1, 2_000, (_, office) => max(773 - office, 1)), 0),

    // This has six sizes, and starts with a lone record. No draw agrees with that, so all are made.
    is_updated_in_time(
      records_in(1, 2_000, (_, office) => if office < 4 { 1 + office } else { 150 + office % 2 }),
      1,
    ),
    is_nested_update_in_time(),
  ]

  if results.has(false) { 1 } else { 0 }
}
