// Audits whose true errors are known, for the tests and scripts that count how often a limit is
// under the truth. This isn't a script itself.
import random { Rng }
import stopanywhere { Order, Record }

// `errors` has the ids of the records that are wrong.
pub data Audit { records: List<Record> = [], errors: Set<Text> = Set() }

// Lists one office for each size, and makes every record of the first `wrong` offices an error.
pub fn Audit.add_offices(edit self, region: [Text], sizes: [Int], wrong: Size) {
  for office, size in sizes {
    name: Text = "{office}"
    for _ in 0..size {
      id: Text = "{@records.size}"
      if office < wrong { @errors.add(id) }
      @records.push(Record { id, categories: region + [name] })
    }
  }
}

pub fn Audit.review(self, edit order: Order, count: Size) {
  for record in order.hand_out(count) {
    order.record_finding(record.id, Int(@errors.has(record.id)))
  }
}

// Says whether the category's limit is under the truth for at most `allowed` of the seeds. It has
// to hold all the errors, and `run` returns a reviewed order.
pub fn Audit.is_seldom_too_low<E>(
  self,
  category: [Text],
  seeds: Size,
  allowed: Size,
  run: fn(edit Rng) -> Order fails E,
) -> Bool fails E {
  var too_low = 0
  for seed in 0..seeds {
    var rng = random.new(seed)
    report = run(edit rng).report()
    limit = report.rows.first_where(row => row.category == category)?.upper_limit
    too_low += Int((limit else panic("every seed gives a limit")) < @errors.size)
  }

  Console.print("{@errors.size} errors: too low for {too_low} of {seeds}, and {allowed} may be")
  too_low <= allowed
}
