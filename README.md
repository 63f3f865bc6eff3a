# stopanywhere

This Stet package is for a reviewer who has more records than time. It puts the records in a random order whose every prefix is a proportionate sample of nested categories, such as region and then office. You work through the order from the top, record what you find, and stop when you have to. The package then estimates what the whole set holds.

## From records to a report
In your program's folder, run `stet add DIR audit/stopanywhere`, where DIR is this folder. Each example here is a whole program, which you can put in src/main.stet and run with `stet run`.

```stet
import random
import audit/stopanywhere { Order, Record }

fn main() {
  // 1. Give each record its own id, and its categories from the outermost to the innermost.
  leeds = List.filled_by(60, at => Record { id: "L{at}", categories: ["North", "Leeds"] })
  york = List.filled_by(15, at => Record { id: "Y{at}", categories: ["North", "York"] })
  bath = List.filled_by(25, at => Record { id: "B{at}", categories: ["South", "Bath"] })

  // 2. Put them in order. The same seed and the same list always give the same order.
  var rng = random.new(2027)
  var order = Order.new(leeds + york + bath, edit rng)

  // 3. Review as many as you can. Record the amount by which each is wrong, or 0 if it's clean.
  for at, record in order.hand_out(20) {
    order.record_finding(record.id, if at == 7 { 250 } else { 0 })
  }

  // 4. See how the sample is spread. North/Leeds has 12, for a share of 12.
  for row in order.balance_at(order.handed_out_count) {
    Console.print("{row.category.join("/")} has {row.count}, for a share of {row.share()}")
  }

  // 5. Read the report, whose first row is for all the records.
  report = order.report()
  if report.gap is some(record) { Console.print("finish {record.id} to count those after it") }
  whole = report.rows[0]
  if whole.estimated_total is some(total) { Console.print("wrong by about {total}") }  // 1250
  if whole.upper_limit is some(limit) { Console.print("at most {limit} errors, at 95%") }  // 19
}
```

`next()` hands out one record at a time, and `handed_out()` and `remainder()` give the two parts of the order's `records`. `findings()` and `finding_for(id)` give back what you've recorded. A call that's refused fails with a `Problem`, which names the id, the cutoff or the category. `stet doc audit/stopanywhere` lists every call, and demo/main.stet works through ten thousand records.

### Reading the balance
A *cutoff* is a number of records from the top of the order. The balance at a cutoff has a row for each category, with its `size` in the whole order and its `count` before the cutoff. Its `share()` is the count that would be exactly in proportion to its parent's, and `is_within_one()` says whether it's less than one record from that.

If a parent has both children and records of its own, those records get a row too. It has the parent's path, is marked `stops_here`, and comes between the parent's row and the children's. For records with no categories, that path is `[]`.

### Reading the report
A report counts only the unbroken run of findings from the top, since hard files get finished last and often hold the errors. Its `cutoff` is the length of that run, and its `gap` is the first handed-out record with no finding. After the row for all the records, it has one for each row of the balance at that cutoff, with the same `size` and `count`.

| A row's field | What it tells you |
|-|-|
| `errors`, `total` | These are how many of its findings aren't 0, and their sum. |
| `estimated_errors`, `estimated_total` | These estimate those two for all its records. Rows needn't add up. |
| `upper_limit` | This is the most errors that it could hold, at 95%. |
| `unrepresented` | This many of its records are in parts that have no findings. The estimates take them to be like the rest, which they may not be. |
| `departures` | Its records have been withdrawn or moved this many times since the first was handed out. |

A row whose count is 0 has no estimates or limit. NOTES.md says exactly how the figures are worked out.

**Stopping because of what you've found spoils the figures.** If you stop when the errors look bad enough, or go on until the limit looks low enough, the estimates lean and the limit no longer holds at 95%. Stop for a reason that has nothing to do with the findings, such as running out of time.

## Saving your work
This example writes a file, so first add the line `may edit audit.json` to your package.stet, indented under `limits src/main.stet`.

```stet
import io
import json { Json }
import random
import audit/stopanywhere { Order, Record, SavedOrder }

data Session is Json { order: SavedOrder, rng: random.Rng }

fn main() {
  var rng = random.new(2027)
  var order = Order.new(List.filled_by(100, at => Record { id: "{at}" }), edit rng)
  for record in order.hand_out(20) { order.record_finding(record.id, 0) }
  io.save("audit.json", json.encode(Session { order: order.save(), rng }))

  // On another day, go on with the saved generator.
  var session = json.decode<Session>(io.read("audit.json"))
  var restored = Order.restore_whole(session.order)
  restored.revise(edit session.rng, add: [Record { id: "late" }])
  Console.print("{restored.findings().size} done, {restored.remainder().size} to go")  // 20, 81
}
```

- **Save `rng` with the order, and go on with it.** Revisions that each start from the same seed can make the same draws, and so pass over the same records every time.
- **Save with `save()`, and not as two parts.** `Order.restore(handed_out, remainder)` loses the findings, the departures and which records came late, so its limits could be too low. An old save that has no `departures` restores with none, so its limits don't allow for those that came before it.

## When the records change
A *revision* adds and withdraws records, and draws the remainder again. You can make one by hand, with `revise(edit rng, add: records, withdraw: ids)`. Or you can give `update` your latest list of all the records, which it matches by id. If anything differs, it makes one revision, and returns the ids that it changed.

```stet
import random
import audit/stopanywhere { Order, Record }

fn main() {
  last_week = [
    Record { id: "1", categories: ["North", "Leeds"] },
    Record { id: "2", categories: ["North", "York"] },
    Record { id: "3", categories: ["South", "Bath"] },
  ]

  this_week = [
    Record { id: "4", categories: ["West"] },
    Record { id: "3", categories: ["South", "Wells"] },
    Record { id: "1", categories: ["North", "Leeds"] },
  ]

  var rng = random.new(2027)
  var order = Order.new(last_week, edit rng)
  changes = order.update(this_week, edit rng)
  for id in changes.added { Console.print("added {id}") }  // 4
  for id in changes.moved { Console.print("moved {id}") }  // 3
  for id in changes.withdrawn { Console.print("withdrew {id}") }  // 2
}
```

**A record that has been handed out can't be withdrawn or moved,** so a list that leaves one out, or gives it other categories, is refused with `already_handed_out`. To go on, put the record back in the list as it was. This example does so for all of them, and names each one for your working papers, since `changes` won't. A list that repeats an id is still refused, with `duplicate_id`.

```stet
import random
import audit/stopanywhere { Order, Record }

fn main() {
  var rng = random.new(2027)
  var order = Order.new([Record { id: "1", categories: ["Leeds"] }], edit rng)
  _ = order.next()
  this_week = [Record { id: "1", categories: ["Leeds City"] }, Record { id: "2" }]

  done = Map.of(order.handed_out(), record => (record.id, record))
  in_list = Map.of(this_week, record => (record.id, record))
  left_out = order.handed_out().filter(record => not in_list.has(record.id))
  latest = this_week.map(record => done.get(record.id) else record) + left_out
  changes = order.update(latest, edit rng)
  put_back = order.handed_out().filter(record => in_list.get(record.id) != record)
  for record in put_back { Console.print("put back {record.id} as it was") }
  for id in changes.added { Console.print("added {id}") }
}
```

### What a revision does to the order
- **It can unbalance what's been handed out,** since it changes the shares. Categories that are a whole record short then catch up, while those that are ahead wait. The balance can come back and go again, so check `is_within_one()` at the cutoff where you stop.
- **Small categories wait while others catch up,** since they're seldom a whole record short. If you withdraw all that's left of a category that has had a few records, that can last almost to the end.
- **Added records get no priority within their category,** so they're less likely to be reviewed than those that were there from the start. To make a late batch catch up, give it one more, innermost, category. If half of Leeds's 100 records are handed out, and you add 100 to `["Leeds", "Late"]`, then the next 50 are all late ones. **Your later lists have to keep that category.** Otherwise an update moves those records back, or is refused once one of them has been handed out.
- **Chances are only roughly equal once you revise with something handed out.** If a parent's children have up to six different sizes, hardly any lean can be measured. With more, a rare record beside a much larger category had from 0.7 to 1.3 times a fair chance of being in a prefix, and with some sizes about half. A lean adds up over parents of the same shape.

This table gives the furthest that a category's mean count got from its share, in records, over thousands of runs. About 0.01 is noise.

| Sizes of a parent's children | Revised after the first record | Revised nine times |
|-|-|-|
| 190, 4, 3, 2, 1 | 0.02 | 0.01 |
| 85, and 1 to 5 | 0.02 | 0.03 |
| 172, and 1 to 7 | 0.29 | 0.28 |
| 2,000, and 1 to 20 | 0.38 | 0.40 |

An update from a list of over 50,000 records draws by a quicker method. A seed may then give another order than it would by hand, and even six sizes have leaned by up to 0.13.

### What a revision does to the report
A record's *intake*, which `intake_of(id)` gives, is how many records had been handed out when it was last added or moved. Each intake has had its own chances of being reviewed, so a report keeps them apart. A limit treats only the row's largest intake as a sample, and takes any other record to be an error until it's counted as clean.

- **A few weekly updates usually leave the whole order with no limit,** and it may never come back. A row only has one if every intake, and every category in each, is within one, since it could otherwise falsely reassure you.
- **Departures and a trickle of late records can skew the estimates,** though the limit allows for both. If an export drops 400 clean records of 1,000, then 100 errors are estimated at about 60. If records arrive one at a time, the newest have hardly had a chance, and are taken to be like the older ones. In neither case need any be `unrepresented`.

## Time and memory
These times are for `stet build`, on one core, with offices of uneven sizes.

| Records | Shape | Fresh order | Revision, partway through |
|-|-|-|-|
| 10,000 | 10 regions of 20 offices | 0.03 s | 0.01 s |
| 300,000 | 20 regions of 100 offices | 3 s | 0.5 s |
| 300,000 | The same, with six sizes at each level | 0.5 s | 3 s |
| 300,000 | 774 offices under one parent, each of a different size | 16 s | 0.7 s |
| 1,000,000 | 20 regions of 100 offices | 10 s | 2 s |
| 1,000,000 | 1,413 offices under one parent, each of a different size | 2 minutes | 5 s |

An update from 300,000 records takes 1 to 4 s, and a report on them takes under a second.

- **Many sizes of office under one parent are slow,** as the table shows. So is a category for each record, which takes 40 s for 300,000, and over ten times that for a revision that leaves them out of balance.
- **A revision's time varies from seed to seed,** since it may draw a parent up to fifty times to keep its chances even.
- **Limit the depth of records that you don't trust.** A balance or a report grows with the square of the depth, so one record with 6,000 levels takes over a gigabyte. One with a million can't be ordered, as the stack runs out.

## What's proved
These hold for any records, any depth of categories and any random numbers, for every call that returns. They don't say that the order is random, or that an estimate or a limit can be trusted. In the rules on shares, the records that stop at a parent count as one more of its categories.

**Orders and balances**
- A fresh order has every record exactly once, and is refused only if an id is repeated. No order ever has an id twice.
- In a fresh order, each category's count in any prefix is less than one record away from its share of its parent's count.
- Records are handed out in order, and no call changes, moves or takes back one that has been.
- A refused call changes nothing, and uses no random numbers.
- A balance has just the rows that are described above, with their true counts, and `is_within_one()` is exact. If every row is within one, then no category is a whole record from its share.

**Revisions and updates**
- A revised remainder has exactly the records that were waiting, less those withdrawn, plus those added. A revision is refused only for an id that's unknown, already handed out or repeated.
- The remainder catches up. A category that has had a record from it is less than one record above its share, and isn't above it at all while a sibling is a whole record short. A parent's categories are all within one wherever any order of the remainder could have them so. So a revision that adds and withdraws nothing keeps a fresh order in balance.
- An update leaves the order with just the list's records, and names each change once, in the right list. It's refused only if the list repeats an id, or leaves out or moves a handed-out record, and the refusal names such an id. If nothing differs, the order and the generator are as they were.
- Added and moved records get a new intake, and the others keep theirs. Once anything has been handed out, each record that's withdrawn or moved is one departure from every row that it was in, and nothing else changes the departures.

**Findings and reports**
- A finding is refused only for an unknown id, a waiting record or an amount beyond 10^12 either way, checked in that order, and the refusal names the id. Otherwise it's recorded, and no other finding changes.
- Findings never affect the order or what a revision or an update draws, and no other call loses or changes one.
- A report has the right cutoff, gap and rows. Each row has its true size and departures, and the true count, errors and total of its findings before the gap. A finding after the gap changes nothing in a report.
- Every row whose count is above 0 has estimates. Any other has no estimates or limit, and is all unrepresented.
- A limit is at least the errors found plus every uncounted record outside the row's largest intake. It's at most the errors found plus all the uncounted records.

**Saving**
- Any order can be saved whole as JSON and restored, with the same handed-out records, remainder, findings, intakes and departures.
- `restore_whole` refuses a save that has a repeated id, a finding that would be refused, an impossible intake or a negative count of departures, and accepts any other.
- An order that's restored from two parts has just those. Like a fresh one, it has no findings or departures, and every intake is 0.

## What's only tested
- **That a limit holds at 95% is only tested, and only for some cases.** It's worked out for a simple random sample, which this order isn't. Tests count the seeds for which it's too low after clean records are dropped, after a trickle of late ones, and when whole offices are in error.
- The estimates, the unrepresented records, which rows have a limit and its value are compared with cases worked by hand, and with a slow model. The limit's floating point is compared with exact arithmetic.
- A fresh order's estimates average the truth, over 10,000 seeds for one shape. Every estimate is the truth once every record has a finding.
- In a fresh order, every record has the same chance of every place, as it has after a revision or an update that's made before anything has been handed out. Tests work this out exactly for small parents, and count over many seeds for whole orders. The lean after later revisions is measured for some chosen sizes.
- Where an office is listed doesn't change which others it's sampled with, and offices of similar sizes aren't sampled together more than by chance. Both are counted over many seeds, for parents of up to 10 and 24 offices.
- A seed repeats its order, a saved generator goes on where it left off, and an update of up to 50,000 records draws what one revision by hand would.
- Categories that are short catch up together, and handing out records leaves the intakes alone.
- Tests also cover `share()`, the order of a balance's rows, old saves, putting handed-out records back in a list, and which id, cutoff or category the other refusals name.
- Ordering 300,000 records in 2,000 offices takes under a minute, an update or a report on them takes under ten seconds, and the memory for ordering keeps in step with the records.
- That calls return is only tested. Indexes and overflow are checked at run time.

## Finding your way around
- **stopanywhere.stet** is what programs import. It makes an order and hands it out, and src/order/ has its parts for revising, updating, findings and saving.
- **src/** has the private modules. To see how an order is drawn, start with src/nesting.stet and src/timing.stet, and for a report, start with src/report.stet.
- **Claims** are on the functions that they describe. Those that compare two calls are in proved.stet, and the lemmas are in src/proofs/. `stet prove` proves them all.
- **tests/** has the tests of the public calls, by subject, and each module's own tests are beside it. `stet test` runs both kinds.
- **test/** has scripts, which are programs that need an optimized build because they time large orders or count over many seeds. `stet test --scripts` runs them too.
- **slow/** has scripts that take a minute or two each, so nothing runs them for you. Build each with `stet build`, and run it.
