# stopanywhere

A Stet package that puts records in a random order whose every prefix is a proportionate sample of nested categories, such as region and then office. Work through it from the top and stop whenever you have to. Record what you find, and it estimates the whole.

Add it with `stet add DIR audit/stopanywhere`, where DIR is this folder.

```stet
import random
import audit/stopanywhere { Order, Record }

fn main() {
  records = [
    Record { id: "1", categories: ["North", "Leeds"] },
    Record { id: "2", categories: ["North", "York"] },
    Record { id: "3", categories: ["South", "Bath"] },
    Record { id: "4", categories: ["South", "Bath"] },
  ]

  var rng = random.new(2027)  // The same seed and the same list give the same order.
  var order = Order.new(records, edit rng)
  for record in order.hand_out(2) { Console.print("review {record.id}") }  // One from each region.

  order.revise(edit rng, add: [Record { id: "5", categories: ["West"] }])
  for row in order.balance_at(order.handed_out_count) {
    mark = if row.stops_here { " (its own records)" } else { "" }
    Console.print("{row.category.join("/")}{mark}: {row.count}, for a share of {row.share()}")
  }
}
```

demo/main.stet does the same with ten thousand records.

| Call | What it does |
|-|-|
| `Order.new(records, edit rng)` | Makes a fresh order, in which every record has the same chance of every place. Each record needs its own id. |
| `next()`, `hand_out(count)` | Hands out the next record, or up to `count` of them. |
| `records`, `handed_out()`, `remainder()` | The whole order, and its two parts. |
| `balance_at(cutoff)` | Lists each category's `count`, `size`, `share()` and `is_within_one()` after that many records. |
| `revise(edit rng, add: records, withdraw: ids)` | Adds and withdraws records, and draws the remainder again. |
| `update(latest, edit rng)` | Brings the order up to date from a list of all the records, and returns the ids that it `added`, `moved` and has `withdrawn`. |
| `record_finding(id, amount)` | Gives a handed-out record a finding, from -10^12 to 10^12. Any but 0 is an error, and a second replaces the first. |
| `findings()`, `finding_for(id)` | All the findings, in their records' order, or one record's. |
| `intake_of(id)` | How many records had been handed out when this one was last added or moved. |
| `report()` | Estimates the whole order, and each row of its balance, from the findings. |
| `save()`, `Order.restore_whole(saved)` | Gives the whole order as a `SavedOrder`, which you can write as JSON, and picks it up again with its findings, intakes and departures. |
| `Order.restore(handed_out, remainder)` | Picks up an order from just its two parts, with no findings or departures, and every intake 0. |

A call that's refused fails with a `Problem`, which names the id, the cutoff or the category.

## Updating from your latest list
```stet
import random
import audit/stopanywhere { Order, Record }

fn main() {
  last_week = [
    Record { id: "1", categories: ["North", "Leeds"] },
    Record { id: "2", categories: ["North", "York"] },
    Record { id: "3", categories: ["South", "Bath"] },
  ]

  this_week = [
    Record { id: "4", categories: ["West"] },
    Record { id: "3", categories: ["South", "Wells"] },
    Record { id: "1", categories: ["North", "Leeds"] },
  ]

  var rng = random.new(2027)
  var order = Order.new(last_week, edit rng)
  changes = order.update(this_week, edit rng)
  for id in changes.added { Console.print("added {id}") }  // 4
  for id in changes.moved { Console.print("moved {id}") }  // 3
  for id in changes.withdrawn { Console.print("withdrew {id}") }  // 2
}
```

Records are matched by id, wherever they come in the list, and one is moved if its categories differ in any way. The result is a `Changes`, whose `added` and `moved` go by the list's order, and whose `withdrawn` goes by where those records stood in the order.

Added and moved records get a new intake. The remainder is drawn again, once, and catches up as after any revision. If nothing differs, then `changes.is_empty()`, nothing is drawn and no random numbers are used.

A refusal names the id, and changes neither the order nor the generator.
- **A list that repeats an id** is refused with `duplicate_id`, even if the copies are alike.
- **A list that leaves out a record you've been handed, or gives it other categories,** is refused with `already_handed_out`. That record can't be withdrawn or moved. To go on, put it back in the list as it is in `handed_out()`. This does so for all of them, and names each one for your working papers, since `changes` won't. A repeated id is still refused.
  ```stet
  done = Map.of(order.handed_out(), record => (record.id, record))
  in_list = Map.of(this_week, record => (record.id, record))
  left_out = order.handed_out().filter(record => not in_list.has(record.id))
  latest = this_week.map(record => done.get(record.id) else record) + left_out
  changes = order.update(latest, edit rng)
  put_back = order.handed_out().filter(record => in_list.get(record.id) != record)
  for record in put_back { Console.print("put back {record.id} as it was") }
  ```

## Recording, reporting and saving
```stet
import io
import json { Json }
import random
import audit/stopanywhere { Order, Record, SavedOrder }

data Session is Json { order: SavedOrder, rng: random.Rng }

fn main() {
  var rng = random.new(2027)
  var order = Order.new(List.filled_by(100, at => Record { id: "{at}" }), edit rng)
  for at, record in order.hand_out(20) {
    order.record_finding(record.id, if at == 7 { 250 } else { 0 })  // Record the clean ones too.
  }

  report = order.report()
  if report.gap is some(record) { Console.print("finish {record.id} to count those after it") }
  whole = report.rows[0]
  if whole.estimated_total is some(total) { Console.print("wrong by about {total}") }  // 1250
  if whole.upper_limit is some(limit) { Console.print("at most {limit} errors, at 95%") }

  io.save("audit.json", json.encode(Session { order: order.save(), rng }))

  // On another day, go on with the saved generator.
  var session = json.decode<Session>(io.read("audit.json"))
  var restored = Order.restore_whole(session.order)
  restored.revise(edit session.rng, add: [Record { id: "late" }])
}
```

**Stopping because of what you've found spoils the figures.** If you stop when the errors look bad enough, or go on until the limit looks low enough, the estimates lean and the limit no longer holds at 95%. Stop for a reason that has nothing to do with the findings, such as running out of time.

A report counts only the unbroken run of findings from the top, since hard files get finished last and often hold the errors. Its `cutoff` is the length of that run, and its `gap` is the first handed-out record with no finding, if any. Its `rows` begin with an unmarked one for the whole order, and the balance's rows follow.

| A row's field | What it is |
|-|-|
| `category`, `stops_here`, `size`, `count` | As in the balance at the cutoff. |
| `errors`, `total` | How many of its findings aren't 0, and their sum, as an `i128`. |
| `estimated_total`, `estimated_errors` | Those two, estimated for all its records. Rows needn't add up. |
| `unrepresented` | How many of its records are in parts that have no findings. The estimates take them to be like the rest, which they may not be. |
| `departures` | How many times a record in it has been withdrawn or moved since the first was handed out. A move counts even if the record stays in the row. |
| `upper_limit` | The most errors that it could hold, at 95%. |

For its estimates, a row is split by intake, and then by category, level by level. In each group, the subgroups that are within one are pooled as one part, and every other is a part of its own. The parts that have findings are then weighted by size. If any group in the split isn't within one, the row has no limit, since it could falsely reassure you. A row whose count is 0 has no estimates or limit, and is all unrepresented.

A limit treats only the row's largest intake as a sample, or the earliest on a tie.
1. For that intake, it's the most errors with which a simple random sample of its count has a chance of 1 in 20 of finding no more than you did. The intake is taken to be larger by all the row's departures, since those may all have been clean.
2. That's at most the intake's errors plus its uncounted records, and is just that if its count is 0.
3. Each of the row's other records adds one, unless the report counts it as clean.

**Departures and a trickle of late records can skew the estimates,** though the limit allows for both. If an export drops 400 clean records of 1,000, then 100 errors are estimated at about 60. If records arrive one at a time, the newest have hardly had a chance, and are taken to be like the older ones. In neither case need any be `unrepresented`.

**A few weekly updates usually leave the whole order with no limit,** and it may never come back. Each makes a new intake, and the row only has a limit if every intake, and every category in each, is within one.

## What to know
- **Save `rng` with the order,** as a field of the same JSON, and go on with it after you restore. Revisions that each start from the same seed can make the same draws, and so pass over the same records every time.
- **Save with `save()`, and not as two parts.** Those lose the intakes and departures as well as the findings, so a report would take late records to have had the same chance as the others, and its limits could be too low. A whole save that was written with no `departures` restores with none, so its limits don't allow for those that came before it.
- **A revision can unbalance what's been handed out,** since it changes the shares. Within each parent, categories that are a whole record short then catch up as fast as they can between them, and those that are ahead wait.
- **A balance that's back can go again.** Hand out two records, each alone in its category, and add new categories of 4 and 5 records. All are within one at cutoff 2, and no order could be at cutoff 3. So check `is_within_one()` at the cutoff where you stop.
- **Records that stop at a parent have their own row in a balance,** if the parent also has children. It has the parent's path as its `category`, and `stops_here` is true. Its share is of the parent's count. It comes directly after the parent's row, before the children. The one for records with no categories has the path `[]`, and comes first.
- **Small categories wait while others catch up,** since they're seldom a whole record short. If you withdraw all that's left of a category that has had a few records, that can last almost to the end.
- **Added records get no priority within their category.** They're shuffled in with those that are waiting, so they're less likely to be reviewed than those that were there from the start. To make a late batch catch up, give it one more, innermost, category. If Leeds has 100 records and 50 are handed out, then after this the next 50 are all late ones:
  ```stet
  late = List.filled_by(100, at => Record { id: "late {at}", categories: ["Leeds", "Late"] })
  order.revise(edit rng, add: late)
  ```
- **A balance or a report grows with the square of the depth,** since each row has its whole path. One record with 6,000 levels makes a balance of over a gigabyte, and one with a million can't be ordered, as the stack runs out. So limit the depth of records that you don't trust.

## How even the chances are
**In a fresh order of n records, every record has a chance of 1 in n of being at each place,** whatever the sizes, depth and listing of the categories. The same goes for a revision that's made before anything has been handed out. The draw is in whole numbers, so it's as even as the random numbers are.

**Where you list an office makes no difference to which others it's likely to be sampled with,** in any call.

**After a later revision, chances are only roughly equal.** That depends on how many different sizes a parent's children have, counting its own records as one child. With up to six, hardly any lean can be measured. With more, small categories beside a much larger one lean as the last two rows show. The table gives the furthest that a category's mean count got from its share, in records, at any cutoff. Each figure is from 20,000 runs (5,000 in the last row), so about 0.01 is noise. The revisions added and withdrew nothing.

| Sizes of the children | Revised after the first record | Revised nine times along the way |
|-|-|-|
| 98, 1, 1 | 0.01 | 0.01 |
| 190, 4, 3, 2, 1 | 0.02 | 0.01 |
| 85, and 1 to 5 | 0.02 | 0.03 |
| 172, and 1 to 7 | 0.29 | 0.28 |
| 2,000, and 1 to 20 | 0.38 | 0.40 |

In those two rows, a rare record had from about 0.7 to 1.3 times a fair chance of being in a prefix, and with other sizes we've seen about half. A lean adds up over parents of the same shape. Take 50 offices of 200 records, hand out 100, withdraw another 100 at random, and stop at 950. Over 300 seeds, offices like the second row gave 47.6 records of the rare kinds, for a share of 47.5. Offices like the fourth gave 128, for a share of 133.

An update is a revision, so all of this goes for it too. But to keep to its time, one from a list of over 50,000 records tries a parent at most ten times, and not fifty, and each try only draws the turns near the last one taken. The first three rows then lean by up to 0.02, 0.07 and 0.10, and we've seen 0.13 with six sizes in a parent of 1,000 records.

## How long it takes
These are for an optimized build on one core. The offices are of uneven sizes.

| Records | Shape | Fresh order | Revision, partway through |
|-|-|-|-|
| 10,000 | 10 regions of 20 offices | 0.03 s | 0.01 s |
| 10,000 | 200 offices of 140 sizes, under one parent | 0.12 s | 0.01 s |
| 10,000 | 33 regions of 6 offices, with six sizes at each level | 0.02 s | up to 0.4 s |
| 300,000 | 20 regions of 100 offices | 3 s | 0.5 s |
| 300,000 | The same, with six sizes at each level | 0.5 s | 3 s |
| 300,000 | 774 offices under one parent, each of a different size | 16 s | 0.7 s |
| 1,000,000 | 20 regions of 100 offices | 10 s | 2 s |
| 1,000,000 | 1,413 offices under one parent, each of a different size | 2 minutes | 5 s |

- **For a given number of offices, the slowest shape has them all under one parent, with no two the same size.** A fresh order's time grows with a parent's records times the number of different sizes among its children.
- **It also grows, far more slowly, with the records times the number of children.** So for very many records, a category for each is slower still: 4 s for 100,000, and 40 s for 300,000. A revision that leaves so many out of balance can take over ten times as long.
- **A revision may draw a parent up to fifty times** to keep its chances even, if its children have up to six sizes. So its time varies from seed to seed.

An update from 300,000 records in 2,000 offices usually takes 1 to 2 s. The slowest that we've found takes about 4 s, and has offices of 773 sizes under one parent, with nothing handed out. A list of over 50,000 records is drawn by a quicker method than the table's, so a seed may not give the order that it would in a revision by hand.

With 300,000 records in 2,000 offices, recording 100,000 findings one by one and then reporting takes 0.5 s. A report on 1,000,000 records takes 1.2 s.

## What's proved
These hold for any records, any depth of categories and any random numbers, for every call that returns. They don't say that the order is random, or that an estimate or a limit can be trusted. The next section covers those.

In the rules on shares, the records that stop at a parent count as one more of its categories.

**Orders**
- A fresh order has every record exactly once, and is refused only if an id is repeated. No order ever has an id twice.
- In a fresh order, each category's count in any prefix is less than one record away from its share of its parent's count.
- Records are handed out in order, and no call changes, moves or takes back one that has been.
- A refused call changes nothing, and uses no random numbers.

**Revisions**
- A revised remainder has exactly the records that were waiting, less those withdrawn, plus those added. A revision is refused only for an id that's unknown, already handed out or repeated.
- The remainder catches up. These hold at each of its cutoffs, inside every parent, with shares by the new totals.
  - A category that has had a record from the remainder is less than one record above its share. If a sibling is a whole record short, it isn't above its share at all.
  - The parent's categories are all within one record of their shares, if any order of the remainder could have them so at the same count of the parent's records.
- If an order is in balance at every cutoff, as a fresh one is, it still is after a revision that adds and withdraws nothing.
- Added and moved records get the number handed out as their intake, and the others keep theirs.

**Updates**
- An update leaves the order with just the list's records. It's refused if the list repeats an id, or leaves out or moves a handed-out record, and for nothing else. The refusal names such an id.
- Its three lists name every record that it added, moved or withdrew, each once, in the right list and order, and no other.
- If anything differs, the remainder catches up and the intakes are set, as in a revision.
- If nothing differs, the order and the generator are as they were. So giving the same records twice running changes nothing the second time, however they're listed.

**Departures**
- A fresh order has none, and nor has one that's restored from two parts.
- Once anything has been handed out, a revision or an update adds one to each row for each of its records that's withdrawn or moved, and no more. No other call changes them, and a report shows them as they are.

**Balances**
- A balance has one row for each category that has records, one marked row for each parent that has both records of its own and children, and no others. Each has its true counts and its parent's, and `is_within_one()` is exact.
- If every row is within one, then no category is a whole record from its share.

**Findings and reports**
- A finding is refused only for an unknown id, a waiting record or an amount out of range, checked in that order, and the refusal names the id. Otherwise it's recorded, and no other finding changes. `findings()` lists them all, in their records' order.
- Findings never affect the order or what a revision or an update draws, and no other call loses or changes one.
- A report's cutoff and gap are right, and its rows are the whole order's and then the balance's. Each has its true size, and the true count, errors and total of its findings before the gap. A finding after the gap changes nothing in a report.
- A row whose count is 0 has no estimates or limit, and is all unrepresented. Every other row has estimates.
- If a row has a limit, it's no less than the errors found, and no more than those plus the records that weren't counted.
- It's also no less than the errors found plus every uncounted record outside the row's largest intake. How much it allows for the largest intake and the departures is only tested.

**Saving**
- Any order can be saved whole as JSON and restored, with the same handed-out records, remainder, findings, intakes and departures.
- `restore_whole` refuses a save that has a repeated id, a finding that would be refused, an intake that's out of range or for an unknown id, or a negative count of departures. It accepts any other.
- An order that's restored from two parts has just those. Like a fresh one, it has no findings, and every intake is 0.

## What's only tested
- The estimates' values, the unrepresented records and which rows have a limit. They're compared with cases worked by hand, and with a slow model over generated runs of calls.
- That a fresh order's estimates average the truth, over 10,000 seeds for one shape, and that every estimate is the truth once every record has a finding.
- The limit's value, whose chances are worked out in floating point. It's compared with exact arithmetic for every sample of up to 42 records, and for some large ones, including chances within 10^-11 of the line. How it allows for departures and intakes is compared with cases worked by hand, and with the slow model.
- That where an office is listed doesn't change which others it's sampled with, and that offices of similar sizes aren't sampled together more than by chance. Both are counted over many seeds, for parents of up to 10 and 24 offices.
- The way round a refused list, over generated lists, and that a save with no `departures` restores.
- That chances are equal in a fresh order. For small parents, tests work the chances out by following every way that the draw can go. For whole orders, they count over many seeds, for chosen and generated shapes.
- That an update of up to 50,000 records draws just what one revision by hand would, and that the quicker method for a longer list gives equal chances before anything has been handed out.
- How even the chances are after revisions, which is measured for some chosen sizes of category.
- That 10,000 records in 200 offices take under a second, and 300,000 in 2,000 offices under a minute, and that an update of those, or 100,000 findings and a report on them, take under ten seconds (test/speed.stet).
- That a seed repeats its order, and that a saved generator goes on where it left off.
- That handing out records leaves the intakes alone.
- That categories which are short catch up together, and not one after another.
- That the memory for making or revising an order keeps in step with its records, however deep they are.
- `share()`, that a balance is sorted, and which id, cutoff or category a refusal names, apart from a finding's. For an update, that's which id it names if several are at fault.
- That calls return. Indexes and overflow are checked at run time.

**That a limit holds at 95% isn't proved, and is only tested for some cases.** It's worked out for a simple random sample, which this order isn't. Tests count the seeds for which it's too low after clean records are dropped, after a trickle of late ones, and when whole offices are in error (tests/limits.tests, test/long_updates.stet and slow/). The scripts in slow/ take a minute or two each, so `stet test --scripts` leaves them out. Build each with `stet build`, and run it.

## Finding your way around
- **stopanywhere.stet** is what programs import. It makes an order and hands it out, and src/order/ has its parts for revising, updating, findings and saving.
- **src/** has the private modules. To see how an order is drawn, start with src/nesting.stet and src/timing.stet, and for a report, start with src/report.stet.
- **Claims** are on the functions that they describe. Those that compare two calls are in proved.stet, and the lemmas are in src/proofs/. `stet prove` proves them all.
- **tests/** has the tests of the public calls, by subject, and each module's own tests are beside it. `stet test` runs both kinds.
- **test/** has scripts, which are programs that need an optimized build because they time large orders or count over many seeds. `stet test --scripts` runs them too.
- **slow/** has scripts that take a minute or two each, so nothing runs them for you. Build each with `stet build`, and run it.
