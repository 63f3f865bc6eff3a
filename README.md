# stopanywhere

A Stet package that puts records in a random order whose every prefix is a proportionate sample of nested categories, such as region and then office. Work through it from the top and stop whenever you have to.

Add it with `stet add DIR audit/stopanywhere`, where DIR is this folder.

```stet
import random
import audit/stopanywhere { Order, Record }

fn main() {
  records = [
    Record { id: "1", categories: ["North", "Leeds"] },
    Record { id: "2", categories: ["North", "York"] },
    Record { id: "3", categories: ["South", "Bath"] },
    Record { id: "4", categories: ["South", "Bath"] },
  ]

  var rng = random.new(2027)  // The same seed and the same list give the same order.
  var order = Order.new(records, edit rng)
  for record in order.hand_out(2) { Console.print("review {record.id}") }  // One from each region.

  order.revise(edit rng, add: [Record { id: "5", categories: ["West"] }])
  for row in order.balance_at(order.handed_out_count) {
    mark = if row.stops_here { " (its own records)" } else { "" }
    Console.print("{row.category.join("/")}{mark}: {row.count}, for a share of {row.share()}")
  }
}
```

demo/main.stet does the same with ten thousand records.

| Call | What it does |
|-|-|
| `Order.new(records, edit rng)` | Makes a fresh order. Each record needs its own id. |
| `next()`, `hand_out(count)` | Hands out the next record, or up to `count` of them. |
| `records`, `handed_out()`, `remainder()` | The whole order, and its two parts. |
| `balance_at(cutoff)` | Lists each category's `count`, `size`, `share()` and `is_within_one()` after that many records. |
| `revise(edit rng, add: records, withdraw: ids)` | Adds and withdraws records, and draws the remainder again. |
| `Order.restore(handed_out, remainder)` | Picks up an order from its two parts, which you can save as JSON. |

A call that's refused fails with a `Problem`, which names the id or the cutoff.

## What to know
- **Save `rng` with the order,** as a field of the same JSON, and go on with it after `restore`. Revisions that each start from the same seed can make the same draws, and so pass over the same records every time.
- **A revision can unbalance what's been handed out,** since it changes the shares. Within each parent, categories that are a whole record short then catch up as fast as they can between them, and those that are ahead wait.
- **A balance that's back can go again.** Hand out two records, each alone in its category, and add new categories of 4 and 5 records. All are within one at cutoff 2, and no order could be at cutoff 3. So check `is_within_one()` at the cutoff where you stop.
- **Records that stop at a parent have their own row in a balance,** if the parent also has children. It has the parent's path as its `category`, and `stops_here` is true. Its share is of the parent's count. It comes directly after the parent's row, before the children. The one for records with no categories has the path `[]`, and comes first.
- **Small categories wait while others catch up,** since they're seldom a whole record short. If you withdraw all that's left of a category that has had a few records, that can last almost to the end.
- **Added records get no priority within their category.** They're shuffled in with those that are waiting, so they're less likely to be reviewed than those that were there from the start. If that matters, make the batch a category.
- **Records' chances aren't all equal.** Records with the same categories are shuffled evenly, and the timing of each category's turns is random too. In our trials a category's mean count at a cutoff was within about half a record of its share, and revisions that kept the balance made little difference, even after every record. That matters most for a category whose share is still under one record, beside a much larger one. Its records had from about 0.55 to 1.4 times a fair chance. With sizes 98, 1 and 1, each lone record is among the first 49 about 37% of the time.
- **Time grows with a parent's records times its number of children.** Ten thousand records in 200 offices take about 15 ms, and a million in 2,000 offices up to 5 s. Ten thousand categories under one parent take 0.5 s, and a hundred thousand nearly a minute. A revision costs about as much as a fresh order.
- **A balance grows with the square of the depth,** since each row has its whole path. One record with 6,000 levels makes a balance of over a gigabyte, and one with a million can't be ordered, as the stack runs out. So limit the depth of records that you don't trust.

## What's proved
These hold for any records, any depth of categories and any random numbers, for every call that returns.
- A fresh order has every record exactly once, and is refused only if an id is repeated. No order ever has an id twice.
- In a fresh order, each category's count in any prefix is less than one record away from its share of its parent's count. So is the count of the records that stop at a parent, taken together.
- Records are handed out in order, and no call changes, moves or takes back one that has been.
- A revised remainder has exactly the records that were waiting, less those withdrawn, plus those added. A revision is refused only for an id that's unknown, already handed out or repeated, and then leaves the order as it was.
- A call that's refused uses no random numbers.
- These hold at every cutoff of a revised remainder, inside every parent. Shares are by the new totals, and the records that stop at the parent count as one more category.
  - A category that has had a record from the remainder is less than one record above its share. If a sibling is a whole record short, it isn't above its share at all.
  - The parent's categories are all within one record of their shares, if any order of the remainder could have them so at the same count of the parent's records.
- If an order is in balance at every cutoff, as a fresh one is, it still is after a revision that adds and withdraws nothing.
- The balance at a cutoff has one row for each category that has records, one marked row for each parent that has both records of its own and children, and no others. Each has its true counts and its parent's, and `is_within_one()` is exact.
- If every row of a balance is within one, then no category, and no parent's own records, are a whole record from their share.
- A restored order has just the two parts that it was given.

## What's only tested
- That the order is random, and how even the chances are, both when it's fresh and over many revisions. That's measured for some chosen sizes of category.
- That a seed repeats its order.
- That categories which are short catch up together, and not one after another.
- That the memory for making or revising an order keeps in step with its records, however deep they are.
- `share()`, that a balance is sorted, and which id or cutoff a refusal names.
- That calls return. Indexes and overflow are checked at run time.
