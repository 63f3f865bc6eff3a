# stopanywhere

A Stet package that puts records in a random order whose every prefix is a proportionate sample of nested categories, such as region and then office. Work through it from the top and stop whenever you have to.

Add it with `stet add DIR audit/stopanywhere`, where DIR is this folder.

```stet
import random
import audit/stopanywhere { Order, Record }

fn main() {
  records = [
    Record { id: "1", categories: ["North", "Leeds"] },
    Record { id: "2", categories: ["North", "York"] },
    Record { id: "3", categories: ["South", "Bath"] },
    Record { id: "4", categories: ["South", "Bath"] },
  ]

  var rng = random.new(2027)  // The same seed and the same list give the same order.
  var order = Order.new(records, edit rng)
  for record in order.hand_out(2) { Console.print("review {record.id}") }  // One from each region.

  order.revise(edit rng, add: [Record { id: "5", categories: ["West"] }])
  for row in order.balance_at(order.handed_out_count) {
    Console.print("{row.category.join("/")}: {row.count}, for a share of {row.share()}")
  }
}
```

demo/main.stet does the same with ten thousand records.

| Call | What it does |
|-|-|
| `Order.new(records, edit rng)` | Makes a fresh order. Each record needs its own id. |
| `next()`, `hand_out(count)` | Hands out the next record, or up to `count` of them. |
| `records`, `handed_out()`, `remainder()` | The whole order, and its two parts. |
| `balance_at(cutoff)` | Lists each category's `count`, `size`, `share()` and `is_within_one()` after that many records. |
| `revise(edit rng, add: records, withdraw: ids)` | Adds and withdraws records, and draws the remainder again. |
| `Order.restore(handed_out, remainder)` | Picks up an order from its two parts, which you can save as JSON. |

A call that's refused fails with a `Problem`, which names the id or the cutoff.

## What to know
- **A revision can unbalance what's been handed out,** since it changes the shares. Within each parent, categories that are behind then catch up as fast as they can, and those that are ahead wait. `is_within_one()` says where the balance is back.
- **Added records get no priority within their category.** They're shuffled in with those that are waiting, so they're less likely to be reviewed than those that were there from the start. If that matters, make the batch a category.
- **Records' chances are close to equal, but not exactly.** Records with the same categories are shuffled evenly, and the timing of each category's turns is random too. In our trials a category's mean count at a cutoff was within about 0.2 of a record of its share. That can add up over many small categories.
- **Time grows with a parent's records times its number of children.** Ten thousand records in 200 offices take about 15 ms, and a million in 2,000 offices about 2 s. Ten thousand categories under one parent take 0.5 s, and a hundred thousand nearly a minute. A revision costs about as much as a fresh order.

## What's proved
These hold for any records, any depth of categories and any random numbers, for every call that returns.
- A fresh order has every record exactly once, and is refused only if an id is repeated. No order ever has an id twice.
- In a fresh order, each category's count in any prefix is less than one record away from its share of its parent's count.
- Records are handed out in order, and no call changes, moves or takes back one that has been.
- A revised remainder has exactly the records that were waiting, less those withdrawn, plus those added. A revision is refused only for an id that's unknown, already handed out or repeated, and then leaves the order as it was.
- The balance at a cutoff lists every category that has records, with its true counts and its parent's, and `is_within_one()` is exact.
- A restored order has just the two parts that it was given.

## What's only tested
- How a revised remainder catches up, and that it stays in balance if nothing was added or withdrawn.
- That the order is random, and how even the chances are.
- `share()`, and that a balance is sorted and lists each category just once, and no others.
- That calls return. Indexes and overflow are checked at run time.
