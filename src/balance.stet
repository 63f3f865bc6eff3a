// Counts how each category stands at a cutoff.
import ./record { Record }

// `size` and `parent_size` count the records in the whole order, and `count` and `parent_count`
// those before the cutoff. The parent of an outermost category is the whole order.
pub data Balance {
  category: List<Text>,
  count: Int,
  size: Int,
  parent_count: Int,
  parent_size: Int,
}

// Returns the count that would be exactly in proportion to the parent's.
pub fn Balance.share(self) -> F64 { F64(@parent_count * @size) / F64(@parent_size) }

// Says whether the count is less than one record away from the share, with no rounding.
pub fn Balance.is_within_one(self) -> Bool {
  (@count * @parent_size - @parent_count * @size).abs() < @parent_size
}

// Returns the balance of every category, sorted by name, with each parent before its children.
pub fn at_cutoff(order: [Record], cutoff: Size) -> List<Balance> {
  require cutoff <= order.size

  sizes = tally(order)
  counts = tally(order[..cutoff])
  var balances = List<Balance>()
  for category, size in sizes {
    if category.is_empty() { continue }
    parent = category[..category.size - 1]
    balances.push(Balance {
      category,
      count: counts.get(category) else 0,
      size,
      parent_count: counts.get(parent) else 0,
      parent_size: sizes[parent],
    })
  }

  balances.sort_by(balance => balance.category[..])
  balances
}

// Counts the records in each category that has any. Every record is in the category [].
fn tally(records: [Record]) -> Map<List<Text>, Int> {
  var counts = Map<List<Text>, Int>()
  for record in records {
    for depth in 0..record.categories.size + 1 { counts.increment(record.categories[..depth]) }
  }

  counts
}
