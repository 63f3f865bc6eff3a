// Counts how each category stands at a cutoff.
import ./quota { is_near_share }
import ./record { Record, count_in, count_stopping_at, parent_of }

// `size` and `parent_size` count the records in the whole order, and `count` and `parent_count`
// those before the cutoff. The parent of an outermost category is the whole order.
pub data Balance {
  category: List<Text>,
  count: Int,
  size: Int,
  parent_count: Int,
  parent_size: Int,
}

// Returns the count that would be exactly in proportion to the parent's.
pub fn Balance.share(self) -> F64 { F64(@parent_count * @size) / F64(@parent_size) }

// Says whether the count is less than one record away from the share, with no rounding.
pub fn Balance.is_within_one(self) -> Bool {
  claim result == @is_near_share()

  (@count * @parent_size - @parent_count * @size).abs() < @parent_size
}

// Returns the balance of every category, sorted by name, with each parent before its children.
pub fn at_cutoff(order: [Record], cutoff: Size) -> List<Balance> {
  require cutoff <= order.size
  claim is_true_report(result, order, cutoff)
  claim lists_each_once(result)

  sizes = tally(order)
  counts = tally(order[..cutoff])
  var balances = List<Balance>()
  for category, size in sizes {
    invariant every balance in balances { balance.is_true_of(order, cutoff) }
    invariant every listed, _ in sizes {
      listed.is_empty()
        or _rest.has(listed)
        or any balance in balances { balance.category == listed }
    }

    invariant every listed: List<Text> {
      balances.count(balance => balance.category == listed) <= Int(not _rest.has(listed))
    }

    if category.is_empty() { continue }
    parent = category[..category.size - 1]
    balances.push(Balance {
      category,
      count: counts.get(category) else 0,
      size,
      parent_count: counts.get(parent) else 0,
      parent_size: sizes[parent],
    })
  }

  balances.sort_by(balance => balance.category[..])
  balances
}

// Counts the records in each category that has any. Every record is in the category [].
fn tally(records: [Record]) -> Map<List<Text>, Int> {
  claim every category: List<Text> { (result.get(category) else 0) == count_in(records, category) }
  claim every _, count in result { count > 0 }

  var counts = Map<List<Text>, Int>()
  for at, record in records {
    for depth in 0..record.categories.size + 1 {
      invariant every category: List<Text> {
        (counts.get(category) else 0)
          == count_in(records[..at], category)
            + Int(category.size < depth and record.is_in(category))
      }

      counts.increment(record.categories[..depth])
    }
  }

  counts
}

// Whether just the categories that have records are listed, and all the counts are right.
pub spec fn is_true_report(balances: [Balance], order: [Record], cutoff: Int) -> Bool {
  (every balance in balances { balance.is_true_of(order, cutoff) }) and every category: List<Text> {
    if category.size > 0 and count_in(order, category) > 0 {
      any balance in balances { balance.category == category }
    }
  }
}

pub spec fn lists_each_once(balances: [Balance]) -> Bool {
  every category: List<Text> { balances.count(balance => balance.category == category) <= 1 }
}

spec fn Balance.is_true_of(self, order: [Record], cutoff: Int) -> Bool {
  0 <= cutoff <= order.size
    and @category.size > 0
    and @size > 0
    and @count == count_in(order[..cutoff], @category)
    and @size == count_in(order, @category)
    and @parent_count == count_in(order[..cutoff], parent_of(@category))
    and @parent_size == count_in(order, parent_of(@category))
}

pub spec fn Balance.is_near_share(self) -> Bool {
  is_near_share(@count, @size, @parent_count, @parent_size)
}

// Whether no category, and no parent's own records, are a whole record from their share.
pub spec fn is_all_well(order: [Record], cutoff: Int) -> Bool {
  0 <= cutoff <= order.size and every category: List<Text> {
    has_share(order[..cutoff], order, category) and has_own_share(order[..cutoff], order, category)
  }
}

spec fn has_share(sample: [Record], order: [Record], category: [Text]) -> Bool {
  count_in(order, category) == 0
    or is_near_share(
      count_in(sample, category),
      count_in(order, category),
      count_in(sample, parent_of(category)),
      count_in(order, parent_of(category)),
    )
}

spec fn has_own_share(sample: [Record], order: [Record], parent: [Text]) -> Bool {
  count_stopping_at(order, parent) == 0
    or is_near_share(
      count_stopping_at(sample, parent),
      count_stopping_at(order, parent),
      count_in(sample, parent),
      count_in(order, parent),
    )
}
