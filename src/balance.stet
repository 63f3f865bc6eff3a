// Counts how each category stands at a cutoff.
import ./counts { Count, RowCounts }
import ./quota { is_near_share }
import ./record { Record, count_in, count_stopping_at, has_own_share, has_share, parent_of }

// `size` and `parent_size` count the records in the whole order, and `count` and `parent_count`
// those before the cutoff. The parent of an outermost category is the whole order.
pub data Balance {
  category: List<Text>,

  // Marks the row for just the records that stop at `category`, and are in none of its children.
  // Their parent is `category` itself, which is [] for the records that have no categories.
  stops_here: Bool = false,

  count: Int,
  size: Int,
  parent_count: Int,
  parent_size: Int,
}

// Returns the count that would be exactly in proportion to the parent's.
pub fn Balance.share(self) -> F64 { F64(@parent_count * @size) / F64(@parent_size) }

// Says whether the count is less than one record away from the share, with no rounding.
pub fn Balance.is_within_one(self) -> Bool {
  claim result == @is_near_share()

  quota.is_within_one_of_share(@count, @size, @parent_count, @parent_size)
}

// Returns the rows sorted by name. Each parent comes before any row for the records that stop
// there, and that comes before its children.
pub fn at_cutoff(order: [Record], cutoff: Size) -> List<Balance> {
  require cutoff <= order.size
  claim is_true_balance(result, order, cutoff)
  claim lists_each_once(result)

  sizes = tally(order)
  counted = tally(order[..cutoff])
  var balances = List<Balance>()
  for category, Count { all: size, own: own_size } in sizes.by_category {
    invariant every balance in balances { balance.is_true_of(order, cutoff) }
    invariant every listed: List<Text> {
      every stops_here: Bool {
        rows_for(balances, listed, stops_here)
          == Int(needs_row(order, listed, stops_here) and not _rest.has(listed))
      }
    }

    count = counted.get(category)
    if not category.is_empty() {
      parent = category[..category.size - 1]
      balances.push(Balance {
        category,
        count,
        size,
        parent_count: counted.get(parent),
        parent_size: sizes.get(parent),
      })
    }

    if 0 < own_size < size {
      balances.push(Balance {
        category,
        stops_here: true,
        count: counted.get(category, stops_here: true),
        size: own_size,
        parent_count: count,
        parent_size: size,
      })
    }
  }

  balances.sort_by(balance => (balance.category[..], balance.stops_here))
  balances
}

fn tally(records: [Record]) -> RowCounts {
  claim has_counted(result, records)

  var rows = RowCounts.new()
  for at, record in records {
    invariant has_counted(rows, records[..at])

    rows.add(record.categories, 1)
  }

  rows
}

spec fn has_counted(rows: RowCounts, records: [Record]) -> Bool {
  every category: List<Text> {
    rows.get(category) == count_in(records, category)
      and rows.get(category, stops_here: true) == count_stopping_at(records, category)
      and rows.by_category.has(category) == (count_in(records, category) > 0)
  }
}

// Whether just the rows that are needed are listed, and all the counts are right.
pub spec fn is_true_balance(balances: [Balance], order: [Record], cutoff: Int) -> Bool {
  (every balance in balances { balance.is_true_of(order, cutoff) }) and every category: List<Text> {
    every stops_here: Bool {
      needs_row(order, category, stops_here) == (rows_for(balances, category, stops_here) > 0)
    }
  }
}

pub spec fn lists_each_once(balances: [Balance]) -> Bool {
  every category: List<Text> {
    every stops_here: Bool { rows_for(balances, category, stops_here) <= 1 }
  }
}

// A category has a row if it has records. A parent, which may be the whole order, has a marked one
// if it has both records of its own and children.
spec fn needs_row(order: [Record], category: [Text], stops_here: Bool) -> Bool {
  if stops_here {
    0 < count_stopping_at(order, category) < count_in(order, category)
  } else {
    category.size > 0 and count_in(order, category) > 0
  }
}

spec fn rows_for(balances: [Balance], category: [Text], stops_here: Bool) -> Int {
  balances.count(balance => balance.category == category and balance.stops_here == stops_here)
}

spec fn Balance.is_true_of(self, order: [Record], cutoff: Int) -> Bool {
  parent = if @stops_here { @category[..] } else { parent_of(@category) }
  0 <= cutoff <= order.size
    and @count == @members(order[..cutoff])
    and @size == @members(order)
    and @parent_count == count_in(order[..cutoff], parent)
    and @parent_size == count_in(order, parent)
}

spec fn Balance.members(self, records: [Record]) -> Int {
  if @stops_here { count_stopping_at(records, @category) } else { count_in(records, @category) }
}

pub spec fn Balance.is_near_share(self) -> Bool {
  is_near_share(@count, @size, @parent_count, @parent_size)
}

// Whether no category, and no parent's own records, are a whole record from their share.
pub spec fn has_every_share(order: [Record], cutoff: Int) -> Bool {
  0 <= cutoff <= order.size and every category: List<Text> {
    has_share(order[..cutoff], order, category) and has_own_share(order[..cutoff], order, category)
  }
}
