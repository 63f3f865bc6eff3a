// Counts records by row, for a balance and for the departures. A row is a category, or with
// `stops_here`, just the records that stop at it.
import ./record { categories_along }

pub type RowCounts { pub readonly by_category: Map<List<Text>, Count> }

// `all` includes the records of the categories inside this one, and `own` doesn't.
pub data Count { all: Int = 0, own: Int = 0 }

pub fn RowCounts.new() -> RowCounts { RowCounts { by_category: Map() } }

pub fn RowCounts.get(self, category: [Text], stops_here: Bool = false) -> Int {
  count = @by_category.get(category) else return 0
  if stops_here { count.own } else { count.all }
}

// Counts some records that have just these categories, in every row that they're in.
pub fn RowCounts.add(edit self, path: [Text], count: Int) {
  claim @has_added(old self, path, count, path.size + 1)

  for category in categories_along(path) {
    invariant @has_added(old self, path, count, _rest.depth)

    edit counted = @by_category.get_or_insert(category, Count {})
    counted.all += count
    if category.size == path.size { counted.own += count }
  }
}

// Whether the count has been added to just the path's categories that have under `depth` names.
spec fn RowCounts.has_added(self, before: RowCounts, path: [Text], count: Int, depth: Int) -> Bool {
  every category: List<Text> {
    is_reached = category.is_prefix_of(path) and category.size < depth
    @by_category.has(category) == (is_reached or before.by_category.has(category))
      and @get(category) == before.get(category) + (if is_reached { count } else { 0 })
      and @get(category, true)
        == before.get(category, true) + (if is_reached and category == path { count } else { 0 })
  }
}
