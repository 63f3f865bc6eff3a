// Counts the records that have been withdrawn or moved from each category.
import ./counts { RowCounts }
import ./record { Record, count_in, count_stopping_at }

// The departures, by all the categories that each record had. So one from North/Leeds is kept under
// that alone, and those under North are of records that stopped there.
pub type Departures = Map<List<Text>, Int>

pub fn add(edit departures: Departures, records: [Record]) {
  claim are_added(departures, old departures, records)
  claim if every _, count in old departures { count >= 0 } {
    every _, count in departures { count >= 0 }
  }

  for at, record in records {
    invariant are_added(departures, old departures, records[..at])

    departures.get_or_insert(record.categories, 0) += 1
  }
}

pub fn by_row(departures: Departures) -> RowCounts {
  claim every category: List<Text> {
    every stops_here: Bool {
      result.get(category, stops_here) == from_row(departures, category, stops_here)
    }
  }

  var rows = RowCounts.new()
  spec var done = 0
  for path, count in departures {
    invariant every category: List<Text> {
      rows.get(category) == sum_inside(departures.entry_list()[..done], category)
        and rows.get(category, true)
          == if _rest.has(category) { 0 } else { departures.get(category) else 0 }
    }

    rows.add(path, count)
    spec done += 1
  }

  rows
}

// A row is a category, or with `stops_here`, just the records that stop at it.
pub spec fn from_row(departures: Departures, category: [Text], stops_here: Bool) -> Int {
  if stops_here {
    departures.get(category) else 0
  } else {
    sum_inside(departures.entry_list(), category)
  }
}

spec fn sum_inside(entries: [MapEntry<List<Text>, Int>], category: [Text]) -> Int {
  entries.sum(entry => if category.is_prefix_of(entry.key) { entry.value } else { 0 })
}

// Whether every row has one more departure for each of the records that was in it.
pub spec fn are_added(after: Departures, before: Departures, records: [Record]) -> Bool {
  every category: List<Text> {
    from_row(after, category, false)
        == from_row(before, category, false) + count_in(records, category)
      and from_row(after, category, true)
        == from_row(before, category, true) + count_stopping_at(records, category)
  }
}
