// Counts the records that have been withdrawn or moved from each category.
import ./record { Record }

// The departures, by all the categories that each record had. So one from North/Leeds is kept under
// that alone, and those under North are of records that stopped there.
pub type Departures = Map<List<Text>, Int>

pub fn add(edit departures: Departures, records: [Record]) {
  for record in records { departures.get_or_insert(record.categories, 0) += 1 }
}

// Returns each category's departures, with those of the categories inside it.
pub fn totals(departures: Departures) -> Map<List<Text>, Int> {
  var sums = Map<List<Text>, Int>()
  for path, count in departures {
    for depth in 0..path.size + 1 { sums.get_or_insert(path[..depth], 0) += count }
  }

  sums
}
