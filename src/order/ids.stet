// Finds records by their ids, and refuses an id that's unknown or repeated.
part of stopanywhere

fn Order.position_of(self, id: Str) -> Size fails Problem {
  @positions.get(id) else fail :unknown_id(id)
}

fn check_ids(records: [Record]) fails Problem {
  claim succeeds == has_distinct_ids(records)

  _ = positions_of(records)
}

// A repeated id is refused, since it may be one record that would be reviewed twice.
fn positions_of(records: [Record]) -> Map<Text, Size> fails Problem {
  claim succeeds == has_distinct_ids(records)
  claim if succeeds {
    is_index_of(result, records)
  } else {
    fails :duplicate_id(id) and repeats_id(records, id)
  }

  var positions = Map<Text, Size>()
  positions.reserve(records.size)
  for at, record in records {
    invariant is_index_of(positions, records[..at])

    if positions.put(record.id, at) is not none { fail :duplicate_id(record.id) }
  }

  positions
}

spec fn is_index_of(positions: Map<Text, Size>, records: [Record]) -> Bool {
  (every at, record in records { positions.get(record.id) == at })
    and every id, at in positions { at < records.size and records[at].id == id }
}

spec fn has_id(records: [Record], id: Text) -> Bool {
  any record in records { record.id == id }
}

spec fn repeats_id(records: [Record], id: Text) -> Bool {
  records.count(record => record.id == id) > 1
}

pub spec fn has_distinct_ids(records: [Record]) -> Bool {
  every j in 0..records.size {
    every i in 0..j { records[i].id != records[j].id }
  }
}
