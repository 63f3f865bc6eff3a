// Compares the order with a whole new list of records, and makes the revision that it calls for.
part of stopanywhere

// The ids of the records that an update changed. `added` and `moved` go by the new list's order,
// and `withdrawn` by where those records stood in the order.
pub data Changes { added: List<Text>, moved: List<Text>, withdrawn: List<Text> }

pub fn Changes.is_empty(self) -> Bool {
  @added.is_empty() and @moved.is_empty() and @withdrawn.is_empty()
}

// Brings the order up to date from a list of all the records, which are matched by id. Whatever
// differs is added, moved or withdrawn in one revision. If nothing does, nothing is drawn.
//
// A record that has been handed out can't be withdrawn or moved, so a list that leaves one out, or
// gives it other categories, is refused.
pub fn Order.update(edit self, latest: [Record], edit rng: Rng) -> Changes fails Problem {
  claim if not has_distinct_ids(latest) {
    fails :duplicate_id(id) and repeats_id(latest, id)
  } else if every record in (old self).handed_out() { latest.has(record) } {
    succeeds
  } else {
    fails :already_handed_out(id)
      and any record in @handed_out() { record.id == id and not latest.has(record) }
  }

  claim @handed_out() == (old self).handed_out()
  claim if succeeds { has_same_records(@records, latest) }

  // Nothing is drawn if the list is refused, or nothing differs.
  claim if fails or has_same_records(old @records, latest) {
    identical(self, old self) and identical(rng, old rng)
  }

  claim if succeeds { result.is_empty() == has_same_records(old @records, latest) }

  claim if succeeds { result.is_between(old @records, latest) }

  // The working papers have each record that really changed, once, and no other.
  claim if succeeds { result.names_each_change_once(old @records, @records) } by {
    changes_are_named_once(result, old @records, latest, @records)
  }

  // A record that's the same keeps its intake, and the others get a new one.
  claim if succeeds {
    every record in @records {
      @intake_of(record.id)
        == if (old @records).has(record) {
          (old self).intake_of(record.id)
        } else {
          @handed_out_count
        }
    }
  }

  // Each record that's left out or moved is one departure from every row that it was in.
  claim if succeeds {
    @has_departed(old self, (old self).remainder().filter(record => not latest.has(record)))
  }

  // The remainder catches up, as after `revise`.
  claim every parent: List<Text> {
    if succeeds and not result.is_empty() {
      (done, waiting) = (inside(@handed_out(), parent), inside(@remainder(), parent))
      catches_up(done, waiting, parent.size)
        and is_balanced_where_possible(done, waiting, parent.size)
    }
  } by {
    proportion.catching_up_is_best(
      inside(@handed_out(), parent),
      inside(@remainder(), parent),
      parent.size,
    )
  }

  Difference { changes, add, withdraw } = @compare(latest)
  proof revision_gives_the_list(self, latest, add, withdraw)
  if not changes.is_empty() {
    @redraw(edit rng, add, withdraw, Method.for_update(latest.size))
  }

  changes
}

// `add` and `withdraw` are the revision that makes the changes, so a moved record is in both.
data Difference { changes: Changes, add: List<Record>, withdraw: List<Text> }

fn Order.compare(self, latest: [Record]) -> Difference fails Problem {
  claim if has_distinct_ids(latest) {
    succeeds
  } else {
    fails :duplicate_id(id) and repeats_id(latest, id)
  }

  claim if succeeds { result.changes.is_between(@records, latest) }
  claim if succeeds {
    result.changes.is_empty() == has_same_records(@records, latest)
  }

  claim if succeeds {
    result.add == latest.filter(record => not @records.has(record))
      and result.withdraw
        == @records.filter(record => not latest.has(record)).map(record => record.id)
  }

  latest_positions = positions_of(latest)
  incoming = missing_from(@records, @positions, latest)
  outgoing = missing_from(latest, latest_positions, @records)
  changes = Changes {
    added: ids_of(incoming.filter(record => not @positions.has(record.id))),
    moved: ids_of(incoming.filter(record => @positions.has(record.id))),
    withdrawn: ids_of(outgoing.filter(record => not latest_positions.has(record.id))),
  }

  proof ids_tell_changes_apart(@records, @positions, latest, latest_positions)
  Difference { changes, add: incoming, withdraw: ids_of(outgoing) }
}

// Returns those of `others` that aren't in `records` with the same categories.
fn missing_from(records: [Record], positions: Map<Text, Size>, others: [Record]) -> List<Record> {
  proved require is_index_of(positions, records)
  claim result == others.filter(other => not records.has(other))

  others.filter(other => not (positions.get(other.id) is some(at) and records[at] == other))
}

fn ids_of(records: [Record]) -> List<Text> { records.map(record => record.id) }

// Whether each list has its own kind of change, in the right order.
pub spec fn Changes.is_between(self, before: [Record], latest: [Record]) -> Bool {
  added = latest.filter(record => not has_id(before, record.id))
  moved = latest.filter(record => has_id(before, record.id) and not before.has(record))
  withdrawn = before.filter(record => not has_id(latest, record.id))
  @added == added.map(record => record.id)
    and @moved == moved.map(record => record.id)
    and @withdrawn == withdrawn.map(record => record.id)
}

pub spec fn Changes.names_each_change_once(self, before: [Record], after: [Record]) -> Bool {
  every id: Text {
    (@added + @moved + @withdrawn).count(named => named == id)
      == Int(with_id(before, id) != with_id(after, id))
  }
}

spec fn with_id(records: [Record], id: Text) -> Record? {
  records.first_where(record => record.id == id)
}

pub spec fn has_same_records(first: [Record], second: [Record]) -> Bool {
  (every record in first { second.has(record) }) and every record in second { first.has(record) }
}
