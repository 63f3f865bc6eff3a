// Why an update leaves the order with just the list's records, and names each change once.
part of stopanywhere

proof fn revision_gives_the_list(order: Order, latest: [Record], add: [Record], withdraw: [Text]) {
  require has_distinct_ids(latest)
  require add == latest.filter(record => not order.records.has(record))
  require withdraw
    == order.records.filter(record => not latest.has(record)).map(record => record.id)

  spec wanted = order.waiting_after(add, withdraw)

  claim every id in withdraw { has_id(order.records, id) }
  claim every record in order.records { withdraw.has(record.id) == not latest.has(record) }
  claim order.can_withdraw(withdraw) == every record in order.handed_out() { latest.has(record) }
  claim if order.can_withdraw(withdraw) { has_same_records(order.handed_out() + wanted, latest) }
  claim if order.can_withdraw(withdraw) { has_distinct_ids(order.handed_out() + wanted) }
}

proof fn changes_are_named_once(
  changes: Changes,
  before: [Record],
  latest: [Record],
  after: [Record],
) {
  require has_distinct_ids(before) and has_distinct_ids(latest)
  require changes.is_between(before, latest) and has_same_records(after, latest)
  claim changes.names_each_change_once(before, after)

  prove every id: Text {
    (changes.added + changes.moved + changes.withdrawn).count(named => named == id)
      == Int(with_id(before, id) != with_id(after, id))
  } by {
    prove with_id(after, id) == with_id(latest, id)
    count_of_id(latest, record => not has_id(before, record.id), id)
    count_of_id(latest, record => has_id(before, record.id) and not before.has(record), id)
    count_of_id(before, record => not has_id(latest, record.id), id)
  }
}

proof fn count_of_id(records: [Record], is_kept: fn(Record) -> Bool, id: Text) {
  require has_distinct_ids(records)
  claim records.filter(is_kept).map(record => record.id).count(named => named == id)
    == Int(with_id(records, id) is some(record) and is_kept(record))

  if records.size > 0 { count_of_id(records[1..], is_kept, id) }
}

// Of the records that differ, those whose id is on both sides have moved.
proof fn ids_tell_changes_apart(
  before: [Record],
  positions: Map<Text, Size>,
  latest: [Record],
  latest_positions: Map<Text, Size>,
) {
  require is_index_of(positions, before) and is_index_of(latest_positions, latest)

  spec incoming = latest.filter(record => not before.has(record))
  spec outgoing = before.filter(record => not latest.has(record))

  claim incoming.filter(record => not positions.has(record.id))
    == latest.filter(record => not has_id(before, record.id))
  claim incoming.filter(record => positions.has(record.id))
    == latest.filter(record => has_id(before, record.id) and not before.has(record))
  claim outgoing.filter(record => not latest_positions.has(record.id))
    == before.filter(record => not has_id(latest, record.id))

  filter_twice(
    latest,
    record => not before.has(record),
    record => not positions.has(record.id),
    record => not has_id(before, record.id),
  )
  filter_twice(
    latest,
    record => not before.has(record),
    record => positions.has(record.id),
    record => has_id(before, record.id) and not before.has(record),
  )
  filter_twice(
    before,
    record => not latest.has(record),
    record => not latest_positions.has(record.id),
    record => not has_id(latest, record.id),
  )
}

proof fn filter_twice(
  records: [Record],
  first: fn(Record) -> Bool,
  second: fn(Record) -> Bool,
  both: fn(Record) -> Bool,
) {
  require every record in records { both(record) == (first(record) and second(record)) }
  claim identical(records.filter(first).filter(second), records.filter(both))

  if records.size > 0 {
    filter_twice(records[..records.size - 1], first, second, both)
  }
}
