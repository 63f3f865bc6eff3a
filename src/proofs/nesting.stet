// Why merging the children's orders loses no record, and which queue holds each category.
part of nesting

spec fn named(records: [read Record], name: Text?, depth: Size) -> [read Record] {
  records.filter(record => record.name_at(depth) == name)
}

// Whether each queue has a different name, and only records of that name.
spec fn is_sorted_out(queues: [List<read Record>], names: [Text?], depth: Size) -> Bool {
  names.size == queues.size
    and (every j in 0..names.size {
      every i in 0..j { names[i] != names[j] }
    })
    and every index, queue in queues {
      every record in queue { record.name_at(depth) == names[index] }
    }
}

// Whether the queues are the records, grouped by their names at `depth`.
spec fn is_split(
  records: [read Record],
  queues: [List<read Record>],
  names: [Text?],
  depth: Size,
) -> Bool {
  names.size == queues.size
    and (every j in 0..names.size {
      every i in 0..j { names[i] != names[j] }
    })
    and (every record in records { names.has(record.name_at(depth)) })
    and every index, queue in queues { is_permutation(queue, named(records, names[index], depth)) }
}

// Whether this is the record that turn number `at` takes from its queue.
spec fn is_drawn_at(record: Record, queues: [List<read Record>], turns: [Size], at: Int) -> Bool {
  0 <= at < turns.size
    and turns[at] < queues.size
    and turns_of(turns[..at], turns[at]) < queues[turns[at]].size
    and identical(record, queues[turns[at]][turns_of(turns[..at], turns[at])])
}

spec fn is_merge(order: [read Record], queues: [List<read Record>], turns: [Size]) -> Bool {
  order.size == turns.size
    and (every at in 0..order.size { is_drawn_at(order[at], queues, turns, at) })
    and every index, queue in queues { turns_of(turns, index) == queue.size }
}

// If only one queue has records of some kind, a prefix of the merge has as many of them as the part
// of that queue that has been drawn.
proof fn merge_follows_queue(
  order: [read Record],
  queues: [List<read Record>],
  turns: [Size],
  index: Int,
  cutoff: Int,
  is_counted: fn(Record) -> Bool,
) {
  require is_merge(order, queues, turns), 0 <= index < queues.size, 0 <= cutoff <= order.size
  require every other, queue in queues {
    other == index or every record in queue { not is_counted(record) }
  }

  decreases cutoff
  claim 0 <= turns_of(turns[..cutoff], index) <= queues[index].size
    and order[..cutoff].count(is_counted)
      == queues[index][..turns_of(turns[..cutoff], index)].count(is_counted)

  if cutoff > 0 {
    merge_follows_queue(order, queues, turns, index, cutoff - 1, is_counted)
  }
}

// All copies of a record are in one queue, and the merge draws the whole of it.
proof fn merge_keeps_records(
  order: [read Record],
  queues: [List<read Record>],
  turns: [Size],
  records: [read Record],
  names: [Text?],
  depth: Size,
) {
  require is_merge(order, queues, turns), is_split(records, queues, names, depth)
  claim is_sorted_out(queues, names, depth)
  claim is_permutation(order, records)

  prove every index, queue in queues {
    every record in queue { record.name_at(depth) == names[index] }
  }

  prove every record in order + records { order.count_of(record) == records.count_of(record) } by {
    if names.find_where(name => name == record.name_at(depth)) is some(index) {
      merge_follows_queue(
        order,
        queues,
        turns,
        index,
        order.size,
        other => identical(other, record),
      )
      prove order.count_of(record) == queues[index].count_of(record)
    }
  }
}

// Whether this queue has just the records of the child that leads to the category.
spec fn is_holder(
  order: [read Record],
  queues: [List<read Record>],
  turns: [Size],
  index: Int,
  category: [Text],
  depth: Size,
) -> Bool {
  is_merge(order, queues, turns)
    and 0 <= index < queues.size
    and depth < category.size
    and (every record in queues[index] { record.is_in(category[..depth + 1]) })
    and every other, queue in queues {
      other == index or every record in queue { not record.is_in(category[..depth + 1]) }
    }
}

// The records all have the same parent, so a name is enough to tell its children apart.
proof fn finds_holder(
  order: [read Record],
  queues: [List<read Record>],
  turns: [Size],
  names: [Text?],
  index: Int,
  category: [Text],
  depth: Size,
) {
  require is_merge(order, queues, turns), is_sorted_out(queues, names, depth)
  require 0 <= index < queues.size, depth < category.size, names[index] == category[depth]
  require every record in order { record.is_in(category[..depth]) }
  claim is_holder(order, queues, turns, index, category, depth)

  name = names[index]
  parent = category[..depth]
  merge_follows_queue(
    order,
    queues,
    turns,
    index,
    order.size,
    record => record.name_at(depth) == name and not record.is_in(parent),
  )
}
