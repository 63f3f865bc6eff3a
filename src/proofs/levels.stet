// Why what the schedule does for one parent holds inside every category of the whole order.
part of nesting

// What the schedule makes true of one parent's records.
spec fn is_ordered(done: [Record], rest: [Record], depth: Size) -> Bool {
  opaque
  catches_up(done, rest, depth) and (done.size > 0 or stays_balanced(rest, depth))
}

spec fn are_all_in(records: [Record], category: [Text]) -> Bool {
  every record in records { record.is_in(category) }
}

// Whether that's so of the category at `depth` that holds all these records, and each one inside
// it.
spec fn is_ordered_below(done: [Record], rest: [Record], depth: Int) -> Bool {
  every parent: List<Text> {
    if 0 <= depth <= parent.size
        and are_all_in(done, parent[..depth])
        and are_all_in(rest, parent[..depth]) {
      is_ordered(inside(done, parent), inside(rest, parent), parent.size)
    }
  }
}

// Whether `order` merges the queues by a schedule of their quotas.
spec fn is_scheduled(
  done: [read Record],
  order: [read Record],
  queues: [List<read Record>],
  turns: [Size],
  quotas: [Quota],
  names: [Text?],
  depth: Size,
) -> Bool {
  is_merge(order, queues, turns)
    and is_sorted_out(queues, names, depth)
    and quotas.size == queues.size
    and (every index, quota in quotas {
      quota.taken == count_named(done, names[index], depth)
        and quota.size == quota.taken + queues[index].size
    })
    and (done.size > 0 or is_fair(turns, quotas, turns.size))
    and every length in 0..turns.size + 1 {
      wastes_no_turn(turns[..length], quotas, done.size + length, done.size + turns.size)
    }
}

// The schedule orders the parent. Any category inside it has just the order that its queue gave it.
proof fn merge_is_ordered(
  done: [read Record],
  order: [read Record],
  queues: [List<read Record>],
  turns: [Size],
  quotas: [Quota],
  names: [Text?],
  depth: Size,
) {
  require is_scheduled(done, order, queues, turns, quotas, names, depth)
  require every index, queue in queues {
    names[index] is none or is_ordered_below(named(done, names[index], depth), queue, depth + 1)
  }

  claim is_ordered_below(done, order, depth)

  prove every parent: List<Text> {
    if depth <= parent.size
        and are_all_in(done, parent[..depth])
        and are_all_in(order, parent[..depth]) {
      is_ordered(inside(done, parent), inside(order, parent), parent.size)
    }
  } by {
    if parent.size == depth {
      filter_all(done, record => record.is_in(parent))
      parent_is_ordered(done, order, queues, turns, quotas, names, depth)
    } else if names.find_where(name => name == parent[depth]) is some(index) {
      descendant_is_ordered(done, order, queues, turns, names, index, parent, depth)
    } else {
      count_follows_turns(order, queues, turns, names, depth, order.size)
      filter_none(order, record => record.is_in(parent))
    }
  }
}

// A group's count in a prefix of the merge is its number of turns.
proof fn count_follows_turns(
  order: [read Record],
  queues: [List<read Record>],
  turns: [Size],
  names: [Text?],
  depth: Size,
  length: Int,
) {
  require is_merge(order, queues, turns), is_sorted_out(queues, names, depth)
  require 0 <= length <= order.size
  decreases length
  claim every index, name in names {
    count_named(order[..length], name, depth) == turns_of(turns[..length], index)
  }

  claim every name: Text? {
    names.has(name) or count_named(order[..length], name, depth) == 0
  }

  if length > 0 {
    count_follows_turns(order, queues, turns, names, depth, length - 1)
  }
}

proof fn parent_is_ordered(
  done: [read Record],
  order: [read Record],
  queues: [List<read Record>],
  turns: [Size],
  quotas: [Quota],
  names: [Text?],
  depth: Size,
) {
  require is_scheduled(done, order, queues, turns, quotas, names, depth)
  claim is_ordered(done, order, depth)

  all = done + order
  prove every index, name in names { count_named(all, name, depth) == quotas[index].size } by {
    count_follows_turns(order, queues, turns, names, depth, order.size)
  }

  prove every length in 0..order.size + 1 {
    wastes_no_record(done, order[..length], all, depth)
  } by {
    count_follows_turns(order, queues, turns, names, depth, order.size)
    count_follows_turns(order, queues, turns, names, depth, length)
    turns_become_records(done, order[..length], all, turns[..length], quotas, names, depth)
  }

  if done.is_empty() {
    prove every cutoff in 0..order.size + 1 { is_balanced(order[..cutoff], order, depth) } by {
      count_follows_turns(order, queues, turns, names, depth, order.size)
      count_follows_turns(order, queues, turns, names, depth, cutoff)
    }
  }
}

// A group with no quota has no records left, so it can't be short.
proof fn turns_become_records(
  done: [read Record],
  drawn: [read Record],
  all: [read Record],
  turns: [Size],
  quotas: [Quota],
  names: [Text?],
  depth: Size,
) {
  require quotas.size == names.size, done.size + drawn.size <= all.size
  require wastes_no_turn(turns, quotas, done.size + drawn.size, all.size)
  require every index, name in names {
    count_named(done, name, depth) == quotas[index].taken
      and count_named(drawn, name, depth) == turns_of(turns, index)
      and count_named(all, name, depth) == quotas[index].size
  }

  require every name: Text? {
    names.has(name)
      or (count_named(drawn, name, depth) == 0
        and count_named(all, name, depth) == count_named(done, name, depth))
  }

  claim wastes_no_record(done, drawn, all, depth)

  prove if has_short_group(done + drawn, all, depth) {
    leaves_short(turns, quotas, done.size + drawn.size, all.size)
  }
}

// If only one queue has records of a category, the merge keeps them in that queue's order.
proof fn merge_keeps_order(
  order: [read Record],
  queues: [List<read Record>],
  turns: [Size],
  index: Int,
  category: [Text],
  cutoff: Int,
) {
  require is_merge(order, queues, turns), 0 <= index < queues.size, 0 <= cutoff <= order.size
  require every other, queue in queues {
    other == index or every record in queue { not record.is_in(category) }
  }

  decreases cutoff
  claim 0 <= turns_of(turns[..cutoff], index) <= queues[index].size
    and identical(
      inside(order[..cutoff], category),
      inside(queues[index][..turns_of(turns[..cutoff], index)], category),
    )

  if cutoff > 0 {
    merge_keeps_order(order, queues, turns, index, category, cutoff - 1)
  }
}

proof fn descendant_is_ordered(
  done: [read Record],
  order: [read Record],
  queues: [List<read Record>],
  turns: [Size],
  names: [Text?],
  index: Int,
  parent: List<Text>,
  depth: Size,
) {
  require is_merge(order, queues, turns), is_sorted_out(queues, names, depth)
  require 0 <= index < queues.size, depth < parent.size, names[index] == parent[depth]
  require are_all_in(done, parent[..depth]), are_all_in(order, parent[..depth])
  require is_ordered_below(named(done, names[index], depth), queues[index], depth + 1)
  claim is_ordered(inside(done, parent), inside(order, parent), parent.size)

  child_done = named(done, names[index], depth)
  finds_holder(order, queues, turns, names, index, parent, depth)
  merge_keeps_order(order, queues, turns, index, parent, order.size)
  prove identical(inside(order, parent), inside(queues[index], parent))
  prove are_all_in(child_done, parent[..depth + 1])
  child_holds_category(done, names[index], parent, depth)
}

proof fn child_holds_category(records: [read Record], name: Text?, category: [Text], depth: Size) {
  require depth < category.size, name == category[depth]
  decreases records.size
  claim identical(inside(named(records, name, depth), category), inside(records, category))

  if records.size > 0 {
    child_holds_category(records[..records.size - 1], name, category, depth)
  }
}
