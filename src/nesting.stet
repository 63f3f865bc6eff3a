// Puts records in order at every level. Each category's records are put in order first, and the
// schedule then says which category each of the parent's turns draws from. timing.stet explains
// how those turns are drawn.
part proofs/nesting, proofs/levels, proofs/shares

import random { Rng }
import ./proportion {
  catches_up, count_named, has_short_group, inside, is_balanced, is_balanced_throughout,
  stays_balanced, wastes_no_record,
}
import ./quota { Quota }
import ./record {
  Record, count_in, count_stopping_at, has_own_share, has_share, keeps_own_share, keeps_share,
  parent_of,
}
import ./schedule { is_fair, leaves_short, turns_of, wastes_no_turn }
import ./timing { Method }

// Returns the waiting records, in the order in which they should follow those that are done.
pub fn arrange(
  done: [Record],
  waiting: [Record],
  edit rng: Rng,
  method: Method = :standard,
) -> List<Record> {
  claim is_permutation(result, waiting)
  claim if done.is_empty() { is_balanced_throughout(result) }
  claim every category: List<Text> {
    if done.is_empty() and category.size > 0 { keeps_share(result, category) }
  }

  claim every parent: List<Text> {
    if done.is_empty() { keeps_own_share(result, parent) }
  }

  claim every parent: List<Text> {
    catches_up(inside(done, parent), inside(result, parent), parent.size)
  }

  // An auditor may use a later release of Stet, which needn't give the same results for these.
  claim never uses Rng.weighted
  claim never uses Rng.choice
  claim never uses Rng.chance
  claim never uses Rng.between

  order = copy_each(arrange_below(borrow_each(done), borrow_each(waiting), 0, edit rng, method))
  prove is_ordered_below(done, order, 0)
  proof fresh_order_keeps_shares(done, order)
  order
}

// Every level has lists of its own. If they held copies of the records, each with all its
// categories, memory would grow with the square of the depth.
fn borrow_each(records: [Record]) -> List<read Record> {
  claim identical(result[..], records)

  var borrowed = List<read Record>()
  for record in records { borrowed.push(record) }
  borrowed
}

fn copy_each(records: [read Record]) -> List<Record> {
  claim identical(result[..], records)

  records.map(record => copy record)
}

// Arranges the records of one category, whose children are named at `depth`.
fn arrange_below(
  done: [read Record],
  waiting: [read Record],
  depth: Size,
  edit rng: Rng,
  method: Method,
) -> List<read Record> {
  claim is_permutation(result, waiting)
  claim is_ordered_below(done, result, depth)

  done_groups = done.group_by(record => record.name_at(depth))
  groups = waiting.group_by(record => record.name_at(depth))

  var queues = List<List<read Record>>(), quotas = List<Quota>()
  names = groups.keys()
  for at, name in names {
    // Each child's quota counts its records that are done, and those in its queue.
    invariant every index in 0..at {
      quotas[index].taken == count_named(done, names[index], depth)
        and quotas[index].size == quotas[index].taken + queues[index].size
    }

    invariant every index in 0..at {
      is_permutation(queues[index], named(waiting, names[index], depth))
    }

    // Each child's queue is already in order, all the way down.
    invariant every index in 0..at {
      names[index] is none
        or is_ordered_below(named(done, names[index], depth), queues[index], depth + 1)
    }

    group = groups[name]
    group_done = done_groups.get(name) else []
    prove identical(group_done[..], named(done, name, depth))
    prove group_done.size == count_named(done, name, depth)
    quotas.push(Quota { size: group_done.size + group.size, taken: group_done.size })

    // Records that have no deeper category share one quota.
    queues.push(
      if name is none {
        shuffled(group, edit rng)
      } else {
        // allow(may-not-terminate): It goes no deeper than the longest list of categories.
        arrange_below(group_done, group, depth + 1, edit rng, method)
      }
    )
  }

  wanted = timing.draw(quotas, groups, done_groups, edit rng, method)
  turns = schedule.turns(quotas, done.size, wanted.phases, wanted.plan)
  order = interleave(queues, turns)

  proof merge_keeps_records(order, queues, turns, waiting, names, depth)
  proof merge_is_ordered(done, order, queues, turns, quotas, names, depth)

  order
}

fn shuffled(records: [read Record], edit rng: Rng) -> List<read Record> {
  claim is_permutation(result, records)

  var order = copy records
  rng.shuffle(edit order)
  order
}

// For each turn, takes the next record from the queue that it names.
fn interleave(queues: [List<read Record>], turns: [Size]) -> List<read Record> {
  proved require every index, queue in queues { turns_of(turns, index) == queue.size }
  claim is_merge(result, queues, turns)

  var order = List<read Record>(), taken = List.filled(queues.size, 0)
  for at, turn in turns {
    invariant every index in 0..queues.size { taken[index] == turns_of(turns[..at], index) }

    order.push(queues[turn][taken[turn]])
    taken[turn] += 1
  }

  order
}
