// Puts records in order at every level. Each category's records are put in order first, and the
// schedule then says which category each of the parent's turns draws from.
import random { Rng }
import ./phases
import ./quota { Quota }
import ./record { Record }
import ./schedule

// Returns the waiting records, in the order in which they should follow those that are done.
pub fn arrange(done: [Record], waiting: [Record], edit rng: Rng) -> List<Record> {
  arrange_below(done, waiting, 0, edit rng)
}

// Does the same for the records of one category, whose children are named at `depth`.
fn arrange_below(done: [Record], waiting: [Record], depth: Size, edit rng: Rng) -> List<Record> {
  done_groups = done.group_by(record => record.name_at(depth))
  groups = waiting.group_by(record => record.name_at(depth))

  var queues = List<List<Record>>(), quotas = List<Quota>()
  for name, group in groups {
    group_done = done_groups.get(name) else []
    quotas.push(Quota { size: group_done.size + group.size, taken: group_done.size })

    // Records that have no deeper category share one quota.
    queues.push(
      if name is none {
        shuffled(group, edit rng)
      } else {
        arrange_below(group_done, group, depth + 1, edit rng)
      }
    )
  }

  turns = schedule.turns(quotas, done.size, phases.draw(quotas, done.size, edit rng))
  interleave(queues, turns)
}

fn shuffled(records: [Record], edit rng: Rng) -> List<Record> {
  var order = copy records
  rng.shuffle(edit order)
  order
}

// For each turn, takes the next record from the queue that it names.
fn interleave(queues: [List<Record>], turns: [Size]) -> List<Record> {
  var order = List<Record>(), taken = List.filled(queues.size, 0)
  for turn in turns {
    order.push(queues[turn][taken[turn]])
    taken[turn] += 1
  }

  order
}
