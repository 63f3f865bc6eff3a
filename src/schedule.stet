// Decides which of one parent's categories gets each of the parent's turns.
//
// A category may take a turn if it's below its share, and is due by the first tight cutoff. There's
// always such a category, and any of them keeps the balance, so the choice is left to chance.
import ./quota { Quota }
import ./slack { Slack }

// Returns the index of the quota that gets each remaining turn, for a parent that has taken `start`
// turns. A category with no records left needn't have a quota.
//
// Each category would like its turns evenly spaced. Its phase, from 0 to 1, says how far into each
// space the turn should come. The balance doesn't depend on the phases.
pub fn turns(quotas: [Quota], start: Size, phases: [F64]) -> List<Size> {
  require phases.size == quotas.size
  require quotas.sum(quota => quota.taken) <= start

  total: Size = start + quotas.sum(quota => quota.left())
  var scheduler = Scheduler.new(quotas, start, total), chosen = List<Size>()
  for _ in start..total {
    index = scheduler.choose(phases)
    scheduler.give_turn(index)
    chosen.push(index)
  }

  chosen
}

type Scheduler { quotas: List<Quota>, total: Size, slack: Slack }

fn Scheduler.new(quotas: [Quota], start: Size, total: Size) -> Scheduler {
  Scheduler { quotas, total, slack: Slack.new(start, spare_turns(quotas, start, total)) }
}

// Of the categories that may take the next turn, returns the one that wants it soonest.
fn Scheduler.choose(self, phases: [F64]) -> Size {
  tight = @slack.first_tight()
  var best: Size? = none, soonest = 0.0
  for index, quota in @quotas {
    if quota.is_below_share(@slack.now + 1, @total) and quota.is_due_by(tight, @total) {
      wanted = (F64(quota.taken) + phases[index]) / F64(quota.size)
      if best is none or wanted < soonest { (best, soonest) = (index, wanted) }
    }
  }

  best else panic("some category can always take the next turn")
}

fn Scheduler.give_turn(edit self, index: Size) {
  edit quota = @quotas[index]
  quota.taken += 1
  @slack.spend(quota.deadline(quota.taken, @total))
}

// For each cutoff, returns the number of turns from `start` to it, less those that are due by it.
fn spare_turns(quotas: [Quota], start: Size, total: Size) -> List<Int> {
  var spare = List<Int>(), due = 0
  for cutoff, count in count_deadlines(quotas, total) {
    due += count
    spare.push(cutoff - start - due)
  }

  spare
}

// For each cutoff, returns the number of remaining turns that have it as their deadline.
fn count_deadlines(quotas: [Quota], total: Size) -> List<Int> {
  var counts = List.filled(total + 1, 0)
  for quota in quotas {
    for taken in quota.taken..quota.size { counts[quota.deadline(taken + 1, total)] += 1 }
  }

  counts
}
