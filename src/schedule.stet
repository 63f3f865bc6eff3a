// Decides which of one parent's categories gets each of the parent's turns.
//
// A category may take a turn if it's below its share, and is due by the first tight cutoff. There's
// always such a category, and any of them keeps the balance, so the choice is left to chance.
part proofs/schedule

import ./quota { Quota, fits_share, is_near_share, is_short }
import ./slack { Slack }

// Returns the index of the quota that gets each remaining turn, for a parent that has taken `start`
// turns. A category with no records left needn't have a quota.
//
// If there's a plan, a turn goes where that says, if it may. Otherwise each category would like its
// turns evenly spaced, and its phase, from 0 to 1, says how far into each space the turn should
// come. The balance doesn't depend on the plan or the phases.
pub fn turns(quotas: [Quota], start: Size, phases: [F64], plan: [Size]? = none) -> List<Size> {
  require phases.size == quotas.size
  require quotas.sum(quota => quota.taken) <= start

  // Each category gets one turn for each record that it has left.
  claim result.size == quotas.sum(quota => quota.left())
  claim every turn in result { turn < quotas.size }
  claim every index, quota in quotas { turns_of(result, index) == quota.left() }

  // In a fresh schedule, each is less than one turn away from its share at every cutoff.
  claim if start == 0 { is_fair(result, quotas, result.size) }

  // From any start, no turn puts a category a whole record ahead, or is wasted while one is short.
  claim every length in 0..result.size + 1 {
    wastes_no_turn(result[..length], quotas, start + length, start + result.size)
  }

  // A plan that keeps the balance is followed exactly, so its chances are the schedule's.
  claim if plan is some(planned) and is_balanced_plan(planned, quotas, start) { result == planned }

  total: Size = start + quotas.sum(quota => quota.left())
  var scheduler = Scheduler.new(quotas, start, total), chosen = List<Size>()
  var wanted = List.filled_by(quotas.size, index => wanted_at(quotas[index], phases[index]))
  for now in start..total {
    invariant scheduler.slack.now == now and scheduler.total == total and chosen.size == now - start
    invariant is_after(scheduler.quotas, quotas, chosen)
    invariant if start == 0 { scheduler.is_on_track() and is_fair(chosen, quotas, total) }

    // The turns so far were needed by every later cutoff that has too few.
    invariant scheduler.has_spent_well(quotas)
    invariant every length in 0..chosen.size + 1 {
      wastes_no_turn(chosen[..length], quotas, start + length, total)
    }

    invariant if plan is some(planned) and is_balanced_plan(planned, quotas, start) {
      chosen == planned[..chosen.size]
    }

    spec before = scheduler
    proof plan_may_go_on(scheduler, quotas, chosen, plan else [], start)
    index = scheduler.choose(wanted, plan?.get(chosen.size))
    scheduler.give_turn(index)
    wanted[index] = wanted_at(scheduler.quotas[index], phases[index])
    chosen.push(index)
    prove if start == 0 { is_fair(chosen, quotas, total) } by {
      stays_fair(scheduler, quotas, chosen)
    }

    proof spends_well(before, scheduler, quotas, index)
    proof nothing_is_wasted(scheduler, quotas, chosen)
  }

  chosen
}

// Returns when the category would like its next turn. A parent's turns run from time 0 to time 1.
fn wanted_at(quota: Quota, phase: F64) -> F64 { (F64(quota.taken) + phase) / F64(quota.size) }

type Scheduler { quotas: List<Quota>, total: Size, slack: Slack }
  claim @slack.spare.size == @total + 1
  claim @quotas.sum(quota => quota.size) <= @total
  claim @quotas.sum(quota => quota.left()) == @total - @slack.now
  claim every cutoff in @slack.now..@total + 1 {
    @slack.spare[cutoff] == cutoff - @slack.now - all_owed(@quotas, cutoff, @total)
  }

fn Scheduler.new(quotas: [Quota], start: Size, total: Size) -> Scheduler {
  proved require quotas.sum(quota => quota.taken) <= start
  proved require total == start + quotas.sum(quota => quota.left())
  claim result.quotas == quotas and result.total == total and result.slack.now == start
  claim if start == 0 { result.is_on_track() }

  prove every cutoff in 0..total + 1 { all_owed(quotas, cutoff, total) <= cutoff } by {
    owed_fits(quotas, 0, cutoff, total)
  }

  Scheduler { quotas, total, slack: Slack.new(start, spare_turns(quotas, start, total)) }
}

// Of the categories that may take the next turn, returns the planned one, or else the one that
// wants it soonest.
fn Scheduler.choose(self, wanted: [F64], planned: Size?) -> Size {
  proved require @slack.now < @total and wanted.size == @quotas.size
  claim result < @quotas.size and @may_take_turn(@quotas[result])
  claim if planned is some(index) and index < @quotas.size and @may_take_turn(@quotas[index]) {
    result == index
  }

  tight = @slack.first_tight()
  if planned is some(index) and @allows(@quotas[index], tight) { return index }

  var best: Size? = none, soonest = 0.0
  for index, quota in @quotas {
    // The search only comes up empty if no category may take the turn.
    invariant if best is some(found) {
      found < @quotas.size and @may_take_turn(@quotas[found])
    } else {
      every earlier in 0..index { not @may_take_turn(@quotas[earlier]) }
    }

    // This runs for each category in each turn, and the time alone rules out nearly all of them.
    if (best is none or wanted[index] < soonest) and @allows(quota, tight) {
      (best, soonest) = (index, wanted[index])
    }
  }

  // The other claims only cover calls that return. This step rules out the panic.
  prove best is not none by { someone_may_take_turn(self) }
  best else panic("some category can always take the next turn")
}

fn Scheduler.allows(self, quota: Quota, tight: Size) -> Bool {
  quota.is_below_share(@slack.now + 1, @total) and quota.is_due_by(tight, @total)
}

fn Scheduler.give_turn(edit self, index: Size) {
  proved require @slack.now < @total and index < @quotas.size and @may_take_turn(@quotas[index])
  claim @total == old @total and @slack.now == old @slack.now + 1
  claim is_after(@quotas, old @quotas, [index])
  claim if (old self).is_on_track() { @is_on_track() }
  claim @is_no_worse_than(old self)

  edit quota = @quotas[index]
  quota.taken += 1
  @slack.spend(quota.deadline(quota.taken, @total))

  prove every cutoff in @slack.now..@total + 1 {
    all_owed(@quotas, cutoff, @total)
      == all_owed(old @quotas, cutoff, @total) - Int(quota.deadline(quota.taken, @total) <= cutoff)
  } by {
    turn_pays_one(old @quotas, index, quota, quota.deadline(quota.taken, @total), cutoff, @total)
  }
}

// For each cutoff, returns the number of turns from `start` to it, less those that are due by it.
fn spare_turns(quotas: [Quota], start: Size, total: Size) -> List<Int> {
  proved require every quota in quotas { quota.size <= total }
  claim result.size == total + 1
  claim every cutoff in 0..total + 1 {
    result[cutoff] == cutoff - start - all_owed(quotas, cutoff, total)
  }

  counts = count_deadlines(quotas, total)
  var spare = List<Int>(), due = 0
  for cutoff, count in counts {
    invariant due == counts[..cutoff].sum() and spare.size == cutoff

    due += count
    spare.push(cutoff - start - due)
  }

  spare
}

// For each cutoff, returns the number of remaining turns that have it as their deadline.
fn count_deadlines(quotas: [Quota], total: Size) -> List<Int> {
  proved require every quota in quotas { quota.size <= total }
  claim result.size == total + 1
  claim every cutoff in 0..total + 1 {
    result[..cutoff + 1].sum() == all_owed(quotas, cutoff, total)
  }

  var counts = List.filled(total + 1, 0)
  for quota in quotas { add_deadlines(edit counts, quota, total) }

  counts
}

fn add_deadlines(edit counts: [Int], quota: Quota, total: Size) {
  proved require counts.size == total + 1 and total > 0
  claim every cutoff in 0..total + 1 {
    counts[..cutoff + 1].sum() == (old counts)[..cutoff + 1].sum() + quota.owed(cutoff, total)
  }

  for taken in quota.taken..quota.size {
    invariant every cutoff in 0..total + 1 {
      counts[..cutoff + 1].sum()
        == (old counts)[..cutoff + 1].sum() + min(taken - quota.taken, quota.owed(cutoff, total))
    }

    deadline = quota.deadline(taken + 1, total)
    prove every cutoff in 0..total + 1 {
      (deadline <= cutoff) == (quota.owed(cutoff, total) > taken - quota.taken)
    }

    counts[deadline] += 1
  }
}

pub spec fn turns_of(chosen: [Size], index: Int) -> Int { chosen.count(turn => turn == index) }

// Whether each category is less than one turn away from its share, in every prefix of `chosen`.
pub spec fn is_fair(chosen: [Size], quotas: [Quota], total: Int) -> Bool {
  every cutoff in 0..chosen.size + 1 {
    every index, quota in quotas {
      is_near_share(turns_of(chosen[..cutoff], index), quota.size, cutoff, total)
    }
  }
}

// Whether the plan gives out all the remaining turns, and each category is less than one turn away
// from its share at every cutoff from `start` on.
pub spec fn is_balanced_plan(plan: [Size], quotas: [Quota], start: Int) -> Bool {
  plan.size == quotas.sum(quota => quota.left())
    and (every turn in plan { turn < quotas.size })
    and every length in 0..plan.size + 1 {
      every index, quota in quotas {
        is_near_share(
          quota.taken + turns_of(plan[..length], index),
          quota.size,
          start + length,
          start + plan.size,
        )
      }
    }
}

// Whether each category that `chosen` gives a turn to still fits its share at this cutoff.
pub spec fn wastes_no_turn(chosen: [Size], quotas: [Quota], cutoff: Int, total: Int) -> Bool {
  is_any_short = leaves_short(chosen, quotas, cutoff, total)
  every index, quota in quotas {
    turns_of(chosen, index) == 0
      or fits_share(quota.taken + turns_of(chosen, index), quota.size, cutoff, total, is_any_short)
  }
}

pub spec fn leaves_short(chosen: [Size], quotas: [Quota], cutoff: Int, total: Int) -> Bool {
  any index in 0..quotas.size {
    is_short(quotas[index].taken + turns_of(chosen, index), quotas[index].size, cutoff, total)
  }
}
