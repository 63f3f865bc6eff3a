// Why some category can always take the next turn, why a fresh schedule stays in balance, why any
// other catches up, and why a balanced plan is followed.
part of schedule

spec fn all_owed(quotas: [Quota], cutoff: Int, total: Int) -> Int {
  quotas.sum(quota => quota.owed(cutoff, total))
}

// Whether `after` is what the quotas become once the chosen turns have been taken.
spec fn is_after(after: [Quota], quotas: [Quota], chosen: [Size]) -> Bool {
  after.size == quotas.size and every index, quota in quotas {
    after[index].size == quota.size and after[index].taken == quota.taken + turns_of(chosen, index)
  }
}

spec fn Scheduler.may_take_turn(self, quota: Quota) -> Bool {
  @slack.now < @total
    and quota.taken * @total < (@slack.now + 1) * quota.size
    and (quota.taken + 1) * @total <= @slack.first_tight() * quota.size
}

// No category is a whole record ahead, and every cutoff has room for the turns that are due by it.
spec fn Scheduler.is_on_track(self) -> Bool {
  (every quota in @quotas { (quota.taken - 1) * @total < @slack.now * quota.size })
    and every cutoff in @slack.now..@slack.spare.size { @slack.spare[cutoff] >= 0 }
}

// A turn takes one off what's owed at its deadline and after it, and nothing before.
proof fn turn_pays_one(
  quotas: [Quota],
  index: Int,
  after: Quota,
  deadline: Int,
  cutoff: Int,
  total: Int,
) {
  require total > 0, cutoff >= 0, 0 <= index < quotas.size
  require after.size == quotas[index].size, after.taken == quotas[index].taken + 1
  require (deadline - 1) * after.size < after.taken * total <= deadline * after.size
  claim all_owed(quotas.with_item_at(index, after), cutoff, total)
    == all_owed(quotas, cutoff, total) - Int(deadline <= cutoff)
}

// Shares grow by at most one record a turn between them. So categories that have their shares at
// `from` can't be owed more turns by `cutoff` than there are in between.
proof fn owed_fits(quotas: [Quota], from: Int, cutoff: Int, total: Int) {
  require 0 <= from <= cutoff, quotas.sum(quota => quota.size) <= total
  require every quota in quotas {
    quota.owed(cutoff, total) == 0 or quota.taken * total >= from * quota.size
  }

  claim all_owed(quotas, cutoff, total) <= cutoff - from

  if total > 0 {
    sum_le(
      quotas,
      quota => total * quota.owed(cutoff, total),
      quota => (cutoff - from) * quota.size,
    )
  }
}

// If every category that's due by the tight cutoff had its share, they wouldn't need the next turn,
// and so the cutoff wouldn't be tight.
proof fn someone_may_take_turn(scheduler: Scheduler) {
  require scheduler.slack.now < scheduler.total
  claim any quota in scheduler.quotas { scheduler.may_take_turn(quota) }

  if every quota in scheduler.quotas { not scheduler.may_take_turn(quota) } {
    owed_fits(
      scheduler.quotas,
      scheduler.slack.now + 1,
      scheduler.slack.first_tight(),
      scheduler.total,
    )
  }
}

// A scheduler that's on track owes nothing now, so the latest prefix is in balance too.
proof fn stays_fair(scheduler: Scheduler, quotas: [Quota], chosen: [Size]) {
  require scheduler.is_on_track(), is_after(scheduler.quotas, quotas, chosen)
  require every quota in quotas { quota.taken == 0 }
  require scheduler.slack.now == chosen.size, chosen.size > 0
  require is_fair(chosen[..chosen.size - 1], quotas, scheduler.total)
  claim is_fair(chosen, quotas, scheduler.total)

  (now, total) = (chosen.size, scheduler.total)
  prove all_owed(scheduler.quotas, now, total) <= 0
}

// Each category that has had a turn since `quotas` is less than a whole record ahead, and needed
// all its turns by every cutoff that has too few.
spec fn Scheduler.has_spent_well(self, quotas: [Quota]) -> Bool {
  @quotas.size == quotas.size and every index, quota in @quotas {
    quota.taken == quotas[index].taken or @needed_its_turns(quota)
  }
}

spec fn Scheduler.needed_its_turns(self, quota: Quota) -> Bool {
  (quota.taken - 1) * @total < @slack.now * quota.size
    and every cutoff in @slack.now..@slack.spare.size {
      @slack.spare[cutoff] >= 0 or quota.taken * @total <= cutoff * quota.size
    }
}

// Every cutoff that had enough turns still has.
spec fn Scheduler.is_no_worse_than(self, before: Scheduler) -> Bool {
  @slack.spare.size == before.slack.spare.size and every cutoff in @slack.now..@slack.spare.size {
    before.slack.spare[cutoff] < 0 or @slack.spare[cutoff] >= 0
  }
}

// A turn is due by the first tight cutoff, and so by every one that has too few turns.
proof fn spends_well(before: Scheduler, after: Scheduler, quotas: [Quota], index: Size) {
  require before.has_spent_well(quotas), after.is_no_worse_than(before)
  require index < before.quotas.size, before.may_take_turn(before.quotas[index])
  require after.total == before.total, after.slack.now == before.slack.now + 1
  require is_after(after.quotas, before.quotas, [index])
  claim after.has_spent_well(quotas)
}

// A category is only short if this cutoff has too few turns.
proof fn nothing_is_wasted(scheduler: Scheduler, quotas: [Quota], chosen: [Size]) {
  require scheduler.has_spent_well(quotas), is_after(scheduler.quotas, quotas, chosen)
  claim wastes_no_turn(chosen, quotas, scheduler.slack.now, scheduler.total)

  (now, total) = (scheduler.slack.now, scheduler.total)
  prove if leaves_short(chosen, quotas, now, total) { all_owed(scheduler.quotas, now, total) > 0 }
}

// Turns that give each category all that it's owed are at least as many as are owed.
proof fn owed_is_paid(quotas: [Quota], paid: [Size], cutoff: Int, total: Int) {
  require every index, quota in quotas { quota.owed(cutoff, total) <= turns_of(paid, index) }
  decreases quotas.size
  claim all_owed(quotas, cutoff, total) <= paid.count(turn => turn < quotas.size)

  if quotas.size > 0 {
    last = quotas.size - 1
    owed_is_paid(quotas[..last], paid, cutoff, total)
  }
}

// If the plan's next turn weren't due by the tight cutoff, its later turns would pay all that's
// owed by then, and so the cutoff wouldn't be tight.
proof fn plan_may_go_on(
  scheduler: Scheduler,
  quotas: [Quota],
  chosen: [Size],
  plan: [Size],
  start: Size,
) {
  require is_after(scheduler.quotas, quotas, chosen)
  require start + chosen.size == scheduler.slack.now < scheduler.total
  require scheduler.total == start + quotas.sum(quota => quota.left())
  claim if is_balanced_plan(plan, quotas, start) and chosen == plan[..chosen.size] {
    scheduler.may_take_turn(scheduler.quotas[plan[chosen.size]])
  }

  if is_balanced_plan(plan, quotas, start) and chosen == plan[..chosen.size] {
    (at, tight, total) = (chosen.size, scheduler.slack.first_tight(), scheduler.total)
    next = scheduler.quotas[plan[at]]
    prove turns_of(plan[..at + 1], plan[at]) == turns_of(chosen, plan[at]) + 1
    prove is_near_share(next.taken + 1, next.size, start + at + 1, total)
    if (next.taken + 1) * total > tight * next.size {
      later = plan[at + 1..tight - start]
      prove every index, quota in scheduler.quotas {
        quota.owed(tight, total) <= turns_of(later, index)
      } by {
        prove turns_of(plan[..tight - start], index)
          == turns_of(chosen, index) + Int(plan[at] == index) + turns_of(later, index)
        prove is_near_share(
          quota.taken + Int(plan[at] == index) + turns_of(later, index),
          quota.size,
          tight,
          total,
        )
      }

      owed_is_paid(scheduler.quotas, later, tight, total)
    }
  }
}
