// Decides how one parent's turns are drawn. The schedule keeps the balance whatever it's given, so
// these choices only affect the chances and the time that's taken.
//
// 1. The lottery draws a plan, which names the category for each remaining turn (plans.stet). Until
//    a turn has been taken there's always one, and its chances are exactly equal.
// 2. The lottery runs by one of two methods. An update from a long list uses the quick one, which
//    enters categories in bundles and tries less hard. Every other call uses the standard one.
// 3. Once a turn has been taken, there may be no plan. That's so if the parent is out of balance,
//    if its categories have too many sizes, or if no draw agrees with the turns that were taken.
//    The schedule then goes by phases (phases.stet), whose chances are only roughly equal.
import random { Rng }
import ./phases
import ./plans
import ./quota { Quota }
import ./record { Record }

// Both keep the balance, and give exactly equal chances until a turn has been taken. But a seed
// gives each its own plan, so a call that changed its method would no longer repeat old orders.
//
// `least_bundle` is the fewest categories to make a bundle of, or none for no bundles. `most_draws`
// is how many tries there are for a plan. `reach` is how many turns on each side of the last one
// taken are drawn again for each try, or none for all of them. In the shapes that we measured, 32
// found a plan as often as all did.
pub table Method | least_bundle: Size? | most_draws: Size | reach: Size? {
  standard       | none                | 50               | none
  quick          | 8                   | 10               | 32
}

// An update of 300,000 records has to take under ten seconds, which the standard method may not.
const longest_standard_list = 50_000

pub fn Method.for_update(list_size: Size) -> Method {
  if list_size > longest_standard_list { :quick } else { :standard }
}

// One parent's records, by the name of their child. Those that stop at the parent have none.
pub type Groups = Map<Text?, List<read Record>>

// When a parent's waiting groups would like their turns. The phases decide if there's no plan.
pub data Timing { plan: List<Size>?, phases: List<F64> }

// `quotas` has one for each waiting group. Groups that have finished get no more turns, but the
// turns that they had still say something about the others' timing.
pub fn draw(
  quotas: [Quota],
  waiting: Groups,
  done: Groups,
  edit rng: Rng,
  method: Method,
) -> Timing {
  var names = waiting.keys(), all_quotas = copy quotas
  for name, group in done {
    if waiting.has(name) { continue }
    names.push(name)
    all_quotas.push(Quota { size: group.size, taken: group.size })
  }

  // Groups are in the order of their first records.
  leader = if done.keys().first() is some(name) { names.find(name) } else { none }

  // The phases are drawn first, even though a plan leaves them unused. Drawing them later, or only
  // when they're needed, would use other random numbers, and change every seed's order.
  var drawn = phases.draw(all_quotas, leader, edit rng)
  drawn.truncate(quotas.size)
  Timing { plan: plans.draw(all_quotas, edit rng, method), phases: drawn }
}
