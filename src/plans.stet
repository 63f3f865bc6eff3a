// Draws the plan for one parent's turns, from the lottery.
//
// The lottery's time grows with the number of categories, so those of the same size enter it as one
// pool. They share out the pool's turns in rounds, with one turn each in every round. That keeps
// each of them within one record of its share, if the pool is.
import random { Rng }
import ./lottery { Draft }
import ./quota { Quota }
import ./timing { Method }

// Each pool about halves the chance that a draw agrees with the turns that were taken. This and the
// method's `most_draws` bound what a revision spends on looking for one that does.
const most_pools = 6

// `members` are the indexes of the quotas that have one size, and `quota` is their sum.
data Pool { members: List<Size>, quota: Quota }

// Returns the index of the quota that gets each remaining turn. The quotas have to include those
// with no records left.
//
// The plan is the rest of a fresh schedule whose first turns gave each pool the count that it has.
// So a redraw leaves the chances as they were. The result is none if no such schedule is found,
// which can only happen once a turn has been taken.
pub fn draw(quotas: [Quota], edit rng: Rng, method: Method = :standard) -> List<Size>? {
  start: Size = quotas.sum(quota => quota.taken)
  total: Size = quotas.sum(quota => quota.size)
  var pools = pools_of(quotas)
  if start > 0 and pools.size > most_pools { return none }

  // No fresh schedule is ever out of balance.
  if not quotas.all(quota => quota.is_within_one(start, total)) { return none }
  if not pools.all(pool => pool.quota.is_within_one(start, total)) { return none }

  // The lottery gives each pool its fair chance, but tends to take neighbors together. That would
  // spoil the upper limit if the neighbors were always those in the list.
  rng.shuffle(edit pools)
  sizes = pools.map(pool => pool.quota.size)
  reach = method.reach else total
  (from, to) = (max(start - reach, 0), min(start + reach, total))
  draft = Draft.new(sizes, from, to, (wins, tries) => rng.below(tries) < wins, method.least_bundle)
  for _ in 0..method.most_draws {
    turns = draft.finish((wins, tries) => rng.below(tries) < wins)
    if agrees_with(turns[..start], pools) {
      var rounds = pools.map(pool => draw_rounds(pool.members, quotas, edit rng))
      return turns[start..].map(pool => rounds[pool].pop() else panic("each turn has a record"))
    }
  }

  none
}

fn pools_of(quotas: [Quota]) -> List<Pool> {
  indexes = List<Size>.filled_by(quotas.size, index => index)
  by_size = indexes.group_by(index => quotas[index].size)
  by_size.map((size, members) => {
    taken = members.sum(index => quotas[index].taken)
    Pool { members, quota: Quota { size: size * members.size, taken } }
  })
}

fn agrees_with(turns: [Size], pools: [Pool]) -> Bool {
  every index, pool in pools { turns.count(turn => turn == index) == pool.quota.taken }
}

// Returns the member that gets each of a pool's remaining turns, from the last turn to the first.
fn draw_rounds(members: [Size], quotas: [Quota], edit rng: Rng) -> List<Size> {
  var turns = List<Size>()
  for number in reverse 0..quotas[members[0]].size {
    var round = members.filter(index => quotas[index].taken <= number)
    rng.shuffle(edit round)
    turns.append(round)
  }

  turns
}
