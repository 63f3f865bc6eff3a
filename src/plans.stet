// Draws the plan for one parent's turns, from the lottery.
//
// The lottery's time grows with the number of categories, so those of the same size enter it as one
// pool. They share out the pool's turns in rounds, with one turn each in every round. That keeps
// each of them within one record of its share, if the pool is.
import random { Rng }
import ./lottery
import ./quota { Quota }

// The indexes of the quotas that have one size.
type Pool = List<Size>

// Returns the index of the quota that gets each turn, or no plan at all if any turn has been taken.
pub fn draw(quotas: [Quota], edit rng: Rng) -> List<Size> {
  if quotas.any(quota => quota.taken > 0) { return [] }

  indexes = List<Size>.filled_by(quotas.size, index => index)
  pools = indexes.group_by(index => quotas[index].size).values()
  sizes = pools.map(pool => Size(pool.sum(index => quotas[index].size)))
  turns = lottery.draw(sizes, (wins, tries) => rng.below(tries) < wins)
  var rounds = pools.map(pool => draw_rounds(pool, quotas, edit rng))
  turns.map(pool => rounds[pool].pop() else panic("a pool has a record for each of its turns"))
}

// Returns the member that gets each of the pool's turns, from the last turn to the first.
fn draw_rounds(pool: Pool, quotas: [Quota], edit rng: Rng) -> List<Size> {
  var turns = List<Size>()
  for _ in 0..quotas[pool[0]].size {
    var round = copy pool
    rng.shuffle(edit round)
    turns.append(round)
  }

  turns
}
