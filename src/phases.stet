// Draws the phases that say when each category would like its turns.
//
// Always serving the nearest deadline would keep the balance too. But the only turn of a category
// with one record is due last, so a reviewer who stopped early would never see such a record.
import random { Rng }
import ./quota { Quota }

// Returns a phase for each quota, for a parent that has taken `start` turns.
pub fn draw(quotas: [Quota], start: Size, edit rng: Rng) -> List<F64> {
  total: Size = start + quotas.sum(quota => quota.left())
  var phases = quotas.map(quota => draw_one(quota, start, total, edit rng))

  // Independent phases would favor large categories for the first turn. So it goes to the category
  // of a record that's drawn at random. Partway through, that category may have to wait, and doing
  // this there makes the bias worse.
  if start == 0 and rng.weighted(quotas.map(quota => F64(quota.size))) is some(first) {
    phases[first] = 0.0
  }

  phases
}

// A category that's in balance gets a phase that agrees with the turns that it has had. Otherwise
// each revision would rush the small categories that are still waiting to the front.
fn draw_one(quota: Quota, start: Size, total: Size, edit rng: Rng) -> F64 {
  behind = F64(start * quota.size - quota.taken * total) / F64(total)
  if behind.abs() >= 1.0 { return rng.float() }
  max(behind, 0.0) + (1.0 - behind.abs()) * rng.float()
}
