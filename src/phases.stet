// Draws the phases that say when each category would like its turns, for a parent with no plan.
//
// Always serving the nearest deadline would keep the balance too. But the only turn of a category
// with one record is due last, so a reviewer who stopped early would never see such a record.
import random { Rng }
import ./quota { Quota }

// How many times `settle` draws each phase again. More made no difference that we could measure.
const sweeps = 4

// The time between one wanted turn and the next. A parent's turns run from time 0 to time 1.
data Gap { from: F64, to: F64 }

// This is wider than any category's gap, even before its first turn or after its last.
const all_time = Gap { from: -1.0, to: 2.0 }

// Returns a phase for each of a parent's quotas, which have to include those with no records left.
// `leader` is the index of the one that had the parent's first turn, if that has been taken.
pub fn draw(quotas: [Quota], leader: Size?, edit rng: Rng) -> List<F64> {
  claim result.size == quotas.size

  start: Size = quotas.sum(quota => quota.taken)
  total: Size = quotas.sum(quota => quota.size)
  var phases = quotas.map(quota => draw_one(quota, start, total, edit rng))

  // If a revision has upset the balance, no phases could have led to the turns that were taken.
  if leader is some(index) and quotas.all(quota => quota.is_within_one(start, total)) {
    settle(edit phases, quotas, index, edit rng)
  }

  phases
}

// A category that's in balance gets a phase that agrees with the turns that it has had. Otherwise
// each revision would rush the small categories that are still waiting to the front.
fn draw_one(quota: Quota, start: Size, total: Size, edit rng: Rng) -> F64 {
  if not quota.is_within_one(start, total) { return rng.float() }

  // This is how many records the category is below its share.
  lag = F64(start * quota.size - quota.taken * total) / F64(total)
  max(lag, 0.0) + (1.0 - lag.abs()) * rng.float()
}

// Makes the phases like those that would have led to the turns that were taken.
//
// `draw_one` restarts the clock partway between two turns, but a revision comes just after one.
// That costs a small category up to half its chance of the next turn, which adds up over many
// revisions. So each phase is drawn again from all that agree with the others, wherever that puts
// the clock. This is Gibbs sampling.
fn settle(edit phases: [F64], quotas: [Quota], leader: Size, edit rng: Rng) {
  var free = List.filled_by(quotas.size, index => index), fixed = all_time
  if fits_phase_zero(quotas[leader], quotas) {
    phases[leader] = 0.0
    fixed = gap_of(quotas[leader], 0.0)
    free.remove(leader)
  }

  for _ in 0..sweeps {
    // A fixed order would favor categories by where they're listed.
    rng.shuffle(edit free)

    // What the gaps of the categories before and after each one have in common.
    var earlier = all_time, later = List.filled(free.size + 1, fixed)
    for at, index in reverse free {
      later[at] = later[at + 1].overlap(gap_of(quotas[index], phases[index]))
    }

    for at, index in free {
      phases[index] = draw_overlapping(quotas[index], earlier.overlap(later[at + 1]), edit rng)
      earlier = earlier.overlap(gap_of(quotas[index], phases[index]))
    }
  }
}

// The leader has phase 0, since independent phases would favor large categories for the first turn.
// That can't be so if it would then have wanted another turn before one that a sibling has had.
fn fits_phase_zero(leader: Quota, quotas: [Quota]) -> Bool {
  quotas.all(quota => (quota.taken - 1) * leader.size < leader.taken * quota.size)
}

// Returns the time between the category's last turn and its next, as it wanted them.
fn gap_of(quota: Quota, phase: F64) -> Gap {
  next = F64(quota.taken) + phase
  Gap { from: (next - 1.0) / F64(quota.size), to: next / F64(quota.size) }
}

fn Gap.overlap(self, other: Gap) -> Gap {
  Gap { from: max(@from, other.from), to: min(@to, other.to) }
}

// Draws evenly from the phases for which the category's gap overlaps this one.
fn draw_overlapping(quota: Quota, gap: Gap, edit rng: Rng) -> F64 {
  low = (gap.from * F64(quota.size) - F64(quota.taken)).clamp(0.0, 1.0)
  high = (gap.to * F64(quota.size) - F64(quota.taken) + 1.0).clamp(0.0, 1.0)
  low + (high - low) * rng.float()
}
