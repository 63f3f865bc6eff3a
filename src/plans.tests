import random
import ./schedule

type Few = Int where 1 <= it <= 12

// The schedule would mend a plan that lost the balance, and only the chances would show it.
fn expect_followed(quotas: [Quota], plan: [Size]) {
  start: Size = quotas.sum(quota => quota.taken)
  expect schedule.turns(quotas, start, quotas.map(_ => 0.5), plan) == plan
}

test "the schedule never has to depart from a fresh plan" (sizes: List<Few>, large: u8, seed: Int) {
  quotas = sizes.map(size => Quota { size, taken: 0 }) + [Quota { size: 1 + Int(large), taken: 0 }]
  var rng = random.new(seed)
  expect_followed(quotas, draw(quotas, edit rng))
}

test "nor from one for ten thousand records, in categories of 140 sizes" {
  quotas = List.filled_by(140, at => Quota { size: at + 1, taken: 0 })
  var rng = random.new(1)
  expect_followed(quotas, draw(quotas, edit rng))
}

test "nor from one that goes on from turns that were taken" (sizes: List<Few>, cut: u8, seed: Int) {
  var rng = random.new(seed), quotas = sizes.map(size => Quota { size, taken: 0 })
  fresh = draw(quotas, edit rng)
  for turn in fresh[..Int(cut) % (fresh.size + 1)] { quotas[turn].taken += 1 }
  plan = draw(quotas, edit rng)
  if not plan.is_empty() { expect_followed(quotas, plan) }
}

test "there's no plan for categories that have to catch up, even if their pool needn't" {
  var rng = random.new(1)
  expect draw([Quota { size: 4, taken: 2 }, Quota { size: 4, taken: 0 }], edit rng) == []
  expect draw([Quota { size: 4, taken: 1 }, Quota { size: 4, taken: 0 }], edit rng).first() == 1
}
