import random
import ./schedule

type Few = Int where 1 <= it <= 12

fn fresh_plan(quotas: [Quota], edit rng: Rng, method: Method = :standard) -> List<Size> {
  draw(quotas, edit rng, method) else panic("there's always a plan until a turn has been taken")
}

// The schedule would mend a plan that lost the balance, and only the chances would show it.
fn expect_followed(quotas: [Quota], plan: [Size]) {
  start: Size = quotas.sum(quota => quota.taken)
  expect schedule.turns(quotas, start, quotas.map(_ => 0.5), plan) == plan
}

test "the schedule never has to depart from a fresh plan" (sizes: List<Few>, large: u8, seed: Int) {
  quotas = sizes.map(size => Quota { size, taken: 0 }) + [Quota { size: 1 + Int(large), taken: 0 }]
  var rng = random.new(seed)
  for method in Method.all {
    expect_followed(quotas, fresh_plan(quotas, edit rng, method))
  }
}

test "nor from one for ten thousand records, in categories of 140 sizes" {
  quotas = List.filled_by(140, at => Quota { size: at + 1, taken: 0 })
  var rng = random.new(1)
  for method in Method.all {
    expect_followed(quotas, fresh_plan(quotas, edit rng, method))
  }
}

test "nor from one that goes on from turns that were taken" (sizes: List<Few>, cut: u8, seed: Int) {
  var rng = random.new(seed), quotas = sizes.map(size => Quota { size, taken: 0 })
  fresh = fresh_plan(quotas, edit rng)
  for turn in fresh[..Int(cut) % (fresh.size + 1)] { quotas[turn].taken += 1 }
  for method in Method.all {
    if draw(quotas, edit rng, method) is some(plan) { expect_followed(quotas, plan) }
  }
}

// This compares about 1,500 chances, so it allows five standard deviations.
test "a quick plan gives each of fourteen sizes its chance of every turn" {
  set_time_limit(120s)
  quotas = List.filled_by(14, at => Quota { size: at + 1, taken: 0 })
  var rng = random.new(1), seen = Map<(Size, Int), Int>()
  for _ in 0..10_500 {
    for at, index in fresh_plan(quotas, edit rng, :quick) { seen.increment((index, at)) }
  }

  expect seen.size == 14 * 105
  for (index, _), count in seen {
    fair = F64(100 * quotas[index].size)
    expect (F64(count) - fair).abs() < 5.0 * fair.sqrt()
  }
}

// Whole draws find one 87% of the time in ten tries, and 54% in two.
test "a quick plan is usually found partway through a long parent with rare categories" {
  set_time_limit(120s)
  var rng = random.new(1), found = 0
  for _ in 0..500 {
    var quotas = [490, 4, 3, 2, 1].map(size => Quota { size, taken: 0 })
    for turn in fresh_plan(quotas, edit rng)[..151] { quotas[turn].taken += 1 }
    plan = draw(quotas, edit rng, :quick) else continue
    expect_followed(quotas, plan)
    found += 1
  }

  expect found > 400
}

test "there's no plan for categories that have to catch up, even if their pool needn't" {
  var rng = random.new(1)
  expect draw([Quota { size: 4, taken: 2 }, Quota { size: 4, taken: 0 }], edit rng) is none
  expect draw([Quota { size: 4, taken: 1 }, Quota { size: 4, taken: 0 }], edit rng)?.first() == 1
}
