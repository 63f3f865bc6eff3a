import random
import ./plans
import ./schedule

const runs = 4_000

// A revision only goes by its phases if it finds no plan, so both ways have to pass these tests.
type Redraw = by_phases | by_plan_if_found

fn redrawn_turns(sizes: [Int], redraws: [Int], how: Redraw, edit rng: Rng) -> List<Size> {
  var turns = List<Size>()
  for start in [0] + redraws {
    turns.truncate(start)
    var quotas = sizes.map(size => Quota { size, taken: 0 })
    for turn in turns { quotas[turn].taken += 1 }
    phases = draw(quotas, turns.first(), edit rng)
    plan = if start > 0 and how is :by_phases { none } else { plans.draw(quotas, edit rng) }
    turns += schedule.turns(quotas, start, phases, plan)
  }

  turns
}

// Returns how far a category's mean count gets from its share, at the worst cutoff. Each run draws
// new phases at each of the cutoffs in `redraws`, as a revision does.
fn worst_bias(sizes: [Int], redraws: [Int] = [], run_count: Size = runs) -> F64 {
  total = sizes.sum()
  how: Redraw = if redraws.is_empty() { :by_plan_if_found } else { each(Redraw.all) }
  var rng = random.new(1), hits = sizes.map(_ => List.filled(total, 0))
  for _ in 0..run_count {
    turns = redrawn_turns(sizes, redraws, how, edit rng)
    for at, turn in turns { hits[turn][at] += 1 }
  }

  var worst = 0.0
  for index, size in sizes {
    for cutoff in 1..=total {
      mean = F64(hits[index][..cutoff].sum()) / F64(run_count)
      worst = max(worst, (mean - F64(cutoff * size) / F64(total)).abs())
    }
  }

  worst
}

// The standard error of a mean is at most 0.008 here, so this allows for noise alone.
test "neither of two categories is favored" { expect worst_bias([each(2, 9), 1]) < 0.025 }

test "categories of the same size aren't favored by where they're listed" {
  expect worst_bias([2, 2, 2, 2], run_count: 4 * runs) < 0.025
}

// By nearest deadline, the last category here would be over 0.8 short.
test "small categories aren't held back" { expect worst_bias([10, 5, 2, 1, 1, 1]) < 0.032 }

test "a redraw doesn't rush the small categories" {
  expect worst_bias([10, 5, 2, 1, 1, 1], [10]) < 0.15
}

// Returns the bias when the phases are drawn again after every `step` turns.
fn bias_with_redraws(sizes: [Int], step: Int) -> F64 {
  worst_bias(sizes, List.filled_by((sizes.sum() - 1) / step, at => (at + 1) * step))
}

const unbiased: List<List<Int>> = [[2, 1], [1, 9], [7, 3], [2, 2, 2, 2], [4, 4, 1, 4]]

// This compares a few hundred means, so it allows four standard errors.
test "where phases have no bias, any number of redraws adds none" {
  set_time_limit(120s)
  expect bias_with_redraws(each(unbiased), each(1, 2)) < 0.032
}

test "where they have some, redraws don't pile it up" {
  set_time_limit(120s)
  expect bias_with_redraws([10, 5, 2, 1, 1, 1], each(1, 3)) < 0.12
}

// The lone records can't both be in the first half. If their phases want them to be, one has to
// wait, so each is about 0.12 short at halfway, and the large category twice that ahead.
test "lone records beside one large category lean no further than that" {
  set_time_limit(120s)
  expect worst_bias([98, 1, 1]) < 0.032
  expect worst_bias([98, 1, 1], [1]) < 0.27
}

test "many lone records move the large category by less than half a record" {
  set_time_limit(120s)
  expect worst_bias([380] + List.filled(20, 1)) < 0.032
  expect worst_bias([380] + List.filled(20, 1), [1]) < 0.45
}

// By phases it has 0.64 of it, since the large category can't spare both of the others an early
// turn.
test "a lone record beside a middling and a large category has over half its fair chance" {
  set_time_limit(120s)
  how = each(Redraw.all)
  var rng = random.new(1), hits = 0
  for _ in 0..runs {
    hits += Int(redrawn_turns([1, 5, 100], [1], how, edit rng)[..17].has(0))
  }

  expect F64(hits) / F64(runs) > 0.5 * 17.0 / 106.0
}

type Few = Int where 1 <= it <= 12

test "phases are from 0 to 1, after any turns" (categories: List<(Few, u8)>, seed: Int) {
  quotas = categories.map(((size, taken)) => Quota { size, taken: Int(taken) % (size + 1) })
  var rng = random.new(seed)
  phases = draw(quotas, quotas.find_where(quota => quota.taken > 0), edit rng)
  expect phases.all(phase => 0.0 <= phase <= 1.0)
}
