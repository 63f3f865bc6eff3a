import random
import ./schedule

const runs = 4_000

// Returns how far a category's mean count gets from its share, at the worst cutoff. Each run draws
// new phases after `redraw_at` turns, as a revision does.
fn worst_bias(sizes: [Int], redraw_at: Size) -> F64 {
  total = sizes.sum()
  var rng = random.new(1), hits = sizes.map(_ => List.filled(total, 0))
  for _ in 0..runs {
    var quotas = sizes.map(size => Quota { size, taken: 0 })
    var turns = schedule.turns(quotas, 0, draw(quotas, 0, edit rng))
    turns.truncate(redraw_at)
    for turn in turns { quotas[turn].taken += 1 }
    turns += schedule.turns(quotas, redraw_at, draw(quotas, redraw_at, edit rng))
    for at, turn in turns { hits[turn][at] += 1 }
  }

  var worst = 0.0
  for index, size in sizes {
    for cutoff in 1..=total {
      mean = F64(hits[index][..cutoff].sum()) / F64(runs)
      worst = max(worst, (mean - F64(cutoff * size) / F64(total)).abs())
    }
  }

  worst
}

// The standard error of a mean is at most 0.008 here, so this allows for noise alone.
test "neither of two categories is favored" { expect worst_bias([each(2, 9), 1], 0) < 0.025 }

test "categories of the same size aren't favored by where they're listed" {
  expect worst_bias([2, 2, 2, 2], 0) < 0.025
}

// By nearest deadline, the last category here would be over 0.8 short.
test "small categories aren't held back" { expect worst_bias([10, 5, 2, 1, 1, 1], 0) < 0.1 }

// The worst here is 0.12, on the first turn after the redraw, which leans to the largest category.
test "a redraw doesn't rush the small categories" {
  expect worst_bias([10, 5, 2, 1, 1, 1], 10) < 0.15
}
