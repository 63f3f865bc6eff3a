type Few = Int where 1 <= it <= 40

fn fresh(sizes: [Int]) -> List<Quota> { sizes.map(size => Quota { size, taken: 0 }) }

fn expect_balanced(sizes: [Int], phases: [F64]) {
  chosen = turns(fresh(sizes), 0, phases)
  total = sizes.sum()
  var counts = List.filled(sizes.size, 0)
  for at, turn in chosen {
    counts[turn] += 1
    for index, size in sizes {
      expect (counts[index] * total - (at + 1) * size).abs() < total
    }
  }

  expect counts == sizes
}

expect turns([], 0, []) == []
expect turns(fresh([4, 2]), 0, [0.5, 0.5]) == [0, 1, 0, 0, 1, 0]

test "a phase moves a small category anywhere that the balance allows" {
  expect turns(fresh([4, 1]), 0, [0.5, 0.0]) == [1, 0, 0, 0, 0]
  expect turns(fresh([4, 1]), 0, [0.5, 0.5]) == [0, 0, 1, 0, 0]
  expect turns(fresh([4, 1]), 0, [0.5, 0.99]) == [0, 0, 0, 0, 1]
}

test "small categories that all want to be first can't crowd out a large one" {
  expect turns(fresh([3, 1, 1, 1]), 0, [0.9, 0.0, 0.0, 0.0]) == [1, 0, 2, 0, 3, 0]
}

test "a plan is followed, whatever the phases, but not out of balance" {
  expect turns(fresh([4, 1, 1]), 0, [0.9, 0.0, 0.0], [0, 0, 2, 0, 1, 0]) == [0, 0, 2, 0, 1, 0]
  expect turns(fresh([4, 1, 1]), 0, [0.9, 0.0, 0.0], [2, 1, 0, 0, 0, 0]) == [2, 0, 0, 0, 0, 1]
}

test "every prefix is balanced, whatever the phases" (categories: List<(Few, F64)>) {
  expect_balanced(
    categories.map(category => Int(category.0)),
    categories.map(category => category.1),
  )
}

test "every prefix is balanced for all small sizes" {
  sizes = [each(1..=5), each(1..=5), each(1..=5), each(1, 7, 12)]
  expect_balanced(sizes, [0.0, 0.0, 0.0, 0.99])
  expect_balanced(sizes, [0.99, 0.99, 0.99, 0.0])
}

test "a category that's behind catches up, while one that's ahead waits" {
  quotas = [Quota { size: 6, taken: 4 }, Quota { size: 6, taken: 0 }]
  expect turns(quotas, 4, [0.0, 0.5]) == [1, 1, 1, 1, 0, 1, 0, 1]
}

// The number of whole records by which the categories fall short of their shares.
fn shortfall(quotas: [Quota], cutoff: Int, total: Int) -> Int {
  quotas.sum(quota => max(0, cutoff * quota.size / total - quota.taken))
}

// One turn can make up for one record at most, so no schedule could do better.
test "from any start, no turn is wasted while catching up" (
  categories: List<(Few, u8, F64)>,
  finished: u8,
) {
  before = categories.map(((size, taken, _)) => Quota { size, taken: Int(taken) % (size + 1) })
  start = Int(finished) + before.sum(quota => quota.taken)
  total = Int(finished) + before.sum(quota => quota.size)
  var after = copy before
  for at, turn in turns(before, start, categories.map(category => category.2)) {
    cutoff = start + at + 1
    expect after[turn].taken * total < cutoff * after[turn].size
    after[turn].taken += 1
    expect shortfall(after, cutoff, total) == max(0, shortfall(before, cutoff, total) - (at + 1))
  }

  expect after.all(quota => quota.taken == quota.size)
}
