import random

fn expect_balanced(turns: [Size], sizes: [Size]) {
  total = sizes.sum()
  expect turns.size == total
  for index, size in sizes {
    var count = 0
    for at, turn in turns {
      count += Int(turn == index)
      expect (count * total - (at + 1) * size).abs() < total
    }
  }
}

// Returns each category's chance of each turn, given how the first tosses fell. It follows every
// way that the rest can fall, so there's no noise to allow for.
fn chances_after(tosses: [Bool], sizes: [Size], least_bundle: Size?) -> Map<(Size, Int), F64> {
  var odds = List<F64>(), chances = Map<(Size, Int), F64>()
  turns = draw(sizes, (wins, tries) => {
    odds.push(F64(wins) / F64(tries))
    tosses.get(odds.size - 1) else false
  }, least_bundle)

  if odds.get(tosses.size) is some(next) {
    for (is_won, weight) in [(true, next), (false, 1.0 - next)] {
      for key, chance in chances_after(tosses + [is_won], sizes, least_bundle) {
        chances.get_or_insert(key, 0.0) += weight * chance
      }
    }
  } else {
    expect_balanced(turns, sizes)
    for at, turn in turns { chances[(turn, at)] = 1.0 }
  }

  chances
}

fn expect_exact(sizes: [Size], least_bundle: Size? = none) {
  chances = chances_after([], sizes, least_bundle)
  expect chances.size == sizes.size * sizes.sum()
  for (index, _), chance in chances {
    expect (chance - F64(sizes[index]) / F64(sizes.sum())).abs() < 1e-14
  }
}

expect draw([], (_, _) => true) == []
expect draw([3], (_, _) => true) == [0, 0, 0]

test "the chances are exact for any three small categories" {
  expect_exact([each(1..=4), each(1..=3), each(1..=3)])
}

// Each turn about doubles the number of outcomes.
const uneven: List<List<Size>> = [
  [7, 3],
  [12, 1],
  [6, 1, 1],
  [1, 2, 6],
  [1, 4, 2, 1],
  [1, 1, 1, 1, 2],
]

test "the chances are exact for small categories beside a large one" { expect_exact(each(uneven)) }

// These have bundles for all the turns and for some, and bundles inside bundles.
const bundled: List<List<Size>> = [[1, 1, 1], [1, 1, 2], [1, 2, 2], [1, 1, 3], [1, 2, 3]]

test "the chances are exact with bundles" { expect_exact(each(bundled), each(2, 3)) }

type Few = Int where 1 <= it <= 40

test "every prefix is balanced, however the tosses fall" (
  categories: List<Few>,
  seed: Int,
  luck: u8,
) {
  sizes: List<Size> = categories.map(size => Size(size))
  var rng = random.new(seed)
  expect_balanced(draw(sizes, (_, _) => rng.below(255) < luck), sizes)
  for least_bundle in [2, 8] {
    expect_balanced(draw(sizes, (_, _) => rng.below(255) < luck, least_bundle), sizes)
  }
}
