import random

// `open` has the turns to leave until last, or none for all of them.
fn draw(
  sizes: [Size],
  toss: fn(Size, Size) -> Bool,
  least_bundle: Size? = none,
  open: (Size, Size)? = none,
) -> List<Size> {
  (from, to) = open else (0, sizes.sum())
  Draft.new(sizes, from, to, toss, least_bundle).finish(toss)
}

fn expect_balanced(turns: [Size], sizes: [Size]) {
  total = sizes.sum()
  expect turns.size == total
  for index, size in sizes {
    var count = 0
    for at, turn in turns {
      count += Int(turn == index)
      expect (count * total - (at + 1) * size).abs() < total
    }
  }
}

// Returns each category's chance of each turn, given how the first tosses fell. It follows every
// way that the rest can fall, so there's no noise to allow for.
fn chances_after(
  tosses: [Bool],
  sizes: [Size],
  least_bundle: Size?,
  open: (Size, Size)?,
) -> Map<(Size, Int), F64> {
  var odds = List<F64>(), chances = Map<(Size, Int), F64>()
  turns = draw(sizes, (wins, tries) => {
    odds.push(F64(wins) / F64(tries))
    tosses.get(odds.size - 1) else false
  }, least_bundle, open)

  if odds.get(tosses.size) is some(next) {
    for (is_won, weight) in [(true, next), (false, 1.0 - next)] {
      for key, chance in chances_after(tosses + [is_won], sizes, least_bundle, open) {
        chances.get_or_insert(key, 0.0) += weight * chance
      }
    }
  } else {
    expect_balanced(turns, sizes)
    for at, turn in turns { chances[(turn, at)] = 1.0 }
  }

  chances
}

fn expect_exact(sizes: [Size], least_bundle: Size? = none, open: (Size, Size)? = none) {
  chances = chances_after([], sizes, least_bundle, open)
  expect chances.size == sizes.size * sizes.sum()
  for (index, _), chance in chances {
    expect (chance - F64(sizes[index]) / F64(sizes.sum())).abs() < 1e-14
  }
}

expect draw([], (_, _) => true) == []
expect draw([3], (_, _) => true) == [0, 0, 0]

test "the chances are exact for any three small categories" {
  expect_exact([each(1..=4), each(1..=3), each(1..=3)])
}

// Each turn about doubles the number of outcomes.
const uneven: List<List<Size>> = [
  [7, 3],
  [12, 1],
  [6, 1, 1],
  [1, 2, 6],
  [1, 4, 2, 1],
  [1, 1, 1, 1, 2],
]

test "the chances are exact for small categories beside a large one" { expect_exact(each(uneven)) }

// These have bundles for all the turns and for some, and bundles inside bundles.
const bundled: List<List<Size>> = [[1, 1, 1], [1, 1, 2], [1, 2, 2], [1, 1, 3], [1, 2, 3]]

test "the chances are exact with bundles" { expect_exact(each(bundled), each(2, 3)) }

test "the chances are exact whichever turns are left until last" {
  (sizes, least_bundle) = (each(bundled), each(none, 2))
  total: Size = sizes.sum()
  for to in 0..=total {
    for from in 0..=to { expect_exact(sizes, least_bundle, (from, to)) }
  }
}

type Few = Int where 1 <= it <= 40

test "every prefix is balanced, however the tosses fall" (
  categories: List<Few>,
  seed: Int,
  luck: u8,
) {
  sizes: List<Size> = categories.map(size => Size(size))
  var rng = random.new(seed)
  expect_balanced(draw(sizes, (_, _) => rng.below(255) < luck), sizes)
  for least_bundle in [2, 8] {
    expect_balanced(draw(sizes, (_, _) => rng.below(255) < luck, least_bundle), sizes)
  }
}

test "a draft is balanced each time that it's finished" (
  categories: List<Few>,
  seed: Int,
  luck: u8,
) {
  sizes: List<Size> = categories.map(size => Size(size))
  var rng = random.new(seed)
  to = rng.below(sizes.sum() + 1)
  draft = Draft.new(sizes, rng.below(to + 1), to, (_, _) => rng.below(255) < luck, 8)
  for _ in 0..2 {
    expect_balanced(draft.finish((_, _) => rng.below(255) < luck), sizes)
  }
}
