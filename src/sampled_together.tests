// Which offices are sampled together. Each can have its fair chance, and the limit still be wrong.
import random { Rng }
import ./nesting
import ./plans
import ./quota { Quota }
import ./record { Record }
import ./samples { batch }
import ./timing { Method }

const runs = 1_000

// For each two offices and each of the next cutoffs, counts the runs that have drawn from both.
fn count_pairs(
  done: [Record],
  waiting: [Record],
  method: Method,
  edit rng: Rng,
) -> Map<(Text, Text, Int), Int> {
  var pairs = Map<(Text, Text, Int), Int>()
  for _ in 0..runs {
    order = nesting.arrange(done, waiting, edit rng, method)
    for cutoff in 2..=8 {
      offices = Set.of(order[..cutoff].map(record => record.categories[0]))
      for one in offices {
        for other in offices { pairs.increment((one, other, cutoff)) }
      }
    }
  }

  pairs
}

// This compares thousands of counts, so it allows five standard deviations.
test "where an office is listed makes no difference to which others it's sampled with" {
  set_time_limit(120s)
  (office_count, method, handed_out) = (each(4, 6, 10), each(Method.all), each(0, 2))
  var rng = random.new(each(0..3))
  least = 8 + rng.below(16)
  offices = List.filled_by(office_count, at => batch("{at}", least + at))
  records = offices.flat_map(office => office)
  done = copy nesting.arrange([], records, edit rng)[..handed_out]

  var waiting = records.filter(record => not done.has(record))
  as_listed = count_pairs(done, waiting, method, edit rng)
  rng.shuffle(edit waiting)
  relisted = count_pairs(done, waiting, method, edit rng)
  for pair in as_listed.keys() + relisted.keys() {
    (first, second) = (F64(as_listed.get(pair) else 0), F64(relisted.get(pair) else 0))
    variance = (first + second) * (1.0 - (first + second) / F64(2 * runs))
    expect (first - second).abs() <= 5.0 * variance.sqrt()
  }
}

// `counts` has how many of each run's first `cutoff` records came from some offices, which hold
// this `part` of all the records. It allows five standard errors.
fn expect_no_more_spread_than_by_chance(counts: [Int], cutoff: Int, part: F64) {
  squares = counts.map(count => (F64(count) - part * F64(cutoff)).powi(2))
  variance = squares.sum() / F64(runs)
  standard_error = squares.sum(square => (square - variance).powi(2)).sqrt() / F64(runs)
  expect variance <= F64(cutoff) * part * (1.0 - part) + 5.0 * standard_error
}

// The limit is worked out for a simple random sample, so it's too low if a count varies more.
test "offices of any range of sizes are sampled together no more often than by chance" {
  set_time_limit(120s)
  (office_count, method) = (each(8, 16, 20, 24), each(Method.all))
  var rng = random.new(each(0..3)), sizes: List<Int> = [1 + rng.below(8)]
  while sizes.size < office_count { sizes.push(sizes[sizes.size - 1] + 1 + rng.below(2)) }
  quotas = sizes.map(size => Quota { size, taken: 0 })
  draws = List.filled_by(
    runs,
    _ => plans.draw(quotas, edit rng, method) else panic("no turn has been taken"),
  )
  for cutoff in 2..=12 {
    for from in 0..office_count by 4 {
      for to in from + 4..=office_count by 4 {
        counts = draws.map(turns => turns[..cutoff].count(office => from <= office < to))
        part = F64(sizes[from..to].sum()) / F64(sizes.sum())
        expect_no_more_spread_than_by_chance(counts, cutoff, part)
      }
    }
  }
}
