// Which offices are sampled together. Each can have its fair chance, and the limit still be wrong.
import random { Rng }
import ./nesting
import ./plans { Method }
import ./record { Record }
import ./samples { batch }

const runs = 1_000

// For each two offices and each of the next cutoffs, counts the runs that have drawn from both.
fn count_pairs(
  done: [Record],
  waiting: [Record],
  method: Method,
  edit rng: Rng,
) -> Map<(Text, Text, Int), Int> {
  var pairs = Map<(Text, Text, Int), Int>()
  for _ in 0..runs {
    order = nesting.arrange(done, waiting, edit rng, method)
    for cutoff in 2..=8 {
      offices = Set.of(order[..cutoff].map(record => record.categories[0]))
      for one in offices {
        for other in offices { pairs.increment((one, other, cutoff)) }
      }
    }
  }

  pairs
}

// This compares thousands of counts, so it allows five standard deviations.
test "where an office is listed makes no difference to which others it's sampled with" {
  set_time_limit(120s)
  (office_count, method, handed_out) = (each(4, 6, 10), each(Method.all), each(0, 2))
  var rng = random.new(each(0..3))
  least = 8 + rng.below(16)
  offices = List.filled_by(office_count, at => batch("{at}", least + at))
  records = offices.flat_map(office => office)
  done = copy nesting.arrange([], records, edit rng)[..handed_out]

  var waiting = records.filter(record => not done.has(record))
  as_listed = count_pairs(done, waiting, method, edit rng)
  rng.shuffle(edit waiting)
  relisted = count_pairs(done, waiting, method, edit rng)
  for pair in as_listed.keys() + relisted.keys() {
    (first, second) = (F64(as_listed.get(pair) else 0), F64(relisted.get(pair) else 0))
    variance = (first + second) * (1.0 - (first + second) / F64(2 * runs))
    expect (first - second).abs() <= 5.0 * variance.sqrt()
  }
}
