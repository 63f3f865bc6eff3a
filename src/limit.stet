// The upper limit on a row's errors, at 95%: which rows have one, and how it's worked out.
import ./estimate { Entry, Group }

// A chance that's under a billionth short of 1 in 20 counts too.
const least_chance = 0.05 - 1e-9

// An outcome this much less likely than the likeliest adds less to a chance than rounding does.
const negligible = 1e-20

// `group` is the row's split of these entries. There's no limit unless the row has findings and all
// of its split is within one, since it could falsely reassure.
//
// Each intake has had its own chances of being reviewed, so a sample of one says nothing of
// another. The largest is taken as a sample, and any other record may be an error unless it was
// found clean.
pub fn for_row(entries: [Entry], group: Group, departures: Int) -> Int? {
  claim if result is some(most) { trusts_one_intake(most, entries) }

  if group.tally.count == 0 or not group.is_balanced { return none }
  largest = largest_intake(entries)
  sample = estimate.tally_of(entries.filter(entry => entry.intake == largest))
  for_sample(sample.size, sample.count, sample.errors, departures)
    + entries.count(entry => entry.intake != largest and entry.finding != 0)
}

// The earliest wins a tie.
fn largest_intake(entries: [Entry]) -> Size {
  require not entries.is_empty()
  claim is_largest(result, entries)

  var sizes = Map<Size, Int>()
  for at, entry in entries {
    invariant every intake: Size { (sizes.get(intake) else 0) == size_of(intake, entries[..at]) }

    sizes.increment(entry.intake)
  }

  sizes.keys().min_by(intake => (-sizes[intake], intake)) else panic("there's an entry")
}

// Returns the most errors that `size` records could hold while a sample of `count`, without
// replacement, has a chance of at least 1 in 20 of having no more than were `found`.
//
// The sample is taken to be of the `departures` too, since those that left may all have been clean.
pub fn for_sample(size: Size, count: Size, found: Size, departures: Int = 0) -> Size {
  require found <= count <= size and departures >= 0

  // It allows for every error that was found, and for none in a record that was found clean.
  claim found <= result <= size - (count - found)

  // The chance only falls as errors are added, so the limit can be found by halving.
  sampled_from = i128(size) + departures
  var low = found, high = size - (count - found)
  while low < high {
    middle = high - (high - low) / 2
    if chance_of_at_most(found, sampled_from, count, errors: middle) > least_chance {
      low = middle
    } else {
      high = middle - 1
    }
  }

  low
}

// This is the hypergeometric distribution. Each outcome is weighed against its neighbor, going
// outward from the likeliest. Logarithms of factorials would be shorter, but for a large order
// their rounding is about as large as the billionth that's allowed.
fn chance_of_at_most(found: Size, size: i128, count: Size, errors: Size) -> F64 {
  likeliest = Int((count + 1) * (errors + 1) / (size + 2))
  var all = 1.0, at_most = if likeliest <= found { 1.0 } else { 0.0 }
  for step in [-1, 1] {
    var drawn = likeliest, weight = 1.0

    // allow(may-not-terminate): The weight is 0 one step past the last outcome that's possible.
    while weight > negligible {
      (clean_drawn, missed) = (count - drawn, errors - drawn)
      clean_missed = F64(size - count - missed)
      weight *= if step > 0 {
        F64(missed * clean_drawn) / (F64(drawn + 1) * (clean_missed + 1.0))
      } else {
        F64(drawn) * clean_missed / F64((missed + 1) * (clean_drawn + 1))
      }

      drawn += step
      all += weight
      if drawn <= found { at_most += weight }
    }
  }

  at_most / all
}

pub spec fn size_of(intake: Size, entries: [Entry]) -> Int {
  entries.count(entry => entry.intake == intake)
}

spec fn is_largest(intake: Size, entries: [Entry]) -> Bool {
  every other: Size {
    size_of(other, entries) + Int(other < intake) <= size_of(intake, entries)
  }
}

pub spec fn uncounted_outside(intake: Size, entries: [Entry]) -> Int {
  entries.count(entry => entry.finding is none and entry.intake != intake)
}

// Whether `most` allows for the errors found, and for every uncounted record that's outside the
// largest intake.
pub spec fn trusts_one_intake(most: Int, entries: [Entry]) -> Bool {
  any largest: Size {
    is_largest(largest, entries)
      and most
        >= entries.count(entry => (entry.finding else 0) != 0) + uncounted_outside(largest, entries)
  }
}
