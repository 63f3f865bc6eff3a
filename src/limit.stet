// The upper limit on the errors among some records, from a simple random sample of them.

// A chance that's under a billionth short of 1 in 20 counts too.
const least_chance = 0.05 - 1e-9

// An outcome this much less likely than the likeliest adds less to a chance than rounding does.
const negligible = 1e-20

// Returns the most errors that `size` records could hold while a sample of `count`, without
// replacement, has a chance of at least 1 in 20 of having no more than were `found`.
//
// The sample is taken to be of the `departures` too, since those that left may all have been clean.
pub fn upper(size: Size, count: Size, found: Size, departures: Int = 0) -> Size {
  require found <= count <= size and departures >= 0

  // It allows for every error that was found, and for none in a record that was found clean.
  claim found <= result <= size - (count - found)

  // The chance only falls as errors are added, so the limit can be found by halving.
  sampled_from = i128(size) + departures
  var low = found, high = size - (count - found)
  while low < high {
    middle = high - (high - low) / 2
    if chance_of_at_most(found, sampled_from, count, errors: middle) > least_chance {
      low = middle
    } else {
      high = middle - 1
    }
  }

  low
}

// This is the hypergeometric distribution. Each outcome is weighed against its neighbor, going
// outward from the likeliest. Logarithms of factorials would be shorter, but for a large order
// their rounding is about as large as the billionth that's allowed.
fn chance_of_at_most(found: Size, size: i128, count: Size, errors: Size) -> F64 {
  likeliest = Int((count + 1) * (errors + 1) / (size + 2))
  var all = 1.0, at_most = if likeliest <= found { 1.0 } else { 0.0 }
  for step in [-1, 1] {
    var drawn = likeliest, weight = 1.0

    // allow(may-not-terminate): The weight is 0 one step past the last outcome that's possible.
    while weight > negligible {
      (clean_drawn, missed) = (count - drawn, errors - drawn)
      clean_missed = F64(size - count - missed)
      weight *= if step > 0 {
        F64(missed * clean_drawn) / (F64(drawn + 1) * (clean_missed + 1.0))
      } else {
        F64(drawn) * clean_missed / F64((missed + 1) * (clean_drawn + 1))
      }

      drawn += step
      all += weight
      if drawn <= found { at_most += weight }
    }
  }

  at_most / all
}
