test for_sample {
  10_000, 59, 0      => 493
  10_000, 200, 4     => 449
  20, 19, 0          => 1
  21, 20, 0          => 0
  20, 20, 3          => 3
  300_000, 30_000, 0 => 28
}

// The answers in the next two tests were worked out separately, in exact fractions.
test "large samples with many errors have exact limits" {
  expect for_sample(300_000, 100_000, 5_000) == 15_281
  expect for_sample(300_000, 100_000, 50_000) == 150_638
  expect for_sample(300_000, 299_990, 150_000) == 150_008
  expect for_sample(1_000_000, 1, 0) == 950_000
}

// Each of these turns on a chance that's within 10^-11 of being a billionth short.
test "a chance that's just under a billionth short counts, and one that's just over doesn't" {
  expect for_sample(200_985, 2, 0) == 156_043 and for_sample(121_784, 5, 1) == 80_061
  expect for_sample(294_636, 2, 0) == 228_752 and for_sample(233_395, 5, 1) == 153_434
}

fn choose(size: Int, count: Int) -> Int {
  var ways = 1
  for taken in 0..count { ways = ways * (size - taken) / (taken + 1) }
  ways
}

fn is_plausible(size: Int, count: Int, found: Int, errors: Int) -> Bool {
  var samples = i128(0)
  for drawn in 0..=found {
    samples += choose(errors, drawn) * choose(size - errors, count - drawn)
  }

  samples * 1_000_000_000 > i128(choose(size, count)) * 49_999_999
}

test "every limit for up to 42 records agrees with counting the samples" {
  size = each(0..=42)
  for count in 0..=size {
    for found in 0..=count {
      var most = size
      while not is_plausible(size, count, found, most) { most -= 1 }
      expect for_sample(size, count, found) == most
    }
  }
}

test "so does every limit with departures, until the uncounted records can hold no more" {
  size = each(0..=20)
  for departures in 0..=20 {
    for count in 0..=size {
      for found in 0..=count {
        var most = size + departures
        while not is_plausible(size + departures, count, found, most) { most -= 1 }
        expect for_sample(size, count, found, departures) == min(most, found + size - count)
      }
    }
  }
}

// A save may hold any count.
expect for_sample(1_000, 200, 20, departures: Int.max_value()) == 820
