// Keeps track of how many turns can be spared before each cutoff. A cutoff is tight if it has none
// to spare, because every turn up to it is needed by a category that would otherwise fall short.

pub type Slack {
  // The number of turns that have been taken. Only the cutoffs after it are kept up to date.
  pub readonly now: Size,
  pub readonly spare: List<Int>,

  // For each cutoff, the first tight one at or after it. Searching for that on every turn would
  // take quadratic time, even with just two categories.
  next_tight: List<Size>,
}
  claim @now < @spare.size and @spare[@spare.size - 1] <= 0
  claim is_linked(@spare, @next_tight, @now)

// Takes the number of spare turns before each cutoff. The last cutoff has to be tight.
pub fn Slack.new(now: Size, take spare: List<Int>) -> Slack {
  require now < spare.size and spare[spare.size - 1] <= 0
  claim result.now == now and result.spare == old spare

  var next_tight = List<Size>.filled(spare.size, 0)
  for cutoff in reverse 0..spare.size {
    next_tight[cutoff] = if spare[cutoff] <= 0 { cutoff } else { next_tight[cutoff + 1] }
  }

  Slack { now, spare, next_tight }
}

// Returns the first tight cutoff that's still to come.
pub fn Slack.first_tight(self) -> Size {
  require @now + 1 < @spare.size
  claim @now < result < @spare.size and @spare[result] <= 0
  claim every cutoff in @now + 1..result { @spare[cutoff] > 0 }

  @next_tight[@now + 1]
}

// Takes a turn that was due by `deadline`. That's no help to the cutoffs before it, so each of
// those has one turn fewer to spare.
pub fn Slack.spend(edit self, deadline: Size) {
  require @now + 1 < @spare.size and deadline < @spare.size
  claim @now == old @now + 1 and @spare.size == old @spare.size
  claim every cutoff in @now..@spare.size {
    @spare[cutoff] == (old @spare)[cutoff] - Int(cutoff < deadline)
  }

  @now += 1
  for cutoff in reverse @now..deadline {
    @spare[cutoff] -= 1
    @next_tight[cutoff] = if @spare[cutoff] <= 0 { cutoff } else { @next_tight[cutoff + 1] }
  }
}

// Whether `next_tight` is right for each cutoff from `start` on.
spec fn is_linked(spare: [Int], next_tight: [Size], start: Size) -> Bool {
  next_tight.size == spare.size and every cutoff in start..spare.size {
    cutoff <= next_tight[cutoff] < spare.size
      and spare[next_tight[cutoff]] <= 0
      and every earlier in cutoff..next_tight[cutoff] { spare[earlier] > 0 }
  }
}
