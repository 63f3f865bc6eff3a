// The arithmetic of one category's claim on its parent's turns.
//
// A parent with `total` records takes `total` turns. After `cutoff` of them, a category's share is
// `cutoff * size / total`. Its count is less than one away from that if it never takes a turn
// unless it's below its share, and takes each turn by the time that its share has reached it.

// `size` is the number of records in the category, and `taken` is how many have had their turn.
pub data Quota { size: Size, taken: Size } where 0 < size and taken <= size

pub fn Quota.left(self) -> Size { @size - @taken }

pub fn Quota.is_below_share(self, cutoff: Size, total: Size) -> Bool {
  @taken * total < cutoff * @size
}

// Says whether the category would be a whole record short at this cutoff without another turn.
pub fn Quota.is_due_by(self, cutoff: Size, total: Size) -> Bool {
  (@taken + 1) * total <= cutoff * @size
}

pub fn Quota.is_within_one(self, cutoff: Size, total: Size) -> Bool {
  is_within_one_of_share(@taken, @size, cutoff, total)
}

// Says whether `count` is less than one away from its share, with no rounding.
pub fn is_within_one_of_share(count: Int, size: Int, cutoff: Int, total: Int) -> Bool {
  claim result == is_near_share(count, size, cutoff, total)

  (count * total - cutoff * size).abs() < total
}

// Returns the first cutoff at which the category's share is at least `count`.
pub fn Quota.deadline(self, count: Size, total: Size) -> Size {
  require count <= @size
  claim result <= total and (result - 1) * @size < count * total <= result * @size

  (count * total).ceil_div(@size)
}

// The number of turns that the category still needs, so as not to be a whole record short at this
// cutoff.
pub spec fn Quota.owed(self, cutoff: Int, total: Int) -> Int {
  claim result >= 0

  if total <= 0 { 0 } else { max(0, cutoff * @size / total - @taken) }
}

// Whether `count` is less than one away from the share `cutoff * size / total`. This is the claims'
// own wording of `is_within_one_of_share`, so that one slip can't change both.
pub spec fn is_near_share(count: Int, size: Int, cutoff: Int, total: Int) -> Bool {
  -total < count * total - cutoff * size < total
}

// Whether `count` is a whole record or more below that share.
pub spec fn is_short(count: Int, size: Int, cutoff: Int, total: Int) -> Bool {
  (count + 1) * total <= cutoff * size
}

// Whether `count` is no more than that share, rounded down if a sibling is short and otherwise up.
pub spec fn fits_share(count: Int, size: Int, cutoff: Int, total: Int, is_any_short: Bool) -> Bool {
  if is_any_short { count * total <= cutoff * size } else { (count - 1) * total < cutoff * size }
}
