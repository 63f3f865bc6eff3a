// Estimates the total and the errors of some records, from the findings that a few of them have.
import ./quota
import ./record { Record }

// `finding` is none for a record that's past the cutoff.
pub data Entry { record: read Record, intake: Size, finding: Int? }

// `count` is how many of the `size` records have a finding.
pub data Tally { size: Size, count: Size, errors: Size, total: i128 }

pub data Estimate { total: F64, errors: F64 }

pub data Group {
  tally: Tally,

  // There's none if the count is 0.
  estimate: Estimate?,

  unrepresented: Size,

  // Whether every group that it's split into, at any level, is within one.
  is_balanced: Bool,
}

// Splits a row's records by intake, and each intake by the categories from `depth` on.
pub fn split_by_intake(entries: [Entry], depth: Size) -> Group {
  claim result.tally.is_true_of(entries)
  claim (result.estimate is none) == (result.tally.count == 0)
  claim if result.tally.count == 0 { result.unrepresented == entries.size }

  intakes = entries.group_by(entry => entry.intake)
  combine(tally_of(entries), intakes.map((_, members) => split_by_category(members, depth)))
}

fn split_by_category(entries: [Entry], depth: Size) -> Group {
  var subgroups = List<Group>()
  for name, members in entries.group_by(entry => entry.record.name_at(depth)) {
    subgroups.push(
      if name is none {
        scale_up(tally_of(members))
      } else {
        // allow(may-not-terminate): It goes no deeper than the longest list of categories.
        split_by_category(members, depth + 1)
      }
    )
  }

  combine(tally_of(entries), subgroups)
}

pub fn tally_of(entries: [Entry]) -> Tally {
  claim result.is_true_of(entries)

  Tally {
    size: entries.size,
    count: entries.count(entry => entry.finding is not none),
    errors: entries.count(entry => entry.finding is some(amount) and amount != 0),
    total: entries.sum(entry => i128(entry.finding else 0)),
  }
}

// Estimates by the plain mean of the findings.
fn scale_up(tally: Tally) -> Group {
  if tally.count == 0 {
    return Group { tally, estimate: none, unrepresented: tally.size, is_balanced: true }
  }

  scale = ratio(tally.size, tally.count)
  estimate = Estimate { total: F64(tally.total) * scale, errors: F64(tally.errors) * scale }
  Group { tally, estimate, unrepresented: 0, is_balanced: true }
}

fn combine(tally: Tally, subgroups: [Group]) -> Group {
  // With one part at every level, the weights cancel. Going by the exact total then keeps large
  // findings of opposite signs from drowning a small truth in rounding.
  is_balanced = subgroups.all(subgroup => subgroup.is_balanced and subgroup.is_within_one(tally))
  if is_balanced or tally.count == 0 { return scale_up(tally) }

  var total = 0.0, errors = 0.0, left_out = 0, left_out_below = 0
  for part in parts_of(subgroups, tally) {
    size = part.sum(subgroup => subgroup.tally.size)
    count = part.sum(subgroup => subgroup.tally.count)
    if count == 0 { left_out += size }
    for subgroup in part {
      // One with no findings has no weight, and the rest of its part stands for it.
      estimate = subgroup.estimate else continue
      weight = ratio(subgroup.tally.count, count) * ratio(size, subgroup.tally.size)
      total += estimate.total * weight
      errors += estimate.errors * weight
      left_out_below += subgroup.unrepresented
    }
  }

  scale = ratio(tally.size, tally.size - left_out)
  estimate = Estimate { total: total * scale, errors: errors * scale }
  Group { tally, estimate, unrepresented: left_out + left_out_below, is_balanced: false }
}

// Each subgroup that isn't within one is a part, and the others together are one.
fn parts_of(subgroups: [Group], parent: Tally) -> List<List<Group>> {
  var parts = List<List<Group>>(), others = List<Group>()
  for subgroup in subgroups {
    if subgroup.is_within_one(parent) { others.push(subgroup) } else { parts.push([subgroup]) }
  }

  parts + [others]
}

fn Group.is_within_one(self, parent: Tally) -> Bool {
  quota.is_within_one_of_share(@tally.count, @tally.size, parent.count, parent.size)
}

fn ratio(top: Int, bottom: Int) -> F64 { F64(top) / F64(bottom) }

pub spec fn Tally.is_true_of(self, entries: [Entry]) -> Bool {
  @size == entries.size
    and @count == entries.count(entry => entry.finding is not none)
    and @errors == entries.count(entry => (entry.finding else 0) != 0)
    and @total == entries.sum(entry => entry.finding else 0)
}
