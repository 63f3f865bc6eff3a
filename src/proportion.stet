// What it means for one parent's records to be in balance, or to be catching up. Only claims use
// it.
//
// A parent's records fall into groups by their names at its depth. Each child is a group, and those
// that stop at the parent are one more, whose name is none.
part proofs/proportion

import ./quota { fits_share, is_near_share, is_short }
import ./record { Record }

// Returns one category's records, in the order that they have among the rest.
pub spec fn inside(records: [Record], category: [Text]) -> [Record] {
  records.filter(record => record.is_in(category))
}

pub spec fn count_named(records: [Record], name: Text?, depth: Size) -> Int {
  records.count(record => record.name_at(depth) == name)
}

// Whether each group's count in the sample is less than one record away from its share.
pub spec fn is_balanced(sample: [Record], all: [Record], depth: Size) -> Bool {
  every name: Text? {
    count_named(all, name, depth) == 0
      or is_near_share(
        count_named(sample, name, depth),
        count_named(all, name, depth),
        sample.size,
        all.size,
      )
  }
}

pub spec fn stays_balanced(order: [Record], depth: Size) -> Bool {
  every cutoff in 0..order.size + 1 { is_balanced(order[..cutoff], order, depth) }
}

pub spec fn is_balanced_throughout(order: [Record]) -> Bool {
  every parent: List<Text> { stays_balanced(inside(order, parent), parent.size) }
}

// Whether some group in the sample is a whole record or more below its share.
pub spec fn has_short_group(sample: [Record], all: [Record], depth: Size) -> Bool {
  any name: Text? {
    count_named(all, name, depth) > 0
      and is_short(
        count_named(sample, name, depth),
        count_named(all, name, depth),
        sample.size,
        all.size,
      )
  }
}

// Whether each group that has a record in `drawn` is then less than one record above its share. If
// any group is short, it mustn't be above its share at all.
pub spec fn wastes_no_record(done: [Record], drawn: [Record], all: [Record], depth: Size) -> Bool {
  sample = done + drawn
  every name: Text? {
    count_named(drawn, name, depth) == 0
      or fits_share(
        count_named(sample, name, depth),
        count_named(all, name, depth),
        sample.size,
        all.size,
        has_short_group(sample, all, depth),
      )
  }
}

pub spec fn catches_up(done: [Record], rest: [Record], depth: Size) -> Bool {
  every length in 0..rest.size + 1 { wastes_no_record(done, rest[..length], done + rest, depth) }
}

// Whether `rest` is in balance at every cutoff where any order of the same records would be.
pub spec fn is_balanced_where_possible(done: [Record], rest: [Record], depth: Size) -> Bool {
  every other: List<Record> {
    every length in 0..rest.size + 1 {
      if is_permutation(other, rest) and is_balanced(done + other[..length], done + rest, depth) {
        is_balanced(done + rest[..length], done + rest, depth)
      }
    }
  }
}
