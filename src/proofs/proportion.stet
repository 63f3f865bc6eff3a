// Why a remainder that catches up is in balance wherever any could be.
part of proportion

// A list that has no more of any group than another has, and is as long, has no fewer either.
proof fn groups_add_up(few: [Record], many: [Record], depth: Size) {
  require every name: Text? {
    count_named(few, name, depth) <= count_named(many, name, depth)
  }

  require few.size == many.size
  decreases few.size
  claim every name: Text? {
    count_named(few, name, depth) == count_named(many, name, depth)
  }

  if few.last() is some(last) {
    prove count_named(many, last.name_at(depth), depth)
      >= count_named(few, last.name_at(depth), depth)
      > 0
    if many.find_where(record => record.name_at(depth) == last.name_at(depth)) is some(at) {
      groups_add_up(few.without(few.size - 1), many.without(at), depth)
    }
  }
}

// If `drawn` left a group short, it would have only records that any balanced sample needs too. A
// balanced one would need that group's record as well, and so would be longer.
proof fn no_waste_is_best(
  done: [Record],
  drawn: [Record],
  other: [Record],
  all: [Record],
  depth: Size,
) {
  require wastes_no_record(done, drawn, all, depth)
  require other.size == drawn.size, is_balanced(done + other, all, depth)
  claim is_balanced(done + drawn, all, depth)

  if has_short_group(done + drawn, all, depth) {
    // `drawn` keeps to each share rounded down, which `other` has to reach.
    prove every name: Text? {
      count_named(drawn, name, depth) <= count_named(other, name, depth)
    }

    groups_add_up(drawn, other, depth)
  }
}

pub proof fn catching_up_is_best(done: [Record], rest: [Record], depth: Size) {
  require catches_up(done, rest, depth)
  claim is_balanced_where_possible(done, rest, depth)

  prove every other: List<Record> {
    every length in 0..rest.size + 1 {
      if is_permutation(other, rest) and is_balanced(done + other[..length], done + rest, depth) {
        is_balanced(done + rest[..length], done + rest, depth)
      }
    }
  } by {
    no_waste_is_best(done, rest[..length], other[..length], done + rest, depth)
  }
}

// The old remainder shows that every cutoff can be balanced.
proof fn parent_keeps_balance(done: [Record], before: [Record], after: [Record], depth: Size) {
  require is_permutation(before, after), catches_up(done, after, depth)
  require stays_balanced(done + before, depth)
  claim stays_balanced(done + after, depth)

  (was, all) = (done + before, done + after)
  prove every name: Text? {
    count_named(was, name, depth) == count_named(all, name, depth)
  }

  prove every cutoff in 0..all.size + 1 { is_balanced(all[..cutoff], all, depth) } by {
    if cutoff > done.size {
      length = cutoff - done.size
      no_waste_is_best(done, after[..length], before[..length], all, depth)
    }
  }
}

pub proof fn redraw_keeps_balance(done: [Record], before: [Record], after: [Record]) {
  require is_permutation(before, after), is_balanced_throughout(done + before)
  require every parent: List<Text> {
    catches_up(inside(done, parent), inside(after, parent), parent.size)
  }

  claim is_balanced_throughout(done + after)

  prove every parent: List<Text> { stays_balanced(inside(done + after, parent), parent.size) } by {
    parent_keeps_balance(
      inside(done, parent),
      inside(before, parent),
      inside(after, parent),
      parent.size,
    )
  }
}
