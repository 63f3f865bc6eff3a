// Why balance among each parent's own records is balance at every cutoff of the whole order.
part of nesting

proof fn fresh_order_keeps_shares(done: [Record], order: [Record]) {
  require is_ordered_below(done, order, 0)
  claim every parent: List<Text> {
    if done.is_empty() { stays_balanced(inside(order, parent), parent.size) }
  }

  claim every category: List<Text> {
    if done.is_empty() and category.size > 0 { keeps_share(order, category) }
  } by {
    child_keeps_share(order, category)
  }

  claim every parent: List<Text> {
    if done.is_empty() { keeps_own_share(order, parent) }
  } by {
    parent_keeps_own_share(order, parent)
  }
}

// A prefix of the whole order holds a prefix of each parent's records.
proof fn prefix_is_balanced(order: [Record], parent: [Text], cutoff: Int) {
  require stays_balanced(inside(order, parent), parent.size), 0 <= cutoff <= order.size
  claim is_balanced(inside(order[..cutoff], parent), inside(order, parent), parent.size)
  claim inside(order[..cutoff], parent).size == count_in(order[..cutoff], parent)
  claim inside(order, parent).size == count_in(order, parent)
}

proof fn child_is_group(records: [Record], category: [Text]) {
  require category.size > 0
  claim count_in(records, category) == count_named(
    inside(records, parent_of(category)),
    category[category.size - 1],
    category.size - 1,
  )
}

proof fn own_records_are_group(records: [Record], parent: [Text]) {
  claim count_stopping_at(records, parent)
    == count_named(inside(records, parent), none, parent.size)
}

proof fn child_keeps_share(order: [Record], category: [Text]) {
  require category.size > 0, stays_balanced(inside(order, parent_of(category)), category.size - 1)
  claim keeps_share(order, category)

  prove every cutoff in 0..order.size + 1 { has_share(order[..cutoff], order, category) } by {
    prefix_is_balanced(order, parent_of(category), cutoff)
    child_is_group(order, category)
  }
}

proof fn parent_keeps_own_share(order: [Record], parent: [Text]) {
  require stays_balanced(inside(order, parent), parent.size)
  claim keeps_own_share(order, parent)

  own_records_are_group(order, parent)
  prove every cutoff in 0..order.size + 1 { has_own_share(order[..cutoff], order, parent) } by {
    prefix_is_balanced(order, parent, cutoff)
  }
}
