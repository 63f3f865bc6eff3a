import ./quota { is_near_share }

// `categories` goes from the outermost to the innermost, as in ["North", "Leeds"]. Records may have
// different numbers of them, or none.
pub data Record { id: Text, categories: List<Text> = [] }

// Returns the name of the record's category at this depth, or none if it isn't nested that deeply.
pub fn Record.name_at(self, depth: Size) -> Text? { @categories.get(depth) }

// Goes through each category that holds a record with this path, from [] down to the path itself.
pub fn categories_along(path: [Text]) -> PathWalk { PathWalk { path, depth: 0 } }

// The categories with fewer names than `depth` have been visited.
pub type PathWalk { pub readonly path: [Text], pub readonly depth: Size }

pub PathWalk is Iterator {
  fn next(edit self) -> [Text]? {
    if @depth > @path.size { return none }
    @depth += 1
    @path[..@depth - 1]
  }
}

// A category is named by its whole path, and holds the records of the categories inside it. Every
// record is in the category [].
pub spec fn Record.is_in(self, category: [Text]) -> Bool { category.is_prefix_of(@categories) }

pub spec fn count_in(records: [Record], category: [Text]) -> Int {
  records.count(record => record.is_in(category))
}

pub spec fn parent_of(category: [Text]) -> [Text] { category[..max(category.size - 1, 0)] }

pub spec fn count_stopping_at(records: [Record], parent: [Text]) -> Int {
  records.count(record => record.categories == parent)
}

// Whether the category's count in the sample is less than one record away from its share of its
// parent's count. A category with no records has no share to keep to.
pub spec fn has_share(sample: [Record], order: [Record], category: [Text]) -> Bool {
  count_in(order, category) == 0
    or is_near_share(
      count_in(sample, category),
      count_in(order, category),
      count_in(sample, parent_of(category)),
      count_in(order, parent_of(category)),
    )
}

// The same for the records that stop at this parent, which share one quota beside its children.
pub spec fn has_own_share(sample: [Record], order: [Record], parent: [Text]) -> Bool {
  count_stopping_at(order, parent) == 0
    or is_near_share(
      count_stopping_at(sample, parent),
      count_stopping_at(order, parent),
      count_in(sample, parent),
      count_in(order, parent),
    )
}

pub spec fn keeps_share(order: [Record], category: [Text]) -> Bool {
  every cutoff in 0..order.size + 1 { has_share(order[..cutoff], order, category) }
}

pub spec fn keeps_own_share(order: [Record], parent: [Text]) -> Bool {
  every cutoff in 0..order.size + 1 { has_own_share(order[..cutoff], order, parent) }
}
