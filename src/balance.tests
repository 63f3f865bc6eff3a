import ./samples { Group, Place, batch, categories_of, members, records_at }

test "an office's share is of its region's count" {
  order = batch("S", 2) + batch("N/York", 2) + batch("N/Leeds", 6)
  lines = at_cutoff(order, 4).map(balance => {
    "{balance.category.join("/")} {balance.count} {balance.share()} {balance.is_within_one()}"
  })

  expect lines == ["N 2 3.2 false", "N/Leeds 0 1.5 false", "N/York 2 0.5 false", "S 2 0.8 false"]
}

test "exactly one record away isn't within one" {
  order = batch("a", 2) + batch("b", 2)
  expect at_cutoff(order, each(0, 1, 3, 4)).all(balance => balance.is_within_one())
  expect not at_cutoff(order, 2).any(balance => balance.is_within_one())
}

fn has_children(order: [Record], parent: [Text]) -> Bool {
  order.any(record => record.categories.size > parent.size and members([record], parent) == 1)
}

test "every row is listed once, with its true counts" (places: List<Place>, cut: u8) {
  order = records_at(places)
  cutoff = Int(cut) % (order.size + 1)
  var paths = categories_of(order), expected = List<Balance>()
  paths.add([])
  for category in paths.keys().sorted() {
    if not category.is_empty() {
      parent = category[..category.size - 1]
      expected.push(Balance {
        category,
        count: members(order[..cutoff], category),
        size: members(order, category),
        parent_count: members(order[..cutoff], parent),
        parent_size: members(order, parent),
      })
    }

    own = Group { parent: category, name: none }
    if own.members(order) > 0 and has_children(order, category) {
      expected.push(Balance {
        category,
        stops_here: true,
        count: own.members(order[..cutoff]),
        size: own.members(order),
        parent_count: members(order[..cutoff], category),
        parent_size: members(order, category),
      })
    }
  }

  expect at_cutoff(order, cutoff) == expected
}
