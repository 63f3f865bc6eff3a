import ./samples { Place, batch, categories_of, members, records_at }

test "an office's share is of its region's count" {
  order = batch("S", 2) + batch("N/York", 2) + batch("N/Leeds", 6)
  lines = at_cutoff(order, 4).map(balance => {
    "{balance.category.join("/")} {balance.count} {balance.share()} {balance.is_within_one()}"
  })

  expect lines == ["N 2 3.2 false", "N/Leeds 0 1.5 false", "N/York 2 0.5 false", "S 2 0.8 false"]
}

test "exactly one record away isn't within one" {
  order = batch("a", 2) + batch("b", 2)
  expect at_cutoff(order, each(0, 1, 3, 4)).all(balance => balance.is_within_one())
  expect not at_cutoff(order, 2).any(balance => balance.is_within_one())
}

test "every category is listed once, with its true counts" (places: List<Place>, cut: u8) {
  order = records_at(places)
  cutoff = Int(cut) % (order.size + 1)
  expected = categories_of(order).keys().sorted().map(category => {
    parent = category[..category.size - 1]
    Balance {
      category,
      count: members(order[..cutoff], category),
      size: members(order, category),
      parent_count: members(order[..cutoff], parent),
      parent_size: members(order, parent),
    }
  })

  expect at_cutoff(order, cutoff) == expected
}
