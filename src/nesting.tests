import random
import ./samples { Place, batch, by_id, is_proportionate, members, records_at }

fn fresh(records: [Record], seed: Int) -> List<Record> {
  var rng = random.new(seed)
  arrange([], records, edit rng)
}

test "a fresh order has each record once, and is proportionate" (places: List<Place>, seed: Int) {
  records = records_at(places)
  order = fresh(records, seed)
  expect by_id(order) == by_id(records)
  expect is_proportionate(order)
}

test "offices of the same name in different regions are different categories" {
  records = batch("N/Main", 9) + batch("N/Port", 3) + batch("S/Main", 2) + batch("S/Port", 10)
  expect is_proportionate(fresh(records, each(0..20)))
}

test "records with no office get their share of the region's turns" {
  order = fresh(batch("N", 4) + batch("N/a", 1) + batch("N/b", 1) + batch("N/c", 2), each(0..20))
  expect order[..4].count(record => record.categories == ["N"]) == 2
}

test "a seed repeats its order, and another seed gives another" {
  records = batch("N/Leeds", 12) + batch("S/Bath", 8)
  expect fresh(records, 1) == fresh(records, 1)
  expect fresh(records, 1) != fresh(records, 2)
}

test "any prefix of a fresh order can be continued in balance" (places: List<Place>, cut: u8) {
  order = fresh(records_at(places), 1)
  cutoff = Int(cut) % (order.size + 1)
  var rng = random.new(2)
  expect is_proportionate(order[..cutoff] + arrange(order[..cutoff], order[cutoff..], edit rng))
}

test "the records that are done count toward their offices' quotas" {
  var rng = random.new(each(0..10))
  leeds = batch("N/Leeds", 6)
  rest = arrange(leeds[..3], leeds[3..] + batch("N/York", 6), edit rng)
  expect members(rest[..3], ["N", "York"]) == 3
}
