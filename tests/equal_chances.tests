// Until something has been handed out, every record has the same chance of every place.
import random
import /src/samples { Place, batch, records_at }
import /stopanywhere { Order, Record }

// Returns a fresh order, or if there are records to add, that order after they've been added.
fn order_of(records: [Record], seed: Int, add: [Record] = []) -> List<Record> {
  var rng = random.new(seed)
  var order = Order.new(records, edit rng)
  if not add.is_empty() { order.revise(edit rng, add) }
  order.records
}

// Returns how often each record came at each place, for the pairs that came up at all.
fn count_places(records: [Record], add: [Record], seeds: Size) -> List<Int> {
  var seen = Map<(Text, Int), Int>()
  for seed in 0..seeds {
    for at, record in order_of(records, seed, add) { seen.increment((record.id, at)) }
  }

  seen.values()
}

test "lone records beside a large category are in the first 49 of 100 as often as any" {
  set_time_limit(120s)
  records = batch("Large", 98) + batch("a", 1) + batch("b", 1)
  var seen = Map<Text, Int>()
  for seed in 0..10_000 {
    for record in order_of(records, seed)[..49] { seen.increment(record.categories[0]) }
  }

  expect 4_700 <= seen["a"] <= 5_100 and 4_700 <= seen["b"] <= 5_100
}

test "rare kinds of case get their share of a sample of fifty offices" {
  set_time_limit(120s)
  var records = List<Record>(), rare = 0
  for office in 0..50 {
    for size in [190, 4, 3, 2, 1] { records += batch("{office}/{size}", size) }
  }

  for seed in 0..300 {
    rare += order_of(records, seed)[..950].count(record => record.categories[1] != "190")
  }

  expect 47.0 <= F64(rare) / 300.0 <= 48.0
}

test "each of twelve nested records is as often at each place, even if some were added" {
  set_time_limit(120s)
  york = batch("North/York", 3)
  others = batch("North/Leeds", 5) + batch("North", 2) + batch("South/Bath", 1) + records_at([:top])
  is_added = each(false, true)
  counts = if is_added {
    count_places(others, york, 120_000)
  } else {
    count_places(others + york, [], 120_000)
  }

  expect counts.size == 144 and counts.all(count => 9_500 <= count <= 10_500)
}

type Few = Int where 1 <= it <= 8
data Arrival { place: Place, size: Few, is_added: Bool }
type Arrivals = List<Arrival> where it.size <= 5

// Each count should be 400, with a standard deviation of under 20. A long search compares millions
// of them, so this allows seven.
test "every record is as often at each place, whatever the sizes, depth and listing" (
  arrivals: Arrivals,
) {
  set_time_limit(120s)
  var records = List<Record>(), add = List<Record>()
  for number, Arrival { place, size, is_added } in arrivals {
    edit list = if is_added { add } else { records }
    list += records_at(List.filled(size, place), "{number}-")
  }

  total = records.size + add.size
  counts = count_places(records, add, 400 * total)
  expect counts.size == total * total
  for count in counts { expect (count - 400).abs() < 140 }
}
