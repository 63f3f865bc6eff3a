// README.md's way round a list that leaves out or moves a handed-out record.
import random { Rng }
import /src/samples { Name, Place, ids, listed }
import /stopanywhere { Changes, Order, Record }

// Returns the changes, and the ids of the records that were put back.
fn way_round(edit order: Order, this_week: [Record], edit rng: Rng) -> (Changes, List<Text>) {
  // README.md has these lines.
  done = Map.of(order.handed_out(), record => (record.id, record))
  in_list = Map.of(this_week, record => (record.id, record))
  left_out = order.handed_out().filter(record => not in_list.has(record.id))
  latest = this_week.map(record => done.get(record.id) else record) + left_out
  changes = order.update(latest, edit rng)
  put_back = order.handed_out().filter(record => in_list.get(record.id) != record)
  for record in put_back { Console.print("put back {record.id} as it was") }

  (changes, ids(put_back))
}

const readme: Str = embed "../README.md"
const this_file: Str = embed "way_round.tests"

test "these are README.md's lines" {
  lines = this_file.cut_text("has these lines.\n").1 else panic("they're marked")
  expect readme.contains(lines.cut_text("\n\n").0)
}

fn last_week() -> Order { Order.restore(listed("a:Leeds"), listed("b:Leeds c:York")) }

const changed_lists = [
  [Record { id: "a", categories: ["Leeds City"] }] + listed("b:Leeds c:York"),
  listed("b:Leeds c:York"),
]

test "the refusal is right for a record that's moved, and for one that's left out" {
  var rng = random.new(1), order = last_week()
  expect order.update(each(changed_lists), edit rng) fails problem
    and "{problem}" == `the record "a" has been handed out, so it can't be withdrawn or moved`
}

test "the way round puts that record back, and names it" {
  var rng = random.new(1), order = last_week()
  (changes, put_back) = way_round(edit order, each(changed_lists), edit rng)
  expect changes.is_empty() and put_back == ["a"] and order == last_week()
}

test "the way round refuses a list that has a handed-out record twice" {
  var rng = random.new(1), order = last_week()
  twice = listed("a:Leeds a:York b:Leeds c:York")
  expect way_round(edit order, twice, edit rng) fails :duplicate_id("a")
}

// There are few ids, so that a list often repeats one, or has one that's in the order.
type Entries = List<(Name, Place)> where it.size <= 4

test "the way round hides nothing, whatever the list" (entries: Entries, count: u8) {
  latest = entries.map(((id, place)) => Record { id: id.name, categories: place.categories() })
  var rng = random.new(1)
  var order = Order.new(listed("a b:b x:a"), edit rng)
  done = order.hand_out(count % 4)
  if Set.of(ids(latest)).size < latest.size {
    expect way_round(edit order, latest, edit rng) fails :duplicate_id(id)
      and ids(latest).count(each => each == id) > 1
    return
  }

  // The order differs from the list in just the records that are named.
  (_, put_back) = way_round(edit order, latest, edit rng)
  expect order.handed_out() == done
  expect put_back == ids(order.records.filter(record => not latest.has(record)))
  expect latest.all(record => order.records.has(record) or put_back.has(record.id))
  expect put_back.all(id => ids(done).has(id))
}
