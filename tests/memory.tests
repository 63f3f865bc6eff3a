// Memory keeps in step with the records, however deeply they're nested.
import random
import sim
import /src/samples { Place, batch, ids, records_at }
import /stopanywhere { Order, Record }

test "one record with a thousand levels of categories is ordered in a few megabytes" {
  records = batch("x/".repeat(999) + "x", 1)
  var rng = random.new(1)
  expect sim.bytes_allocated(() => { _ = Order.new(records, edit rng) }) < 8_000_000
}

type Places = List<Place> where 1 <= it.size <= 8

const id_bytes = 200_000

// The ids are so long that nothing but copies of the records counts for much.
fn heavy_records(places: [Place], depth: Size, letter: Str) -> List<Record> {
  stem = List<Text>.filled(depth, "level")
  records_at(places, letter.repeat(id_bytes))
    .map(record => { Record { ..record, categories: stem + record.categories } })
}

test "no call copies the records more than a few times, at any depth" (
  places: Places,
  new_places: Places,
  depth: u8,
  count: u8,
) {
  records = heavy_records(places, depth % 32, "r")
  add = heavy_records(new_places, depth % 32, "n")
  one_copy = (records.size + add.size) * id_bytes
  var rng = random.new(1), order = Order.restore([], [])
  expect sim.bytes_allocated(() => { order = Order.new(records, edit rng) }) < 4 * one_copy
  expect sim.bytes_allocated(() => { _ = order.hand_out(count % 8) }) < 2 * one_copy
  withdraw = ids(order.remainder().first_items(1))
  expect sim.bytes_allocated(() => order.revise(edit rng, add, withdraw)) < 12 * one_copy
  expect sim.bytes_allocated(() => { _ = order.balance_at(order.records.size) }) < one_copy
}
