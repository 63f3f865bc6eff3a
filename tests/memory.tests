// Memory keeps in step with the records, however deeply they're nested.
import random
import sim
import /src/samples { batch }
import /stopanywhere { Order }

test "one record with a thousand levels of categories is ordered in a few megabytes" {
  records = batch("x/".repeat(999) + "x", 1)
  var rng = random.new(1)
  expect sim.bytes_allocated(() => { _ = Order.new(records, edit rng) }) < 8_000_000
}
