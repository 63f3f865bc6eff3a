// The upper limit mustn't falsely reassure, however the records have come and gone.
import random
import /src/samples { batch, ids }
import /stopanywhere { Order, Record }

fn review(edit order: Order, count: Size, errors: Set<Text>) {
  for id in ids(order.hand_out(count)) { order.record_finding(id, Int(errors.has(id))) }
}

test "the limit still holds at 95% after an export drops only clean records" {
  set_time_limit(120s)
  leeds = batch("Leeds", 1_000)
  var too_low = 0
  for seed in 0..300 {
    var rng = random.new(seed)
    var order = Order.new(leeds, edit rng)
    review(edit order, 200, errors: Set.of(ids(leeds[..100])))
    kept = Set.of(ids(leeds[..500] + order.handed_out()))
    _ = order.update(leeds.filter(record => kept.has(record.id)), edit rng)
    limit = order.report().rows[0].upper_limit else panic("every seed gives a limit")
    too_low += Int(limit < 100)
  }

  expect too_low <= 30
}
