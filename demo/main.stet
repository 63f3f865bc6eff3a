// A reviewer starts on ten thousand claims. After a hundred of them, a new office's claims arrive
// and one claim is withdrawn. She then gets through fifty more.
import random
import stopanywhere { Order, Record }

fn claims(region: Str, office: Str, count: Size) -> List<Record> {
  List.filled_by(count, at => Record { id: "{office}-{at + 1}", categories: [region, office] })
}

fn print_balance(order: Order) {
  Console.print("After {order.handed_out_count} of {order.records.size}:")
  for row in order.balance_at(order.handed_out_count) {
    name = row.category.join("/").pad_end(12)
    count = "{row.count}".pad_start(3)
    Console.print("  {name} {count} reviewed, share {row.share().to_fixed(2)}")
  }
}

fn main() {
  records = claims("North", "Leeds", 4_150)
    + claims("North", "York", 1_900)
    + claims("South", "Bath", 3_700)
    + claims("South", "Dover", 250)

  // Anyone who has the seed and the records can repeat the order.
  var rng = random.new(2027)
  var order = Order.new(records, edit rng)

  morning = order.hand_out(100)
  Console.print("First up: {morning[..3].map(record => record.id).join(", ")}")
  print_balance(order)

  order.revise(edit rng, add: claims("South", "Exeter", 2_000), withdraw: ["York-7"])
  _ = order.hand_out(50)
  print_balance(order)
}
