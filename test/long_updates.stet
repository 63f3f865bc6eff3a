// The limit holds at 95% after an update from over 50,000 records, with whole offices in error.
import stopanywhere { Order, Record }
import ./audits { Audit }

fn holds_for_new_offices() -> Bool {
  var audit = Audit {}
  audit.add_offices([], List.filled_by(50, office => 1_000 + office), wrong: 14)
  audit.is_seldom_too_low([], seeds: 100, allowed: 12, run: rng => {
    var order = Order.restore([], [])
    _ = order.update(audit.records, edit rng)
    audit.review(edit order, 10)
    order
  })
}

fn holds_for_a_late_region() -> Bool {
  north = List.filled_by(50_000, at => Record { id: "{at}", categories: ["North"] })
  var audit = Audit { records: north }
  audit.add_offices(["West"], List.filled_by(100, office => 100 + office), wrong: 20)
  audit.is_seldom_too_low(["West"], seeds: 100, allowed: 12, run: rng => {
    var order = Order.new(north, edit rng)
    audit.review(edit order, 1_000)
    _ = order.update(audit.records, edit rng)
    audit.review(edit order, 20)
    order
  })
}

fn main() -> u8 {
  results = [holds_for_new_offices(), holds_for_a_late_region()]
  if results.has(false) { 1 } else { 0 }
}
