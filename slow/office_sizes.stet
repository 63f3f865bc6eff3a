// The limit holds at 95% after a long update, when it's the smaller offices that are in error.
import stopanywhere { Order }
import /test/audits { Audit }

fn main() -> u8 {
  var audit = Audit {}
  audit.add_offices([], List.filled_by(40, office => 64 * (office + 1)), wrong: 24)
  holds = audit.is_seldom_too_low([], seeds: 300, allowed: 24, run: rng => {
    var order = Order.restore([], [])
    _ = order.update(audit.records, edit rng)
    audit.review(edit order, 7)
    order
  })

  if holds { 0 } else { 1 }
}
