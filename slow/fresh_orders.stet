// The limit holds at 95% in a fresh order, with whole offices in error. This takes two minutes.
import stopanywhere { Order }
import /test/audits { Audit }

fn holds(audit: Audit, reviewed: Size) -> Bool {
  audit.is_seldom_too_low([], seeds: 1_000, allowed: 65, run: rng => {
    var order = Order.new(audit.records, edit rng)
    audit.review(edit order, reviewed)
    order
  })
}

fn main() -> u8 {
  var offices = Audit {}, regions = Audit {}
  offices.add_offices([], List.filled_by(16, office => 1_022 + office), wrong: 8)
  for region in 0..10 {
    regions.add_offices(["{region}"], List.filled_by(8, office => 268 + office), wrong: 4)
  }

  results = [holds(offices, reviewed: 8), holds(regions, reviewed: 40)]
  if results.has(false) { 1 } else { 0 }
}
