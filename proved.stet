// Rules that compare two calls. Nothing calls these functions, which are only here to be proved.
import json
import random { Rng }
import ./stopanywhere { Order, Record, SavedOrder, has_distinct_ids, has_same_records }

// Two orders that differ only in their findings and intakes are revised alike.
pub fn findings_never_affect_a_revision(
  take first: Order,
  take second: Order,
  rng: Rng,
  add: [Record],
  withdraw: [Text],
) -> ProofOnly<Bool> {
  proved require identical(first.records, second.records)
  require first.handed_out_count == second.handed_out_count
  claim if succeeds { result }

  var first_rng = copy rng, second_rng = copy rng
  first.revise(edit first_rng, add, withdraw)
  second.revise(edit second_rng, add, withdraw)
  proof_only(first.records == second.records and identical(first_rng, second_rng))
}

// They're updated alike too.
pub fn findings_never_affect_an_update(
  take first: Order,
  take second: Order,
  latest: [Record],
  rng: Rng,
) -> ProofOnly<Bool> {
  proved require identical(first.records, second.records)
  require first.handed_out_count == second.handed_out_count
  claim if succeeds { result }

  var first_rng = copy rng, second_rng = copy rng
  _ = first.update(latest, edit first_rng)
  _ = second.update(latest, edit second_rng)
  proof_only(first.records == second.records and identical(first_rng, second_rng))
}

// Giving the same records twice running changes nothing the second time, however they're listed.
pub fn a_second_update_changes_nothing(
  take order: Order,
  latest: [Record],
  relisted: [Record],
  take rng: Rng,
) -> ProofOnly<Bool> {
  proved require has_same_records(latest, relisted) and has_distinct_ids(relisted)
  claim succeeds and result

  _ = order.update(latest, edit rng) catch _ { return proof_only(true) }
  before = (order, rng)
  changes = order.update(relisted, edit rng)
  proof_only(changes.is_empty() and identical((order, rng), before))
}

// A finding for a record after the gap changes nothing in the report.
pub fn findings_after_the_gap_are_ignored(
  take order: Order,
  at: Size,
  amount: Int,
) -> ProofOnly<Bool> {
  require at < order.handed_out_count
  claim if succeeds { result }

  before = order.report()
  order.record_finding(order.records[at].id, amount)
  proof_only(at <= before.cutoff or identical(order.report(), before))
}

// Any order can be saved as JSON and restored, with all its findings, intakes and departures.
pub fn a_save_restores(order: Order) -> ProofOnly<Bool> {
  claim succeeds and result

  restored = Order.restore_whole(json.decode<SavedOrder>(json.encode(order.save())))
  proof_only(
    restored.records == order.records
      and restored.handed_out_count == order.handed_out_count
      and (every category: List<Text> {
        every stops_here: Bool {
          restored.departures_from(category, stops_here)
            == order.departures_from(category, stops_here)
        }
      })
      and every record in order.records {
        restored.finding_for(record.id) == order.finding_for(record.id)
          and restored.intake_of(record.id) == order.intake_of(record.id)
      }
  )
}
