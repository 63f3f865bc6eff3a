// Rules that compare two calls. Nothing calls these functions, which are only here to be proved.
import json
import random { Rng }
import ./stopanywhere { Order, Record, SavedOrder }

// Two orders that differ only in their findings and intakes are revised alike.
pub fn findings_never_affect_a_revision(
  take first: Order,
  take second: Order,
  rng: Rng,
  add: [Record],
  withdraw: [Text],
) -> ProofOnly<Bool> {
  proved require identical(first.records, second.records)
  require first.handed_out_count == second.handed_out_count
  claim if succeeds { result }

  var first_rng = copy rng, second_rng = copy rng
  first.revise(edit first_rng, add, withdraw)
  second.revise(edit second_rng, add, withdraw)
  proof_only(first.records == second.records and identical(first_rng, second_rng))
}

// A finding for a record after the gap changes nothing in the report.
pub fn findings_after_the_gap_are_ignored(
  take order: Order,
  at: Size,
  amount: Int,
) -> ProofOnly<Bool> {
  require at < order.handed_out_count
  claim if succeeds { result }

  before = order.report()
  order.record_finding(order.records[at].id, amount)
  proof_only(at <= before.cutoff or identical(order.report(), before))
}

// Any order can be saved as JSON and restored, with all its findings and intakes.
pub fn a_save_restores(order: Order) -> ProofOnly<Bool> {
  claim succeeds and result

  restored = Order.restore_whole(json.decode<SavedOrder>(json.encode(order.save())))
  proof_only(
    restored.records == order.records
      and restored.handed_out_count == order.handed_out_count
      and every record in order.records {
        restored.finding_for(record.id) == order.finding_for(record.id)
          and restored.intake_of(record.id) == order.intake_of(record.id)
      }
  )
}
