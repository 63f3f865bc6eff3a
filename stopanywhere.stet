// Puts records in a random order whose every prefix is a proportionate sample of nested categories,
// so that work can stop at any point.
//
//     var rng = random.new(seed)
//     var order = Order.new(records, edit rng)
//     while has_time() and order.next() is some(record) { review(record) }

pub module

// This file makes an order, hands it out and shows its balance. Its other jobs each have a part.
part src/order/revising, src/order/updating, src/order/findings, src/order/saving, src/order/ids
part src/proofs/update

import json { Json }
import random { Rng }
import ./src/balance
import ./src/departures { Departures, are_added, from_row }
import ./src/nesting
import ./src/proportion { catches_up, inside, is_balanced_throughout, is_balanced_where_possible }
import ./src/record as record_types { keeps_own_share, keeps_share }
import ./src/report
import ./src/timing { Method }

pub type Record = record_types.Record
pub type Balance = balance.Balance
pub type Report = report.Report
pub type ReportRow = report.ReportRow

// Why a call was refused, with the id, the cutoff or the category that was at fault.
pub type Problem =
  | duplicate_id(Text)
  | unknown_id(Text)
  | already_handed_out(Text)
  | cutoff_out_of_range(Int)
  | not_handed_out(Text)
  | amount_out_of_range(Text)
  | intake_out_of_range(Text)
  | negative_departures(List<Text>)

pub Problem is Shown {
  fn text(self) -> Text {
    match self {
      :duplicate_id(id) => "more than one record has the id \"{id}\""
      :unknown_id(id) => "no record has the id \"{id}\""
      :already_handed_out(id) => {
        "the record \"{id}\" has been handed out, so it can't be withdrawn or moved"
      }
      :cutoff_out_of_range(cutoff) => "the cutoff {cutoff} is outside the order"
      :not_handed_out(id) => "the record \"{id}\" is waiting, so it can't have a finding"
      :amount_out_of_range(id) => "the finding for \"{id}\" isn't from -10^12 to 10^12"
      :intake_out_of_range(id) => "the record \"{id}\" has an intake that it couldn't have had"
      :negative_departures(category) => "the departures from \"{category.join("/")}\" are negative"
    }
  }
}

// The records in their order. The first `handed_out_count` of them have been handed out.
pub type Order {
  pub readonly records: List<Record>,
  pub readonly handed_out_count: Size,

  // Where each id is in `records`.
  positions: Map<Text, Size>,

  // The findings, by their records' ids.
  amounts: Map<Text, Amount> = Map(),

  // The intakes that are above 0, by their records' ids.
  late_intakes: Map<Text, Size> = Map(),

  // The withdrawals and moves since the first record was handed out.
  departures: Departures = Map(),
} where handed_out_count <= records.size
  // No id appears twice.
  claim has_distinct_ids(@records)
  claim is_index_of(@positions, @records)
  // Only a record that has been handed out has a finding.
  claim every id, _ in @amounts { @positions.get(id) is some(at) and at < @handed_out_count }
  // No record came in after it was handed out.
  claim every id, intake in @late_intakes {
    @positions.get(id) is some(at) and 0 < intake <= min(at, @handed_out_count)
  }
  claim every _, count in @departures { count >= 0 }
  // Nothing changes, moves or takes back a record that has been handed out.
  claim every method { (old self).handed_out().is_prefix_of(@handed_out()) }
  // Nothing but recording one adds, changes or loses a finding.
  claim every method except [record_finding] { identical(@amounts, old @amounts) }
  // Nothing but a revision or an update changes the departures.
  claim every pub method except [revise, update] { identical(@departures, old @departures) }

pub Order is Equal

// Makes a fresh order, in which every record has the same chance of every place. The same list of
// records and the same random numbers give the same order.
pub fn Order.new(records: [Record], edit rng: Rng) -> Order fails Problem {
  claim succeeds == has_distinct_ids(records)
  claim if fails { identical(rng, old rng) }

  // Every record appears exactly once.
  claim if succeeds {
    is_permutation(result.records, records) and result.handed_out_count == 0
  }

  // In any prefix, each category is less than one record away from its share of its parent's count.
  claim if succeeds {
    every category: List<Text> { category.is_empty() or keeps_share(result.records, category) }
  }

  // So are the records that stop at a parent, taken together.
  claim if succeeds {
    every parent: List<Text> { keeps_own_share(result.records, parent) }
  }

  // This says both of those in the form that `revise` keeps.
  claim if succeeds { is_balanced_throughout(result.records) }

  claim if succeeds {
    result.has_no_findings_or_late_records() and result.has_no_departures()
  }

  check_ids(records)
  arranged = nesting.arrange([], records, edit rng)
  Order { positions: positions_of(arranged), records: arranged, handed_out_count: 0 }
}

pub fn Order.handed_out(self) -> [Record] {
  claim result.size == @handed_out_count and result.is_prefix_of(@records)

  @records[..@handed_out_count]
}

pub fn Order.remainder(self) -> [Record] {
  // Each record is in just one of the two parts.
  claim @handed_out() + result == @records

  @records[@handed_out_count..]
}

// Hands out the next record, or returns none if there are no more.
pub fn Order.next(edit self) -> Record? {
  claim result == (old self).remainder().first()
  claim @records == old @records
  claim @handed_out_count == old @handed_out_count + Int(result is not none)

  @hand_out(1).first()
}

// Hands out the next `count` records, or all that remain if there are fewer.
pub fn Order.hand_out(edit self, count: Size) -> List<Record> {
  claim result.size == min(count, (old self).remainder().size)
  claim @records == old @records and @handed_out() == (old self).handed_out() + result

  batch = copy @remainder().first_items(count)
  @handed_out_count += batch.size
  batch
}

// Returns how every category stands after the first `cutoff` records, whether or not they've been
// handed out yet. The list is sorted by name, with each parent before its children. If a parent
// also has records of its own, their row comes between, and is marked `stops_here`.
pub fn Order.balance_at(self, cutoff: Int) -> List<Balance> fails Problem {
  claim succeeds == (0 <= cutoff <= @records.size)
  claim if succeeds { balance.is_true_balance(result, @records, cutoff) }

  // No row is listed twice.
  claim if succeeds { balance.lists_each_once(result) }

  // The rows are never all within one while some group of records is a whole record out.
  claim if succeeds and every row in result { row.is_near_share() } {
    balance.has_every_share(@records, cutoff)
  }

  if cutoff < 0 or cutoff > @records.size { fail :cutoff_out_of_range(cutoff) }
  balance.at_cutoff(@records, cutoff)
}

pub spec fn Order.has_no_findings_or_late_records(self) -> Bool {
  every record in @records {
    @finding_for(record.id) is none and @intake_of(record.id) == 0
  }
}
