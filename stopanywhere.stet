// Puts records in a random order whose every prefix is a proportionate sample of nested categories,
// so that work can stop at any point.
//
//     var rng = random.new(seed)
//     var order = Order.new(records, edit rng)
//     while has_time() and order.next() is some(record) { review(record) }

pub module

import random { Rng }
import ./src/nesting
import ./src/record as record_types

pub type Record = record_types.Record

// Why a call was refused. Each case holds the id of a record.
pub type Problem = duplicate_id(Text)

pub Problem is Shown {
  fn text(self) -> Text {
    match self {
      :duplicate_id(id) => "more than one record has the id \"{id}\""
    }
  }
}

// The records in their order. The first `handed_out_count` of them have been handed out.
pub type Order { pub readonly records: List<Record>, pub readonly handed_out_count: Size }
  where handed_out_count <= records.size

// Makes a fresh order. The same list of records and the same random numbers give the same order.
pub fn Order.new(records: [Record], edit rng: Rng) -> Order fails Problem {
  check_ids(records)
  Order { records: nesting.arrange([], records, edit rng), handed_out_count: 0 }
}

pub fn Order.handed_out(self) -> [Record] { @records[..@handed_out_count] }

pub fn Order.remainder(self) -> [Record] { @records[@handed_out_count..] }

// Hands out the next record, or returns none if there are no more.
pub fn Order.next(edit self) -> Record? { @hand_out(1).first() }

// Hands out the next `count` records, or all that remain if there are fewer.
pub fn Order.hand_out(edit self, count: Size) -> List<Record> {
  batch = copy @remainder().first_items(count)
  @handed_out_count += batch.size
  batch
}

// A repeated id is refused, since it may be one record that would be reviewed twice.
fn check_ids(records: [Record]) fails Problem {
  var seen = Set<Text>()
  for record in records {
    if not seen.add(record.id) { fail :duplicate_id(record.id) }
  }
}
