// Puts records in a random order whose every prefix is a proportionate sample of nested categories,
// so that work can stop at any point.
//
//     var rng = random.new(seed)
//     var order = Order.new(records, edit rng)
//     while has_time() and order.next() is some(record) { review(record) }

pub module

part src/proofs/update

import json { Json }
import random { Rng }
import ./src/balance
import ./src/departures { Departures, are_added, from_row }
import ./src/nesting
import ./src/plans { Method }
import ./src/proportion { catches_up, inside, is_balanced_throughout, is_balanced_where_possible }
import ./src/record as record_types { keeps_own_share, keeps_share }
import ./src/report

pub type Record = record_types.Record
pub type Balance = balance.Balance
pub type Report = report.Report
pub type ReportRow = report.ReportRow

// The whole number by which a record is wrong. Any but 0 is an error.
pub type Amount = Int where -1_000_000_000_000 <= it <= 1_000_000_000_000

pub data Finding { id: Text, amount: Amount }

// The ids of the records that an update changed. `added` and `moved` go by the new list's order,
// and `withdrawn` by where those records stood in the order.
pub data Changes { added: List<Text>, moved: List<Text>, withdrawn: List<Text> }

pub fn Changes.is_empty(self) -> Bool {
  @added.is_empty() and @moved.is_empty() and @withdrawn.is_empty()
}

// A whole order, as it's written in JSON. `findings` and `intakes` go by their records' ids, and a
// record that isn't in `intakes` has an intake of 0. `departures` go by all the categories that the
// records had. They're checked when the order is restored.
pub data SavedOrder {
  handed_out: List<Record>,
  remainder: List<Record>,
  findings: Map<Text, Int> = Map(),
  intakes: Map<Text, Int> = Map(),
  departures: Map<List<Text>, Int> = Map(),
}

pub SavedOrder is Json { is_saved = true }

// Why a call was refused, with the id, the cutoff or the category that was at fault.
pub type Problem =
  | duplicate_id(Text)
  | unknown_id(Text)
  | already_handed_out(Text)
  | cutoff_out_of_range(Int)
  | not_handed_out(Text)
  | amount_out_of_range(Text)
  | intake_out_of_range(Text)
  | negative_departures(List<Text>)

pub Problem is Shown {
  fn text(self) -> Text {
    match self {
      :duplicate_id(id) => "more than one record has the id \"{id}\""
      :unknown_id(id) => "no record has the id \"{id}\""
      :already_handed_out(id) => {
        "the record \"{id}\" has been handed out, so it can't be withdrawn or moved"
      }
      :cutoff_out_of_range(cutoff) => "the cutoff {cutoff} is outside the order"
      :not_handed_out(id) => "the record \"{id}\" is waiting, so it can't have a finding"
      :amount_out_of_range(id) => "the finding for \"{id}\" isn't from -10^12 to 10^12"
      :intake_out_of_range(id) => "the record \"{id}\" has an intake that it couldn't have had"
      :negative_departures(category) => "the departures from \"{category.join("/")}\" are negative"
    }
  }
}

// The records in their order. The first `handed_out_count` of them have been handed out.
pub type Order {
  pub readonly records: List<Record>,
  pub readonly handed_out_count: Size,

  // Where each id is in `records`.
  positions: Map<Text, Size>,

  // The findings, by their records' ids.
  amounts: Map<Text, Amount> = Map(),

  // The intakes that are above 0, by their records' ids.
  late_intakes: Map<Text, Size> = Map(),

  // The withdrawals and moves since the first record was handed out.
  departures: Departures = Map(),
} where handed_out_count <= records.size
  // No id appears twice.
  claim has_distinct_ids(@records)
  claim is_index_of(@positions, @records)
  // Only a record that has been handed out has a finding.
  claim every id, _ in @amounts { @positions.get(id) is some(at) and at < @handed_out_count }
  // No record came in after it was handed out.
  claim every id, intake in @late_intakes {
    @positions.get(id) is some(at) and 0 < intake <= min(at, @handed_out_count)
  }
  claim every _, count in @departures { count >= 0 }
  // Nothing changes, moves or takes back a record that has been handed out.
  claim every method { (old self).handed_out().is_prefix_of(@handed_out()) }
  // Nothing but recording one adds, changes or loses a finding.
  claim every method except [record_finding] { identical(@amounts, old @amounts) }
  // Nothing but a revision or an update changes the departures.
  claim every pub method except [revise, update] { identical(@departures, old @departures) }

pub Order is Equal

// Makes a fresh order, in which every record has the same chance of every place. The same list of
// records and the same random numbers give the same order.
pub fn Order.new(records: [Record], edit rng: Rng) -> Order fails Problem {
  claim succeeds == has_distinct_ids(records)
  claim if fails { identical(rng, old rng) }

  // Every record appears exactly once.
  claim if succeeds {
    is_permutation(result.records, records) and result.handed_out_count == 0
  }

  // In any prefix, each category is less than one record away from its share of its parent's count.
  claim if succeeds {
    every category: List<Text> { category.is_empty() or keeps_share(result.records, category) }
  }

  // So are the records that stop at a parent, taken together.
  claim if succeeds {
    every parent: List<Text> { keeps_own_share(result.records, parent) }
  }

  // This says both of those in the form that `revise` keeps.
  claim if succeeds { is_balanced_throughout(result.records) }

  claim if succeeds {
    result.has_no_findings_or_late_records() and result.has_no_departures()
  }

  check_ids(records)
  arranged = nesting.arrange([], records, edit rng)
  Order { positions: positions_of(arranged), records: arranged, handed_out_count: 0 }
}

// Picks up an order from its saved `handed_out()` and `remainder()`, without reordering them. It
// has no findings or departures, and every intake is 0.
//
// Save the Rng with them. Revisions that each start from the same seed can pass over the same
// records every time.
pub fn Order.restore(handed_out: [Record], remainder: [Record]) -> Order fails Problem {
  claim succeeds == has_distinct_ids(handed_out + remainder)
  claim if succeeds {
    result.handed_out() == handed_out and result.remainder() == remainder
  }

  claim if succeeds {
    result.has_no_findings_or_late_records() and result.has_no_departures()
  }

  records = handed_out + remainder
  Order { positions: positions_of(records), records, handed_out_count: handed_out.size }
}

// Returns all that there is to the order. Save the Rng with it, as for `restore`.
pub fn Order.save(self) -> SavedOrder {
  claim result.is_sound() and result.describes(self)

  SavedOrder {
    handed_out: @handed_out(),
    remainder: @remainder(),
    findings: Map.of_pairs(@amounts.map((id, amount) => (id, Int(amount)))),
    intakes: Map.of_pairs(@late_intakes.map((id, intake) => (id, Int(intake)))),
    departures: @departures,
  }
}

// Picks up an order from what `save` returned, with its findings, intakes and departures.
pub fn Order.restore_whole(saved: SavedOrder) -> Order fails Problem {
  claim succeeds == saved.is_sound()
  claim if succeeds { saved.describes(result) }

  var order = Order.restore(saved.handed_out, saved.remainder)
  for id, amount in saved.findings {
    invariant every each: Text {
      order.finding_for(each) == if _rest.has(each) { none } else { saved.findings.get(each) }
    }

    order.record_finding(id, amount)
  }

  for id, intake in saved.intakes {
    invariant every each: Text {
      (order.late_intakes.get(each) else 0)
        == if _rest.has(each) { 0 } else { saved.intakes.get(each) else 0 }
    }

    handed_out_before = min(order.position_of(id), order.handed_out_count)
    if intake < 0 or intake > handed_out_before { fail :intake_out_of_range(id) }
    if intake > 0 { order.late_intakes[id] = intake }
  }

  for category, count in saved.departures {
    if count < 0 { fail :negative_departures(category) }
  }

  order.departures = saved.departures
  order
}

pub fn Order.handed_out(self) -> [Record] {
  claim result.size == @handed_out_count and result.is_prefix_of(@records)

  @records[..@handed_out_count]
}

pub fn Order.remainder(self) -> [Record] {
  // Each record is in just one of the two parts.
  claim @handed_out() + result == @records

  @records[@handed_out_count..]
}

// Hands out the next record, or returns none if there are no more.
pub fn Order.next(edit self) -> Record? {
  claim result == (old self).remainder().first()
  claim @records == old @records
  claim @handed_out_count == old @handed_out_count + Int(result is not none)

  @hand_out(1).first()
}

// Hands out the next `count` records, or all that remain if there are fewer.
pub fn Order.hand_out(edit self, count: Size) -> List<Record> {
  claim result.size == min(count, (old self).remainder().size)
  claim @records == old @records and @handed_out() == (old self).handed_out() + result

  batch = copy @remainder().first_items(count)
  @handed_out_count += batch.size
  batch
}

// Returns how every category stands after the first `cutoff` records, whether or not they've been
// handed out yet. The list is sorted by name, with each parent before its children. If a parent
// also has records of its own, their row comes between, and is marked `stops_here`.
pub fn Order.balance_at(self, cutoff: Int) -> List<Balance> fails Problem {
  claim succeeds == (0 <= cutoff <= @records.size)
  claim if succeeds { balance.is_true_report(result, @records, cutoff) }

  // No row is listed twice.
  claim if succeeds { balance.lists_each_once(result) }

  // The rows are never all within one while some group of records is a whole record out.
  claim if succeeds and every row in result { row.is_near_share() } {
    balance.is_all_well(@records, cutoff)
  }

  if cutoff < 0 or cutoff > @records.size { fail :cutoff_out_of_range(cutoff) }
  balance.at_cutoff(@records, cutoff)
}

// Gives a record that has been handed out a finding, in place of any that it had.
pub fn Order.record_finding(edit self, id: Str, amount: Int) fails Problem {
  claim if not has_id(@records, id) {
    fails :unknown_id(named) and named == id
  } else if not has_id(@handed_out(), id) {
    fails :not_handed_out(named) and named == id
  } else if amount.abs() > 1_000_000_000_000 {
    fails :amount_out_of_range(named) and named == id
  } else {
    succeeds and @finding_for(id) == amount
  }

  claim every other: Text {
    other == id or @finding_for(other) == (old self).finding_for(other)
  }

  claim if fails { identical(self, old self) }

  // Findings never affect the order.
  claim identical(@intakes(), (old self).intakes())
  claim identical(@records, old @records) and @handed_out_count == old @handed_out_count

  if @position_of(id) >= @handed_out_count { fail :not_handed_out(id) }
  @amounts[id] = Amount.of(amount) else fail :amount_out_of_range(id)
}

pub fn Order.finding_for(self, id: Str) -> Amount? { @amounts.get(id) }

// Returns all the findings, in their records' order.
pub fn Order.findings(self) -> List<Finding> {
  claim every finding in result { @finding_for(finding.id) == finding.amount }
  claim result.map(finding => finding.id)
    == @handed_out().filter(record => @finding_for(record.id) is not none).map(record => record.id)

  @handed_out().filter_map(record => Finding { id: record.id, amount: try @finding_for(record.id) })
}

// Returns how many records had been handed out when this one was last added or moved, or none if no
// record has the id.
pub fn Order.intake_of(self, id: Str) -> Size? {
  claim (result is not none) == has_id(@records, id)

  if not @positions.has(id) { return none }
  @late_intakes.get(id) else 0
}

// Estimates the whole order, and each row of its balance, from the unbroken run of findings from
// the top. Later ones are left out, since hard files get finished last, and often hold the errors.
pub fn Order.report(self) -> Report {
  claim result.cutoff == @unbroken_run().size and result.gap == @handed_out().get(result.cutoff)

  // Each row counts every finding of its own before the gap, and none after it.
  claim every row in result.rows { row.is_true_of(@records, @unbroken_run()) }
  claim every row in result.rows { row.is_coherent() }
  claim every row in result.rows {
    row.departures == @departures_from(row.category, row.stops_here)
  }

  // A limit takes no uncounted record outside the row's largest intake to be clean.
  claim every row in result.rows { row.trusts_one_intake(@records, @intakes(), result.cutoff) }

  // The row for the whole order comes first, and the balance's rows follow.
  claim result.rows.first() is some(whole) and whole.category.is_empty() and not whole.stops_here
  claim report.follows(result.rows[1..], balance.at_cutoff(@records, result.cutoff))

  run = @unbroken_run()
  Report {
    cutoff: run.size,
    gap: @handed_out().get(run.size),
    rows: report.rows(@records, @intakes(), run, @departures),
  }
}

fn Order.intakes(self) -> List<Size> {
  claim result.size == @records.size
  claim every at, intake in result { @intake_of(@records[at].id) == intake }

  @records.map(record => @late_intakes.get(record.id) else 0)
}

// Returns the findings from the top of the order, as far as the first record that has none.
fn Order.unbroken_run(self) -> List<Int> {
  claim result.size <= @handed_out_count
  claim every at, amount in result { @finding_for(@records[at].id) == amount }
  claim if @records.get(result.size) is some(record) { @finding_for(record.id) is none }

  var run = List<Int>()
  for record in @handed_out() { run.push(@finding_for(record.id) else break) }
  run
}

// Withdraws the records with the given ids, adds the new ones, and draws the whole remainder again.
// To move a waiting record to another category, withdraw it and add it in the same call.
//
// The records that have been handed out stay as they are, and count toward their categories' new
// shares. So a category that's now behind catches up first, and one that's ahead waits. The balance
// can come back and go again, so check it at the cutoff where you stop.
pub fn Order.revise(edit self, edit rng: Rng, add: [Record] = [], withdraw: [Text] = [])
    fails Problem {
  spec wanted = (old self).remainder().filter(record => not withdraw.has(record.id)) + add

  claim succeeds
    == ((old self).can_withdraw(withdraw) and has_distinct_ids((old self).handed_out() + wanted))

  // The records that were handed out aren't disturbed.
  claim @handed_out() == (old self).handed_out()

  // The remainder has just the records that were asked for, or else nothing has changed.
  claim if succeeds { is_permutation(@remainder(), wanted) } else { identical(self, old self) }

  // The records that are added or moved get a new intake, and the others keep theirs.
  claim if succeeds {
    every record in @records {
      @intake_of(record.id)
        == if has_id(add, record.id) { @handed_out_count } else { (old self).intake_of(record.id) }
    }
  }

  // Each record that's withdrawn or moved is one departure from every row that it was in.
  claim if succeeds {
    @has_departed(old self, (old self).remainder().filter(record => withdraw.has(record.id)))
  }

  // What's drawn depends on just the records and the random numbers, and so on no finding.
  claim if succeeds {
    (drawn, rng_after) = draw((old self).handed_out(), wanted, old rng, :standard)
    identical(@remainder(), drawn[..]) and identical(rng, rng_after)
  }

  // An auditor needn't repeat the calls that were refused.
  claim if fails { identical(rng, old rng) }

  // Inside every parent, the remainder never puts a category a whole record above its share. At a
  // cutoff where one is a whole record short, it has put no sibling above its share at all.
  claim if succeeds {
    every parent: List<Text> {
      catches_up(inside(@handed_out(), parent), inside(@remainder(), parent), parent.size)
    }
  }

  // So a parent is only out of balance at a count where no order of the remainder could balance it.
  claim every parent: List<Text> {
    if succeeds {
      is_balanced_where_possible(
        inside(@handed_out(), parent),
        inside(@remainder(), parent),
        parent.size,
      )
    }
  } by {
    // This follows from the claim above.
    proportion.catching_up_is_best(
      inside(@handed_out(), parent),
      inside(@remainder(), parent),
      parent.size,
    )
  }

  // Drawing the same records again never costs an order its balance.
  claim if succeeds
      and add.is_empty()
      and withdraw.is_empty()
      and is_balanced_throughout(old @records) {
    is_balanced_throughout(@records)
  } by {
    proportion.redraw_keeps_balance(@handed_out(), (old self).remainder(), @remainder())
  }

  @redraw(edit rng, add, withdraw, :standard)
}

// A longer list is drawn by the quick method, since 300,000 records have to take under ten seconds.
const longest_standard_list = 50_000

// Brings the order up to date from a list of all the records, which are matched by id. Whatever
// differs is added, moved or withdrawn in one revision. If nothing does, nothing is drawn.
//
// A record that has been handed out can't be withdrawn or moved, so a list that leaves one out, or
// gives it other categories, is refused.
pub fn Order.update(edit self, latest: [Record], edit rng: Rng) -> Changes fails Problem {
  claim if not has_distinct_ids(latest) {
    fails :duplicate_id(id) and repeats_id(latest, id)
  } else if every record in (old self).handed_out() { latest.has(record) } {
    succeeds
  } else {
    fails :already_handed_out(id)
      and any record in @handed_out() { record.id == id and not latest.has(record) }
  }

  claim @handed_out() == (old self).handed_out()
  claim if succeeds { has_same_records(@records, latest) }

  // Nothing is drawn if the list is refused, or nothing differs.
  claim if fails or has_same_records(old @records, latest) {
    identical(self, old self) and identical(rng, old rng)
  }

  claim if succeeds { result.is_empty() == has_same_records(old @records, latest) }

  claim if succeeds { result.is_between(old @records, latest) }

  // The working papers have each record that really changed, once, and no other.
  claim if succeeds { result.names_each_change_once(old @records, @records) } by {
    changes_are_named_once(result, old @records, latest, @records)
  }

  // A record that's the same keeps its intake, and the others get a new one.
  claim if succeeds {
    every record in @records {
      @intake_of(record.id)
        == if (old @records).has(record) {
          (old self).intake_of(record.id)
        } else {
          @handed_out_count
        }
    }
  }

  // Each record that's left out or moved is one departure from every row that it was in.
  claim if succeeds {
    @has_departed(old self, (old self).remainder().filter(record => not latest.has(record)))
  }

  // The remainder catches up, as after `revise`.
  claim every parent: List<Text> {
    if succeeds and not result.is_empty() {
      (done, waiting) = (inside(@handed_out(), parent), inside(@remainder(), parent))
      catches_up(done, waiting, parent.size)
        and is_balanced_where_possible(done, waiting, parent.size)
    }
  } by {
    proportion.catching_up_is_best(
      inside(@handed_out(), parent),
      inside(@remainder(), parent),
      parent.size,
    )
  }

  Difference { changes, add, withdraw } = @compare(latest)
  method: Method = if latest.size > longest_standard_list { :quick } else { :standard }
  proof revision_gives_the_list(self, latest, add, withdraw)
  if not changes.is_empty() { @redraw(edit rng, add, withdraw, method) }
  changes
}

// `add` and `withdraw` are the revision that makes the changes, so a moved record is in both.
data Difference { changes: Changes, add: List<Record>, withdraw: List<Text> }

fn Order.compare(self, latest: [Record]) -> Difference fails Problem {
  claim if has_distinct_ids(latest) {
    succeeds
  } else {
    fails :duplicate_id(id) and repeats_id(latest, id)
  }

  claim if succeeds { result.changes.is_between(@records, latest) }
  claim if succeeds {
    result.changes.is_empty() == has_same_records(@records, latest)
  }

  claim if succeeds {
    result.add == latest.filter(record => not @records.has(record))
      and result.withdraw
        == @records.filter(record => not latest.has(record)).map(record => record.id)
  }

  listed = positions_of(latest)
  incoming = missing_from(@records, @positions, latest)
  outgoing = missing_from(latest, listed, @records)
  changes = Changes {
    added: ids_of(incoming.filter(record => not @positions.has(record.id))),
    moved: ids_of(incoming.filter(record => @positions.has(record.id))),
    withdrawn: ids_of(outgoing.filter(record => not listed.has(record.id))),
  }

  proof filter_twice(
    latest,
    record => not @records.has(record),
    record => not @positions.has(record.id),
    record => not has_id(@records, record.id),
  )
  proof filter_twice(
    latest,
    record => not @records.has(record),
    record => @positions.has(record.id),
    record => has_id(@records, record.id) and not @records.has(record),
  )
  proof filter_twice(
    @records,
    record => not latest.has(record),
    record => not listed.has(record.id),
    record => not has_id(latest, record.id),
  )
  Difference { changes, add: incoming, withdraw: ids_of(outgoing) }
}

// Returns those of `others` that aren't in `records` with the same categories.
fn missing_from(records: [Record], positions: Map<Text, Size>, others: [Record]) -> List<Record> {
  proved require is_index_of(positions, records)
  claim result == others.filter(other => not records.has(other))

  others.filter(other => not (positions.get(other.id) is some(at) and records[at] == other))
}

fn ids_of(records: [Record]) -> List<Text> { records.map(record => record.id) }

fn Order.redraw(edit self, edit rng: Rng, add: [Record], withdraw: [Text], method: Method)
    fails Problem {
  spec wanted = (old self).remainder().filter(record => not withdraw.has(record.id)) + add

  claim succeeds
    == ((old self).can_withdraw(withdraw) and has_distinct_ids((old self).handed_out() + wanted))

  claim if not (old self).can_withdraw(withdraw)
      and every id in withdraw { has_id(old @records, id) } {
    fails :already_handed_out(id) and withdraw.has(id) and has_id(@handed_out(), id)
  }

  claim if fails { identical(self, old self) and identical(rng, old rng) }
  claim @handed_out() == (old self).handed_out()
  claim if succeeds { is_permutation(@remainder(), wanted) }
  claim if succeeds { has_same_records(@records, (old self).handed_out() + wanted) }
  claim if succeeds {
    every record in @records {
      @intake_of(record.id)
        == if has_id(add, record.id) { @handed_out_count } else { (old self).intake_of(record.id) }
    }
  }

  claim if succeeds {
    @has_departed(old self, (old self).remainder().filter(record => withdraw.has(record.id)))
  }

  claim if succeeds {
    (drawn, rng_after) = draw((old self).handed_out(), wanted, old rng, method)
    identical(@remainder(), drawn[..]) and identical(rng, rng_after)
  }

  claim if succeeds {
    every parent: List<Text> {
      catches_up(inside(@handed_out(), parent), inside(@remainder(), parent), parent.size)
    }
  }

  waiting = @remainder_without(withdraw) + add
  check_ids(@handed_out() + waiting)
  remainder = nesting.arrange(@handed_out(), waiting, edit rng, method)
  if @handed_out_count > 0 { departures.add(edit @departures, @waiting_among(withdraw)) }
  @replace_remainder(remainder, add)
}

// `added` has those records of the new remainder that get a new intake.
fn Order.replace_remainder(edit self, take remainder: List<Record>, added: [Record]) fails Problem {
  proved require has_distinct_ids(@handed_out() + remainder)
  proved require every record in added { remainder.has(record) }
  claim succeeds and @handed_out_count == old @handed_out_count
  claim identical(@records, (old self).handed_out() + remainder)
  claim every record in @records {
    @intake_of(record.id)
      == if has_id(added, record.id) {
        @handed_out_count
      } else {
        (old @late_intakes).get(record.id) else 0
      }
  }

  records = @handed_out() + remainder
  positions = positions_of(records)
  @late_intakes.retain((id, _) => positions.has(id))
  if @handed_out_count > 0 { set_intakes(edit @late_intakes, added, @handed_out_count) }
  @positions = positions
  @records = records
}

fn set_intakes(edit intakes: Map<Text, Size>, records: [Record], intake: Size) {
  claim every id: Text {
    intakes.get(id) == if has_id(records, id) { intake } else { (old intakes).get(id) }
  }

  for record in records { intakes[record.id] = intake }
}

fn Order.remainder_without(self, ids: [Text]) -> List<Record> fails Problem {
  claim succeeds == @can_withdraw(ids)
  claim if succeeds {
    result == @remainder().filter(record => not ids.has(record.id))
  }

  for id in ids {
    // Ignoring a mistyped id would leave the record that was meant in the order.
    if @position_of(id) < @handed_out_count { fail :already_handed_out(id) }
  }

  withdrawn = Set.of(ids)
  @remainder().filter(record => not withdrawn.has(record.id))
}

fn Order.waiting_among(self, ids: [Text]) -> List<Record> {
  claim result == @remainder().filter(record => ids.has(record.id))

  named = Set.of(ids)
  @remainder().filter(record => named.has(record.id))
}

fn Order.position_of(self, id: Str) -> Size fails Problem {
  @positions.get(id) else fail :unknown_id(id)
}

fn check_ids(records: [Record]) fails Problem {
  claim succeeds == has_distinct_ids(records)

  _ = positions_of(records)
}

// A repeated id is refused, since it may be one record that would be reviewed twice.
fn positions_of(records: [Record]) -> Map<Text, Size> fails Problem {
  claim succeeds == has_distinct_ids(records)
  claim if succeeds {
    is_index_of(result, records)
  } else {
    fails :duplicate_id(id) and repeats_id(records, id)
  }

  var positions = Map<Text, Size>()
  positions.reserve(records.size)
  for at, record in records {
    invariant is_index_of(positions, records[..at])

    if positions.put(record.id, at) is not none { fail :duplicate_id(record.id) }
  }

  positions
}

// This is for claims, which can't make a call that edits its argument.
fn draw(done: [Record], waiting: [Record], take rng: Rng, method: Method) -> (List<Record>, Rng) {
  remainder = nesting.arrange(done, waiting, edit rng, method)
  (remainder, rng)
}

spec fn is_index_of(positions: Map<Text, Size>, records: [Record]) -> Bool {
  (every at, record in records { positions.get(record.id) == at })
    and every id, at in positions { at < records.size and records[at].id == id }
}

spec fn has_id(records: [Record], id: Text) -> Bool {
  any record in records { record.id == id }
}

// Whether each list has its own kind of change, in the right order.
pub spec fn Changes.is_between(self, before: [Record], latest: [Record]) -> Bool {
  added = latest.filter(record => not has_id(before, record.id))
  moved = latest.filter(record => has_id(before, record.id) and not before.has(record))
  withdrawn = before.filter(record => not has_id(latest, record.id))
  @added == added.map(record => record.id)
    and @moved == moved.map(record => record.id)
    and @withdrawn == withdrawn.map(record => record.id)
}

pub spec fn Changes.names_each_change_once(self, before: [Record], after: [Record]) -> Bool {
  every id: Text {
    (@added + @moved + @withdrawn).count(named => named == id)
      == Int(with_id(before, id) != with_id(after, id))
  }
}

spec fn with_id(records: [Record], id: Text) -> Record? {
  records.first_where(record => record.id == id)
}

spec fn repeats_id(records: [Record], id: Text) -> Bool {
  records.count(record => record.id == id) > 1
}

pub spec fn has_same_records(first: [Record], second: [Record]) -> Bool {
  (every record in first { second.has(record) }) and every record in second { first.has(record) }
}

pub spec fn has_distinct_ids(records: [Record]) -> Bool {
  every j in 0..records.size {
    every i in 0..j { records[i].id != records[j].id }
  }
}

pub spec fn Order.can_withdraw(self, ids: [Text]) -> Bool {
  every id in ids { has_id(@records, id) and not has_id(@handed_out(), id) }
}

pub spec fn Order.has_no_findings_or_late_records(self) -> Bool {
  every record in @records {
    @finding_for(record.id) is none and @intake_of(record.id) == 0
  }
}

// The departures from a category, or with `stops_here`, from just the records that stop at it.
pub spec fn Order.departures_from(self, category: [Text], stops_here: Bool) -> Int {
  from_row(@departures, category, stops_here)
}

pub spec fn Order.has_no_departures(self) -> Bool {
  every category: List<Text> {
    every stops_here: Bool { @departures_from(category, stops_here) == 0 }
  }
}

// Whether the departures since `before` are just these records, or none if nothing is handed out.
pub spec fn Order.has_departed(self, before: Order, records: [Record]) -> Bool {
  are_added(@departures, before.departures, if @handed_out_count > 0 { records } else { [] })
}

// Whether no id is repeated, no finding would be refused, no count of departures is negative, and
// every intake could have happened.
pub spec fn SavedOrder.is_sound(self) -> Bool {
  records = @handed_out + @remainder
  has_distinct_ids(records)
    and (every id, amount in @findings {
      has_id(@handed_out, id) and amount.abs() <= 1_000_000_000_000
    })
    and (every _, count in @departures { count >= 0 })
    and every id, intake in @intakes {
      any at, record in records { record.id == id and 0 <= intake <= min(at, @handed_out.size) }
    }
}

pub spec fn SavedOrder.describes(self, order: Order) -> Bool {
  order.handed_out() == @handed_out
    and order.remainder() == @remainder
    and identical(order.departures, @departures)
    and every record in order.records {
      order.finding_for(record.id) == @findings.get(record.id)
        and order.intake_of(record.id) == (@intakes.get(record.id) else 0)
    }
}
