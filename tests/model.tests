// Compares findings, intakes, departures, updates and reports with a slow model, written from the
// owner's words.
import json
import random { Rng }
import /src/limit
import /src/samples { Batches, Place, by_id, ids, is_in_row, records_in }
import /stopanywhere { Changes, Finding, Order, Record, ReportRow, SavedOrder }

// `labels` has what's left to split the record by: its intake, and then its categories.
data Item { intake: Int, labels: List<Text>, finding: Int? }

fn count_of(group: [Item]) -> Int { group.count(item => item.finding is not none) }

fn subgroups_of(group: [Item]) -> List<List<Item>> {
  if group.all(item => item.labels.is_empty()) { return [] }
  Set.of(group.map(item => copy item.labels.first_items(1))).map(label => {
    group
      .filter(item => item.labels.first_items(1) == label)
      .map(item => Item { ..item, labels: item.labels[label.size..] })
  })
}

fn is_within_one(subgroup: [Item], group: [Item]) -> Bool {
  share = F64(count_of(group) * subgroup.size) / F64(group.size)
  (F64(count_of(subgroup)) - share).abs() < 1.0
}

fn parts_of(group: [Item]) -> List<List<List<Item>>> {
  subgroups = subgroups_of(group)
  var parts: List<List<List<Item>>> = [subgroups.filter(each => is_within_one(each, group))]
  for subgroup in subgroups {
    if not is_within_one(subgroup, group) { parts.push([subgroup]) }
  }

  parts
}

fn mean(group: [Item]) -> F64 {
  if subgroups_of(group).is_empty() {
    return F64(group.filter_map(item => item.finding).sum()) / F64(count_of(group))
  }

  var sum = 0.0, size = 0
  for part in parts_of(group) {
    count = part.sum(subgroup => count_of(subgroup))
    if count == 0 { continue }
    counted = part.filter(subgroup => count_of(subgroup) > 0)
    part_mean = counted.sum(subgroup => F64(count_of(subgroup)) * mean(subgroup)) / F64(count)
    sum += part_mean * F64(part.sum(subgroup => subgroup.size))
    size += part.sum(subgroup => subgroup.size)
  }

  sum / F64(size)
}

fn unrepresented(group: [Item]) -> Int {
  parts_of(group).sum(part => {
    counted = part.filter(subgroup => count_of(subgroup) > 0)
    if counted.is_empty() {
      part.sum(subgroup => subgroup.size)
    } else {
      counted.sum(subgroup => unrepresented(subgroup))
    }
  })
}

fn is_all_within_one(group: [Item]) -> Bool {
  subgroups_of(group).all(each => is_within_one(each, group) and is_all_within_one(each))
}

fn upper_limit(items: [Item], departures: Int) -> Int {
  var largest = List<Item>()
  for intake in items.map(item => item.intake).sorted() {
    members = items.filter(item => item.intake == intake)
    if members.size > largest.size { largest = members }
  }

  count = count_of(largest)
  errors = largest.count(item => item.finding is some(amount) and amount != 0)
  most = errors + largest.size - count

  // src/limit.tests has the model for this.
  own = if count == 0 {
    most
  } else {
    min(limit.for_sample(largest.size + departures, count, errors), most)
  }

  others = items.filter(item => item.intake != largest[0].intake)
  own + others.size - others.count(item => item.finding == 0)
}

fn expect_row(row: ReportRow, items: [Item]) {
  findings = items.filter_map(item => item.finding)
  errors = findings.count(amount => amount != 0)
  expect (row.size, row.count, row.errors) == (items.size, findings.size, errors)
  expect row.total == findings.sum()
  if findings.is_empty() {
    expect row.estimated_total is none and row.estimated_errors is none and row.upper_limit is none
    expect row.unrepresented == items.size
    return
  }

  as_ones = items.map(item => Item { ..item, finding: item.finding.map(each => Int(each != 0)) })
  size = F64(items.size)
  expect row.estimated_total is some(estimate) and estimate.is_near(mean(items) * size, 1e-8)
  expect row.estimated_errors is some(estimate) and estimate.is_near(mean(as_ones) * size, 1e-10)
  expect row.unrepresented == unrepresented(items)
  if is_all_within_one(items) {
    expect row.upper_limit == upper_limit(items, row.departures)
  } else {
    expect row.upper_limit is none
  }
}

// `departed` has each record as it was, for each time that it was withdrawn or moved.
data Model {
  findings: Map<Text, Int> = Map(),
  intakes: Map<Text, Int> = Map(),
  departed: List<Record> = [],
}

// This is called before the order is changed.
fn Model.depart(edit self, order: Order, leaving: [Text]) {
  if order.handed_out().is_empty() { return }
  @departed += order.records.filter(record => leaving.has(record.id))
}

fn Model.expect_same(self, order: Order) {
  expect order.records.all(record => order.intake_of(record.id) == @intakes[record.id])
  expect order.findings()
    == ids(order.records).filter_map(id => Finding { id, amount: try @findings.get(id) })

  report = order.report()
  gap = order.handed_out().find_where(record => not @findings.has(record.id))
  cutoff = gap else order.handed_out_count
  expect report.cutoff == cutoff and report.gap == gap.map(at => order.records[at])
  expect report.rows[0].category.is_empty() and not report.rows[0].stops_here
  expect report.rows[1..].map(row => (row.category, row.stops_here))
    == order.balance_at(cutoff).map(row => (row.category, row.stops_here))

  for row in report.rows {
    var items = List<Item>()
    for at, record in order.records {
      if not is_in_row(record, row) { continue }
      intake: List<Text> = ["{@intakes[record.id]}"]
      items.push(Item {
        intake: @intakes[record.id],
        labels: intake + record.categories[row.category.size..],
        finding: if at < cutoff { @findings[record.id] } else { none },
      })
    }

    expect row.departures == @departed.count(record => is_in_row(record, row))
    expect_row(row, items)
  }
}

// Updates the order and the model, unless the list has to be refused.
fn Model.update(edit self, edit order: Order, latest: [Record], edit rng: Rng) {
  var by_hand = copy order, by_hand_rng = copy rng
  if by_hand.handed_out().first_where(record => not latest.has(record)) is some(record) {
    expect order.update(latest, edit rng) fails :already_handed_out(id) and id == record.id
  } else {
    known = ids(order.records)
    incoming = latest.filter(record => not order.records.has(record))
    added = ids(latest).filter(id => not known.has(id))
    moved = ids(incoming).filter(id => known.has(id))
    withdrawn = known.filter(id => not ids(latest).has(id))
    @depart(order, moved + withdrawn)
    expect order.update(latest, edit rng) == Changes { added, moved, withdrawn }
    expect by_id(order.records) == by_id(latest)
    for id in added + moved { @intakes[id] = order.handed_out_count }
    if by_id(by_hand.records) != by_id(latest) {
      by_hand.revise(edit by_hand_rng, incoming, moved + withdrawn)
    }

    expect order.update(by_id(latest), edit rng) == Changes { added: [], moved: [], withdrawn: [] }
  }

  expect order == by_hand and json.encode(rng) == json.encode(by_hand_rng)
}

type Few = Int where 1 <= it <= 12
type Picks = List<u8> where it.size <= 8

// Each picks one of the last records, which may have been handed out, and moves it or drops it.
type Edits = List<(u8, Place?)> where it.size <= 4

fn edited(take records: List<Record>, edits: Edits) -> List<Record> {
  for (pick, place) in edits {
    at = Size.of(records.size - 1 - pick % 8) else continue
    match place {
      some(new) => records[at].categories = new.categories()
      none => { _ = records.remove(at) }
    }
  }

  records
}

// `review` hands records out, and then gives a finding to every handed-out record that has none.
type Step =
  | review(Few)
  | hand_out
  | find(u8, i8)
  | revise(Batches, Picks)
  | move(u8, Place)
  | update(Batches, Edits)
  | save

type Steps = List<Step> where it.size <= 12

test "any run of calls agrees with the model" (batches: Batches, steps: Steps, seed: Int) {
  set_time_limit(120s)
  var rng = random.new(seed), model = Model {}
  var order = Order.new(records_in(batches), edit rng)
  for id in ids(order.records) { model.intakes[id] = 0 }
  for number, step in steps + [Step.review(4), Step.review(8)] {
    match step {
      :review(count) => {
        _ = order.hand_out(count)
        for id in ids(order.handed_out()) {
          order.record_finding(id, model.findings.get_or_insert(id, rng.below(5) - 1))
        }
      }
      :hand_out => { _ = order.hand_out(3) }
      :find(pick, amount) => {
        id = ids(order.handed_out()).reversed().get(pick % 4) else continue
        order.record_finding(id, amount)
        model.findings[id] = amount
      }
      :revise(new_batches, picks) => {
        add = records_in(new_batches, "step{number}-")
        withdraw = picks.filter_map(pick => ids(order.remainder()).get(pick % 16))
        model.depart(order, withdraw)
        order.revise(edit rng, add, withdraw)
        for id in ids(add) { model.intakes[id] = order.handed_out_count }
      }
      :move(pick, place) => {
        id = ids(order.remainder()).get(pick % 4) else continue
        model.depart(order, [id])
        order.revise(edit rng, [Record { id, categories: place.categories() }], [id])
        model.intakes[id] = order.handed_out_count
      }
      :update(new_batches, edits) => {
        var latest = edited(order.records, edits) + records_in(new_batches, "step{number}-")
        rng.shuffle(edit latest)
        model.update(edit order, latest, edit rng)
      }
      :save => order = Order.restore_whole(json.decode<SavedOrder>(json.encode(order.save())))
    }

    model.expect_same(order)
  }
}
