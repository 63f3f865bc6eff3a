// The upper limit mustn't falsely reassure, however the records have come and gone.
import json
import random
import /src/samples { Batches, Place, batch, ids, is_in_row, records_at, records_in }
import /stopanywhere { Order, Record, SavedOrder }
import /test/audits { Audit }

fn expect_both_rows(order: Order, size: Int, departures: Int, limit: Int) {
  rows = order.report().rows
  expect rows.size == 2
  for row in rows {
    expect row.size == size and row.departures == departures and row.upper_limit == limit
  }
}

test "a limit allows for departures, by update, by hand and through a whole save" {
  leeds = batch("Leeds", 1_000)
  var rng = random.new(1), order = Order.restore(leeds[..200], leeds[200..])
  for at, id in ids(leeds[..200]) { order.record_finding(id, Int(at < 20)) }
  expect_both_rows(order, size: 1_000, departures: 0, limit: 137)

  _ = order.update(leeds[..600], edit rng)
  expect_both_rows(order, size: 600, departures: 400, limit: 137)
  expect order.report().rows.all(row => row.estimated_errors == 60.0)
  before = copy order
  expect order.update(leeds[..600], edit rng).is_empty() and order == before

  order.revise(edit rng, withdraw: ids(leeds[210..600]))
  expect_both_rows(order, size: 210, departures: 790, limit: 30)
  text = json.encode(order.save())
  expect Order.restore_whole(json.decode<SavedOrder>(text)).report() == order.report()

  older = text.replace(`,"departures":[[["Leeds"],790]]`, "")
  restored = Order.restore_whole(json.decode<SavedOrder>(older))
  expect_both_rows(restored, size: 210, departures: 0, limit: 23)
}

test "late records take a limit away, and it comes back higher once they're withdrawn" {
  leeds = batch("Leeds", 150)
  var rng = random.new(1), order = Order.restore(leeds[..20], leeds[20..100])
  for id in ids(leeds[..20]) { order.record_finding(id, 0) }
  expect_both_rows(order, size: 100, departures: 0, limit: 12)

  order.revise(edit rng, add: leeds[100..])
  expect order.report().rows.map(row => row.unrepresented) == [50, 50]
  expect order.report().rows.all(row => row.upper_limit is none)

  order.revise(edit rng, withdraw: ids(leeds[100..]))
  expect_both_rows(order, size: 100, departures: 50, limit: 19)
}

test "the limit still holds at 95% after an export drops only clean records" {
  set_time_limit(120s)
  leeds = batch("Leeds", 1_000)
  audit = Audit { errors: Set.of(ids(leeds[..100])) }
  var too_low = 0
  for seed in 0..300 {
    var rng = random.new(seed)
    var order = Order.new(leeds, edit rng)
    audit.review(edit order, 200)
    kept = Set.of(ids(leeds[..500] + order.handed_out()))
    _ = order.update(leeds.filter(record => kept.has(record.id)), edit rng)
    limit = order.report().rows[0].upper_limit else panic("every seed gives a limit")
    too_low += Int(limit < 100)
  }

  expect too_low <= 30
}

// The records of one intake. The first `errors` of the `reviewed` are errors.
data Intake { at: Int, size: Size, reviewed: Size, errors: Size = 0 }

// Restores an order with no categories, whose intakes were reviewed one after another.
fn restored(intakes: [Intake]) -> Order {
  var saved = SavedOrder { handed_out: [], remainder: [] }
  for intake in intakes {
    for at, record in records_at(List.filled(intake.size, Place.top), "{intake.at}-") {
      saved.intakes[record.id] = intake.at
      if at < intake.reviewed {
        saved.findings[record.id] = Int(at < intake.errors)
        saved.handed_out.push(record)
      } else {
        saved.remainder.push(record)
      }
    }
  }

  Order.restore_whole(saved)
}

fn limit_of(order: Order) -> Int? { order.report().rows[0].upper_limit }

test "a limit is the largest intake's, plus one for each other record that wasn't found clean" {
  var rng = random.new(1)
  var order = restored([
    Intake { at: 0, size: 100, reviewed: 20 },
    Intake { at: 20, size: 10, reviewed: 2, errors: 1 },
  ])

  expect limit_of(order) == 21
  order.revise(edit rng, withdraw: ids(order.remainder()[..10]))
  expect limit_of(order) == 21
}

test "the largest intake may be a late one" {
  order = restored([
    Intake { at: 0, size: 10, reviewed: 2, errors: 1 },
    Intake { at: 2, size: 100, reviewed: 20 },
  ])

  expect limit_of(order) == 21
}

test "of two intakes of the same size, the earlier is the sample" {
  order = restored([
    Intake { at: 0, size: 20, reviewed: 5 },
    Intake { at: 5, size: 20, reviewed: 5, errors: 1 },
  ])

  expect limit_of(order) == 24
}

test "if the largest intake's count is 0, all of it may be errors" {
  order =
    restored([Intake { at: 0, size: 30, reviewed: 1 }, Intake { at: 1, size: 40, reviewed: 0 }])

  expect limit_of(order) == 69
}

test "a clean finding after the gap doesn't lower a limit" {
  var saved = restored([
    Intake { at: 0, size: 100, reviewed: 5 },
    Intake { at: 5, size: 10, reviewed: 2 },
  ]).save()

  _ = saved.findings.swap_remove("5-0")
  expect limit_of(Order.restore_whole(saved)) == 54
}

test "a region whose records arrive one at a time never gets too low a limit" {
  set_time_limit(120s)
  west = batch("West", 52)
  audit = Audit { errors: Set.of(ids(west[39..])) }
  var rng = random.new(each(0..300))
  var order = Order.new(batch("North", 1_000), edit rng)
  for record in west {
    order.revise(edit rng, add: [record])
    audit.review(edit order, 10)
  }

  row = order.report().rows[2]
  expect row.category == ["West"] and row.upper_limit is some(13..=52)
}

type Few = Int where 1 <= it <= 30

// Each takes some of the waiting records away, and either moves them to a place or withdraws them.
type Removals = List<(Few, Place?)> where it.size <= 3

// Nothing is known of a waiting record, so its leaving is no reason to think better of the others.
test "withdrawing or moving records only lowers a limit if too few are left to hold it" (
  batches: Batches,
  reviewed: Few,
  removals: Removals,
  seed: Int,
) {
  records = records_in(batches)
  var rng = random.new(seed)
  var order = Order.new(records, edit rng)
  audit = Audit { errors: Set.of(ids(records.filter(_ => rng.below(8) == 0))) }
  audit.review(edit order, reviewed)
  before = order.report()
  for (count, place) in removals {
    leaving = ids(order.remainder().first_items(count))
    moved = leaving.filter_map(id => Record { id, categories: try place?.categories() })
    order.revise(edit rng, add: moved, withdraw: leaving)
  }

  for row in order.report().rows {
    was = before.rows.first_where(each => {
      each.category == row.category and each.stops_here == row.stops_here
    })

    if row.upper_limit is some(limit) and was?.upper_limit is some(old_limit) {
      expect limit >= min(old_limit, row.errors + row.size - row.count)
    }
  }
}

// Each adds a few records, and then reviews a few.
type Trickle = Int where 1 <= it <= 3
type Weeks = List<(Place, Trickle, Trickle)> where it.size <= 12

// Those records had other chances of being reviewed, so the sample says nothing of them.
test "a limit holds even if every uncounted record outside the row's largest intake is an error" (
  batches: Batches,
  weeks: Weeks,
  seed: Int,
) {
  var rng = random.new(seed)
  var order = Order.new(records_in(batches), edit rng)
  for week, (place, added, reviewed) in weeks {
    order.revise(edit rng, add: records_at(List.filled(added, place), "week{week}-"))
    for id in ids(order.hand_out(reviewed)) { order.record_finding(id, Int(rng.below(8) == 0)) }
  }

  for row in order.report().rows {
    limit = row.upper_limit else continue
    records = order.records.filter(record => is_in_row(record, row))
    intakes = records.group_by(record => order.intake_of(record.id) else panic("it's in the order"))
    largest = intakes.keys().min_by(intake => (-intakes[intake].size, intake))
    unknown = records.count(record => {
      order.intake_of(record.id) != largest and order.finding_for(record.id) is none
    })

    expect limit >= row.errors + unknown
  }
}
