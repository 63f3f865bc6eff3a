// No record is held back by where it's listed or by its category's size, despite revisions.
import random { Rng }
import /src/samples { batch, members }
import /stopanywhere { Order, Record }

const runs = 3_000

// What each revision does.
type Change = nothing | replace_one | add_to_large

fn revise(edit order: Order, change: Change, edit rng: Rng) {
  match change {
    :nothing => order.revise(edit rng)
    :replace_one => {
      gone = rng.choice(order.remainder()) else return
      order.revise(edit rng, add: [Record { ..gone, id: "{gone.id}+" }], withdraw: [gone.id])
    }
    :add_to_large => {
      order.revise(edit rng, add: [Record { id: "{order.records.size}", categories: ["Large"] }])
    }
  }
}

// Revises after each record that's handed out. Returns how many came before the category's first
// one, or `limit` if there were more than that.
fn wait_for(category: [Text], records: [Record], change: Change, limit: Size, seed: Int) -> Int {
  var rng = random.new(seed)
  var order = Order.new(records, edit rng)
  for waited in 0..limit {
    if members(order.hand_out(1), category) == 1 { return waited }
    revise(edit order, change, edit rng)
  }

  limit
}

// Returns how many standard deviations a count is from what that chance would give.
fn deviations(count: Int, tries: Int, chance: F64) -> F64 {
  (F64(count) - chance * F64(tries)).abs() / (chance * (1.0 - chance) * F64(tries)).sqrt()
}

fn expect_fair_chance(waits: [Int], cutoff: Int, chance: F64) {
  expect deviations(waits.count(waited => waited < cutoff), waits.size, chance) < 3.0
}

// These chances were once 14.5% and 36%.
test "one record beside 99 keeps its chance through a revision after every record" {
  set_time_limit(120s)
  records = batch("Large", 99) + batch("Lone", 1)
  waits = List.filled_by(600, seed => wait_for(["Lone"], records, :nothing, 50, seed))
  expect_fair_chance(waits, 25, 0.25)
  expect_fair_chance(waits, 50, 0.5)
}

test "a lone office keeps its chance too, and while records come and go" {
  set_time_limit(120s)
  change = each(Change.nothing, :replace_one)
  records = batch("N/Lone", 1) + batch("N/Leeds", 11) + batch("S/Bath", 12)
  waits = List.filled_by(1_500, seed => wait_for(["N", "Lone"], records, change, 18, seed))
  for cutoff in [6, 12, 18] { expect_fair_chance(waits, cutoff, F64(cutoff) / 24.0) }
}

test "a lone record has the same chance as any that's waiting, while its sibling grows" {
  set_time_limit(120s)
  records = batch("Large", 19) + batch("Lone", 1)
  waits = List.filled_by(1_500, seed => wait_for(["Lone"], records, :add_to_large, 10, seed))

  // There are always 20 waiting.
  expect_fair_chance(waits, 10, 1.0 - 0.95.powi(10))
}

// Each count should be 500, with a standard deviation of 19.
test "a revision shuffles the added records in with those that were waiting" {
  records = batch("North", 5)
  var seen = Map<(Text, Int), Int>()
  for seed in 0..2_000 {
    var rng = random.new(seed), order = Order.restore(records[..1], records[1..3])
    order.revise(edit rng, add: records[3..])
    for at, record in order.remainder() { seen.increment((record.id, at)) }
  }

  expect seen.size == 16 and seen.all((_, count) => 430 < count < 570)
}

// These sizes have no bias, even if a revision goes by phases.
const unbiased: List<List<Int>> = [[7, 3], [3, 1, 3, 3]]

// This compares sixty chances, so it allows four standard deviations.
test "each category comes up as often at each position, with a revision after every record" {
  set_time_limit(120s)
  sizes = each(unbiased)
  var records = List<Record>(), seen = Map<(Text, Int), Int>()
  for name, size in sizes { records += batch("{name}", size) }

  for seed in 0..runs {
    var rng = random.new(seed)
    var order = Order.new(records, edit rng)
    while order.next() is some(record) {
      seen.increment((record.categories[0], order.handed_out_count))
      order.revise(edit rng)
    }
  }

  for name, size in sizes {
    chance = F64(size) / F64(records.size)
    for position in 1..=records.size {
      expect deviations(seen.get(("{name}", position)) else 0, runs, chance) < 4.0
    }
  }
}

// For each of many seeds, returns how many of the revised remainder come before the category's
// first.
fn waits_after(category: [Text], done: [Record], waiting: [Record], add: [Record]) -> List<Int> {
  List.filled_by(runs, seed => {
    var rng = random.new(seed), order = Order.restore(done, waiting)
    order.revise(edit rng, add)
    order.remainder().find_where(record => record.categories == category) else panic("it's waiting")
  })
}

test "new categories that have to catch up aren't favored by where they're listed" {
  waits = waits_after(["West"], batch("North", 8), [], add: batch("East", 4) + batch("West", 4))
  expect_fair_chance(waits, 1, 0.5)
}

test "a lone record isn't rushed to the front when a new sibling has caught up" {
  north = batch("North", 40)
  waits = waits_after(["Lone"], north[..20], north[20..] + batch("Lone", 1), add: batch("West", 3))
  expect_fair_chance(waits, 12, 0.5)
}

test "a record isn't rushed because its category had the first turn" {
  (first, north) = (batch("First", 2), batch("North", 38))
  waits = waits_after(["First"], first[..1] + north[..29], north[29..], add: first[1..])
  expect_fair_chance(waits, 2, 0.2)
}

// Their share is 47.5, and the standard error is 0.3. By phases alone they'd get about 35.
test "rare kinds of case keep their share of fifty offices through a revision" {
  set_time_limit(120s)
  var records = List<Record>(), rare = 0
  for office in 0..50 {
    for size in [190, 4, 3, 2, 1] { records += batch("{office}/{size}", size) }
  }

  for seed in 0..30 {
    var rng = random.new(seed)
    var order = Order.new(records, edit rng)
    _ = order.hand_out(100)
    revise(edit order, :replace_one, edit rng)
    rare += order.records[..950].count(record => record.categories[1] != "190")
  }

  expect 46.3 < F64(rare) / 30.0 < 48.7
}
