// Saves an order, and picks it up again, whole or from just its two parts.
part of stopanywhere

// A whole order, as it's written in JSON. `findings` and `intakes` go by their records' ids, and a
// record that isn't in `intakes` has an intake of 0. `departures` go by all the categories that the
// records had. They're checked when the order is restored.
pub data SavedOrder {
  handed_out: List<Record>,
  remainder: List<Record>,
  findings: Map<Text, Int> = Map(),
  intakes: Map<Text, Int> = Map(),
  departures: Map<List<Text>, Int> = Map(),
}

pub SavedOrder is Json { is_saved = true }

// Picks up an order from its saved `handed_out()` and `remainder()`, without reordering them. It
// has no findings or departures, and every intake is 0.
//
// Save the Rng with them. Revisions that each start from the same seed can pass over the same
// records every time.
pub fn Order.restore(handed_out: [Record], remainder: [Record]) -> Order fails Problem {
  claim succeeds == has_distinct_ids(handed_out + remainder)
  claim if succeeds {
    result.handed_out() == handed_out and result.remainder() == remainder
  }

  claim if succeeds {
    result.has_no_findings_or_late_records() and result.has_no_departures()
  }

  records = handed_out + remainder
  Order { positions: positions_of(records), records, handed_out_count: handed_out.size }
}

// Returns all that there is to the order. Save the Rng with it, as for `restore`.
pub fn Order.save(self) -> SavedOrder {
  claim result.is_sound() and result.describes(self)

  SavedOrder {
    handed_out: @handed_out(),
    remainder: @remainder(),
    findings: Map.of_pairs(@amounts.map((id, amount) => (id, Int(amount)))),
    intakes: Map.of_pairs(@late_intakes.map((id, intake) => (id, Int(intake)))),
    departures: @departures,
  }
}

// Picks up an order from what `save` returned, with its findings, intakes and departures.
pub fn Order.restore_whole(saved: SavedOrder) -> Order fails Problem {
  claim succeeds == saved.is_sound()
  claim if succeeds { saved.describes(result) }

  var order = Order.restore(saved.handed_out, saved.remainder)
  for id, amount in saved.findings {
    invariant every each: Text {
      order.finding_for(each) == if _rest.has(each) { none } else { saved.findings.get(each) }
    }

    order.record_finding(id, amount)
  }

  for id, intake in saved.intakes {
    invariant every each: Text {
      (order.late_intakes.get(each) else 0)
        == if _rest.has(each) { 0 } else { saved.intakes.get(each) else 0 }
    }

    handed_out_before = min(order.position_of(id), order.handed_out_count)
    if intake < 0 or intake > handed_out_before { fail :intake_out_of_range(id) }
    if intake > 0 { order.late_intakes[id] = intake }
  }

  for category, count in saved.departures {
    if count < 0 { fail :negative_departures(category) }
  }

  order.departures = saved.departures
  order
}

// Whether no id is repeated, no finding would be refused, no count of departures is negative, and
// every intake could have happened.
pub spec fn SavedOrder.is_sound(self) -> Bool {
  records = @handed_out + @remainder
  has_distinct_ids(records)
    and (every id, amount in @findings {
      has_id(@handed_out, id) and amount.abs() <= 1_000_000_000_000
    })
    and (every _, count in @departures { count >= 0 })
    and every id, intake in @intakes {
      any at, record in records { record.id == id and 0 <= intake <= min(at, @handed_out.size) }
    }
}

pub spec fn SavedOrder.describes(self, order: Order) -> Bool {
  order.handed_out() == @handed_out
    and order.remainder() == @remainder
    and identical(order.departures, @departures)
    and every record in order.records {
      order.finding_for(record.id) == @findings.get(record.id)
        and order.intake_of(record.id) == (@intakes.get(record.id) else 0)
    }
}
