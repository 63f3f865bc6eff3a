// Adds and withdraws records, and keeps the intakes and departures that this leaves.
part of stopanywhere

// Withdraws the records with the given ids, adds the new ones, and draws the whole remainder again.
// To move a waiting record to another category, withdraw it and add it in the same call.
//
// The records that have been handed out stay as they are, and count toward their categories' new
// shares. So a category that's now behind catches up first, and one that's ahead waits. The balance
// can come back and go again, so check it at the cutoff where you stop.
pub fn Order.revise(edit self, edit rng: Rng, add: [Record] = [], withdraw: [Text] = [])
    fails Problem {
  claim succeeds == (old self).can_revise(add, withdraw)
  claim if succeeds { @is_revision_of(old self, add, withdraw) }

  // An auditor needn't repeat the calls that were refused.
  claim if fails { identical(self, old self) and identical(rng, old rng) }

  // What's drawn depends on just the records and the random numbers, and so on no finding.
  claim if succeeds {
    waiting = (old self).waiting_after(add, withdraw)
    (drawn, rng_after) = draw_for_claims((old self).handed_out(), waiting, old rng, :standard)
    identical(@remainder(), drawn[..]) and identical(rng, rng_after)
  }

  // A parent is only out of balance at a count where no order of the remainder could balance it.
  claim every parent: List<Text> {
    if succeeds {
      is_balanced_where_possible(
        inside(@handed_out(), parent),
        inside(@remainder(), parent),
        parent.size,
      )
    }
  } by {
    // This follows from the remainder's catching up.
    proportion.catching_up_is_best(
      inside(@handed_out(), parent),
      inside(@remainder(), parent),
      parent.size,
    )
  }

  // Drawing the same records again never costs an order its balance.
  claim if succeeds
      and add.is_empty()
      and withdraw.is_empty()
      and is_balanced_throughout(old @records) {
    is_balanced_throughout(@records)
  } by {
    proportion.redraw_keeps_balance(@handed_out(), (old self).remainder(), @remainder())
  }

  @redraw(edit rng, add, withdraw, :standard)
}

// Makes a revision, for `revise` or `update`.
fn Order.redraw(edit self, edit rng: Rng, add: [Record], withdraw: [Text], method: Method)
    fails Problem {
  spec wanted = (old self).waiting_after(add, withdraw)

  claim succeeds == (old self).can_revise(add, withdraw)
  claim if succeeds {
    (drawn, rng_after) = draw_for_claims((old self).handed_out(), wanted, old rng, method)
    @is_revision_of(old self, add, withdraw)
      and identical(@remainder(), drawn[..])
      and identical(rng, rng_after)
  } else {
    identical(self, old self) and identical(rng, old rng)
  }

  // An update needs these two as well.
  claim if succeeds { has_same_records(@records, (old self).handed_out() + wanted) }
  claim if not (old self).can_withdraw(withdraw)
      and every id in withdraw { has_id(old @records, id) } {
    fails :already_handed_out(id) and withdraw.has(id) and has_id(@handed_out(), id)
  }

  @check_withdrawals(withdraw)
  Split { staying, departing } = take @split_remainder(withdraw)
  waiting = staying + add
  check_ids(@handed_out() + waiting)
  remainder = nesting.arrange(@handed_out(), waiting, edit rng, method)
  departures.add(edit @departures, departing)
  @replace_remainder(remainder, add)
}

fn Order.check_withdrawals(self, ids: [Text]) fails Problem {
  claim succeeds == @can_withdraw(ids)

  for id in ids {
    // Ignoring a mistyped id would leave the record that was meant in the order.
    if @position_of(id) < @handed_out_count { fail :already_handed_out(id) }
  }
}

// A record that's withdrawn before anything has been handed out is in neither list.
data Split { staying: List<Record>, departing: List<Record> }

fn Order.split_remainder(self, withdraw: [Text]) -> Split {
  spec leaving = @remainder().filter(record => withdraw.has(record.id))

  claim result.staying == @remainder().filter(record => not withdraw.has(record.id))
  claim result.departing == if @handed_out_count > 0 { leaving } else { [] }

  withdrawn = Set.of(withdraw)
  var staying = List<Record>(), departing = List<Record>()
  for record in @remainder() {
    if not withdrawn.has(record.id) {
      staying.push(record)
    } else if @handed_out_count > 0 {
      departing.push(record)
    }
  }

  Split { staying, departing }
}

// `added` has those records of the new remainder that get a new intake.
fn Order.replace_remainder(edit self, take remainder: List<Record>, added: [Record]) fails Problem {
  proved require has_distinct_ids(@handed_out() + remainder)
  proved require every record in added { remainder.has(record) }
  claim succeeds and @handed_out_count == old @handed_out_count
  claim identical(@records, (old self).handed_out() + remainder)
  claim every record in @records {
    @intake_of(record.id)
      == if has_id(added, record.id) {
        @handed_out_count
      } else {
        (old @late_intakes).get(record.id) else 0
      }
  }

  records = @handed_out() + remainder
  positions = positions_of(records)
  @late_intakes.retain((id, _) => positions.has(id))
  if @handed_out_count > 0 { set_intakes(edit @late_intakes, added, @handed_out_count) }
  @positions = positions
  @records = records
}

fn set_intakes(edit intakes: Map<Text, Size>, records: [Record], intake: Size) {
  claim every id: Text {
    intakes.get(id) == if has_id(records, id) { intake } else { (old intakes).get(id) }
  }

  for record in records { intakes[record.id] = intake }
}

// Returns how many records had been handed out when this one was last added or moved, or none if no
// record has the id.
pub fn Order.intake_of(self, id: Str) -> Size? {
  claim (result is not none) == has_id(@records, id)

  if not @positions.has(id) { return none }
  @late_intakes.get(id) else 0
}

fn Order.intakes(self) -> List<Size> {
  claim result.size == @records.size
  claim every at, intake in result { @intake_of(@records[at].id) == intake }

  @records.map(record => @late_intakes.get(record.id) else 0)
}

// Returns what `nesting.arrange` would draw, and the generator afterward. Only claims use it, since
// they can't make a call that edits its argument.
fn draw_for_claims(
  done: [Record],
  waiting: [Record],
  take rng: Rng,
  method: Method,
) -> (List<Record>, Rng) {
  remainder = nesting.arrange(done, waiting, edit rng, method)
  (remainder, rng)
}

// What every revision makes true, whether it's by hand or by an update.
spec fn Order.is_revision_of(self, before: Order, add: [Record], withdraw: [Text]) -> Bool {
  // The records that were handed out aren't disturbed.
  @handed_out() == before.handed_out()
    // The remainder has just the records that were asked for.
    and is_permutation(@remainder(), before.waiting_after(add, withdraw))
    // The records that are added or moved get a new intake, and the others keep theirs.
    and (every record in @records {
      @intake_of(record.id)
        == if has_id(add, record.id) { @handed_out_count } else { before.intake_of(record.id) }
    })
    // Each record that's withdrawn or moved is one departure from every row that it was in.
    and @has_departed(before, before.remainder().filter(record => withdraw.has(record.id)))
    // Inside every parent, the remainder never puts a category a whole record above its share. At a
    // cutoff where one is a whole record short, it has put no sibling above its share at all.
    and every parent: List<Text> {
      catches_up(inside(@handed_out(), parent), inside(@remainder(), parent), parent.size)
    }
}

spec fn Order.waiting_after(self, add: [Record], withdraw: [Text]) -> [Record] {
  @remainder().filter(record => not withdraw.has(record.id)) + add
}

spec fn Order.can_revise(self, add: [Record], withdraw: [Text]) -> Bool {
  @can_withdraw(withdraw) and has_distinct_ids(@handed_out() + @waiting_after(add, withdraw))
}

pub spec fn Order.can_withdraw(self, ids: [Text]) -> Bool {
  every id in ids { has_id(@records, id) and not has_id(@handed_out(), id) }
}

// The departures from a category, or with `stops_here`, from just the records that stop at it.
pub spec fn Order.departures_from(self, category: [Text], stops_here: Bool) -> Int {
  from_row(@departures, category, stops_here)
}

pub spec fn Order.has_no_departures(self) -> Bool {
  every category: List<Text> {
    every stops_here: Bool { @departures_from(category, stops_here) == 0 }
  }
}

// Whether the departures since `before` are just these records, or none if nothing is handed out.
pub spec fn Order.has_departed(self, before: Order, records: [Record]) -> Bool {
  are_added(@departures, before.departures, if @handed_out_count > 0 { records } else { [] })
}
