// Records what the reviewer finds, and reports on it.
part of stopanywhere

// The whole number by which a record is wrong. Any but 0 is an error.
pub type Amount = Int where -1_000_000_000_000 <= it <= 1_000_000_000_000

pub data Finding { id: Text, amount: Amount }

// Gives a record that has been handed out a finding, in place of any that it had.
pub fn Order.record_finding(edit self, id: Str, amount: Int) fails Problem {
  claim if not has_id(@records, id) {
    fails :unknown_id(named) and named == id
  } else if not has_id(@handed_out(), id) {
    fails :not_handed_out(named) and named == id
  } else if amount.abs() > 1_000_000_000_000 {
    fails :amount_out_of_range(named) and named == id
  } else {
    succeeds and @finding_for(id) == amount
  }

  claim every other: Text {
    other == id or @finding_for(other) == (old self).finding_for(other)
  }

  claim if fails { identical(self, old self) }

  // Findings never affect the order.
  claim identical(@intakes(), (old self).intakes())
  claim identical(@records, old @records) and @handed_out_count == old @handed_out_count

  if @position_of(id) >= @handed_out_count { fail :not_handed_out(id) }
  @amounts[id] = Amount.of(amount) else fail :amount_out_of_range(id)
}

pub fn Order.finding_for(self, id: Str) -> Amount? { @amounts.get(id) }

// Returns all the findings, in their records' order.
pub fn Order.findings(self) -> List<Finding> {
  claim every finding in result { @finding_for(finding.id) == finding.amount }
  claim result.map(finding => finding.id)
    == @handed_out().filter(record => @finding_for(record.id) is not none).map(record => record.id)

  @handed_out().filter_map(record => Finding { id: record.id, amount: try @finding_for(record.id) })
}

// Estimates the whole order, and each row of its balance, from the unbroken run of findings from
// the top. Later ones are left out, since hard files get finished last, and often hold the errors.
pub fn Order.report(self) -> Report {
  claim result.cutoff == @unbroken_run().size and result.gap == @handed_out().get(result.cutoff)

  // Each row counts every finding of its own before the gap, and none after it.
  claim every row in result.rows { row.is_true_of(@records, @unbroken_run()) }
  claim every row in result.rows { row.is_coherent() }
  claim every row in result.rows {
    row.departures == @departures_from(row.category, row.stops_here)
  }

  // A limit takes no uncounted record outside the row's largest intake to be clean.
  claim every row in result.rows { row.trusts_one_intake(@records, @intakes(), result.cutoff) }

  // The row for the whole order comes first, and the balance's rows follow.
  claim result.rows.first() is some(whole) and whole.category.is_empty() and not whole.stops_here
  claim report.follows(result.rows[1..], balance.at_cutoff(@records, result.cutoff))

  run = @unbroken_run()
  Report {
    cutoff: run.size,
    gap: @handed_out().get(run.size),
    rows: report.rows(@records, @intakes(), run, departures.by_row(@departures)),
  }
}

// Returns the findings from the top of the order, as far as the first record that has none.
fn Order.unbroken_run(self) -> List<Int> {
  claim result.size <= @handed_out_count
  claim every at, amount in result { @finding_for(@records[at].id) == amount }
  claim if @records.get(result.size) is some(record) { @finding_for(record.id) is none }

  var run = List<Int>()
  for record in @handed_out() { run.push(@finding_for(record.id) else break) }
  run
}
