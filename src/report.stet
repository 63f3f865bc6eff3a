// Reports on the findings, for the whole order and for each row of its balance.
part proofs/report

import ./balance
import ./counts { RowCounts }
import ./estimate { Entry, Tally }
import ./limit { size_of, uncounted_outside }
import ./record { Record, categories_along }

pub data Report {
  // How many records have a finding, in an unbroken run from the top. The rows count only those.
  cutoff: Int,

  // The first record that has been handed out and has no finding.
  gap: Record?,

  // The row for the whole order, and then one for each row of the balance at the cutoff.
  rows: List<ReportRow>,
}

// `category`, `stops_here`, `size` and `count` are as in a balance. The row for the whole order has
// the category [], and isn't marked. A row whose count is 0 has no estimates or limit.
pub data ReportRow {
  category: List<Text>,
  stops_here: Bool,
  size: Int,
  count: Int,
  errors: Int,

  // Ten million of the largest findings wouldn't fit in an Int.
  total: i128,

  estimated_total: F64?,
  estimated_errors: F64?,

  // How many of the records are in parts with no findings, which the estimates left out.
  unrepresented: Int,

  // How many times a record in the row has been withdrawn or moved, even to elsewhere in the row,
  // since the first was handed out.
  departures: Int,

  // The most errors that the row could hold, at 95%. There's none if any intake in the row, or any
  // category in one of those, isn't within one, since it could falsely reassure.
  upper_limit: Int?,
}

// `intakes` has one for each record of the order, and `findings` one for each before the cutoff.
pub fn rows(
  order: [Record],
  intakes: [Size],
  findings: [Int],
  departures: RowCounts,
) -> List<ReportRow> {
  require intakes.size == order.size and findings.size <= order.size
  claim every row in result { row.is_true_of(order, findings) and row.is_coherent() }
  claim every row in result {
    row.departures == departures.get(row.category, row.stops_here)
  }

  claim every row in result { row.trusts_one_intake(order, intakes, findings.size) }
  claim result.size > 0 and result[0].category.is_empty() and not result[0].stops_here
  claim follows(result[1..], balance.at_cutoff(order, findings.size))

  entries = List.filled_by(order.size, at => {
    Entry { record: order[at], intake: intakes[at], finding: findings.get(at) }
  })

  members = by_category(entries)
  var report: List<ReportRow> = [row_for([], false, entries, departures.get([]))]
  proof row_is_true(report[0], order, findings, entries, entries)
  proof row_trusts_one_intake(report[0], order, intakes, findings, entries, entries)
  for balance.Balance { category, stops_here, .. } in balance.at_cutoff(order, findings.size) {
    row = row_for(category, stops_here, members[category], departures.get(category, stops_here))
    proof row_is_true(row, order, findings, entries, members[category])
    proof row_trusts_one_intake(row, order, intakes, findings, entries, members[category])
    report.push(row)
  }

  report
}

// Lists the entries in each category that has any. Every entry is in the category [].
fn by_category(entries: [Entry]) -> Map<List<Text>, List<Entry>> {
  claim every category: List<Text> {
    identical(result.get(category) else [], entries.filter(entry => entry.record.is_in(category)))
  }

  var members = Map<List<Text>, List<Entry>>()
  for at, entry in entries {
    for category in categories_along(entry.record.categories) {
      invariant every other: List<Text> {
        identical(
          members.get(other) else [],
          entries[..at + Int(other.size < _rest.depth)].filter(each => each.record.is_in(other)),
        )
      }

      members.get_or_insert(category, []).push(entry)
    }
  }

  members
}

// `inside` has all the entries in the category, whether or not they stop there.
fn row_for(category: [Text], stops_here: Bool, inside: [Entry], departures: Int) -> ReportRow {
  claim result.category == category and result.stops_here == stops_here and result.is_coherent()
  claim result.departures == departures
  claim if result.upper_limit is some(most) {
    limit.trusts_one_intake(most, inside.filter(entry => is_in_row(entry, category, stops_here)))
  }

  claim result.counts(inside.filter(entry => is_in_row(entry, category, stops_here)))

  entries = inside.filter(entry => is_in_row(entry, category, stops_here))
  group = estimate.split_by_intake(entries, category.size)
  Tally { size, count, errors, total } = group.tally
  ReportRow {
    category,
    stops_here,
    size,
    count,
    errors,
    total,
    estimated_total: group.estimate?.total,
    estimated_errors: group.estimate?.errors,
    unrepresented: group.unrepresented,
    departures,
    upper_limit: limit.for_row(entries, group, departures),
  }
}

fn is_in_row(entry: Entry, category: [Text], stops_here: Bool) -> Bool {
  not stops_here or entry.record.categories.size == category.size
}

pub spec fn ReportRow.has(self, record: Record) -> Bool {
  if @stops_here { record.categories == @category } else { record.is_in(@category) }
}

// Whether the row counts just its own records, and each finding that they have.
pub spec fn ReportRow.is_true_of(self, order: [Record], findings: [Int]) -> Bool {
  findings.size <= order.size
    and @size == order.count(record => @has(record))
    and @count == order[..findings.size].count(record => @has(record))
    and @errors == range_list(0, findings.size).count(at => @has(order[at]) and findings[at] != 0)
    and @total
      == range_list(0, findings.size).sum(at => if @has(order[at]) { findings[at] } else { 0 })
}

// Whether the row has estimates just if it has findings, and any limit allows for what was found.
pub spec fn ReportRow.is_coherent(self) -> Bool {
  (@estimated_total is none) == (@count == 0)
    and (@estimated_errors is none) == (@count == 0)
    and (@count > 0 or (@upper_limit is none and @unrepresented == @size))
    and @errors <= (@upper_limit else @errors) <= @errors + @size - @count
}

// Whether any limit allows for the errors found, and for every uncounted record that's outside the
// row's largest intake. The earliest wins a tie.
pub spec fn ReportRow.trusts_one_intake(
  self,
  order: [Record],
  intakes: [Size],
  cutoff: Int,
) -> Bool {
  intakes.size == order.size
    and 0 <= cutoff <= order.size
    and if @upper_limit is some(most) {
      any largest: Size {
        (every other: Size {
          @intake_size(order, intakes, other) + Int(other < largest)
            <= @intake_size(order, intakes, largest)
        })
          and most
            >= @errors + range_list(0, order.size)
              .count(at => { @has(order[at]) and at >= cutoff and intakes[at] != largest })
      }
    }
}

spec fn ReportRow.intake_size(self, order: [Record], intakes: [Size], intake: Size) -> Int {
  range_list(0, min(order.size, intakes.size))
    .count(at => @has(order[at]) and intakes[at] == intake)
}

pub spec fn follows(report: [ReportRow], balances: [balance.Balance]) -> Bool {
  report.size == balances.size and every at, row in report {
    row.category == balances[at].category and row.stops_here == balances[at].stops_here
  }
}
