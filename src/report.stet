// Reports on the findings, for the whole order and for each row of its balance.
import ./balance
import ./estimate { Entry }
import ./limit
import ./record { Record }

pub data Report {
  // How many records have a finding, in an unbroken run from the top. The rows count only those.
  cutoff: Int,

  // The first record that has been handed out and has no finding.
  gap: Record?,

  // The row for the whole order, and then one for each row of the balance at the cutoff.
  rows: List<ReportRow>,
}

// `category`, `stops_here`, `size` and `count` are as in a balance. The row for the whole order has
// the category [], and isn't marked. A row whose count is 0 has no estimates or limit.
pub data ReportRow {
  category: List<Text>,
  stops_here: Bool,
  size: Int,
  count: Int,
  errors: Int,

  // Ten million of the largest findings wouldn't fit in an Int.
  total: i128,

  estimated_total: F64?,
  estimated_errors: F64?,

  // How many of the records are in parts with no findings, which the estimates left out.
  unrepresented: Int,

  // The most errors that the row could hold, at 95%. There's none if any intake in the row, or any
  // category in one of those, isn't within one, since it could falsely reassure.
  upper_limit: Int?,
}

// `intakes` has one for each record of the order, and `findings` one for each before the cutoff.
pub fn rows(order: [Record], intakes: [Size], findings: [Int]) -> List<ReportRow> {
  require intakes.size == order.size and findings.size <= order.size

  entries = List.filled_by(order.size, at => {
    Entry { record: order[at], intake: intakes[at], finding: findings.get(at) }
  })

  members = by_category(entries)
  var report: List<ReportRow> = [row_for([], false, entries)]
  for row in balance.at_cutoff(order, findings.size) {
    report.push(row_for(row.category, row.stops_here, members[row.category]))
  }

  report
}

// Lists the entries in each category that has any. Every entry is in the category [].
fn by_category(entries: [Entry]) -> Map<List<Text>, List<Entry>> {
  var members = Map<List<Text>, List<Entry>>()
  for entry in entries {
    for depth in 0..entry.record.categories.size + 1 {
      members.get_or_insert(entry.record.categories[..depth], []).push(entry)
    }
  }

  members
}

// `inside` has all the entries in the category, whether or not they stop there.
fn row_for(category: [Text], stops_here: Bool, inside: [Entry]) -> ReportRow {
  entries = inside.filter(entry => not stops_here or entry.record.categories.size == category.size)
  group = estimate.split_by_intake(entries, category.size)
  estimate.Tally { size, count, errors, total } = group.tally
  ReportRow {
    category,
    stops_here,
    size,
    count,
    errors,
    total,
    estimated_total: group.estimate?.total,
    estimated_errors: group.estimate?.errors,
    unrepresented: group.unrepresented,
    upper_limit: if count > 0 and group.is_balanced {
      limit.upper(size, count, errors)
    } else {
      none
    },
  }
}
