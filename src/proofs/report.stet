// Why a row that counts its category's entries has the true counts of the order, and a limit that
// allows for its smaller intakes.
part of report

spec fn ReportRow.counts(self, entries: [Entry]) -> Bool {
  @size == entries.size
    and @count == entries.count(entry => entry.finding is not none)
    and @errors == entries.count(entry => (entry.finding else 0) != 0)
    and @total == entries.sum(entry => entry.finding else 0)
}

spec fn are_entries_of(entries: [Entry], order: [Record], findings: [Int]) -> Bool {
  findings.size <= order.size and entries.size == order.size and every at, entry in entries {
    entry.record == order[at] and entry.finding == findings.get(at)
  }
}

proof fn row_is_true(
  row: ReportRow,
  order: [Record],
  findings: [Int],
  entries: [Entry],
  inside: [Entry],
) {
  require are_entries_of(entries, order, findings)
  require identical(inside, entries.filter(entry => entry.record.is_in(row.category))[..])
  require row.counts(inside.filter(entry => is_in_row(entry, row.category, row.stops_here)))
  claim row.is_true_of(order, findings)

  prefix_is_counted(row, order, findings, entries, entries.size)
}

proof fn prefix_is_counted(
  row: ReportRow,
  order: [Record],
  findings: [Int],
  entries: [Entry],
  end: Int,
) {
  require are_entries_of(entries, order, findings) and 0 <= end <= entries.size

  spec listed = entries[..end]
    .filter(entry => entry.record.is_in(row.category))
    .filter(entry => is_in_row(entry, row.category, row.stops_here))
  spec cutoff = min(end, findings.size)

  claim listed.size == order[..end].count(record => row.has(record))
  claim listed.count(entry => entry.finding is not none)
    == order[..cutoff].count(record => row.has(record))
  claim listed.count(entry => (entry.finding else 0) != 0)
    == range_list(0, cutoff).count(at => row.has(order[at]) and findings[at] != 0)
  claim listed.sum(entry => entry.finding else 0)
    == range_list(0, cutoff).sum(at => if row.has(order[at]) { findings[at] } else { 0 })

  if end > 0 { prefix_is_counted(row, order, findings, entries, end - 1) }
}

proof fn row_trusts_one_intake(
  row: ReportRow,
  order: [Record],
  intakes: [Size],
  findings: [Int],
  entries: [Entry],
  inside: [Entry],
) {
  spec listed = inside.filter(entry => is_in_row(entry, row.category, row.stops_here))

  require are_entries_of(entries, order, findings) and intakes.size == order.size
  require every at, entry in entries { entry.intake == intakes[at] }
  require identical(inside, entries.filter(entry => entry.record.is_in(row.category))[..])
  require row.counts(listed)
  require if row.upper_limit is some(most) { limit.trusts_one_intake(most, listed) }

  claim row.trusts_one_intake(order, intakes, findings.size)

  prove every intake: Size {
    size_of(intake, listed) == row.intake_size(order, intakes, intake)
      and uncounted_outside(intake, listed) == range_list(0, order.size).count(at => {
        row.has(order[at]) and at >= findings.size and intakes[at] != intake
      })
  } by {
    intake_is_counted(row, order, intakes, findings, entries, intake, entries.size)
  }
}

proof fn intake_is_counted(
  row: ReportRow,
  order: [Record],
  intakes: [Size],
  findings: [Int],
  entries: [Entry],
  intake: Size,
  end: Int,
) {
  require are_entries_of(entries, order, findings) and 0 <= end <= entries.size
  require intakes.size == order.size and every at, entry in entries { entry.intake == intakes[at] }

  spec listed = entries[..end]
    .filter(entry => entry.record.is_in(row.category))
    .filter(entry => is_in_row(entry, row.category, row.stops_here))

  claim size_of(intake, listed)
    == range_list(0, end).count(at => row.has(order[at]) and intakes[at] == intake)
  claim uncounted_outside(intake, listed) == range_list(0, end).count(at => {
    row.has(order[at]) and at >= findings.size and intakes[at] != intake
  })

  if end > 0 {
    intake_is_counted(row, order, intakes, findings, entries, intake, end - 1)
  }
}
