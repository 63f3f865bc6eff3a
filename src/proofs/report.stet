// Why a row that counts its category's entries has the true counts of the order.
part of report

spec fn ReportRow.counts(self, entries: [Entry]) -> Bool {
  @size == entries.size
    and @count == entries.count(entry => entry.finding is not none)
    and @errors == entries.count(entry => (entry.finding else 0) != 0)
    and @total == entries.sum(entry => entry.finding else 0)
}

spec fn are_entries_of(entries: [Entry], order: [Record], findings: [Int]) -> Bool {
  findings.size <= order.size and entries.size == order.size and every at, entry in entries {
    entry.record == order[at] and entry.finding == findings.get(at)
  }
}

proof fn row_is_true(
  row: ReportRow,
  order: [Record],
  findings: [Int],
  entries: [Entry],
  inside: [Entry],
) {
  require are_entries_of(entries, order, findings)
  require identical(inside, entries.filter(entry => entry.record.is_in(row.category))[..])
  require row.counts(inside.filter(entry => is_listed(entry, row.category, row.stops_here)))
  claim row.is_true_of(order, findings)

  prefix_is_counted(row, order, findings, entries, entries.size)
}

proof fn prefix_is_counted(
  row: ReportRow,
  order: [Record],
  findings: [Int],
  entries: [Entry],
  end: Int,
) {
  require are_entries_of(entries, order, findings) and 0 <= end <= entries.size

  spec listed = entries[..end]
    .filter(entry => entry.record.is_in(row.category))
    .filter(entry => is_listed(entry, row.category, row.stops_here))
  spec cutoff = min(end, findings.size)

  claim listed.size == order[..end].count(record => row.has(record))
  claim listed.count(entry => entry.finding is not none)
    == order[..cutoff].count(record => row.has(record))
  claim listed.count(entry => (entry.finding else 0) != 0)
    == range_list(0, cutoff).count(at => row.has(order[at]) and findings[at] != 0)
  claim listed.sum(entry => entry.finding else 0)
    == range_list(0, cutoff).sum(at => if row.has(order[at]) { findings[at] } else { 0 })

  if end > 0 { prefix_is_counted(row, order, findings, entries, end - 1) }
}
