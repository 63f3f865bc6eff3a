# Notes

## Open questions about the spec
None.

## Rules that must always hold
1. Every record I supply appears exactly once, until I withdraw it.
2. Wherever I stop in a fresh order, each category is less than one record away from its share of its parent's count. So are the records that stop at a parent, taken together.
3. A revision never changes, moves or repeats a record that I've been handed.
4. A revision adds and withdraws just what I asked, and an update leaves the order with just my list's records. If either is refused, it changes neither the order nor the generator. An update in which anything differs is one revision, so every rule on revisions holds of it.
5. The balance I'm shown is the true count at that cutoff. If every row of it is within one, then no category, and no parent's own records, are a whole record from their share.
6. No record is held back because its category is small, until I revise with something already handed out. Up to then, each of n records has a chance of 1 in n of being at each place, whatever the sizes and depth of the categories. After such a revision, chances may lean as README.md describes, and catching up (rule 7) comes before a small category's chance.
7. After a revision, a parent's categories are out of balance only at a count of its records where no order of the remainder could balance them, and no record goes to a category that it would put above its share at a cutoff where a sibling is a whole record short.
8. Where I list a record or an office makes no difference to its chances, or to which others it's likely to be sampled with, however often I revise.
9. A report rests on every finding before the gap, and on none after it. The gap is the first handed-out record with no finding.
10. Findings never affect the order, or what a revision draws, and no revision loses or changes one.
11. In a fresh order, the whole order's estimates average the truth over seeds, at every cutoff above 0. Once every record has a finding, every estimate is the truth.
12. An update's three lists name every record that was added, moved or withdrawn, each once, and no other.
13. A record that's the same in my list and the order keeps its intake. If all are the same, however they're listed, the update changes nothing and uses no random numbers. So giving the same records twice running changes nothing the second time.
14. A row's departures are exactly the withdrawals and moves from it since the first record was handed out, whether by hand or by update, and through any whole save.
15. A limit takes no record outside the row's largest intake to be clean unless it was counted as clean.

## Other rules
- A remainder is proportionate to all the records there now are, those handed out included.
- Ids and category names are compared byte for byte, so "North" and "north" differ. Either may be empty.
- A category is its whole path, so North/Main and South/Main are different offices. A record is moved if its path differs in any way.
- A revision by hand draws the whole remainder again, even if it adds and withdraws nothing.
- Withdrawals apply before additions, so one revision can move a waiting record to another category. A withdrawn id may be added again, then or later. It's still a departure, and gets a new intake, even in the same category.
- Naming an id twice in one withdrawal is the same as naming it once.
- An update is refused first for a repeated id, even if the copies are alike, and names the first id to come a second time. Otherwise a refusal names the first handed-out record in the order that's left out or moved.
- An update lists the added and moved ids in the list's order, and the withdrawn ones by where they stood in the order. It draws as if the added and moved records were given together, in the list's order.
- A cutoff below 0 or past the end of the order is refused. Handing out fewer than 0 records is the caller's mistake, and panics.
- A second finding for a record replaces the first. Findings are listed in their records' order.
- A move is a departure even from a row that the record stays in. A category keeps its departures while it has no row. So do a parent's own records, including those that left before it had children.
- For its estimates, a row is split by intake, and then by category, level by level. In each group, the subgroups that are within one are pooled as one part, and every other is a part of its own. The parts that have findings are then weighted by size.
- In that split, a group whose count is 0 is split no further. So if it's pooled in a part that has findings, none of its records are unrepresented in the rows above it, even if it has offices.
- A limit's sample is the earliest of the largest intakes. It allows for the most errors with which a simple random sample of its count has a chance of 1 in 20 of finding no more than I did. The intake is taken to be larger by all the row's departures, since those may all have been clean. That figure is at most the intake's errors plus its uncounted records, and is just that if its count is 0.
- A restored order is taken as it was saved, whether or not it's in balance.
- A whole save's ids are checked first, and then its findings, intakes and departures.
- A saved intake can be from 0 to the number of handed-out records before its record, and a record that has none gets 0. One for an id that isn't in the order is refused as unknown.
- A save may have any count of departures from 0 up, for any category. If a row's add up to more than an Int holds, a report panics.
