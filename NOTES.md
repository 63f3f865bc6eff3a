# Notes

## Open questions about the spec
None.

## Rules that must always hold
1. Every record I supply appears exactly once, until I withdraw it.
2. Wherever I stop in a fresh order, each category is less than one record away from its share of its parent's count. So are the records that stop at a parent, taken together.
3. A revision never changes, moves or repeats a record that I've been handed.
4. A revision adds and withdraws just what I asked, and an update leaves the order with just my list's records. If either is refused, it changes neither the order nor the generator. An update in which anything differs is one revision, so every rule on revisions holds of it.
5. The balance I'm shown is the true count at that cutoff. If every row of it is within one, then no category, and no parent's own records, are a whole record from their share.
6. No record is held back because its category is small, until I revise with something already handed out. Up to then, each of n records has a chance of 1 in n of being at each place, whatever the sizes and depth of the categories. After such a revision, chances may lean as README.md describes, and catching up (rule 7) comes before a small category's chance.
7. After a revision, a parent's categories are out of balance only at a count of its records where no order of the remainder could balance them, and no record goes to a category that it would put above its share at a cutoff where a sibling is a whole record short.
8. Where I list a record or an office makes no difference to its chances, or to which others it's likely to be sampled with, however often I revise.
9. A report rests on every finding before the gap, and on none after it. The gap is the first handed-out record with no finding.
10. Findings never affect the order, or what a revision draws, and no revision loses or changes one.
11. In a fresh order, the whole order's estimates average the truth over seeds, at every cutoff above 0. Once every record has a finding, every estimate is the truth.
12. An update's three lists name every record that was added, moved or withdrawn, each once, and no other.
13. A record that's the same in my list and the order keeps its intake. If all are the same, however they're listed, the update changes nothing and uses no random numbers. So giving the same records twice running changes nothing the second time.
14. A row's departures are exactly the withdrawals and moves from it since the first record was handed out, whether by hand or by update, and through any whole save.
15. A limit takes no record outside the row's largest intake to be clean unless it was counted as clean.

## Other rules
- A record that has been handed out can't be withdrawn or moved. The whole revision is refused, and the failure names the record.
- A list that leaves out a handed-out record, or gives it other categories, is refused whole. The failure names the first such record in the order.
- A remainder is proportionate to all the records there now are, those handed out included.
- Random numbers come from a `random.Rng` that I seed, and save with the order.
- Added records get no priority within their category.
- Ids and category names are compared byte for byte, so "North" and "north" differ. Either may be empty.
- A category is its whole path, so North/Main and South/Main are different offices.
- Records may have any number of categories, or none. Those that stop at a parent which also has children share one quota beside those children.
- Every revision by hand draws the whole remainder again, even if it adds and withdraws nothing. An update only draws it if something differs.
- An update from a list of up to 50,000 records draws what one revision by hand would, with the added and moved records given together in the list's order. A longer one keeps the same rules by a quicker method, so the same seed may give another order.
- An update checks for a repeated id before it looks at the handed-out records, and names the first id to come a second time.
- Withdrawals apply before additions, so one revision can move a waiting record to another category. A withdrawn id may be added again later.
- Naming an id twice in one withdrawal is the same as naming it once.
- A cutoff below 0 or past the end of the order is refused. Handing out fewer than 0 records is the caller's mistake, and panics.
- A restored order is taken as it was saved. Its ids are checked, and its balance isn't.
- A finding is a whole number from -10^12 to 10^12, for a handed-out record, and a second replaces the first. An unknown id, a waiting record or an amount out of range is refused, checked in that order.
- A record's intake is how many records had been handed out when it was last added or moved. One that's withdrawn and added again gets a new intake, even in the same category.
- A record that's withdrawn and added again is a departure, even in the same category.
- A category keeps its departures while it has no row. So do a parent's own records, including those that left before it had children.
- A report estimates each row by intake and then by category, and gives no upper limit if any group in that split isn't within one.
- In a report, a group whose count is 0 is split no further. So if it's pooled in a part that has findings, none of its records are unrepresented in the rows above it, even if it has offices. In its own row and theirs, they all are.
- A whole save is refused for a repeated id, a finding that would be refused, an intake below 0 or above the number of handed-out records before its record, or a negative count of departures, checked in that order.
- A save may have any count of departures from 0 up, for any category. If a row's add up to more than an Int holds, a report panics.
- A record that has no intake in a save gets 0. An intake for an id that isn't in the order is refused as unknown.
