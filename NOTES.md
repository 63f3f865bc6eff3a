# Notes

## Open questions about the spec
- **May a record be withdrawn after it's handed out?** Taken as no, since that would disturb it. The whole revision is refused, and the failure names the record.
- **What should a revised remainder be proportionate to?** Taken as all the records there now are, counting those handed out, since the reviewer's sample is all that she finishes. So a category that a revision leaves behind gets a run of turns until it has caught up.
- **Should catching up come before a small category's chance?** Taken as yes, so rule 7 wins over rule 6. With two regions of 500 and a lone record, hand out 50 from each region and withdraw the rest of one. The other is then short almost to the end, and the lone record always comes 11th from last. Giving it a fair chance would leave that region one more record short.
- **In what form does she supply random numbers?** Taken as a `random.Rng` that she seeds, so that an order can be repeated for an audit.
- **Must every record have exactly the same chance of being in a prefix?** The spec only bounds the counts. Taken as no: the chances are kept close to equal, and README.md says how close. The bound doesn't force the lean that's left in a fresh order, but removing it would take another kind of schedule, and change the order that each seed gives.

## Rules that must always hold
1. Every record I supply appears exactly once, until I withdraw it.
2. Wherever I stop in a fresh order, each category is less than one record away from its share of its parent's count. So are the records that stop at a parent, taken together.
3. A revision never changes, moves or repeats a record that I've been handed.
4. A revision adds and withdraws just what I asked, and one that's refused changes nothing.
5. The balance I'm shown is the true count at that cutoff.
6. No record is held back because of where I listed it, or because its category is small, however often I revise.
7. After a revision, a parent's categories are out of balance only where no order of the remainder could balance them, and no record goes to a category that it would put above its share at a cutoff where a sibling is a whole record short.

## Other rules
- Ids and category names are compared byte for byte, so "North" and "north" differ. Either may be empty.
- A category is its whole path, so North/Main and South/Main are different offices.
- Records may have any number of categories, or none. Those that stop at a parent which also has children share one quota beside those children, and have no row of their own in a balance.
- Every revision draws the whole remainder again, even if it adds and withdraws nothing.
- Withdrawals apply before additions, so one revision can move a waiting record to another category. A withdrawn id may be added again later.
- Naming an id twice in one withdrawal is the same as naming it once.
- A cutoff below 0 or past the end of the order is refused.
- A restored order is taken as it was saved. Its ids are checked, and its balance isn't.
