# Notes

## Open questions about the spec
- **May a record be withdrawn after it's handed out?** Taken as no, since that would disturb it. The whole revision is refused, and the failure names the record.
- **What should a revised remainder be proportionate to?** Taken as all the records there now are, counting those handed out, since the reviewer's sample is all that she finishes. So a category that a revision leaves behind gets a run of turns until it has caught up.
- **Should catching up come before a small category's chance?** Taken as yes, so rule 7 wins over rule 6. Closing one small office is enough. With offices of 5,000, 4,899, 100 and 1, hand out 1,000 and withdraw the rest of the third. If the lone record is still waiting, it then has no chance before about the 8,900th. Giving it a fair chance would leave a large office one more record short, at cutoffs that no order could balance. A record that has waited usually comes soon after the catching up ends, but another revision meanwhile makes it forget that it waited.
- **In what form does she supply random numbers?** Taken as a `random.Rng` that she seeds, so that an order can be repeated for an audit.
- **Should added records catch up within their category?** Taken as no, so they're shuffled in with those that are waiting. Hand out 50 of 100 records, add 100, and stop after 50 more: an old record has twice a new one's chance. The alternative is to favor the new ones, which means saving when each was added.

## Rules that must always hold
1. Every record I supply appears exactly once, until I withdraw it.
2. Wherever I stop in a fresh order, each category is less than one record away from its share of its parent's count. So are the records that stop at a parent, taken together.
3. A revision never changes, moves or repeats a record that I've been handed.
4. A revision adds and withdraws just what I asked, and one that's refused changes nothing.
5. The balance I'm shown is the true count at that cutoff. If every row of it is within one, then no category, and no parent's own records, are a whole record from their share.
6. No record is held back because of where I listed it, or because its category is small, however often I revise. The question above on catching up is the exception.
7. After a revision, a parent's categories are out of balance only at a count of its records where no order of the remainder could balance them, and no record goes to a category that it would put above its share at a cutoff where a sibling is a whole record short.
8. In a fresh order of n records, every record has a chance of 1 in n of being at each place, whatever the sizes, depth and listing of the categories. So it has after a revision that's made before anything has been handed out. After a later one, chances needn't be exactly equal.

## Other rules
- Ids and category names are compared byte for byte, so "North" and "north" differ. Either may be empty.
- A category is its whole path, so North/Main and South/Main are different offices.
- Records may have any number of categories, or none. Those that stop at a parent which also has children share one quota beside those children.
- Every revision draws the whole remainder again, even if it adds and withdraws nothing.
- Withdrawals apply before additions, so one revision can move a waiting record to another category. A withdrawn id may be added again later.
- Naming an id twice in one withdrawal is the same as naming it once.
- A cutoff below 0 or past the end of the order is refused. Handing out fewer than 0 records is the caller's mistake, and panics.
- A restored order is taken as it was saved. Its ids are checked, and its balance isn't.
