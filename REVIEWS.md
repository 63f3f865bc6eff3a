# Reviews

## 2027-01-08, at 9fd0670

### Bug: after an update from over 50,000 records, the 95% limit can be wrong nearly half the time
**Input.** There are 50 offices, named "0" to "49", with no regions. Office k has 1,000 + k records, with the ids "k-0", "k-1" and so on, listed office by office. That's 51,225 records. Every record in offices 0 to 13 is an error, which makes 14,091. For each seed from 0 to 999, start with an empty order, `update` it from the list, hand out 10, record their findings and report.

**The right answer.** The whole order's `upper_limit` is under 14,091 for about 1 seed in 20 at most. README.md gives the limit "at 95%", and says that it's withheld where it could falsely reassure. NOTES.md says that a longer list keeps the same rules.

**What it did.** For 460 of the 1,000 seeds, including 0 and 1, none of the ten came from those 14 offices. The report gave 0 errors, none unrepresented and a limit of 13,259, with no warning. The estimates still average about the truth, but the offices that are next to each other in the list are taken or missed together.

| List, and where the errors are | Reviewed | Limit under the truth, after `update` | For comparison |
|-|-|-|-|
| As above | 10 | 460 of 1,000 | 39 of 1,000 after `Order.new`, and after `revise` |
| A late region. North has 50,000 records, and 1,000 are handed out. The list adds West, whose office k of 100 has 100 + k records. Its first 20 offices are all errors (2,190), and the row is West's. | 20 more | 258 of 1,000. Seed 3 gives a limit of 2,078. | 36 of 1,000 after `revise` |
| 50 offices of 500 to 1,500 records, in no order of size, and 50,001 in all. The first 14 are all errors. | 10 | 415 of 1,000 | 20 of 1,000 with one record fewer in the list |
| 400 offices, where office k has 550 + k records (299,800). The first 12 are all errors (6,666). | 150 | 18 of 100. Seed 7 gives a limit of 5,926. | 3.4% for a simple random sample |

It showed when the offices came in with the list, and before most of them had had a record. It didn't when the update added one record to an order from `Order.new` (12 of 500), or in one other shape (200 offices of 200 + k, the first 20 all errors, 50 reviewed).

### For the owner to decide
1. **Withdrawals can spoil a report without warning.** Leeds has 1,000 records, of which 100 are errors, and 200 are handed out and have findings. The next export drops 500 clean ones, such as closed files. Follow README.md's three lines, which keep those that were handed out. The order still holds all 100 errors, but over 300 seeds the estimate averaged 59, and the limit was under 100 for 281. That follows the report's formula, which allows for added records and not for withdrawn ones. README.md doesn't warn of it. Should such a row have no limit?
2. **One handed-out record that has changed office blocks the whole update.** This is the open question in NOTES.md. Renaming Leeds to "Leeds City" is enough, and the refusal says that the record "can't be withdrawn". The way round it leads to item 1.
3. **Frequent revisions hold back a rare record.** Take offices of 1,500, 300, 100, 50, 25, 15, 9 and 1, and revise after every five records, changing nothing. The lone record was in the first 250 for 7% of 8,000 seeds, where 12.5% is fair. After just one revision it was 13%. README.md admits "about half", but rule 6 in NOTES.md says that none is held back "however often I revise".
4. **Closing an office shuts out the small ones.** Take offices of 895 and 100, and five of one record. Hand out 100, and withdraw the rest of the second. In 1,000 seeds, none of the lone records came in the next 350. README.md and rule 6 allow this.

### What else I tried, and found no bug in
- 20,000 updates of 2,500 random orders, with uneven depths, odd text, refused lists, second updates and saves through a file. The three lists and 438,755 report rows agreed with a separate model in exact arithmetic.
- 128 updates of about 300,000 records in 2,000 offices, with eight spreads of size and up to 11 levels, some moving every waiting record. None took over 3 s.
- A search for sets of offices that a fresh order, or one revised by hand, misses too often. The worst left the limit under the truth 5.9% of the time, with three records reviewed.
- Small offices' chances through 19 weekly updates that add and withdraw records, a save of 1,000,000 records, a save that's cut short or has numbers out of range, and README.md's three programs.
