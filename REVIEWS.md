# Reviews

## 2027-01-08, at 9fd0670

### Bug: after an update from over 50,000 records, the 95% limit can be wrong nearly half the time
**Input.** There are 50 offices, named "0" to "49", with no regions. Office k has 1,000 + k records, with the ids "k-0", "k-1" and so on, listed office by office. That's 51,225 records. Every record in offices 0 to 13 is an error, which makes 14,091. For each seed from 0 to 999, start with an empty order, `update` it from the list, hand out 10, record their findings and report.

**The right answer.** The whole order's `upper_limit` is under 14,091 for about 1 seed in 20 at most. README.md gives the limit "at 95%", and says that it's withheld where it could falsely reassure. NOTES.md says that a longer list keeps the same rules.

**What it did.** For 460 of the 1,000 seeds, including 0 and 1, none of the ten came from those 14 offices. The report gave 0 errors, none unrepresented and a limit of 13,259, with no warning. The estimates still average about the truth, but the offices that are next to each other in the list are taken or missed together.

| List, and where the errors are | Reviewed | Limit under the truth, after `update` | For comparison |
|-|-|-|-|
| As above | 10 | 460 of 1,000 | 39 of 1,000 after `Order.new`, and after `revise` |
| A late region. North has 50,000 records, and 1,000 are handed out. The list adds West, whose office k of 100 has 100 + k records. Its first 20 offices are all errors (2,190), and the row is West's. | 20 more | 258 of 1,000. Seed 3 gives a limit of 2,078. | 36 of 1,000 after `revise` |
| 50 offices of 500 to 1,500 records, in no order of size, and 50,001 in all. The first 14 are all errors. | 10 | 415 of 1,000 | 20 of 1,000 with one record fewer in the list |
| 400 offices, where office k has 550 + k records (299,800). The first 12 are all errors (6,666). | 150 | 18 of 100. Seed 7 gives a limit of 5,926. | 3.4% for a simple random sample |

It showed when the offices came in with the list, and before most of them had had a record. It didn't when the update added one record to an order from `Order.new` (12 of 500), or in one other shape (200 offices of 200 + k, the first 20 all errors, 50 reviewed).

### For the owner to decide
1. **Withdrawals can spoil a report without warning.** Leeds has 1,000 records, of which 100 are errors, and 200 are handed out and have findings. The next export drops 500 clean ones, such as closed files. Follow README.md's three lines, which keep those that were handed out. The order still holds all 100 errors, but over 300 seeds the estimate averaged 59, and the limit was under 100 for 281. That follows the report's formula, which allows for added records and not for withdrawn ones. README.md doesn't warn of it. Should such a row have no limit?
2. **One handed-out record that has changed office blocks the whole update.** This is the open question in NOTES.md. Renaming Leeds to "Leeds City" is enough, and the refusal says that the record "can't be withdrawn". The way round it leads to item 1.
3. **Frequent revisions hold back a rare record.** Take offices of 1,500, 300, 100, 50, 25, 15, 9 and 1, and revise after every five records, changing nothing. The lone record was in the first 250 for 7% of 8,000 seeds, where 12.5% is fair. After just one revision it was 13%. README.md admits "about half", but rule 6 in NOTES.md says that none is held back "however often I revise".
4. **Closing an office shuts out the small ones.** Take offices of 895 and 100, and five of one record. Hand out 100, and withdraw the rest of the second. In 1,000 seeds, none of the lone records came in the next 350. README.md and rule 6 allow this.

### What else I tried, and found no bug in
- 20,000 updates of 2,500 random orders, with uneven depths, odd text, refused lists, second updates and saves through a file. The three lists and 438,755 report rows agreed with a separate model in exact arithmetic.
- 128 updates of about 300,000 records in 2,000 offices, with eight spreads of size and up to 11 levels, some moving every waiting record. None took over 3 s.
- A search for sets of offices that a fresh order, or one revised by hand, misses too often. The worst left the limit under the truth 5.9% of the time, with three records reviewed.
- Small offices' chances through 19 weekly updates that add and withdraw records, a save of 1,000,000 records, a save that's cut short or has numbers out of range, and README.md's three programs.

## 2027-01-08, again, at 53a8738

### Bug: a fresh order's 95% limit can be wrong nearly a quarter of the time
It looks like the bug above, but needs no update and no long list. So `Order.new` and `revise`, which that review used for comparison, have it too, for other sizes of office.

**Input.** There are 16 offices, named "0" to "15", with no regions. Office k has 1,022 + k records, with the ids "k-0", "k-1" and so on, listed office by office. That's 16,472 records. Every record in offices 0 to 7 is an error, which makes 8,204. For each seed from 0 to 999, call `Order.new`, hand out 8, record their findings and report.

**The right answer.** The whole order's `upper_limit` is under 8,204 for about 1 seed in 20 at most. README.md gives the limit "at 95%", and says that it's withheld where it could falsely reassure. Nothing was revised, and the cutoff was fixed beforehand.

**What it did.** The limit was under the truth for 232 of the 1,000 seeds. For 122, none of the eight came from those offices, as happens to 4 in 1,000 simple random samples. Seed 6 starts with offices 10, 11, 15, 8, 13, 14, 12 and 9, and its report gives 0 errors, none unrepresented and a limit of 5,143. Offices that are listed together are taken or missed together. From an empty order, `update` and `revise` gave the same orders, for the 12 seeds that I compared.

In each row, the first half of every parent's offices are all errors, and the seeds start at 0.

| Records | Reviewed | Limit under the truth | For comparison |
|-|-|-|-|
| As above | 8 | 232 of 1,000 | 4 if every office has 1,030 records, and 1 if the list is shuffled for each seed |
| 16 offices of 276 + k (4,536) | 8 | 121 of 1,000. Seed 4 gives 2,133, for 2,236. | |
| 10 regions, each with those 16 offices (45,360) | 80 | 90 of 1,000. Seed 22 gives 20,278, for 22,360. | 14 if every office has 284 records, and 9 if the list is shuffled for each seed |
| 10 regions, each with 8 offices of 268 + k (21,720) | 40 | 125 of 1,000. Seed 16 gives 9,560, for 10,780. | 4.4% for a simple random sample |
| 12 regions, each with 16 offices of 1,022 + k (197,664) | 96 | 40 of 300. Seed 25 gives 89,528, for 98,448. | 4.5% for a simple random sample |

It depends on the exact sizes, and I searched for these. Of 529 parents with 8 to 35 offices of similar sizes, 19 had a run of offices whose count had over 1.5 times a simple random sample's variance. The input above was the worst, at about 4 times. Its limit was never too low once 16, 20 or 24 had been reviewed.

### For the owner to decide
Items 1 to 3 follow from the report's formula, so I don't call them bugs.
1. **Records that arrive one at a time get a limit that's usually too low.** North has 1,000 clean records. For 52 weeks, an update adds one record to West, and ten more records are reviewed. West's last 13 are errors. Over 1,000 seeds, West's estimate averaged 5.4, with none unrepresented, and its limit was under 13 for 758, including seed 0. With 200 updates, two reviewed after each, and the last 50 errors, it was too low for all of 300 seeds. An intake of one record is always within one, so the newest records are pooled with those that have had far more chances. Should such a row have no limit?
2. **Merging offices can make the estimate far too low, with nothing added or withdrawn.** Leeds has 1,000 clean records, 40 branches have 10 clean ones each, and 100 small offices have 3 each, all errors. Review 50, move the branches' waiting records to Leeds, and review 100 more. Over 300 seeds, the 300 errors were estimated at 180, with none unrepresented. Only 9 of those reports gave a limit, but all 9 were too low.
3. **Ordinary weekly updates take away the whole order's limit.** Take 10,000 records in 10 regions of 20 offices, and review 100. Four times, add 100 to offices at random and review 100. None of 100 seeds then had a limit for the whole order. I followed 20 of them until 95% was reviewed, reporting after every 250, and it never came back. Ten weeks of moving 20 records did the same. Is that wanted, now that updates are weekly?
4. **README.md's three-line way round a refused list hides changes.** Give it a list that has a handed-out Leeds record twice, in Leeds and in York. It isn't refused, and all three lists are empty, so the working papers show nothing.
5. **README.md's "Late" category doesn't survive an update.** Add its 100 records to Leeds/Late, and hand out one. An export that has them in plain Leeds is then refused. By the way round, the other 99 are named as moved, and lose the category that made them catch up.

### What else I tried, and found no bug in
- A search for offices that a fresh order takes together, among sizes of 1 to 100, small offices beside a large one, and 200 offices of 40 sizes. No set that I found varied more than in a simple random sample.
- The long list's quicker draw, called directly: 30,000 random shapes kept their balance without a panic, and four with 18 to 30 sizes had equal chances at every place.
- Small offices' chances through nine revisions that add, withdraw or replace records, or grow or shrink the largest office. In five shapes they had 0.82 to 1.12 of a fair chance, within what README.md says.
- Times for 18 shapes of up to 318,000 records, such as kind before office, office by month by kind, and a few huge offices. No update took over 3.3 s, no report over 3 s, no revision by hand over 12 s and no fresh order over 15 s. Each order came back the same from JSON, with up to 100,000 findings.
- A separate project that adds the package: the same first records from `stet run` and `stet build`, a test of 10,000 records, an order updated from its own records, and a save with 200,000 late intakes.
