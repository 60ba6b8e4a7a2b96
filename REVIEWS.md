# Reviews

## 2027-01-09, of 8c09589 (complimentary rooms)

**No bug found.**

### For the owner to decide
Each of these is what NOTES.md says, but could hurt a family. They use the ticket's contract: a hall of 1,000, 40 meals at 50, a cake at 300, 10 rooms at 100 on June 11 and 20 at 150 on June 12.

1. **Empty rooms earn complimentary ones, though the ticket counts only "rooms that we use".** This is the open question in NOTES.md. If the hotel counts as the ticket does, the family budgets too little, and the bill doesn't warn it. With `complimentary_one_in` of 10 and all 40 guests:

   | Event | The program | By the ticket |
   |-|-|-|
   | 9 rooms used on June 11, and 20 on June 12 | 6,600.00 | 6,700.00 |
   | No room used on either night | 6,600.00, with three complimentary rooms | 7,000.00, with none |
   | 9 and 20 used, with a minimum of 6,900 | The cake adds "nothing" | It adds 100.00 |

   It isn't only a near miss of a full ten, as the second row shows. But following the ticket would let one empty room raise the total, against rule 8. Which should give way?
2. **A reduction after the last deadline leaves no trace on the bill.** With no complimentary rooms, a meal deadline on 2027-05-01 that frees 50 percent, every room used and 30 guests, a reduction of 10 that's mistyped as 2072-04-01 is accepted. The bill says `0 fewer in all` and charges a shortfall of 500.00 that isn't owed. Should it list reductions that came too late?
3. **An entry that's pasted twice counts twice.** In that same party, a reduction of 5 on 2027-04-01 gives 6,750.00, and entered twice it gives 6,500.00. A deposit of 2,000 that's entered twice takes 4,000 off what's still to pay. The deposit is at least listed twice, but the reductions show only as a sum. Should the bill point out identical entries?

### What was tried
- The totals of the ticket's eight cases, and README.md's examples, through the built command.
- 4,000 random parties against a model written for this review from NOTES.md, mixing deadlines, resales, complimentary rooms, minimums, surcharges and payments, with many ties. The 448 that NOTES.md says to refuse were refused. In the rest, every total, offer and balance agreed, each printed count or rate gave its line's amount, and the lines added up.
- About 120 odd files: fractions of a cent, exponents, amounts on each side of the largest, nulls, misspelled and repeated fields, other spellings of a date, two allowances in one deadline, and files cut short, doubled or swapped. Each was read rightly or refused.
- Upgrade names with newlines, escapes, emoji and right-to-left text, and names such as `Total` and `nothing`. None forged or broke a line.
- Files given through a link or a pipe, a folder, the bill fed back as an event, and a full disk. The exit codes were as README.md says.
- A caller in another project: contracts, events and bills survive a trip through JSON, generated parties print without a panic, and putting deadlines out of order is stopped.
- Size: 300,000 nights, 400,000 upgrades or a million payments each take under a second. Time grows with deadlines times reductions, but it took 3,650 and a million to reach 10 s.

## 2027-01-09, of 9972346 (a second look, at the same code)

**No bug found.**

### For the owner to decide
The three points above still stand. These are further ones, with the same contract and no complimentary rooms. Unless they say otherwise, all 40 come and every room is used.

1. **A room allowance that's a `count` is given again on every night.** With a room deadline on 2027-05-01 that frees a count of 4, drop 4 rooms from each night on 2027-04-01, and use 6 and 16. Eight are released, and the total is 6,000.00. A hotel that meant four room nights in all would bill 6,400.00 to 6,600.00, and a contract file can't say that. README.md only hints at it ("the deadlines for every night's rooms"), and NOTES.md says it only of a percentage. Is it meant? If so, they should say it of a count too.
2. **A payment that isn't made yet counts as paid.** A family that copies in its schedule, 2,000 on 2027-01-05 and 5,000 on a date still to come (2099-06-01 was tried), sees `Paid 7,000.00` and `Still to pay 0.00`. NOTES.md allows any date. Should README.md say to enter only payments that have been made?
3. **Two upgrades that each add "nothing" can cost money together.** With a minimum of 7,300 and a coffee bar at a flat 280, both it and the cake add nothing. Ordering both raises the total from 7,300.00 to 7,580.00. README.md warns of this, but the bill has only its heading, `Upgrades, each by itself`. Should the bill say so when its free upgrades together exceed the shortfall?

### What was tried
- **Old files.** 1,000 random parties each against builds from before complimentary rooms (9c3940a) and before surcharges (1560a7c). The printed bills were identical, and so was every JSON field that the old build had.
- **Every field of the whole-cost example,** left out or replaced by each of 34 other values, 2,730 runs in all. Nothing of the wrong kind was accepted, and each answer was the same as 9c3940a's.
- **8,000 spellings of an amount or a rate,** against exact arithmetic, with long runs of zeros, exponents and values past 64 and 128 bits. None was misread. An amount in quotes, such as `"1.50"`, is accepted unless it has an exponent.
- **One change at a time** to 1,500 random parties that had surcharges and complimentary rooms. Each offer was kept. Shuffling the files' entries changed no total, and splitting reductions into ones changed no line. A resale or a larger allowance never raised the total, and another used room, a higher minimum or a larger `complimentary_one_in` never lowered it. The printed sections on meals, rooms and spending each added up.
- **Dates and text.** Every pair of 15 dates from year 1 to 9999, with leap days, as a deadline or a night against a reduction, and as payments. A byte-order mark and CRLF are read. UTF-16, Latin-1, very deep nesting and a name that's repeated by way of an escape are refused. 1,500 menus whose names were made of quotes, backslashes and brackets came back unchanged in the JSON.
- **A caller in another project,** which edited one contract between calls, and printed generated bills that `price` never made. `stet prove deps` passes there, and `stet release` passes in a fresh clone.
- **Other large shapes:** 3,650 nights with 365 room deadlines, 200,000 payments in reverse order or all on one date, 50,000 names that are nearly alike, and a name of 100,000 letters. The slowest took about 2 s.
