# Reviews

## 2027-01-09, of 8c09589 (complimentary rooms)

**No bug found.**

### For the owner to decide
Each of these is what NOTES.md says, but could hurt a family. They use the ticket's contract: a hall of 1,000, 40 meals at 50, a cake at 300, 10 rooms at 100 on June 11 and 20 at 150 on June 12.

1. **Empty rooms earn complimentary ones, though the ticket counts only "rooms that we use".** This is the open question in NOTES.md. If the hotel counts as the ticket does, the family budgets too little, and the bill doesn't warn it. With `complimentary_one_in` of 10 and all 40 guests:

   | Event | The program | By the ticket |
   |-|-|-|
   | 9 rooms used on June 11, and 20 on June 12 | 6,600.00 | 6,700.00 |
   | No room used on either night | 6,600.00, with three complimentary rooms | 7,000.00, with none |
   | 9 and 20 used, with a minimum of 6,900 | The cake adds "nothing" | It adds 100.00 |

   It isn't only a near miss of a full ten, as the second row shows. But following the ticket would let one empty room raise the total, against rule 8. Which should give way?
2. **A reduction after the last deadline leaves no trace on the bill.** With no complimentary rooms, a meal deadline on 2027-05-01 that frees 50 percent, every room used and 30 guests, a reduction of 10 that's mistyped as 2072-04-01 is accepted. The bill says `0 fewer in all` and charges a shortfall of 500.00 that isn't owed. Should it list reductions that came too late?
3. **An entry that's pasted twice counts twice.** In that same party, a reduction of 5 on 2027-04-01 gives 6,750.00, and entered twice it gives 6,500.00. A deposit of 2,000 that's entered twice takes 4,000 off what's still to pay. The deposit is at least listed twice, but the reductions show only as a sum. Should the bill point out identical entries?

### What was tried
- The totals of the ticket's eight cases, and README.md's examples, through the built command.
- 4,000 random parties against a model written for this review from NOTES.md, mixing deadlines, resales, complimentary rooms, minimums, surcharges and payments, with many ties. The 448 that NOTES.md says to refuse were refused. In the rest, every total, offer and balance agreed, each printed count or rate gave its line's amount, and the lines added up.
- About 120 odd files: fractions of a cent, exponents, amounts on each side of the largest, nulls, misspelled and repeated fields, other spellings of a date, two allowances in one deadline, and files cut short, doubled or swapped. Each was read rightly or refused.
- Upgrade names with newlines, escapes, emoji and right-to-left text, and names such as `Total` and `nothing`. None forged or broke a line.
- Files given through a link or a pipe, a folder, the bill fed back as an event, and a full disk. The exit codes were as README.md says.
- A caller in another project: contracts, events and bills survive a trip through JSON, generated parties print without a panic, and putting deadlines out of order is stopped.
- Size: 300,000 nights, 400,000 upgrades or a million payments each take under a second. Time grows with deadlines times reductions, but it took 3,650 and a million to reach 10 s.
