# Notes

## Open questions
None.

## Rules that always hold
1. We're never charged twice for the same loss. Meals that we paid for but didn't eat count toward the spending minimum, and so do empty bedrooms if bedrooms count at all.
2. A room that we didn't use and that the hotel resold is never charged to us as a shortfall, on rooms or on spending, and is never surcharged.
3. We get every free reduction that the contract allows and no more. Several small ones never get more free allowance than one combined reduction in the same deadline period.
4. Every reduction that we enter is counted on the bill, either by a deadline or as late, and never as both. None releases a room after its night.
5. An absent guest or an empty room never raises the total, surcharges included. Nor does telling the venue earlier, which never releases less.
6. The venue gets its guarantees and its minimum, from us or from rooms of our block that we didn't use and that it resold.
7. An upgrade adds just what's shown, to the cent and with surcharges, so one that's shown as free adds nothing by itself. If we order all the free ones, the total rises by just what the bill warned of, and by nothing if it gave no warning.
8. We get every complimentary room that we've earned, and one that carries no warning was earned by rooms that we used. It has no service or tax, and fills its place in a guarantee, but not in the minimum.
9. We pay each surcharge once, on its own group's charges alone.
10. The bill adds up to the cent, as it's printed too, with each charge under its own name and complimentary rooms taken off.
11. What we paid, plus what's still to pay, less any refund, is the total. We never both owe and get a refund.

## Other rules
These are the ones that neither SPEC.md nor README.md gives.

### Meals and rooms
- A reduction that's dated on a deadline meets it. What's over that deadline's allowance isn't late: it waits, and uses the allowance of later ones. Allowance that's unused at its deadline is lost.
- More guests or rooms than were guaranteed, or even booked, are charged at the contract's price.
- Each night stands alone: a room that's used or resold on one night doesn't make up for an empty one on another.
- The resold rooms that count, and so earn a credit toward the minimum, are at most the rooms of the block that we didn't use, released ones included. The hotel is taken to have resold guaranteed rooms first. The bill's `resold` is still the number entered, and when fewer count, the night's line says so, as in `5 resold (3 counted)`, whether or not rooms count toward the minimum.
- Rooms beyond the block earn complimentary ones too, but released and resold rooms don't, and what's left over doesn't carry to another night. On a night that's priced at 0, only used rooms earn. On any other the shortfall earns even if the minimum takes the saving back, so that ordering an upgrade never changes a night's lines.

### Upgrades and surcharges
- Upgrades add to one another, and none replaces another.
- The food group is every billed meal, eaten or not, ordered upgrades, and other food and drink. The rooms group is every night's used rooms and room shortfall, less its complimentary rooms. A resale credit is in no group.
- Service is rounded once, on its group's whole sum. So is tax, and the service that it's on is the rounded amount.

### Refusals
- A file is refused if it has an unknown field, or names a night or an upgrade twice. A count, including `complimentary_one_in`, can't be written as `10.0`, `"10"` or `null`.
- `on_spending_shortfall` is refused, whatever the rates, if the contract has a night, and a minimum above zero toward which rooms count. Giving up a room could then raise the bill.
- An event is refused if it drops or resells more than was booked, leaves out one of the contract's nights, or names a night or an upgrade that the contract doesn't have. A night's used and resold rooms together may be more than were booked, since we may take extra rooms after a resale.
- A reduction that's dated after its night is refused whatever its number and the deadlines. One on the night itself is accepted, and a room deadline may fall after a night. Guest reductions may have any date.
- A bill is refused as too large if an amount that it shows is, including what was paid in all, what an offer adds, what the free ones add together and a night's charges before its complimentary rooms.

### The printed bill
- Nights and offers are in the contract's order, and ordered upgrades in the event's.
- There's no line for a shortfall, or for other food and drink, when there's none.
- A night's complimentary rooms get a line after its other charges, with a negative amount. An amount of zero has no sign.
- Just above Total comes a line for each surcharge that isn't 0.00, in the order hall, food, rooms, with service before tax. It gives the rate, with no trailing zeros, and the amount that it's of.
- If there are payments, even of 0.00, a section `Payments` follows the Total. After them come `Paid`, and either `Refund due` or `Still to pay`.
- A line on late reductions comes just above the number that's guaranteed.
