# Notes

## Open questions
None.

## Rules that always hold
1. We're never charged twice for the same loss. Meals that we paid for but didn't eat count toward the spending minimum, and so do empty bedrooms if bedrooms count at all.
2. A room that we didn't use and that the hotel resold is never charged to us as a shortfall, on rooms or on spending.
3. Several small reductions never get more free allowance than one combined reduction in the same deadline period.
4. We get every free reduction that the contract allows and no more, and telling the venue earlier never gets us less.
5. An upgrade that's shown as free adds nothing to the bill by itself, surcharges included, and any other adds just what's shown, to the cent.
6. The bill adds up to the cent, as it's printed too, with each charge under its own name, and the venue gets its guarantees and its minimum, from us or from rooms of our block that we didn't use and that it resold. A complimentary room fills its place in a guarantee, but not in the minimum.
7. No room is released by a reduction made after its night.
8. An absent guest, an empty room or telling the venue earlier never raises the total, surcharges included.
9. We pay each surcharge once, on its own group's charges alone, and never on a room that we didn't use and the hotel resold.
10. What we paid, plus what's still to pay, less any refund, is the total. We never both owe and get a refund.
11. We get every complimentary room that we've earned, and pay no service or tax on it. The printed lines, with these taken off, add up to the total.
12. A complimentary room that carries no warning was earned by rooms that we used.
13. If we order every upgrade that's shown as adding nothing, the total rises by just what the bill warned of, and by nothing if it gave no warning.
14. Every reduction that we enter is counted on the bill, either by a deadline or as late, and never as both.

## Other rules
- The hall and the bedrooms count toward the spending minimum, as well as the food. A contract with a minimum on food and drink alone can leave either out.
- A free reduction lowers the guarantee, and not the spending minimum. So what it saves may come back as a spending shortfall, which upgrades can then use.
- What's over a period's allowance waits, and uses the allowance of later deadlines. Allowance that's unused at its deadline is lost.
- A percentage allowance is of the number first booked, rounded down.
- A room allowance is for each night by itself, whether it's a count or a percentage. A count of 4 frees up to four rooms on every night, and an allowance that's shared between nights can't be entered.
- The guest list has no dated increase. A family that drops 20 of 100 for free and asks for them back is billed for 80 if 80 come, unless it takes the reduction out of the event.
- A reduction that's dated on a deadline meets that deadline. One after the last deadline is late, as is every one where there's no deadline. It's never free, and the bill shows the sum of those. One that's in time but over the allowance isn't late.
- Two reductions with the same date and number both count, and the bill doesn't mark them.
- More guests or rooms than were guaranteed, or even booked, are charged at the contract's price.
- Each night stands alone: a room that's used or resold on one night doesn't make up for an empty one on another.
- The hotel is taken to have resold guaranteed rooms before released ones, so that no resold room is charged.
- On each night, the resold rooms that count are the smaller of the number entered and the rooms of the block that the family didn't use, released ones included. Only those earn a credit toward the minimum.
- A night whose used and resold rooms together are more than were booked isn't refused, since the family may take extra rooms after the hotel has resold some of its block.
- The bill's `resold` is the number entered. When fewer count, the night's printed line says so, as in `5 resold (3 counted)`, whether or not rooms count toward the minimum.
- A night has one rate, and an empty room is charged at all of it.
- With a `complimentary_one_in` of 10, every full ten rooms that we use or pay for as a shortfall on a night earn one complimentary room, at that night's price. Rooms beyond the block count too, released and resold ones don't, and what's left over doesn't carry to another night.
- Empty rooms that we pay for earn complimentary ones, as rule 8 needs, though a hotel may count only rooms slept in. When a night has more than its used rooms alone would earn, its section ends with a warning that gives the difference and the night's price.
- On a night that's priced at 0, only used rooms earn, since an empty one can't raise the total there. On any other the shortfall earns even if the minimum takes the saving back, so that ordering an upgrade never changes a night's lines.
- A complimentary room changes no release, room shortfall or resale credit. Its price comes off the subtotal, and doesn't count toward the minimum, so it may come back as a spending shortfall.
- `complimentary_one_in` is written like any count, so `10.0`, `"10"` and `null` are refused.
- There's one currency, with two decimal places.
- Surcharges are on three groups. The hall is one. Food is every billed meal, eaten or not, ordered upgrades, and other food and drink. Rooms is every night's used rooms and room shortfall, less its complimentary rooms. A resale credit is in no group.
- Service is its rate of the group's whole sum, rounded once to the nearest cent, with half a cent going up. Tax is rounded likewise, and is on the sum plus the rounded service, unless the contract says that service isn't taxed.
- The minimum is measured before surcharges.
- The spending shortfall carries no surcharge, unless the contract sets `on_spending_shortfall`. Then it's part of the food group's sum.
- That setting is refused, whatever the rates, if the contract has a night, and a minimum above zero toward which rooms count. Giving up a room could then raise the bill.
- An offer's price is the menu's. What it adds is the whole rise in the total, which may be more than its price, and it's free only when that's zero.
- Every payment that's entered counts as made, whatever its date, since the program doesn't know today's. Identical ones both count. They change no charge, offer or total, and don't count toward the minimum. What's overpaid is refunded.
- A bill is refused as too large if an amount that it shows is, including what was paid in all, what an offer adds, what the free ones add together and a night's charges before its complimentary rooms.
- An event is refused if it drops or resells more than was booked, leaves out one of the contract's nights, or names a night or an upgrade that the contract doesn't have.
- An event is refused if one of a night's reductions is dated after that night, whatever its number and the deadlines. One on the night itself is accepted, and a room deadline may fall after a night. Guest reductions may have any date.
- A file with an unknown field, or with a night or an upgrade named twice, is refused.
- A per-meal upgrade is charged for every meal that's billed, eaten or not, since the kitchen prepares them all.
- Upgrades add to one another, and none replaces another.
- Upgrades are billed in the event's order, and offered in the contract's.
- The printed bill has no line for a shortfall, or for other food and drink, when there's none.
- A night that has complimentary rooms gets a line for them after its other charges, with a negative amount. An amount of zero has no sign.
- Just above Total comes a line for each surcharge that isn't 0.00, in the order hall, food, rooms, with service before tax. It gives the rate, with no trailing zeros, and the amount that it's of.
- If there are payments, even of 0.00, a section `Payments` follows the Total. It lists them by date, with ties in the event's order. Then come `Paid`, and either `Refund due`, if we overpaid, or else `Still to pay`.
