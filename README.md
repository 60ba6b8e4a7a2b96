# Birthday Banquet Shrinks

A library that prices a falling guest count against a venue's meal guarantee, spending minimum and reserved bedrooms, without charging twice for the same loss. It also shows which menu upgrades would cost nothing, because that money is owed anyway. It takes off the hotel's complimentary rooms, adds any service charges and tax, and sets deposits against the total. [NOTES.md](NOTES.md) says how it reads a contract where [SPEC.md](SPEC.md) is silent.

## The command

    stet build src/banquet/main.stet -o tmp/banquet
    tmp/banquet examples/contract.json examples/event.json
    tmp/banquet --json examples/contract.json examples/event.json

The first run prints [examples/bill.txt](examples/bill.txt), which ends:

    Upgrades, each by itself
                          Price  Adds to the bill
      champagne toast    757.50             58.90
      prime rib        1,414.00            715.40
      late coffee bar    280.00           nothing

Upgrades share the spending shortfall, and their surcharges are rounded as one sum, so two that are each free may not be free together. When ordering every one that adds nothing would raise the total, the section ends with that rise, surcharges included. This bill needs no such line, but another might say:

      Together, those that add nothing would add 280.00

To price any other choice, order it and run the command again.

Here is the same party with surcharges and payments:

    tmp/banquet examples/whole-cost/contract.json examples/whole-cost/event.json

Its contract also has:

    "surcharges": {
      "hall": {"tax": 8.875},
      "food": {"service": 22, "tax": 8.875},
      "rooms": {"tax": 14.75},
      "service_is_taxed": true,
      "on_spending_shortfall": false
    }

Its event also has:

    "payments": [
      {"date": "2027-01-15", "amount": 2000},
      {"date": "2027-05-20", "amount": 3000}
    ]

On [its bill](examples/whole-cost/bill.txt) the coffee bar adds 91.92, which is its service and tax, and the charges end:

      Spending shortfall                                   698.60
      Tax on hall                   8.875% of 1,500.00     133.13
      Service on food                  22% of 7,127.40   1,568.03
      Tax on food                   8.875% of 8,695.43     771.72
      Tax on rooms                  14.75% of 3,098.00     456.96
      Total                                             15,353.84

    Payments
      2027-01-15     2,000.00
      2027-05-20     3,000.00
      Paid           5,000.00
      Still to pay  10,353.84

A hotel may give one room in ten for nothing. Add `"complimentary_one_in": 10` to the first contract, and June 12 gets one more line:

      Rooms on 2027-06-12                13 x 149.00   1,937.00
      Complimentary rooms on 2027-06-12   1 x 149.00    -149.00

A complimentary room fills its place in the guarantee, but it carries no service or tax and doesn't count toward the minimum. So this party, which is under its minimum, has a larger spending shortfall and the same total.

Empty rooms that cost the family a shortfall earn as used ones do, since an empty room must never raise the total. But a hotel may count only the rooms that were slept in. So when a night has more complimentary rooms than its used rooms alone would earn, its own section ends with the difference and the night's price. If you see a line like this, check that the hotel agrees:

      Complimentary only if the hotel counts the shortfall: 2 x 150.00

The command exits with 1 if it refuses a file's contents, 2 for a wrong argument or a file that it can't read, and 3 if it can't write the bill.

| The [contract](examples/contract.json) | |
|-|-|
| `hall` | The hall's price |
| `meals` | The number `booked`, the `price` of each, and the `deadlines` |
| `nights` (optional) | For each date, the rooms `booked` and the `price` of each |
| `room_deadlines` (optional) | The deadlines for the rooms. Every night gets each allowance in full |
| `complimentary_one_in` (optional) | A whole number of 2 or more. With 10, every full ten rooms on a night earn one complimentary room, at that night's price. Rooms beyond the block count too, and what's left over doesn't carry to another night |
| `minimum` (optional) | Its `amount`. Set `counts_hall` or `counts_rooms` to false to leave those out |
| `upgrades` (optional) | For each name, a `per_meal` or a `flat` price |
| `surcharges` (optional) | For any of `hall`, `food` and `rooms`, a `service` and a `tax` rate. Each is a percentage from 0 to 100 with up to three decimals, and defaults to 0. `service_is_taxed` defaults to true, and `on_spending_shortfall` to false |

Deadlines go in date order. Each has a `date` and its own `free` allowance, which is a whole `percent` of the booking or a `count`, on top of what earlier deadlines released.

For rooms, a `count`, like a `percent`, is for each night by itself. A count of 4 frees up to four rooms on every night, which is eight over two nights. An allowance that's shared between nights, such as four rooms in all, can't be entered.

| The [event](examples/event.json) | |
|-|-|
| `attended` | The final attendance |
| `guest_reductions` (optional) | In any order, each with a `date` and how many `fewer` than before |
| `nights` | For each of the contract's nights, the rooms `used`, and any `reductions` and number `resold`. A reduction can't be dated after its night |
| `upgrades` (optional) | The names of those that were ordered |
| `extras` (optional) | What was spent on other food and drink |
| `payments` (optional) | Those that you've already made, in any order, each with a `date` and an `amount` that isn't negative |

A reduction that's dated after the last deadline is never free. The section for the meals or the night gives the sum of those, just above the number that's guaranteed, so if you don't expect such a line, check your dates:

      After 2027-05-01: 10 fewer, 0 released free

Where the meals or the rooms have no deadline, all of their reductions are late, and the line begins `No deadline:`. A reduction that was in time but over the allowance isn't late.

**Enter only the payments that you've made,** and not your payment schedule. The program doesn't know today's date, so every payment that's entered counts as made, even one that's dated in the future.

The guest list has no dated increase. A family whose guests come back takes the reduction out of the event.

The bill's [JSON](examples/bill.json) always has `subtotal` (after complimentary rooms, and before surcharges), `surcharges`, `total`, `payments`, `paid`, `due` and `refund`. Beside `offers` it has `free_offers_extra`, which is what those that add nothing would add together, or 0.00. In `surcharges`, each of `hall`, `food` and `rooms` has its `service` and `tax` amounts, its `rates`, the `sum` that the service is on, and the amount that's `taxed`. Each night's `rooms` has `complimentary`, the number, and `complimentary_credit`, their worth, which is never negative and isn't taken off `used_charge` or `shortfall_charge`. It also has `complimentary_from_shortfall`, the number in the night's warning, or 0 if there's none. In `meals` all three are always 0. Both `meals` and each night's `rooms` have `late`, the sum of their late reductions, or 0. The library's `Bill` has the same fields.

## The library

The library does no input or output. Add it to your project with `stet add DIR family/banquet`, where DIR is this folder. Then call `banquet.price(contract, event)`, which returns a `Bill` or fails with a `Refusal`. To lay a bill out as text, import `family/banquet/statement` and call `statement.render(bill)`.

```stet
import time { Date }
import family/banquet { Contract, Deadline, Event, Guarantee, Minimum, Reduction }

test "thirty guests drop out, and twenty go free" {
  date = Date.of(2027, 5, 1) else panic("that's a date")
  contract = Contract {
    hall: 1000,
    meals: Guarantee { booked: 100, price: 50, deadlines: [Deadline { date, free: :percent(20) }] },
    minimum: Minimum { amount: 5500 },
  }
  event = Event { guest_reductions: [Reduction { date, fewer: 30 }], attended: 70 }

  bill = banquet.price(contract, event)
  expect bill.meals.shortfall_charge == 500
  expect bill.spending.shortfall == 500 and bill.total == 5500
}
```

## What's proved

These hold for every contract and event that the library prices. "The total" includes surcharges.

Shortfalls:

- **No loss is charged twice.** Uneaten meals count toward the minimum, and a guest who doesn't come or a room that's left empty never raises the total.
- **A room that the family didn't use and the hotel resold is never a shortfall.** The room shortfall is what it would be if the family had slept in that room. So is the spending shortfall, except that it may be lower, by at most the price of any complimentary rooms that sleeping there would have earned.
- **The venue gets its guarantees.** It's paid for every guaranteed meal, and for every guaranteed room that isn't resold or complimentary. Resold rooms are taken to be guaranteed ones before released ones.
- **The venue gets its minimum.** The subtotal, which is before surcharges, and the credit for resold rooms together reach it, so the total alone may be under it. That credit is only for rooms of the block that the family didn't use and the hotel resold, including released ones.

Reductions:

- **Splitting a reduction gains nothing.** Several in one deadline period release exactly as much as one combined reduction.
- **The family gets every free reduction, and no more.** No deadline releases more than its allowance, or any that weren't reported by then, and no other use of the allowances would release more.
- **No reduction vanishes.** For the meals and for each night, `late` is the sum of those that missed every deadline. With the last deadline's count of the others, it makes up just what was entered.
- **No room is released after its night.** A night never releases more rooms than the family had given up by then, and an event with a reduction that's dated after its night is refused.
- **Telling the venue never costs more.** Reporting a reduction earlier never releases less. Reporting earlier, or reporting more, never raises the total.

Upgrades:

- **Upgrades keep their names.** Each that was ordered is billed once, under its own name and at its own cost.
- **An offer is kept.** Every upgrade that wasn't ordered is offered once, at its own cost, and ordering one raises the total by just the amount offered.
- **Free upgrades hide no cost together.** Ordering every one that adds nothing raises the total by just the bill's `free_offers_extra`.

Complimentary rooms:

- **The family gets every one that it has earned.** With one in ten, every full ten rooms that it uses on a night earn one, at that night's price. An empty room counts toward the ten just when it costs the family a shortfall.
- **Those that the hotel may not give are counted apart.** A night's `complimentary`, less its `complimentary_from_shortfall`, is just what the rooms that the family used would earn by themselves.
- **They fill their place in the guarantee.** They change no release, room shortfall or credit for resold rooms.
- **They aren't money spent.** They carry no service or tax, and don't count toward the minimum. They change no surcharge on the hall or the food, and never raise the total.

Surcharges and payments:

- **Each surcharge is paid once, on its own group:** the hall, the food or the rooms. It's rounded to the nearest cent, with a half going up. Service is taxed unless the contract says not, and the spending shortfall is surcharged, as food, only if the contract says so.
- **A room that the family didn't use and the hotel resold is never surcharged.** Nothing that happens to the rooms changes the surcharges on the hall or the food, either.
- **Payments settle the total.** Each is listed once, in date order, and counted. What's paid, plus what's due, less the refund, is the total, and there's never both something due and a refund. Payments change no shortfall, surcharge, total or offer.

The whole bill:

- **The bill adds up.** The total is the sum of its charges, less its complimentary rooms. Every figure in the returned `Bill`, including its account of each deadline, is the one that the contract and the event call for.
- **`price` never panics, and refuses only for a true reason.** Either the event doesn't fit the contract, as when it drops more guests than were booked, or the contract surcharges the spending shortfall while rooms count toward its minimum, or an amount is over about 92 quadrillion.

The printed bill, whose layout is only tested:

- **Its lines add up to the total,** with complimentary rooms taken off, and each ordered upgrade has a line with its name and its cost.
- **An offer is worded "nothing" just when it adds not a cent.**
- **The closing line of the payments is "Refund due" just when the family overpaid.** Otherwise it's "Still to pay". Either way, its amount is the difference between the total and what was paid.
- **The command prints all of it.** A run without `--json` that succeeds has printed the text that `statement.render` made for the bill, and nothing else.

## Where the proofs stop

The proofs begin with a contract and an event that have already been read, and end before the lines are laid out as text. So these are only tested:

| What | How |
|-|-|
| The rest of the printed bill: writing amounts and their signs as text, the labels, the counts and prices beside them, the tables and their Total row, that each amount or "nothing" stands beside the right name, the rates in the surcharges' lines, and the sections on payments, deadlines, resold rooms, spending and offers, with the warnings in them | On generated parties, every line is compared with a slow model's, and the printed amounts are added up. Examples fix the spacing, single cents and long names. A script adds up a bill of over 50,000 lines |
| That payments on one date keep the event's order | An example, the slow model, and a script with 200,000 payments |
| Reading the files, with their defaults and what's refused in them, and passing them to `price` unchanged | Examples |
| The bill as JSON | Compared with [examples/bill.json](examples/bill.json) |
| The wording of a refusal, and the exit codes | Examples, and a script for exit code 3 |

What's proved is this project's reading of the contract, which [NOTES.md](NOTES.md) gives in words and owed.stet as formulas. The slow model works out totals and offers in another way, but from the same reading. A venue may read it differently. Above all, where a night has the warning about complimentary rooms, a hotel that counts only rooms slept in may bill more than the total here, and may charge for an upgrade that's shown as free.

That counts and amounts aren't negative, that a percentage or a rate is from 0 to 100, that `complimentary_one_in` is 2 or more and that deadlines are in order is checked at run time, when the values are read or built.
