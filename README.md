# Birthday Banquet Shrinks

A family books a hall, a dinner and a block of bedrooms, and then its guest list shrinks. This library works out what the family owes, without charging twice for the same loss. It also shows which menu upgrades would cost nothing, because that money is owed anyway. A small command prints the bill.

The bill rests on four ideas:

- A **guarantee** is the number of meals, or of rooms on one night, that the family has to pay for even if fewer are used. It starts as the number booked.
- A **reduction** is the family telling the venue that it needs fewer. Each **deadline** in the contract releases some of those from the guarantee for free, up to its allowance.
- A **shortfall** is the meals or rooms that were guaranteed but not used. They're charged at the full price, except for rooms that the hotel **resold** to someone else.
- The **minimum** is the least that the family agreed to spend before service and tax, and reductions don't lower it. Uneaten meals count as spending, and where rooms count at all, so do empty and resold ones. Whatever is still missing is charged as the **spending shortfall**.

## Pricing a party

The command reads two files, whose fields are all [listed below](#reference-the-two-files). The contract says what was booked, as in [examples/contract.json](examples/contract.json):

```json
{
  "hall": 1500,
  "meals": {
    "booked": 120,
    "price": 65,
    "deadlines": [
      {"date": "2027-04-12", "free": {"percent": 15}},
      {"date": "2027-06-05", "free": {"count": 5}}
    ]
  },
  "nights": {
    "2027-06-11": {"booked": 10, "price": 129},
    "2027-06-12": {"booked": 20, "price": 149}
  },
  "room_deadlines": [{"date": "2027-05-12", "free": {"percent": 20}}],
  "minimum": {"amount": 13000},
  "upgrades": {
    "champagne toast": {"per_meal": 7.50},
    "prime rib": {"per_meal": 14},
    "hundred-candle cake": {"flat": 350},
    "late coffee bar": {"flat": 280}
  }
}
```

The event says what then happened, as in [examples/event.json](examples/event.json):

```json
{
  "guest_reductions": [
    {"date": "2027-03-20", "fewer": 8},
    {"date": "2027-04-10", "fewer": 6},
    {"date": "2027-05-30", "fewer": 11}
  ],
  "attended": 92,
  "nights": {
    "2027-06-11": {"used": 7, "resold": 1},
    "2027-06-12": {"reductions": [{"date": "2027-05-01", "fewer": 6}], "used": 13, "resold": 3}
  },
  "upgrades": ["hundred-candle cake"],
  "extras": 212.40
}
```

From this folder, build the command and run it:

    stet build src/banquet/main.stet -o tmp/banquet
    tmp/banquet examples/contract.json examples/event.json

It prints the charges, and then how it came to them:

```text
Bill
  Hall                                        1,500.00
  Meals eaten                    92 x 65.00   5,980.00
  Meal shortfall                  9 x 65.00     585.00
  Upgrade: hundred-candle cake                  350.00
  Other food and drink                          212.40
  Rooms on 2027-06-11            7 x 129.00     903.00
  Room shortfall on 2027-06-11   2 x 129.00     258.00
  Rooms on 2027-06-12           13 x 149.00   1,937.00
  Spending shortfall                            698.60
  Total                                      12,424.00

Meals
  120 booked
  By 2027-04-12: 14 fewer in all, 14 released free (up to 18 allowed)
  By 2027-06-05: 25 fewer in all, 5 released free (up to 5 allowed)
  101 guaranteed, 92 used, 9 short

Rooms on 2027-06-11
  10 booked
  By 2027-05-12: 0 fewer in all, 0 released free (up to 2 allowed)
  10 guaranteed, 7 used, 1 resold, 2 short

Rooms on 2027-06-12
  20 booked
  By 2027-05-12: 6 fewer in all, 4 released free (up to 4 allowed)
  16 guaranteed, 13 used, 3 resold, 0 short

Spending
  Minimum                  13,000.00
  Charges that count       11,725.40
  Credit for resold rooms     576.00
  Shortfall                   698.60

Upgrades, each by itself
                      Price  Adds to the bill
  champagne toast    757.50             58.90
  prime rib        1,414.00            715.40
  late coffee bar    280.00           nothing
```

This family dropped 25 of its 120 guests, and the deadlines released 19. That left 101 meals guaranteed, and 92 people came, so it pays for 9 uneaten meals. It's still 698.60 under its minimum, so the coffee bar would add nothing to the total. To price any choice of upgrades, put them in the event and run the command again.

[examples/whole-cost](examples/whole-cost) has the same party with service, tax and two deposits, and the bill for that.

The command exits with 1 if it refuses a file's contents, 2 for a wrong argument or a file that it can't read, and 3 if it can't write the bill.

## Cautions

**Enter only the payments that you've made,** and not your payment schedule. The program doesn't know today's date, so every payment that's entered counts as made, even one that's dated in the future.

**A room allowance is for each night by itself,** whether it's a `count` or a `percent`. A count of 4 frees up to four rooms on every night, which is eight over two nights. An allowance that's shared between nights, such as four rooms in all, can't be entered.

**A hotel may give fewer complimentary rooms than this bill does.** Here, empty rooms that you pay for earn as used ones do, so that an empty room never raises the total. A hotel that counts only the rooms that were slept in may bill more, and may charge for an upgrade that's shown as free. When a night has more complimentary rooms than its used rooms alone would earn, its section ends with the difference and the night's price. If you see such a line, check that the hotel agrees:

    Complimentary only if the hotel counts the shortfall: 2 x 150.00

**A reduction that's dated after the last deadline is late, and is never free.** The section for the meals or the night gives the sum of those, so if you don't expect such a line, check your dates. Where there's no deadline, every reduction is late, and the line begins `No deadline:`.

    After 2027-05-01: 10 fewer, 0 released free

**Upgrades that are each free may not be free together,** since they share one spending shortfall, and their surcharges are rounded as one sum. When ordering all that add nothing would raise the total, the bill ends with that rise, surcharges included:

    Together, those that add nothing would add 280.00

## The library

The library does no input or output. Add it to your project with `stet add DIR family/banquet`, where DIR is this folder. Then call `banquet.price(contract, event)`, which returns a `Bill` or fails with a `Refusal`. To lay a bill out as text, import `family/banquet/statement` and call `statement.render(bill)`.

```stet
import time { Date }
import family/banquet { Contract, Deadline, Event, Guarantee, Minimum, Reduction }

test "thirty guests drop out, and twenty go free" {
  date = Date.of(2027, 5, 1) else panic("that's a date")
  contract = Contract {
    hall: 1000,
    meals: Guarantee { booked: 100, price: 50, deadlines: [Deadline { date, free: :percent(20) }] },
    minimum: Minimum { amount: 5500 },
  }
  event = Event { guest_reductions: [Reduction { date, fewer: 30 }], attended: 70 }

  bill = banquet.price(contract, event)
  expect bill.meals.shortfall_charge == 500
  expect bill.spending.shortfall == 500 and bill.total == 5500
}
```

## What's proved

These hold for every contract and event that the library prices, and "the total" includes surcharges. They're proved of this project's reading of a contract, which a venue may not share.

- **The bill adds up.** Every figure in the returned `Bill` is the one that the contract and the event call for, and its charges, less its complimentary rooms, add up to its total.
- **No loss is charged twice.** Uneaten meals count toward the minimum, and an absent guest or an empty room never raises the total.
- **A resold room is never a shortfall, and is never surcharged.** No shortfall is more than it would be if the family had slept in that room. This covers the rooms of the block that the family didn't use.
- **The venue gets its guarantees and its minimum.** It's paid for every guaranteed meal, and every guaranteed room that isn't resold or complimentary. The subtotal and the credit for resold rooms together reach the minimum, so the total alone may be under it.
- **The family gets every free reduction, and no more.** Splitting a reduction within a deadline's period gains nothing, and reporting earlier or reporting more never raises the total. Each reduction is counted once, as in time or as late, and no room is released after its night.
- **An offer is kept.** Every upgrade is either billed or offered, once, under its own name and at its own price. Ordering one raises the total by just what was offered, and ordering all the free ones raises it by just `free_offers_extra`.
- **The family gets every complimentary room that it has earned,** and those outside `complimentary_from_shortfall` are just what its used rooms earn. They change no release, room shortfall or resale credit. They carry no service or tax, don't count toward the minimum, and never raise the total.
- **Each surcharge is paid once, on its own group,** which is the hall, the food or the rooms. It's rounded to the nearest cent, with a half going up. Nothing that happens to the rooms changes the other groups' surcharges.
- **Payments settle the total.** Each is listed once, in date order. What's paid, plus what's due, less the refund, is the total, and there's never both something due and a refund. Payments change no shortfall, surcharge, total or offer.
- **`price` never panics, and refuses only for a true reason.** Either the event doesn't fit the contract, or the contract surcharges the spending shortfall while rooms count toward its minimum, or an amount is over about 92 quadrillion.
- **The lines to be printed add up to the total,** and each ordered upgrade has one. An offer says "nothing" just when it adds not a cent. The payments' closing line gives the difference from the total, and says "Refund due" just when the family overpaid.
- **The command prints the whole bill.** A run without `--json` that succeeds has printed the text that `statement.render` made, and nothing else.

## What's only tested

The proofs begin with a contract and an event that have already been read, and end before the lines are laid out as text.

- **The rest of the printed bill is only tested.** That includes its wording, its tables, its Total row, its warnings and how amounts are written. On generated parties, every line is compared with a slow model's, and the printed amounts are added up. A script does that sum on a bill of over 50,000 lines.
- **Reading the files is tested by examples,** with their defaults, what's refused in them, and that they reach `price` unchanged. The limits on counts, amounts, rates and the order of deadlines are checked at run time, whenever those are read or built.
- **So are the JSON bill, the exit codes, and the wording and order of the refusals,** and that payments on one date keep the event's order.

## Reference: the two files

Amounts are in one currency, with up to two decimals, and can't be negative. [NOTES.md](NOTES.md) has the finer rules.

| In the contract | What to enter |
|-|-|
| `hall` | The hall's price. |
| `meals` | The number `booked`, the `price` of each, and the `deadlines`. |
| `nights` (optional) | For each date, the rooms `booked` and the `price` of each. |
| `room_deadlines` (optional) | The deadlines for the rooms. |
| `complimentary_one_in` (optional) | A whole number of 2 or more. With 10, every full ten rooms that you use or pay for on a night earn one complimentary room, and its price comes off the bill. |
| `minimum` (optional) | Its `amount`. The hall and the rooms count toward it as well as the food, unless `counts_hall` or `counts_rooms` is false. |
| `upgrades` (optional) | For each name, a `flat` price, or a `per_meal` price that's charged for every billed meal, eaten or not. |
| `surcharges` (optional) | For any of `hall`, `food` and `rooms`, a `service` and a `tax` rate. Each is a percentage from 0 to 100 with up to three decimals, and defaults to 0. Service is taxed unless `service_is_taxed` is false. The spending shortfall is surcharged, as food, only if `on_spending_shortfall` is true. |

Deadlines go in date order. Each has a `date` and its own `free` allowance, on top of what earlier deadlines released. The allowance is a `count`, or a whole `percent` of the number first booked, rounded down.

| In the event | What to enter |
|-|-|
| `attended` | The number of guests who came. |
| `guest_reductions` (optional) | For each, a `date` and how many `fewer` than before. There's no dated increase, so if guests come back, take their reduction out. |
| `nights` | For each of the contract's nights, the rooms `used`, and any `reductions` and number `resold`. A reduction can't be dated after its night. |
| `upgrades` (optional) | The names of those that were ordered. |
| `extras` (optional) | What was spent on other food and drink. |
| `payments` (optional) | For each that you've already made, a `date` and an `amount`. |

Reductions and payments may be in any order, and identical ones both count.

## Reference: the bill as JSON

    tmp/banquet --json examples/contract.json examples/event.json

That prints [examples/bill.json](examples/bill.json). Every field is always there, and the library's `Bill` has the same ones.

| Field | What it holds |
|-|-|
| `hall`, `upgrades`, `extras` | The charges for the hall, each ordered upgrade, and other food and drink. |
| `meals`, `nights` | How the meals, and each night's `rooms`, were settled. |
| `spending` | The `minimum`, what `counted` toward it, the `resale_credit` within that, and the `shortfall`. |
| `subtotal`, `total` | The bill before and after surcharges, with complimentary rooms off both. |
| `surcharges` | For each of `hall`, `food` and `rooms`, its `rates`, the `service` on its `sum`, and the `tax` on what's `taxed`. |
| `payments`, `paid`, `due`, `refund` | The payments, their sum, and what's left to pay or to get back. |
| `offers` | For each upgrade that wasn't ordered, the menu's price (`cost`) and what it would add to the total (`extra`), surcharges included. |
| `free_offers_extra` | What the offers that add nothing would add together. |

The meals and each night's rooms have the same fields, but only a room is ever resold or complimentary, so those fields are 0 for the meals. These four need explaining:

| Field | What it holds |
|-|-|
| `late` | The sum of the late reductions. |
| `complimentary` | The number of complimentary rooms. |
| `complimentary_credit` | Their worth, which is never negative, and hasn't been taken off `used_charge` or `shortfall_charge`. |
| `complimentary_from_shortfall` | The number in the night's warning, or 0 if it has none. |
