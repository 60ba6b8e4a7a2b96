#!/bin/sh
# Adds the library to a new project, as its users would, and prices a banquet from there.
set -eu

library=$(cd "$(dirname "$0")/.." && pwd)
scratch=$(mktemp -d)
trap 'rm -rf "$scratch"' EXIT

stet new "$scratch/planner" tool empty
cd "$scratch/planner"
stet add "$library" family/banquet

cat > src/caller.stet <<'END'
import json
import time { Date }
import family/banquet {
  Bill, Block, Contract, Event, Guarantee, Minimum, Night, Offer, OneIn, Payment, Rates, Refusal,
  Spending, Surcharges, Upgrade, Usage,
}
import family/banquet/statement

test "another project can price a banquet, print its bill and tell why it was refused" {
  night = Date.of(2027, 6, 12) else panic("that's a date")
  contract = Contract {
    hall: 100,
    meals: Guarantee { booked: 10, price: 20, deadlines: [] },
    nights: Map.of_pairs([(night, Block { booked: 3, price: 50 })]),
    minimum: Minimum { amount: 500 },
    upgrades: Map.of_pairs([("cake", Upgrade.flat(50))]),
  }

  event = Event { attended: 7, nights: Map.of_pairs([(night, Usage { used: 1, resold: 1 })]) }
  bill = banquet.price(contract, event)
  expect bill.total == 450 and bill.nights[0].rooms.short == 1
  expect bill.offers[0].is_free()
  expect statement.render(bill).contains("450.00")
  expect banquet.price(contract, Event { attended: 7 }) fails :night_not_reported(_)

  // Callers reach these through banquet.stet, whichever file declares them.
  expect json.decode_strict<Bill>(json.encode(bill)) == bill
  expect bill.nights == [Night { date: night, rooms: bill.nights[0].rooms }]
  expect bill.spending == Spending { minimum: 500, counted: 450, resale_credit: 50, shortfall: 50 }
  expect bill.offers == [Offer { name: "cake", cost: 50, extra: 0 }] and OneIn.of(1) is none
  expect "{Refusal.too_large}" == "an amount is too large to work out exactly"

  taxed = Contract { ..contract, surcharges: Surcharges { hall: Rates { tax: 8.875 } } }
  paid = banquet.price(taxed, Event { ..event, payments: [Payment { date: night, amount: 400 }] })
  expect paid.subtotal == 450 and paid.surcharges.hall.tax == 8.88 and paid.due == 58.88

  generous = banquet.price(Contract { ..contract, complimentary_one_in: 2 }, event)
  expect generous.nights[0].rooms.complimentary == 1 and generous.spending.shortfall == 100
}
END

# The README's example has to work there too.
sed -n '/^```stet$/,/^```$/p' "$library/README.md" | grep -v '^```' > src/readme.stet

stet test src/caller.stet
stet test src/readme.stet
