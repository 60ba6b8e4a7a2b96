// How surcharges and payments reach the total, the offers and the printed bill.
import ./banquet { Bill, price }
import ./booking { Block, Contract, Event, Minimum }
import ./guarantees { Guarantee, Usage }
import ./money { Money }
import ./payments { Payment }
import ./samples {
  date_of, empty_contract, extras_of, fewer_on, free_by, june, largest, may, printed,
}
import ./statement
import ./surcharges { Rates, Surcharges }
import ./upgrades { Menu, Offer, Upgrade }

fn contract() -> Contract {
  Contract {
    hall: 1000,
    meals: Guarantee { booked: 100, price: 50, deadlines: [free_by(may(1), :percent(20))] },
    nights: Map.of_pairs([(june(11), Block { booked: 10, price: 100 })]),
    minimum: Minimum { amount: 5000, counts_hall: false, counts_rooms: false },
    upgrades: Map.of_pairs([
      ("toast", Upgrade.per_meal(7.50)),
      ("prime rib", Upgrade.per_meal(14)),
    ]),
    surcharges: Surcharges {
      hall: Rates { tax: 8.875 },
      food: Rates { service: 22, tax: 8.875 },
      rooms: Rates { tax: 14.75 },
    },
  }
}

// 80 meals and 9 rooms are billed.
fn event() -> Event {
  Event {
    guest_reductions: [fewer_on(may(1), 30)],
    attended: 70,
    nights: Map.of_pairs([(june(11), Usage { used: 7, resold: 1 })]),
  }
}

fn with_toast() -> Event { Event { ..event(), upgrades: Set.of(["toast"]) } }

fn surcharge_lines(bill: Bill) -> List<Text> { printed(bill).filter(line => line.contains("% of")) }

test "each group has its own surcharges, and the spending shortfall has none" {
  bill = price(contract(), event())
  expect bill.spending.shortfall == 1000 and bill.subtotal == 6900 and bill.total == 8434.60
  expect bill.paid == 0 and bill.due == 8434.60 and bill.refund == 0
  expect not printed(bill).has("Payments")
  expect statement.render(bill).starts_with("""
    Bill
      Hall                                              1,000.00
      Meals eaten                           70 x 50.00  3,500.00
      Meal shortfall                        10 x 50.00    500.00
      Rooms on 2027-06-11                   7 x 100.00    700.00
      Room shortfall on 2027-06-11          2 x 100.00    200.00
      Spending shortfall                                1,000.00
      Tax on hall                   8.875% of 1,000.00     88.75
      Service on food                  22% of 4,000.00    880.00
      Tax on food                   8.875% of 4,880.00    433.10
      Tax on rooms                    14.75% of 900.00    132.75
      Total                                             8,434.60

    Meals
    """)
}

test "an offer keeps the menu's price, and adds its surcharges" {
  expect price(contract(), event()).offers == [
    Offer { name: "toast", cost: 600, extra: 196.97 },
    Offer { name: "prime rib", cost: 1120, extra: 487.67 },
  ]

  bill = price(contract(), with_toast())
  expect bill.surcharges.food.tax == 498.07 and bill.total == 8631.57
}

test "service that isn't taxed is left out of what's taxed" {
  var untaxed = contract()
  untaxed.surcharges.service_is_taxed = false
  bill = price(untaxed, Event { ..event(), extras: 212.40 })
  expect bill.spending.shortfall == 787.60 and bill.surcharges.food.service == 926.73
  expect printed(bill).has("Tax on food 8.875% of 4,212.40 373.85") and bill.total == 8422.08
}

test "a resale credit carries no surcharge" {
  bill = price(Contract { ..contract(), minimum: Minimum { amount: 7000 } }, event())
  expect bill.spending.resale_credit == 100 and bill.spending.shortfall == 1000
  expect bill.surcharges == price(contract(), event()).surcharges and bill.total == 8434.60
}

fn surcharging_shortfall(minimum: Minimum = contract().minimum) -> Contract {
  surcharges = Surcharges { ..contract().surcharges, on_spending_shortfall: true }
  Contract { ..contract(), minimum, surcharges }
}

test "a surcharged shortfall is in the food group, so an upgrade within it is still free" {
  bill = price(surcharging_shortfall(), event())
  expect printed(bill).has("Service on food 22% of 5,000.00 1,100.00")
  expect bill.surcharges.food.tax == 541.38 and bill.total == 8762.88
  expect extras_of(bill) == [0, 159.39] and printed(bill).has("toast 600.00 nothing")

  upgraded = price(surcharging_shortfall(), with_toast())
  expect upgraded.total == 8762.88 and extras_of(upgraded) == [956.35]
}

test "the shortfall can't be surcharged while rooms count toward the minimum, whatever the rates" {
  var refused = surcharging_shortfall(Minimum { amount: each(7000, 0.01) })
  refused.surcharges.food = each(refused.surcharges.food, Rates {})
  expect price(refused, event()) fails :surcharged_shortfall_with_rooms
}

test "it can be if there's no night or no minimum" {
  no_night = Contract { ..surcharging_shortfall(Minimum { amount: 7000 }), nights: Map() }
  bill = price(no_night, Event { ..event(), nights: Map() })
  expect bill.spending.shortfall == 2000 and bill.total == 9058.40 and extras_of(bill) == [0, 0]

  expect price(surcharging_shortfall(Minimum { amount: 0 }), event()).total == 7434.60
}

test "a group is rounded once, and not night by night" {
  var two_nights = Contract {
    ..empty_contract(),
    surcharges: Surcharges { rooms: Rates { tax: 5 } },
  }

  var stay = Event { attended: 0 }
  for day in [11, 12] {
    two_nights.nights[june(day)] = Block { booked: 1, price: 99.90 }
    stay.nights[june(day)] = Usage { used: 1 }
  }

  bill = price(two_nights, stay)
  expect surcharge_lines(bill) == ["Tax on rooms 5% of 199.80 9.99"] and bill.total == 209.79
}

test "a surcharge that rounds to nothing has no line, and a rate keeps the zeros that matter" {
  surcharges = Surcharges {
    hall: Rates { service: 100, tax: 0.05 },
    food: Rates { service: 0.001, tax: 10 },
  }

  bill =
    price(Contract { ..empty_contract(), hall: 10, surcharges }, Event { attended: 0, extras: 1 })
  expect surcharge_lines(bill) == [
    "Service on hall 100% of 10.00 10.00",
    "Tax on hall 0.05% of 20.00 0.01",
    "Tax on food 10% of 1.00 0.10",
  ]
}

test "a total or an offer that's too large with its surcharges is refused" {
  surcharges = Surcharges { hall: Rates { tax: 0.001 }, food: Rates { tax: 0.001 } }
  nobody = Event { attended: 0 }
  expect price(Contract { ..empty_contract(), hall: largest, surcharges }, nobody) fails :too_large

  upgrades: Menu = Map.of_pairs([("moon", Upgrade.flat(largest))])
  expect price(Contract { ..empty_contract(), upgrades, surcharges }, nobody) fails :too_large
}

test "an offer is quoted if what it adds fits, though the total with it wouldn't" {
  upgrades: Menu = Map.of_pairs([("moon", Upgrade.flat(largest))])
  bill = price(Contract { ..empty_contract(), upgrades }, Event { attended: 0, extras: largest })
  expect bill.total == largest and bill.offers[0].extra == largest
}

fn deposits() -> List<Payment> {
  [Payment { date: may(20), amount: 3000 }, Payment { date: date_of(2027, 1, 15), amount: 2000 }]
}

fn after_paying(payments: List<Payment>) -> Bill {
  price(contract(), Event { ..event(), payments })
}

test "payments are listed by date after the total, and change neither it nor the offers" {
  bill = after_paying(deposits())
  expect bill.paid == 5000 and bill.due == 3434.60 and bill.refund == 0
  expect bill.total == 8434.60 and bill.offers == price(contract(), event()).offers
  expect statement.render(bill).contains("""
      Total                                             8,434.60

    Payments
      2027-01-15    2,000.00
      2027-05-20    3,000.00
      Paid          5,000.00
      Still to pay  3,434.60

    Meals
    """)
}

test "a bill that's paid to the cent has 0.00 still to pay" {
  bill = after_paying(deposits() + [Payment { date: june(20), amount: 3434.60 }])
  expect bill.due == 0 and bill.refund == 0 and printed(bill).has("Still to pay 0.00")
  expect not statement.render(bill).contains("Refund due")
}

test "what's overpaid is refunded" {
  bill = after_paying(deposits() + [Payment { date: june(20), amount: 4000 }])
  expect bill.due == 0 and bill.refund == 565.40 and printed(bill).has("Refund due 565.40")
  expect not statement.render(bill).contains("Still to pay")

  expect printed(after_paying([Payment { date: june(20), amount: 8434.61 }])).has("Refund due 0.01")
}

test "payments on one date keep the event's order, and identical ones both count" {
  amounts: List<Money> = [5, 1, 5, 0, 3]
  bill = after_paying(amounts.map(amount => Payment { date: may(1), amount }))
  expect bill.payments.map(payment => payment.amount) == amounts and bill.paid == 14
}

test "a payment of nothing still has its section" {
  expect printed(after_paying([Payment { date: may(1), amount: 0 }])).has("Paid 0.00")
}

test "payments that are too large together are refused" {
  most = Payment { date: may(1), amount: largest }
  expect after_paying([most]).refund == largest - 8434.60
  expect after_paying([most, Payment { date: may(1), amount: 0.01 }]) fails :too_large
}
