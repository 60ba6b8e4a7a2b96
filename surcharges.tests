// How service and tax are rounded, and what they're charged on.
import ./banquet { price }
import ./bills { Bill }
import ./booking { Block, Contract, Event, Minimum }
import ./guarantees { Usage }
import ./money { TooLarge }
import ./samples {
  empty_contract, june, largest, ordering, printed, rises_of, surcharged_contract, surcharged_event,
}
import ./statement
import ./upgrades { Menu, Upgrade }

test "tax is on the sum plus its service, or on the sum alone" {
  rates = Rates { service: 22, tax: 8.875 }
  expect levy(rates, service_is_taxed: true, 4000)
    == Surcharge { rates, sum: 4000, service: 880, taxed: 4880, tax: 433.10 }
  expect levy(rates, service_is_taxed: false, 4000)
    == Surcharge { rates, sum: 4000, service: 880, taxed: 4000, tax: 355 }
}

test "half a cent goes up, and anything less goes down" {
  expect levy(Rates { service: 50 }, true, 0.01).service == 0.01
  expect levy(Rates { service: 49.999 }, true, 0.01).service == 0
  expect levy(Rates { tax: 50 }, true, 0.05).tax == 0.03
  expect levy(Rates { tax: 0.001 }, true, 500).tax == 0.01
  expect levy(Rates { tax: 0.001 }, true, 499.99).tax == 0
}

// Unrounded, the tax would be 80% of 1.5 cents, which comes to one cent.
test "the service is rounded before it's taxed" {
  expect levy(Rates { service: 50, tax: 80 }, true, 0.01).tax == 0.02
}

test "the largest amount is surcharged exactly, or else refused" {
  expect levy(Rates { service: 100, tax: 100 }, false, largest).tax == largest
  expect levy(Rates { tax: 8.875 }, true, largest).tax == 8_185_742_682_708_613.53
  expect levy(Rates { service: 0.001 }, true, largest) fails TooLarge {}
}

fn surcharge_lines(bill: Bill) -> List<Text> { printed(bill).filter(line => line.contains("% of")) }

test "each group has its own surcharges, and the spending shortfall has none" {
  bill = price(surcharged_contract(), surcharged_event())
  expect bill.spending.shortfall == 1000 and bill.subtotal == 6900 and bill.total == 8434.60
  expect bill.paid == 0 and bill.due == 8434.60 and bill.refund == 0
  expect not printed(bill).has("Payments")
  expect statement.render(bill).starts_with("""
    Bill
      Hall                                              1,000.00
      Meals eaten                           70 x 50.00  3,500.00
      Meal shortfall                        10 x 50.00    500.00
      Rooms on 2027-06-11                   7 x 100.00    700.00
      Room shortfall on 2027-06-11          2 x 100.00    200.00
      Spending shortfall                                1,000.00
      Tax on hall                   8.875% of 1,000.00     88.75
      Service on food                  22% of 4,000.00    880.00
      Tax on food                   8.875% of 4,880.00    433.10
      Tax on rooms                    14.75% of 900.00    132.75
      Total                                             8,434.60

    Meals
    """)
}

test "service that isn't taxed is left out of what's taxed" {
  var untaxed = surcharged_contract()
  untaxed.surcharges.service_is_taxed = false
  bill = price(untaxed, Event { ..surcharged_event(), extras: 212.40 })
  expect bill.spending.shortfall == 787.60 and bill.surcharges.food.service == 926.73
  expect printed(bill).has("Tax on food 8.875% of 4,212.40 373.85") and bill.total == 8422.08
}

test "a resale credit carries no surcharge" {
  bill = price(
    Contract { ..surcharged_contract(), minimum: Minimum { amount: 7000 } },
    surcharged_event(),
  )
  expect bill.spending.resale_credit == 100 and bill.spending.shortfall == 1000
  expect bill.surcharges == price(surcharged_contract(), surcharged_event()).surcharges
    and bill.total == 8434.60
}

fn surcharging_shortfall(minimum: Minimum = surcharged_contract().minimum) -> Contract {
  surcharges = Surcharges { ..surcharged_contract().surcharges, on_spending_shortfall: true }
  Contract { ..surcharged_contract(), minimum, surcharges }
}

test "a surcharged shortfall is in the food group, so an upgrade within it is still free" {
  bill = price(surcharging_shortfall(), surcharged_event())
  expect printed(bill).has("Service on food 22% of 5,000.00 1,100.00")
  expect bill.surcharges.food.tax == 541.38 and bill.total == 8762.88
  expect rises_of(bill) == [0, 159.39] and printed(bill).has("toast 600.00 nothing")

  upgraded = price(surcharging_shortfall(), ordering(["toast"], surcharged_event()))
  expect upgraded.total == 8762.88 and rises_of(upgraded) == [956.35]
}

test "the shortfall can't be surcharged while rooms count toward the minimum, whatever the rates" {
  var refused = surcharging_shortfall(Minimum { amount: each(7000, 0.01) })
  refused.surcharges.food = each(refused.surcharges.food, Rates {})
  expect price(refused, surcharged_event()) fails :surcharged_shortfall_with_rooms
}

test "it can be if there's no night or no minimum" {
  no_night = Contract { ..surcharging_shortfall(Minimum { amount: 7000 }), nights: Map() }
  bill = price(no_night, Event { ..surcharged_event(), nights: Map() })
  expect bill.spending.shortfall == 2000 and bill.total == 9058.40 and rises_of(bill) == [0, 0]

  expect price(surcharging_shortfall(Minimum { amount: 0 }), surcharged_event()).total == 7434.60
}

test "a group is rounded once, and not night by night" {
  var two_nights = Contract {
    ..empty_contract(),
    surcharges: Surcharges { rooms: Rates { tax: 5 } },
  }

  var stay = Event { attended: 0 }
  for day in [11, 12] {
    two_nights.nights[june(day)] = Block { booked: 1, price: 99.90 }
    stay.nights[june(day)] = Usage { used: 1 }
  }

  bill = price(two_nights, stay)
  expect surcharge_lines(bill) == ["Tax on rooms 5% of 199.80 9.99"] and bill.total == 209.79
}

test "a surcharge that rounds to nothing has no line, and a rate keeps the zeros that matter" {
  surcharges = Surcharges {
    hall: Rates { service: 100, tax: 0.05 },
    food: Rates { service: 0.001, tax: 10 },
  }

  bill =
    price(Contract { ..empty_contract(), hall: 10, surcharges }, Event { attended: 0, extras: 1 })
  expect surcharge_lines(bill) == [
    "Service on hall 100% of 10.00 10.00",
    "Tax on hall 0.05% of 20.00 0.01",
    "Tax on food 10% of 1.00 0.10",
  ]
}

test "a total or an offer that's too large with its surcharges is refused" {
  surcharges = Surcharges { hall: Rates { tax: 0.001 }, food: Rates { tax: 0.001 } }
  nobody = Event { attended: 0 }
  expect price(Contract { ..empty_contract(), hall: largest, surcharges }, nobody) fails :too_large

  upgrades: Menu = Map.of_pairs([("moon", Upgrade.flat(largest))])
  expect price(Contract { ..empty_contract(), upgrades, surcharges }, nobody) fails :too_large
}
