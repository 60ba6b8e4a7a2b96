// What the upgrades that weren't ordered would add, by themselves and together.
import ./banquet { price }
import ./bills { Bill }
import ./booking { Contract, Event, Minimum }
import ./samples {
  april, empty_contract, fewer_on, free_by, largest, march, may, minimum_contract, minimum_event,
  ordering, plain_contract, plain_event, printed, rises_of, section, surcharged_contract,
  surcharged_event,
}
import ./statement
import ./surcharges { Rates }
import ./upgrades { Upgrade }

test "an upgrade is free up to the last cent that's owed anyway" {
  menu: Menu = Map.of_pairs([("wine", Upgrade.per_meal(2.50)), ("cake", Upgrade.flat(100.01))])
  tab = FoodTab { surcharges: Surcharges {}, food_group: 0, shortfall: 100 }
  expect quote(menu, Set(), 40, tab).map(offer => offer.is_free()) == [true, false]
  expect quote(menu, Set.of(["wine"]), 40, tab)
    == [Offer { name: "cake", cost: 100.01, extra: 0.01 }]
}

test "upgrades that are free one at a time may not be free together" {
  smaller = Event { ..minimum_event(80), guest_reductions: [fewer_on(march(1), 20)] }
  expect price(minimum_contract(), smaller).offers
    == [Offer { name: "wine", cost: 800, extra: 0 }, Offer { name: "cake", cost: 300, extra: 0 }]

  with_wine = price(minimum_contract(), ordering(["wine"], smaller))
  expect with_wine.total == 8000
  expect with_wine.offers == [Offer { name: "cake", cost: 300, extra: 100 }]
  expect price(minimum_contract(), ordering(["wine", "cake"], smaller)).total == 8100
}

test "money for uneaten meals can't also buy upgrades, which cover those meals too" {
  expect price(minimum_contract(), minimum_event(70)).offers[0]
    == Offer { name: "wine", cost: 1000, extra: 1000 }
}

test "with no meal to bill, a per-meal upgrade is offered at nothing" {
  var contract = plain_contract()
  contract.meals.deadlines = [free_by(may(1), :count(100))]
  contract.upgrades["prime rib"] = Upgrade.per_meal(10)
  event = Event { ..plain_event(), guest_reductions: [fewer_on(april(1), 40)], attended: 0 }

  bill = price(contract, event)
  expect section(bill, "Meals")[1].ends_with(", 40 released free (up to 100 allowed)")
  expect printed(bill).has("Meals eaten 0 x 50.00 0.00") and bill.total == 5000
  expect printed(bill).last() == "prime rib 0.00 nothing"
}

test "an offer keeps the menu's price, and adds its surcharges" {
  expect price(surcharged_contract(), surcharged_event()).offers == [
    Offer { name: "toast", cost: 600, extra: 196.97 },
    Offer { name: "prime rib", cost: 1120, extra: 487.67 },
  ]

  bill = price(surcharged_contract(), ordering(["toast"], surcharged_event()))
  expect bill.surcharges.food.tax == 498.07 and bill.total == 8631.57
}

test "an offer is quoted if what it adds fits, though the total with it wouldn't" {
  upgrades: Menu = Map.of_pairs([("moon", Upgrade.flat(largest))])
  bill = price(Contract { ..empty_contract(), upgrades }, Event { attended: 0, extras: largest })
  expect bill.total == largest and bill.offers[0].extra == largest
}

fn with_coffee_bar(minimum: Money) -> Contract {
  var changed = Contract { ..plain_contract(), minimum: Minimum { amount: minimum } }
  changed.upgrades["coffee bar"] = Upgrade.flat(280)
  changed
}

fn upgrades_end(bill: Bill) -> Text? { section(bill, "Upgrades, each by itself").last() }

test "the bill ends with what the free upgrades would add together" {
  bill = price(with_coffee_bar(7300), plain_event())
  expect bill.total == 7300 and bill.free_offers_extra == 280
  expect price(with_coffee_bar(7300), ordering(["cake", "coffee bar"], plain_event())).total == 7580
  expect statement.render(bill).ends_with("""
    Upgrades, each by itself
                   Price  Adds to the bill
      cake        300.00           nothing
      coffee bar  280.00           nothing
      Together, those that add nothing would add 280.00

    """)
}

test "it warns of a single cent, but not if they're free together too" {
  over = price(with_coffee_bar(7579.99), plain_event())
  expect upgrades_end(over) == "Together, those that add nothing would add 0.01"

  within = price(with_coffee_bar(7580), plain_event())
  expect within.free_offers_extra == 0
  expect upgrades_end(within) == "coffee bar  280.00           nothing"
}

test "an upgrade that's been ordered isn't among the free ones" {
  bill = price(with_coffee_bar(7300), ordering(["cake"], plain_event()))
  expect bill.free_offers_extra == 0
  expect upgrades_end(bill) == "coffee bar  280.00            280.00"
}

test "the warning includes surcharges, and leaves out an upgrade that isn't free" {
  var served = Contract {
    ..with_coffee_bar(0),
    minimum: Minimum { amount: 3300, counts_rooms: false },
    surcharges: Surcharges { food: Rates { service: 20 }, on_spending_shortfall: true },
  }

  served.upgrades["prime rib"] = Upgrade.per_meal(10)
  bill = price(served, plain_event())
  expect bill.total == 7760 and rises_of(bill) == [0, 0, 120]
  expect upgrades_end(bill) == "Together, those that add nothing would add 336.00"
}

// A party with nothing but a minimum, and a menu of `count` upgrades at one price.
fn only_upgrades(count: Int, cost: Money, minimum: Money, food: Rates = Rates {}) -> Bill {
  var menu_only = Contract {
    ..empty_contract(),
    minimum: Minimum { amount: minimum },
    surcharges: Surcharges { food },
  }

  for i in 0..count { menu_only.upgrades["{i}"] = Upgrade.flat(cost) }
  price(menu_only, Event { attended: 0 })
}

test "taxes that each round to nothing may come to a cent, however large the shortfall" {
  bill = only_upgrades(2, cost: 0.04, minimum: 1000, food: Rates { tax: 10 })
  expect rises_of(bill) == [0, 0]
  expect upgrades_end(bill) == "Together, those that add nothing would add 0.01"
}

test "the bill is refused if what they'd add together is too large, but not if just their prices are" {
  expect upgrades_end(only_upgrades(2, cost: largest, minimum: largest))
    == "Together, those that add nothing would add 92,233,720,368,547,758.07"
  expect only_upgrades(3, cost: largest, minimum: largest) fails :too_large
}
