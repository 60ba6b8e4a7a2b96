// How the bill is laid out, and how its amounts and names are written.
import ./booking { Block, Minimum }
import ./guarantees { Guarantee, Usage }
import ./samples {
  april, empty_contract, fewer_on, free_by, largest, march, may, plain_contract, plain_event,
  printed,
}
import ./upgrades { Upgrade }

test "a single meal, room or cent is never left off the bill" {
  contract = Contract {
    hall: 0.01,
    meals: Guarantee { booked: 3, price: 0.01, deadlines: [free_by(march(10), :percent(50))] },
    nights: Map.of_pairs([(march(27), Block { booked: 3, price: 0.01 })]),
    minimum: Minimum { amount: 0.11 },
    upgrades: Map.of_pairs([
      ("mints", Upgrade.flat(0.01)),
      ("lemon", Upgrade.per_meal(0.01)),
      ("candle", Upgrade.flat(0.01)),
      ("straws", Upgrade.flat(0.02)),
      ("napkins", Upgrade.flat(1)),
    ]),
  }

  event = Event {
    guest_reductions: [fewer_on(march(1), 1)],
    attended: 1,
    nights: Map.of_pairs([(march(27), Usage { used: 1, resold: 1 })]),
    upgrades: Set.of(["lemon", "mints"]),
    extras: 0.01,
  }

  expect render(banquet.price(contract, event)) == """
    Bill
      Hall                                    0.01
      Meals eaten                   1 x 0.01  0.01
      Meal shortfall                1 x 0.01  0.01
      Upgrade: lemon                          0.02
      Upgrade: mints                          0.01
      Other food and drink                    0.01
      Rooms on 2027-03-27           1 x 0.01  0.01
      Room shortfall on 2027-03-27  1 x 0.01  0.01
      Spending shortfall                      0.01
      Total                                   0.10

    Meals
      3 booked
      By 2027-03-10: 1 fewer in all, 1 released free (up to 1 allowed)
      2 guaranteed, 1 used, 1 short

    Rooms on 2027-03-27
      3 booked
      3 guaranteed, 1 used, 1 resold, 1 short

    Spending
      Minimum                  0.11
      Charges that count       0.09
      Credit for resold rooms  0.01
      Shortfall                0.01

    Upgrades, each by itself
               Price  Adds to the bill
      candle    0.01           nothing
      straws    0.02              0.01
      napkins   1.00              0.99

    """
}

test "a night's section has its deadlines, its late reductions, its counts and its warning" {
  contract = Contract {
    ..plain_contract(),
    room_deadlines: [free_by(april(1), :count(2)), free_by(may(1), :percent(10))],
    complimentary_one_in: 5,
  }

  second = Usage { reductions: [fewer_on(march(1), 5), fewer_on(may(2), 3)], used: 9, resold: 1 }
  bill = banquet.price(contract, plain_event(second: second))
  expect bill.total == 5600
  expect samples.section(bill, "Rooms on 2027-06-12") == [
    "20 booked",
    "By 2027-04-01: 5 fewer in all, 2 released free (up to 2 allowed)",
    "By 2027-05-01: 5 fewer in all, 2 released free (up to 2 allowed)",
    "After 2027-05-01: 3 fewer, 0 released free",
    "16 guaranteed, 9 used, 1 resold, 6 short",
    "Complimentary only if the hotel counts the shortfall: 2 x 150.00",
  ]
}

test "an upgrade's name is printed whole, and as the contract spells it" {
  ordered = "Crème Brûlée for Great-Grandma's 100th, with \"Sparklers\" (10 × 10)"
  offered = "Crème Brûlée for Great-Grandma's 100th, with Berries & 寿 in Chocolate"
  contract = Contract {
    ..empty_contract(),
    upgrades: Map.of_pairs([(ordered, Upgrade.flat(2)), (offered, Upgrade.flat(3))]),
  }

  spaced = printed(banquet.price(contract, Event { attended: 0, upgrades: Set.of([ordered]) }))
  expect spaced.has("Upgrade: {ordered} 2.00") and spaced.has("{offered} 3.00 3.00")
}

test shown {
  -1000   => "-1,000.00"
  -100    => "-100.00"
  -0.01   => "-0.01"
  0       => "0.00"
  999.99  => "999.99"
  1000    => "1,000.00"
  largest => "92,233,720,368,547,758.07"
}

test "an amount reads back to the cent" (amount: Amount) {
  expect shown(amount).replace(",", "").replace(".", "").to_int() == amount.units
}
