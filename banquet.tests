import ./samples { fewer_on, free_by, march }

// With everyone there it comes to 1,000 + 5,000 + 2,000, which is just the minimum.
fn contract() -> Contract {
  Contract {
    hall: 1000,
    meals: Guarantee { booked: 100, price: 50, deadlines: [free_by(march(10), :percent(20))] },
    nights: Map.of_pairs([
      (march(27), Block { booked: 10, price: 100 }),
      (march(28), Block { booked: 5, price: 200 }),
    ]),
    room_deadlines: [free_by(march(10), :percent(20))],
    minimum: Minimum { amount: 8000 },
    upgrades: Map.of_pairs([("wine", Upgrade.per_meal(10)), ("cake", Upgrade.flat(300))]),
  }
}

fn event(attended: Count, first_night: Usage = Usage { used: 10 }) -> Event {
  Event {
    attended,
    nights: Map.of_pairs([(march(27), first_night), (march(28), Usage { used: 5 })]),
  }
}

fn with_minimum(minimum: Minimum) -> Contract { Contract { ..contract(), minimum } }

test "a full house pays no shortfall" {
  bill = price(contract(), event(100))
  expect bill.total == 8000
  expect bill.spending == Spending { minimum: 8000, counted: 8000, resale_credit: 0, shortfall: 0 }
}

test "uneaten meals and empty rooms count toward the minimum" {
  bill = price(contract(), event(70, Usage { used: 6 }))
  expect bill.meals.shortfall_charge == 1500 and bill.nights[0].rooms.shortfall_charge == 400
  expect bill.spending.shortfall == 0 and bill.total == 8000
}

test "a free reduction lowers the guarantee but not the minimum" {
  smaller = Event { ..event(80), guest_reductions: [fewer_on(march(1), 20)] }
  bill = price(contract(), smaller)
  expect bill.meals.short == 0 and bill.spending.shortfall == 1000 and bill.total == 8000
  expect price(with_minimum(Minimum { amount: 0 }), smaller).total == 7000
  expect price(contract(), Event { ..smaller, extras: 300 }).spending.shortfall == 700
}

test "a resold room doesn't come back as a spending shortfall" {
  bill = price(contract(), event(100, Usage { used: 6, resold: 4 }))
  expect bill.nights[0].rooms.short == 0
  expect bill.spending.resale_credit == 400 and bill.spending.shortfall == 0
  expect bill.total == 7600
}

test "nor does a room that was released for free and then resold" {
  usage = Usage { reductions: [fewer_on(march(1), 2)], used: 8, resold: 2 }
  expect price(contract(), event(100, usage)).total == 7800
}

test "a minimum may leave out the hall or the rooms" {
  resold = event(100, Usage { used: 6, resold: 4 })
  no_hall = with_minimum(Minimum { amount: 8000, counts_hall: false })
  expect price(no_hall, resold).spending.shortfall == 1000

  no_rooms = with_minimum(Minimum { amount: 8000, counts_rooms: false })
  expect price(no_rooms, resold).spending
    == Spending { minimum: 8000, counted: 6000, resale_credit: 0, shortfall: 2000 }
}

test "each night stands alone" {
  var uneven = event(100, Usage { used: 12 })
  uneven.nights[march(28)] = Usage { used: 3 }
  expect price(contract(), uneven).nights.map(night => night.rooms.short) == [0, 2]
}

test "upgrades that are free one at a time may not be free together" {
  smaller = Event { ..event(80), guest_reductions: [fewer_on(march(1), 20)] }
  expect price(contract(), smaller).offers
    == [Offer { name: "wine", cost: 800, extra: 0 }, Offer { name: "cake", cost: 300, extra: 0 }]

  with_wine = price(contract(), Event { ..smaller, upgrades: Set.of(["wine"]) })
  expect with_wine.total == 8000
  expect with_wine.offers == [Offer { name: "cake", cost: 300, extra: 100 }]
  expect price(contract(), Event { ..smaller, upgrades: Set.of(["wine", "cake"]) }).total == 8100
}

test "money for uneaten meals can't also buy upgrades, which cover those meals too" {
  expect price(contract(), event(70)).offers[0] == Offer { name: "wine", cost: 1000, extra: 1000 }
}

test "an event that doesn't fit its contract is refused" {
  expect price(contract(), Event {
    ..event(0),
    guest_reductions: [fewer_on(march(1), 101)],
  }) fails :too_many_guests_dropped

  expect price(
    contract(),
    event(100, Usage { reductions: [fewer_on(march(1), 11)], used: 0 }),
  ) fails :too_many_rooms_dropped(Date { day: 27, .. })
  expect price(contract(), event(100, Usage { used: 0, resold: 11 })) fails :too_many_resold(Date {
    day: 27,
    ..,
  })

  expect price(contract(), Event { attended: 100 }) fails :night_not_reported(Date { day: 27, .. })
  expect price(Contract { ..contract(), nights: Map() }, event(100)) fails :night_not_booked(Date {
    day: 27,
    ..,
  })

  expect price(contract(), Event {
    ..event(100),
    upgrades: Set.of(["pony"]),
  }) fails :unknown_upgrade("pony")

  expect price(contract(), event(Int.max_value())) fails :too_large
}
