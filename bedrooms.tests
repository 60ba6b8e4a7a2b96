// How the nights are settled: resold rooms, reductions around a night's date, and their order.
import ./banquet { price }
import ./bills { Bill }
import ./booking { Minimum }
import ./guarantees { Guarantee, Usage }
import ./offers { Offer }
import ./reductions { Reduction }
import ./samples {
  fewer_on, free_by, june, march, may, minimum_contract, minimum_event, plain_contract, plain_event,
  printed,
}
import ./statement
import ./upgrades { Upgrade }

// With every room used it comes to 1,000 + 5,000 + 1,000, which is 1,000 under the minimum.
fn one_night() -> Contract {
  Contract {
    hall: 1000,
    meals: Guarantee { booked: 100, price: 50, deadlines: [] },
    nights: Map.of_pairs([(june(11), Block { booked: 10, price: 100 })]),
    minimum: Minimum { amount: 8000 },
  }
}

fn with_second_night(take contract: Contract) -> Contract {
  contract.nights[june(12)] = Block { booked: 10, price: 150 }
  contract
}

// Every guest comes, and the nights begin on June 11.
fn stay(nights: [Usage]) -> Event {
  var event = Event { attended: 100 }
  for i, usage in nights { event.nights[june(11 + i)] = usage }
  event
}

fn prints(bill: Bill, line: Str) -> Bool { statement.render(bill).contains("\n  {line}\n") }

test "a resold room doesn't come back as a spending shortfall" {
  bill = price(minimum_contract(), minimum_event(100, Usage { used: 6, resold: 4 }))
  expect bill.nights[0].rooms.short == 0
  expect bill.spending.resale_credit == 400 and bill.spending.shortfall == 0
  expect bill.total == 7600
}

test "nor does a room that was released for free and then resold" {
  usage = Usage { reductions: [fewer_on(march(1), 2)], used: 8, resold: 2 }
  expect price(minimum_contract(), minimum_event(100, usage)).total == 7800
}

test "a room that the family slept in isn't credited as resold" {
  bill = price(one_night(), stay([Usage { used: 10, resold: 10 }]))
  expect bill.total == 8000
  expect bill.spending.resale_credit == 0 and bill.spending.shortfall == 1000
  expect bill.nights[0].rooms.resold == 10
  expect prints(bill, "10 guaranteed, 10 used, 10 resold (0 counted), 0 short")
}

test "resold rooms count up to the number that the family didn't use" {
  for (resold, line) in [
    (5, "10 guaranteed, 7 used, 5 resold (3 counted), 0 short"),
    (3, "10 guaranteed, 7 used, 3 resold, 0 short"),
  ] {
    bill = price(one_night(), stay([Usage { used: 7, resold }]))
    expect bill.spending.resale_credit == 300 and bill.spending.shortfall == 1000
    expect bill.total == 7700 and prints(bill, line)
  }
}

test "a family that takes more than its block gets no credit, and isn't refused" {
  bill = price(one_night(), stay([Usage { used: 12, resold: 2 }]))
  expect bill.spending.resale_credit == 0 and bill.spending.shortfall == 800
  expect bill.total == 8000
  expect prints(bill, "10 guaranteed, 12 used, 2 resold (0 counted), 0 short")
}

test "the whole block may be resold, but no more" {
  expect price(one_night(), stay([Usage { used: 0, resold: 10 }])).nights[0].rooms.short == 0
  expect price(one_night(), stay([Usage { used: 0, resold: 11 }])) fails :too_many_resold(_)
}

test "released rooms are among those that count as resold" {
  contract = Contract { ..one_night(), room_deadlines: [free_by(may(12), :count(4))] }
  bill = price(contract, stay([Usage { reductions: [fewer_on(may(1), 4)], used: 5, resold: 5 }]))
  expect bill.spending.resale_credit == 500 and bill.spending.shortfall == 1000
  expect bill.total == 7500 and prints(bill, "6 guaranteed, 5 used, 5 resold, 0 short")
}

test "resold rooms are counted night by night, and offers follow the shortfall" {
  contract = Contract {
    ..with_second_night(one_night()),
    minimum: Minimum { amount: 10_000 },
    upgrades: Map.of_pairs([("band", Upgrade.flat(1400))]),
  }

  bill = price(contract, stay([Usage { used: 10, resold: 4 }, Usage { used: 4, resold: 2 }]))
  expect bill.nights[1].rooms.shortfall_charge == 600
  expect bill.spending.resale_credit == 300 and bill.spending.shortfall == 1500
  expect bill.total == 9700 and bill.offers == [Offer { name: "band", cost: 1400, extra: 0 }]
}

test "the bill says how many counted even if rooms don't count toward a minimum" {
  minimum = each(Minimum { amount: 8000, counts_rooms: false }, Minimum { amount: 0 })
  bill = price(Contract { ..one_night(), minimum }, stay([Usage { used: 7, resold: 5 }]))
  expect prints(bill, "10 guaranteed, 7 used, 5 resold (3 counted), 0 short")
}

// There's no minimum, and the rooms' one deadline is the day after the first night.
fn late_deadline() -> Contract {
  Contract {
    ..one_night(),
    room_deadlines: [free_by(june(12), :count(4))],
    minimum: Minimum { amount: 0 },
  }
}

test "a reduction that's dated after its night is refused, whatever its number or the deadlines" {
  contract = each(late_deadline(), Contract { ..late_deadline(), room_deadlines: [] })
  reductions: List<Reduction> = [fewer_on(june(12), each(4, 0))]
  event = stay([Usage { reductions, used: 6 }])
  expect price(contract, event) fails :reduction_after_night(Date { month: 6, day: 11, .. })
}

test "a reduction on the night itself uses the allowance of a later deadline" {
  bill = price(late_deadline(), stay([Usage { reductions: [fewer_on(june(11), 4)], used: 6 }]))
  expect bill.nights[0].rooms.released == 4 and bill.total == 6600
}

test "a reduction is judged by its own night, and not by an earlier one" {
  second = Usage { reductions: [fewer_on(june(12), 4)], used: 6 }
  bill = price(with_second_night(late_deadline()), stay([Usage { used: 6 }, second]))
  expect bill.nights.map(night => night.rooms.short) == [4, 0] and bill.total == 7900
}

test "a guest reduction may be dated after the nights" {
  event = Event { ..stay([Usage { used: 10 }]), guest_reductions: [fewer_on(june(12), 4)] }
  expect price(late_deadline(), event).total == 7000
}

test "each night stands alone" {
  var uneven = minimum_event(100, Usage { used: 12 })
  uneven.nights[march(28)] = Usage { used: 3 }
  expect price(minimum_contract(), uneven).nights.map(night => night.rooms.short) == [0, 2]
}

test "the nights are in the contract's order, and not the event's or the calendar's" {
  nights = Map.of_pairs([
    (june(12), Block { booked: 20, price: 150 }),
    (june(11), Block { booked: 10, price: 100 }),
  ])

  bill = price(Contract { ..plain_contract(), nights }, plain_event())
  expect bill.total == 7000
  expect printed(bill).filter(line => line.starts_with("Rooms on")) == [
    "Rooms on 2027-06-12 20 x 150.00 3,000.00",
    "Rooms on 2027-06-11 10 x 100.00 1,000.00",
    "Rooms on 2027-06-12",
    "Rooms on 2027-06-11",
  ]
}
