// How complimentary rooms reach the total, the minimum, the surcharges and the printed bill.
import ./banquet { Bill, price }
import ./booking { Block, Contract, Minimum }
import ./guarantees { OneIn, Usage }
import ./money { Amount }
import ./reductions { Deadline }
import ./samples { fewer_on, free_by, june, may, plain_contract, plain_event, printed }
import ./statement
import ./surcharges { Rates, Surcharges }
import ./upgrades { Offer }

fn contract(one_in: OneIn? = 10) -> Contract {
  Contract { ..plain_contract(), complimentary_one_in: one_in }
}

fn with_first_night(block: Block) -> Contract {
  var changed = contract()
  changed.nights[june(11)] = block
  changed
}

fn counts(bill: Bill) -> List<Int> { bill.nights.map(night => night.rooms.complimentary) }

fn complimentary_lines(bill: Bill) -> List<Text> {
  printed(bill).filter(line => line.starts_with("Complimentary"))
}

test "one room in ten comes off the bill, on a line of its own" {
  bill = price(contract(), plain_event())
  rooms = bill.nights[1].rooms
  expect rooms.used_charge == 3000
    and rooms.complimentary == 2
    and rooms.complimentary_credit == 300
  expect bill.subtotal == 6600 and bill.total == 6600
  expect statement.render(bill).starts_with("""
    Bill
      Hall                                            1,000.00
      Meals eaten                         40 x 50.00  2,000.00
      Rooms on 2027-06-11                10 x 100.00  1,000.00
      Complimentary rooms on 2027-06-11   1 x 100.00   -100.00
      Rooms on 2027-06-12                20 x 150.00  3,000.00
      Complimentary rooms on 2027-06-12   2 x 150.00   -300.00
      Total                                           6,600.00

    Meals
    """)
}

test "there are none unless the contract gives them and a night has enough rooms" {
  bill = price(contract(each(none, 25, Int.max_value())), plain_event())
  expect bill.total == 7000 and counts(bill) == [0, 0] and complimentary_lines(bill) == []
  expect bill.nights.all(night => night.rooms.complimentary_credit == 0)
}

test "what's left over doesn't carry to another night" {
  bill = price(contract(12), plain_event())
  expect complimentary_lines(bill) == ["Complimentary rooms on 2027-06-12 1 x 150.00 -150.00"]
  expect bill.total == 6850
}

test "rooms beyond the block earn too" {
  for (used, earned) in [(19, 1), (20, 2)] {
    bill = price(contract(), plain_event(Usage { used }))
    expect counts(bill) == [earned, 2] and bill.total == 7500
  }
}

test "released rooms earn nothing" {
  room_deadlines: List<Deadline> = [free_by(may(1), :percent(20))]
  second = Usage { reductions: [fewer_on(may(1), 4)], used: 16 }
  bill = price(Contract { ..contract(), room_deadlines }, plain_event(second: second))
  expect counts(bill) == [1, 1] and bill.total == 6150
}

test "a complimentary room carries no service or tax" {
  surcharges = Surcharges { rooms: Rates { service: 5, tax: 14.75 } }
  bill = price(Contract { ..contract(), surcharges }, plain_event())
  expect printed(bill).has("Service on rooms 5% of 3,600.00 180.00")
  expect printed(bill).has("Tax on rooms 14.75% of 3,780.00 557.55")
  expect bill.total == 7337.55
}

test "a complimentary room doesn't count toward the minimum" {
  bill = price(Contract { ..contract(), minimum: Minimum { amount: 7000 } }, plain_event())
  expect printed(bill).has("Charges that count 6,600.00")
  expect bill.spending.shortfall == 400 and bill.total == 7000
  expect bill.offers == [Offer { name: "cake", cost: 300, extra: 0 }]
}

test "nor does it come off a minimum that leaves out the rooms" {
  minimum = Minimum { amount: 3100, counts_rooms: false }
  bill = price(Contract { ..contract(), minimum }, plain_event())
  expect bill.spending.shortfall == 100 and bill.total == 6700
  expect bill.offers == [Offer { name: "cake", cost: 300, extra: 200 }]
}

test "a credit of zero has no sign" {
  bill = price(with_first_night(Block { booked: 10, price: 0 }), plain_event())
  expect complimentary_lines(bill)[0] == "Complimentary rooms on 2027-06-11 1 x 0.00 0.00"
  expect bill.total == 5700
}

test "every other room may be complimentary" {
  bill = price(contract(2), plain_event())
  expect complimentary_lines(bill)[1] == "Complimentary rooms on 2027-06-12 10 x 150.00 -1,500.00"
  expect bill.total == 5000
}

// If only used rooms earned, nine of the ten would cost 6,700.
test "an empty room doesn't raise the total by losing a complimentary one" {
  expect price(contract(), plain_event(Usage { used: each(0..=10) })).total == 6600
  expect printed(price(contract(), plain_event(Usage { used: 9 })))[3..6] == [
    "Rooms on 2027-06-11 9 x 100.00 900.00",
    "Room shortfall on 2027-06-11 1 x 100.00 100.00",
    "Complimentary rooms on 2027-06-11 1 x 100.00 -100.00",
  ]
}

test "a resold room earns nothing, and keeps its credit toward the minimum" {
  with_minimum = Contract { ..contract(), minimum: Minimum { amount: 7000 } }
  bill = price(with_minimum, plain_event(Usage { used: 9, resold: 1 }))
  expect counts(bill) == [0, 2] and bill.nights[0].rooms.short == 0
  expect bill.spending.resale_credit == 100 and bill.spending.shortfall == 300
  expect bill.total == 6900
}

test "a night is too large only if an amount that the bill shows is" {
  // Two of these fit in an amount, and three don't.
  dear = Amount.units(Int.max_value() / 5 * 2)
  lavish = Contract {
    ..with_first_night(Block { booked: 3, price: dear }),
    complimentary_one_in: 2,
  }

  expect price(lavish, plain_event(Usage { used: each(1, 2) })).total == dear + dear + 4500
  expect price(lavish, plain_event(Usage { used: each(0, 3) })) fails :too_large
}
