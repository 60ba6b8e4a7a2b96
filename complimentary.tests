// Which rooms are complimentary, what they take off the bill, and when it warns of them.
import ./banquet { price }
import ./bills { Bill }
import ./booking { Block, Contract, Minimum }
import ./guarantees { settle }
import ./money { Amount }
import ./offers { Offer }
import ./reductions { Deadline }
import ./samples {
  fewer_on, free_by, june, march, may, plain_contract, plain_event, printed, section, twenty_rooms,
}
import ./statement
import ./surcharges { Rates, Surcharges }

fn giving_one_in(rooms: OneIn?) -> Contract {
  Contract { ..plain_contract(), complimentary_one_in: rooms }
}

fn with_first_night(block: Block) -> Contract {
  var changed = giving_one_in(10)
  changed.nights[june(11)] = block
  changed
}

fn counts(bill: Bill) -> List<Int> { bill.nights.map(night => night.rooms.complimentary) }

fn complimentary_lines(bill: Bill) -> List<Text> {
  printed(bill).filter(line => line.starts_with("Complimentary"))
}

fn awarded(guarantee: Guarantee, usage: Usage, one_in: OneIn?) -> Settlement {
  var rooms = settle(guarantee, usage)
  award(edit rooms, one_in)
  rooms
}

test "each full ten rooms earn a complimentary one, which changes neither charge" {
  settled = awarded(twenty_rooms(), Usage { used: 29 }, one_in: 10)
  expect settled.complimentary == 2 and settled.complimentary_credit == 300
  expect settled.used_charge == 4350 and settled.short == 0 and settled.charge() == 4050
  expect awarded(twenty_rooms(), Usage { used: 29 }, one_in: none).complimentary == 0
}

test "a room shortfall earns too, but a released or a resold room doesn't" {
  settled = awarded(twenty_rooms(), Usage { used: 19 }, one_in: 10)
  expect settled.complimentary == 2 and settled.shortfall_charge == 150 and settled.charge() == 2700

  released = Usage { reductions: [fewer_on(march(1), 1)], used: 19 }
  resold = Usage { used: 19, resold: 1 }
  expect awarded(twenty_rooms(), each(released, resold), one_in: 10).complimentary == 1
}

test "a shortfall that costs nothing earns nothing" {
  free_block = Guarantee { ..twenty_rooms(), price: 0 }
  expect awarded(free_block, Usage { used: 19 }, one_in: 10).complimentary == 1
}

test "one room in ten comes off the bill, on a line of its own" {
  bill = price(giving_one_in(10), plain_event())
  rooms = bill.nights[1].rooms
  expect rooms.used_charge == 3000
    and rooms.complimentary == 2
    and rooms.complimentary_credit == 300
  expect bill.subtotal == 6600 and bill.total == 6600
  expect statement.render(bill).starts_with("""
    Bill
      Hall                                            1,000.00
      Meals eaten                         40 x 50.00  2,000.00
      Rooms on 2027-06-11                10 x 100.00  1,000.00
      Complimentary rooms on 2027-06-11   1 x 100.00   -100.00
      Rooms on 2027-06-12                20 x 150.00  3,000.00
      Complimentary rooms on 2027-06-12   2 x 150.00   -300.00
      Total                                           6,600.00

    Meals
    """)
}

test "there are none unless the contract gives them and a night has enough rooms" {
  bill = price(giving_one_in(each(none, 25, Int.max_value())), plain_event())
  expect bill.total == 7000 and counts(bill) == [0, 0] and complimentary_lines(bill) == []
  expect bill.nights.all(night => night.rooms.complimentary_credit == 0)
}

test "what's left over doesn't carry to another night" {
  bill = price(giving_one_in(12), plain_event())
  expect complimentary_lines(bill) == ["Complimentary rooms on 2027-06-12 1 x 150.00 -150.00"]
  expect bill.total == 6850
}

test "rooms beyond the block earn too" {
  for (used, earned) in [(19, 1), (20, 2)] {
    bill = price(giving_one_in(10), plain_event(Usage { used }))
    expect counts(bill) == [earned, 2] and bill.total == 7500
  }
}

test "released rooms earn nothing" {
  room_deadlines: List<Deadline> = [free_by(may(1), :percent(20))]
  second = Usage { reductions: [fewer_on(may(1), 4)], used: 16 }
  bill = price(Contract { ..giving_one_in(10), room_deadlines }, plain_event(second: second))
  expect counts(bill) == [1, 1] and bill.total == 6150
}

test "a complimentary room carries no service or tax" {
  surcharges = Surcharges { rooms: Rates { service: 5, tax: 14.75 } }
  bill = price(Contract { ..giving_one_in(10), surcharges }, plain_event())
  expect printed(bill).has("Service on rooms 5% of 3,600.00 180.00")
  expect printed(bill).has("Tax on rooms 14.75% of 3,780.00 557.55")
  expect bill.total == 7337.55
}

test "a complimentary room doesn't count toward the minimum" {
  bill = price(Contract { ..giving_one_in(10), minimum: Minimum { amount: 7000 } }, plain_event())
  expect printed(bill).has("Charges that count 6,600.00")
  expect bill.spending.shortfall == 400 and bill.total == 7000
  expect bill.offers == [Offer { name: "cake", cost: 300, extra: 0 }]
}

test "nor does it come off a minimum that leaves out the rooms" {
  minimum = Minimum { amount: 3100, counts_rooms: false }
  bill = price(Contract { ..giving_one_in(10), minimum }, plain_event())
  expect bill.spending.shortfall == 100 and bill.total == 6700
  expect bill.offers == [Offer { name: "cake", cost: 300, extra: 200 }]
}

test "an empty room on a night that's priced at 0 is still a shortfall, but earns nothing" {
  bill = price(with_first_night(Block { booked: 10, price: 0 }), plain_event(Usage { used: 9 }))
  expect printed(bill).has("Room shortfall on 2027-06-11 1 x 0.00 0.00") and bill.total == 5700
  expect complimentary_lines(bill) == ["Complimentary rooms on 2027-06-12 2 x 150.00 -300.00"]
}

test "a complimentary room that's worth nothing has no minus sign" {
  bill = price(with_first_night(Block { booked: 10, price: 0 }), plain_event())
  expect complimentary_lines(bill)[0] == "Complimentary rooms on 2027-06-11 1 x 0.00 0.00"
  expect bill.total == 5700
}

test "every other room may be complimentary" {
  bill = price(giving_one_in(2), plain_event())
  expect complimentary_lines(bill)[1] == "Complimentary rooms on 2027-06-12 10 x 150.00 -1,500.00"
  expect bill.total == 5000
}

// If only used rooms earned, nine of the ten would cost 6,700.
test "an empty room doesn't raise the total by losing a complimentary one" {
  expect price(giving_one_in(10), plain_event(Usage { used: each(0..=10) })).total == 6600
  expect printed(price(giving_one_in(10), plain_event(Usage { used: 9 })))[3..6] == [
    "Rooms on 2027-06-11 9 x 100.00 900.00",
    "Room shortfall on 2027-06-11 1 x 100.00 100.00",
    "Complimentary rooms on 2027-06-11 1 x 100.00 -100.00",
  ]
}

test "a resold room earns nothing, and keeps its credit toward the minimum" {
  with_minimum = Contract { ..giving_one_in(10), minimum: Minimum { amount: 7000 } }
  bill = price(with_minimum, plain_event(Usage { used: 9, resold: 1 }))
  expect counts(bill) == [0, 2] and bill.nights[0].rooms.short == 0
  expect bill.spending.resale_credit == 100 and bill.spending.shortfall == 300
  expect bill.total == 6900
}

test "a night is too large only if an amount that the bill shows is" {
  // Two of these fit in an amount, and three don't.
  dear = Amount.units(Int.max_value() / 5 * 2)
  lavish = Contract {
    ..with_first_night(Block { booked: 3, price: dear }),
    complimentary_one_in: 2,
  }

  expect price(lavish, plain_event(Usage { used: each(1, 2) })).total == dear + dear + 4500
  expect price(lavish, plain_event(Usage { used: each(0, 3) })) fails :too_large
}

fn from_shortfall(bill: Bill) -> List<Int> {
  bill.nights.map(night => night.rooms.complimentary_from_shortfall)
}

test "a night warns of complimentary rooms that only its shortfall earned" {
  bill = price(giving_one_in(10), plain_event(Usage { used: 0 }, Usage { used: 0 }))
  expect bill.total == 6600 and from_shortfall(bill) == [1, 2]
  expect section(bill, "Rooms on 2027-06-11") == [
    "10 booked",
    "10 guaranteed, 0 used, 10 short",
    "Complimentary only if the hotel counts the shortfall: 1 x 100.00",
  ]
  expect section(bill, "Rooms on 2027-06-12").last()
    == "Complimentary only if the hotel counts the shortfall: 2 x 150.00"
}

test "the warning leaves out the complimentary rooms that used rooms earned" {
  bill = price(giving_one_in(10), plain_event(second: Usage { used: 15 }))
  expect bill.total == 6600 and bill.nights[1].rooms.complimentary == 2
  expect from_shortfall(bill) == [0, 1]
  expect section(bill, "Rooms on 2027-06-11").last() == "10 guaranteed, 10 used, 0 short"
  expect section(bill, "Rooms on 2027-06-12").last()
    == "Complimentary only if the hotel counts the shortfall: 1 x 150.00"
}

test "a shortfall that earned nothing gets no warning" {
  bill = price(giving_one_in(12), plain_event(second: Usage { used: 15 }))
  expect bill.total == 6850 and bill.nights[1].rooms.complimentary == 1
  expect from_shortfall(bill) == [0, 0]
  expect section(bill, "Rooms on 2027-06-12").last() == "20 guaranteed, 15 used, 5 short"
}

test "nor does a shortfall on a night that's priced at 0" {
  free_night = with_first_night(Block { booked: 10, price: 0 })
  bill = price(free_night, plain_event(Usage { used: 9 }))
  expect bill.total == 5700 and not statement.render(bill).contains("only if")
  expect from_shortfall(bill) == [0, 0]
}
