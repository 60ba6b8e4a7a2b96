// What the bill says where its total alone would give a family the wrong idea.
import ./banquet { Bill, price }
import ./booking { Block, Contract, Event }
import ./guarantees { Guarantee, OneIn, Usage }
import ./samples { june }
import ./statement
import ./upgrades { Upgrade }

// With every room used, it comes to 1,000 + 2,000 + 1,000 + 3,000.
fn contract() -> Contract {
  Contract {
    hall: 1000,
    meals: Guarantee { booked: 40, price: 50, deadlines: [] },
    nights: Map.of_pairs([
      (june(11), Block { booked: 10, price: 100 }),
      (june(12), Block { booked: 20, price: 150 }),
    ]),
    upgrades: Map.of_pairs([("cake", Upgrade.flat(300))]),
  }
}

fn event(first: Usage = Usage { used: 10 }, second: Usage = Usage { used: 20 }) -> Event {
  Event { attended: 40, nights: Map.of_pairs([(june(11), first), (june(12), second)]) }
}

// The lines under a title, without their indent.
fn section(bill: Bill, title: Str) -> List<Text> {
  text = statement.render(bill)
  below = text.cut_text("\n\n{title}\n").1 else panic("the bill has no such section")
  below.cut_text("\n\n").0.lines().map(line => "{line.trim_prefix("  ")}")
}

fn giving_one_in(rooms: OneIn) -> Contract {
  Contract { ..contract(), complimentary_one_in: rooms }
}

fn from_shortfall(bill: Bill) -> List<Int> {
  bill.nights.map(night => night.rooms.complimentary_from_shortfall)
}

test "a night warns of complimentary rooms that only its shortfall earned" {
  bill = price(giving_one_in(10), event(Usage { used: 0 }, Usage { used: 0 }))
  expect bill.total == 6600 and from_shortfall(bill) == [1, 2]
  expect section(bill, "Rooms on 2027-06-11") == [
    "10 booked",
    "10 guaranteed, 0 used, 10 short",
    "Complimentary only if the hotel counts the shortfall: 1 x 100.00",
  ]
  expect section(bill, "Rooms on 2027-06-12").last()
    == "Complimentary only if the hotel counts the shortfall: 2 x 150.00"
}

test "the warning leaves out the complimentary rooms that used rooms earned" {
  bill = price(giving_one_in(10), event(second: Usage { used: 15 }))
  expect bill.total == 6600 and bill.nights[1].rooms.complimentary == 2
  expect from_shortfall(bill) == [0, 1]
  expect section(bill, "Rooms on 2027-06-11").last() == "10 guaranteed, 10 used, 0 short"
  expect section(bill, "Rooms on 2027-06-12").last()
    == "Complimentary only if the hotel counts the shortfall: 1 x 150.00"
}

test "a shortfall that earned nothing gets no warning" {
  bill = price(giving_one_in(12), event(second: Usage { used: 15 }))
  expect bill.total == 6850 and bill.nights[1].rooms.complimentary == 1
  expect from_shortfall(bill) == [0, 0]
  expect section(bill, "Rooms on 2027-06-12").last() == "20 guaranteed, 15 used, 5 short"
}

test "nor does a shortfall on a night that's priced at 0" {
  var free_night = giving_one_in(10)
  free_night.nights[june(11)] = Block { booked: 10, price: 0 }
  bill = price(free_night, event(Usage { used: 9 }))
  expect bill.total == 5700 and not statement.render(bill).contains("only if")
  expect from_shortfall(bill) == [0, 0]
}
