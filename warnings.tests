// What the bill says where its total alone would give a family the wrong idea.
import ./banquet { Bill, price }
import ./booking { Block, Contract, Event, Minimum }
import ./guarantees { OneIn, Usage }
import ./money { Money }
import ./reductions { Allowance, Reduction }
import ./samples {
  april, date_of, empty_contract, extras_of, fewer_on, free_by, june, largest, may, plain_contract,
  plain_event, section,
}
import ./statement
import ./surcharges { Rates, Surcharges }
import ./upgrades { Upgrade }

fn giving_one_in(rooms: OneIn) -> Contract {
  Contract { ..plain_contract(), complimentary_one_in: rooms }
}

fn from_shortfall(bill: Bill) -> List<Int> {
  bill.nights.map(night => night.rooms.complimentary_from_shortfall)
}

test "a night warns of complimentary rooms that only its shortfall earned" {
  bill = price(giving_one_in(10), plain_event(Usage { used: 0 }, Usage { used: 0 }))
  expect bill.total == 6600 and from_shortfall(bill) == [1, 2]
  expect section(bill, "Rooms on 2027-06-11") == [
    "10 booked",
    "10 guaranteed, 0 used, 10 short",
    "Complimentary only if the hotel counts the shortfall: 1 x 100.00",
  ]
  expect section(bill, "Rooms on 2027-06-12").last()
    == "Complimentary only if the hotel counts the shortfall: 2 x 150.00"
}

test "the warning leaves out the complimentary rooms that used rooms earned" {
  bill = price(giving_one_in(10), plain_event(second: Usage { used: 15 }))
  expect bill.total == 6600 and bill.nights[1].rooms.complimentary == 2
  expect from_shortfall(bill) == [0, 1]
  expect section(bill, "Rooms on 2027-06-11").last() == "10 guaranteed, 10 used, 0 short"
  expect section(bill, "Rooms on 2027-06-12").last()
    == "Complimentary only if the hotel counts the shortfall: 1 x 150.00"
}

test "a shortfall that earned nothing gets no warning" {
  bill = price(giving_one_in(12), plain_event(second: Usage { used: 15 }))
  expect bill.total == 6850 and bill.nights[1].rooms.complimentary == 1
  expect from_shortfall(bill) == [0, 0]
  expect section(bill, "Rooms on 2027-06-12").last() == "20 guaranteed, 15 used, 5 short"
}

test "nor does a shortfall on a night that's priced at 0" {
  var free_night = giving_one_in(10)
  free_night.nights[june(11)] = Block { booked: 10, price: 0 }
  bill = price(free_night, plain_event(Usage { used: 9 }))
  expect bill.total == 5700 and not statement.render(bill).contains("only if")
  expect from_shortfall(bill) == [0, 0]
}

fn with_coffee_bar(minimum: Money) -> Contract {
  var changed = Contract { ..plain_contract(), minimum: Minimum { amount: minimum } }
  changed.upgrades["coffee bar"] = Upgrade.flat(280)
  changed
}

fn ordering(names: [Str]) -> Event {
  Event { ..plain_event(), upgrades: Set.of(names.map(name => "{name}")) }
}

fn upgrades_end(bill: Bill) -> Text? { section(bill, "Upgrades, each by itself").last() }

test "the bill ends with what the free upgrades would add together" {
  bill = price(with_coffee_bar(7300), plain_event())
  expect bill.total == 7300 and bill.free_offers_extra == 280
  expect price(with_coffee_bar(7300), ordering(["cake", "coffee bar"])).total == 7580
  expect statement.render(bill).ends_with("""
    Upgrades, each by itself
                   Price  Adds to the bill
      cake        300.00           nothing
      coffee bar  280.00           nothing
      Together, those that add nothing would add 280.00

    """)
}

test "it warns of a single cent, but not if they're free together too" {
  over = price(with_coffee_bar(7579.99), plain_event())
  expect upgrades_end(over) == "Together, those that add nothing would add 0.01"

  within = price(with_coffee_bar(7580), plain_event())
  expect within.free_offers_extra == 0
  expect upgrades_end(within) == "coffee bar  280.00           nothing"
}

test "an upgrade that's been ordered isn't among the free ones" {
  bill = price(with_coffee_bar(7300), ordering(["cake"]))
  expect bill.free_offers_extra == 0
  expect upgrades_end(bill) == "coffee bar  280.00            280.00"
}

test "the warning includes surcharges, and leaves out an upgrade that isn't free" {
  var served = Contract {
    ..with_coffee_bar(0),
    minimum: Minimum { amount: 3300, counts_rooms: false },
    surcharges: Surcharges { food: Rates { service: 20 }, on_spending_shortfall: true },
  }

  served.upgrades["prime rib"] = Upgrade.per_meal(10)
  bill = price(served, plain_event())
  expect bill.total == 7760 and extras_of(bill) == [0, 0, 120]
  expect upgrades_end(bill) == "Together, those that add nothing would add 336.00"
}

// A party with nothing but a minimum, and a menu of `count` upgrades at one price.
fn only_upgrades(count: Int, cost: Money, minimum: Money, food: Rates = Rates {}) -> Bill {
  var menu_only = Contract {
    ..empty_contract(),
    minimum: Minimum { amount: minimum },
    surcharges: Surcharges { food },
  }

  for i in 0..count { menu_only.upgrades["{i}"] = Upgrade.flat(cost) }
  price(menu_only, Event { attended: 0 })
}

test "taxes that each round to nothing may come to a cent, however large the shortfall" {
  bill = only_upgrades(2, cost: 0.04, minimum: 1000, food: Rates { tax: 10 })
  expect extras_of(bill) == [0, 0]
  expect upgrades_end(bill) == "Together, those that add nothing would add 0.01"
}

test "the bill is refused if what they'd add together is too large, but not if just their prices are" {
  expect upgrades_end(only_upgrades(2, cost: largest, minimum: largest))
    == "Together, those that add nothing would add 92,233,720,368,547,758.07"
  expect only_upgrades(3, cost: largest, minimum: largest) fails :too_large
}

// Thirty come, and a deadline on May 1 frees up to half of the meals.
fn after_dropping(guest_reductions: List<Reduction>) -> Bill {
  var lenient = plain_contract()
  lenient.meals.deadlines = [free_by(may(1), :percent(50))]
  price(lenient, Event { ..plain_event(), guest_reductions, attended: 30 })
}

test "a reduction after the last deadline is shown as late" {
  bill = after_dropping([fewer_on(date_of(2072, 4, 1), 10)])
  expect bill.total == 7000 and bill.meals.late == 10
  expect section(bill, "Meals") == [
    "40 booked",
    "By 2027-05-01: 0 fewer in all, 0 released free (up to 20 allowed)",
    "After 2027-05-01: 10 fewer, 0 released free",
    "40 guaranteed, 30 used, 10 short",
  ]
}

test "one on the day of the deadline isn't late" {
  bill = after_dropping([fewer_on(may(1), 10)])
  expect bill.total == 6500 and bill.meals.late == 0
  expect not statement.render(bill).contains("After")
}

test "late reductions are added up, and identical ones both count" {
  bill =
    after_dropping([fewer_on(may(1), 4), fewer_on(may(2), 3), fewer_on(each(june(1), may(2)), 3)])

  expect bill.total == 6800 and bill.meals.late == 6
  expect section(bill, "Meals").has("After 2027-05-01: 6 fewer, 0 released free")
}

fn four_dropped(used: Int) -> Usage { Usage { reductions: [fewer_on(april(1), 4)], used } }

fn freeing_rooms(free: Allowance) -> Contract {
  Contract { ..plain_contract(), room_deadlines: [free_by(may(1), free)] }
}

test "with no deadline, every reduction is late" {
  bill = price(plain_contract(), plain_event(second: four_dropped(used: 16)))
  expect bill.total == 7000 and bill.nights.map(night => night.rooms.late) == [0, 4]
  expect section(bill, "Rooms on 2027-06-12")
    == ["20 booked", "No deadline: 4 fewer, 0 released free", "20 guaranteed, 16 used, 4 short"]
}

test "a late reduction of 0 gets no line" {
  guest_reductions: List<Reduction> = [fewer_on(april(1), 0)]
  bill = price(plain_contract(), Event { ..plain_event(), guest_reductions })
  expect section(bill, "Meals") == ["40 booked", "40 guaranteed, 40 used, 0 short"]
}

test "a reduction that's in time but over the allowance isn't late" {
  bill = price(freeing_rooms(:count(2)), plain_event(second: four_dropped(used: 16)))
  expect bill.total == 6700 and bill.nights[1].rooms.late == 0
  expect section(bill, "Rooms on 2027-06-12") == [
    "20 booked",
    "By 2027-05-01: 4 fewer in all, 2 released free (up to 2 allowed)",
    "18 guaranteed, 16 used, 2 short",
  ]
}

// The bill has no warning for this, and the instructions say it instead.
test "a count of rooms is freed on each night by itself" {
  bill = price(freeing_rooms(:count(4)), plain_event(four_dropped(used: 6), four_dropped(used: 16)))
  expect bill.nights.map(night => night.rooms.released) == [4, 4] and bill.total == 6000
}
