// Which reductions are free, and how the bill shows those that came too late.
import ./banquet { price }
import ./bills { Bill }
import ./booking { Contract, Event }
import ./guarantees { Usage }
import ./samples {
  april, date_of, fewer_on, free_by, june, march, may, plain_contract, plain_event, section,
}
import ./statement

// Of 100 booked, 20 may go by the 10th and another 10 by the 20th.
fn release_of_100(reductions: [Reduction]) -> Release {
  release(100, [free_by(march(10), :percent(20)), free_by(march(20), :percent(10))], reductions)
}

fn released_of_100(reductions: [Reduction]) -> Count { release_of_100(reductions).released }

test "a reduction is free up to the allowance" {
  expect released_of_100([]) == 0
  expect released_of_100([fewer_on(march(15), 7)]) == 7
  expect released_of_100([fewer_on(march(15), 11)]) == 10
}

test "a reduction on the day of a deadline meets it" {
  expect released_of_100([fewer_on(march(10), 25)]) == 25
  expect released_of_100([fewer_on(march(11), 25)]) == 10
  expect released_of_100([fewer_on(march(20), 25)]) == 10
  expect released_of_100([fewer_on(march(21), 25)]) == 0
}

test "small reductions share their period's allowance" {
  expect released_of_100([fewer_on(march(19), 6), fewer_on(march(11), 6), fewer_on(march(15), 6)])
    == 10
}

test "an excess waits for the next deadline, but unused allowance is lost" {
  expect release_of_100([fewer_on(march(1), 35)]).periods == [
    Period { deadline: march(10), allowance: 20, reported: 35, released: 20 },
    Period { deadline: march(20), allowance: 10, reported: 35, released: 30 },
  ]
  expect released_of_100([fewer_on(march(1), 5), fewer_on(march(15), 30)]) == 15
}

test "a percentage is rounded down, and a count is taken as it is" {
  expect Allowance.percent(10).out_of(19) == 1
  expect Allowance.percent(100).out_of(Int.max_value()) == Int.max_value()
  expect Allowance.count(5).out_of(19) == 5
}

test "nothing is free without a deadline" {
  expect release(100, [], [fewer_on(march(1), 5)]).released == 0
}

test "no more can be dropped than was booked" {
  expect released_of_100([fewer_on(march(1), 60), fewer_on(march(30), 40)]) == 30
  expect released_of_100([
    fewer_on(march(1), 60),
    fewer_on(march(30), 41),
  ]) fails ReducedBelowZero {}

  most = fewer_on(march(1), Int.max_value())
  expect released_of_100([most, most]) fails ReducedBelowZero {}
}

test "deadlines have to be in order" {
  expect Deadlines.of([free_by(march(20), :percent(10)), free_by(march(10), :percent(20))]) is none
  expect Deadlines.of([free_by(march(10), :percent(10)), free_by(march(10), :percent(20))]) is none
}

// Thirty come, and a deadline on May 1 frees up to half of the meals.
fn after_dropping(guest_reductions: List<Reduction>) -> Bill {
  var lenient = plain_contract()
  lenient.meals.deadlines = [free_by(may(1), :percent(50))]
  price(lenient, Event { ..plain_event(), guest_reductions, attended: 30 })
}

test "a reduction after the last deadline is shown as late" {
  bill = after_dropping([fewer_on(date_of(2072, 4, 1), 10)])
  expect bill.total == 7000 and bill.meals.late == 10
  expect section(bill, "Meals") == [
    "40 booked",
    "By 2027-05-01: 0 fewer in all, 0 released free (up to 20 allowed)",
    "After 2027-05-01: 10 fewer, 0 released free",
    "40 guaranteed, 30 used, 10 short",
  ]
}

test "one on the day of the deadline isn't late" {
  bill = after_dropping([fewer_on(may(1), 10)])
  expect bill.total == 6500 and bill.meals.late == 0
  expect not statement.render(bill).contains("After")
}

test "late reductions are added up, and identical ones both count" {
  bill =
    after_dropping([fewer_on(may(1), 4), fewer_on(may(2), 3), fewer_on(each(june(1), may(2)), 3)])

  expect bill.total == 6800 and bill.meals.late == 6
  expect section(bill, "Meals").has("After 2027-05-01: 6 fewer, 0 released free")
}

fn four_dropped(used: Int) -> Usage { Usage { reductions: [fewer_on(april(1), 4)], used } }

fn freeing_rooms(free: Allowance) -> Contract {
  Contract { ..plain_contract(), room_deadlines: [free_by(may(1), free)] }
}

test "with no deadline, every reduction is late" {
  bill = price(plain_contract(), plain_event(second: four_dropped(used: 16)))
  expect bill.total == 7000 and bill.nights.map(night => night.rooms.late) == [0, 4]
  expect section(bill, "Rooms on 2027-06-12")
    == ["20 booked", "No deadline: 4 fewer, 0 released free", "20 guaranteed, 16 used, 4 short"]
}

test "a late reduction of 0 gets no line" {
  guest_reductions: List<Reduction> = [fewer_on(april(1), 0)]
  bill = price(plain_contract(), Event { ..plain_event(), guest_reductions })
  expect section(bill, "Meals") == ["40 booked", "40 guaranteed, 40 used, 0 short"]
}

test "a reduction that's in time but over the allowance isn't late" {
  bill = price(freeing_rooms(:count(2)), plain_event(second: four_dropped(used: 16)))
  expect bill.total == 6700 and bill.nights[1].rooms.late == 0
  expect section(bill, "Rooms on 2027-06-12") == [
    "20 booked",
    "By 2027-05-01: 4 fewer in all, 2 released free (up to 2 allowed)",
    "18 guaranteed, 16 used, 2 short",
  ]
}

test "a count of rooms is freed on each night by itself" {
  bill = price(freeing_rooms(:count(4)), plain_event(four_dropped(used: 6), four_dropped(used: 16)))
  expect bill.nights.map(night => night.rooms.released) == [4, 4] and bill.total == 6000
}
