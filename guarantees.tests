// How a guarantee is settled, for the meals or for one night's rooms.
import ./samples { fewer_on, march, twenty_rooms }

test "what's guaranteed and unused is a shortfall" {
  settled = settle(twenty_rooms(), Usage { reductions: [fewer_on(march(1), 8)], used: 11 })
  expect (settled.released, settled.guaranteed, settled.short) == (5, 15, 4)
  expect settled.used_charge == 1650 and settled.shortfall_charge == 600
}

test "an allowance doesn't cover no-shows that nobody reported" {
  expect settle(twenty_rooms(), Usage { used: 18 }).short == 2
}

test "resold rooms come off the shortfall, and never earn a refund" {
  usage = Usage { reductions: [fewer_on(march(1), 8)], used: 11, resold: 3 }
  expect settle(twenty_rooms(), usage).short == 1

  all_resold = settle(twenty_rooms(), Usage { ..usage, resold: 9 })
  expect all_resold.shortfall_charge == 0 and all_resold.used_charge == 1650
}

test "use beyond the guarantee is charged at the same price" {
  settled = settle(twenty_rooms(), Usage { reductions: [fewer_on(march(1), 5)], used: 22 })
  expect settled.short == 0 and settled.used_charge == 3300
}

test "impossible numbers are refused" {
  too_few = Usage { reductions: [fewer_on(march(1), 21)], used: 0 }
  expect settle(twenty_rooms(), too_few) fails ReducedBelowZero {}
  expect settle(twenty_rooms(), Usage { used: Int.max_value() }) fails money.TooLarge {}
}
