import ./samples { fewer_on, free_by, march }

// Twenty rooms at 150.00, of which five may go by the 10th.
fn block() -> Guarantee {
  Guarantee { booked: 20, price: 150, deadlines: [free_by(march(10), :percent(25))] }
}

test "what's guaranteed and unused is a shortfall" {
  settled = settle(block(), Usage { reductions: [fewer_on(march(1), 8)], used: 11 })
  expect (settled.released, settled.guaranteed, settled.short) == (5, 15, 4)
  expect settled.used_charge == 1650 and settled.shortfall_charge == 600
}

test "an allowance doesn't cover no-shows that nobody reported" {
  expect settle(block(), Usage { used: 18 }).short == 2
}

test "resold rooms come off the shortfall, and never earn a refund" {
  expect settle(block(), Usage { reductions: [fewer_on(march(1), 8)], used: 11, resold: 3 }).short
    == 1

  all_resold = settle(block(), Usage { reductions: [fewer_on(march(1), 8)], used: 11, resold: 9 })
  expect all_resold.shortfall_charge == 0 and all_resold.used_charge == 1650
}

test "use beyond the guarantee is charged at the same price" {
  settled = settle(block(), Usage { reductions: [fewer_on(march(1), 5)], used: 22 })
  expect settled.short == 0 and settled.used_charge == 3300
}

test "each full ten rooms earn a complimentary one, which changes neither charge" {
  settled = settle(block(), Usage { used: 29 }, one_in: 10)
  expect settled.complimentary == 2 and settled.complimentary_credit == 300
  expect settled.used_charge == 4350 and settled.short == 0 and settled.charge() == 4050
  expect settle(block(), Usage { used: 29 }).complimentary == 0
}

test "a room shortfall earns too, but a released or a resold room doesn't" {
  settled = settle(block(), Usage { used: 19 }, one_in: 10)
  expect settled.complimentary == 2 and settled.shortfall_charge == 150 and settled.charge() == 2700

  released = Usage { reductions: [fewer_on(march(1), 1)], used: 19 }
  expect settle(block(), each(released, Usage { used: 19, resold: 1 }), one_in: 10).complimentary
    == 1
}

test "a shortfall that costs nothing earns nothing" {
  free_block = Guarantee { ..block(), price: 0 }
  expect settle(free_block, Usage { used: 19 }, one_in: 10).complimentary == 1
}

test "impossible numbers are refused" {
  expect settle(block(), Usage { used: 0, resold: 20 }).short == 0
  expect settle(block(), Usage { used: 0, resold: 21 }) fails ResoldTooMany {}
  expect settle(block(), Usage {
    reductions: [fewer_on(march(1), 21)],
    used: 0,
  }) fails ReducedBelowZero {}

  expect settle(block(), Usage { used: Int.max_value() }) fails money.TooLarge {}
}
