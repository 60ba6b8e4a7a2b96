// What counts toward the spending minimum.
import ./banquet { price }
import ./booking { Contract, Event }
import ./guarantees { Usage }
import ./samples { fewer_on, march, minimum_contract, minimum_event }

fn with_minimum(minimum: Minimum) -> Contract { Contract { ..minimum_contract(), minimum } }

test "a full house pays no shortfall" {
  bill = price(minimum_contract(), minimum_event(100))
  expect bill.total == 8000
  expect bill.spending == Spending { minimum: 8000, counted: 8000, resale_credit: 0, shortfall: 0 }
}

test "uneaten meals and empty rooms count toward the minimum" {
  bill = price(minimum_contract(), minimum_event(70, Usage { used: 6 }))
  expect bill.meals.shortfall_charge == 1500 and bill.nights[0].rooms.shortfall_charge == 400
  expect bill.spending.shortfall == 0 and bill.total == 8000
}

test "a free reduction lowers the guarantee but not the minimum" {
  smaller = Event { ..minimum_event(80), guest_reductions: [fewer_on(march(1), 20)] }
  bill = price(minimum_contract(), smaller)
  expect bill.meals.short == 0 and bill.spending.shortfall == 1000 and bill.total == 8000
  expect price(with_minimum(Minimum { amount: 0 }), smaller).total == 7000
  expect price(minimum_contract(), Event { ..smaller, extras: 300 }).spending.shortfall == 700
}

test "a minimum may leave out the hall or the rooms" {
  resold = minimum_event(100, Usage { used: 6, resold: 4 })
  no_hall = with_minimum(Minimum { amount: 8000, counts_hall: false })
  expect price(no_hall, resold).spending.shortfall == 1000

  no_rooms = with_minimum(Minimum { amount: 8000, counts_rooms: false })
  expect price(no_rooms, resold).spending
    == Spending { minimum: 8000, counted: 6000, resale_credit: 0, shortfall: 2000 }
}
