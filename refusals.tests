// Which reason is given when a contract and an event can't be priced.
import time { Date }
import ./banquet { price }
import ./booking { Contract, Event }
import ./guarantees { Usage }
import ./samples { fewer_on, march, minimum_contract, minimum_event, ordering }

test "an event that doesn't fit its contract is refused" {
  contract = minimum_contract()
  no_guests = Event { ..minimum_event(0), guest_reductions: [fewer_on(march(1), 101)] }
  expect price(contract, no_guests) fails :too_many_guests_dropped

  no_rooms = minimum_event(100, Usage { reductions: [fewer_on(march(1), 11)], used: 0 })
  expect price(contract, no_rooms) fails :too_many_rooms_dropped(Date { day: 27, .. })

  oversold = minimum_event(100, Usage { used: 0, resold: 11 })
  expect price(contract, oversold) fails :too_many_resold(Date { day: 27, .. })

  no_nights = Contract { ..contract, nights: Map() }
  expect price(no_nights, minimum_event(100)) fails :night_not_booked(Date { day: 27, .. })
  expect price(contract, Event { attended: 100 }) fails :night_not_reported(Date { day: 27, .. })

  expect price(contract, ordering(["pony"], minimum_event(100))) fails :unknown_upgrade("pony")
  expect price(contract, minimum_event(Int.max_value())) fails :too_large
}
