// Which reason is given when a contract and an event can't be priced.
import ./banquet { price }
import ./booking { Minimum }
import ./guarantees { Usage }
import ./samples {
  april, fewer_on, june, march, minimum_contract, minimum_event, ordering, plain_contract,
  plain_event,
}

test "an event that doesn't fit its contract is refused" {
  contract = minimum_contract()
  no_guests = Event { ..minimum_event(0), guest_reductions: [fewer_on(march(1), 101)] }
  expect price(contract, no_guests) fails :too_many_guests_dropped

  no_rooms = minimum_event(100, Usage { reductions: [fewer_on(march(1), 11)], used: 0 })
  expect price(contract, no_rooms) fails :too_many_rooms_dropped(Date { day: 27, .. })

  oversold = minimum_event(100, Usage { used: 0, resold: 11 })
  expect price(contract, oversold) fails :too_many_resold(Date { day: 27, .. })

  no_nights = Contract { ..contract, nights: Map() }
  expect price(no_nights, minimum_event(100)) fails :night_not_booked(Date { day: 27, .. })
  expect price(contract, Event { attended: 100 }) fails :night_not_reported(Date { day: 27, .. })

  expect price(contract, ordering(["pony"], minimum_event(100))) fails :unknown_upgrade("pony")
  expect price(contract, minimum_event(Int.max_value())) fails :too_large
}

test "when several things are wrong, the reasons come one at a time and in a fixed order" {
  var contract = Contract { ..plain_contract(), minimum: Minimum { amount: 7000 } }
  contract.surcharges.on_spending_shortfall = true

  var event = plain_event(Usage { reductions: [fewer_on(june(12), 11)], used: 0, resold: 11 })
  event.guest_reductions = [fewer_on(april(1), 41)]
  event.upgrades.add("pony")
  event.nights[june(13)] = Usage { used: 1 }
  expect price(contract, event) fails :surcharged_shortfall_with_rooms

  contract.surcharges.on_spending_shortfall = false
  expect price(contract, event) fails :too_many_guests_dropped

  event.guest_reductions = []
  expect price(contract, event) fails :unknown_upgrade("pony")

  event.upgrades = Set()
  expect price(contract, event) fails :night_not_booked(Date { day: 13, .. })

  _ = event.nights.swap_remove(june(13))
  expect price(contract, event) fails :reduction_after_night(Date { day: 11, .. })

  event.nights[june(11)].reductions = [fewer_on(april(1), 11)]
  expect price(contract, event) fails :too_many_resold(Date { day: 11, .. })

  event.nights[june(11)].resold = 0
  expect price(contract, event) fails :too_many_rooms_dropped(Date { day: 11, .. })
}
