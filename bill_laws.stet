// Rules about whole bills, most of which compare two events under one contract. They're worded as
// the harm that must never come to a family or a venue, and not as the way a bill is worked out.
import time { Date }
import ./banquet { price, quotes_match_the_menu }
import ./bills { complimentary_worth }
import ./booking { Block, Contract, Event }
import ./guarantees { Settlement, Usage }
import ./offers { Offer, quoted_cost_of_free_offers }
import ./owed
import ./reductions {
  Count, Deadline, Deadlines, Reduction, accounts_for, released_by, reported_by, reported_late,
}
import ./surcharges { less_carries_no_more }
import ./upgrades { order_cost, upgrade_cost }

// If an uneaten meal were charged again as a spending shortfall, a no-show would raise the bill.
pub proof fn an_empty_chair_never_costs_more(contract: Contract, event: Event, attended: Count) {
  require attended <= event.attended

  claim if price(contract, event) returns fuller
      and price(contract, Event { ..event, attended }) returns emptier {
    emptier.total <= fuller.total
  }

  spec smaller = Event { ..event, attended }

  // No more meals are billed, so the food costs no more.
  prove owed.food(contract, smaller) <= owed.food(contract, event)

  // The rooms are the same.
  smaller_charges_cost_no_more(contract, smaller, event)
}

// The same goes for a room that's left empty, and a resale can only help.
pub proof fn an_empty_room_never_costs_more(contract: Contract, fuller: Event, emptier: Event) {
  require differ_only_in_rooms(fuller, emptier)
  require every date, _ in contract.nights {
    fuller.nights.get(date) is some(more)
      and emptier.nights.get(date) is some(less)
      and less.reductions == more.reductions
      and less.used <= more.used
      and less.resold >= more.resold
  }

  claim if price(contract, fuller) returns before and price(contract, emptier) returns after {
    after.total <= before.total
  }

  // An emptier night is charged no more, so the rooms cost no more in all.
  prove every night in contract.nights.entry_list() {
    owed.night_charge(contract, emptier, night.key, night.value)
      <= owed.night_charge(contract, fuller, night.key, night.value)
  }

  smaller_charges_cost_no_more(contract, emptier, fuller)
}

// Every shortfall is just what it would be if the family had slept in the resold rooms itself, as
// far as its block had any left. The spending shortfall may be less, but only where sleeping in
// them would have earned a complimentary room, which isn't money spent.
pub proof fn a_resold_room_is_never_a_shortfall(
  contract: Contract,
  resold: Event,
  slept_in: Event,
) {
  require differ_only_in_rooms(resold, slept_in)
  require every date, block in contract.nights {
    resold.nights.get(date) is some(real)
      and slept_in.nights.get(date) is some(imagined)
      and imagined.reductions == real.reductions
      and imagined.used == max(real.used, min(real.used + real.resold, block.booked))
      and imagined.resold == 0
  }

  claim if price(contract, resold) returns bill and price(contract, slept_in) returns other {
    forgone = if contract.minimum.counts_rooms {
      complimentary_worth(other) - complimentary_worth(bill)
    } else {
      0
    }

    0 <= other.spending.shortfall.units - bill.spending.shortfall.units <= forgone
      and every i in 0..bill.nights.size {
        bill.nights[i].rooms.shortfall_charge == other.nights[i].rooms.shortfall_charge
      }
  }

  // Night by night, and before any complimentary rooms, what a resale takes off the charge is what
  // it's credited toward the minimum.
  prove every night in contract.nights.entry_list() {
    owed.night_charge(contract, resold, night.key, night.value)
        + owed.night_complimentary_worth(contract, resold, night.key, night.value)
        + owed.night_resale(resold, night.key, night.value)
      == owed.night_charge(contract, slept_in, night.key, night.value)
        + owed.night_complimentary_worth(contract, slept_in, night.key, night.value)
  }

  prove owed.resale(contract, slept_in) == 0
  prove owed.complimentary_worth(contract, resold) <= owed.complimentary_worth(contract, slept_in)
  prove owed.rooms(contract, resold)
      + owed.complimentary_worth(contract, resold)
      + owed.resale(contract, resold)
    == owed.rooms(contract, slept_in) + owed.complimentary_worth(contract, slept_in)
}

// The venue gets its minimum from the family, but for the resale credit. That's never more than the
// worth of the block's rooms that the family didn't sleep in and someone else did.
pub proof fn the_venue_gets_its_minimum(contract: Contract, event: Event) {
  claim if price(contract, event) returns bill {
    resale_credit = bill.spending.resale_credit.units
    bill.total >= bill.subtotal
      and bill.subtotal.units + resale_credit >= contract.minimum.amount.units
      and resale_credit
        <= contract.nights.entry_list().sum(night => paid_by_others(event, night.key, night.value))
  }

  prove every night in contract.nights.entry_list() {
    owed.night_resale(event, night.key, night.value)
      == paid_by_others(event, night.key, night.value)
  }
}

pub spec fn paid_by_others(event: Event, date: Date, block: Block) -> Int {
  usage = event.nights.get(date) else return 0
  block.price.units * taken_by_others(block.booked, usage)
}

// Goes through the block a room at a time. The family has the first rooms, and the hotel's other
// customers have the next, so that no room is in both parties' hands.
spec fn taken_by_others(rooms: Count, usage: Usage) -> Int {
  claim result == min(usage.resold, max(rooms - usage.used, 0))

  if rooms == 0 { return 0 }
  taken_by_others(rooms - 1, usage) + Int(usage.used < rooms <= usage.used + usage.resold)
}

// However late the deadlines are, a night releases no more rooms than had been given up by then.
pub proof fn no_room_is_released_after_its_night(contract: Contract, event: Event) {
  claim if price(contract, event) returns bill {
    every night in bill.nights {
      event.nights.get(night.date) is some(usage)
        and night.rooms.released <= reported_by(usage.reductions, night.date)
    }
  }

  // Where no reduction is after the night, all that a deadline saw had been reported by then.
  prove every date, block in contract.nights {
    if owed.night_fits(contract, event, date, block) and event.nights.get(date) is some(usage) {
      released_by(block.booked, contract.room_deadlines, usage.reductions)
        <= reported_by(usage.reductions, date)
    }
  }
}

// No reduction vanishes from the bill, and none is counted twice.
pub proof fn every_reduction_is_counted_once(contract: Contract, event: Event) {
  claim if price(contract, event) returns bill {
    counts_each_once(bill.meals, contract.meals.deadlines, event.guest_reductions)
      and every night in bill.nights {
        event.nights.get(night.date) is some(usage)
          and counts_each_once(night.rooms, contract.room_deadlines, usage.reductions)
      }
  }

  if price(contract, event) returns bill {
    settling_counts_each_once(
      bill.meals, contract.meals.booked, contract.meals.deadlines, event.guest_reductions,
    )

    // Each night is settled as the meals are.
    prove every night in bill.nights {
      event.nights.get(night.date) is some(usage)
        and counts_each_once(night.rooms, contract.room_deadlines, usage.reductions)
    } by {
      if event.nights.get(night.date) is some(usage) {
        settling_counts_each_once(
          night.rooms, night.rooms.booked, contract.room_deadlines, usage.reductions,
        )
      }
    }
  }
}

proof fn settling_counts_each_once(
  settlement: Settlement,
  booked: Count,
  deadlines: Deadlines,
  reductions: [Reduction],
) {
  require accounts_for(settlement.periods, booked, deadlines, reductions)
  require settlement.late == reported_late(deadlines, reductions)

  claim counts_each_once(settlement, deadlines, reductions)

  // The deadlines are in order, so to miss the last is to miss them all.
  if deadlines.last() is some(last) {
    prove every deadline in deadlines { deadline.date <= last.date }
    prove settlement.periods.last()?.reported == reported_by(reductions, last.date)
    prove reported_by(reductions, last.date) + settlement.late
      == reductions.sum(reduction => reduction.fewer)
  }
}

// Those that missed every deadline are late, and the last deadline's count has all of the others.
spec fn counts_each_once(
  settlement: Settlement,
  deadlines: [Deadline],
  reductions: [Reduction],
) -> Bool {
  in_time = settlement.periods.last()?.reported else 0
  in_time + settlement.late == reductions.sum(reduction => reduction.fewer)
    and settlement.late == reductions.sum(reduction => {
      if every deadline in deadlines { deadline.date < reduction.date } {
        reduction.fewer
      } else {
        0
      }
    })
}

// Telling the venue earlier, or telling it of more, never raises the bill. Splitting a reduction
// within a period reports the same by each deadline, so it can't change the total either way.
pub proof fn telling_the_venue_never_costs_more(contract: Contract, prompt: Event, slow: Event) {
  require identical(slow, Event {
    ..prompt,
    guest_reductions: slow.guest_reductions,
    nights: slow.nights,
  })

  require reports_as_much(prompt.guest_reductions, slow.guest_reductions, contract.meals.deadlines)
  require every date, _ in contract.nights {
    prompt.nights.get(date) is some(early)
      and slow.nights.get(date) is some(late)
      and early.used == late.used
      and early.resold == late.resold
      and reports_as_much(early.reductions, late.reductions, contract.room_deadlines)
  }

  claim if price(contract, prompt) returns bill and price(contract, slow) returns other {
    bill.total <= other.total
  }

  // At least as many meals and rooms are released, so no more of either are billed.
  prove owed.billed_meals(contract, prompt) <= owed.billed_meals(contract, slow)
  prove owed.food(contract, prompt) <= owed.food(contract, slow)
  prove owed.rooms(contract, prompt) <= owed.rooms(contract, slow)

  smaller_charges_cost_no_more(contract, prompt, slow)
}

// A saving may come back as a spending shortfall, but never with more surcharges than it had.
proof fn smaller_charges_cost_no_more(contract: Contract, less: Event, more: Event) {
  require owed.food(contract, less) <= owed.food(contract, more)
  require owed.rooms(contract, less) <= owed.rooms(contract, more)
  require owed.resale(contract, less) >= owed.resale(contract, more)

  claim if owed.keeps_rooms_out_of_food_group(contract) {
    owed.total(contract, less) <= owed.total(contract, more)
  }

  if not owed.keeps_rooms_out_of_food_group(contract) { return }
  terms = contract.surcharges
  less_carries_no_more(
    terms.rooms,
    terms.service_is_taxed,
    owed.rooms(contract, less),
    owed.rooms(contract, more),
  )
  less_carries_no_more(
    terms.food,
    terms.service_is_taxed,
    owed.food_group(contract, less, more_food: 0),
    owed.food_group(contract, more, more_food: 0),
  )
}

spec fn reports_as_much(more: [Reduction], less: [Reduction], deadlines: [Deadline]) -> Bool {
  every deadline in deadlines {
    reported_by(more, deadline.date) >= reported_by(less, deadline.date)
  }
}

// Ordering an upgrade raises the bill by the `extra` that it was offered at, so a free one is free.
pub proof fn an_offer_is_kept(contract: Contract, before: Event, offer: Offer, after: Event) {
  require identical(after, Event { ..before, upgrades: after.upgrades })
  require is_permutation(after.upgrades.keys(), before.upgrades.keys() + [offer.name])

  claim if price(contract, before) returns bill and price(contract, after) returns upgraded {
    if bill.offers.has(offer) { upgraded.total.units == bill.total.units + offer.extra.units }
  }
}

// Ordering every upgrade that adds nothing raises the bill by just what it warned of.
pub proof fn free_offers_add_only_what_was_warned_of(
  contract: Contract,
  before: Event,
  after: Event,
) {
  require identical(after, Event { ..before, upgrades: after.upgrades })

  claim if price(contract, before) returns bill and price(contract, after) returns upgraded {
    free = bill.offers.filter(offer => offer.extra.units == 0).map(offer => offer.name)
    if is_permutation(after.upgrades.keys(), before.upgrades.keys() + free) {
      upgraded.total.units == bill.total.units + bill.free_offers_extra.units
    }
  }

  if price(contract, before) returns bill {
    quotes_match_the_menu(contract, before, bill.offers)
    ordering_adds_to_the_food(contract, before, after, bill.offers)
  }
}

// Ordering the free offers is spending the sum of their prices on more food.
proof fn ordering_adds_to_the_food(
  contract: Contract,
  before: Event,
  after: Event,
  offers: [Offer],
) {
  spec meals = owed.billed_meals(contract, before)
  spec free = offers.filter(offer => offer.extra.units == 0).map(offer => offer.name)

  require identical(after, Event { ..before, upgrades: after.upgrades })
  require every offer in offers {
    offer.cost.units == upgrade_cost(contract.upgrades, offer.name, meals)
  }

  claim if is_permutation(after.upgrades.keys(), before.upgrades.keys() + free) {
    owed.total(contract, after)
      == owed.total_with(contract, before, quoted_cost_of_free_offers(offers))
  }

  if not is_permutation(after.upgrades.keys(), before.upgrades.keys() + free) { return }
  prove order_cost(contract.upgrades, free, meals) == quoted_cost_of_free_offers(offers)
  prove order_cost(contract.upgrades, after.upgrades.keys(), meals)
    == order_cost(contract.upgrades, before.upgrades.keys(), meals)
      + order_cost(contract.upgrades, free, meals)
}

pub spec fn differ_only_in_rooms(a: Event, b: Event) -> Bool {
  identical(b, Event { ..a, nights: b.nights })
}
