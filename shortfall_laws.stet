// Rules about shortfalls. They're worded as the harm that must never come to a family or a venue,
// and not as the way a bill is worked out.
import ./banquet { price }
import ./bills { complimentary_worth }
import ./booking { Contract, Event }
import ./law_terms { differ_only_in_rooms, paid_by_others }
import ./lemmas { smaller_charges_cost_no_more }
import ./owed
import ./reductions { Count }

// If an uneaten meal were charged again as a spending shortfall, a no-show would raise the bill.
pub proof fn an_empty_chair_never_costs_more(contract: Contract, event: Event, attended: Count) {
  require attended <= event.attended

  claim if price(contract, event) returns fuller
      and price(contract, Event { ..event, attended }) returns emptier {
    emptier.total <= fuller.total
  }

  spec smaller = Event { ..event, attended }

  // No more meals are billed, so the food costs no more.
  prove owed.food(contract, smaller) <= owed.food(contract, event)

  // The rooms are the same.
  smaller_charges_cost_no_more(contract, smaller, event)
}

// The same goes for a room that's left empty, and a resale can only help.
pub proof fn an_empty_room_never_costs_more(contract: Contract, fuller: Event, emptier: Event) {
  require differ_only_in_rooms(fuller, emptier)
  require every date, _ in contract.nights {
    fuller.nights.get(date) is some(more)
      and emptier.nights.get(date) is some(less)
      and less.reductions == more.reductions
      and less.used <= more.used
      and less.resold >= more.resold
  }

  claim if price(contract, fuller) returns before and price(contract, emptier) returns after {
    after.total <= before.total
  }

  // An emptier night is charged no more, so the rooms cost no more in all.
  prove every night in contract.nights.entry_list() {
    owed.night_charge(contract, emptier, night.key, night.value)
      <= owed.night_charge(contract, fuller, night.key, night.value)
  }

  smaller_charges_cost_no_more(contract, emptier, fuller)
}

// Every shortfall is just what it would be if the family had slept in the resold rooms itself, as
// far as its block had any left. The spending shortfall may be less, but only where sleeping in
// them would have earned a complimentary room, which isn't money spent.
pub proof fn a_resold_room_is_never_a_shortfall(
  contract: Contract,
  resold: Event,
  slept_in: Event,
) {
  require differ_only_in_rooms(resold, slept_in)
  require every date, block in contract.nights {
    resold.nights.get(date) is some(real)
      and slept_in.nights.get(date) is some(imagined)
      and imagined.reductions == real.reductions
      and imagined.used == max(real.used, min(real.used + real.resold, block.booked))
      and imagined.resold == 0
  }

  claim if price(contract, resold) returns bill and price(contract, slept_in) returns other {
    forgone = if contract.minimum.counts_rooms {
      complimentary_worth(other) - complimentary_worth(bill)
    } else {
      0
    }

    0 <= other.spending.shortfall.units - bill.spending.shortfall.units <= forgone
      and every i in 0..bill.nights.size {
        bill.nights[i].rooms.shortfall_charge == other.nights[i].rooms.shortfall_charge
      }
  }

  // Night by night, and before any complimentary rooms, what a resale takes off the charge is what
  // it's credited toward the minimum.
  prove every night in contract.nights.entry_list() {
    owed.night_charge(contract, resold, night.key, night.value)
        + owed.night_complimentary_worth(contract, resold, night.key, night.value)
        + owed.night_resale(resold, night.key, night.value)
      == owed.night_charge(contract, slept_in, night.key, night.value)
        + owed.night_complimentary_worth(contract, slept_in, night.key, night.value)
  }

  prove owed.resale(contract, slept_in) == 0
  prove owed.complimentary_worth(contract, resold) <= owed.complimentary_worth(contract, slept_in)
  prove owed.rooms(contract, resold)
      + owed.complimentary_worth(contract, resold)
      + owed.resale(contract, resold)
    == owed.rooms(contract, slept_in) + owed.complimentary_worth(contract, slept_in)
}

// The venue gets its minimum from the family, but for the resale credit. That's never more than the
// worth of the block's rooms that the family didn't sleep in and someone else did.
pub proof fn the_venue_gets_its_minimum(contract: Contract, event: Event) {
  claim if price(contract, event) returns bill {
    resale_credit = bill.spending.resale_credit.units
    bill.total >= bill.subtotal
      and bill.subtotal.units + resale_credit >= contract.minimum.amount.units
      and resale_credit
        <= contract.nights.entry_list().sum(night => paid_by_others(event, night.key, night.value))
  }

  prove every night in contract.nights.entry_list() {
    owed.night_resale(event, night.key, night.value)
      == paid_by_others(event, night.key, night.value)
  }
}
