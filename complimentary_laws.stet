// Rules about complimentary rooms. They're worded from what a family sees on its bill, and use none
// of the formulas that count them.
import ./banquet { price }
import ./bills { complimentary_worth }
import ./booking { Contract, Event }
import ./complimentary { OneIn }
import ./guarantees { Settlement }
import ./owed
import ./surcharges { less_carries_no_more }

// No full batch of the rooms that were used goes without its complimentary room, and the hotel
// never gives one without a full batch of rooms on that night's bill.
pub proof fn every_earned_room_is_given(contract: Contract, event: Event) {
  claim if price(contract, event) returns bill {
    every night in bill.nights {
      event.nights.get(night.date) is some(usage)
        and contract.nights.get(night.date) is some(block)
        and night.rooms.used == usage.used
        and night.rooms.complimentary_credit.units == block.price.units * night.rooms.complimentary
        and is_as_earned(night.rooms, contract.complimentary_one_in)
    }
  }
}

spec fn is_as_earned(rooms: Settlement, one_in: OneIn?) -> Bool {
  batch = one_in else return rooms.complimentary == 0
  rooms.used < (rooms.complimentary + 1) * batch
    and rooms.complimentary * batch <= rooms.used + rooms.short
}

// The complimentary rooms that carry no warning are those that a hotel would give if it counted
// only the rooms that were slept in: no more, and no fewer.
pub proof fn a_room_without_a_warning_was_earned_by_use(contract: Contract, event: Event) {
  claim if price(contract, event) returns bill {
    every night in bill.nights {
      unwarned = night.rooms.complimentary - night.rooms.complimentary_from_shortfall
      event.nights.get(night.date) is some(usage)
        and is_earned_by(unwarned, usage.used, contract.complimentary_one_in)
    }
  }
}

spec fn is_earned_by(complimentary: Int, used: Int, one_in: OneIn?) -> Bool {
  batch = one_in else return complimentary == 0
  complimentary * batch <= used < (complimentary + 1) * batch
}

// Beside the bill that the family would get if the contract gave none, their whole worth is off the
// rooms that are surcharged and off what counts as spent, and the total is no higher.
pub proof fn a_complimentary_room_is_not_money_spent(contract: Contract, event: Event) {
  spec plain = Contract { ..contract, complimentary_one_in: none }

  claim if price(contract, event) returns bill and price(plain, event) returns other {
    uncounted = if contract.minimum.counts_rooms { complimentary_worth(bill) } else { 0 }
    bill.surcharges.rooms.sum.units == other.surcharges.rooms.sum.units - complimentary_worth(bill)
      and bill.surcharges.hall == other.surcharges.hall
      and bill.surcharges.food == other.surcharges.food
      and bill.spending.counted.units == other.spending.counted.units - uncounted
      and bill.total <= other.total
  }

  prove every night in contract.nights.entry_list() {
    owed.night_charge(contract, event, night.key, night.value)
        + owed.night_complimentary_worth(contract, event, night.key, night.value)
      == owed.night_charge(plain, event, night.key, night.value)
  }

  prove owed.rooms(contract, event) + owed.complimentary_worth(contract, event)
    == owed.rooms(plain, event)
  less_carries_no_more(
    contract.surcharges.rooms,
    contract.surcharges.service_is_taxed,
    owed.rooms(contract, event),
    owed.rooms(plain, event),
  )
}

// So releases, shortfalls and the credit for resold rooms are as they'd be without any.
pub proof fn a_complimentary_room_fills_its_place(contract: Contract, event: Event) {
  spec plain = Contract { ..contract, complimentary_one_in: none }

  claim if price(contract, event) returns bill and price(plain, event) returns other {
    bill.spending.resale_credit == other.spending.resale_credit and every i in 0..bill.nights.size {
      rooms = bill.nights[i].rooms
      same = other.nights[i].rooms
      rooms.released == same.released
        and rooms.short == same.short
        and rooms.used_charge == same.used_charge
        and rooms.shortfall_charge == same.shortfall_charge
    }
  }
}
