// Rules about surcharges. They're worded from what a family sees on its bill, and use none of the
// formulas that work a surcharge out.
import time { Date }
import ./banquet { price }
import ./bills { surcharged }
import ./booking { Block, Contract, Event }
import ./guarantees { charged }
import ./law_terms { differ_only_in_rooms, paid_by_others }
import ./money { Money }
import ./owed
import ./surcharges { Rate, Rates, Surcharge, levies }

// Each charge on the bill is in its own group and no other, and each surcharge is added once.
pub proof fn each_group_is_surcharged_once(contract: Contract, event: Event) {
  spec terms = contract.surcharges

  claim if price(contract, event) returns bill {
    food = charged(bill.meals) + bill.upgrades.sum(charge => charge.cost.units) + bill.extras.units
    shortfall = if terms.on_spending_shortfall { bill.spending.shortfall.units } else { 0 }
    rooms = bill.nights.sum(night => charged(night.rooms))
    is_fair(bill.surcharges.hall, terms.hall, terms.service_is_taxed, bill.hall.units)
      and is_fair(bill.surcharges.food, terms.food, terms.service_is_taxed, food + shortfall)
      and is_fair(bill.surcharges.rooms, terms.rooms, terms.service_is_taxed, rooms)
      and bill.total.units == bill.subtotal.units + surcharged(bill.surcharges)
  }

  // The food's lines come to the sum that its rates were levied on.
  if price(contract, event) returns bill {
    food = charged(bill.meals) + bill.upgrades.sum(charge => charge.cost.units) + bill.extras.units
    shortfall = if terms.on_spending_shortfall { bill.spending.shortfall.units } else { 0 }
    a_levy_is_fair(bill.surcharges.food, terms.food, terms.service_is_taxed, food + shortfall)
  }
}

proof fn a_levy_is_fair(surcharge: Surcharge, rates: Rates, service_is_taxed: Bool, cents: Int) {
  require levies(surcharge, rates, service_is_taxed, cents)

  claim is_fair(surcharge, rates, service_is_taxed, cents)
}

spec fn is_fair(surcharge: Surcharge, rates: Rates, service_is_taxed: Bool, cents: Int) -> Bool {
  taxed = if service_is_taxed { cents + surcharge.service.units } else { cents }
  is_nearest(surcharge.service, rates.service, cents)
    and is_nearest(surcharge.tax, rates.tax, taxed)
}

// It's less than half a cent under the exact share, and at most half a cent over.
spec fn is_nearest(amount: Money, rate: Rate, cents: Int) -> Bool {
  -50_000 < amount.units * 100_000 - cents * rate.units <= 50_000
}

// The rooms that are surcharged leave out every room that someone else took.
pub proof fn a_resold_room_is_never_surcharged(contract: Contract, event: Event) {
  claim if price(contract, event) returns bill {
    bill.surcharges.rooms.sum.units <= contract.nights.entry_list().sum(night => {
      whole_block(event, night.key, night.value) - paid_by_others(event, night.key, night.value)
    })
  }

  prove every night in contract.nights.entry_list() {
    owed.night_charge(contract, event, night.key, night.value)
      <= whole_block(event, night.key, night.value) - paid_by_others(event, night.key, night.value)
  }
}

// What the block is worth, with any rooms that the family took beyond it.
spec fn whole_block(event: Event, date: Date, block: Block) -> Int {
  usage = event.nights.get(date) else return 0
  block.price.units * max(block.booked, usage.used)
}

// Nor can a room reach another group's surcharges by way of the spending shortfall.
pub proof fn rooms_change_no_other_surcharge(contract: Contract, one: Event, another: Event) {
  require differ_only_in_rooms(one, another)

  claim if price(contract, one) returns bill and price(contract, another) returns other {
    bill.surcharges.hall == other.surcharges.hall and bill.surcharges.food == other.surcharges.food
  }
}
