// What the family owes, in cents, as formulas for the claims. None of this is built.
import time { Date }
import ./booking { Block, Contract, Event }
import ./complimentary { complimentary_count }
import ./guarantees { Guarantee, Usage, billed_count, charges_fit, is_possible }
import ./payments { paid_cents }
import ./surcharges { surcharge_on }
import ./upgrades { order_cost, upgrade_cost }

pub spec fn billed_meals(contract: Contract, event: Event) -> Int {
  billed_count(contract.meals, Usage { reductions: event.guest_reductions, used: event.attended })
}

// Uneaten meals are in here, which is how they count toward the minimum.
pub spec fn food(contract: Contract, event: Event) -> Int {
  meals = billed_meals(contract, event)
  ordered = order_cost(contract.upgrades, event.upgrades.keys(), meals)
  contract.meals.price.units * meals + ordered + event.extras.units
}

pub spec fn night_charge(contract: Contract, event: Event, date: Date, block: Block) -> Int {
  usage = event.nights.get(date) else return 0
  rooms = Guarantee { booked: block.booked, price: block.price, deadlines: contract.room_deadlines }
  complimentary = complimentary_count(rooms, usage, contract.complimentary_one_in)
  block.price.units * (billed_count(rooms, usage) - complimentary)
}

pub spec fn night_complimentary_worth(
  contract: Contract,
  event: Event,
  date: Date,
  block: Block,
) -> Int {
  usage = event.nights.get(date) else return 0
  rooms = Guarantee { booked: block.booked, price: block.price, deadlines: contract.room_deadlines }
  block.price.units * complimentary_count(rooms, usage, contract.complimentary_one_in)
}

pub spec fn night_resale(event: Event, date: Date, block: Block) -> Int {
  usage = event.nights.get(date) else return 0
  block.price.units * min(usage.resold, max(block.booked - usage.used, 0))
}

pub spec fn rooms(contract: Contract, event: Event) -> Int {
  contract.nights.entry_list().sum(night => night_charge(contract, event, night.key, night.value))
}

// What the complimentary rooms are worth, which is already off `rooms`.
pub spec fn complimentary_worth(contract: Contract, event: Event) -> Int {
  contract.nights.entry_list()
    .sum(night => night_complimentary_worth(contract, event, night.key, night.value))
}

pub spec fn resale(contract: Contract, event: Event) -> Int {
  contract.nights.entry_list().sum(night => night_resale(event, night.key, night.value))
}

pub spec fn toward_minimum(contract: Contract, event: Event) -> Int {
  hall = if contract.minimum.counts_hall { contract.hall.units } else { 0 }
  bedrooms = rooms(contract, event) + resale(contract, event)
  food(contract, event) + hall + if contract.minimum.counts_rooms { bedrooms } else { 0 }
}

pub spec fn spending_shortfall(contract: Contract, event: Event) -> Int {
  max(contract.minimum.amount.units - toward_minimum(contract, event), 0)
}

pub spec fn subtotal(contract: Contract, event: Event) -> Int {
  charges = contract.hall.units + food(contract, event) + rooms(contract, event)
  charges + spending_shortfall(contract, event)
}

// The sum that the food's rates apply to, if `more_food` were spent on food as well.
pub spec fn food_group(contract: Contract, event: Event, more_food: Int) -> Int {
  shortfall = max(spending_shortfall(contract, event) - more_food, 0)
  food(contract, event)
    + more_food
    + if contract.surcharges.on_spending_shortfall { shortfall } else { 0 }
}

pub spec fn total(contract: Contract, event: Event) -> Int {
  claim result >= subtotal(contract, event)

  total_with(contract, event, more_food: 0)
}

// The total if `more_food` were spent on food as well.
pub spec fn total_with(contract: Contract, event: Event, more_food: Int) -> Int {
  terms = contract.surcharges
  shortfall = max(spending_shortfall(contract, event) - more_food, 0)
  contract.hall.units
    + food(contract, event)
    + more_food
    + rooms(contract, event)
    + shortfall
    + surcharge_on(terms.hall, terms.service_is_taxed, contract.hall.units)
    + surcharge_on(terms.food, terms.service_is_taxed, food_group(contract, event, more_food))
    + surcharge_on(terms.rooms, terms.service_is_taxed, rooms(contract, event))
}

// What ordering this upgrade as well would add to the total.
pub spec fn rise_from_upgrade(contract: Contract, event: Event, name: Str) -> Int {
  cost = upgrade_cost(contract.upgrades, name, billed_meals(contract, event))
  total_with(contract, event, cost) - total(contract, event)
}

// What the upgrades that weren't ordered, and that would each add nothing, cost together.
pub spec fn menu_cost_of_free_upgrades(contract: Contract, event: Event) -> Int {
  opaque

  claim result >= 0

  contract.upgrades.keys().filter(name => not event.upgrades.has(name)).sum(name => {
    cost = upgrade_cost(contract.upgrades, name, billed_meals(contract, event))
    if rise_from_upgrade(contract, event, name) == 0 { cost } else { 0 }
  })
}

// What ordering all of those as well would add to the total.
pub spec fn rise_from_free_upgrades(contract: Contract, event: Event) -> Int {
  total_with(contract, event, menu_cost_of_free_upgrades(contract, event)) - total(contract, event)
}

// The spending shortfall is surcharged as food only where no room can change it.
pub spec fn keeps_rooms_out_of_food_group(contract: Contract) -> Bool {
  not contract.surcharges.on_spending_shortfall
    or contract.nights.size == 0
    or contract.minimum.amount.units == 0
    or not contract.minimum.counts_rooms
}

// The event could have happened under this contract.
pub spec fn fits(contract: Contract, event: Event) -> Bool {
  event.guest_reductions.sum(reduction => reduction.fewer) <= contract.meals.booked
    and nights_fit(contract, event)
    and every name in event.upgrades { contract.upgrades.has(name) }
}

pub spec fn nights_fit(contract: Contract, event: Event) -> Bool {
  (every date, _ in event.nights { contract.nights.has(date) })
    and every date, block in contract.nights { night_fits(contract, event, date, block) }
}

pub spec fn night_fits(contract: Contract, event: Event, date: Date, block: Block) -> Bool {
  event.nights.get(date) is some(usage)
    and is_possible(contract.room_guarantee(block), usage)
    and every reduction in usage.reductions { reduction.date <= date }
}

// Every amount fits in an Int of cents.
pub spec fn is_countable(contract: Contract, event: Event) -> Bool {
  total(contract, event) + resale(contract, event) <= Int.max_value()
    and night_charges_fit(contract, event)
    and paid_cents(event.payments) <= Int.max_value()
    and rise_from_free_upgrades(contract, event) <= Int.max_value()
    and every name, _ in contract.upgrades {
      upgrade_cost(contract.upgrades, name, billed_meals(contract, event)) <= Int.max_value()
        and (event.upgrades.has(name)
          or rise_from_upgrade(contract, event, name) <= Int.max_value())
    }
}

// The bill shows a night's charges before its complimentary rooms, so they may exceed the total.
pub spec fn night_charges_fit(contract: Contract, event: Event) -> Bool {
  contract.complimentary_one_in is none or every date, block in contract.nights {
    if event.nights.get(date) is some(usage) { charges_fit(contract.room_guarantee(block), usage) }
  }
}
