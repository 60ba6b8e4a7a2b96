// The bill that `price` returns, and what `price` claims of each of its parts.
import json { Json }
import ./bedrooms { Night, settles_nights }
import ./booking { Contract, Event }
import ./guarantees { Settlement, charged, has_nothing_complimentary, settles }
import ./money { Money }
import ./offers { Offer }
import ./owed
import ./payments { Payment, paid_cents }
import ./spending { Spending }
import ./surcharges { BilledSurcharges, levies }
import ./upgrades { Charge, bills_order, upgrade_cost }

pub data Bill is Json {
  hall: Money,
  meals: Settlement,
  upgrades: List<Charge>,
  extras: Money,
  nights: List<Night>,  // in the contract's order
  spending: Spending,
  subtotal: Money,  // before surcharges
  surcharges: BilledSurcharges,
  total: Money,
  payments: List<Payment>,  // by date, with ties in the event's order
  paid: Money,
  due: Money,
  refund: Money,
  offers: List<Offer>,           // each upgrade that wasn't ordered
  free_offers_extra: Money = 0,  // what the total would rise by if every free offer were ordered
}

pub spec fn has_right_food(bill: Bill, contract: Contract, event: Event) -> Bool {
  meals = owed.billed_meals(contract, event)
  settles(bill.meals, contract.meals, event.meal_usage())
    and has_nothing_complimentary(bill.meals)
    and bills_order(bill.upgrades, contract.upgrades, event.upgrades.keys(), meals)
    and bill.extras == event.extras
}

// The complimentary worth follows from the nights, but `a_resold_room_is_never_a_shortfall` and
// `a_complimentary_room_is_not_money_spent` can't be proved without it.
pub spec fn has_right_rooms(bill: Bill, contract: Contract, event: Event) -> Bool {
  settles_nights(bill.nights, contract, event)
    and complimentary_worth(bill) == owed.complimentary_worth(contract, event)
}

pub spec fn has_right_spending(bill: Bill, contract: Contract, event: Event) -> Bool {
  resale_credit = if contract.minimum.counts_rooms { owed.resale(contract, event) } else { 0 }
  bill.spending.minimum == contract.minimum.amount
    and bill.spending.counted.units == owed.toward_minimum(contract, event)
    and bill.spending.resale_credit.units == resale_credit
    and bill.spending.shortfall.units == owed.spending_shortfall(contract, event)
}

// With the hall and the surcharges, the lines add up to the total that's owed.
pub spec fn has_right_total(bill: Bill, contract: Contract, event: Event) -> Bool {
  bill.hall == contract.hall
    and bill.subtotal.units == owed.subtotal(contract, event)
    and levies_groups(bill.surcharges, contract, event)
    and bill.total.units == owed.total(contract, event)
    and bill.total.units == sum_of_lines(bill)
}

spec fn levies_groups(billed: BilledSurcharges, contract: Contract, event: Event) -> Bool {
  terms = contract.surcharges
  food = owed.food_group(contract, event, more_food: 0)
  levies(billed.hall, terms.hall, terms.service_is_taxed, contract.hall.units)
    and levies(billed.food, terms.food, terms.service_is_taxed, food)
    and levies(billed.rooms, terms.rooms, terms.service_is_taxed, owed.rooms(contract, event))
}

// Every payment is listed by date and counted, and the family never both owes and gets a refund.
pub spec fn has_right_payments(bill: Bill, event: Event) -> Bool {
  is_permutation(bill.payments, event.payments)
    and (every i in 1..bill.payments.size { bill.payments[i - 1].date <= bill.payments[i].date })
    and bill.paid.units == paid_cents(event.payments)
    and bill.paid.units + bill.due.units - bill.refund.units == bill.total.units
    and (bill.due == 0 or bill.refund == 0)
}

pub spec fn has_right_offers(bill: Bill, contract: Contract, event: Event) -> Bool {
  are_the_offers(bill.offers, contract, event)
    and bill.free_offers_extra.units == owed.rise_from_free_upgrades(contract, event)
}

// Every upgrade that wasn't ordered is offered, once and at its own price, and no other is.
pub spec fn are_the_offers(offers: [Offer], contract: Contract, event: Event) -> Bool {
  meals = owed.billed_meals(contract, event)
  unordered = contract.upgrades.keys().filter(name => not event.upgrades.has(name))
  offers.map(offer => offer.name) == unordered and every offer in offers {
    offer.cost.units == upgrade_cost(contract.upgrades, offer.name, meals)
      and offer.extra.units == owed.rise_from_upgrade(contract, event, offer.name)
  }
}

pub spec fn sum_of_lines(bill: Bill) -> Int {
  food = charged(bill.meals) + bill.upgrades.sum(charge => charge.cost.units) + bill.extras.units
  rooms = bill.nights.sum(night => charged(night.rooms))
  bill.hall.units + food + rooms + bill.spending.shortfall.units + surcharged(bill.surcharges)
}

pub spec fn surcharged(billed: BilledSurcharges) -> Int {
  billed.hall.service.units
    + billed.hall.tax.units
    + billed.food.service.units
    + billed.food.tax.units
    + billed.rooms.service.units
    + billed.rooms.tax.units
}

pub spec fn complimentary_worth(bill: Bill) -> Int {
  bill.nights.sum(night => night.rooms.complimentary_credit.units)
}
