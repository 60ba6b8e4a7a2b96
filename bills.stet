// The bill that `price` returns, and the terms in which claims describe it.
import json { Json }
import ./bedrooms { Night }
import ./booking { Contract, Event }
import ./guarantees { Settlement, charged }
import ./money { Money }
import ./offers { Offer }
import ./owed
import ./payments { Payment }
import ./spending { Spending }
import ./surcharges { BilledSurcharges, levies }
import ./upgrades { Charge }

pub data Bill is Json {
  hall: Money,
  meals: Settlement,
  upgrades: List<Charge>,
  extras: Money,
  nights: List<Night>,  // in the contract's order
  spending: Spending,
  subtotal: Money,  // before surcharges
  surcharges: BilledSurcharges,
  total: Money,
  payments: List<Payment>,  // by date, with ties in the event's order
  paid: Money,
  due: Money,
  refund: Money,
  offers: List<Offer>,           // each upgrade that wasn't ordered
  free_offers_extra: Money = 0,  // what the total would rise by if every free offer were ordered
}

pub spec fn sum_of_lines(bill: Bill) -> Int {
  food = charged(bill.meals) + bill.upgrades.sum(charge => charge.cost.units) + bill.extras.units
  rooms = bill.nights.sum(night => charged(night.rooms))
  bill.hall.units + food + rooms + bill.spending.shortfall.units + surcharged(bill.surcharges)
}

pub spec fn surcharged(billed: BilledSurcharges) -> Int {
  billed.hall.service.units
    + billed.hall.tax.units
    + billed.food.service.units
    + billed.food.tax.units
    + billed.rooms.service.units
    + billed.rooms.tax.units
}

pub spec fn complimentary_worth(bill: Bill) -> Int {
  bill.nights.sum(night => night.rooms.complimentary_credit.units)
}

pub spec fn levies_groups(billed: BilledSurcharges, contract: Contract, event: Event) -> Bool {
  terms = contract.surcharges
  food = owed.food_group(contract, event, more_food: 0)
  levies(billed.hall, terms.hall, terms.service_is_taxed, contract.hall.units)
    and levies(billed.food, terms.food, terms.service_is_taxed, food)
    and levies(billed.rooms, terms.rooms, terms.service_is_taxed, owed.rooms(contract, event))
}
