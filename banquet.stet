// The library's entry point: `price` turns a contract and an event into a bill.

pub module

import ./bedrooms { settle_nights, settles_nights }
import ./bills { complimentary_worth, levies_groups, sum_of_lines, surcharged }
import ./booking
import ./complimentary
import ./guarantees { charged, has_nothing_complimentary, settle, settles }
import ./lemmas { quotes_match_the_menu }
import ./money { TooLarge }
import ./offers { FoodTab, quote, quoted_cost_of_free_offers, rise_cents, rise_from_free_offers }
import ./owed
import ./payments { Balance, paid_cents }
import ./reductions { ReducedBelowZero }
import ./refusals { is_true_reason }
import ./spending { check_minimum }
import ./surcharges
import ./upgrades { NotOnMenu, bills_order, upgrade_cost }

// What a caller needs to write a contract and an event, and to read a bill.
pub type Night = bedrooms.Night
pub type Bill = bills.Bill
pub type Block = booking.Block
pub type Contract = booking.Contract
pub type Event = booking.Event
pub type Minimum = booking.Minimum
pub type OneIn = complimentary.OneIn
pub type Guarantee = guarantees.Guarantee
pub type Settlement = guarantees.Settlement
pub type Usage = guarantees.Usage
pub type Amount = money.Amount
pub type Money = money.Money
pub type Offer = offers.Offer
pub type Payment = payments.Payment
pub type Allowance = reductions.Allowance
pub type Count = reductions.Count
pub type Deadline = reductions.Deadline
pub type Deadlines = reductions.Deadlines
pub type Percent = reductions.Percent
pub type Period = reductions.Period
pub type Reduction = reductions.Reduction
pub type Refusal = refusals.Refusal
pub type Spending = spending.Spending
pub type BilledSurcharges = surcharges.BilledSurcharges
pub type Rate = surcharges.Rate
pub type Rates = surcharges.Rates
pub type Surcharge = surcharges.Surcharge
pub type Surcharges = surcharges.Surcharges
pub type Charge = upgrades.Charge
pub type Menu = upgrades.Menu
pub type Upgrade = upgrades.Upgrade

pub fn price(contract: Contract, event: Event) -> Bill fails Refusal {
  spec meals = owed.billed_meals(contract, event)
  spec is_acceptable = owed.keeps_rooms_out_of_food_group(contract) and owed.fits(contract, event)

  claim never panics
  claim if succeeds { is_acceptable }
  claim if is_acceptable and owed.is_countable(contract, event) { succeeds }

  claim if fails refusal { is_true_reason(refusal, contract, event) }

  // The amounts are the ones that the contract calls for, and the lines add up to the total.
  claim if succeeds { result.total.units == owed.total(contract, event) }
  claim if succeeds {
    result.spending.counted.units == owed.toward_minimum(contract, event)
  }

  claim if succeeds {
    result.spending.shortfall.units == owed.spending_shortfall(contract, event)
  }

  claim if succeeds { result.subtotal.units == owed.subtotal(contract, event) }
  claim if succeeds { levies_groups(result.surcharges, contract, event) }
  claim if succeeds { result.total.units == sum_of_lines(result) }
  claim if succeeds {
    result.nights.sum(night => charged(night.rooms)) == owed.rooms(contract, event)
  }

  claim if succeeds {
    complimentary_worth(result) == owed.complimentary_worth(contract, event)
  }

  claim if succeeds {
    result.hall == contract.hall and result.extras == event.extras
  }

  claim if succeeds { result.spending.minimum == contract.minimum.amount }
  claim if succeeds {
    result.spending.resale_credit.units
      == if contract.minimum.counts_rooms { owed.resale(contract, event) } else { 0 }
  }

  claim if succeeds {
    settles(result.meals, contract.meals, event.meal_usage())
      and has_nothing_complimentary(result.meals)
  }

  claim if succeeds { settles_nights(result.nights, contract, event) }

  claim if succeeds {
    bills_order(result.upgrades, contract.upgrades, event.upgrades.keys(), meals)
  }

  // Every upgrade that wasn't ordered is offered, once and at its own price, and no other is.
  claim if succeeds {
    result.offers.map(offer => offer.name)
      == contract.upgrades.keys().filter(name => not event.upgrades.has(name))
  }

  claim if succeeds {
    every offer in result.offers {
      offer.cost.units == upgrade_cost(contract.upgrades, offer.name, meals)
        and offer.extra.units == owed.rise_from_upgrade(contract, event, offer.name)
    }
  }

  claim if succeeds {
    every name, _ in contract.upgrades {
      event.upgrades.has(name) or any offer in result.offers { offer.name == name }
    }
  }

  claim if succeeds {
    result.free_offers_extra.units == owed.rise_from_free_upgrades(contract, event)
  }

  // Every payment is listed and counted, and the family never both owes and gets a refund.
  claim if succeeds { is_permutation(result.payments, event.payments) }
  claim if succeeds {
    every i in 1..result.payments.size { result.payments[i - 1].date <= result.payments[i].date }
  }

  claim if succeeds { result.paid.units == paid_cents(event.payments) }
  claim if succeeds {
    result.paid.units + result.due.units - result.refund.units == result.total.units
      and (result.due == 0 or result.refund == 0)
  }

  // The venue gets its minimum, from the family or from those who took its rooms. Surcharges
  // are on top of that.
  claim if succeeds {
    result.subtotal.units + owed.resale(contract, event) >= contract.minimum.amount.units
  }

  if contract.has_surcharge_conflict() { fail Refusal.surcharged_shortfall_with_rooms }
  work_out(contract, event) catch TooLarge(_) { fail Refusal.too_large }
}

fn work_out(contract: Contract, event: Event) -> Bill {
  claim if fails TooLarge(_) { not owed.is_countable(contract, event) }
  claim if fails Refusal(refusal) {
    is_true_reason(refusal, contract, event) and not owed.fits(contract, event)
  }

  meals = settle(contract.meals, event.meal_usage()) catch ReducedBelowZero(_) {
    fail Refusal.too_many_guests_dropped
  }

  billed_meals = meals.used + meals.short
  order = upgrades.price_order(contract.upgrades, event.upgrades, billed_meals) catch NotOnMenu(e) {
    fail Refusal.unknown_upgrade(e.name)
  }

  food = money.add(money.add(meals.charge(), order.cost), event.extras)
  bedrooms = settle_nights(contract, event)
  spending = check_minimum(contract.minimum, contract.hall, food, bedrooms)
  charges = money.add(money.add(contract.hall, food), bedrooms.charge)

  // These steps tie each sum to owed.stet's, so that one that overflows is known to be too large.
  prove food.units == owed.food(contract, event)
  prove spending.shortfall.units == owed.spending_shortfall(contract, event)
  subtotal = money.add(charges, spending.shortfall)

  food_group = contract.surcharges.food_group(food, spending.shortfall)
  tab = FoodTab { surcharges: contract.surcharges, food_group, shortfall: spending.shortfall }
  prove food_group.units == owed.food_group(contract, event, more_food: 0)
  billed = contract.surcharges.on(contract.hall, food_group, bedrooms.charge)
  prove subtotal.units + surcharged(billed) == owed.total(contract, event)
  total = money.add(subtotal, billed.charge())
  prove every name, _ in contract.upgrades {
    rise_cents(tab, upgrade_cost(contract.upgrades, name, billed_meals))
      == owed.rise_from_upgrade(contract, event, name)
  }

  Balance { paid, due, refund } = payments.balance(total, event.payments)
  offers = quote(contract.upgrades, event.upgrades, billed_meals, tab)
  proof quotes_match_the_menu(contract, event, offers)
  prove rise_cents(tab, quoted_cost_of_free_offers(offers))
    == owed.rise_from_free_upgrades(contract, event)

  Bill {
    hall: contract.hall,
    meals,
    upgrades: order.charges,
    extras: event.extras,
    nights: bedrooms.nights,
    spending,
    subtotal,
    surcharges: billed,
    total,
    payments: payments.by_date(event.payments),
    paid,
    due,
    refund,
    offers,
    free_offers_extra: rise_from_free_offers(offers, tab),
  }
}
