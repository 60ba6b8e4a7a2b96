// The library's entry point: `price` turns a contract and an event into a bill.

pub module

import ./bedrooms { settle_nights, settles_nights }
import ./bills { complimentary_worth, levies_groups, sum_of_lines }
import ./booking
import ./catering { price_food }
import ./complimentary
import ./guarantees { charged, has_nothing_complimentary, settles }
import ./lemmas { quotes_match_the_menu }
import ./money { TooLarge }
import ./offers { FoodTab, quote, rise_from_free_offers }
import ./owed
import ./payments { Balance, paid_cents }
import ./reductions
import ./refusals { is_true_reason }
import ./spending { check_minimum }
import ./surcharges
import ./upgrades { bills_order, upgrade_cost }

// What a caller needs to write a contract and an event, and to read a bill.
pub type Night = bedrooms.Night
pub type Bill = bills.Bill
pub type Block = booking.Block
pub type Contract = booking.Contract
pub type Event = booking.Event
pub type Minimum = booking.Minimum
pub type OneIn = complimentary.OneIn
pub type Guarantee = guarantees.Guarantee
pub type Settlement = guarantees.Settlement
pub type Usage = guarantees.Usage
pub type Amount = money.Amount
pub type Money = money.Money
pub type Offer = offers.Offer
pub type Payment = payments.Payment
pub type Allowance = reductions.Allowance
pub type Count = reductions.Count
pub type Deadline = reductions.Deadline
pub type Deadlines = reductions.Deadlines
pub type Percent = reductions.Percent
pub type Period = reductions.Period
pub type Reduction = reductions.Reduction
pub type Refusal = refusals.Refusal
pub type Spending = spending.Spending
pub type BilledSurcharges = surcharges.BilledSurcharges
pub type Rate = surcharges.Rate
pub type Rates = surcharges.Rates
pub type Surcharge = surcharges.Surcharge
pub type Surcharges = surcharges.Surcharges
pub type Charge = upgrades.Charge
pub type Menu = upgrades.Menu
pub type Upgrade = upgrades.Upgrade

pub fn price(contract: Contract, event: Event) -> Bill fails Refusal {
  spec meals = owed.billed_meals(contract, event)
  spec is_acceptable = owed.keeps_rooms_out_of_food_group(contract) and owed.fits(contract, event)

  claim never panics
  claim if succeeds { is_acceptable }
  claim if is_acceptable and owed.is_countable(contract, event) { succeeds }

  claim if fails refusal { is_true_reason(refusal, contract, event) }

  // The amounts are the ones that the contract calls for, and the lines add up to the total.
  claim if succeeds { result.total.units == owed.total(contract, event) }
  claim if succeeds {
    result.spending.counted.units == owed.toward_minimum(contract, event)
  }

  claim if succeeds {
    result.spending.shortfall.units == owed.spending_shortfall(contract, event)
  }

  claim if succeeds { result.subtotal.units == owed.subtotal(contract, event) }
  claim if succeeds { levies_groups(result.surcharges, contract, event) }
  claim if succeeds { result.total.units == sum_of_lines(result) }
  claim if succeeds {
    result.nights.sum(night => charged(night.rooms)) == owed.rooms(contract, event)
  }

  claim if succeeds {
    complimentary_worth(result) == owed.complimentary_worth(contract, event)
  }

  claim if succeeds {
    result.hall == contract.hall and result.extras == event.extras
  }

  claim if succeeds { result.spending.minimum == contract.minimum.amount }
  claim if succeeds {
    result.spending.resale_credit.units
      == if contract.minimum.counts_rooms { owed.resale(contract, event) } else { 0 }
  }

  claim if succeeds {
    settles(result.meals, contract.meals, event.meal_usage())
      and has_nothing_complimentary(result.meals)
  }

  claim if succeeds { settles_nights(result.nights, contract, event) }

  claim if succeeds {
    bills_order(result.upgrades, contract.upgrades, event.upgrades.keys(), meals)
  }

  // Every upgrade that wasn't ordered is offered, once and at its own price, and no other is.
  claim if succeeds {
    result.offers.map(offer => offer.name)
      == contract.upgrades.keys().filter(name => not event.upgrades.has(name))
  }

  claim if succeeds {
    every offer in result.offers {
      offer.cost.units == upgrade_cost(contract.upgrades, offer.name, meals)
        and offer.extra.units == owed.rise_from_upgrade(contract, event, offer.name)
    }
  }

  claim if succeeds {
    every name, _ in contract.upgrades {
      event.upgrades.has(name) or any offer in result.offers { offer.name == name }
    }
  }

  claim if succeeds {
    result.free_offers_extra.units == owed.rise_from_free_upgrades(contract, event)
  }

  // Every payment is listed and counted, and the family never both owes and gets a refund.
  claim if succeeds { is_permutation(result.payments, event.payments) }
  claim if succeeds {
    every i in 1..result.payments.size { result.payments[i - 1].date <= result.payments[i].date }
  }

  claim if succeeds { result.paid.units == paid_cents(event.payments) }
  claim if succeeds {
    result.paid.units + result.due.units - result.refund.units == result.total.units
      and (result.due == 0 or result.refund == 0)
  }

  // The venue gets its minimum, from the family or from those who took its rooms. Surcharges
  // are on top of that.
  claim if succeeds {
    result.subtotal.units + owed.resale(contract, event) >= contract.minimum.amount.units
  }

  if contract.has_surcharge_conflict() { fail Refusal.surcharged_shortfall_with_rooms }
  work_out(contract, event) catch TooLarge(_) { fail Refusal.too_large }
}

fn work_out(contract: Contract, event: Event) -> Bill {
  claim if fails TooLarge(_) { not owed.is_countable(contract, event) }
  claim if fails Refusal(refusal) {
    is_true_reason(refusal, contract, event) and not owed.fits(contract, event)
  }

  // The charges, and whatever they leave of the minimum.
  food = price_food(contract, event)
  rooms = settle_nights(contract, event)
  spending = check_minimum(contract.minimum, contract.hall, food.charge, rooms)
  charges = money.add(money.add(contract.hall, food.charge), rooms.charge)
  subtotal = money.add(charges, spending.shortfall)

  // Service and tax go on top, and the payments are set against that.
  food_group = contract.surcharges.food_group(food.charge, spending.shortfall)
  billed = contract.surcharges.on(contract.hall, food_group, rooms.charge)
  total = money.add(subtotal, billed.charge())
  Balance { paid, due, refund } = payments.balance(total, event.payments)

  // What each of the other upgrades would add.
  tab = FoodTab { surcharges: contract.surcharges, food_group, shortfall: spending.shortfall }
  offers = quote(contract.upgrades, event.upgrades, food.billed_meals, tab)
  proof quotes_match_the_menu(contract, event, offers)

  Bill {
    hall: contract.hall,
    meals: food.meals,
    upgrades: food.upgrades,
    extras: event.extras,
    nights: rooms.nights,
    spending,
    subtotal,
    surcharges: billed,
    total,
    payments: payments.by_date(event.payments),
    paid,
    due,
    refund,
    offers,
    free_offers_extra: rise_from_free_offers(offers, tab),
  }
}
