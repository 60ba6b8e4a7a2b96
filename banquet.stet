// The library's entry point: `price` turns a contract and an event into a bill.

pub module

import ./bedrooms { settle_nights }
import ./bills
import ./booking
import ./catering { price_food }
import ./complimentary
import ./guarantees
import ./lemmas { free_offers_rise_as_owed }
import ./money { TooLarge }
import ./offers { FoodTab, quote, rise_from_free_offers }
import ./owed
import ./payments { Balance }
import ./reductions
import ./refusals { is_true_reason }
import ./spending { check_minimum }
import ./surcharges
import ./upgrades

pub fn price(contract: Contract, event: Event) -> Bill fails Refusal {
  spec is_acceptable = owed.keeps_rooms_out_of_food_group(contract) and owed.fits(contract, event)

  // It refuses just what it has to, and for a true reason.
  claim never panics
  claim if succeeds { is_acceptable }
  claim if is_acceptable and owed.is_countable(contract, event) { succeeds }
  claim if fails refusal { is_true_reason(refusal, contract, event) }

  // Each part of the bill is what the contract and the event call for.
  claim if succeeds { bills.has_right_food(result, contract, event) }
  claim if succeeds { bills.has_right_rooms(result, contract, event) }
  claim if succeeds { bills.has_right_spending(result, contract, event) }
  claim if succeeds { bills.has_right_total(result, contract, event) }
  claim if succeeds { bills.has_right_payments(result, event) }
  claim if succeeds { bills.has_right_offers(result, contract, event) }

  if contract.has_surcharge_conflict() { fail Refusal.surcharged_shortfall_with_rooms }
  work_out(contract, event) catch TooLarge(_) { fail Refusal.too_large }
}

fn work_out(contract: Contract, event: Event) -> Bill {
  claim if fails TooLarge(_) { not owed.is_countable(contract, event) }
  claim if fails Refusal(refusal) {
    is_true_reason(refusal, contract, event) and not owed.fits(contract, event)
  }

  // `price` claims this too, but proves it only by a long search unless it's said here.
  claim if succeeds { bills.has_right_offers(result, contract, event) }

  // The charges, and whatever they leave of the minimum.
  food = price_food(contract, event)
  rooms = settle_nights(contract, event)
  spending = check_minimum(contract.minimum, contract.hall, food.charge, rooms)
  charges = money.add(money.add(contract.hall, food.charge), rooms.charge)
  subtotal = money.add(charges, spending.shortfall)

  // Service and tax go on top, and the payments are set against that.
  food_group = contract.surcharges.food_group(food.charge, spending.shortfall)
  billed = contract.surcharges.on(contract.hall, food_group, rooms.charge)
  total = money.add(subtotal, billed.charge())
  Balance { paid, due, refund } = payments.balance(total, event.payments)

  // What each of the other upgrades would add.
  tab = FoodTab { surcharges: contract.surcharges, food_group, shortfall: spending.shortfall }
  offers = quote(contract.upgrades, event.upgrades, food.billed_meals, tab)
  proof free_offers_rise_as_owed(contract, event, tab, offers)

  Bill {
    hall: contract.hall,
    meals: food.meals,
    upgrades: food.upgrades,
    extras: event.extras,
    nights: rooms.nights,
    spending,
    subtotal,
    surcharges: billed,
    total,
    payments: payments.by_date(event.payments),
    paid,
    due,
    refund,
    offers,
    free_offers_extra: rise_from_free_offers(offers, tab),
  }
}

// What a caller needs to write a contract and an event, and to read a bill.
pub type Night = bedrooms.Night
pub type Bill = bills.Bill
pub type Block = booking.Block
pub type Contract = booking.Contract
pub type Event = booking.Event
pub type Minimum = booking.Minimum
pub type OneIn = complimentary.OneIn
pub type Guarantee = guarantees.Guarantee
pub type Settlement = guarantees.Settlement
pub type Usage = guarantees.Usage
pub type Amount = money.Amount
pub type Money = money.Money
pub type Offer = offers.Offer
pub type Payment = payments.Payment
pub type Allowance = reductions.Allowance
pub type Count = reductions.Count
pub type Deadline = reductions.Deadline
pub type Deadlines = reductions.Deadlines
pub type Percent = reductions.Percent
pub type Period = reductions.Period
pub type Reduction = reductions.Reduction
pub type Refusal = refusals.Refusal
pub type Spending = spending.Spending
pub type BilledSurcharges = surcharges.BilledSurcharges
pub type Rate = surcharges.Rate
pub type Rates = surcharges.Rates
pub type Surcharge = surcharges.Surcharge
pub type Surcharges = surcharges.Surcharges
pub type Charge = upgrades.Charge
pub type Menu = upgrades.Menu
pub type Upgrade = upgrades.Upgrade
