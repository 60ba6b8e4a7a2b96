// The library's entry point: `price` turns a contract and an event into a bill.

pub module

import json { Json }
import time { Date }
import ./booking
import ./guarantees { ResoldTooMany, settle, settles }
import ./money { TooLarge }
import ./owed
import ./payments { Balance, paid_cents }
import ./reductions { ReducedBelowZero }
import ./surcharges { FoodTab, levies }
import ./upgrades { NotOnMenu, bills_order, quoted_cost_of_free_offers, upgrade_cost }

// What a caller needs to write a contract and an event, and to read a bill.
pub type Block = booking.Block
pub type Contract = booking.Contract
pub type Event = booking.Event
pub type Minimum = booking.Minimum
pub type Guarantee = guarantees.Guarantee
pub type OneIn = guarantees.OneIn
pub type Settlement = guarantees.Settlement
pub type Usage = guarantees.Usage
pub type Amount = money.Amount
pub type Money = money.Money
pub type Payment = payments.Payment
pub type Allowance = reductions.Allowance
pub type Count = reductions.Count
pub type Deadline = reductions.Deadline
pub type Deadlines = reductions.Deadlines
pub type Percent = reductions.Percent
pub type Period = reductions.Period
pub type Reduction = reductions.Reduction
pub type BilledSurcharges = surcharges.BilledSurcharges
pub type Rate = surcharges.Rate
pub type Rates = surcharges.Rates
pub type Surcharge = surcharges.Surcharge
pub type Surcharges = surcharges.Surcharges
pub type Charge = upgrades.Charge
pub type Menu = upgrades.Menu
pub type Offer = upgrades.Offer
pub type Upgrade = upgrades.Upgrade

pub data Bill is Json {
  hall: Money,
  meals: Settlement,
  upgrades: List<Charge>,
  extras: Money,
  nights: List<Night>,  // in the contract's order
  spending: Spending,
  subtotal: Money,  // before surcharges
  surcharges: BilledSurcharges,
  total: Money,
  payments: List<Payment>,  // by date, with ties in the event's order
  paid: Money,
  due: Money,
  refund: Money,
  offers: List<Offer>,           // each upgrade that wasn't ordered
  free_offers_extra: Money = 0,  // what the total would rise by if every free offer were ordered
}

pub data Night { date: Date, rooms: Settlement }

// `counted` is all that counts toward the minimum, including `resale_credit`.
pub data Spending { minimum: Money, counted: Money, resale_credit: Money, shortfall: Money }
  where resale_credit <= counted

pub type Refusal =
  | too_many_guests_dropped
  | too_many_rooms_dropped(Date)
  | reduction_after_night(Date)
  | too_many_resold(Date)
  | night_not_booked(Date)
  | night_not_reported(Date)
  | unknown_upgrade(Text)
  | too_large
  | surcharged_shortfall_with_rooms

Refusal is Shown {
  fn text(self) -> Text {
    match self {
      :too_many_guests_dropped => "the reductions drop more guests than were booked"
      :too_many_rooms_dropped(date) => "the reductions drop more rooms than were booked on {date}"
      :reduction_after_night(date) => "a reduction is dated after the night of {date}"
      :too_many_resold(date) => "more rooms were resold than were booked on {date}"
      :night_not_booked(date) => "the contract has no rooms on {date}"
      :night_not_reported(date) => "the event doesn't say how many rooms were used on {date}"
      :unknown_upgrade(name) => "the contract has no upgrade named \"{name}\""
      :too_large => "an amount is too large to work out exactly"
      :surcharged_shortfall_with_rooms =>
        "the spending shortfall can't carry surcharges while rooms count toward the minimum"
    }
  }
}

pub fn price(contract: Contract, event: Event) -> Bill fails Refusal {
  spec meals = owed.billed_meals(contract, event)
  spec is_acceptable = owed.keeps_rooms_out_of_food_group(contract) and owed.fits(contract, event)

  claim never panics
  claim if succeeds { is_acceptable }
  claim if is_acceptable and owed.is_countable(contract, event) { succeeds }

  claim if fails refusal { is_true_reason(refusal, contract, event) }

  // The amounts are the ones that the contract calls for, and the lines add up to the total.
  claim if succeeds { result.total.units == owed.total(contract, event) }
  claim if succeeds {
    result.spending.counted.units == owed.toward_minimum(contract, event)
  }

  claim if succeeds {
    result.spending.shortfall.units == owed.spending_shortfall(contract, event)
  }

  claim if succeeds { result.subtotal.units == owed.subtotal(contract, event) }
  claim if succeeds { levies_groups(result.surcharges, contract, event) }
  claim if succeeds { result.total.units == sum_of_lines(result) }
  claim if succeeds {
    result.nights.sum(night => charged(night.rooms)) == owed.rooms(contract, event)
  }

  claim if succeeds {
    complimentary_worth(result) == owed.complimentary_worth(contract, event)
  }

  claim if succeeds {
    result.hall == contract.hall and result.extras == event.extras
  }

  claim if succeeds { result.spending.minimum == contract.minimum.amount }
  claim if succeeds {
    result.spending.resale_credit.units
      == if contract.minimum.counts_rooms { owed.resale(contract, event) } else { 0 }
  }

  claim if succeeds {
    settles(result.meals, contract.meals, event.meal_usage(), one_in: none)
  }

  claim if succeeds { settles_nights(result.nights, contract, event) }

  claim if succeeds {
    bills_order(result.upgrades, contract.upgrades, event.upgrades.keys(), meals)
  }

  // Every upgrade that wasn't ordered is offered, once and at its own price, and no other is.
  claim if succeeds {
    result.offers.map(offer => offer.name)
      == contract.upgrades.keys().filter(name => not event.upgrades.has(name))
  }

  claim if succeeds {
    every offer in result.offers {
      offer.cost.units == upgrade_cost(contract.upgrades, offer.name, meals)
        and offer.extra.units == owed.rise_from_upgrade(contract, event, offer.name)
    }
  }

  claim if succeeds {
    every name, _ in contract.upgrades {
      event.upgrades.has(name) or any offer in result.offers { offer.name == name }
    }
  }

  claim if succeeds {
    result.free_offers_extra.units == owed.rise_from_free_upgrades(contract, event)
  }

  // Every payment is listed and counted, and the family never both owes and gets a refund.
  claim if succeeds { is_permutation(result.payments, event.payments) }
  claim if succeeds {
    every i in 1..result.payments.size { result.payments[i - 1].date <= result.payments[i].date }
  }

  claim if succeeds { result.paid.units == paid_cents(event.payments) }
  claim if succeeds {
    result.paid.units + result.due.units - result.refund.units == result.total.units
      and (result.due == 0 or result.refund == 0)
  }

  // The venue gets its minimum, from the family or from those who took its rooms. Surcharges
  // are on top of that.
  claim if succeeds {
    result.subtotal.units + owed.resale(contract, event) >= contract.minimum.amount.units
  }

  if contract.has_surcharge_conflict() { fail Refusal.surcharged_shortfall_with_rooms }
  work_out(contract, event) catch TooLarge(_) { fail Refusal.too_large }
}

// A refusal names something that's really wrong, so that the family knows what to mend.
spec fn is_true_reason(refusal: Refusal, contract: Contract, event: Event) -> Bool {
  match refusal {
    :too_many_guests_dropped =>
      event.guest_reductions.sum(reduction => reduction.fewer) > contract.meals.booked
    :too_many_rooms_dropped(date) => contract.nights.get(date) is some(block)
      and event.nights.get(date) is some(usage)
      and usage.reductions.sum(reduction => reduction.fewer) > block.booked
    :reduction_after_night(date) => event.nights.get(date) is some(usage)
      and any reduction in usage.reductions { reduction.date > date }
    :too_many_resold(date) => contract.nights.get(date) is some(block)
      and event.nights.get(date) is some(usage)
      and usage.resold > block.booked
    :night_not_booked(date) => event.nights.has(date) and not contract.nights.has(date)
    :night_not_reported(date) => contract.nights.has(date) and not event.nights.has(date)
    :unknown_upgrade(name) => event.upgrades.has(name) and not contract.upgrades.has(name)
    :too_large => not owed.is_countable(contract, event)
    :surcharged_shortfall_with_rooms => not owed.keeps_rooms_out_of_food_group(contract)
  }
}

internal spec fn sum_of_lines(bill: Bill) -> Int {
  food = charged(bill.meals) + bill.upgrades.sum(charge => charge.cost.units) + bill.extras.units
  rooms = bill.nights.sum(night => charged(night.rooms))
  bill.hall.units + food + rooms + bill.spending.shortfall.units + surcharged(bill.surcharges)
}

internal spec fn surcharged(billed: BilledSurcharges) -> Int {
  billed.hall.service.units
    + billed.hall.tax.units
    + billed.food.service.units
    + billed.food.tax.units
    + billed.rooms.service.units
    + billed.rooms.tax.units
}

spec fn levies_groups(billed: BilledSurcharges, contract: Contract, event: Event) -> Bool {
  terms = contract.surcharges
  food = owed.food_group(contract, event, more_food: 0)
  levies(billed.hall, terms.hall, terms.service_is_taxed, contract.hall.units)
    and levies(billed.food, terms.food, terms.service_is_taxed, food)
    and levies(billed.rooms, terms.rooms, terms.service_is_taxed, owed.rooms(contract, event))
}

spec fn settles_nights(nights: [Night], contract: Contract, event: Event) -> Bool {
  blocks = contract.nights.entry_list()
  nights.size == blocks.size and every i in 0..nights.size {
    nights[i].date == blocks[i].key
      and event.nights.get(blocks[i].key) is some(usage)
      and settles(
        nights[i].rooms,
        contract.room_guarantee(blocks[i].value),
        usage,
        contract.complimentary_one_in,
      )
  }
}

internal spec fn charged(settlement: Settlement) -> Int {
  settlement.used_charge.units
    + settlement.shortfall_charge.units
    - settlement.complimentary_credit.units
}

internal spec fn complimentary_worth(bill: Bill) -> Int {
  bill.nights.sum(night => night.rooms.complimentary_credit.units)
}

fn work_out(contract: Contract, event: Event) -> Bill {
  claim if fails TooLarge(_) { not owed.is_countable(contract, event) }
  claim if fails Refusal(refusal) {
    is_true_reason(refusal, contract, event) and not owed.fits(contract, event)
  }

  meals = settle(contract.meals, event.meal_usage()) catch e {
    match e {
      ReducedBelowZero(_) => fail Refusal.too_many_guests_dropped
      ResoldTooMany(_) => panic("meals are never resold")
      TooLarge(large) => fail large
    }
  }

  billed_meals = meals.used + meals.short
  order = upgrades.price_order(contract.upgrades, event.upgrades, billed_meals) catch NotOnMenu(e) {
    fail Refusal.unknown_upgrade(e.name)
  }

  food = money.add(money.add(meals.charge(), order.cost), event.extras)
  bedrooms = settle_nights(contract, event)
  spending = check_minimum(contract.minimum, contract.hall, food, bedrooms)
  charges = money.add(money.add(contract.hall, food), bedrooms.charge)

  // These steps tie each sum to owed.stet's, so that one that overflows is known to be too large.
  prove food.units == owed.food(contract, event)
  prove spending.shortfall.units == owed.spending_shortfall(contract, event)
  subtotal = money.add(charges, spending.shortfall)

  tab = FoodTab.new(contract.surcharges, food, spending.shortfall)
  prove tab.sum.units == owed.food_group(contract, event, more_food: 0)
  billed = contract.surcharges.on(contract.hall, tab.sum, bedrooms.charge)
  prove subtotal.units + surcharged(billed) == owed.total(contract, event)
  total = money.add(subtotal, billed.charge())
  prove every name, _ in contract.upgrades {
    surcharges.rise_cents(tab, upgrade_cost(contract.upgrades, name, billed_meals))
      == owed.rise_from_upgrade(contract, event, name)
  }

  Balance { paid, due, refund } = payments.balance(total, event.payments)
  offers = upgrades.offers(contract.upgrades, event.upgrades, billed_meals, tab)
  proof quotes_match_the_menu(contract, event, offers)
  prove surcharges.rise_cents(tab, quoted_cost_of_free_offers(offers))
    == owed.rise_from_free_upgrades(contract, event)

  Bill {
    hall: contract.hall,
    meals,
    upgrades: order.charges,
    extras: event.extras,
    nights: bedrooms.nights,
    spending,
    subtotal,
    surcharges: billed,
    total,
    payments: payments.by_date(event.payments),
    paid,
    due,
    refund,
    offers,
    free_offers_extra: upgrades.rise_from_free_offers(offers, tab),
  }
}

// The free offers' quoted prices come to what the menu asks for the free upgrades.
internal proof fn quotes_match_the_menu(contract: Contract, event: Event, offers: [Offer]) {
  require offers.map(offer => offer.name)
    == contract.upgrades.keys().filter(name => not event.upgrades.has(name))
  require every offer in offers {
    offer.cost.units
        == upgrade_cost(contract.upgrades, offer.name, owed.billed_meals(contract, event))
      and offer.extra.units == owed.rise_from_upgrade(contract, event, offer.name)
  }

  claim quoted_cost_of_free_offers(offers) == owed.menu_cost_of_free_upgrades(contract, event)
}

// `resale` is what the resold rooms that count are worth at the contract's prices.
data Bedrooms { nights: List<Night>, charge: Money, resale: Money }

fn settle_nights(contract: Contract, event: Event) -> Bedrooms {
  spec is_countable = owed.rooms(contract, event) + owed.resale(contract, event) <= Int.max_value()
    and owed.night_charges_fit(contract, event)

  claim if succeeds { owed.nights_fit(contract, event) }
  claim if owed.nights_fit(contract, event) and is_countable { succeeds }
  claim if fails TooLarge(_) { not is_countable }
  claim if fails Refusal(refusal) {
    refusal is not :too_large and is_true_reason(refusal, contract, event)
  }

  claim if succeeds { settles_nights(result.nights, contract, event) }
  claim if succeeds { result.charge.units == owed.rooms(contract, event) }
  claim if succeeds { result.resale.units == owed.resale(contract, event) }
  claim if succeeds {
    result.charge.units == result.nights.sum(night => charged(night.rooms))
  }

  for date, _ in event.nights {
    if not contract.nights.has(date) { fail Refusal.night_not_booked(date) }
  }

  var nights = List<Night>(), charge: Money = 0, resale: Money = 0
  for at, night in contract.nights.entry_list() {
    // These say what holds of the nights so far, without which the proof is slow and easily lost.
    invariant charge.units == contract.nights.entry_list()[..at]
      .sum(done => owed.night_charge(contract, event, done.key, done.value))
    invariant resale.units == contract.nights.entry_list()[..at]
      .sum(done => owed.night_resale(event, done.key, done.value))
    invariant every done in contract.nights.entry_list()[..at] {
      owed.night_fits(contract, event, done.key, done.value)
    }

    date = night.key
    prove contract.nights.get(date) == night.value  // A refusal is judged by its date alone.

    // If this night overflows, then so would the whole.
    prove charge.units + owed.night_charge(contract, event, date, night.value)
      <= owed.rooms(contract, event)
    prove resale.units + owed.night_resale(event, date, night.value) <= owed.resale(contract, event)

    // Taking a missing night as empty would charge for the whole block.
    usage = event.nights.get(date) else fail Refusal.night_not_reported(date)

    // The deadlines serve every night, so a late one could otherwise free a room that stood empty.
    if usage.reductions.any(reduction => reduction.date > date) {
      fail Refusal.reduction_after_night(date)
    }

    guarantee = contract.room_guarantee(night.value)
    rooms = settle(guarantee, usage, contract.complimentary_one_in) catch e {
      match e {
        ReducedBelowZero(_) => fail Refusal.too_many_rooms_dropped(date)
        ResoldTooMany(_) => fail Refusal.too_many_resold(date)
        TooLarge(large) => fail large
      }
    }

    prove rooms.price.units * (rooms.used + rooms.short - rooms.complimentary)
      == owed.night_charge(contract, event, date, night.value)
    charge = money.add(charge, rooms.charge())
    resale = money.add(resale, money.times(rooms.price, rooms.resold_counted()))
    nights.push(Night { date, rooms })
  }

  Bedrooms { nights, charge, resale }
}

fn check_minimum(minimum: Minimum, hall: Money, food: Money, bedrooms: Bedrooms) -> Spending {
  var counted = food, resale_credit: Money = 0
  if minimum.counts_hall { counted = money.add(counted, hall) }
  if minimum.counts_rooms {
    // Without this credit, a resold room would come back as a spending shortfall.
    resale_credit = bedrooms.resale
    counted = money.add(money.add(counted, bedrooms.charge), resale_credit)
  }

  Spending {
    minimum: minimum.amount,
    counted,
    resale_credit,
    shortfall: money.gap(counted, minimum.amount),
  }
}
