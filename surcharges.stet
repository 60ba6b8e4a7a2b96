// Works out the service charges and the taxes on the hall, the food and the rooms.
import ./money { Money }

// A percentage, with up to three decimals.
pub type Rate = Decimal(3) where 0 <= it <= 100

pub data Rates { service: Rate = 0, tax: Rate = 0 }

pub data Surcharges {
  hall: Rates = Rates {},
  food: Rates = Rates {},
  rooms: Rates = Rates {},
  service_is_taxed: Bool = true,
  on_spending_shortfall: Bool = false,  // If it's true, the shortfall is in the food group.
}

// One group's surcharges. `service` is its rate of `sum`, and `tax` is its rate of `taxed`.
pub data Surcharge { rates: Rates, sum: Money, service: Money, taxed: Money, tax: Money }

pub data BilledSurcharges { hall: Surcharge, food: Surcharge, rooms: Surcharge }

// A rate's units are thousandths of a percent, so 100,000 of them make the whole.
pub spec fn share(rate: Rate, cents: Int) -> Int {
  opaque

  claim if cents >= 0 { 0 <= result <= cents }

  // It's the nearest cent, and half a cent goes up.
  claim if cents >= 0 { -50_000 < result * 100_000 - cents * rate.units <= 50_000 }

  (cents * rate.units + 50_000) / 100_000
}

pub spec fn taxed_cents(rates: Rates, service_is_taxed: Bool, cents: Int) -> Int {
  cents + if service_is_taxed { share(rates.service, cents) } else { 0 }
}

// The service and the tax together.
pub spec fn surcharge_on(rates: Rates, service_is_taxed: Bool, cents: Int) -> Int {
  share(rates.service, cents) + share(rates.tax, taxed_cents(rates, service_is_taxed, cents))
}

// However the cents round, a smaller sum never carries more.
pub proof fn less_carries_no_more(rates: Rates, service_is_taxed: Bool, less: Int, more: Int) {
  require 0 <= less <= more

  claim surcharge_on(rates, service_is_taxed, less) <= surcharge_on(rates, service_is_taxed, more)

  // The service is on the sum alone.
  share_grows(rates.service, less, more)

  // The service is no more, so no more is taxed.
  share_grows(
    rates.tax,
    taxed_cents(rates, service_is_taxed, less),
    taxed_cents(rates, service_is_taxed, more),
  )
}

proof fn share_grows(rate: Rate, less: Int, more: Int) {
  require 0 <= less <= more

  claim share(rate, less) <= share(rate, more)
}

// Every figure in the surcharge is the one that the rates call for on a group of `cents`.
pub spec fn levies(surcharge: Surcharge, rates: Rates, service_is_taxed: Bool, cents: Int) -> Bool {
  surcharge.rates == rates
    and surcharge.sum.units == cents
    and surcharge.service.units == share(rates.service, cents)
    and surcharge.taxed.units == taxed_cents(rates, service_is_taxed, cents)
    and surcharge.tax.units == share(rates.tax, surcharge.taxed.units)
}

fn levy(rates: Rates, service_is_taxed: Bool, sum: Money) -> Surcharge {
  claim fails == (taxed_cents(rates, service_is_taxed, sum.units) > Int.max_value())
  claim if succeeds { levies(result, rates, service_is_taxed, sum.units) }

  WideSurcharge { service, taxed, tax } = wide_levy(rates, service_is_taxed, sum.units)
  Surcharge {
    rates,
    sum,
    service: money.from_cents(service),
    taxed: money.from_cents(taxed),
    tax: money.from_cents(tax),
  }
}

// The sum that the food's rates apply to.
internal fn Surcharges.food_group(self, food: Money, spending_shortfall: Money) -> Money {
  if @on_spending_shortfall { money.add(food, spending_shortfall) } else { food }
}

// The service and the tax together, on a food group of this many cents.
internal fn Surcharges.cents_on_food(self, cents: i128) -> i128 {
  levied = wide_levy(@food, @service_is_taxed, cents)
  levied.service + levied.tax
}

internal fn Surcharges.on(self, hall: Money, food: Money, rooms: Money) -> BilledSurcharges {
  BilledSurcharges {
    hall: levy(@hall, @service_is_taxed, hall),
    food: levy(@food, @service_is_taxed, food),
    rooms: levy(@rooms, @service_is_taxed, rooms),
  }
}

internal fn BilledSurcharges.charge(self) -> Money {
  money.add(money.add(@hall.charge(), @food.charge()), @rooms.charge())
}

fn Surcharge.charge(self) -> Money { money.add(@service, @tax) }

// A surcharge in cents, which may be more than an amount holds.
data WideSurcharge { service: i128, taxed: i128, tax: i128 }

fn wide_levy(rates: Rates, service_is_taxed: Bool, sum: i128) -> WideSurcharge {
  service = percent_of(rates.service, sum)
  taxed = if service_is_taxed { sum + service } else { sum }
  WideSurcharge { service, taxed, tax: percent_of(rates.tax, taxed) }
}

fn percent_of(rate: Rate, cents: i128) -> i128 {
  claim result == share(rate, cents)

  (cents * rate.units + 50_000) / 100_000
}
