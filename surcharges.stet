// Works out the service charge and the tax on a group of charges.
import ./money { Money }

// A percentage, with up to three decimals.
pub type Rate = Decimal(3) where 0 <= it <= 100

pub data Rates { service: Rate = 0, tax: Rate = 0 }

// One group's surcharges. `service` is its rate of `sum`, and `tax` is its rate of `taxed`.
pub data Surcharge { rates: Rates, sum: Money, service: Money, taxed: Money, tax: Money }

// A rate's units are thousandths of a percent, so 100,000 of them make the whole.
pub spec fn share(rate: Rate, cents: Int) -> Int { (cents * rate.units + 50_000) / 100_000 }

pub spec fn taxed_cents(rates: Rates, service_is_taxed: Bool, cents: Int) -> Int {
  cents + if service_is_taxed { share(rates.service, cents) } else { 0 }
}

// The service and the tax together.
pub spec fn surcharge_on(rates: Rates, service_is_taxed: Bool, cents: Int) -> Int {
  share(rates.service, cents) + share(rates.tax, taxed_cents(rates, service_is_taxed, cents))
}

// Every figure in the surcharge is the one that the rates call for on a group of `cents`.
pub spec fn levies(surcharge: Surcharge, rates: Rates, service_is_taxed: Bool, cents: Int) -> Bool {
  surcharge.rates == rates
    and surcharge.sum.units == cents
    and surcharge.service.units == share(rates.service, cents)
    and surcharge.taxed.units == taxed_cents(rates, service_is_taxed, cents)
    and surcharge.tax.units == share(rates.tax, surcharge.taxed.units)
}

pub fn levy(rates: Rates, service_is_taxed: Bool, sum: Money) -> Surcharge {
  claim fails == (taxed_cents(rates, service_is_taxed, sum.units) > Int.max_value())
  claim if succeeds { levies(result, rates, service_is_taxed, sum.units) }

  (service, taxed, tax) = in_cents(rates, service_is_taxed, sum.units)
  Surcharge {
    rates,
    sum,
    service: money.from_cents(service),
    taxed: money.from_cents(taxed),
    tax: money.from_cents(tax),
  }
}

// Returns the service, the amount that's taxed and the tax.
fn in_cents(rates: Rates, service_is_taxed: Bool, sum: i128) -> (i128, i128, i128) {
  service = percent_of(rates.service, sum)
  taxed = if service_is_taxed { sum + service } else { sum }
  (service, taxed, percent_of(rates.tax, taxed))
}

fn percent_of(rate: Rate, cents: i128) -> i128 {
  // It's the nearest cent, and half a cent goes up.
  claim if cents >= 0 { -50_000 < result * 100_000 - cents * rate.units <= 50_000 }

  (cents * rate.units + 50_000) / 100_000
}
