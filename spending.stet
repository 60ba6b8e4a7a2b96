// Measures what was spent against the contract's minimum.
import ./bedrooms { Bedrooms }
import ./booking { Minimum }
import ./money { Money }

// `counted` is all that counts toward the minimum, including `resale_credit`.
pub data Spending { minimum: Money, counted: Money, resale_credit: Money, shortfall: Money }
  where resale_credit <= counted

pub fn check_minimum(minimum: Minimum, hall: Money, food: Money, bedrooms: Bedrooms) -> Spending {
  var counted = food, resale_credit: Money = 0
  if minimum.counts_hall { counted = money.add(counted, hall) }
  if minimum.counts_rooms {
    // Without this credit, a resold room would come back as a spending shortfall.
    resale_credit = bedrooms.resale
    counted = money.add(money.add(counted, bedrooms.charge), resale_credit)
  }

  Spending {
    minimum: minimum.amount,
    counted,
    resale_credit,
    shortfall: money.gap(counted, minimum.amount),
  }
}
