// Exact amounts of money. A contract may name any amount, so every sum is checked for overflow.
import ./reductions { Count }

pub type Amount = Decimal(2)
pub type Money = Amount where it >= 0, "can't be negative"

// An amount is too large to work out exactly.
pub data TooLarge {}

pub fn add(a: Money, b: Money) -> Money {
  claim fails == (a.units + b.units > Int.max_value())
  claim if succeeds { result.units == a.units + b.units }

  Amount.units(a.units.checked_add(b.units) else fail TooLarge {})
}

pub fn times(price: Money, count: Count) -> Money {
  claim fails == (price.units * count > Int.max_value())
  claim if succeeds { result.units == price.units * count }

  Amount.units(price.units.checked_mul(count) else fail TooLarge {})
}

pub fn from_cents(cents: i128) -> Money {
  require cents >= 0

  claim fails == (cents > Int.max_value())
  claim if succeeds { result.units == cents }

  if cents > Int.max_value() { fail TooLarge {} }
  Amount.units(Int(cents))
}

// How far `amount` is below `target`, or zero if it isn't below.
pub fn gap(amount: Money, target: Money) -> Money {
  claim result.units == max(target.units - amount.units, 0)

  if amount < target { target - amount } else { 0 }
}

expect times(0.10, 3) == 0.30
expect times(Amount.units(Int.max_value()), 2) fails TooLarge {}
expect add(Amount.units(Int.max_value()), 0.01) fails TooLarge {}
expect gap(2, 5) == 3 and gap(5, 2) == 0
