// Settles one guarantee, which is either the meals or one night's bedrooms.
import ./money { Money, TooLarge }
import ./reductions {
  Count, Deadlines, Period, ReducedBelowZero, Reduction, Release, accounts_for, release,
  released_by, reported_late,
}

pub data Guarantee { booked: Count, price: Money, deadlines: Deadlines }

// `used` counts the meals eaten or the rooms slept in. An event has no way to say that a meal was
// resold, so for the meals `resold` is 0.
pub data Usage { reductions: List<Reduction> = [], used: Count, resold: Count = 0 }

// The meals and the nights share this record, so that a caller can read both in one way. But only a
// room is ever resold or complimentary, so for the meals `resold` and the last three fields are 0.
pub data Settlement {
  booked: Count,
  price: Money,
  periods: List<Period>,
  late: Count = 0,  // the sum of the reductions that met no deadline
  released: Count,
  guaranteed: Count,  // booked, less released
  used: Count,
  resold: Count,  // as entered, though fewer may count
  short: Count,   // guaranteed, but neither used nor resold
  used_charge: Money,
  shortfall_charge: Money,

  // `settle` leaves these at 0, and `complimentary.award` fills them in for a night.
  complimentary: Count = 0,
  complimentary_credit: Money = 0,  // their worth, which comes off the two charges
  // Those of `complimentary` that the used rooms alone wouldn't earn, so a hotel may not give them.
  complimentary_from_shortfall: Count = 0,
}

pub spec fn guaranteed_count(guarantee: Guarantee, usage: Usage) -> Int {
  guarantee.booked - released_by(guarantee.booked, guarantee.deadlines, usage.reductions)
}

// How many meals or rooms are billed, used or not, before any complimentary ones come off.
pub spec fn billed_count(guarantee: Guarantee, usage: Usage) -> Int {
  max(usage.used, guaranteed_count(guarantee, usage) - usage.resold)
}

// The charge for what was used and the charge for the shortfall each fit in an Int of cents.
pub spec fn charges_fit(guarantee: Guarantee, usage: Usage) -> Bool {
  short = billed_count(guarantee, usage) - usage.used
  guarantee.price.units * usage.used <= Int.max_value()
    and guarantee.price.units * short <= Int.max_value()
}

pub spec fn is_possible(guarantee: Guarantee, usage: Usage) -> Bool {
  usage.reductions.sum(reduction => reduction.fewer) <= guarantee.booked
    and usage.resold <= guarantee.booked
}

pub fn settle(guarantee: Guarantee, usage: Usage) -> Settlement {
  spec drops_too_many = usage.reductions.sum(reduction => reduction.fewer) > guarantee.booked

  claim if drops_too_many { fails }
  claim if not drops_too_many and charges_fit(guarantee, usage) { succeeds }
  claim if fails ReducedBelowZero(_) { drops_too_many }
  claim if fails TooLarge(_) { not charges_fit(guarantee, usage) }
  claim if succeeds {
    settles(result, guarantee, usage) and has_nothing_complimentary(result)
  }

  // The shortfall never reaches a room that was resold, used or released.
  claim if succeeds and result.short > 0 {
    result.short + usage.resold + usage.used + result.released == guarantee.booked
  }

  // The charges cover all that the venue was guaranteed, unless it sold that to someone else.
  claim if succeeds {
    result.used_charge.units + result.shortfall_charge.units
      >= guarantee.price.units * (guarantee.booked - result.released - usage.resold)
  }

  Release { periods, released, late } =
    release(guarantee.booked, guarantee.deadlines, usage.reductions)
  guaranteed = guarantee.booked - released
  unused = max(guaranteed - usage.used, 0)
  short = max(unused - usage.resold, 0)

  Settlement {
    booked: guarantee.booked,
    price: guarantee.price,
    periods,
    late,
    released,
    guaranteed,
    used: usage.used,
    resold: usage.resold,
    short,
    used_charge: money.times(guarantee.price, usage.used),
    shortfall_charge: money.times(guarantee.price, short),
  }
}

// Apart from complimentary rooms, every count and charge is the one that the guarantee calls for.
pub spec fn settles(settlement: Settlement, guarantee: Guarantee, usage: Usage) -> Bool {
  settlement.booked == guarantee.booked
    and settlement.price == guarantee.price
    and accounts_for(settlement.periods, guarantee.booked, guarantee.deadlines, usage.reductions)
    and settlement.late == reported_late(guarantee.deadlines, usage.reductions)
    and settlement.guaranteed == guaranteed_count(guarantee, usage)
    and settlement.released == guarantee.booked - settlement.guaranteed
    and settlement.used == usage.used
    and settlement.resold == usage.resold
    and settlement.short == billed_count(guarantee, usage) - usage.used
    and settlement.used_charge.units == guarantee.price.units * usage.used
    and settlement.shortfall_charge.units == guarantee.price.units * settlement.short
}

pub spec fn has_nothing_complimentary(settlement: Settlement) -> Bool {
  settlement.complimentary == 0
    and settlement.complimentary_credit == 0
    and settlement.complimentary_from_shortfall == 0
}

// The hotel can have resold only the rooms of the block that the family didn't use.
internal fn Settlement.resold_counted(self) -> Count { min(@resold, max(@booked - @used, 0)) }

internal fn Settlement.charge(self) -> Money {
  money.times(@price, @used + @short - @complimentary)
}

pub spec fn charged(settlement: Settlement) -> Int {
  settlement.used_charge.units
    + settlement.shortfall_charge.units
    - settlement.complimentary_credit.units
}
