// Settles one guarantee, which is either the meals or one night's bedrooms.
import ./money { Money, TooLarge }
import ./reductions {
  Count, Deadlines, Period, ReducedBelowZero, Reduction, Release, accounts_for, release,
  released_by, reported_late,
}

pub data Guarantee { booked: Count, price: Money, deadlines: Deadlines }

// `used` counts the meals eaten or the rooms slept in. Only rooms are ever resold.
pub data Usage { reductions: List<Reduction> = [], used: Count, resold: Count = 0 }

// One room in this many is complimentary.
pub type OneIn = Int where it >= 2, "must be 2 or more"

pub data Settlement {
  booked: Count,
  price: Money,
  periods: List<Period>,
  late: Count = 0,  // the sum of the reductions that met no deadline
  released: Count,
  guaranteed: Count,  // booked, less released
  used: Count,
  resold: Count,  // as entered, though fewer may count
  short: Count,   // guaranteed, but neither used nor resold
  used_charge: Money,
  shortfall_charge: Money,
  complimentary: Count = 0,         // Only rooms ever are.
  complimentary_credit: Money = 0,  // their worth, which comes off the two charges
  // Those of `complimentary` that the used rooms alone wouldn't earn, so a hotel may not give them.
  complimentary_from_shortfall: Count = 0,
}

// More rooms were resold than the block ever had.
pub data ResoldTooMany {}

pub spec fn guaranteed_count(guarantee: Guarantee, usage: Usage) -> Int {
  guarantee.booked - released_by(guarantee.booked, guarantee.deadlines, usage.reductions)
}

// How many meals or rooms are billed, used or not, before any complimentary ones come off.
pub spec fn billed_count(guarantee: Guarantee, usage: Usage) -> Int {
  max(usage.used, guaranteed_count(guarantee, usage) - usage.resold)
}

pub spec fn complimentary_count(guarantee: Guarantee, usage: Usage, one_in: OneIn?) -> Int {
  claim 0 <= result <= billed_count(guarantee, usage) - result

  batch = one_in else return 0
  if guarantee.price.units == 0 {
    usage.used / batch
  } else {
    billed_count(guarantee, usage) / batch
  }
}

// The charge for what was used and the charge for the shortfall each fit in an Int of cents.
pub spec fn charges_fit(guarantee: Guarantee, usage: Usage) -> Bool {
  short = billed_count(guarantee, usage) - usage.used
  guarantee.price.units * usage.used <= Int.max_value()
    and guarantee.price.units * short <= Int.max_value()
}

pub spec fn is_possible(guarantee: Guarantee, usage: Usage) -> Bool {
  usage.reductions.sum(reduction => reduction.fewer) <= guarantee.booked
    and usage.resold <= guarantee.booked
}

pub fn settle(guarantee: Guarantee, usage: Usage, one_in: OneIn? = none) -> Settlement {
  claim if not is_possible(guarantee, usage) { fails }
  claim if is_possible(guarantee, usage) and charges_fit(guarantee, usage) { succeeds }
  claim if fails ResoldTooMany(_) { usage.resold > guarantee.booked }
  claim if fails ReducedBelowZero(_) {
    usage.reductions.sum(reduction => reduction.fewer) > guarantee.booked
  }

  claim if fails TooLarge(_) { not charges_fit(guarantee, usage) }
  claim if succeeds { settles(result, guarantee, usage, one_in) }

  // The shortfall never reaches a room that was resold, used or released.
  claim if succeeds and result.short > 0 {
    result.short + usage.resold + usage.used + result.released == guarantee.booked
  }

  // The charges cover all that the venue was guaranteed, unless it sold that to someone else.
  claim if succeeds {
    result.used_charge.units + result.shortfall_charge.units
      >= guarantee.price.units * (guarantee.booked - result.released - usage.resold)
  }

  if usage.resold > guarantee.booked { fail ResoldTooMany {} }
  Release { periods, released, late } =
    release(guarantee.booked, guarantee.deadlines, usage.reductions)
  guaranteed = guarantee.booked - released
  unused = max(guaranteed - usage.used, 0)
  short = max(unused - usage.resold, 0)

  // A shortfall that costs anything earns too, or one empty room could lose a complimentary one
  // and so raise the total.
  earning = if guarantee.price > 0 { usage.used + short } else { usage.used }
  complimentary = earned_by(earning, one_in)

  Settlement {
    booked: guarantee.booked,
    price: guarantee.price,
    periods,
    late,
    released,
    guaranteed,
    used: usage.used,
    resold: usage.resold,
    short,
    used_charge: money.times(guarantee.price, usage.used),
    shortfall_charge: money.times(guarantee.price, short),
    complimentary,
    complimentary_credit: money.times(guarantee.price, complimentary),
    complimentary_from_shortfall: complimentary - earned_by(usage.used, one_in),
  }
}

fn earned_by(rooms: Count, one_in: OneIn?) -> Count {
  if one_in is some(batch) { rooms / batch } else { 0 }
}

// Every count and charge in the settlement is the one that the guarantee calls for.
pub spec fn settles(
  settlement: Settlement,
  guarantee: Guarantee,
  usage: Usage,
  one_in: OneIn?,
) -> Bool {
  settlement.booked == guarantee.booked
    and settlement.price == guarantee.price
    and accounts_for(settlement.periods, guarantee.booked, guarantee.deadlines, usage.reductions)
    and settlement.late == reported_late(guarantee.deadlines, usage.reductions)
    and settlement.guaranteed == guaranteed_count(guarantee, usage)
    and settlement.released == guarantee.booked - settlement.guaranteed
    and settlement.used == usage.used
    and settlement.resold == usage.resold
    and settlement.short == billed_count(guarantee, usage) - usage.used
    and settlement.used_charge.units == guarantee.price.units * usage.used
    and settlement.shortfall_charge.units == guarantee.price.units * settlement.short
    and settlement.complimentary == complimentary_count(guarantee, usage, one_in)
    and settlement.complimentary_credit.units == guarantee.price.units * settlement.complimentary
    and settlement.complimentary - settlement.complimentary_from_shortfall
      == if one_in is some(batch) { usage.used / batch } else { 0 }
}

// The hotel can have resold only the rooms of the block that the family didn't use.
internal fn Settlement.resold_counted(self) -> Count { min(@resold, max(@booked - @used, 0)) }

internal fn Settlement.charge(self) -> Money {
  money.times(@price, @used + @short - @complimentary)
}

pub spec fn charged(settlement: Settlement) -> Int {
  settlement.used_charge.units
    + settlement.shortfall_charge.units
    - settlement.complimentary_credit.units
}
