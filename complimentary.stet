// Works out how many of a night's rooms are complimentary. Meals never are.
import ./guarantees { Guarantee, Settlement, Usage, billed_count }
import ./money
import ./reductions { Count }

// One room in this many is complimentary.
pub type OneIn = Int where it >= 2, "must be 2 or more"

// Fills in the complimentary rooms of a night that has been settled.
pub fn award(edit rooms: Settlement, one_in: OneIn?) {
  rooms.complimentary = earned_by(rooms_that_earn(rooms), one_in)
  rooms.complimentary_credit = money.times(rooms.price, rooms.complimentary)
  rooms.complimentary_from_shortfall = rooms.complimentary - earned_by(rooms.used, one_in)
}

// Used rooms earn. So does a shortfall, or one empty room could lose a complimentary one and so
// raise the total. On a night that's priced at 0 it couldn't, so there only used rooms earn.
fn rooms_that_earn(rooms: Settlement) -> Count {
  if rooms.price > 0 { rooms.used + rooms.short } else { rooms.used }
}

fn earned_by(rooms: Count, one_in: OneIn?) -> Count {
  if one_in is some(batch) { rooms / batch } else { 0 }
}

pub spec fn complimentary_count(guarantee: Guarantee, usage: Usage, one_in: OneIn?) -> Int {
  claim 0 <= result <= billed_count(guarantee, usage) - result

  batch = one_in else return 0
  if guarantee.price.units == 0 {
    usage.used / batch
  } else {
    billed_count(guarantee, usage) / batch
  }
}

// The settlement's complimentary rooms are the ones that the guarantee and the usage call for.
pub spec fn awards(rooms: Settlement, guarantee: Guarantee, usage: Usage, one_in: OneIn?) -> Bool {
  rooms.complimentary == complimentary_count(guarantee, usage, one_in)
    and rooms.complimentary_credit.units == guarantee.price.units * rooms.complimentary
    and rooms.complimentary - rooms.complimentary_from_shortfall
      == if one_in is some(batch) { usage.used / batch } else { 0 }
}
