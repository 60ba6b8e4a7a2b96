// What a bill is worked out from: the contract, and what then happened.
import json { Json }
import time { Date }
import ./complimentary { OneIn }
import ./guarantees { Guarantee, Usage }
import ./money { Money }
import ./payments { Payment }
import ./reductions { Count, Deadlines, Reduction }
import ./surcharges { Surcharges }
import ./upgrades { Menu }

pub data Contract {
  hall: Money,
  meals: Guarantee,
  nights: Map<Date, Block> = Map(),
  room_deadlines: Deadlines = [],  // These apply to each night by itself.
  complimentary_one_in: OneIn? = none,
  minimum: Minimum = Minimum { amount: 0 },
  upgrades: Menu = Map(),
  surcharges: Surcharges = Surcharges {},
}

pub Contract is Json { null_is_none = false }

// The bedrooms that are reserved for one night.
pub data Block { booked: Count, price: Money }

// Food and drink always count toward the minimum.
pub data Minimum { amount: Money, counts_hall: Bool = true, counts_rooms: Bool = true }

pub data Event is Json {
  guest_reductions: List<Reduction> = [],
  attended: Count,
  nights: Map<Date, Usage> = Map(),
  upgrades: Set<Text> = Set(),  // the names of those that were ordered
  extras: Money = 0,            // other food and drink, such as the bar
  payments: List<Payment> = [],
}

internal fn Contract.room_guarantee(self, block: Block) -> Guarantee {
  Guarantee { booked: block.booked, price: block.price, deadlines: @room_deadlines }
}

// Giving up a room could then raise the bill, by moving its price into a shortfall that has the
// food's rates.
internal fn Contract.has_surcharge_conflict(self) -> Bool {
  @surcharges.on_spending_shortfall
    and not @nights.is_empty()
    and @minimum.amount > 0
    and @minimum.counts_rooms
}

internal fn Event.meal_usage(self) -> Usage {
  Usage { reductions: @guest_reductions, used: @attended }
}
