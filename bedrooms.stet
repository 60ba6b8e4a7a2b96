// Settles the block of bedrooms, a night at a time.
import time { Date }
import ./booking { Block, Contract, Event }
import ./complimentary { awards }
import ./guarantees { Settlement, charged, settle, settles }
import ./lemmas { a_night_is_part_of_the_whole }
import ./money { Money, TooLarge }
import ./owed
import ./reductions { ReducedBelowZero }
import ./refusals { Refusal, is_true_reason }

pub data Night { date: Date, rooms: Settlement }

// `resale` is what the resold rooms that count are worth at the contract's prices.
pub data Bedrooms { nights: List<Night>, charge: Money, resale: Money }

pub fn settle_nights(contract: Contract, event: Event) -> Bedrooms {
  spec is_countable = owed.rooms(contract, event) + owed.resale(contract, event) <= Int.max_value()
    and owed.night_charges_fit(contract, event)

  claim if succeeds { owed.nights_fit(contract, event) }
  claim if owed.nights_fit(contract, event) and is_countable { succeeds }
  claim if fails TooLarge(_) { not is_countable }
  claim if fails Refusal(refusal) {
    refusal is not :too_large
      and is_true_reason(refusal, contract, event)
      and not owed.nights_fit(contract, event)
  }

  claim if succeeds { settles_nights(result.nights, contract, event) }
  claim if succeeds { result.charge.units == owed.rooms(contract, event) }
  claim if succeeds { result.resale.units == owed.resale(contract, event) }
  claim if succeeds {
    result.charge.units == result.nights.sum(night => charged(night.rooms))
  }

  for date, _ in event.nights {
    if not contract.nights.has(date) { fail Refusal.night_not_booked(date) }
  }

  var nights = List<Night>(), charge: Money = 0, resale: Money = 0
  for at, night in contract.nights.entry_list() {
    invariant sums_first_nights(at, charge, resale, contract, event)

    proof a_night_is_part_of_the_whole(contract, event, at)

    rooms = settle_night(contract, event, night.key, night.value)
    charge = money.add(charge, rooms.charge())
    resale = money.add(resale, money.times(rooms.price, rooms.resold_counted()))
    nights.push(Night { date: night.key, rooms })
  }

  Bedrooms { nights, charge, resale }
}

fn settle_night(contract: Contract, event: Event, date: Date, block: Block) -> Settlement {
  proved require contract.nights.get(date) == block  // A refusal is judged by its date alone.

  claim if succeeds { owed.night_fits(contract, event, date, block) }
  claim if fails TooLarge(_) {
    owed.night_charge(contract, event, date, block) > Int.max_value()
      or not owed.night_charges_fit(contract, event)
  }

  claim if fails Refusal(refusal) {
    refusal is not :too_large
      and is_true_reason(refusal, contract, event)
      and not owed.night_fits(contract, event, date, block)
  }

  claim if succeeds { settles_night(result, contract, event, date, block) }
  claim if succeeds {
    charged(result) == owed.night_charge(contract, event, date, block)
      and charged(result)
        == result.price.units * (result.used + result.short - result.complimentary)
  }

  // Taking a missing night as empty would charge for the whole block.
  usage = event.nights.get(date) else fail Refusal.night_not_reported(date)

  // The deadlines serve every night, so a late one could otherwise free a room that stood empty.
  if usage.reductions.any(reduction => reduction.date > date) {
    fail Refusal.reduction_after_night(date)
  }

  if usage.resold > block.booked { fail Refusal.too_many_resold(date) }
  var rooms = settle(contract.room_guarantee(block), usage) catch ReducedBelowZero(_) {
    fail Refusal.too_many_rooms_dropped(date)
  }

  complimentary.award(edit rooms, contract.complimentary_one_in)
  rooms
}

// Each of the contract's nights is there, in its order, and is settled as the event calls for.
pub spec fn settles_nights(nights: [Night], contract: Contract, event: Event) -> Bool {
  blocks = contract.nights.entry_list()
  nights.size == blocks.size and every i in 0..nights.size {
    nights[i].date == blocks[i].key
      and settles_night(nights[i].rooms, contract, event, blocks[i].key, blocks[i].value)
  }
}

spec fn settles_night(
  rooms: Settlement,
  contract: Contract,
  event: Event,
  date: Date,
  block: Block,
) -> Bool {
  guarantee = contract.room_guarantee(block)
  event.nights.get(date) is some(usage)
    and settles(rooms, guarantee, usage)
    and awards(rooms, guarantee, usage, contract.complimentary_one_in)
}

// What holds of the nights so far. Without it the proof is slow and easily lost.
spec fn sums_first_nights(
  count: Int,
  charge: Money,
  resale: Money,
  contract: Contract,
  event: Event,
) -> Bool {
  done = contract.nights.entry_list().first_items(count)
  charge.units == done.sum(night => owed.night_charge(contract, event, night.key, night.value))
    and resale.units == done.sum(night => owed.night_resale(event, night.key, night.value))
    and every night in done { owed.night_fits(contract, event, night.key, night.value) }
}
