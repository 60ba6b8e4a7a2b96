// Settles the block of bedrooms, a night at a time.
import time { Date }
import ./booking { Contract, Event }
import ./complimentary { awards }
import ./guarantees { Settlement, charged, settle, settles }
import ./money { Money, TooLarge }
import ./owed
import ./reductions { ReducedBelowZero }
import ./refusals { Refusal, is_true_reason }

pub data Night { date: Date, rooms: Settlement }

// `resale` is what the resold rooms that count are worth at the contract's prices.
pub data Bedrooms { nights: List<Night>, charge: Money, resale: Money }

pub spec fn settles_nights(nights: [Night], contract: Contract, event: Event) -> Bool {
  blocks = contract.nights.entry_list()
  nights.size == blocks.size and every i in 0..nights.size {
    nights[i].date == blocks[i].key
      and event.nights.get(blocks[i].key) is some(usage)
      and settles(nights[i].rooms, contract.room_guarantee(blocks[i].value), usage)
      and awards(
        nights[i].rooms,
        contract.room_guarantee(blocks[i].value),
        usage,
        contract.complimentary_one_in,
      )
  }
}

pub fn settle_nights(contract: Contract, event: Event) -> Bedrooms {
  spec is_countable = owed.rooms(contract, event) + owed.resale(contract, event) <= Int.max_value()
    and owed.night_charges_fit(contract, event)

  claim if succeeds { owed.nights_fit(contract, event) }
  claim if owed.nights_fit(contract, event) and is_countable { succeeds }
  claim if fails TooLarge(_) { not is_countable }
  claim if fails Refusal(refusal) {
    refusal is not :too_large and is_true_reason(refusal, contract, event)
  }

  claim if succeeds { settles_nights(result.nights, contract, event) }
  claim if succeeds { result.charge.units == owed.rooms(contract, event) }
  claim if succeeds { result.resale.units == owed.resale(contract, event) }
  claim if succeeds {
    result.charge.units == result.nights.sum(night => charged(night.rooms))
  }

  for date, _ in event.nights {
    if not contract.nights.has(date) { fail Refusal.night_not_booked(date) }
  }

  var nights = List<Night>(), charge: Money = 0, resale: Money = 0
  for at, night in contract.nights.entry_list() {
    // These say what holds of the nights so far, without which the proof is slow and easily lost.
    invariant charge.units == contract.nights.entry_list()[..at]
      .sum(done => owed.night_charge(contract, event, done.key, done.value))
    invariant resale.units == contract.nights.entry_list()[..at]
      .sum(done => owed.night_resale(event, done.key, done.value))
    invariant every done in contract.nights.entry_list()[..at] {
      owed.night_fits(contract, event, done.key, done.value)
    }

    date = night.key
    prove contract.nights.get(date) == night.value  // A refusal is judged by its date alone.

    // If this night overflows, then so would the whole.
    prove charge.units + owed.night_charge(contract, event, date, night.value)
      <= owed.rooms(contract, event)
    prove resale.units + owed.night_resale(event, date, night.value) <= owed.resale(contract, event)

    // Taking a missing night as empty would charge for the whole block.
    usage = event.nights.get(date) else fail Refusal.night_not_reported(date)

    // The deadlines serve every night, so a late one could otherwise free a room that stood empty.
    if usage.reductions.any(reduction => reduction.date > date) {
      fail Refusal.reduction_after_night(date)
    }

    if usage.resold > night.value.booked { fail Refusal.too_many_resold(date) }
    var rooms = settle(contract.room_guarantee(night.value), usage) catch ReducedBelowZero(_) {
      fail Refusal.too_many_rooms_dropped(date)
    }

    complimentary.award(edit rooms, contract.complimentary_one_in)
    prove rooms.price.units * (rooms.used + rooms.short - rooms.complimentary)
      == owed.night_charge(contract, event, date, night.value)
    charge = money.add(charge, rooms.charge())
    resale = money.add(resale, money.times(rooms.price, rooms.resold_counted()))
    nights.push(Night { date, rooms })
  }

  Bedrooms { nights, charge, resale }
}
