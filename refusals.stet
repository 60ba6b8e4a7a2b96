// The reasons that a contract and an event can't be priced.
import time { Date }
import ./booking { Contract, Event }
import ./owed

pub type Refusal =
  | too_many_guests_dropped
  | too_many_rooms_dropped(Date)
  | reduction_after_night(Date)
  | too_many_resold(Date)
  | night_not_booked(Date)
  | night_not_reported(Date)
  | unknown_upgrade(Text)
  | too_large
  | surcharged_shortfall_with_rooms

Refusal is Shown {
  fn text(self) -> Text {
    match self {
      :too_many_guests_dropped => "the reductions drop more guests than were booked"
      :too_many_rooms_dropped(date) => "the reductions drop more rooms than were booked on {date}"
      :reduction_after_night(date) => "a reduction is dated after the night of {date}"
      :too_many_resold(date) => "more rooms were resold than were booked on {date}"
      :night_not_booked(date) => "the contract has no rooms on {date}"
      :night_not_reported(date) => "the event doesn't say how many rooms were used on {date}"
      :unknown_upgrade(name) => "the contract has no upgrade named \"{name}\""
      :too_large => "an amount is too large to work out exactly"
      :surcharged_shortfall_with_rooms =>
        "the spending shortfall can't carry surcharges while rooms count toward the minimum"
    }
  }
}

// A refusal names something that's really wrong, so that the family knows what to mend.
pub spec fn is_true_reason(refusal: Refusal, contract: Contract, event: Event) -> Bool {
  match refusal {
    :too_many_guests_dropped =>
      event.guest_reductions.sum(reduction => reduction.fewer) > contract.meals.booked
    :too_many_rooms_dropped(date) => contract.nights.get(date) is some(block)
      and event.nights.get(date) is some(usage)
      and usage.reductions.sum(reduction => reduction.fewer) > block.booked
    :reduction_after_night(date) => event.nights.get(date) is some(usage)
      and any reduction in usage.reductions { reduction.date > date }
    :too_many_resold(date) => contract.nights.get(date) is some(block)
      and event.nights.get(date) is some(usage)
      and usage.resold > block.booked
    :night_not_booked(date) => event.nights.has(date) and not contract.nights.has(date)
    :night_not_reported(date) => contract.nights.has(date) and not event.nights.has(date)
    :unknown_upgrade(name) => event.upgrades.has(name) and not contract.upgrades.has(name)
    :too_large => not owed.is_countable(contract, event)
    :surcharged_shortfall_with_rooms => not owed.keeps_rooms_out_of_food_group(contract)
  }
}
