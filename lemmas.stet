// Facts about owed.stet's formulas, as steps for the proofs in other files.
import ./bills { are_the_offers }
import ./booking { Contract, Event }
import ./offers { FoodTab, Offer, quoted_cost_of_free_offers, rise_cents }
import ./owed
import ./surcharges { less_carries_no_more }

// A saving may come back as a spending shortfall, but never with more surcharges than it had.
internal proof fn smaller_charges_cost_no_more(contract: Contract, less: Event, more: Event) {
  require owed.food(contract, less) <= owed.food(contract, more)
  require owed.rooms(contract, less) <= owed.rooms(contract, more)
  require owed.resale(contract, less) >= owed.resale(contract, more)

  claim if owed.keeps_rooms_out_of_food_group(contract) {
    owed.total(contract, less) <= owed.total(contract, more)
  }

  if not owed.keeps_rooms_out_of_food_group(contract) { return }
  terms = contract.surcharges
  less_carries_no_more(
    terms.rooms,
    terms.service_is_taxed,
    owed.rooms(contract, less),
    owed.rooms(contract, more),
  )
  less_carries_no_more(
    terms.food,
    terms.service_is_taxed,
    owed.food_group(contract, less, more_food: 0),
    owed.food_group(contract, more, more_food: 0),
  )
}

// The free offers' quoted prices come to what the menu asks for the free upgrades.
internal proof fn quotes_match_the_menu(contract: Contract, event: Event, offers: [Offer]) {
  require are_the_offers(offers, contract, event)

  claim quoted_cost_of_free_offers(offers) == owed.menu_cost_of_free_upgrades(contract, event)
}

// The tab has all that's needed to tell what the free offers would add together.
internal proof fn free_offers_rise_as_owed(
  contract: Contract,
  event: Event,
  tab: FoodTab,
  offers: [Offer],
) {
  require tab.surcharges == contract.surcharges
  require tab.food_group.units == owed.food_group(contract, event, more_food: 0)
  require tab.shortfall.units == owed.spending_shortfall(contract, event)
  require are_the_offers(offers, contract, event)

  claim rise_cents(tab, quoted_cost_of_free_offers(offers))
    == owed.rise_from_free_upgrades(contract, event)

  quotes_match_the_menu(contract, event, offers)
}

// So if the sums overflow at this night, then so would the whole.
internal proof fn a_night_is_part_of_the_whole(contract: Contract, event: Event, at: Int) {
  spec nights = contract.nights.entry_list()

  require 0 <= at < nights.size

  claim nights[..at].sum(done => owed.night_charge(contract, event, done.key, done.value))
      + owed.night_charge(contract, event, nights[at].key, nights[at].value)
    <= owed.rooms(contract, event)
  claim nights[..at].sum(done => owed.night_resale(event, done.key, done.value))
      + owed.night_resale(event, nights[at].key, nights[at].value)
    <= owed.resale(contract, event)
}
