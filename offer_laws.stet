// Rules about offers. Each compares a bill with the one that the family would get if it ordered.
import ./banquet { price }
import ./booking { Contract, Event }
import ./lemmas { quotes_match_the_menu }
import ./offers { Offer, quoted_cost_of_free_offers }
import ./owed
import ./upgrades { order_cost, upgrade_cost }

// Ordering an upgrade raises the bill by the `extra` that it was offered at, so a free one is free.
pub proof fn an_offer_is_kept(contract: Contract, before: Event, offer: Offer, after: Event) {
  require identical(after, Event { ..before, upgrades: after.upgrades })
  require is_permutation(after.upgrades.keys(), before.upgrades.keys() + [offer.name])

  claim if price(contract, before) returns bill and price(contract, after) returns upgraded {
    if bill.offers.has(offer) { upgraded.total.units == bill.total.units + offer.extra.units }
  }

  // Ordering it is spending its price on more food.
  spec cost = upgrade_cost(contract.upgrades, offer.name, owed.billed_meals(contract, before))
  prove owed.food(contract, after) == owed.food(contract, before) + cost
  prove owed.total(contract, after) == owed.total_with(contract, before, cost)
}

// Ordering every upgrade that adds nothing raises the bill by just what it warned of.
pub proof fn free_offers_add_only_what_was_warned_of(
  contract: Contract,
  before: Event,
  after: Event,
) {
  require identical(after, Event { ..before, upgrades: after.upgrades })

  claim if price(contract, before) returns bill and price(contract, after) returns upgraded {
    free = bill.offers.filter(offer => offer.extra.units == 0).map(offer => offer.name)
    if is_permutation(after.upgrades.keys(), before.upgrades.keys() + free) {
      upgraded.total.units == bill.total.units + bill.free_offers_extra.units
    }
  }

  if price(contract, before) returns bill {
    quotes_match_the_menu(contract, before, bill.offers)
    ordering_adds_to_the_food(contract, before, after, bill.offers)
  }
}

// Ordering the free offers is spending the sum of their prices on more food.
proof fn ordering_adds_to_the_food(
  contract: Contract,
  before: Event,
  after: Event,
  offers: [Offer],
) {
  spec meals = owed.billed_meals(contract, before)
  spec free = offers.filter(offer => offer.extra.units == 0).map(offer => offer.name)

  require identical(after, Event { ..before, upgrades: after.upgrades })
  require every offer in offers {
    offer.cost.units == upgrade_cost(contract.upgrades, offer.name, meals)
  }

  claim if is_permutation(after.upgrades.keys(), before.upgrades.keys() + free) {
    owed.total(contract, after)
      == owed.total_with(contract, before, quoted_cost_of_free_offers(offers))
  }

  if not is_permutation(after.upgrades.keys(), before.upgrades.keys() + free) { return }
  prove order_cost(contract.upgrades, free, meals) == quoted_cost_of_free_offers(offers)
  prove order_cost(contract.upgrades, after.upgrades.keys(), meals)
    == order_cost(contract.upgrades, before.upgrades.keys(), meals)
      + order_cost(contract.upgrades, free, meals)
}
