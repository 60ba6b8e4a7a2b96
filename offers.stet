// Quotes the upgrades that weren't ordered, with what each would add to the total.
import ./money { Money }
import ./reductions { Count }
import ./surcharges { Surcharges, surcharge_on }
import ./upgrades { Menu, upgrade_cost }

// `cost` is the menu's price, and `extra` is what the total would rise by if this one upgrade were
// added. That leaves out money that's owed anyway, and includes surcharges.
pub data Offer { name: Text, cost: Money, extra: Money }

pub fn Offer.is_free(self) -> Bool {
  claim result == (@extra.units == 0)

  @extra == 0
}

// Where the food stands on a bill, which decides what more of it would cost. `food_group` is the
// sum that the food's rates apply to, and `shortfall` is the spending shortfall.
pub data FoodTab { surcharges: Surcharges, food_group: Money, shortfall: Money }

pub fn quote(menu: Menu, ordered: Set<Text>, meals: Count, tab: FoodTab) -> List<Offer> {
  spec is_countable = every name, _ in menu {
    upgrade_cost(menu, name, meals) <= Int.max_value()
      and (ordered.has(name) or rise_cents(tab, upgrade_cost(menu, name, meals)) <= Int.max_value())
  }

  claim if is_countable { succeeds }
  claim if succeeds {
    every offer in result {
      menu.has(offer.name)
        and not ordered.has(offer.name)
        and offer.cost.units == upgrade_cost(menu, offer.name, meals)
        and offer.extra.units == rise_cents(tab, offer.cost.units)
    }
  }

  claim if succeeds {
    result.map(offer => offer.name) == menu.keys().filter(name => not ordered.has(name))
  }

  var quoted = List<Offer>()
  for name, upgrade in menu {
    if ordered.has(name) { continue }
    cost = upgrade.cost(meals)
    quoted.push(Offer { name, cost, extra: tab.rise(cost.units) })
  }

  quoted
}

pub spec fn quoted_cost_of_free_offers(quoted: [Offer]) -> Int {
  quoted.sum(offer => if offer.extra.units == 0 { offer.cost.units } else { 0 })
}

// What the total would rise by if every free offer were ordered. They share one shortfall and one
// rounding, so it needn't be nothing.
pub fn rise_from_free_offers(quoted: [Offer], tab: FoodTab) -> Money {
  claim fails == (rise_cents(tab, quoted_cost_of_free_offers(quoted)) > Int.max_value())
  claim if succeeds {
    result.units == rise_cents(tab, quoted_cost_of_free_offers(quoted))
  }

  tab.rise(quoted.sum(offer => if offer.is_free() { i128(offer.cost.units) } else { 0 }))
}

// What the total would rise by with more food at this cost, which uses up the shortfall first.
// The cost is in cents, since several upgrades may cost more than an amount holds, yet add less.
fn FoodTab.rise(self, cost: i128) -> Money {
  require cost >= 0

  claim fails == (rise_cents(self, cost) > Int.max_value())
  claim if succeeds { result.units == rise_cents(self, cost) }

  unmet = money.from_cents(max(cost - @shortfall.units, 0))

  // What replaces a surcharged shortfall is in the group's sum already.
  added = if @surcharges.on_spending_shortfall { i128(unmet.units) } else { cost }

  // The group is rounded as a whole, so surcharging the cost by itself could be a cent or two out.
  before = @surcharges.cents_on_food(@food_group.units)
  after = @surcharges.cents_on_food(@food_group.units + added)
  money.from_cents(after - before + unmet.units)
}

pub spec fn rise_cents(tab: FoodTab, cost: Int) -> Int {
  terms = tab.surcharges
  unmet = max(cost - tab.shortfall.units, 0)
  added = if terms.on_spending_shortfall { unmet } else { cost }
  unmet
    + surcharge_on(terms.food, terms.service_is_taxed, tab.food_group.units + added)
    - surcharge_on(terms.food, terms.service_is_taxed, tab.food_group.units)
}
