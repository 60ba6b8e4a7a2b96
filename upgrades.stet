// Prices the menu upgrades that were ordered, and quotes the others.
import ./money { Money, TooLarge }
import ./reductions { Count }
import ./surcharges { FoodTab, rise_cents }

// A price per meal applies to every meal that's billed, eaten or not.
pub type Upgrade = per_meal(Money) | flat(Money)
pub type Menu = Map<Text, Upgrade>

pub data Charge { name: Text, cost: Money }
pub data Order { charges: List<Charge>, cost: Money }

// `cost` is the menu's price, and `extra` is what the total would rise by if this one upgrade were
// added. That leaves out money that's owed anyway, and includes surcharges.
pub data Offer { name: Text, cost: Money, extra: Money }

pub data NotOnMenu { name: Text }

pub spec fn upgrade_cost(menu: Menu, name: Str, meals: Int) -> Int {
  upgrade = menu.get(name) else return 0
  match upgrade {
    :per_meal(price) => price.units * meals
    :flat(price) => price.units
  }
}

pub spec fn order_cost(menu: Menu, names: [Text], meals: Int) -> Int {
  names.sum(name => upgrade_cost(menu, name, meals))
}

// Each upgrade that was ordered has one charge, with its own name and its own cost.
pub spec fn bills_order(charges: [Charge], menu: Menu, names: [Text], meals: Int) -> Bool {
  charges.size == names.size and every i in 0..names.size {
    charges[i].name == names[i] and charges[i].cost.units == upgrade_cost(menu, names[i], meals)
  }
}

fn Upgrade.cost(self, meals: Count) -> Money {
  match self {
    :per_meal(price) => money.times(price, meals)
    :flat(price) => price
  }
}

pub fn price_order(menu: Menu, ordered: Set<Text>, meals: Count) -> Order {
  spec is_on_menu = every name in ordered { menu.has(name) }

  claim succeeds == (is_on_menu and order_cost(menu, ordered.keys(), meals) <= Int.max_value())
  claim if fails NotOnMenu(missing) { ordered.has(missing.name) and not menu.has(missing.name) }
  claim if fails TooLarge(_) { order_cost(menu, ordered.keys(), meals) > Int.max_value() }
  claim if succeeds { result.cost.units == order_cost(menu, ordered.keys(), meals) }
  claim if succeeds { bills_order(result.charges, menu, ordered.keys(), meals) }
  claim if succeeds {
    result.cost.units == result.charges.sum(charge => charge.cost.units)
  }

  var charges = List<Charge>(), total: Money = 0
  for name in ordered.keys() {
    upgrade = menu.get(name) else fail NotOnMenu { name }
    cost = upgrade.cost(meals)
    total = money.add(total, cost)
    charges.push(Charge { name, cost })
  }

  Order { charges, cost: total }
}

pub fn offers(menu: Menu, ordered: Set<Text>, meals: Count, tab: FoodTab) -> List<Offer> {
  spec is_countable = every name, _ in menu {
    upgrade_cost(menu, name, meals) <= Int.max_value()
      and (ordered.has(name) or rise_cents(tab, upgrade_cost(menu, name, meals)) <= Int.max_value())
  }

  claim if is_countable { succeeds }
  claim if succeeds {
    every offer in result {
      menu.has(offer.name)
        and not ordered.has(offer.name)
        and offer.cost.units == upgrade_cost(menu, offer.name, meals)
        and offer.extra.units == rise_cents(tab, offer.cost.units)
    }
  }

  claim if succeeds {
    every name, _ in menu {
      ordered.has(name) or any offer in result { offer.name == name }
    }
  }

  claim if succeeds {
    result.map(offer => offer.name) == menu.keys().filter(name => not ordered.has(name))
  }

  var quoted = List<Offer>()
  for name, upgrade in menu {
    if ordered.has(name) { continue }
    cost = upgrade.cost(meals)
    quoted.push(Offer { name, cost, extra: tab.rise(cost.units) })
  }

  quoted
}

pub spec fn quoted_cost_of_free_offers(quoted: [Offer]) -> Int {
  quoted.sum(offer => if offer.extra.units == 0 { offer.cost.units } else { 0 })
}

// What the total would rise by if every free offer were ordered. They share one shortfall and one
// rounding, so it needn't be nothing.
pub fn rise_from_free_offers(quoted: [Offer], tab: FoodTab) -> Money {
  claim fails == (rise_cents(tab, quoted_cost_of_free_offers(quoted)) > Int.max_value())
  claim if succeeds {
    result.units == rise_cents(tab, quoted_cost_of_free_offers(quoted))
  }

  tab.rise(quoted.sum(offer => if offer.is_free() { i128(offer.cost.units) } else { 0 }))
}

pub fn Offer.is_free(self) -> Bool {
  claim result == (@extra.units == 0)

  @extra == 0
}
