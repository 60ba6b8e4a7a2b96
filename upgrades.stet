// Prices the menu upgrades that were ordered.
import ./money { Money, TooLarge }
import ./reductions { Count }

// A price per meal applies to every meal that's billed, eaten or not.
pub type Upgrade = per_meal(Money) | flat(Money)
pub type Menu = Map<Text, Upgrade>

pub data Charge { name: Text, cost: Money }
pub data Order { charges: List<Charge>, cost: Money }

pub data NotOnMenu { name: Text }

pub spec fn upgrade_cost(menu: Menu, name: Str, meals: Int) -> Int {
  upgrade = menu.get(name) else return 0
  match upgrade {
    :per_meal(price) => price.units * meals
    :flat(price) => price.units
  }
}

pub spec fn order_cost(menu: Menu, names: [Text], meals: Int) -> Int {
  names.sum(name => upgrade_cost(menu, name, meals))
}

// Each upgrade that was ordered has one charge, with its own name and its own cost.
pub spec fn bills_order(charges: [Charge], menu: Menu, names: [Text], meals: Int) -> Bool {
  charges.size == names.size and every i in 0..names.size {
    charges[i].name == names[i] and charges[i].cost.units == upgrade_cost(menu, names[i], meals)
  }
}

internal fn Upgrade.cost(self, meals: Count) -> Money {
  match self {
    :per_meal(price) => money.times(price, meals)
    :flat(price) => price
  }
}

pub fn price_order(menu: Menu, ordered: Set<Text>, meals: Count) -> Order {
  spec is_on_menu = every name in ordered { menu.has(name) }

  claim succeeds == (is_on_menu and order_cost(menu, ordered.keys(), meals) <= Int.max_value())
  claim if fails NotOnMenu(missing) { ordered.has(missing.name) and not menu.has(missing.name) }
  claim if fails TooLarge(_) { order_cost(menu, ordered.keys(), meals) > Int.max_value() }
  claim if succeeds { result.cost.units == order_cost(menu, ordered.keys(), meals) }
  claim if succeeds { bills_order(result.charges, menu, ordered.keys(), meals) }
  claim if succeeds {
    result.cost.units == result.charges.sum(charge => charge.cost.units)
  }

  var charges = List<Charge>(), total: Money = 0
  for name in ordered.keys() {
    upgrade = menu.get(name) else fail NotOnMenu { name }
    cost = upgrade.cost(meals)
    total = money.add(total, cost)
    charges.push(Charge { name, cost })
  }

  Order { charges, cost: total }
}
