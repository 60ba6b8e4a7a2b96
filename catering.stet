// Prices the food and drink: the meals, the upgrades that were ordered, and the extras.
import ./booking { Contract, Event }
import ./guarantees { Settlement, settle }
import ./money { Money, TooLarge }
import ./owed
import ./reductions { Count, ReducedBelowZero }
import ./refusals { Refusal, is_true_reason }
import ./upgrades { Charge, NotOnMenu, price_order }

// `billed_meals` counts those that are paid for, eaten or not.
pub data Food { meals: Settlement, billed_meals: Count, upgrades: List<Charge>, charge: Money }

pub fn price_food(contract: Contract, event: Event) -> Food {
  claim if fails TooLarge(_) { owed.food(contract, event) > Int.max_value() }
  claim if fails Refusal(refusal) {
    is_true_reason(refusal, contract, event) and not owed.fits(contract, event)
  }

  claim if succeeds { result.billed_meals == owed.billed_meals(contract, event) }
  claim if succeeds { result.charge.units == owed.food(contract, event) }

  meals = settle(contract.meals, event.meal_usage()) catch ReducedBelowZero(_) {
    fail Refusal.too_many_guests_dropped
  }

  billed_meals = meals.used + meals.short
  order = price_order(contract.upgrades, event.upgrades, billed_meals) catch NotOnMenu(e) {
    fail Refusal.unknown_upgrade(e.name)
  }

  charge = money.add(money.add(meals.charge(), order.cost), event.extras)
  Food { meals, billed_meals, upgrades: order.charges, charge }
}
