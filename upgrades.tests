// How the upgrades that were ordered are billed.

test "each upgrade that's ordered is billed under its own name" {
  menu: Menu = Map.of_pairs([
    ("wine", Upgrade.per_meal(2.50)),
    ("cake", Upgrade.flat(80)),
    ("soup", Upgrade.per_meal(3)),
  ])

  expect price_order(menu, Set.of(["soup", "wine", "cake"]), 40).charges == [
    Charge { name: "soup", cost: 120 },
    Charge { name: "wine", cost: 100 },
    Charge { name: "cake", cost: 80 },
  ]
}
