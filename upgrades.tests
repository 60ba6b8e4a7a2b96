// How the upgrades that were ordered are billed.
import ./banquet { price }
import ./booking { Event }
import ./samples { ordering, plain_contract, plain_event, printed, section }

test "each upgrade that's ordered is billed under its own name" {
  menu: Menu = Map.of_pairs([
    ("wine", Upgrade.per_meal(2.50)),
    ("cake", Upgrade.flat(80)),
    ("soup", Upgrade.per_meal(3)),
  ])

  expect price_order(menu, Set.of(["soup", "wine", "cake"]), 40).charges == [
    Charge { name: "soup", cost: 120 },
    Charge { name: "wine", cost: 100 },
    Charge { name: "cake", cost: 80 },
  ]
}

test "a per-meal upgrade is charged for guests beyond the guarantee too" {
  var contract = plain_contract()
  contract.upgrades["prime rib"] = Upgrade.per_meal(10)
  bill = price(contract, ordering(["prime rib"], Event { ..plain_event(), attended: 45 }))
  expect printed(bill).has("Upgrade: prime rib 450.00") and bill.total == 7700
  expect section(bill, "Meals").last() == "40 guaranteed, 45 used, 0 short"
}
