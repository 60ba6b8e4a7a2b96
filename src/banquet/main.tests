// These tests run the real main on a simulated machine.
import server/scenarios { CommandResult, run_command, start_command, write_file }

const sample_contract: Str = embed "../../examples/contract.json"
const sample_event: Str = embed "../../examples/event.json"
const sample_bill: Str = embed "../../examples/bill.txt"
const sample_json_bill: Str = embed "../../examples/bill.json"
const whole_cost_contract: Str = embed "../../examples/whole-cost/contract.json"
const whole_cost_event: Str = embed "../../examples/whole-cost/event.json"
const whole_cost_bill: Str = embed "../../examples/whole-cost/bill.txt"

// Runs a test's commands on a machine that has the samples, as the files "contract" and "event".
fn with_tool(scene: fn()) {
  files = [("contract", sample_contract), ("event", sample_event)]
  scenarios.run(main, autostart: false, files: files.map(x => (x.0, x.1.bytes)), scene)
}

// Puts a slip into the samples, and returns the reason that they're refused.
fn refusal(right: Str, wrong: Str) -> Text {
  write_file("contract", sample_contract.replace(right, wrong))
  write_file("event", sample_event.replace(right, wrong))
  result = run_command("contract event")
  expect result.exit_code == 1 and result.stdout == ""
  result.stderr.trim_prefix("banquet: ").trim_suffix("\n")
}

test "the bill is printed for people to read" with scenarios {
  with_tool(() => {
    expect run_command("contract event") == CommandResult { stdout: sample_bill }
  })
}

test "a bill with surcharges and payments is printed, as text and as JSON" with scenarios {
  with_tool(() => {
    write_file("contract", whole_cost_contract)
    write_file("event", whole_cost_event)
    expect run_command("contract event") == CommandResult { stdout: whole_cost_bill }

    bill = json.decode_strict<banquet.Bill>(run_command("--json contract event").stdout)
    expect bill.subtotal == 12_424 and bill.total == 15_353.84 and bill.offers[2].extra == 91.92
    expect bill.surcharges.food.service == 1568.03 and bill.surcharges.food.tax == 771.72
    expect bill.paid == 5000 and bill.due == 10_353.84 and bill.refund == 0
  })
}

test "a bill leaves out what the contract doesn't have" with scenarios {
  with_tool(() => {
    write_file("contract", `{"hall": 100, "meals": {"booked": 10, "price": 20, "deadlines": []}}`)
    write_file("event", `{"attended": 11}`)
    expect run_command("contract event").stdout == """
      Bill
        Hall                     100.00
        Meals eaten  11 x 20.00  220.00
        Total                    320.00

      Meals
        10 booked
        10 guaranteed, 11 used, 0 short

      """
  })
}

test "an upgrade's name can't add a line to the bill" with scenarios {
  with_tool(() => {
    write_file("contract", sample_contract.replace("prime rib", `prime\nTotal`))
    expect run_command("contract event").stdout.lines().size == sample_bill.lines().size
  })
}

test "an ordered upgrade's name can't add a line to the bill or to a refusal" with scenarios {
  with_tool(() => {
    write_file("contract", sample_contract.replace("-candle ", `\nTotal\u001b`))
    write_file("event", sample_event.replace("-candle ", `\nTotal\u001b`))
    expect run_command("contract event").stdout
      == sample_bill.replace("-candle cake", "\u{fffd}Total\u{fffd}cake ")
    expect refusal(`cake"]`, `\n\u001b"]`)
      == `the contract has no upgrade named "hundred-candle \x0a\x1b"`
  })
}

test "the bill is printed as JSON" with scenarios {
  with_tool(() => {
    bill = json.decode_strict<banquet.Bill>(run_command("--json contract event").stdout)
    expect bill.meals.shortfall_charge == 585 and bill.spending.shortfall == 698.60
    expect bill.total == 12_424
    expect bill.offers.map(offer => offer.extra) == [58.90, 715.40, 0]
  })
}

// Reading the JSON back as a Bill wouldn't notice that a field had been renamed or left out.
test "the JSON bill keeps its names and its layout" with scenarios {
  with_tool(() => {
    expect run_command("--json contract event") == CommandResult { stdout: sample_json_bill }
  })
}

test "a contract file can leave the hall or the rooms out of its minimum" with scenarios {
  with_tool(() => {
    for (field, counted) in [("counts_hall", 1_080_140), ("counts_rooms", 862_740)] {
      write_file("contract", sample_contract.replace("13000", "13000, \"{field}\": false"))
      bill = json.decode_strict<banquet.Bill>(run_command("--json contract event").stdout)
      expect bill.spending.counted.units == counted
    }
  })
}

test "a number that's out of range is refused" with scenarios {
  with_tool(() => {
    expect refusal(`"fewer": 8`, `"fewer": -1`)
      == `event: "guest_reductions[0].fewer": can't be negative`
    expect refusal(`"attended": 92`, `"attended": -1`) == `event: "attended": can't be negative`
    expect refusal(`"resold": 1`, `"resold": -1`)
      == `event: "nights.*.resold, line 9": can't be negative`
    expect refusal(`212.40`, `-0.01`) == `event: "extras": can't be negative`
    expect refusal(`"count": 5`, `"count": -1`)
      == `contract: "meals.deadlines[1].free.count": can't be negative`
    expect refusal(`"percent": 15`, `"percent": 101`)
      == `contract: "meals.deadlines[0].free.percent": must be 0 to 100`
    expect refusal(`"percent": 15`, `"percent": -1`)
      == `contract: "meals.deadlines[0].free.percent": must be 0 to 100`
    expect refusal(`"flat": 350`, `"flat": -0.01`)
      == `contract: "upgrades.*.flat, line 20": can't be negative`
  })
}

test "nothing in a file is skipped, overwritten or assumed" with scenarios {
  with_tool(() => {
    expect refusal(`"minimum"`, `"minimun"`)
      == `contract: line 16: minimun isn't allowed here. Did you mean minimum?`
    expect refusal(`prime rib`, `champagne toast`)
      == `contract: "upgrades.*, line 19": appears twice`
    expect refusal(`11": {"used"`, `12": {"used"`) == `event: "nights.*, line 11": appears twice`
    expect refusal(`"attended": 92`, `"attended": 92, "attended": 93`)
      == `event: "attended": appears twice`
    expect refusal(`"used": 7, `, "") == `event: "nights.*.used, line 9": is needed`
    expect refusal(`"hall": 1500,`, "") == `contract: "hall": is needed`
    expect refusal(`, "price": 129`, "") == `contract: "nights.*.price, line 12": is needed`
  })
}

test "a malformed file is refused, with the place and the reason" with scenarios {
  with_tool(() => {
    expect refusal(`1500`, `-1`) == `contract: "hall": can't be negative`
    expect refusal(`1500`, `1.005`)
      == `contract: "hall": must have at most 2 digits after the point`
    expect refusal(`"percent": 15`, `"percent": 12.5`)
      == `contract: "meals.deadlines[0].free.percent": must be a whole number`
    expect refusal(`06-11`, `06-12`) == `contract: "nights.*, line 14": appears twice`
    expect refusal(`04-12`, `07-12`)
      == `contract: "meals.deadlines": must be in date order, with no date repeated`
    expect refusal(`resold`, `resould`)
      == `event: "nights.*": line 9: resould isn't allowed here. Did you mean resold?`
    expect refusal(`"attended": 92,`, "") == `event: "attended": is needed`
    expect refusal(`cake"]`, `cake", "hundred-candle cake"]`)
      == `event: "upgrades[1]": appears twice`
  })
}

test "an event that can't be priced is refused, with the reason" with scenarios {
  with_tool(() => {
    expect refusal(`cake"]`, `pie"]`) == `the contract has no upgrade named "hundred-candle pie"`
    expect refusal(`"fewer": 8`, `"fewer": 104`)
      == `the reductions drop more guests than were booked`
    expect refusal(`6}], "used"`, `21}], "used"`)
      == `the reductions drop more rooms than were booked on 2027-06-12`
    expect refusal(`"used": 7`, `"reductions": [{"date": "2027-06-12", "fewer": 1}], "used": 7`)
      == `a reduction is dated after the night of 2027-06-11`
    expect refusal(`"resold": 1`, `"resold": 11`)
      == `more rooms were resold than were booked on 2027-06-11`
    expect refusal(`11": {"used"`, `13": {"used"`) == `the contract has no rooms on 2027-06-13`
    expect refusal(`"2027-06-11": {"used": 7, "resold": 1},`, "")
      == `the event doesn't say how many rooms were used on 2027-06-11`
    expect refusal(`149`, `90000000000000000`) == `an amount is too large to work out exactly`
  })
}

// Puts `surcharges` into the sample contract, in front of its minimum.
fn with_surcharges(surcharges: Str) -> Text { "\"surcharges\": {surcharges}, \"minimum\"" }

test "every part of the surcharges is optional, and a rate may be 0 or 100" with scenarios {
  with_tool(() => {
    for (surcharges, total) in [
      (`{}`, 1_242_400),
      (`{"hall": {}, "food": {"service": 0, "tax": 0}}`, 1_242_400),
      (`{"hall": {"service": 100, "tax": 100}}`, 1_692_400),
      (`{"hall": {"service": 100, "tax": 100}, "service_is_taxed": false}`, 1_542_400),
    ] {
      write_file("contract", sample_contract.replace(`"minimum"`, with_surcharges(surcharges)))
      bill = json.decode_strict<banquet.Bill>(run_command("--json contract event").stdout)
      expect bill.total.units == total
    }
  })
}

test "surcharges that can't be applied are refused, with the reason" with scenarios {
  with_tool(() => {
    expect refusal(`"minimum"`, with_surcharges(`{"hall": {"tax": 100.001}}`))
      == `contract: "surcharges.hall.tax": must be 0 to 100`
    expect refusal(`"minimum"`, with_surcharges(`{"food": {"service": -1}}`))
      == `contract: "surcharges.food.service": must be 0 to 100`
    expect refusal(`"minimum"`, with_surcharges(`{"rooms": {"tax": 8.8755}}`))
      == `contract: "surcharges.rooms.tax": must have at most 3 digits after the point`
    expect refusal(`"minimum"`, with_surcharges(`{"bar": {"tax": 5}}`))
      == `contract: "surcharges": line 16: the name at column 18 isn't allowed here`
    expect refusal(`"minimum"`, with_surcharges(`{"on_spending_shortfall": true}`))
      == `the spending shortfall can't carry surcharges while rooms count toward the minimum`
  })
}

// Puts `complimentary_one_in` into the sample contract, in front of its minimum.
fn with_one_in(value: Str) -> Text { "\"complimentary_one_in\": {value}, \"minimum\"" }

test "a contract file can give complimentary rooms" with scenarios {
  with_tool(() => {
    write_file("contract", sample_contract.replace(`"minimum"`, with_one_in("2")))
    bill = json.parse(run_command("--json contract event").stdout)
    rooms = bill.at("nights").item(1).at("rooms")
    expect rooms.at("used_charge").json() == "1937.00" and rooms.at("complimentary").json() == "6"
    expect rooms.at("complimentary_credit").json() == "894.00"
  })
}

test "complimentary_one_in is refused unless it's a whole number of 2 or more" with scenarios {
  with_tool(() => {
    for (value, reason) in [
      ("1", "must be 2 or more"),
      ("0", "must be 2 or more"),
      ("-10", "must be 2 or more"),
      ("2.5", "must be a whole number"),
      (`"10"`, "must be a whole number"),
      ("null", "is null"),
    ] {
      expect refusal(`"minimum"`, with_one_in(value))
        == "contract: \"complimentary_one_in\": {reason}"
    }
  })
}

test "a JSON bill from before there were complimentary rooms still reads" {
  older = sample_json_bill.replace(`"complimentary`, `"unknown`)
  expect json.decode<banquet.Bill>(older) == json.decode_strict<banquet.Bill>(sample_json_bill)
}

test "a JSON bill from before there were warnings still reads" {
  older = sample_json_bill
    .replace(`"late":`, `"unknown":`)
    .replace(`"complimentary_from_shortfall"`, `"unknown_too"`)
    .replace(`"free_offers_extra"`, `"unknown"`)
  expect json.decode<banquet.Bill>(older) == json.decode_strict<banquet.Bill>(sample_json_bill)
}

test "a payment needs a date, and an amount that isn't negative" with scenarios {
  with_tool(() => {
    expect refusal(`"extras"`, `"payments": [{"date": "2027-01-15", "amount": -1}], "extras"`)
      == `event: "payments[0].amount": can't be negative`
    expect refusal(`"extras"`, `"payments": [{"amount": 1}], "extras"`)
      == `event: "payments[0].date": is needed`
    expect refusal(`"extras"`, `"payments": [{"date": "2027-01-15"}], "extras"`)
      == `event: "payments[0].amount": is needed`
  })
}

test "a missing file or operand exits with 2" with scenarios {
  with_tool(() => {
    expect run_command("contract x")
      == CommandResult { exit_code: 2, stderr: "banquet: \"x\": no such file or folder\n" }
    expect run_command("contract").exit_code == 2
  })
}

test "a reader that goes away ends the tool with 141" with scenarios {
  with_tool(() => {
    process = start_command("contract event")
    process.close_output()
    expect process.wait_for_exit(1m) == 141
  })
}
