// These tests run the real main on a simulated machine.
import server/scenarios { CommandResult, run_command, start_command, write_file }

const sample_contract: Str = embed "../examples/contract.json"
const sample_event: Str = embed "../examples/event.json"
const sample_bill: Str = embed "../examples/bill.txt"

// Runs a test's commands on a machine that has the samples, as the files "contract" and "event".
fn with_tool(scene: fn()) {
  files = [("contract", sample_contract), ("event", sample_event)]
  scenarios.run(main, autostart: false, files: files.map(x => (x.0, x.1.bytes)), scene)
}

// Puts a slip into the samples, and returns the reason that they're refused.
fn refusal(right: Str, wrong: Str) -> Text {
  write_file("contract", sample_contract.replace(right, wrong))
  write_file("event", sample_event.replace(right, wrong))
  result = run_command("contract event")
  expect result.exit_code == 1 and result.stdout == ""
  result.stderr.trim_prefix("banquet: ").trim_suffix("\n")
}

test "the bill is printed for people to read" with scenarios {
  with_tool(() => {
    expect run_command("contract event") == CommandResult { stdout: sample_bill }
  })
}

test "a bill leaves out what the contract doesn't have" with scenarios {
  with_tool(() => {
    write_file("contract", `{"hall": 100, "meals": {"booked": 10, "price": 20, "deadlines": []}}`)
    write_file("event", `{"attended": 11}`)
    expect run_command("contract event").stdout == """
      Bill
        Hall                     100.00
        Meals eaten  11 x 20.00  220.00
        Total                    320.00

      Meals
        10 booked
        10 guaranteed, 11 used, 0 short

      """
  })
}

test "an upgrade's name can't add a line to the bill" with scenarios {
  with_tool(() => {
    write_file("contract", sample_contract.replace("prime rib", `prime\nTotal`))
    expect run_command("contract event").stdout.lines().size == sample_bill.lines().size
  })
}

test "the bill is printed as JSON" with scenarios {
  with_tool(() => {
    bill = json.decode_strict<banquet.Bill>(run_command("--json contract event").stdout)
    expect bill.meals.shortfall_charge == 585 and bill.spending.shortfall == 698.60
    expect bill.total == 12_424
    expect bill.offers.map(offer => offer.extra) == [58.90, 715.40, 0]
  })
}

test "a malformed file is refused, with the place and the reason" with scenarios {
  with_tool(() => {
    expect refusal(`1500`, `-1`) == `contract: "hall": can't be negative`
    expect refusal(`1500`, `1.005`)
      == `contract: "hall": must have at most 2 digits after the point`
    expect refusal(`06-11`, `06-12`) == `contract: "nights.*, line 14": appears twice`
    expect refusal(`04-12`, `07-12`)
      == `contract: "meals.deadlines": must be in date order, with no date repeated`
    expect refusal(`resold`, `resould`)
      == `event: "nights.*": line 9: resould isn't allowed here. Did you mean resold?`
    expect refusal(`"attended": 92,`, "") == `event: "attended": is needed`
    expect refusal(`cake"]`, `cake", "hundred-candle cake"]`)
      == `event: "upgrades[1]": appears twice`
  })
}

test "an event that can't be priced is refused, with the reason" with scenarios {
  with_tool(() => {
    expect refusal(`cake"]`, `pie"]`) == `the contract has no upgrade named "hundred-candle pie"`
    expect refusal(`"fewer": 8`, `"fewer": 104`)
      == `the reductions drop more guests than were booked`
    expect refusal(`6}], "used"`, `21}], "used"`)
      == `the reductions drop more rooms than were booked on 2027-06-12`
    expect refusal(`"resold": 1`, `"resold": 11`)
      == `more rooms were resold than were booked on 2027-06-11`
    expect refusal(`11": {"used"`, `13": {"used"`) == `the contract has no rooms on 2027-06-13`
    expect refusal(`"2027-06-11": {"used": 7, "resold": 1},`, "")
      == `the event doesn't say how many rooms were used on 2027-06-11`
    expect refusal(`149`, `90000000000000000`) == `an amount is too large to work out exactly`
  })
}

test "a missing file or operand exits with 2" with scenarios {
  with_tool(() => {
    expect run_command("contract x")
      == CommandResult { exit_code: 2, stderr: "banquet: \"x\": no such file or folder\n" }
    expect run_command("contract").exit_code == 2
  })
}

test "a reader that goes away ends the tool with 141" with scenarios {
  with_tool(() => {
    process = start_command("contract event")
    process.close_output()
    expect process.wait_for_exit(1m) == 141
  })
}
