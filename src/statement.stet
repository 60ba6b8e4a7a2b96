// Lays a bill out for the family to read.
import unicode
import ./banquet { Bill, Spending }
import ./guarantees { Settlement }
import ./money { Money }
import ./upgrades { Offer }

type Row = List<Text>

pub fn render(bill: Bill) -> Text {
  var sections: List<Text> = [charges(bill), guarantee("Meals", bill.meals)]
  for night in bill.nights {
    sections.push(guarantee("Rooms on {night.date}", night.rooms))
  }

  if bill.spending.minimum > 0 { sections.push(minimum(bill.spending)) }
  if not bill.offers.is_empty() { sections.push(offers(bill.offers)) }
  sections.join("\n")
}

fn charges(bill: Bill) -> Text {
  var rows: List<Row> = [["Hall", "", shown(bill.hall)]]
  rows += settlement_rows(bill.meals, "Meals eaten", "Meal shortfall")
  for charge in bill.upgrades {
    rows.push(["Upgrade: {charge.name}", "", shown(charge.cost)])
  }

  if bill.extras > 0 { rows.push(["Other food and drink", "", shown(bill.extras)]) }
  for night in bill.nights {
    rows += settlement_rows(night.rooms, "Rooms on {night.date}", "Room shortfall on {night.date}")
  }

  if bill.spending.shortfall > 0 {
    rows.push(["Spending shortfall", "", shown(bill.spending.shortfall)])
  }

  rows.push(["Total", "", shown(bill.total)])

  section("Bill", unicode.format_table(rows, [:left, :right, :right]))
}

fn settlement_rows(settlement: Settlement, used_label: Str, short_label: Str) -> List<Row> {
  price = shown(settlement.price)
  var rows: List<Row> = [[used_label, "{settlement.used} x {price}", shown(settlement.used_charge)]]
  if settlement.short > 0 {
    rows.push([short_label, "{settlement.short} x {price}", shown(settlement.shortfall_charge)])
  }

  rows
}

// Shows how the booking came down to the shortfall, a deadline at a time.
fn guarantee(title: Str, settlement: Settlement) -> Text {
  var body = "{settlement.booked} booked\n", earlier = 0
  for period in settlement.periods {
    body.add("By {period.deadline}: {period.reported} fewer in all, ")
    body.add("{period.released - earlier} released free (up to {period.allowance} allowed)\n")
    earlier = period.released
  }

  body.add("{settlement.guaranteed} guaranteed, {settlement.used} used, ")
  if settlement.resold > 0 { body.add("{settlement.resold} resold, ") }
  body.add("{settlement.short} short")
  section(title, body)
}

fn minimum(spending: Spending) -> Text {
  var rows: List<Row> = [["Minimum", shown(spending.minimum)]]
  rows.push(["Charges that count", shown(spending.counted - spending.resale_credit)])
  if spending.resale_credit > 0 {
    rows.push(["Credit for resold rooms", shown(spending.resale_credit)])
  }

  rows.push(["Shortfall", shown(spending.shortfall)])

  section("Spending", unicode.format_table(rows, [:left, :right]))
}

fn offers(quoted: [Offer]) -> Text {
  var rows: List<Row> = [["", "Price", "Adds to the bill"]]
  for offer in quoted {
    added = if offer.is_free() { "nothing" } else { shown(offer.extra) }
    rows.push([offer.name, shown(offer.cost), added])
  }

  section("Upgrades, each by itself", unicode.format_table(rows, [:left, :right, :right]))
}

fn section(title: Str, body: Str) -> Text {
  var text = "{title}\n"
  for line in body.lines() { text.add("  {line}\n") }
  text
}

fn shown(amount: Money) -> Text { amount.text().with_commas() }
