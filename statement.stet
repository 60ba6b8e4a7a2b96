// Lays a bill out for the family to read.

pub module

import unicode
import ./banquet
import ./bedrooms { Night }
import ./bills { Bill, sum_of_lines, surcharged }
import ./booking { Contract, Event }
import ./guarantees { Settlement, charged }
import ./money { Amount, Money }
import ./offers { Offer }
import ./reductions { Period }
import ./spending { Spending }
import ./surcharges { BilledSurcharges, Rate, Surcharge }

type Row = List<Text>

data Line { label: Text, detail: Text = "", amount: Amount }

fn Line.row(self) -> Row { [@label, @detail, shown(@amount)] }

pub fn render(bill: Bill) -> Text {
  var sections: List<Text> = [charges_section(bill)]
  if not bill.payments.is_empty() { sections.push(payments_section(bill)) }
  sections.push(guarantee_section("Meals", bill.meals))
  for night in bill.nights {
    sections.push(guarantee_section("Rooms on {night.date}", night.rooms))
  }

  if bill.spending.minimum > 0 { sections.push(spending_section(bill.spending)) }
  if not bill.offers.is_empty() {
    sections.push(offers_section(bill.offers, bill.free_offers_extra))
  }

  sections.join("\n")
}

fn charges_section(bill: Bill) -> Text {
  total = Line { label: "Total", amount: bill.total }
  rows = (lines(bill) + [total]).map(line => line.row())
  section("Bill", unicode.format_table(rows, [:left, :right, :right]))
}

// The lines above the total. Their amounts stay numbers until `row`, so that claims can add them.
fn lines(bill: Bill) -> List<Line> {
  // A caller can build any Bill. One from `price` meets these conditions, as `the_lines_add_up`
  // shows. Only rooms are ever complimentary, so there's no line for a meal that is.
  claim if has_no_amount_without_a_count(bill.meals)
      and bill.meals.complimentary == 0
      and every night in bill.nights { has_no_amount_without_a_count(night.rooms) } {
    sum_of(result) == sum_of_lines(bill)
  }

  claim every charge in bill.upgrades {
    any line in result {
      line.label == "Upgrade: {charge.name}" and line.amount == charge.cost
    }
  }

  var listed: List<Line> = [Line { label: "Hall", amount: bill.hall }]
  listed += settlement_lines(bill.meals, "Meals eaten", "Meal shortfall")
  listed += bill.upgrades.map(charge => Line {
    label: "Upgrade: {charge.name}",
    amount: charge.cost,
  })

  if bill.extras > 0 {
    listed.push(Line { label: "Other food and drink", amount: bill.extras })
  }

  listed += room_lines(bill.nights)
  if bill.spending.shortfall > 0 {
    listed.push(Line { label: "Spending shortfall", amount: bill.spending.shortfall })
  }

  listed + surcharge_lines(bill.surcharges)
}

fn room_lines(nights: [Night]) -> List<Line> {
  claim if every night in nights { has_no_amount_without_a_count(night.rooms) } {
    sum_of(result) == nights.sum(night => charged(night.rooms))
  }

  var listed = List<Line>()
  for night in nights {
    date = night.date
    listed += settlement_lines(night.rooms, "Rooms on {date}", "Room shortfall on {date}")
    if night.rooms.complimentary > 0 {
      listed.push(Line {
        label: "Complimentary rooms on {date}",
        detail: "{night.rooms.complimentary} x {shown(night.rooms.price)}",
        amount: -night.rooms.complimentary_credit,
      })
    }
  }

  listed
}

fn settlement_lines(settlement: Settlement, used_label: Str, short_label: Str) -> List<Line> {
  claim if has_no_amount_without_a_count(settlement) {
    sum_of(result) == settlement.used_charge.units + settlement.shortfall_charge.units
  }

  price = shown(settlement.price)
  var listed: List<Line> = [
    Line {
      label: used_label,
      detail: "{settlement.used} x {price}",
      amount: settlement.used_charge,
    },
  ]
  if settlement.short > 0 {
    listed.push(Line {
      label: short_label,
      detail: "{settlement.short} x {price}",
      amount: settlement.shortfall_charge,
    })
  }

  listed
}

fn surcharge_lines(billed: BilledSurcharges) -> List<Line> {
  claim sum_of(result) == surcharged(billed)

  group_lines("hall", billed.hall)
    + group_lines("food", billed.food)
    + group_lines("rooms", billed.rooms)
}

fn group_lines(group: Str, surcharge: Surcharge) -> List<Line> {
  claim sum_of(result) == surcharge.service.units + surcharge.tax.units

  var listed = List<Line>()
  if surcharge.service > 0 {
    detail = rate_of(surcharge.rates.service, surcharge.sum)
    listed.push(Line { label: "Service on {group}", detail, amount: surcharge.service })
  }

  if surcharge.tax > 0 {
    detail = rate_of(surcharge.rates.tax, surcharge.taxed)
    listed.push(Line { label: "Tax on {group}", detail, amount: surcharge.tax })
  }

  listed
}

fn rate_of(rate: Rate, amount: Money) -> Text {
  "{rate.text().without_trailing_zeros()}% of {shown(amount)}"
}

// A family that adds up the lines of its bill gets the total.
pub proof fn the_lines_add_up(contract: Contract, event: Event) {
  claim if banquet.price(contract, event) returns bill { sum_of(lines(bill)) == bill.total.units }
}

spec fn sum_of(listed: [Line]) -> Int { listed.sum(line => line.amount.units) }

// Nothing is charged for a shortfall, or taken off for a complimentary room, unless there is one.
spec fn has_no_amount_without_a_count(settlement: Settlement) -> Bool {
  (settlement.short > 0 or settlement.shortfall_charge == 0)
    and (settlement.complimentary > 0 or settlement.complimentary_credit == 0)
}

fn payments_section(bill: Bill) -> Text {
  var listed =
    bill.payments.map(payment => Line { label: "{payment.date}", amount: payment.amount })
  listed += [Line { label: "Paid", amount: bill.paid }, closing_line(bill)]
  rows: List<Row> = listed.map(line => [line.label, shown(line.amount)])
  section("Payments", unicode.format_table(rows, [:left, :right]))
}

fn closing_line(bill: Bill) -> Line {
  if bill.refund > 0 {
    Line { label: "Refund due", amount: bill.refund }
  } else {
    Line { label: "Still to pay", amount: bill.due }
  }
}

// The payments end with a refund just when the family overpaid, and always with the difference.
pub proof fn the_closing_line_settles_up(contract: Contract, event: Event) {
  claim if banquet.price(contract, event) returns bill {
    line = closing_line(bill)
    over = event.payments.sum(payment => payment.amount.units) - bill.total.units
    if over > 0 {
      line.label == "Refund due" and line.amount.units == over
    } else {
      line.label == "Still to pay" and line.amount.units == -over
    }
  }
}

// Shows how the booking came down to the shortfall, a deadline at a time, and what that earned.
fn guarantee_section(title: Str, settlement: Settlement) -> Text {
  var body = "{settlement.booked} booked\n", earlier = 0
  for period in settlement.periods {
    body.add(deadline_line(period, freed: period.released - earlier))
    earlier = period.released
  }

  if settlement.late > 0 { body.add(late_line(settlement)) }
  body.add(counts_line(settlement))
  if settlement.complimentary_from_shortfall > 0 { body.add(complimentary_warning(settlement)) }
  section(title, body)
}

// `freed` is what this deadline released by itself.
fn deadline_line(period: Period, freed: Int) -> Text {
  Period { deadline, reported, allowance, .. } = period
  "By {deadline}: {reported} fewer in all, {freed} released free (up to {allowance} allowed)\n"
}

fn late_line(settlement: Settlement) -> Text {
  if settlement.periods.last() is some(last) {
    "After {last.deadline}: {settlement.late} fewer, 0 released free\n"
  } else {
    "No deadline: {settlement.late} fewer, 0 released free\n"
  }
}

fn counts_line(settlement: Settlement) -> Text {
  Settlement { guaranteed, used, resold, short, .. } = settlement
  counted = settlement.resold_counted()
  if resold == 0 {
    "{guaranteed} guaranteed, {used} used, {short} short\n"
  } else if counted == resold {
    "{guaranteed} guaranteed, {used} used, {resold} resold, {short} short\n"
  } else {
    "{guaranteed} guaranteed, {used} used, {resold} resold ({counted} counted), {short} short\n"
  }
}

fn complimentary_warning(rooms: Settlement) -> Text {
  count = rooms.complimentary_from_shortfall
  "Complimentary only if the hotel counts the shortfall: {count} x {shown(rooms.price)}\n"
}

fn spending_section(spending: Spending) -> Text {
  var rows: List<Row> = [["Minimum", shown(spending.minimum)]]
  rows.push(["Charges that count", shown(spending.counted - spending.resale_credit)])
  if spending.resale_credit > 0 {
    rows.push(["Credit for resold rooms", shown(spending.resale_credit)])
  }

  rows.push(["Shortfall", shown(spending.shortfall)])

  section("Spending", unicode.format_table(rows, [:left, :right]))
}

fn offers_section(quoted: [Offer], together: Money) -> Text {
  var rows: List<Row> = [["", "Price", "Adds to the bill"]]
  for offer in quoted { rows.push([offer.name, shown(offer.cost), added(offer)]) }

  var body = unicode.format_table(rows, [:left, :right, :right])
  if together > 0 {
    body.add("Together, those that add nothing would add {shown(together)}\n")
  }

  section("Upgrades, each by itself", body)
}

fn added(offer: Offer) -> Text {
  claim (result == "nothing") == (offer.extra.units == 0)
  claim if offer.extra.units > 0 { result == shown(offer.extra) }

  if offer.is_free() { "nothing" } else { shown(offer.extra) }
}

fn section(title: Str, body: Str) -> Text {
  var text = "{title}\n"
  for line in body.lines() { text.add("  {line}\n") }
  text
}

fn shown(amount: Amount) -> Text { amount.text().with_commas() }
