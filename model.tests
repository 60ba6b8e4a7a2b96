// Compares the library with a slow model that goes a day at a time and a chair at a time. The
// model calls nothing of the library's.
import time { Date }
import ./banquet
import ./booking { Block, Contract, Event, Minimum }
import ./guarantees { Guarantee, Usage }
import ./money { Amount }
import ./payments { Payment }
import ./reductions { Allowance, Deadline, Deadlines, Percent, Reduction }
import ./samples { fewer_on, free_by, march, printed }
import ./statement
import ./surcharges { Rate, Rates, Surcharges, share }
import ./upgrades { Upgrade }

// Numbers and days are few, so that reductions often share a period or fall on a deadline.
type Few = Int where 0 <= it <= 12
type Day = Int where 1 <= it <= 6
type Cents = Int where 0 <= it <= 500
type Batch = Int where 2 <= it <= 12
type Near = Int where -2 <= it <= 120
type Free = share(Percent) | number(Few)

// The allowance, if any, whose deadline is on each of days 1 to 5.
type Calendar = [Free?; 5]

// Each of `drop_days` drops one more meal or room. `kept` more were booked and never dropped.
data Line { kept: Few, drop_days: List<Day>, cents: Cents, used: Few }
data Stay { line: Line, resold: Few }
data Treat { cents: Cents, is_per_meal: Bool, is_ordered: Bool }
type Stays = List<Stay> where it.size <= 4
type Treats = List<Treat> where it.size <= 4

// Rates are in thousandths of a percent. Round ones often land on half a cent.
type Thousandths = Int where 0 <= it <= 100_000
type Levy = nothing | whole(Percent) | fine(Thousandths)
data Group { service: Levy, tax: Levy }
data Terms { hall: Group, food: Group, rooms: Group, service_is_taxed: Bool, wants_shortfall: Bool }

data Deposit { day: Day, cents: Cents }

data Party {
  hall: Cents,
  extras: Cents,
  meals: Line,
  meal_calendar: Calendar,
  stays: Stays,
  room_calendar: Calendar,
  one_in: Batch?,
  treats: Treats,
  minimum_dollars: Cents,
  // If it's given, the minimum is set so that the party misses it by this much.
  cents_short: Near?,
  counts_hall: Bool,
  counts_rooms: Bool,
  terms: Terms?,
  deposits: List<Deposit>,
  // If it's given, a last payment is made that leaves this much to pay.
  cents_unpaid: Near?,
}

fn Line.booked(self) -> Int { @kept + @drop_days.size }
fn Stay.rooms_resold(self) -> Int { @resold % (@line.booked() + 1) }

// The family fills the block's first rooms, and the hotel can have resold only those that are left.
fn model_resold(line: Line, entered: Int) -> Int {
  var counted = 0
  for room in 1..=line.booked() {
    if room > line.used and counted < entered { counted += 1 }
  }

  counted
}

fn model_resale(stay: Stay) -> Int {
  model_resold(stay.line, stay.rooms_resold()) * stay.line.cents
}

fn model_allowance(line: Line, free: Free) -> Int {
  match free {
    :number(count) => count
    :share(percent) => {
      var allowance = 0
      while (allowance + 1) * 100 <= line.booked() * percent { allowance += 1 }
      allowance
    }
  }
}

// How many are still guaranteed at the end of `last_day`.
fn model_guaranteed(line: Line, calendar: Calendar, last_day: Int = 5) -> Int {
  var guaranteed = line.booked(), waiting = 0
  for day in 1..=last_day {
    waiting += line.drop_days.count(dropped => dropped == day)
    free = calendar[day - 1] else continue
    var freed = 0
    while waiting > 0 and freed < model_allowance(line, free) {
      freed += 1
      waiting -= 1
      guaranteed -= 1
    }
  }

  guaranteed
}

fn model_billed(line: Line, calendar: Calendar, resold: Int) -> Int {
  guaranteed = model_guaranteed(line, calendar)

  // The family fills the first places, and the hotel's other customers fill the next.
  var billed: Int = line.used
  for place in 1..=guaranteed {
    if place > line.used + resold { billed += 1 }
  }

  billed
}

// Numbers the rooms that were used, and then the empty ones if they cost anything. The last of each
// full batch is complimentary, and these are their numbers.
fn model_complimentary(party: Party, stay: Stay) -> List<Int> {
  batch = party.one_in else return []
  var earned = List<Int>(), toward_next = 0
  for room in 1..=model_billed(stay.line, party.room_calendar, stay.rooms_resold()) {
    if room > stay.line.used and stay.line.cents == 0 { break }
    toward_next += 1
    if toward_next == batch {
      earned.push(room)
      toward_next = 0
    }
  }

  earned
}

// What's paid for one night's rooms.
fn model_rooms(party: Party, stay: Stay) -> Int {
  billed = model_billed(stay.line, party.room_calendar, stay.rooms_resold())
  (billed - model_complimentary(party, stay).size) * stay.line.cents
}

// What's paid before any spending shortfall, and how much of the minimum is still to be met.
fn model_spending(party: Party, minimum: Int) -> (Int, Int) {
  meals = model_billed(party.meals, party.meal_calendar, 0)
  var paid = party.hall + party.extras + meals * party.meals.cents
  for treat in party.treats {
    if treat.is_ordered {
      paid += treat.cents * if treat.is_per_meal { meals } else { 1 }
    }
  }

  var needed = minimum
  if not party.counts_hall { needed += party.hall }
  for stay in party.stays {
    rooms = model_rooms(party, stay)
    paid += rooms
    needed += if party.counts_rooms { -model_resale(stay) } else { rooms }
  }

  (paid, needed - paid)
}

fn model_subtotal(party: Party, minimum: Int) -> Int {
  (paid, missing) = model_spending(party, minimum)
  paid + max(missing, 0)
}

fn Levy.thousandths(self) -> Int {
  match self {
    :nothing => 0
    :whole(percent) => percent * 1000
    :fine(thousandths) => thousandths
  }
}

fn Levy.of(self, cents: Int) -> Int {
  exact = cents * @thousandths()
  exact / 100_000 + if exact % 100_000 * 2 >= 100_000 { 1 } else { 0 }
}

fn Levy.words(self) -> Text {
  var digits = "{@thousandths() / 1000}", rest = @thousandths() % 1000
  if rest != 0 { digits.add(".") }
  while rest != 0 {
    digits.add("{rest / 100}")
    rest = rest % 100 * 10
  }

  "{digits}%"
}

fn Party.rooms_meet(self, minimum: Int) -> Bool {
  @counts_rooms and minimum > 0 and @stays.size > 0
}

// Where the setting would be refused, the party does without it, so that it still has a bill.
fn Party.surcharges_shortfall(self, minimum: Int) -> Bool {
  @terms is some(terms) and terms.wants_shortfall and not @rooms_meet(minimum)
}

// All six surcharges, or none if the contract has no terms: each one's words, and its cents.
fn model_surcharges(party: Party, minimum: Int) -> List<(Text, Int)> {
  terms = party.terms else return []
  rooms = party.stays.sum(stay => model_rooms(party, stay))

  // Whatever was charged that isn't the hall or a room is food.
  (paid, missing) = model_spending(party, minimum)
  var food = paid - party.hall - rooms
  if party.surcharges_shortfall(minimum) and missing > 0 { food += missing }

  var listed = List<(Text, Int)>()
  for (name, group, sum) in [
    ("hall", terms.hall, Int(party.hall)),
    ("food", terms.food, food),
    ("rooms", terms.rooms, rooms),
  ] {
    service = group.service.of(sum)
    taxed = if terms.service_is_taxed { sum + service } else { sum }
    listed.push(("Service on {name} {group.service.words()} of {dollars(sum)}", service))
    listed.push(("Tax on {name} {group.tax.words()} of {dollars(taxed)}", group.tax.of(taxed)))
  }

  listed
}

fn model_total(party: Party, minimum: Int) -> Int {
  model_subtotal(party, minimum) + model_surcharges(party, minimum).sum(((_, cents)) => cents)
}

fn model_counted(party: Party) -> Int { -model_spending(party, 0).1 }

fn Party.minimum(self) -> Int {
  short = @cents_short else return @minimum_dollars * 100
  max(model_counted(self) + short, 0)
}

// What the party's total would rise by if it also ordered the treat at `i`.
fn model_rise(party: Party, i: Int) -> Int {
  var upgraded = copy party
  upgraded.treats[i].is_ordered = true
  model_total(upgraded, party.minimum()) - model_total(party, party.minimum())
}

// What it would rise by if the party ordered every treat that adds nothing.
fn model_rise_from_free(party: Party) -> Int {
  var upgraded = copy party
  for i, edit treat in upgraded.treats {
    if model_rise(party, i) == 0 { treat.is_ordered = true }
  }

  model_total(upgraded, party.minimum()) - model_total(party, party.minimum())
}

// Each payment's day and cents, in the order that they're entered.
fn Party.payments(self) -> List<(Int, Int)> {
  var made = @deposits.map(deposit => (Int(deposit.day), Int(deposit.cents)))
  if @cents_unpaid is some(unpaid) {
    left = model_total(self, @minimum()) - @deposits.sum(deposit => deposit.cents)
    made.push((3, max(left - unpaid, 0)))
  }

  made
}

fn dollars(cents: Int) -> Text { "{(cents / 100).with_commas()}.{(cents % 100).zero_pad(2)}" }

fn times(count: Int, cents: Int, sign: Str = "") -> Text {
  "{count} x {dollars(cents)} {sign}{dollars(count * cents)}"
}

fn model_cost(party: Party, treat: Treat) -> Int {
  treat.cents
    * if treat.is_per_meal { model_billed(party.meals, party.meal_calendar, 0) } else { 1 }
}

// The lines that should be printed, with single spaces between their words.
fn model_statement(party: Party) -> List<Text> {
  var lines = model_charges(party) + model_payments(party)
  lines += model_account("Meals", party.meals, party.meal_calendar, 0)
  for i, stay in party.stays {
    lines += model_account(
      "Rooms on 2027-03-{20 + i}",
      stay.line,
      party.room_calendar,
      stay.rooms_resold(),
    )

    doubtful = model_complimentary(party, stay).count(room => room > stay.line.used)
    if doubtful != 0 {
      price = dollars(stay.line.cents)
      lines.push("Complimentary only if the hotel counts the shortfall: {doubtful} x {price}")
    }
  }

  lines + model_minimum(party) + model_offers(party)
}

fn model_charges(party: Party) -> List<Text> {
  var lines: List<Text> = ["Bill", "Hall {dollars(party.hall)}"]
  lines.push("Meals eaten {times(party.meals.used, party.meals.cents)}")
  uneaten = model_billed(party.meals, party.meal_calendar, 0) - party.meals.used
  if uneaten != 0 {
    lines.push("Meal shortfall {times(uneaten, party.meals.cents)}")
  }

  for i, treat in party.treats {
    if treat.is_ordered {
      lines.push("Upgrade: {i} {dollars(model_cost(party, treat))}")
    }
  }

  if party.extras != 0 { lines.push("Other food and drink {dollars(party.extras)}") }
  for i, stay in party.stays {
    lines.push("Rooms on 2027-03-{20 + i} {times(stay.line.used, stay.line.cents)}")
    empty = model_billed(stay.line, party.room_calendar, stay.rooms_resold()) - stay.line.used
    if empty != 0 {
      lines.push("Room shortfall on 2027-03-{20 + i} {times(empty, stay.line.cents)}")
    }

    earned = model_complimentary(party, stay).size
    if earned != 0 {
      sign = if stay.line.cents == 0 { "" } else { "-" }
      lines.push("Complimentary rooms on 2027-03-{20 + i} {times(earned, stay.line.cents, sign)}")
    }
  }

  (_, missing) = model_spending(party, party.minimum())
  if missing > 0 { lines.push("Spending shortfall {dollars(missing)}") }
  for (words, cents) in model_surcharges(party, party.minimum()) {
    if cents != 0 { lines.push("{words} {dollars(cents)}") }
  }

  lines.push("Total {dollars(model_total(party, party.minimum()))}")
  lines
}

fn model_payments(party: Party) -> List<Text> {
  made = party.payments()
  if made.is_empty() { return [] }
  var lines: List<Text> = ["", "Payments"], paid = 0
  for day in 1..=6 {
    for (paid_on, cents) in made {
      if paid_on != day { continue }
      lines.push("2027-03-0{day} {dollars(cents)}")
      paid += cents
    }
  }

  left = model_total(party, party.minimum()) - paid
  lines.push("Paid {dollars(paid)}")
  lines.push(if left < 0 { "Refund due {dollars(-left)}" } else { "Still to pay {dollars(left)}" })
  lines
}

fn model_account(title: Str, line: Line, calendar: Calendar, resold: Int) -> List<Text> {
  var lines: List<Text> = ["", title, "{line.booked()} booked"]
  var since: Text = "No deadline", late = line.drop_days.size
  for day in 1..=5 {
    allowance = model_allowance(line, calendar[day - 1] else continue)
    told = line.drop_days.count(dropped => dropped <= day)
    freed = model_guaranteed(line, calendar, day - 1) - model_guaranteed(line, calendar, day)
    lines.push(
      "By 2027-03-0{day}: {told} fewer in all, {freed} released free (up to {allowance} allowed)"
    )

    since = "After 2027-03-0{day}"
    late = line.drop_days.count(dropped => dropped > day)
  }

  if late != 0 { lines.push("{since}: {late} fewer, 0 released free") }
  counted = model_resold(line, resold)
  remark: Text = if counted == resold { "" } else { " ({counted} counted)" }
  resale: Text = if resold == 0 { "" } else { "{resold} resold{remark}, " }
  short = model_billed(line, calendar, resold) - line.used
  lines.push(
    "{model_guaranteed(line, calendar)} guaranteed, {line.used} used, {resale}{short} short"
  )
  lines
}

fn model_minimum(party: Party) -> List<Text> {
  if party.minimum() == 0 { return [] }
  resale = party.stays.sum(stay => model_resale(stay))
  resale_credit = if party.counts_rooms { resale } else { 0 }
  var lines: List<Text> = ["", "Spending", "Minimum {dollars(party.minimum())}"]
  lines.push("Charges that count {dollars(model_counted(party) - resale_credit)}")
  if resale_credit != 0 {
    lines.push("Credit for resold rooms {dollars(resale_credit)}")
  }

  lines.push("Shortfall {dollars(max(party.minimum() - model_counted(party), 0))}")
  lines
}

fn model_offers(party: Party) -> List<Text> {
  if party.treats.all(treat => treat.is_ordered) { return [] }
  var lines: List<Text> = ["", "Upgrades, each by itself", "Price Adds to the bill"]
  for i, treat in party.treats {
    if treat.is_ordered { continue }
    rise = model_rise(party, i)
    added: Text = if rise == 0 { "nothing" } else { dollars(rise) }
    lines.push("{i} {dollars(model_cost(party, treat))} {added}")
  }

  together = model_rise_from_free(party)
  if together != 0 {
    lines.push("Together, those that add nothing would add {dollars(together)}")
  }

  lines
}

fn deadlines_of(calendar: Calendar) -> Deadlines {
  var deadlines = List<Deadline>()
  for day in 1..=5 {
    free: Allowance = match calendar[day - 1] else continue {
      :share(percent) => :percent(percent)
      :number(count) => :count(count)
    }

    deadlines.push(free_by(march(day), free))
  }

  deadlines
}

// Reports each drop by itself, or each day's drops as one reduction.
fn reductions_of(line: Line, is_combined: Bool) -> List<Reduction> {
  if not is_combined { return line.drop_days.map(day => fewer_on(march(day), 1)) }
  [6, 5, 4, 3, 2, 1].map(
    day => fewer_on(march(day), line.drop_days.count(dropped => dropped == day))
  )
}

fn rates_of(group: Group) -> Rates {
  Rates {
    service: Rate.units(group.service.thousandths()),
    tax: Rate.units(group.tax.thousandths()),
  }
}

fn bill_of(party: Party, is_combined: Bool, first_night: Int = 20) -> banquet.Bill {
  (contract, event) = booking_of(party, is_combined, first_night)
  banquet.price(contract, event)
}

fn booking_of(party: Party, is_combined: Bool, first_night: Int = 20) -> (Contract, Event) {
  var contract = Contract {
    hall: Amount.units(party.hall),
    meals: Guarantee {
      booked: party.meals.booked(),
      price: Amount.units(party.meals.cents),
      deadlines: deadlines_of(party.meal_calendar),
    },
    room_deadlines: deadlines_of(party.room_calendar),
    complimentary_one_in: party.one_in,
    minimum: Minimum {
      amount: Amount.units(party.minimum()),
      counts_hall: party.counts_hall,
      counts_rooms: party.counts_rooms,
    },
  }

  if party.terms is some(terms) {
    contract.surcharges = Surcharges {
      hall: rates_of(terms.hall),
      food: rates_of(terms.food),
      rooms: rates_of(terms.rooms),
      service_is_taxed: terms.service_is_taxed,
      on_spending_shortfall: party.surcharges_shortfall(party.minimum()),
    }
  }

  var event = Event {
    guest_reductions: reductions_of(party.meals, is_combined),
    attended: party.meals.used,
    extras: Amount.units(party.extras),
    payments: party.payments()
      .map(((day, cents)) => Payment { date: march(day), amount: Amount.units(cents) }),
  }

  for i, stay in party.stays {
    line = stay.line
    contract.nights[march(first_night + i)] = Block {
      booked: line.booked(),
      price: Amount.units(line.cents),
    }

    event.nights[march(first_night + i)] = Usage {
      reductions: reductions_of(line, is_combined),
      used: line.used,
      resold: stay.rooms_resold(),
    }
  }

  for i, treat in party.treats {
    price = Amount.units(treat.cents)
    contract.upgrades["{i}"] = if treat.is_per_meal {
      Upgrade.per_meal(price)
    } else {
      :flat(price)
    }

    if treat.is_ordered { event.upgrades.add("{i}") }
  }

  (contract, event)
}

test "the total and the offers agree with the model" (party: Party) {
  bill = bill_of(party, is_combined: false)
  expect bill.subtotal.units == model_subtotal(party, party.minimum())
  expect bill.total.units == model_total(party, party.minimum())

  var expected = List<(Text, Int)>()
  for i, treat in party.treats {
    if not treat.is_ordered { expected.push(("{i}", model_rise(party, i))) }
  }

  expect bill.offers.map(offer => (offer.name, offer.extra.units)) == expected
  expect bill.free_offers_extra.units == model_rise_from_free(party)
}

// The other tests have their nights after every deadline and reduction. Here they're among them.
test "a party is refused just when it drops a room after its night" (
  party: Party,
  first_night: Day,
) {
  var timely = copy party, late_nights = List<Date>()
  for i, edit stay in timely.stays {
    night = first_night + i
    if stay.line.drop_days.any(day => day > night) { late_nights.push(march(night)) }
    stay.line.drop_days.retain(day => day <= night)
  }

  bill = bill_of(timely, is_combined: false, first_night)
  expect bill.total.units == model_total(timely, timely.minimum())

  if not late_nights.is_empty() {
    expect bill_of(party, is_combined: false, first_night) fails :reduction_after_night(night)
      and late_nights.has(night)
  }
}

test "a surcharged shortfall is refused just when rooms count toward a minimum" (party: Party) {
  (contract, event) = booking_of(party, is_combined: false)
  surcharges = Surcharges { ..contract.surcharges, on_spending_shortfall: true }
  insisting = Contract { ..contract, surcharges }
  if party.rooms_meet(party.minimum()) {
    expect banquet.price(insisting, event) fails :surcharged_shortfall_with_rooms
  } else {
    expect banquet.price(insisting, event).subtotal.units == model_subtotal(party, party.minimum())
  }
}

test "combining reductions changes nothing on the bill" (party: Party) {
  expect bill_of(party, is_combined: true) == bill_of(party, is_combined: false)
}

test "every line of the printed bill agrees with the model" (party: Party) {
  expect printed(bill_of(party, is_combined: false)) == model_statement(party)
}

// This does what a family would do with a calculator, and knows nothing of how a bill is priced.
test "the printed amounts add up to the printed total" (party: Party) {
  text = statement.render(bill_of(party, is_combined: false))
  rows = text.cut_text("\n\n").0.lines()[1..].map(line => line.words().list())
  for words in rows {
    if words.find("x") is some(at) {
      sign = if words[0] == "Complimentary" { -1 } else { 1 }
      expect sign * digits_of(words[at - 1]) * digits_of(words[at + 1]) == digits_of(words[at + 2])
    }
  }

  amounts = rows.map(words => digits_of(words[words.size - 1]))
  expect rows[rows.size - 1][0] == "Total"
  expect amounts[..amounts.size - 1].sum() == amounts.last()
}

// Reads a count as itself, and an amount as its cents.
fn digits_of(word: Str) -> Int {
  word.replace(",", "").replace(".", "").to_int() else panic("that isn't a number")
}
