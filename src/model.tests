// Compares the library with a slow model that goes a day at a time and a chair at a time. The
// model calls nothing of the library's.
import ./banquet
import ./booking { Block, Contract, Event, Minimum }
import ./guarantees { Guarantee, Usage }
import ./money { Amount }
import ./reductions { Allowance, Deadline, Deadlines, Percent, Reduction }
import ./samples { fewer_on, march }
import ./upgrades { Upgrade }

// Numbers and days are few, so that reductions often share a period or fall on a deadline.
type Few = Int where 0 <= it <= 12
type Day = Int where 1 <= it <= 6
type Cents = Int where 0 <= it <= 500
type Free = share(Percent) | number(Few)

// The allowance, if any, whose deadline is on each of days 1 to 5.
type Calendar = [Free?; 5]

// Each of `drop_days` drops one more meal or room. `kept` more were booked and never dropped.
data Line { kept: Few, drop_days: List<Day>, cents: Cents, used: Few }
data Stay { line: Line, resold: Few }
data Treat { cents: Cents, is_per_meal: Bool, is_ordered: Bool }
type Stays = List<Stay> where it.size <= 4
type Treats = List<Treat> where it.size <= 4

data Party {
  hall: Cents,
  extras: Cents,
  meals: Line,
  meal_calendar: Calendar,
  stays: Stays,
  room_calendar: Calendar,
  treats: Treats,
  minimum_dollars: Cents,
  counts_hall: Bool,
  counts_rooms: Bool,
}

fn Line.booked(self) -> Int { @kept + @drop_days.size }
fn Stay.rooms_resold(self) -> Int { @resold % (@line.booked() + 1) }

fn model_billed(line: Line, calendar: Calendar, resold: Int) -> Int {
  var guaranteed = line.booked(), waiting = 0
  for day in 1..=5 {
    waiting += line.drop_days.count(dropped => dropped == day)
    free = calendar[day - 1] else continue
    var freed = 0
    while waiting > 0 {
      is_allowed = match free {
        :share(percent) => (freed + 1) * 100 <= line.booked() * percent
        :number(count) => freed + 1 <= count
      }

      if not is_allowed { break }
      freed += 1
      waiting -= 1
      guaranteed -= 1
    }
  }

  // The family fills the first places, and the hotel's other customers fill the next.
  var billed: Int = line.used
  for place in 1..=guaranteed {
    if place > line.used + resold { billed += 1 }
  }

  billed
}

fn model_total(party: Party) -> Int {
  meals = model_billed(party.meals, party.meal_calendar, 0)
  var paid = party.hall + party.extras + meals * party.meals.cents
  for treat in party.treats {
    if treat.is_ordered {
      paid += treat.cents * if treat.is_per_meal { meals } else { 1 }
    }
  }

  var needed = party.minimum_dollars * 100
  if not party.counts_hall { needed += party.hall }
  for stay in party.stays {
    rooms = model_billed(stay.line, party.room_calendar, stay.rooms_resold()) * stay.line.cents
    paid += rooms
    needed += if party.counts_rooms { -stay.rooms_resold() * stay.line.cents } else { rooms }
  }

  max(paid, needed)
}

fn deadlines_of(calendar: Calendar) -> Deadlines {
  var deadlines = List<Deadline>()
  for day in 1..=5 {
    free: Allowance = match calendar[day - 1] else continue {
      :share(percent) => :percent(percent)
      :number(count) => :count(count)
    }

    deadlines.push(Deadline { date: march(day), free })
  }

  deadlines
}

// Reports each drop by itself, or each day's drops as one reduction.
fn reductions_of(line: Line, is_combined: Bool) -> List<Reduction> {
  if not is_combined { return line.drop_days.map(day => fewer_on(day, 1)) }
  [6, 5, 4, 3, 2, 1].map(day => fewer_on(day, line.drop_days.count(dropped => dropped == day)))
}

fn bill_of(party: Party, is_combined: Bool) -> banquet.Bill {
  var contract = Contract {
    hall: Amount.units(party.hall),
    meals: Guarantee {
      booked: party.meals.booked(),
      price: Amount.units(party.meals.cents),
      deadlines: deadlines_of(party.meal_calendar),
    },
    room_deadlines: deadlines_of(party.room_calendar),
    minimum: Minimum {
      amount: Amount(party.minimum_dollars),
      counts_hall: party.counts_hall,
      counts_rooms: party.counts_rooms,
    },
  }

  var event = Event {
    guest_reductions: reductions_of(party.meals, is_combined),
    attended: party.meals.used,
    extras: Amount.units(party.extras),
  }

  for i, stay in party.stays {
    line = stay.line
    contract.nights[march(20 + i)] = Block {
      booked: line.booked(),
      price: Amount.units(line.cents),
    }

    event.nights[march(20 + i)] = Usage {
      reductions: reductions_of(line, is_combined),
      used: line.used,
      resold: stay.rooms_resold(),
    }
  }

  for i, treat in party.treats {
    price = Amount.units(treat.cents)
    contract.upgrades["{i}"] = if treat.is_per_meal {
      Upgrade.per_meal(price)
    } else {
      :flat(price)
    }

    if treat.is_ordered { event.upgrades.add("{i}") }
  }

  banquet.price(contract, event)
}

test "the total and the offers agree with the model" (party: Party) {
  bill = bill_of(party, is_combined: false)
  expect bill.total.units == model_total(party)

  var expected = List<(Text, Int)>()
  for i, treat in party.treats {
    if treat.is_ordered { continue }
    var upgraded = copy party
    upgraded.treats[i].is_ordered = true
    expected.push(("{i}", model_total(upgraded) - model_total(party)))
  }

  expect bill.offers.map(offer => (offer.name, offer.extra.units)) == expected
}

test "combining reductions changes nothing on the bill" (party: Party) {
  expect bill_of(party, is_combined: true) == bill_of(party, is_combined: false)
}
