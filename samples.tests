// The helpers and the sample parties that several files of tests share.
import time { Date }
import ./bills { Bill }
import ./booking { Block, Contract, Event, Minimum }
import ./guarantees { Guarantee, Usage }
import ./money { Amount, Money }
import ./reductions { Allowance, Count, Deadline, Reduction }
import ./statement
import ./surcharges { Rates, Surcharges }
import ./upgrades { Upgrade }

pub const largest: Money = Amount.units(Int.max_value())

pub fn date_of(year: Int, month: Int, day: Int) -> Date {
  Date.of(year, month, day) else panic("there's no such day")
}

pub fn march(day: Int) -> Date { date_of(2027, 3, day) }
pub fn april(day: Int) -> Date { date_of(2027, 4, day) }
pub fn may(day: Int) -> Date { date_of(2027, 5, day) }
pub fn june(day: Int) -> Date { date_of(2027, 6, day) }

pub fn free_by(date: Date, free: Allowance) -> Deadline { Deadline { date, free } }
pub fn fewer_on(date: Date, fewer: Count) -> Reduction { Reduction { date, fewer } }

// The printed lines, with single spaces between their words.
pub fn printed(bill: Bill) -> List<Text> {
  statement.render(bill).lines().map(line => line.words().list().join(" "))
}

// The printed lines under a title, without their indent.
pub fn section(bill: Bill, title: Str) -> List<Text> {
  text = statement.render(bill)
  below = text.cut_text("\n\n{title}\n").1 else panic("the bill has no such section")
  below.cut_text("\n\n").0.lines().map(line => "{line.trim_prefix("  ")}")
}

// What each offer would add to the total.
pub fn rises_of(bill: Bill) -> List<Money> { bill.offers.map(offer => offer.extra) }

pub fn ordering(names: [Str], event: Event) -> Event {
  Event { ..event, upgrades: Set.of(names.map(name => "{name}")) }
}

pub fn empty_contract() -> Contract {
  Contract { hall: 0, meals: Guarantee { booked: 0, price: 0, deadlines: [] } }
}

// It has no minimum, surcharge, deadline or complimentary room. With every room used, it comes to
// 1,000 + 2,000 + 1,000 + 3,000.
pub fn plain_contract() -> Contract {
  Contract {
    hall: 1000,
    meals: Guarantee { booked: 40, price: 50, deadlines: [] },
    nights: Map.of_pairs([
      (june(11), Block { booked: 10, price: 100 }),
      (june(12), Block { booked: 20, price: 150 }),
    ]),
    upgrades: Map.of_pairs([("cake", Upgrade.flat(300))]),
  }
}

pub fn plain_event(first: Usage = Usage { used: 10 }, second: Usage = Usage { used: 20 }) -> Event {
  Event { attended: 40, nights: Map.of_pairs([(june(11), first), (june(12), second)]) }
}

// Each group has its own rates, and only the food counts toward the minimum.
pub fn surcharged_contract() -> Contract {
  Contract {
    hall: 1000,
    meals: Guarantee { booked: 100, price: 50, deadlines: [free_by(may(1), :percent(20))] },
    nights: Map.of_pairs([(june(11), Block { booked: 10, price: 100 })]),
    minimum: Minimum { amount: 5000, counts_hall: false, counts_rooms: false },
    upgrades: Map.of_pairs([
      ("toast", Upgrade.per_meal(7.50)),
      ("prime rib", Upgrade.per_meal(14)),
    ]),
    surcharges: Surcharges {
      hall: Rates { tax: 8.875 },
      food: Rates { service: 22, tax: 8.875 },
      rooms: Rates { tax: 14.75 },
    },
  }
}

// 80 meals and 9 rooms are billed.
pub fn surcharged_event() -> Event {
  Event {
    guest_reductions: [fewer_on(may(1), 30)],
    attended: 70,
    nights: Map.of_pairs([(june(11), Usage { used: 7, resold: 1 })]),
  }
}

// Twenty rooms at 150.00, of which five may go by the 10th.
pub fn twenty_rooms() -> Guarantee {
  Guarantee { booked: 20, price: 150, deadlines: [free_by(march(10), :percent(25))] }
}

// With everyone there it comes to 1,000 + 5,000 + 2,000, which is just the minimum.
pub fn minimum_contract() -> Contract {
  Contract {
    hall: 1000,
    meals: Guarantee { booked: 100, price: 50, deadlines: [free_by(march(10), :percent(20))] },
    nights: Map.of_pairs([
      (march(27), Block { booked: 10, price: 100 }),
      (march(28), Block { booked: 5, price: 200 }),
    ]),
    room_deadlines: [free_by(march(10), :percent(20))],
    minimum: Minimum { amount: 8000 },
    upgrades: Map.of_pairs([("wine", Upgrade.per_meal(10)), ("cake", Upgrade.flat(300))]),
  }
}

pub fn minimum_event(attended: Count, first_night: Usage = Usage { used: 10 }) -> Event {
  Event {
    attended,
    nights: Map.of_pairs([(march(27), first_night), (march(28), Usage { used: 5 })]),
  }
}
