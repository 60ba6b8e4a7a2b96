// Rules about reductions: how many are released, and then what that means for the bill.
import time { Date }
import ./banquet { price }
import ./booking { Contract, Event }
import ./guarantees { Settlement }
import ./lemmas { smaller_charges_cost_no_more }
import ./owed
import ./reductions {
  Count, Deadline, Deadlines, Reduction, accounts_for, allowed, release, released_by, reported_by,
  reported_late,
}

// No deadline separates the two dates.
spec fn in_same_period(deadlines: [Deadline], a: Date, b: Date) -> Bool {
  every deadline in deadlines { (a <= deadline.date) == (b <= deadline.date) }
}

// Several small reductions get exactly the free allowance of one combined reduction in the same
// period, whatever other reductions there are and in whatever order they're all listed.
pub proof fn splitting_gains_nothing(
  booked: Count,
  deadlines: Deadlines,
  others: [Reduction],
  pieces: [Reduction],
  combined: Reduction,
  split: [Reduction],
  whole: [Reduction],
) {
  require pieces.sum(piece => piece.fewer) == combined.fewer
  require every piece in pieces { in_same_period(deadlines, piece.date, combined.date) }
  require is_permutation(split, others + pieces), is_permutation(whole, others + [combined])
  require whole.sum(reduction => reduction.fewer) <= booked

  claim release(booked, deadlines, split).released == release(booked, deadlines, whole).released

  prove every deadline in deadlines {
    reported_by(split, deadline.date) == reported_by(whole, deadline.date)
  } by {
    reported_together(pieces, combined, deadline.date)
    reported_in_parts(split, others, pieces, deadline.date)

    // Both lists are the others plus a part, and the two parts report the same.
    reported_in_parts(whole, others, [combined], deadline.date)
  }
}

// A family never gets less for free because it told the venue earlier.
pub proof fn telling_earlier_loses_nothing(
  booked: Count,
  deadlines: Deadlines,
  early: [Reduction],
  late: [Reduction],
) {
  require early.size == late.size
  require every i in 0..early.size {
    early[i].fewer == late[i].fewer and early[i].date <= late[i].date
  }

  require late.sum(reduction => reduction.fewer) <= booked

  claim release(booked, deadlines, early).released >= release(booked, deadlines, late).released

  prove every deadline in deadlines {
    reported_by(late, deadline.date) <= reported_by(early, deadline.date)
  }
}

// `totals` is one way to release a booking: how many have gone by each deadline. The contract
// permits it if no deadline releases more than its allowance, or any that weren't reported by then.
spec fn is_permitted(
  totals: [Int],
  booked: Int,
  deadlines: [Deadline],
  reductions: [Reduction],
) -> Bool {
  totals.size == deadlines.size and every i in 0..deadlines.size {
    earlier = if i == 0 { 0 } else { totals[i - 1] }
    earlier <= totals[i] <= earlier + allowed(booked, deadlines[i].free)
      and totals[i] <= reported_by(reductions, deadlines[i].date)
  }
}

// The venue never gives up more than the contract permits.
pub proof fn what_is_released_is_permitted(
  booked: Count,
  deadlines: Deadlines,
  reductions: [Reduction],
) {
  claim if release(booked, deadlines, reductions) returns granted {
    totals = granted.periods.map(period => period.released)
    is_permitted(totals, booked, deadlines, reductions)
      and granted.released == (totals.last() else 0)
  }

  // Each period's total is one more step of `released_by` than the one before.
  prove every i in 0..deadlines.size {
    earlier = released_by(booked, deadlines[..i], reductions)
    total = released_by(booked, deadlines[..i + 1], reductions)
    earlier <= total <= earlier + allowed(booked, deadlines[i].free)
      and total <= reported_by(reductions, deadlines[i].date)
  }
}

// A family couldn't have done better by using the allowances in some other way.
pub proof fn nothing_permitted_releases_more(
  booked: Count,
  deadlines: Deadlines,
  reductions: [Reduction],
  totals: [Int],
) {
  require is_permitted(totals, booked, deadlines, reductions)

  claim if release(booked, deadlines, reductions) returns granted {
    granted.released >= (totals.last() else 0)
  }

  never_behind(booked, deadlines, reductions, totals, deadlines.size)
}

// However late the deadlines are, a night releases no more rooms than had been given up by then.
pub proof fn no_room_is_released_after_its_night(contract: Contract, event: Event) {
  claim if price(contract, event) returns bill {
    every night in bill.nights {
      event.nights.get(night.date) is some(usage)
        and night.rooms.released <= reported_by(usage.reductions, night.date)
    }
  }

  // Where no reduction is after the night, all that a deadline saw had been reported by then.
  prove every date, block in contract.nights {
    if owed.night_fits(contract, event, date, block) and event.nights.get(date) is some(usage) {
      released_by(block.booked, contract.room_deadlines, usage.reductions)
        <= reported_by(usage.reductions, date)
    }
  }
}

// No reduction vanishes from the bill, and none is counted twice.
pub proof fn every_reduction_is_counted_once(contract: Contract, event: Event) {
  claim if price(contract, event) returns bill {
    counts_each_once(bill.meals, contract.meals.deadlines, event.guest_reductions)
      and every night in bill.nights {
        event.nights.get(night.date) is some(usage)
          and counts_each_once(night.rooms, contract.room_deadlines, usage.reductions)
      }
  }

  if price(contract, event) returns bill {
    settling_counts_each_once(
      bill.meals, contract.meals.booked, contract.meals.deadlines, event.guest_reductions,
    )

    // Each night is settled as the meals are.
    prove every night in bill.nights {
      event.nights.get(night.date) is some(usage)
        and counts_each_once(night.rooms, contract.room_deadlines, usage.reductions)
    }
  }
}

// Those that missed every deadline are late, and the last deadline's count has all of the others.
spec fn counts_each_once(
  settlement: Settlement,
  deadlines: [Deadline],
  reductions: [Reduction],
) -> Bool {
  in_time = settlement.periods.last()?.reported else 0
  in_time + settlement.late == reductions.sum(reduction => reduction.fewer)
    and settlement.late == reductions.sum(reduction => {
      if every deadline in deadlines { deadline.date < reduction.date } {
        reduction.fewer
      } else {
        0
      }
    })
}

// Telling the venue earlier, or telling it of more, never raises the bill. Splitting a reduction
// within a period reports the same by each deadline, so it can't change the total either way.
pub proof fn telling_the_venue_never_costs_more(contract: Contract, prompt: Event, slow: Event) {
  require identical(slow, Event {
    ..prompt,
    guest_reductions: slow.guest_reductions,
    nights: slow.nights,
  })

  require reports_as_much(prompt.guest_reductions, slow.guest_reductions, contract.meals.deadlines)
  require every date, _ in contract.nights {
    prompt.nights.get(date) is some(early)
      and slow.nights.get(date) is some(late)
      and early.used == late.used
      and early.resold == late.resold
      and reports_as_much(early.reductions, late.reductions, contract.room_deadlines)
  }

  claim if price(contract, prompt) returns bill and price(contract, slow) returns other {
    bill.total <= other.total
  }

  // At least as many meals and rooms are released, so no more of either are billed.
  prove owed.billed_meals(contract, prompt) <= owed.billed_meals(contract, slow)
  prove owed.food(contract, prompt) <= owed.food(contract, slow)
  prove owed.rooms(contract, prompt) <= owed.rooms(contract, slow)

  smaller_charges_cost_no_more(contract, prompt, slow)
}

spec fn reports_as_much(more: [Reduction], less: [Reduction], deadlines: [Deadline]) -> Bool {
  every deadline in deadlines {
    reported_by(more, deadline.date) >= reported_by(less, deadline.date)
  }
}

// The rest are lemmas for the proofs above.

proof fn never_behind(
  booked: Count,
  deadlines: [Deadline],
  reductions: [Reduction],
  totals: [Int],
  passed: Int,
) {
  require is_permitted(totals, booked, deadlines, reductions), 0 <= passed <= deadlines.size

  claim released_by(booked, deadlines[..passed], reductions) >= (totals[..passed].last() else 0)

  if passed > 0 {
    never_behind(booked, deadlines, reductions, totals, passed - 1)
  }
}

proof fn reported_together(pieces: [Reduction], combined: Reduction, date: Date) {
  require pieces.sum(piece => piece.fewer) == combined.fewer
  require every piece in pieces { (piece.date <= date) == (combined.date <= date) }

  claim reported_by(pieces, date) == reported_by([combined], date)
}

proof fn reported_in_parts(all: [Reduction], a: [Reduction], b: [Reduction], date: Date) {
  require is_permutation(all, a + b)

  claim reported_by(all, date) == reported_by(a, date) + reported_by(b, date)
}

proof fn settling_counts_each_once(
  settlement: Settlement,
  booked: Count,
  deadlines: Deadlines,
  reductions: [Reduction],
) {
  require accounts_for(settlement.periods, booked, deadlines, reductions)
  require settlement.late == reported_late(deadlines, reductions)

  claim counts_each_once(settlement, deadlines, reductions)

  // The deadlines are in order, so to miss the last is to miss them all.
  if deadlines.last() is some(last) {
    prove every deadline in deadlines { deadline.date <= last.date }
    prove settlement.periods.last()?.reported == reported_by(reductions, last.date)
    prove reported_by(reductions, last.date) + settlement.late
      == reductions.sum(reduction => reduction.fewer)
  }
}
