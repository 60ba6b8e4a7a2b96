// Works out how much of a booking is released for free. The same rules serve the meals and each
// night's bedrooms.
import time { Date }

// A number of guests, meals or rooms.
pub type Count = Int where it >= 0, "can't be negative"
pub type Percent = Int where 0 <= it <= 100

// How much may be dropped for free at one deadline. A percentage is of the number first booked.
pub type Allowance = percent(Percent) | count(Count)

pub data Deadline { date: Date, free: Allowance }

pub type Deadlines = List<Deadline>
  where every i in 1..it.size { it[i - 1].date < it[i].date },
    "must be in date order, with no date repeated"

// On `date`, the family said that it needs `fewer` meals or rooms than it did before.
pub data Reduction { date: Date, fewer: Count }

// How things stood at one deadline. `reported` and `released` include the earlier periods.
pub data Period { deadline: Date, allowance: Count, reported: Count, released: Count }

pub data Release { periods: List<Period>, released: Count, late: Count }

// The reductions add up to more than was booked.
pub data ReducedBelowZero {}

pub spec fn allowed(booked: Int, free: Allowance) -> Int {
  match free {
    :percent(percent) => booked * percent / 100
    :count(count) => count
  }
}

pub spec fn reported_by(reductions: [Reduction], date: Date) -> Int {
  reductions.sum(reduction => if reduction.date <= date { reduction.fewer } else { 0 })
}

// What was reported after the last deadline, which is everything if there's no deadline.
pub spec fn reported_late(deadlines: [Deadline], reductions: [Reduction]) -> Int {
  reductions.sum(reduction => {
    if deadlines.last() is some(last) and reduction.date <= last.date { 0 } else { reduction.fewer }
  })
}

// Each deadline releases up to its allowance of what has been reported and not yet released.
pub spec fn released_by(booked: Int, deadlines: [Deadline], reductions: [Reduction]) -> Int {
  claim if booked >= 0 { result >= 0 }

  last = deadlines.last() else return 0
  earlier = released_by(booked, deadlines[..deadlines.size - 1], reductions)
  min(earlier + allowed(booked, last.free), reported_by(reductions, last.date))
}

// There's a period for each deadline, and it says how things stood on that day.
pub spec fn accounts_for(
  periods: [Period],
  booked: Int,
  deadlines: [Deadline],
  reductions: [Reduction],
) -> Bool {
  opaque

  periods.size == deadlines.size and every i in 0..deadlines.size {
    periods[i].deadline == deadlines[i].date
      and periods[i].allowance == allowed(booked, deadlines[i].free)
      and periods[i].reported == reported_by(reductions, deadlines[i].date)
      and periods[i].released == released_by(booked, deadlines[..i + 1], reductions)
  }
}

pub fn Allowance.out_of(self, booked: Count) -> Count {
  claim result == allowed(booked, self)

  match self {
    :percent(percent) => Int(i128(booked) * percent / 100)
    :count(count) => count
  }
}

// Applies each deadline's allowance. The reductions may be in any order.
pub fn release(booked: Count, deadlines: Deadlines, reductions: [Reduction]) -> Release {
  claim never panics
  claim fails == (reductions.sum(reduction => reduction.fewer) > booked)
  claim if succeeds {
    result.released == released_by(booked, deadlines, reductions)
  }

  claim if succeeds { accounts_for(result.periods, booked, deadlines, reductions) }
  claim if succeeds { result.late == reported_late(deadlines, reductions) }

  // Nothing is free that wasn't reported, or that the contract doesn't allow.
  claim if succeeds {
    result.released <= reductions.sum(reduction => reduction.fewer)
  }

  claim if succeeds {
    result.released <= deadlines.sum(deadline => allowed(booked, deadline.free))
  }

  dropped = reductions.sum(reduction => i128(reduction.fewer))
  if dropped > booked { fail ReducedBelowZero {} }

  var periods = List<Period>(), released: Count = 0
  for at, deadline in deadlines {
    invariant released == released_by(booked, deadlines[..at], reductions)

    // The allowance meets the total, and never one reduction, so splitting one gains nothing.
    reported = reductions.sum(reduction => {
      if reduction.date <= deadline.date { reduction.fewer } else { 0 }
    })

    allowance = deadline.free.out_of(booked)
    released += min(allowance, reported - released)
    periods.push(Period { deadline: deadline.date, allowance, reported, released })
  }

  in_time = periods.last()?.reported else 0
  Release { periods, released, late: Int(dropped) - in_time }
}
