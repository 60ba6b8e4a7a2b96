// Rules that compare two ways of reporting the same fall in numbers, or of releasing it.
import time { Date }
import ./reductions {
  Count, Deadline, Deadlines, Reduction, allowed, release, released_by, reported_by,
}

// No deadline separates the two dates.
spec fn in_same_period(deadlines: [Deadline], a: Date, b: Date) -> Bool {
  every deadline in deadlines { (a <= deadline.date) == (b <= deadline.date) }
}

// Several small reductions get exactly the free allowance of one combined reduction in the same
// period, whatever other reductions there are and in whatever order they're all listed.
pub proof fn splitting_gains_nothing(
  booked: Count,
  deadlines: Deadlines,
  others: [Reduction],
  pieces: [Reduction],
  combined: Reduction,
  split: [Reduction],
  whole: [Reduction],
) {
  require pieces.sum(piece => piece.fewer) == combined.fewer
  require every piece in pieces { in_same_period(deadlines, piece.date, combined.date) }
  require is_permutation(split, others + pieces), is_permutation(whole, others + [combined])
  require whole.sum(reduction => reduction.fewer) <= booked

  claim release(booked, deadlines, split).released == release(booked, deadlines, whole).released

  prove every deadline in deadlines {
    reported_by(split, deadline.date) == reported_by(whole, deadline.date)
  } by {
    reported_together(pieces, combined, deadline.date)
    reported_in_parts(split, others, pieces, deadline.date)

    // Both lists are the others plus a part, and the two parts report the same.
    reported_in_parts(whole, others, [combined], deadline.date)
  }
}

// A family never gets less for free because it told the venue earlier.
pub proof fn telling_earlier_loses_nothing(
  booked: Count,
  deadlines: Deadlines,
  early: [Reduction],
  late: [Reduction],
) {
  require early.size == late.size
  require every i in 0..early.size {
    early[i].fewer == late[i].fewer and early[i].date <= late[i].date
  }

  require late.sum(reduction => reduction.fewer) <= booked

  claim release(booked, deadlines, early).released >= release(booked, deadlines, late).released

  prove every deadline in deadlines {
    reported_by(late, deadline.date) <= reported_by(early, deadline.date)
  }
}

// `totals` is one way to release a booking: how many have gone by each deadline. The contract
// permits it if no deadline releases more than its allowance, or any that weren't reported by then.
spec fn is_permitted(
  totals: [Int],
  booked: Int,
  deadlines: [Deadline],
  reductions: [Reduction],
) -> Bool {
  totals.size == deadlines.size and every i in 0..deadlines.size {
    earlier = if i == 0 { 0 } else { totals[i - 1] }
    earlier <= totals[i] <= earlier + allowed(booked, deadlines[i].free)
      and totals[i] <= reported_by(reductions, deadlines[i].date)
  }
}

// The venue never gives up more than the contract permits.
pub proof fn what_is_released_is_permitted(
  booked: Count,
  deadlines: Deadlines,
  reductions: [Reduction],
) {
  claim if release(booked, deadlines, reductions) returns granted {
    totals = granted.periods.map(period => period.released)
    is_permitted(totals, booked, deadlines, reductions)
      and granted.released == (totals.last() else 0)
  }

  // Each period's total is one more step of `released_by` than the one before.
  prove every i in 0..deadlines.size {
    earlier = released_by(booked, deadlines[..i], reductions)
    total = released_by(booked, deadlines[..i + 1], reductions)
    earlier <= total <= earlier + allowed(booked, deadlines[i].free)
      and total <= reported_by(reductions, deadlines[i].date)
  }
}

// A family couldn't have done better by using the allowances in some other way.
pub proof fn nothing_permitted_releases_more(
  booked: Count,
  deadlines: Deadlines,
  reductions: [Reduction],
  totals: [Int],
) {
  require is_permitted(totals, booked, deadlines, reductions)

  claim if release(booked, deadlines, reductions) returns granted {
    granted.released >= (totals.last() else 0)
  }

  never_behind(booked, deadlines, reductions, totals, deadlines.size)
}

proof fn never_behind(
  booked: Count,
  deadlines: [Deadline],
  reductions: [Reduction],
  totals: [Int],
  passed: Int,
) {
  require is_permitted(totals, booked, deadlines, reductions), 0 <= passed <= deadlines.size

  claim released_by(booked, deadlines[..passed], reductions) >= (totals[..passed].last() else 0)

  if passed > 0 {
    never_behind(booked, deadlines, reductions, totals, passed - 1)
  }
}

proof fn reported_together(pieces: [Reduction], combined: Reduction, date: Date) {
  require pieces.sum(piece => piece.fewer) == combined.fewer
  require every piece in pieces { (piece.date <= date) == (combined.date <= date) }

  claim reported_by(pieces, date) == reported_by([combined], date)
}

proof fn reported_in_parts(all: [Reduction], a: [Reduction], b: [Reduction], date: Date) {
  require is_permutation(all, a + b)

  claim reported_by(all, date) == reported_by(a, date) + reported_by(b, date)
}
