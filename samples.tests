// Short ways to write the values that several tests need.
import time { Date }
import ./banquet { Bill }
import ./reductions { Count, Deadline, Percent, Reduction }
import ./statement

// A day in March 2027.
pub fn march(day: Int) -> Date { Date.of(2027, 3, day) else panic("March has no such day") }

pub fn may(day: Int) -> Date { Date.of(2027, 5, day) else panic("May has no such day") }
pub fn june(day: Int) -> Date { Date.of(2027, 6, day) else panic("June has no such day") }

pub fn free_by(day: Int, percent: Percent) -> Deadline {
  Deadline { date: march(day), free: :percent(percent) }
}

pub fn fewer_on(day: Int, fewer: Count) -> Reduction { Reduction { date: march(day), fewer } }

// The printed lines, with single spaces between their words.
pub fn printed(bill: Bill) -> List<Text> {
  statement.render(bill).lines().map(line => line.words().list().join(" "))
}
