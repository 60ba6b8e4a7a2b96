import ./samples { fewer_on, free_by, march }

// Of 100 booked, 20 may go by the 10th and another 10 by the 20th.
fn release_of_100(reductions: [Reduction]) -> Release {
  release(100, [free_by(march(10), :percent(20)), free_by(march(20), :percent(10))], reductions)
}

fn released_of_100(reductions: [Reduction]) -> Count { release_of_100(reductions).released }

test "a reduction is free up to the allowance" {
  expect released_of_100([]) == 0
  expect released_of_100([fewer_on(march(15), 7)]) == 7
  expect released_of_100([fewer_on(march(15), 11)]) == 10
}

test "a reduction on the day of a deadline meets it" {
  expect released_of_100([fewer_on(march(10), 25)]) == 25
  expect released_of_100([fewer_on(march(11), 25)]) == 10
  expect released_of_100([fewer_on(march(20), 25)]) == 10
  expect released_of_100([fewer_on(march(21), 25)]) == 0
}

test "small reductions share their period's allowance" {
  expect released_of_100([fewer_on(march(19), 6), fewer_on(march(11), 6), fewer_on(march(15), 6)])
    == 10
}

test "an excess waits for the next deadline, but unused allowance is lost" {
  expect release_of_100([fewer_on(march(1), 35)]).periods == [
    Period { deadline: march(10), allowance: 20, reported: 35, released: 20 },
    Period { deadline: march(20), allowance: 10, reported: 35, released: 30 },
  ]
  expect released_of_100([fewer_on(march(1), 5), fewer_on(march(15), 30)]) == 15
}

test "a percentage is rounded down, and a count is taken as it is" {
  expect Allowance.percent(10).out_of(19) == 1
  expect Allowance.percent(100).out_of(Int.max_value()) == Int.max_value()
  expect Allowance.count(5).out_of(19) == 5
}

test "nothing is free without a deadline" {
  expect release(100, [], [fewer_on(march(1), 5)]).released == 0
}

test "no more can be dropped than was booked" {
  expect released_of_100([fewer_on(march(1), 60), fewer_on(march(30), 40)]) == 30
  expect released_of_100([
    fewer_on(march(1), 60),
    fewer_on(march(30), 41),
  ]) fails ReducedBelowZero {}

  most = fewer_on(march(1), Int.max_value())
  expect released_of_100([most, most]) fails ReducedBelowZero {}
}

test "deadlines have to be in order" {
  expect Deadlines.of([free_by(march(20), :percent(10)), free_by(march(10), :percent(20))]) is none
  expect Deadlines.of([free_by(march(10), :percent(10)), free_by(march(10), :percent(20))]) is none
}
