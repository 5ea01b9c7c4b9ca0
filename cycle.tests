test "a headway has to fit into the cycle a whole number of times" {
  expect divides(each(1, 15, 20, 60), 60)
  expect not divides(each(-15, 0, 7, 45, 120), 60)
}

test "a series fills the cycle on both sides of the time that it's given" {
  expect Series.new(60, 20, 47).minutes() == [7, 27, 47]
  expect Series.new(60, 60, 370).minutes() == [10]
  expect Series.new(1, 1, 5).minutes() == [0]
}

test "a later series wraps around the cycle" {
  half_hourly = Series.new(60, 30, 25)
  expect half_hourly.later_by(4).minutes() == [29, 59]
  expect half_hourly.later_by(5).minutes() == [0, 30]
  expect half_hourly.later_by(127).minutes() == [2, 32]
}

test "the time between two minutes may run into the next cycle" {
  expect minutes_between(10, 14, 60) == 4
  expect minutes_between(58, 2, 60) == 4
  expect minutes_between(14, 13, 60) == 59
  expect minutes_between(14, 14, 60) == 0
}

test "the largest times don't overflow" {
  largest = Int.max_value()
  expect Series.new(largest, largest, largest - 1).later_by(largest - 1).minutes() == [largest - 2]
}
