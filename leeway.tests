fn span(low: Shift, high: Shift) -> Span { Span { low, high } }

test "a leeway that's shorter than the headway is tried in full" {
  expect Leeway { earlier: 0, later: 0 }.span(each(1, 60)) == span(0, 0)
  expect Leeway { earlier: 4, later: 10 }.span(each(15, 60)) == span(-4, 10)
  expect Leeway { earlier: 1440, later: 1440 }.span(Int.max_value()) == span(-1440, 1440)
}

test "of shifts that give the same trains, only the preferred one is tried" {
  expect Leeway { earlier: 30, later: 30 }.span(60) == span(-29, 30)
  expect Leeway { earlier: 1440, later: 1440 }.span(15) == span(-7, 7)
  expect Leeway { earlier: 100, later: 3 }.span(60) == span(-56, 3)
  expect Leeway { earlier: 3, later: 100 }.span(60) == span(-3, 56)
  expect Leeway { earlier: 5, later: 5 }.span(1) == span(0, 0)
}

test "a smaller shift is better, and later is better than earlier" {
  expect span(-9, 9).better_than(0) is none
  expect span(-9, 9).better_than(1) == span(0, 0)
  expect span(-9, 9).better_than(-1) == span(0, 1)
  expect span(-9, 9).better_than(5) == span(-4, 4)
  expect span(-9, 2).better_than(-5) == span(-4, 2)
}
