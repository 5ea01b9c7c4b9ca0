fn shuttle(headway: Int, first_departure: Int) -> Line {
  legs = [Leg { to: "H", running_time: 10, dwell: 2 }, Leg { to: "Y", running_time: 5 }]
  Line { name: "A", headway, first_departure, origin: "X", legs }
}

test "a shift moves every train at every stop, round the cycle if need be" {
  expect shuttle(30, 3).moved(each(-5, 25, -1415)).times(60).legs == [
    LegTimes { from: "X", departures: [28, 58], to: "H", arrivals: [8, 38] },
    LegTimes { from: "H", departures: [10, 40], to: "Y", arrivals: [15, 45] },
  ]
}

test "a shift doesn't overflow the largest first departure or headway" {
  largest = Int.max_value()
  expect shuttle(60, largest).moved(5).first_departure == 12
  expect shuttle(largest, largest - 1).moved(5).first_departure == 4
  expect shuttle(largest, 2).moved(-5).first_departure == largest - 3
}
