// Adding lines, listing transfers with no longest wait, the marked call, and building.

import clockface { Connection, Leg, LegTimes, Line, Plan, Refusal, Transfer, Waits }
import ./helpers { failure }

// A line from Aarau through Olten to Bern.
fn intercity(headway: Int = 30) -> Line {
  Line {
    name: "IC",
    headway,
    first_departure: 46,
    origin: "Aarau",
    legs: [Leg { to: "Olten", running_time: 12, dwell: 4 }, Leg { to: "Bern", running_time: 87 }],
  }
}

test "a line's times follow from its first departure, running times and dwells" {
  var plan = Plan.new(60)
  plan.add_line(intercity())
  expect plan.build().lines["IC"].legs == [
    LegTimes { from: "Aarau", departures: [16, 46], to: "Olten", arrivals: [28, 58] },
    LegTimes { from: "Olten", departures: [2, 32], to: "Bern", arrivals: [29, 59] },
  ]
}

test "a line that calls at a stop twice lists both calls there" {
  var plan = Plan.new(60)
  legs = [
    Leg { to: "Olten", running_time: 12, dwell: 4 },
    Leg { to: "Bern", running_time: 5 },
    Leg { to: "Olten", running_time: 5, dwell: 1 },
    Leg { to: "Aarau", running_time: 12 },
  ]

  plan.add_line(Line { ..intercity(), legs })
  times = plan.build().lines["IC"]
  expect times.arrivals_at("Olten") == [12, 28, 42, 58]
  expect times.departures_from("Olten") == [2, 13, 32, 43]
}

test "no train arrives at a line's origin, or leaves its last stop" {
  var plan = Plan.new(60)
  plan.add_line(intercity())
  times = plan.build().lines["IC"]
  expect times.arrivals_at("Aarau").is_empty() and times.departures_from("Bern").is_empty()
}

test "a cycle needn't be an hour" {
  var plan = Plan.new(120)
  plan.add_line(intercity(headway: 40))
  expect plan.build().lines["IC"].legs[0].departures == [6, 46, 86]
}

test "a cycle lasts at least a minute" {
  cycle = each(0, -60)
  expect Plan.new(cycle) fails :cycle_not_positive(cycle)
}

test "a line whose headway doesn't divide the cycle is refused" {
  var plan = Plan.new(60)
  headway = each(-30, 0, 7, 45, 120)
  expect plan.add_line(intercity(headway)) fails :headway_does_not_divide("IC", headway, 60)
  expect plan.build().lines.is_empty()
}

test "a line that goes nowhere, or back in time, is refused" {
  var plan = Plan.new(60)
  expect plan.add_line(Line { ..intercity(), legs: [] }) fails :no_legs("IC")
  expect plan.add_line(Line { ..intercity(), first_departure: -1 }) fails :negative_time("IC")
  for leg in [
    Leg { to: "Olten", running_time: -1 },
    Leg { to: "Olten", running_time: 1, dwell: -1 },
  ] {
    expect plan.add_line(Line { ..intercity(), legs: [leg] }) fails :negative_time("IC")
  }
}

test "a second line of the same name doesn't replace the first" {
  var plan = Plan.new(60)
  plan.add_line(intercity())
  expect plan.add_line(intercity(headway: 60)) fails :duplicate_line("IC")
  expect plan.build().lines["IC"].headway == 30
}

test "a refusal says what's wrong" {
  expect "{Refusal.cycle_not_positive(0)}" == "a cycle has to last at least a minute, not 0"
  expect "{Refusal.headway_does_not_divide("IC", 45, 60)}"
    == "line IC's headway of 45 min doesn't divide the cycle of 60 min"
  expect "{Refusal.negative_time("IC")}"
    == "line IC has a negative first departure, running time or dwell"
  expect "{Refusal.no_legs("IC")}" == "line IC has no stop after its origin"
  expect "{Refusal.duplicate_line("IC")}" == "there's already a line IC"
  expect "{Refusal.unknown_line("RE")}" == "there's no line RE"
  expect "{Refusal.no_arrival("IC", "Chur")}" == "line IC doesn't arrive at Chur"
  expect "{Refusal.no_departure("IC", "Bern")}" == "line IC doesn't depart from Bern"
  expect "{Refusal.negative_walk(onto_branch)}"
    == "the transfer from IC to S3 at Olten has a negative walk"
  expect "{Refusal.duplicate_transfer(onto_branch)}"
    == "the transfer from IC to S3 at Olten is already listed"
  expect "{Refusal.unlisted_transfer(onto_branch)}"
    == "the transfer from IC to S3 at Olten isn't listed"
}

// A line that starts at Olten, where the intercity arrives at :28 and :58 and leaves at :02 and
// :32.
fn branch(first_departure: Int, headway: Int = 30) -> Line {
  legs = [Leg { to: "Balsthal", running_time: 20 }]
  Line { name: "S3", headway, first_departure, origin: "Olten", legs }
}

const onto_branch = Transfer { hub: "Olten", from: "IC", to: "S3" }

fn plan_with(line: Line) -> Plan {
  var plan = Plan.new(60)
  plan.add_line(intercity())
  plan.add_line(line)
  plan
}

test "each arrival waits for the next departure, even in the next cycle" {
  var plan = plan_with(branch(first_departure: 3, headway: 20))
  plan.add_transfer(onto_branch, minimum_walk: 4)
  expect plan.build().transfers[onto_branch] == Waits {
    minimum_walk: 4,
    connections: [
      Connection { arrival: 28, departure: 43, wait: 15 },
      Connection { arrival: 58, departure: 3, wait: 5 },
    ],
  }
}

test "a transfer needs a line that arrives at the hub, and one that departs from it" {
  var plan = plan_with(branch(first_departure: 3))
  expect plan.add_transfer(Transfer { ..onto_branch, from: "RE" }, 4) fails :unknown_line("RE")
  expect plan.add_transfer(Transfer { ..onto_branch, to: "RE" }, 4) fails :unknown_line("RE")
  expect plan.add_transfer(Transfer { ..onto_branch, hub: "Chur" }, 4) fails :no_arrival(
    "IC",
    "Chur",
  )
  expect plan.add_transfer(Transfer { ..onto_branch, hub: "Bern" }, 4) fails :no_departure(
    "S3",
    "Bern",
  )
  expect plan.add_transfer(Transfer { hub: "Olten", from: "S3", to: "IC" }, 4) fails :no_arrival(
    "S3",
    "Olten",
  )
  expect plan.add_transfer(Transfer { hub: "Bern", from: "IC", to: "IC" }, 4) fails :no_departure(
    "IC",
    "Bern",
  )
  expect plan.build().transfers.is_empty()
}

test "a walk can't be negative, or be shortened by listing it again" {
  var plan = plan_with(branch(first_departure: 3))
  expect plan.add_transfer(onto_branch, minimum_walk: -1) fails :negative_walk(onto_branch)
  plan.add_transfer(onto_branch, minimum_walk: 4)
  expect plan.add_transfer(onto_branch, minimum_walk: 1) fails :duplicate_transfer(onto_branch)
  expect plan.build().transfers[onto_branch].minimum_walk == 4
}

test "a wait of exactly the minimum walk is enough, and a minute less isn't" {
  var enough = plan_with(branch(first_departure: 2)), short = plan_with(branch(first_departure: 1))
  enough.add_transfer(onto_branch, minimum_walk: 4)
  short.add_transfer(onto_branch, minimum_walk: 4)
  expect enough.build().transfers[onto_branch].connections.map(each => each.wait) == [4, 4]
  expect failure(short).pairs.keys() == [onto_branch]
}

test "a train that leaves as the other arrives is a wait of 0, and not of a headway" {
  var plan = plan_with(branch(first_departure: 28))
  var with_walk = copy plan
  plan.add_transfer(onto_branch, minimum_walk: 0)
  with_walk.add_transfer(onto_branch, minimum_walk: 1)
  expect plan.build() succeeds
  expect failure(with_walk).pairs.keys() == [onto_branch]
}

test "one short connection in the cycle keeps a pair from meeting" {
  var plan = plan_with(branch(first_departure: 0, headway: 60))
  plan.add_transfer(onto_branch, minimum_walk: 4)
  e = failure(plan)
  expect e.pairs[onto_branch].connections.map(each => each.wait) == [32, 2]
  expect "{e}" == "IC to S3 at Olten: the arrival at minute 58 has 2 min for a walk of 4 min"
}

test "every pair that can't meet is reported, and no other" {
  var plan = Plan.new(60)
  plan.add_line(intercity())
  for (name, first_departure) in [("S1", 0), ("S2", 10), ("S3", 29)] {
    plan.add_line(Line { ..branch(first_departure), name })
    plan.add_transfer(Transfer { ..onto_branch, to: name }, minimum_walk: 4)
  }

  expect failure(plan).pairs.keys().map(pair => pair.to) == ["S1", "S3"]
}

test "a failure's text has every short connection of every pair that can't meet, and no other" {
  var plan = Plan.new(60)
  plan.add_line(intercity())
  for (name, first_departure, headway, walk) in [
    ("S4", 29, 30, 4),
    ("S2", 2, 30, 4),   // This has exactly its walk.
    ("S1", 0, 60, 32),  // So does this after the first arrival, but not after the second.
    ("S5", 28, 30, 4),  // This is allowed to be short.
    ("S3", 28, 20, 11),
  ] {
    plan.add_line(Line { ..branch(first_departure, headway), name })
    plan.add_transfer(Transfer { ..onto_branch, to: name }, walk)
  }

  plan.allow_short_transfer(Transfer { ..onto_branch, to: "S5" })
  expect "{failure(plan)}" == """
    IC to S4 at Olten: the arrival at minute 28 has 1 min for a walk of 4 min
    IC to S4 at Olten: the arrival at minute 58 has 1 min for a walk of 4 min
    IC to S1 at Olten: the arrival at minute 58 has 2 min for a walk of 32 min
    IC to S3 at Olten: the arrival at minute 28 has 0 min for a walk of 11 min
    IC to S3 at Olten: the arrival at minute 58 has 10 min for a walk of 11 min
    """
}

test "a failure's text isn't cut short, however many pairs can't meet" {
  var plan = Plan.new(60)
  plan.add_line(intercity(headway: 1))
  for number in 0..200 {
    plan.add_line(Line { ..branch(first_departure: 0, headway: 1), name: "S{number}" })
    plan.add_transfer(Transfer { ..onto_branch, to: "S{number}" }, minimum_walk: 4)
  }

  report = "{failure(plan)}"
  expect report.lines().size == 200 * 60
  for at, line in report.lines() {
    expect line
      == "IC to S{at / 60} at Olten: the arrival at minute {at % 60} has 0 min for a walk of 4 min"
  }
}

test "a pair with no listed transfer isn't checked" {
  expect plan_with(branch(first_departure: 28)).build().transfers.is_empty()
}

test "the marked call allows a short transfer, which keeps its walk and its real waits" {
  var plan = plan_with(branch(first_departure: 0))
  plan.add_transfer(onto_branch, minimum_walk: 4)
  plan.allow_short_transfer(onto_branch)
  plan.allow_short_transfer(onto_branch)  // Saying it twice does no harm.
  waits = plan.build().transfers[onto_branch]
  expect waits.is_short() and waits.minimum_walk == 4
  expect waits.connections.map(each => each.wait) == [2, 2]
}

test "the marked call doesn't cover another hub, another line or the opposite change" {
  var plan = plan_with(Line { ..intercity(), name: "RE" })
  plan.add_line(branch(first_departure: 0))
  allowed = Transfer { hub: "Olten", from: "IC", to: "RE" }
  opposite = Transfer { hub: "Olten", from: "RE", to: "IC" }
  for transfer in [allowed, opposite, onto_branch] { plan.add_transfer(transfer, minimum_walk: 5) }

  legs = [Leg { to: "Olten", running_time: 1 }, Leg { to: "Aarau", running_time: 1 }]
  plan.add_line(Line { name: "bus", headway: 1, first_departure: 0, origin: "Bern", legs })
  at_olten = Transfer { hub: "Olten", from: "IC", to: "bus" }
  at_bern = Transfer { ..at_olten, hub: "Bern" }
  for transfer in [at_olten, at_bern] { plan.add_transfer(transfer, minimum_walk: 5) }

  plan.allow_short_transfer(allowed)
  plan.allow_short_transfer(at_olten)
  expect failure(plan).pairs.keys() == [opposite, onto_branch, at_bern]
}

test "a transfer can't be allowed before it's listed" {
  var plan = plan_with(branch(first_departure: 0))
  expect plan.allow_short_transfer(onto_branch) fails :unlisted_transfer(onto_branch)
  plan.add_transfer(onto_branch, minimum_walk: 4)
  expect failure(plan).pairs.keys() == [onto_branch]
}

test "the largest times don't overflow" {
  largest = Int.max_value()
  leg = Leg { to: "Olten", running_time: largest - 1, dwell: largest - 1 }
  var plan = Plan.new(largest)
  plan.add_line(Line { ..intercity(headway: largest), first_departure: largest, legs: [leg, leg] })
  plan.add_line(branch(first_departure: largest - 4, headway: largest))
  plan.add_transfer(onto_branch, minimum_walk: largest - 3)
  expect plan.build().transfers[onto_branch].connections == [
    Connection { arrival: largest - 3, departure: largest - 4, wait: largest - 1 },
    Connection { arrival: largest - 1, departure: largest - 4, wait: largest - 3 },
  ]
}
