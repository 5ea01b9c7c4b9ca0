// Fitting plans that have far too many shifts to try them all. test/hubs_and_regions_fit_in_time.sh
// times such plans.

import clockface { Clash, Leg, Line, Plan, Transfer }

fn add_free_line(
  edit plan: Plan,
  name: Str,
  headway: Int,
  first: Int,
  origin: Str,
  legs: List<Leg>,
) {
  plan.add_line(Line { name, headway, first_departure: first, origin, legs })
  plan.set_leeway(name, 30, 30)
}

test "eight lines meet each other at one hub" {
  var plan = Plan.new(60)
  legs = [Leg { to: "H", running_time: 0, dwell: 6 }, Leg { to: "Y", running_time: 10 }]
  for at in 0..8 { add_free_line(edit plan, "L{at + 1}", 30, 4 * at, "X", legs) }
  for from in plan.lines.keys() {
    for to in plan.lines.keys() {
      if from != to {
        plan.add_transfer_with_longest_wait(Transfer { hub: "H", from, to }, 4, 10)
      }
    }
  }

  expect plan.fit().shifts.values() == [0, -2, -6, -10, 14, 10, 6, 2]
}

fn chain() -> Plan {
  var plan = Plan.new(60)
  for n in 1..=40 {
    add_free_line(edit plan, "M{n}", 60, 0, "S{n - 1}", [Leg { to: "S{n}", running_time: 20 }])
  }

  for n in 1..40 {
    plan.add_transfer_with_longest_wait(
      Transfer { hub: "S{n}", from: "M{n}", to: "M{n + 1}" },
      4,
      15,
    )
  }

  plan
}

test "forty lines each meet the next" {
  shifts = chain().fit().shifts.values()
  expect shifts[..6] == [0, 24, -1, 23, -2, 22] and shifts[38..] == [-19, 5]
}

test "a clash is found among three lines that come after forty others" {
  var plan = chain()
  legs = [Leg { to: "S40", running_time: 10 }, Leg { to: "Y", running_time: 10 }]
  for name in ["P", "Q", "R"] { add_free_line(edit plan, name, 60, 0, "X", legs) }
  transfers = [("M40", "P"), ("P", "Q"), ("Q", "R"), ("R", "P")].map(((from, to)) => Transfer {
    hub: "S40",
    from,
    to,
  })

  for transfer in transfers { plan.add_transfer_with_longest_wait(transfer, 4, 15) }
  ring = copy transfers[1..]
  expect plan.fit() fails Clash { transfers: ring }
}

// Each line has one train in the cycle, which arrives at H and leaves again at minute 0.
fn lines_at_one_minute(cycle: Int, names: [Str]) -> Plan {
  var plan = Plan.new(cycle)
  legs = [Leg { to: "H", running_time: 0 }, Leg { to: "Y", running_time: 1 }]
  for name in names {
    plan.add_line(Line { name, headway: cycle, first_departure: 0, origin: "X", legs })
    plan.set_leeway(name, 1440, 1440)
  }

  plan
}

test "lines move to the ends of the largest leeway and no further, however long the cycle" {
  var plan = lines_at_one_minute(each(10_080, Int.max_value() - 2881), ["A", "B"])
  var too_far = copy plan
  transfer = Transfer { hub: "H", from: "A", to: "B" }
  plan.add_transfer_with_longest_wait(transfer, 2880, 2880)
  expect plan.fit().shifts.values() == [-1440, 1440]

  too_far.add_transfer_with_longest_wait(transfer, 2881, 2881)
  expect too_far.fit() fails Clash { transfers: [transfer] }
}

test "later wins a tie, even between two shifts that give the same trains" {
  var plan = lines_at_one_minute(60, ["A", "B"])
  plan.add_transfer_with_longest_wait(Transfer { hub: "H", from: "A", to: "B" }, 30, 30)
  expect plan.fit().shifts.values() == [0, 30]

  plan.set_leeway("B", earlier: 1440, later: 29)
  expect plan.fit().shifts.values() == [0, -30]
}
