// Fitting plans that have far too many shifts to try them all. test/hubs_and_regions_fit_in_time.sh
// times such plans.

import clockface { Clash, Line, Plan, Transfer }
import ../support/hub_lines { add_free_line, ends_at, passes_through }
import ./helpers { a_to_b, at_h }

test "eight lines meet each other at one hub" {
  var plan = Plan.new(60)
  for at in 0..8 {
    line = passes_through("H", "L{at + 1}", arrival: 4 * at, dwell: 6, headway: 30)
    add_free_line(edit plan, line)
  }

  for from in plan.lines.keys() {
    for to in plan.lines.keys() {
      if from != to { plan.add_transfer_with_longest_wait(at_h(from, to), 4, 10) }
    }
  }

  expect plan.fit().shifts.values() == [0, -2, -6, -10, 14, 10, 6, 2]
}

fn chain() -> Plan {
  var plan = Plan.new(60)
  for n in 1..=40 {
    line = Line { ..ends_at("S{n}", "M{n}", arrival: 20), origin: "S{n - 1}" }
    add_free_line(edit plan, line)
  }

  for n in 1..40 {
    plan.add_transfer_with_longest_wait(
      Transfer { hub: "S{n}", from: "M{n}", to: "M{n + 1}" },
      4,
      15,
    )
  }

  plan
}

test "forty lines each meet the next" {
  shifts = chain().fit().shifts.values()
  expect shifts[..6] == [0, 24, -1, 23, -2, 22] and shifts[38..] == [-19, 5]
}

test "a clash is found among three lines that come after forty others" {
  var plan = chain()
  for name in ["P", "Q", "R"] {
    add_free_line(edit plan, passes_through("S40", name, arrival: 10))
  }

  transfers = [("M40", "P"), ("P", "Q"), ("Q", "R"), ("R", "P")].map(((from, to)) => Transfer {
    hub: "S40",
    from,
    to,
  })

  for transfer in transfers { plan.add_transfer_with_longest_wait(transfer, 4, 15) }
  ring = copy transfers[1..]
  expect plan.fit() fails Clash { transfers: ring }
}

// Each line has one train in the cycle, which arrives at H and leaves again at minute 0.
fn lines_at_one_minute(cycle: Int, names: [Str]) -> Plan {
  var plan = Plan.new(cycle)
  for name in names {
    plan.add_line(passes_through("H", name, arrival: 0, headway: cycle))
    plan.set_leeway(name, 1440, 1440)
  }

  plan
}

test "lines move to the ends of the largest leeway and no further, however long the cycle" {
  var plan = lines_at_one_minute(each(10_080, Int.max_value() - 2881), ["A", "B"])
  var too_far = copy plan
  plan.add_transfer_with_longest_wait(a_to_b, 2880, 2880)
  expect plan.fit().shifts.values() == [-1440, 1440]

  too_far.add_transfer_with_longest_wait(a_to_b, 2881, 2881)
  expect too_far.fit() fails Clash { transfers: [a_to_b] }
}

test "later wins a tie, even between two shifts that give the same trains" {
  var plan = lines_at_one_minute(60, ["A", "B"])
  plan.add_transfer_with_longest_wait(a_to_b, 30, 30)
  expect plan.fit().shifts.values() == [0, 30]

  plan.set_leeway("B", earlier: 1440, later: 29)
  expect plan.fit().shifts.values() == [0, -30]
}
