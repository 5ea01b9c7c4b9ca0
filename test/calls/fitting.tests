// Giving lines a leeway, and fitting them together.

import clockface { Fit, Leeway, Plan, Transfer }
import ../support/hub_lines { ends_at, passes_through, starts_from }
import ./helpers {
  a_to_b, at_h, c_to_d, c_to_e, clash, failure, five_lines, plan_with, refusal, waits,
}

test "a leeway replaces the line's last one, and leaves other lines alone" {
  var plan = five_lines()
  plan.set_leeway("C", earlier: 0, later: 1440)
  plan.set_leeway("D", earlier: 10, later: 10)
  plan.set_leeway("D", earlier: 1440, later: 0)
  expect plan.leeways == Map.of_pairs([
    ("C", Leeway { earlier: 0, later: 1440 }),
    ("D", Leeway { earlier: 1440, later: 0 }),
  ])
}

test "a leeway is refused for an unknown line, and then for its figures" {
  var plan = plan_with(c_to_d, walk: 4, longest: 15)
  plan.set_leeway("D", 10, 10)
  expect refusal(plan, :leeway("Z", -1, 0)) == "there's no line Z"
  (earlier, later) =
    each((-1, 0), (0, 1441), (1441, 0), (0, -1), (Int.min_value(), Int.max_value()))
  expect refusal(plan, :leeway("D", earlier, later))
    == "line D's leeway has to be from 0 to 1440 min each way"
  expect moves(plan.fit()) == [("D", 5)]
}

// Returns the shifts that aren't 0.
fn moves(fit: Fit) -> List<(Text, Int)> {
  fit.shifts.map((line, shift) => (line, shift)).filter(((_, shift)) => shift != 0)
}

test "a line moves just far enough to meet, and the plan stays as it was" {
  var plan = plan_with(c_to_d, walk: 4, longest: 15)
  plan.set_leeway("D", 10, 10)
  fit = plan.fit()
  expect fit.shifts.keys() == ["A", "B", "C", "D", "E"] and fit.shifts.values() == [0, 0, 0, 5, 0]
  expect fit.timetable.transfers[c_to_d] == waits(4, 15, [(10, 14, 4)])

  // Building ignores the leeway.
  expect failure(plan).pairs == Map.of_pairs([(c_to_d, waits(4, 15, [(10, 9, 59)]))])

  plan.set_leeway("D", 4, 4)
  expect clash(plan).transfers == [c_to_d]
}

test "a line that's added earlier moves as little as the later ones let it" {
  var plan = plan_with(c_to_d, walk: 4, longest: 15)
  plan.set_leeway("C", 10, 10)
  expect moves(plan.fit()) == [("C", -5)]
  expect plan.fit().timetable.lines["C"].departures_from("X") == [55]
  expect plan.fit().timetable.transfers[c_to_d] == waits(4, 15, [(5, 9, 4)])

  plan.set_leeway("D", earlier: 0, later: 3)
  expect moves(plan.fit()) == [("C", -2), ("D", 3)]
  expect plan.fit().timetable.transfers[c_to_d] == waits(4, 15, [(8, 12, 4)])

  plan.set_leeway("D", 10, 10)
  expect moves(plan.fit()) == [("D", 5)]
}

test "with no longest wait, a train may be moved to just before the arrival" {
  var plan = five_lines()
  plan.add_transfer(c_to_e, minimum_walk: 3)
  plan.set_leeway("E", 5, 5)
  expect moves(plan.fit()) == [("E", 1)]
  expect plan.fit().timetable.transfers[c_to_e] == waits(3, none, [(10, 13, 3)])

  plan.set_leeway("E", earlier: 5, later: 0)
  expect moves(plan.fit()) == [("E", -3)]
  expect plan.fit().timetable.transfers[c_to_e] == waits(3, none, [(10, 9, 59)])

  plan.allow_short_transfer(c_to_e)
  fit = plan.fit()
  expect moves(fit).is_empty() and fit.timetable == plan.build()
  expect fit.timetable.transfers[c_to_e] == waits(3, none, [(10, 12, 2)])
  expect fit.timetable.transfers[c_to_e].is_short()
}

test "a transfer that the marked call named may be fitted with no time at all" {
  var plan = plan_with(c_to_d, walk: 4, longest: 15)
  plan.set_leeway("D", 10, 10)
  expect moves(plan.fit()) == [("D", 5)]

  plan.allow_short_transfer(c_to_d)
  fit = plan.fit()
  expect moves(fit) == [("D", 1)]
  expect fit.timetable.transfers[c_to_d] == waits(4, 15, [(10, 10, 0)])
  expect fit.timetable.transfers[c_to_d].is_short()
}

test "some headways can't meet at any shift without a longest wait" {
  var strict = five_lines(), patient = plan_with(a_to_b, walk: 5, longest: 20)
  strict.add_transfer(a_to_b, minimum_walk: 5)
  for line in ["A", "B"] {
    strict.set_leeway(line, 1440, 1440)
    patient.set_leeway(line, 1440, 1440)
  }

  expect clash(strict).transfers == [a_to_b]
  expect moves(patient.fit()) == [("B", -2)]
  expect patient.fit().timetable.transfers[a_to_b]
    == waits(5, 20, [(10, 30, 20), (25, 30, 5), (40, 50, 10), (55, 10, 15)])
}

test "a clash is what's left after dropping transfers from the last to the first" {
  var plan = five_lines()
  plan.set_leeway("C", 10, 10)
  var reordered = copy plan
  reordered.add_transfer(a_to_b, minimum_walk: 5)
  for (transfer, walk, longest) in [(c_to_e, 2, 5), (c_to_d, 4, 15)] {
    plan.add_transfer_with_longest_wait(transfer, walk, longest)
    reordered.add_transfer_with_longest_wait(transfer, walk, longest)
  }

  plan.add_transfer(a_to_b, minimum_walk: 5)
  expect clash(plan).transfers == [c_to_e, c_to_d]
  expect "{clash(plan)}" == """
    no shifts let all of these meet:
    C to E at H
    C to D at H
    """

  expect clash(reordered).transfers == [a_to_b]
}

test "a plan with no lines fits" { expect Plan.new(60).fit().shifts.is_empty() }

test "of two clashes that share no line, it's the one whose last transfer was listed first" {
  var plan = five_lines()
  plan.add_line(ends_at("K", "P", arrival: 10))
  plan.add_line(starts_from("K", "Q", departure: 9))
  plan.set_leeway("C", 10, 10)
  plan.add_transfer_with_longest_wait(c_to_e, 2, 5)

  p_to_q = Transfer { hub: "K", from: "P", to: "Q" }
  var between = copy plan
  for transfer in [c_to_d, p_to_q] { plan.add_transfer_with_longest_wait(transfer, 4, 15) }
  for transfer in [p_to_q, c_to_d] { between.add_transfer_with_longest_wait(transfer, 4, 15) }
  expect clash(plan).transfers == [c_to_e, c_to_d]
  expect clash(between).transfers == [p_to_q]
}

test "lines of separate groups keep the order that they were added in, and so do their transfers" {
  var plan = Plan.new(60)
  for (line, earlier, later) in [
    (ends_at("H", "C", arrival: 10), 10, 10),
    (ends_at("K", "P", arrival: 10), 10, 10),
    (starts_from("H", "D", departure: 9), 0, 3),
    (starts_from("K", "Q", departure: 11), 1, 1),
  ] {
    plan.add_line(line)
    plan.set_leeway(line.name, earlier, later)
  }

  p_to_q = Transfer { hub: "K", from: "P", to: "Q" }
  for transfer in [p_to_q, c_to_d] { plan.add_transfer_with_longest_wait(transfer, 4, 15) }
  fit = plan.fit()
  expect moves(fit) == [("C", -2), ("P", -2), ("D", 3), ("Q", 1)]
  expect fit.timetable.transfers.keys() == [p_to_q, c_to_d]
  expect fit.timetable.transfers.values().all(found => found == waits(4, 15, [(8, 12, 4)]))
}

test "a ring of transfers through a line that can't move is fitted, or clashes where it's too tight" {
  var plan = Plan.new(60)
  for name in ["F", "G", "J"] { plan.add_line(passes_through("H", name, arrival: 10)) }
  for name in ["G", "J"] { plan.set_leeway(name, 30, 30) }
  ring = [at_h("F", "G"), at_h("G", "J"), at_h("J", "F")]
  for transfer in ring { plan.add_transfer_with_longest_wait(transfer, 18, 22) }
  fit = plan.fit()
  expect fit.shifts.values() == [0, 18, -20]
  expect fit.timetable.transfers.values()
    == [waits(18, 22, [(10, 28, 18)]), waits(18, 22, [(28, 50, 22)]), waits(18, 22, [(50, 10, 20)])]

  plan.set_leeway("G", earlier: 30, later: 17)
  expect clash(plan).transfers == [ring[0]]
}
