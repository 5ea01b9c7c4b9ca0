// Listing all of a hub's transfers in one call.

import clockface { Leg, Line, Plan }
import ../support/hub_lines { add_free_line, ends_at, passes_through, starts_from }
import ./helpers { at_h, clash, failure, list_singly, refusal, waits }

// A ends at H at 10, B arrives at 12 and goes on at 16, C starts there at 20 and Z doesn't call.
fn four_lines() -> Plan {
  var plan = Plan.new(60)
  plan.add_line(ends_at("H", "A", arrival: 10))
  plan.add_line(passes_through("H", "B", arrival: 12, dwell: 4))
  plan.add_line(starts_from("H", "C", departure: 20))
  plan.add_line(Line { ..ends_at("W", "Z", arrival: 10), origin: "Y" })
  plan
}

test "every pair at a hub is listed, by arriving line and then by departing line" {
  var plan = four_lines()
  added = plan.add_transfers_at("H", minimum_walk: 4, longest_wait: 15)
  expect added == [at_h("A", "B"), at_h("A", "C"), at_h("B", "C")]

  built = plan.build().transfers
  expect built.keys() == added
  expect built.values()
    == [waits(4, 15, [(10, 16, 6)]), waits(4, 15, [(10, 20, 10)]), waits(4, 15, [(12, 20, 8)])]
}

test "with no longest wait, a hub's short pair can't meet until the marked call names it" {
  var plan = four_lines()
  plan.add_transfers_at("H", minimum_walk: 7)
  expect "{failure(plan)}" == "A to B at H: the arrival at minute 10 has 6 min for a walk of 7 min"

  plan.allow_short_transfer(at_h("A", "B"))
  expect plan.build().transfers.filter((_, found) => found.is_short()).keys() == [at_h("A", "B")]
}

test "listing a hub again takes in the lines that were added since" {
  var plan = four_lines()
  plan.add_transfers_at("H", 4, 15)
  plan.add_line(passes_through("H", "D", arrival: 14, dwell: 4))
  plan.set_leeway("D", 5, 5)
  expect plan.build().transfers.size == 3

  expect plan.add_transfers_at("H", 4, 15)
    == [at_h("A", "D"), at_h("B", "D"), at_h("D", "B"), at_h("D", "C")]
  expect plan.add_transfers_at("H", 4, 15).is_empty()

  expect failure(plan).pairs == Map.of_pairs([(at_h("D", "B"), waits(4, 15, [(14, 16, 62)]))])
  expect plan.fit().shifts.values() == [0, 0, 0, 0, -2]
}

test "a pair that was listed singly keeps its place" {
  var plan = four_lines()
  plan.add_transfer_with_longest_wait(at_h("B", "C"), 4, 15)
  expect plan.add_transfers_at("H", 4, 15) == [at_h("A", "B"), at_h("A", "C")]
  expect plan.build().transfers.keys() == [at_h("B", "C"), at_h("A", "B"), at_h("A", "C")]
}

test "a pair that was listed with other figures keeps them" {
  var plan = four_lines()
  own_longest: Int? = each(none, 30)
  list_singly(edit plan, at_h("B", "C"), 5, own_longest)

  walk = each(4, 6)
  hub_longest: Int? = each(none, 15, 45)
  expect plan.add_transfers_at("H", walk, hub_longest) == [at_h("A", "B"), at_h("A", "C")]
  expect plan.build().transfers.values() == [
    waits(5, own_longest, [(12, 20, 8)]),
    waits(walk, hub_longest, [(10, 16, 6)]),
    waits(walk, hub_longest, [(10, 20, 10)]),
  ]
}

test "a pair that the marked call named stays short when its hub is listed" {
  var plan = Plan.new(60)
  plan.add_line(ends_at("H", "C", arrival: 10))
  plan.add_line(starts_from("H", "D", departure: 9))
  plan.add_line(starts_from("H", "E", departure: 12))
  plan.add_transfer_with_longest_wait(at_h("C", "E"), 4, 15)
  plan.allow_short_transfer(at_h("C", "E"))
  expect plan.add_transfers_at("H", 7, 60) == [at_h("C", "D")]

  built = plan.build().transfers
  expect built.keys() == [at_h("C", "E"), at_h("C", "D")]
  expect built.values() == [waits(4, 15, [(10, 12, 2)]), waits(7, 60, [(10, 9, 59)])]
  expect built[at_h("C", "E")].is_short()
}

test "a stop with no pair is refused, whatever the figures" {
  plan = four_lines()
  expect refusal(plan, :hub("h", each(4, -1), none)) == "no two lines meet at h"
  expect refusal(plan, :hub("X", 4, 15)) == "no two lines meet at X"
  expect refusal(plan, :hub("W", 4, 3)) == "no two lines meet at W"
  expect plan.build().transfers.is_empty()
}

test "a line doesn't make a pair with itself" {
  var plan = Plan.new(60)
  plan.add_line(passes_through("H", "B", arrival: 12, dwell: 4))
  plan.add_transfer(at_h("B", "B"), 4)
  expect refusal(plan, :hub("H", 4, none)) == "no two lines meet at H"
}

test "a ring line's change to itself is only checked once it's listed singly" {
  var plan = Plan.new(60)
  legs = [Leg { to: "K", running_time: 30, dwell: 2 }, Leg { to: "H", running_time: 27 }]
  plan.add_line(Line { name: "R", headway: 60, first_departure: 0, origin: "H", legs })
  plan.set_leeway("R", 30, 30)
  plan.add_line(starts_from("H", "E", departure: 12))
  expect plan.add_transfers_at("H", 4) == [at_h("R", "E")]
  expect plan.build().transfers.values() == [waits(4, none, [(59, 12, 13)])]

  r_to_r = at_h("R", "R")
  plan.add_transfer(r_to_r, 4)
  expect "{failure(plan)}" == "R to R at H: the arrival at minute 59 has 1 min for a walk of 4 min"
  expect clash(plan).transfers == [r_to_r]
}

test "figures are refused for the hub's first pair, even if there's nothing to add" {
  var plan = four_lines()
  listed = each(0, 1, 3)
  for pair in [at_h("A", "B"), at_h("A", "C"), at_h("B", "C")][..listed] {
    plan.add_transfer(pair, 4)
  }

  first = "the transfer from A to B at H"
  most = Int.max_value()
  expect refusal(plan, :hub("H", -1, none)) == "{first} has a negative walk"
  expect refusal(plan, :hub("H", -1, -2)) == "{first} has a negative walk"
  expect refusal(plan, :hub("H", 4, 3)) == "{first} has a longest wait below its walk"
  expect refusal(plan, :hub("H", most, 3)) == "{first} has a longest wait below its walk"
  expect refusal(plan, :hub("H", most - 59, most)) == "{first} has a walk that's too long"
  expect plan.build().transfers.size == listed
}

test "a hub takes the least and the largest figures that a single transfer does" {
  var plan = four_lines()
  most = Int.max_value()
  figures: List<(Int, Int?)> = [(0, none), (0, 0), (most, none), (most - 60, most)]
  (walk, longest) = figures[each(0..4)]
  expect plan.add_transfers_at("H", walk, longest).size == 3
}

test "one call lists the 56 transfers of eight lines, which then fit" {
  var plan = Plan.new(60)
  for at in 0..8 {
    line = passes_through("H", "L{at + 1}", arrival: 4 * at, dwell: 6, headway: 30)
    add_free_line(edit plan, line)
  }

  added = plan.add_transfers_at("H", 4, 10)
  expect added.size == 56 and added[0] == at_h("L1", "L2") and added[55] == at_h("L8", "L7")
  expect plan.fit().shifts.values() == [0, -2, -6, -10, 14, 10, 6, 2]
}
