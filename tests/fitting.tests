// Giving lines a leeway, and fitting them together.

import clockface { Leeway, Plan }
import ./examples { c_to_d, five_lines, plan_with }

test "a leeway replaces the line's last one, and leaves other lines alone" {
  var plan = five_lines()
  plan.set_leeway("C", earlier: 0, later: 1440)
  plan.set_leeway("D", earlier: 10, later: 10)
  plan.set_leeway("D", earlier: 1440, later: 0)
  expect plan.leeways == Map.of_pairs([
    ("C", Leeway { earlier: 0, later: 1440 }),
    ("D", Leeway { earlier: 1440, later: 0 }),
  ])
}

// Returns what a planner is told of a leeway, which has to be refused and to change nothing.
fn refusal(plan: Plan, line: Str, earlier: Int, later: Int) -> Text {
  var after = plan
  after.set_leeway(line, earlier, later) catch e {
    expect after == plan
    return "{e}"
  }

  panic("the leeway should be refused")
}

test "a leeway is refused for an unknown line, and then for its figures" {
  var plan = plan_with(c_to_d, walk: 4, longest: 15)
  plan.set_leeway("D", 10, 10)
  expect refusal(plan, "Z", -1, 0) == "there's no line Z"
  (earlier, later) =
    each((-1, 0), (0, 1441), (1441, 0), (0, -1), (Int.min_value(), Int.max_value()))
  expect refusal(plan, "D", earlier, later)
    == "line D's leeway has to be from 0 to 1440 min each way"
}

test "building ignores a leeway" {
  var plan = plan_with(c_to_d, walk: 4, longest: 15)
  plan.set_leeway("D", 10, 10)
  expect plan.build() fails _
}
