// Transfers with a longest wait. They're all at H, in a cycle of an hour.

import clockface { Refusal, Transfer, WaitRefusal }
import ./helpers { a_to_b, c_to_d, c_to_e, failure, five_lines, plan_with, refusal, waits }

const after_walk = [(10, 32, 22), (25, 32, 7), (40, 52, 12), (55, 12, 17)]
const very_next = [(10, 12, 2), (25, 32, 7), (40, 52, 12), (55, 12, 17)]

test "each arrival takes the first train that it can walk to, and may wait exactly the longest" {
  found = plan_with(a_to_b, walk: 5, longest: 22).build().transfers[a_to_b]
  expect found == waits(5, 22, after_walk) and not found.is_short()
}

test "a pair can't meet if a wait is over the longest, and each such wait has a line" {
  e = failure(plan_with(a_to_b, walk: 5, longest: 16))
  expect e.pairs == Map.of_pairs([(a_to_b, waits(5, 16, after_walk))])
  expect "{e}" == """
    A to B at H: the arrival at minute 10 waits 22 min, over the longest wait of 16 min
    A to B at H: the arrival at minute 55 waits 17 min, over the longest wait of 16 min
    """
}

test "a wait that equals the longest has no line" {
  expect "{failure(plan_with(a_to_b, walk: 5, longest: 17))}"
    == "A to B at H: the arrival at minute 10 waits 22 min, over the longest wait of 17 min"
}

test "with the marked call, each arrival takes the very next train" {
  var plan = plan_with(a_to_b, walk: 5, longest: 17)
  plan.allow_short_transfer(a_to_b)
  found = plan.build().transfers[a_to_b]
  expect found == waits(5, 17, very_next) and found.is_short()
}

test "the marked call doesn't lift the longest wait, and what it allows has no line" {
  var plan = plan_with(a_to_b, walk: 5, longest: 16)
  plan.allow_short_transfer(a_to_b)
  e = failure(plan)
  expect e.pairs == Map.of_pairs([(a_to_b, waits(5, 16, very_next))])
  expect "{e}"
    == "A to B at H: the arrival at minute 55 waits 17 min, over the longest wait of 16 min"
}

test "a train that has just left only keeps a pair from meeting if there's a longest wait" {
  var plan = five_lines()
  plan.add_transfer(c_to_d, minimum_walk: 4)
  expect plan.build().transfers[c_to_d] == waits(4, none, [(10, 9, 59)])
  expect failure(plan_with(c_to_d, walk: 4, longest: 15)).pairs[c_to_d]
    == waits(4, 15, [(10, 9, 59)])
}

test "a wait is the real time to the train, even if that's more than a cycle" {
  (walk, longest, wait) = each((2, 2, 2), (3, 200, 62), (70, 200, 122))
  expect plan_with(c_to_e, walk, longest).build().transfers[c_to_e]
    == waits(walk, longest, [(10, 12, wait)])
}

test "pairs that are too long and too short are reported together, in the order of listing" {
  var plan = plan_with(c_to_d, walk: 4, longest: 15)
  plan.add_transfer_with_longest_wait(a_to_b, minimum_walk: 5, longest_wait: 22)
  plan.add_transfer(c_to_e, minimum_walk: 3)
  e = failure(plan)
  expect e.pairs.keys() == [c_to_d, c_to_e]
  expect "{e}" == """
    C to D at H: the arrival at minute 10 waits 59 min, over the longest wait of 15 min
    C to E at H: the arrival at minute 10 has 2 min for a walk of 3 min
    """
}

test "a longest wait can't be below the walk, or be changed or dropped once it's listed" {
  var plan = five_lines()
  longest = each(4, -1, Int.min_value())
  expect plan.add_transfer_with_longest_wait(a_to_b, 5, longest) fails :longest_wait_below_walk(
    a_to_b
  )
  plan.add_transfer_with_longest_wait(a_to_b, 5, 22)
  expect plan.add_transfer_with_longest_wait(a_to_b, 5, 30) fails :duplicate_transfer(a_to_b)
  expect plan.add_transfer(a_to_b, 5) fails :duplicate_transfer(a_to_b)
  expect plan.build().transfers[a_to_b] == waits(5, 22, after_walk)
}

test "a longest wait can't be added to a transfer that's listed" {
  var plan = five_lines()
  plan.add_transfer(c_to_e, 3)
  expect plan.add_transfer_with_longest_wait(c_to_e, 3, 200) fails :duplicate_transfer(c_to_e)
  expect failure(plan).pairs[c_to_e] == waits(3, none, [(10, 12, 2)])
}

test "a walk is too long if adding the cycle takes it past the largest Int" {
  var plan = five_lines()
  largest = Int.max_value()
  expect plan.add_transfer_with_longest_wait(
    c_to_e,
    9223372036854775748,
    largest,
  ) fails :walk_too_long(c_to_e)
  plan.add_transfer_with_longest_wait(c_to_e, 9223372036854775747, largest)
  expect plan.build().transfers[c_to_e]
    == waits(9223372036854775747, largest, [(10, 12, 9223372036854775802)])
}

test "no walk is too long without a longest wait" {
  var plan = five_lines()
  plan.add_transfer(c_to_e, Int.max_value())
  expect failure(plan).pairs[c_to_e] == waits(Int.max_value(), none, [(10, 12, 2)])
}

test "a listing gets the usual refusals first, and is refused for its walk's length last" {
  plan = plan_with(c_to_d, walk: 4, longest: 15)
  huge = Int.max_value()
  expect refusal(plan, :transfer(Transfer { ..a_to_b, to: "Z" }, huge, 0)) == "there's no line Z"
  expect refusal(plan, :transfer(Transfer { ..a_to_b, from: "D" }, huge, 0))
    == "line D doesn't arrive at H"
  expect refusal(plan, :transfer(Transfer { ..a_to_b, to: "C" }, huge, 0))
    == "line C doesn't depart from H"
  expect refusal(plan, :transfer(a_to_b, -1, -2))
    == "the transfer from A to B at H has a negative walk"
  expect refusal(plan, :transfer(c_to_d, huge, 0))
    == "the transfer from C to D at H is already listed"
  expect refusal(plan, :transfer(a_to_b, huge, 0))
    == "the transfer from A to B at H has a longest wait below its walk"
  expect refusal(plan, :transfer(a_to_b, huge, huge))
    == "the transfer from A to B at H has a walk that's too long"
}
