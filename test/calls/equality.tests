// When two plans, or two of their answers, are equal.

import clockface { Clash, Plan, Timetable, Transfer }
import random
import ../support/hub_lines { passes_through }
import ./helpers { at_h, c_to_d, c_to_e, failure, five_lines }

fn plan_of(names: [Str]) -> Plan {
  var plan = Plan.new(60)
  lines = five_lines().lines
  for name in names { plan.add_line(lines[name]) }
  plan
}

fn free_pair(added: [Str], given_leeway: [Str]) -> Plan {
  var plan = plan_of(added)
  for name in given_leeway { plan.set_leeway(name, 10, 10) }
  plan.add_transfer_with_longest_wait(c_to_d, 4, 15)
  plan
}

test "the order of the lines counts, and the order of their leeways doesn't" {
  c_first = free_pair(["C", "D"], ["C", "D"])
  d_first = free_pair(["D", "C"], ["C", "D"])
  expect c_first.fit().shifts == Map.of_pairs([("C", 0), ("D", 5)])
  expect d_first.fit().shifts == Map.of_pairs([("D", 0), ("C", -5)])
  expect c_first != d_first
  expect c_first == free_pair(["C", "D"], ["D", "C"])
}

fn listing(transfers: [Transfer], longest: Int = 15, added: [Str] = ["C", "D", "E"]) -> Plan {
  var plan = plan_of(added)
  for transfer in transfers { plan.add_transfer_with_longest_wait(transfer, 4, longest) }
  plan
}

test "the order of the transfers counts, and listing them with their hub doesn't" {
  d_first = listing([c_to_d, c_to_e])
  e_first = listing([c_to_e, c_to_d])
  expect d_first.fit() fails Clash { transfers: [c_to_d] }
  expect e_first.fit() fails Clash { transfers: [c_to_e] }
  expect d_first != e_first

  var whole = listing([])
  whole.add_transfers_at("H", 4, 15)
  expect d_first == whole
}

test "order doesn't count when timetables or fits are compared" {
  plan = listing([c_to_d, c_to_e], longest: 70)
  reversed = listing([c_to_e, c_to_d], longest: 70, added: ["E", "D", "C"])
  expect plan != reversed
  expect plan.build() == reversed.build()
  expect plan.fit() == reversed.fit()
}

test "order doesn't count when failed builds are compared, though their texts keep it" {
  d_first = failure(listing([c_to_d, c_to_e]))
  e_first = failure(listing([c_to_e, c_to_d]))
  expect d_first == e_first

  to_d = "C to D at H: the arrival at minute 10 waits 59 min, over the longest wait of 15 min"
  to_e = "C to E at H: the arrival at minute 10 waits 62 min, over the longest wait of 15 min"
  expect "{d_first}" == "{to_d}\n{to_e}"
  expect "{e_first}" == "{to_e}\n{to_d}"
}

// What a drawn plan may do another way. Only the order of leeways and marked calls doesn't count.
type Twist =
  | line_order
  | transfer_order
  | leeway_order
  | marked_order
  | other_cycle
  | other_line
  | other_walk
  | other_longest_wait
  | other_leeway
  | other_marked

// Returns the items with two neighbors swapped, if that's wanted.
fn reordered<T: Copy>(items: [T], at: Size, is_wanted: Bool) -> List<T> {
  var list = copy items
  if is_wanted { list.swap(at % (list.size - 1), at % (list.size - 1) + 1) }
  list
}

// Three lines that meet at a hub. A seed gives the same plan each time, but for the twist.
fn draw_plan(seed: Int, twist: Twist?) -> Plan {
  var rng = random.new(seed), plan = Plan.new(if twist == :other_cycle { 24 } else { 12 })
  at = Size(rng.below(60))
  lines = ["A", "B", "C"].map(name => {
    arrival = 1 + rng.below(12) + Int(twist == :other_line)
    passes_through("H", name, arrival, dwell: 2, headway: 12)
  })

  for line in reordered(lines, at, twist == :line_order) { plan.add_line(line) }
  reach = rng.below(7) + Int(twist == :other_leeway)
  for line in reordered(lines, at, twist == :leeway_order) { plan.set_leeway(line.name, reach, 2) }

  var pairs: List<(Text, Text)> = [("A", "B"), ("A", "C"), ("B", "A"), ("B", "C"), ("C", "A")]
  rng.shuffle(edit pairs)
  transfers = pairs.map(((from, to)) => at_h(from, to))
  walk = rng.below(3) + Int(twist == :other_walk)
  longest = 3 + rng.below(8) + Int(twist == :other_longest_wait)
  for transfer in reordered(transfers, at, twist == :transfer_order) {
    plan.add_transfer_with_longest_wait(transfer, walk, longest)
  }

  marked = transfers[..2 + Int(twist == :other_marked)]
  for transfer in reordered(marked, at, twist == :marked_order) {
    plan.allow_short_transfer(transfer)
  }

  plan
}

// A timetable as text, which unlike a Map's `==` shows its order.
fn text_of(timetable: Timetable) -> Text {
  lines = timetable.lines.map((name, times) => "{name} {times.arrivals_at("H")}")
  waits =
    timetable.transfers.map((pair, found) => "{pair} {found.connections.map(each => each.wait)}")
  "{lines} {waits}"
}

// All that building and fitting say.
fn answers(plan: Plan) -> (Text, Text) {
  built = text_of(plan.build()) catch cant_meet { "{cant_meet}" }
  fit = plan.fit() catch clash { return (built, "{clash}") }
  (built, "{fit.shifts} {text_of(fit.timetable)}")
}

test "equal plans give the same answers in the same order, and only some orders count" {
  seed = each(0..40)
  twist = each(Twist.all)
  (plan, other) = (draw_plan(seed, none), draw_plan(seed, twist))
  if plan == other { expect answers(plan) == answers(other) }
  expect (plan == other) == (twist is :leeway_order | :marked_order)
}
