// When two plans are equal.

import clockface { Clash, Plan, Transfer }
import ./examples { c_to_d, c_to_e, five_lines }

fn plan_of(names: [Str]) -> Plan {
  var plan = Plan.new(60)
  lines = five_lines().lines
  for name in names { plan.add_line(lines[name]) }
  plan
}

fn free_pair(added: [Str], given_leeway: [Str]) -> Plan {
  var plan = plan_of(added)
  for name in given_leeway { plan.set_leeway(name, 10, 10) }
  plan.add_transfer_with_longest_wait(c_to_d, 4, 15)
  plan
}

test "the order of the lines counts, and the order of their leeways doesn't" {
  c_first = free_pair(["C", "D"], ["C", "D"])
  d_first = free_pair(["D", "C"], ["C", "D"])
  expect c_first.fit().shifts == Map.of_pairs([("C", 0), ("D", 5)])
  expect d_first.fit().shifts == Map.of_pairs([("D", 0), ("C", -5)])
  expect c_first != d_first
  expect c_first == free_pair(["C", "D"], ["D", "C"])
}

fn listing(transfers: [Transfer]) -> Plan {
  var plan = plan_of(["C", "D", "E"])
  for transfer in transfers { plan.add_transfer_with_longest_wait(transfer, 4, 15) }
  plan
}

test "the order of the transfers counts, and listing them with their hub doesn't" {
  d_first = listing([c_to_d, c_to_e])
  e_first = listing([c_to_e, c_to_d])
  expect d_first.fit() fails Clash { transfers: [c_to_d] }
  expect e_first.fit() fails Clash { transfers: [c_to_e] }
  expect d_first != e_first

  var whole = listing([])
  whole.add_transfers_at("H", 4, 15)
  expect d_first == whole
}
