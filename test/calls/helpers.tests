// What the tests in this folder share. Their transfers are mostly at H, in a cycle of an hour.

import clockface { CantMeet, Clash, Connection, Plan, Transfer, Waits }
import ../support/hub_lines { ends_at, starts_from }

pub fn at_h(from: Str, to: Str) -> Transfer { Transfer { hub: "H", from, to } }

pub const a_to_b = at_h("A", "B")
pub const c_to_d = at_h("C", "D")
pub const c_to_e = at_h("C", "E")

// A arrives at 10, 25, 40 and 55, and B leaves at 12, 32 and 52. C arrives at 10, D leaves at 9 and
// E leaves at 12.
pub fn five_lines() -> Plan {
  var plan = Plan.new(60)
  plan.add_line(ends_at("H", "A", arrival: 10, headway: 15))
  plan.add_line(starts_from("H", "B", departure: 12, headway: 20))
  plan.add_line(ends_at("H", "C", arrival: 10))
  plan.add_line(starts_from("H", "D", departure: 9))
  plan.add_line(starts_from("H", "E", departure: 12))
  plan
}

pub fn plan_with(transfer: Transfer, walk: Int, longest: Int) -> Plan {
  var plan = five_lines()
  plan.add_transfer_with_longest_wait(transfer, walk, longest)
  plan
}

// Takes each connection as its arrival, departure and wait.
pub fn waits(walk: Int, longest: Int?, rows: [(Int, Int, Int)]) -> Waits {
  connections = rows.map(((arrival, departure, wait)) => Connection { arrival, departure, wait })
  Waits { minimum_walk: walk, connections, longest_wait: longest }
}

// Returns the failure of a build that has to fail.
pub fn failure(plan: Plan) -> CantMeet {
  _ = plan.build() catch e { return e }
  panic("the plan shouldn't build")
}

// Returns the clash of a fit that has to fail.
pub fn clash(plan: Plan) -> Clash {
  _ = plan.fit() catch e { return e }
  panic("the plan shouldn't fit")
}

// Lists one transfer, by whichever call suits its figures.
pub fn list_singly(edit plan: Plan, transfer: Transfer, walk: Int, longest: Int?) {
  if longest is some(wait) {
    plan.add_transfer_with_longest_wait(transfer, walk, wait)
  } else {
    plan.add_transfer(transfer, walk)
  }
}

pub type Call =
  | transfer(Transfer, walk: Int, longest: Int?)
  | hub(Text, walk: Int, longest: Int?)
  | leeway(line: Text, earlier: Int, later: Int)

// Returns what a planner is told of a call, which has to be refused and to change nothing.
pub fn refusal(plan: Plan, call: Call) -> Text {
  var after = plan
  {
    match call {
      :transfer(transfer, walk, longest) => list_singly(edit after, transfer, walk, longest)
      :hub(hub, walk, longest) => _ = after.add_transfers_at(hub, walk, longest)
      :leeway(line, earlier, later) => after.set_leeway(line, earlier, later)
    }
  } catch e {
    expect after == plan
    return "{e}"
  }

  panic("the call should be refused")
}
