// Builds repeating clock-face timetables, and checks the transfers at their hubs.
//
// Make a Plan, add its lines, list the transfers between them, and call `build`. Or give the lines
// a leeway, and call `fit` to have them moved until every transfer meets. All times are in whole
// minutes.

pub module

must be proved
must only panic explicitly

part refusals, listing, hubs, building, fitting, proofs/building, proofs/fitting

import ./cycle { divides }
import ./leeway { max_leeway }
import ./lines
import ./transfers

pub type Line = lines.Line
pub type Leg = lines.Leg
pub type LineTimes = lines.LineTimes
pub type LegTimes = lines.LegTimes
pub type Leeway = leeway.Leeway
pub type Transfer = transfers.Transfer
pub type Waits = transfers.Waits
pub type Connection = transfers.Connection
pub type CantMeet = transfers.CantMeet

// What the planner has asked for so far. A call that's refused leaves it as it was.
pub type Plan {
  pub readonly cycle: Int,
  pub readonly lines: Map<Text, Line>,
  pub readonly minimum_walks: Map<Transfer, Int>,
  pub readonly longest_waits: Map<Transfer, Int>,  // Just for the transfers that have one.
  pub readonly allowed_short: Set<Transfer>,
  pub readonly leeways: Map<Text, Leeway>,  // Just for the lines that have one.
  has_own_equality: () = (),  // Only a record with a private field may have its own `equals`.
}
  // Only the marked call allows a short transfer.
  claim every method except [allow_short_transfer] { @allowed_short == old @allowed_short }

  // No method gets round it by shortening or dropping a listed walk.
  claim every method {
    every transfer, walk in old @minimum_walks { @minimum_walks.get(transfer) == walk }
  }

  // Nor does one add, change or drop the longest wait of a transfer that's already listed.
  claim every method {
    every transfer, _ in old @minimum_walks {
      @longest_waits.get(transfer) == (old @longest_waits).get(transfer)
    }
  }

  // Nor does one change the cycle, or a line that the planner gave.
  claim every method { @cycle == old @cycle }
  claim every method {
    every name, line in old @lines { @lines.get(name) == line }
  }

  // No line gets to move unless the planner says so.
  claim every method except [set_leeway] { @leeways == old @leeways }

  claim @cycle > 0
  claim every _, line in @lines {
    divides(line.headway, @cycle) and not line.has_negative_time()
  }
  claim every transfer, _ in @minimum_walks {
    @lines.get(transfer.from) is some(from)
      and from.arrives_at(transfer.hub)
      and @lines.get(transfer.to) is some(to)
      and to.departs_from(transfer.hub)
  }
  claim every transfer, longest in @longest_waits {
    @minimum_walks.get(transfer) is some(walk)
      and 0 <= walk <= longest
      and walk + @cycle <= Int.max_value()
  }

// The order of the lines and of the transfers decides a plan's answers, so it counts here, though a
// Map's `==` ignores it. The order of leeways and of marked calls doesn't count.
Plan is Equal {
  fn equals(self, other: Self) -> Bool {
    @cycle == other.cycle
      and are_equal_in_order(@lines, other.lines)
      and are_equal_in_order(@minimum_walks, other.minimum_walks)
      and @longest_waits == other.longest_waits
      and @allowed_short == other.allowed_short
      and @leeways == other.leeways
  }
}

fn are_equal_in_order<K: Key, V: Equal>(map: Map<K, V>, other: Map<K, V>) -> Bool {
  map.size == other.size and every at in 0..map.size {
    map.key_at(at) == other.key_at(at) and map.value_at(at) == other.value_at(at)
  }
}

// Starts a plan for a timetable that repeats every `cycle` minutes.
pub fn Plan.new(cycle: Int) -> Plan fails Refusal {
  claim fails == (cycle <= 0)
  claim if succeeds { result.cycle == cycle and result.lines.is_empty() }
  claim if succeeds {
    result.minimum_walks.is_empty()
      and result.longest_waits.is_empty()
      and result.allowed_short.is_empty()
      and result.leeways.is_empty()
  }

  if cycle <= 0 { fail :cycle_not_positive(cycle) }
  Plan {
    cycle,
    lines: Map(),
    minimum_walks: Map(),
    longest_waits: Map(),
    allowed_short: Set(),
    leeways: Map(),
  }
}

// Adds a line, whose headway has to divide the cycle.
pub fn Plan.add_line(edit self, line: Line) fails Refusal {
  claim succeeds
    == (line.headway > 0
      and @cycle % line.headway == 0
      and line.first_departure >= 0
      and (every leg in line.legs { leg.running_time >= 0 and leg.dwell >= 0 })
      and line.legs.size > 0
      and not (old @lines).has(line.name))

  claim if succeeds { @lines.get(line.name) == line } else { identical(self, old self) }
  claim every other: Text {
    other == line.name or @lines.get(other) == (old @lines).get(other)
  }

  claim identical(self, Plan { ..old self, lines: @lines })

  if not divides(line.headway, @cycle) {
    fail :headway_does_not_divide(line.name, line.headway, @cycle)
  }

  if line.has_negative_time() { fail :negative_time(line.name) }
  if line.legs.is_empty() { fail :no_legs(line.name) }
  if @lines.has(line.name) { fail :duplicate_line(line.name) }
  @lines[line.name] = line
}

// Says how many minutes earlier, and how many later, `fit` may run a line that's already in the
// plan. It replaces any leeway that the line had.
pub fn Plan.set_leeway(edit self, line: Str, earlier: Int, later: Int)
    fails Refusal | LeewayRefusal {
  claim succeeds == (@lines.has(line) and 0 <= earlier <= 1440 and 0 <= later <= 1440)
  claim if succeeds {
    @leeways.get(line) is some(given) and given.earlier == earlier and given.later == later
  } else {
    identical(self, old self)
  }

  claim every other: Text {
    other == line or @leeways.get(other) == (old @leeways).get(other)
  }

  claim identical(self, Plan { ..old self, leeways: @leeways })

  if not @lines.has(line) { fail Refusal.unknown_line(line) }
  if not (0 <= earlier <= max_leeway and 0 <= later <= max_leeway) {
    fail LeewayRefusal.leeway_out_of_range(line)
  }

  @leeways[line] = Leeway { earlier, later }
}
