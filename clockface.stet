// Builds repeating clock-face timetables, and checks the transfers at their hubs.
//
// Make a Plan, add its lines, and call `build`. All times are in whole minutes.

pub module

must be proved
must only panic explicitly

import ./cycle { divides }
import ./lines

pub type Line = lines.Line
pub type Leg = lines.Leg
pub type LineTimes = lines.LineTimes
pub type LegTimes = lines.LegTimes

// What the planner has asked for so far. A call that's refused leaves it as it was.
pub type Plan { pub readonly cycle: Int, pub readonly lines: Map<Text, Line> }
  claim @cycle > 0
  claim every _, line in @lines {
    divides(line.headway, @cycle) and not line.has_negative_time()
  }

// One cycle of a plan's trains. Its lines are keyed by name, in the order that they were added.
pub type Timetable { pub readonly cycle: Int, pub readonly lines: Map<Text, LineTimes> }

// Why something couldn't go into a plan.
pub type Refusal =
  | cycle_not_positive(Int)
  | headway_does_not_divide(line: Text, headway: Int, cycle: Int)
  | negative_time(line: Text)
  | no_legs(line: Text)
  | duplicate_line(line: Text)

Refusal is Shown {
  fn text(self) -> Text {
    match self {
      :cycle_not_positive(cycle) => "a cycle has to last at least a minute, not {cycle}"
      :headway_does_not_divide(line, headway, cycle) =>
        "line {line}'s headway of {headway} min doesn't divide the cycle of {cycle} min"
      :negative_time(line) => "line {line} has a negative first departure, running time or dwell"
      :no_legs(line) => "line {line} has no stop after its origin"
      :duplicate_line(line) => "there's already a line {line}"
    }
  }
}

// Starts a plan for a timetable that repeats every `cycle` minutes.
pub fn Plan.new(cycle: Int) -> Plan fails Refusal {
  claim fails == (cycle <= 0)
  claim if succeeds { result.cycle == cycle and result.lines.is_empty() }

  if cycle <= 0 { fail :cycle_not_positive(cycle) }
  Plan { cycle, lines: Map() }
}

// Adds a line, whose headway has to divide the cycle.
pub fn Plan.add_line(edit self, line: Line) fails Refusal {
  claim succeeds
    == (line.headway > 0
      and @cycle % line.headway == 0
      and line.first_departure >= 0
      and (every leg in line.legs { leg.running_time >= 0 and leg.dwell >= 0 })
      and line.legs.size > 0
      and not (old @lines).has(line.name))

  claim if succeeds { @lines.get(line.name) == line } else { identical(self, old self) }
  claim every other: Text {
    other == line.name or @lines.get(other) == (old @lines).get(other)
  }

  claim identical(self, Plan { ..old self, lines: @lines })

  if not divides(line.headway, @cycle) {
    fail :headway_does_not_divide(line.name, line.headway, @cycle)
  }

  if line.has_negative_time() { fail :negative_time(line.name) }
  if line.legs.is_empty() { fail :no_legs(line.name) }
  if @lines.has(line.name) { fail :duplicate_line(line.name) }
  @lines[line.name] = line
}

// Builds every line's times.
pub fn Plan.build(self) -> Timetable {
  claim result.cycle == @cycle and result.lines.size == @lines.size
  claim every name, line in @lines {
    result.lines.get(name) is some(times) and times.follows(line, @cycle)
  }

  var times = Map<Text, LineTimes>()
  for name, line in @lines { times[name] = line.times(@cycle) }
  Timetable { cycle: @cycle, lines: times }
}
