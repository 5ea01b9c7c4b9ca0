// A line as the planner describes it, and its times in the cycle.

part proofs/lines

import ./cycle { Series, divides, is_regular }

// A service in one direction. Its way back is another Line. All times are in whole minutes.
pub data Line {
  name: Text,
  headway: Int,
  first_departure: Int,  // From the origin, in minutes after the start of a cycle.
  origin: Text,
  legs: List<Leg>,
}

// The run to a line's next stop. `dwell` is how long a train stands there before its next leg.
pub data Leg { to: Text, running_time: Int, dwell: Int = 0 }

// One cycle of a line's trains.
pub data LineTimes { headway: Int, legs: List<LegTimes> }

// The minutes at which trains leave one stop, and reach the next. Each list is in order on the
// clock, so the first arrival may be of a train that left in an earlier cycle.
pub data LegTimes { from: Text, departures: List<Int>, to: Text, arrivals: List<Int> }

pub fn Line.has_negative_time(self) -> Bool {
  @first_departure < 0 or @legs.any(leg => leg.running_time < 0 or leg.dwell < 0)
}

// A line arrives at each of its stops but the first.
pub fn Line.arrives_at(self, stop: Str) -> Bool {
  claim result == @stops()[1..].has(stop)

  @legs.any(leg => leg.to == stop)
}

// A line departs from each of its stops but the last.
pub fn Line.departs_from(self, stop: Str) -> Bool {
  claim result == @stops()[..@legs.size].has(stop)

  any at in 0..@legs.size { @stop_before(at) == stop }
}

// Returns the stop that a leg starts from.
fn Line.stop_before(self, at: Int) -> Str {
  require 0 <= at < @legs.size

  if at == 0 { @origin } else { @legs[at - 1].to }
}

// Works out when the line's trains leave and reach each of its stops. It's only for a line that a
// plan has accepted, so importers can't call it.
internal fn Line.times(self, cycle: Int) -> LineTimes {
  proved require divides(@headway, cycle), not @has_negative_time()
  claim result.follows(self, cycle)

  var legs = List<LegTimes>()
  var leaving = Series.new(cycle, @headway, @first_departure)
  for at, leg in @legs {
    invariant leaving.cycle == cycle and leaving.headway == @headway
    invariant leaving.first == @start_of_leg(at) % @headway
    invariant legs.size == at and every i, times in legs { times.follows(self, i, cycle) }

    arriving = leaving.later_by(leg.running_time)
    legs.push(LegTimes {
      from: @stop_before(at),
      departures: leaving.minutes(),
      to: leg.to,
      arrivals: arriving.minutes(),
    })

    leaving = arriving.later_by(leg.dwell)
  }

  LineTimes { headway: @headway, legs }
}

// Returns the line with all of its trains that many minutes later, or earlier if it's negative.
internal fn Line.moved(self, shift: Int) -> Line {
  proved require @headway > 0, @first_departure >= 0
  claim result.is_moved(self, shift) and result.first_departure >= 0

  // The timetable repeats after a headway, which keeps the first departure from going out of range.
  leaving = Series.new(@headway, @headway, @first_departure).later_by(shift.floor_mod(@headway))
  Line { ..self, first_departure: leaving.first }
}

// Lists the minutes at which the line's trains reach a stop, earliest first.
pub fn LineTimes.arrivals_at(self, stop: Str) -> List<Int> {
  claim result.is_sorted()
  claim every minute: Int { result.has(minute) == @arrives(stop, minute) }

  @legs.filter(leg => leg.to == stop).flat_map(leg => leg.arrivals).sorted()
}

// Lists the minutes at which the line's trains leave a stop, earliest first.
pub fn LineTimes.departures_from(self, stop: Str) -> List<Int> {
  claim result.is_sorted()
  claim every minute: Int { result.has(minute) == @departs(stop, minute) }

  @legs.filter(leg => leg.from == stop).flat_map(leg => leg.departures).sorted()
}

// Where the line calls, in order.
pub spec fn Line.stops(self) -> [Text] { [@origin] + @legs.map(leg => leg.to) }

pub spec fn LineTimes.arrives(self, stop: Str, minute: Int) -> Bool {
  any leg in @legs { leg.to == stop and leg.arrivals.has(minute) }
}

pub spec fn LineTimes.departs(self, stop: Str, minute: Int) -> Bool {
  any leg in @legs { leg.from == stop and leg.departures.has(minute) }
}

// Whether these are the times that the planner's line calls for.
pub spec fn LineTimes.follows(self, line: Line, cycle: Int) -> Bool {
  @headway == line.headway
    and @legs.size == line.legs.size
    and every at, times in @legs { times.follows(line, at, cycle) }
}

// Trains are one headway apart at both ends of the leg, and in step with the line's first train.
spec fn LegTimes.follows(self, line: Line, at: Int, cycle: Int) -> Bool {
  0 <= at < line.legs.size
    and line.headway > 0
    and @from == (if at == 0 { line.origin } else { line.legs[at - 1].to })
    and @to == line.legs[at].to
    and is_regular(@departures, line.headway, cycle)
    and is_regular(@arrivals, line.headway, cycle)
    and @departures[0] == line.start_of_leg(at) % line.headway
    and @arrivals[0] == (line.start_of_leg(at) + line.legs[at].running_time) % line.headway
}

// When the first train starts a leg, on a clock that never wraps.
spec fn Line.start_of_leg(self, at: Int) -> Int {
  @first_departure + @legs[..at].sum(leg => leg.running_time + leg.dwell)
}

// Whether any train, of any cycle, reaches the stop at that time on a clock that never wraps. This
// and `train_departs` read only what the planner gave.
pub spec fn Line.train_arrives(self, stop: Str, time: Int) -> Bool {
  @headway > 0 and any at, leg in @legs {
    leg.to == stop
      and time.floor_mod(@headway) == (@start_of_leg(at) + leg.running_time).floor_mod(@headway)
  }
}

pub spec fn Line.train_departs(self, stop: Str, time: Int) -> Bool {
  @headway > 0 and any at in 0..@legs.size {
    @stops()[at] == stop and time.floor_mod(@headway) == @start_of_leg(at).floor_mod(@headway)
  }
}

// Whether this is the given line, with nothing changed but that its trains are `shift` minutes
// later.
pub spec fn Line.is_moved(self, given: Line, shift: Int) -> Bool {
  @name == given.name
    and @headway == given.headway
    and @origin == given.origin
    and @legs == given.legs
    and @headway > 0
    and (@first_departure - given.first_departure - shift).floor_mod(@headway) == 0
}
