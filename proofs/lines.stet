// Why a line's times have just the trains that the planner's figures describe.

part of lines

import ../cycle { has_every_train, has_only_trains, stays_in_step }

pub proof fn moves_every_train(line: Line, given: Line, shift: Int, stop: Str, time: Int) {
  require line.is_moved(given, shift)
  claim line.train_arrives(stop, time) == given.train_arrives(stop, time - shift)
  claim line.train_departs(stop, time) == given.train_departs(stop, time - shift)

  prove every at, leg in line.legs {
    (time.floor_mod(line.headway)
        == (line.start_of_leg(at) + leg.running_time).floor_mod(line.headway))
      == ((time - shift).floor_mod(line.headway)
        == (given.start_of_leg(at) + leg.running_time).floor_mod(line.headway))
  } by {
    stays_in_step(
      time,
      line.start_of_leg(at) + leg.running_time,
      given.start_of_leg(at) + leg.running_time,
      shift,
      line.headway,
    )
  }

  prove every at in 0..line.legs.size {
    (time.floor_mod(line.headway) == line.start_of_leg(at).floor_mod(line.headway))
      == ((time - shift).floor_mod(line.headway) == given.start_of_leg(at).floor_mod(line.headway))
  } by {
    stays_in_step(time, line.start_of_leg(at), given.start_of_leg(at), shift, line.headway)
  }
}

pub proof fn lists_every_train(times: LineTimes, line: Line, stop: Str, cycle: Int, time: Int) {
  require times.follows(line, cycle), cycle > 0, not line.has_negative_time()
  claim if line.train_arrives(stop, time) { times.arrives(stop, time.floor_mod(cycle)) }
  claim if line.train_departs(stop, time) { times.departs(stop, time.floor_mod(cycle)) }

  // A leg's arrivals are regular, so they include every train that's in step with the first.
  prove every leg in times.legs {
    if time.floor_mod(line.headway) == leg.arrivals[0] { leg.arrivals.has(time.floor_mod(cycle)) }
  } by {
    has_every_train(leg.arrivals, line.headway, cycle, time)
  }

  // So do its departures.
  prove every leg in times.legs {
    if time.floor_mod(line.headway) == leg.departures[0] {
      leg.departures.has(time.floor_mod(cycle))
    }
  } by {
    has_every_train(leg.departures, line.headway, cycle, time)
  }
}

pub proof fn lists_only_trains(times: LineTimes, line: Line, stop: Str, cycle: Int, time: Int) {
  require times.follows(line, cycle), cycle > 0, not line.has_negative_time()
  require times.departs(stop, time.floor_mod(cycle))
  claim line.train_departs(stop, time)

  if times.legs.find_where(leg => leg.from == stop and leg.departures.has(time.floor_mod(cycle)))
      is some(at) {
    prove line.start_of_leg(at) >= 0
    has_only_trains(times.legs[at].departures, line.headway, cycle, time)
  }
}

pub proof fn lists_only_arrivals(times: LineTimes, line: Line, stop: Str, cycle: Int, time: Int) {
  require times.follows(line, cycle), cycle > 0, not line.has_negative_time()
  require times.arrives(stop, time.floor_mod(cycle))
  claim line.train_arrives(stop, time)

  if times.legs.find_where(leg => leg.to == stop and leg.arrivals.has(time.floor_mod(cycle)))
      is some(at) {
    has_only_trains(times.legs[at].arrivals, line.headway, cycle, time)
  }
}

pub proof fn stays_in_cycle(times: LineTimes, line: Line, stop: Str, cycle: Int) {
  require times.follows(line, cycle)
  claim every minute: Int {
    if times.arrives(stop, minute) or times.departs(stop, minute) { 0 <= minute < cycle }
  }
}

pub proof fn has_an_arrival(times: LineTimes, line: Line, stop: Str, cycle: Int) {
  require times.follows(line, cycle), line.arrives_at(stop)
  claim any minute: Int { times.arrives(stop, minute) }

  prove every leg in times.legs {
    if leg.to == stop { times.arrives(stop, leg.arrivals[0]) }
  }
}

pub proof fn has_a_departure(times: LineTimes, line: Line, stop: Str, cycle: Int) {
  require times.follows(line, cycle), line.departs_from(stop)
  claim any minute: Int { times.departs(stop, minute) }

  prove every leg in times.legs {
    if leg.from == stop { times.departs(stop, leg.departures[0]) }
  }
}
