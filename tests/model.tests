// Compares the package with a slow model, which runs each train and then watches the station clock.

import clockface { Connection, Leg, Line, Plan, Transfer, Waits }

// There are few stops and lines, so that they often meet, and lines often call at a stop twice.
type Stop = north | center | south
type Few = Int where 0 <= it <= 3
type Minutes = Int where 0 <= it <= 150
type Cycle = Int where 1 <= it <= 60

data Run { to: Stop, running_time: Minutes, dwell: Few }

data Route {
  headway_choice: u8,
  first_departure: Minutes,
  origin: Stop,
  first: Run,
  more: [Run?; 3],
}

data Change { from: Few, to: Few, hub: Stop, walk: Few, is_allowed_short: Bool }

fn Route.line(self, name: Str, cycle: Int) -> Line {
  var headways = List<Int>()
  for headway in reverse 1..=cycle {
    if cycle % headway == 0 { headways.push(headway) }
  }

  var runs: List<Run> = [@first]
  for run in @more {
    if run is some(more) { runs.push(more) }
  }

  Line {
    name,
    headway: headways[Int(@headway_choice) % headways.size],
    first_departure: @first_departure,
    origin: @origin.name,
    legs: runs.map(run => Leg {
      to: run.to.name,
      running_time: run.running_time,
      dwell: run.dwell,
    }),
  }
}

// What someone standing at a stop sees of one line in a cycle.
data Seen { arrivals: List<Int> = [], departures: List<Int> = [] }

fn watch(line: Line, stop: Str, cycle: Int) -> Seen {
  var seen = Seen {}
  for train in 0..cycle / line.headway {
    var now = line.first_departure + train * line.headway, place = line.origin
    for leg in line.legs {
      if place == stop { seen.departures.push(now % cycle) }
      now += leg.running_time
      place = leg.to
      if place == stop { seen.arrivals.push(now % cycle) }
      now += leg.dwell
    }
  }

  Seen { arrivals: seen.arrivals.sorted(), departures: seen.departures.sorted() }
}

fn wait_for_train(arrival: Int, departures: [Int], cycle: Int) -> Connection {
  var now = arrival
  while not departures.has(now % cycle) { now += 1 }
  Connection { arrival, departure: now % cycle, wait: now - arrival }
}

// What a planner should be told about the pairs that can't meet.
fn report(cant_meet: Map<Transfer, Waits>) -> Text {
  var text = ""
  for pair, waits in cant_meet {
    for short in waits.connections.filter(each => each.wait < waits.minimum_walk) {
      text.add("{pair.from} to {pair.to} at {pair.hub}: the arrival at minute {short.arrival} ")
      text.add("has {short.wait} min for a walk of {waits.minimum_walk} min\n")
    }
  }

  text.trim_end()
}

test "times, waits and failures match the model" (
  cycle: Cycle,
  routes: [Route; 4],
  changes: List<Change>,
) {
  var plan = Plan.new(cycle)
  lines = List.filled_by(routes.size, at => routes[at].line("{at}", cycle))
  for line in lines { plan.add_line(line) }

  var listed = Map<Transfer, Waits>(), cant_meet = Map<Transfer, Waits>()
  for change in changes {
    transfer = Transfer { hub: change.hub.name, from: "{change.from}", to: "{change.to}" }
    arrivals = watch(lines[change.from], transfer.hub, cycle).arrivals
    departures = watch(lines[change.to], transfer.hub, cycle).departures
    if arrivals.is_empty() or departures.is_empty() or listed.has(transfer) {
      expect plan.add_transfer(transfer, change.walk) fails _
      continue
    }

    plan.add_transfer(transfer, change.walk)
    connections = arrivals.map(arrival => wait_for_train(arrival, departures, cycle))
    listed[transfer] = Waits { minimum_walk: change.walk, connections }
    if change.is_allowed_short {
      plan.allow_short_transfer(transfer)
    } else if connections.any(connection => connection.wait < change.walk) {
      cant_meet[transfer] = listed[transfer]
    }
  }

  _ = plan.build() catch e {
    expect not cant_meet.is_empty() and e.pairs.entry_list() == cant_meet.entry_list()
    expect "{e}" == report(cant_meet)

    // Allowing just those pairs has to be enough.
    for transfer in cant_meet.keys() { plan.allow_short_transfer(transfer) }
    cant_meet.clear()
  }

  expect cant_meet.is_empty()

  timetable = plan.build()
  expect timetable.transfers.entry_list() == listed.entry_list()
  expect timetable.lines.keys() == lines.map(line => line.name)
  for line in lines {
    for stop in Stop.all {
      times = timetable.lines[line.name]
      expect watch(line, stop.name, cycle) == Seen {
        arrivals: times.arrivals_at(stop.name),
        departures: times.departures_from(stop.name),
      }
    }
  }
}
