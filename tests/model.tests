// Compares the package with a slow model, which runs each train and then watches the station clock.

import clockface { Connection, Leg, Line, Plan, Transfer, Waits }

// There are few stops and lines, so that they often meet, and lines often call at a stop twice.
type Stop = north | center | south
type Few = Int where 0 <= it <= 3
type Minutes = Int where 0 <= it <= 150
type Cycle = Int where 1 <= it <= 60

data Run { to: Stop, running_time: Minutes, dwell: Few }

data Route {
  headway_choice: u8,
  first_departure: Minutes,
  origin: Stop,
  first: Run,
  more: [Run?; 3],
}

data Change { from: Few, to: Few, hub: Stop, rule: Rule, is_allowed_short: Bool }

// A longest wait is `spare` minutes more than its walk, which may take more than a cycle.
type Rule = strict(walk: Few) | longest(walk: Minutes, spare: Spare)
type Spare = Int where -2 <= it <= 60

fn Change.walk(self) -> Int {
  match @rule {
    :strict(walk) => walk
    :longest(walk, _) => walk
  }
}

fn Change.longest_wait(self) -> Int? {
  if @rule is :longest(walk, spare) { Int(walk) + spare } else { none }
}

fn Change.list(self, edit plan: Plan, transfer: Transfer) {
  if @longest_wait() is some(longest) {
    plan.add_transfer_with_longest_wait(transfer, @walk(), longest)
  } else {
    plan.add_transfer(transfer, @walk())
  }
}

fn Route.line(self, name: Str, cycle: Int) -> Line {
  var headways = List<Int>()
  for headway in reverse 1..=cycle {
    if cycle % headway == 0 { headways.push(headway) }
  }

  var runs: List<Run> = [@first]
  for run in @more {
    if run is some(more) { runs.push(more) }
  }

  Line {
    name,
    headway: headways[Int(@headway_choice) % headways.size],
    first_departure: @first_departure,
    origin: @origin.name,
    legs: runs.map(run => Leg {
      to: run.to.name,
      running_time: run.running_time,
      dwell: run.dwell,
    }),
  }
}

// What someone standing at a stop sees of one line in a cycle.
data Seen { arrivals: List<Int> = [], departures: List<Int> = [] }

fn watch(line: Line, stop: Str, cycle: Int) -> Seen {
  var seen = Seen {}
  for train in 0..cycle / line.headway {
    var now = line.first_departure + train * line.headway, place = line.origin
    for leg in line.legs {
      if place == stop { seen.departures.push(now % cycle) }
      now += leg.running_time
      place = leg.to
      if place == stop { seen.arrivals.push(now % cycle) }
      now += leg.dwell
    }
  }

  Seen { arrivals: seen.arrivals.sorted(), departures: seen.departures.sorted() }
}

// Passengers with a longest wait walk first, unless the marked call named their transfer.
fn wait_for_train(change: Change, arrival: Int, departures: [Int], cycle: Int) -> Connection {
  var now = arrival
  if change.rule is :longest(..) and not change.is_allowed_short { now += change.walk() }
  while not departures.has(now % cycle) { now += 1 }
  Connection { arrival, departure: now % cycle, wait: now - arrival }
}

// What a planner should be told about one transfer, which is nothing if its lines can meet.
fn report(change: Change, pair: Transfer, connections: [Connection]) -> Text {
  var text = ""
  for each in connections {
    start = "{pair.from} to {pair.to} at {pair.hub}: the arrival at minute {each.arrival}"
    if each.wait < change.walk() and not change.is_allowed_short {
      text.add("{start} has {each.wait} min for a walk of {change.walk()} min\n")
    }

    if change.longest_wait() is some(longest) and each.wait > longest {
      text.add("{start} waits {each.wait} min, over the longest wait of {longest} min\n")
    }
  }

  text
}

test "times, waits and failures match the model" (
  cycle: Cycle,
  routes: [Route; 4],
  changes: List<Change>,
) {
  var plan = Plan.new(cycle)
  lines = List.filled_by(routes.size, at => routes[at].line("{at}", cycle))
  for line in lines { plan.add_line(line) }

  // No call mends a wait that's too long, so `mended` is the plan without those transfers. It makes
  // the marked call for each pair that's too short, which has to be enough.
  var mended = copy plan, in_mended = Map<Transfer, Waits>()
  var listed = Map<Transfer, Waits>(), cant_meet = Map<Transfer, Waits>(), text = ""
  for change in changes {
    transfer = Transfer { hub: change.hub.name, from: "{change.from}", to: "{change.to}" }
    arrivals = watch(lines[change.from], transfer.hub, cycle).arrivals
    departures = watch(lines[change.to], transfer.hub, cycle).departures
    is_below_walk = change.longest_wait() is some(longest) and longest < change.walk()
    if arrivals.is_empty() or departures.is_empty() or listed.has(transfer) or is_below_walk {
      expect change.list(edit plan, transfer) fails _
      continue
    }

    change.list(edit plan, transfer)
    if change.is_allowed_short { plan.allow_short_transfer(transfer) }
    connections = arrivals.map(arrival => wait_for_train(change, arrival, departures, cycle))
    waits = Waits { minimum_walk: change.walk(), connections, longest_wait: change.longest_wait() }
    listed[transfer] = waits
    faults = report(change, transfer, connections)
    text.add(faults)
    if not faults.is_empty() { cant_meet[transfer] = waits }

    if change.rule is :strict(_) or faults.is_empty() {
      change.list(edit mended, transfer)
      if change.is_allowed_short or not faults.is_empty() { mended.allow_short_transfer(transfer) }
      in_mended[transfer] = waits
    }
  }

  if cant_meet.is_empty() {
    expect plan.build().transfers.entry_list() == listed.entry_list()
  } else {
    expect plan.build() fails _
    _ = plan.build() catch e {
      expect e.pairs.entry_list() == cant_meet.entry_list()
      expect "{e}" == text.trim_end()
    }
  }

  timetable = mended.build()
  expect timetable.transfers.entry_list() == in_mended.entry_list()
  expect timetable.lines.keys() == lines.map(line => line.name)
  for line in lines {
    for stop in Stop.all {
      times = timetable.lines[line.name]
      expect watch(line, stop.name, cycle) == Seen {
        arrivals: times.arrivals_at(stop.name),
        departures: times.departures_from(stop.name),
      }
    }
  }
}
