// Compares the package with a slow model, which runs each train and then watches the station clock.

import clockface { Connection, Leg, Line, Plan, Transfer, Waits }
import random
import ./helpers { clash, failure, list_singly }

// There are few stops and lines, so that they often meet, and lines often call at a stop twice.
type Stop = north | center | south
type Few = Int where 0 <= it <= 3
type Minutes = Int where 0 <= it <= 150
type Cycle = Int where 1 <= it <= 60

data Run { to: Stop, running_time: Minutes, dwell: Few }

data Route {
  headway_choice: u8,
  first_departure: Minutes,
  origin: Stop,
  first: Run,
  more: [Run?; 3],
}

data Change { from: Few, to: Few, hub: Stop, rule: Rule, is_allowed_short: Bool }

// A longest wait is `spare` minutes more than its walk, which may take more than a cycle.
type Rule = strict(walk: Few) | longest(walk: Minutes, spare: Spare)
type Spare = Int where -2 <= it <= 60

fn Change.walk(self) -> Int {
  match @rule {
    :strict(walk) => walk
    :longest(walk, _) => walk
  }
}

fn Change.longest_wait(self) -> Int? {
  if @rule is :longest(walk, spare) { Int(walk) + spare } else { none }
}

fn Change.transfer(self) -> Transfer { Transfer { hub: @hub.name, from: "{@from}", to: "{@to}" } }

fn Change.add_to(self, edit plan: Plan) {
  list_singly(edit plan, @transfer(), @walk(), @longest_wait())
}

fn Route.line(self, name: Str, cycle: Int) -> Line {
  var headways = List<Int>()
  for headway in reverse 1..=cycle {
    if cycle % headway == 0 { headways.push(headway) }
  }

  var runs: List<Run> = [@first]
  for run in @more {
    if run is some(more) { runs.push(more) }
  }

  Line {
    name,
    headway: headways[Int(@headway_choice) % headways.size],
    first_departure: @first_departure,
    origin: @origin.name,
    legs: runs.map(run => Leg {
      to: run.to.name,
      running_time: run.running_time,
      dwell: run.dwell,
    }),
  }
}

// What someone standing at a stop sees of one line in a cycle.
data Seen { arrivals: List<Int> = [], departures: List<Int> = [] }

fn watch(line: Line, stop: Str, cycle: Int) -> Seen {
  var seen = Seen {}
  for train in 0..cycle / line.headway {
    var now = line.first_departure + train * line.headway, place = line.origin
    for leg in line.legs {
      if place == stop { seen.departures.push(now % cycle) }
      now += leg.running_time
      place = leg.to
      if place == stop { seen.arrivals.push(now % cycle) }
      now += leg.dwell
    }
  }

  Seen { arrivals: seen.arrivals.sorted(), departures: seen.departures.sorted() }
}

// Passengers with a longest wait walk first, unless the marked call named their transfer.
fn wait_for_train(change: Change, arrival: Int, departures: [Int], cycle: Int) -> Connection {
  var now = arrival
  if change.rule is :longest(..) and not change.is_allowed_short { now += change.walk() }
  while not departures.has(now % cycle) { now += 1 }
  Connection { arrival, departure: now % cycle, wait: now - arrival }
}

// What a planner should be told about one transfer, which is nothing if its lines can meet.
fn report(change: Change, pair: Transfer, connections: [Connection]) -> Text {
  var text = ""
  for each in connections {
    start = "{pair.from} to {pair.to} at {pair.hub}: the arrival at minute {each.arrival}"
    if each.wait < change.walk() and not change.is_allowed_short {
      text.add("{start} has {each.wait} min for a walk of {change.walk()} min\n")
    }

    if change.longest_wait() is some(longest) and each.wait > longest {
      text.add("{start} waits {each.wait} min, over the longest wait of {longest} min\n")
    }
  }

  text
}

test "times, waits and failures match the model" (
  cycle: Cycle,
  routes: [Route; 4],
  changes: List<Change>,
) {
  var plan = Plan.new(cycle)
  lines = List.filled_by(routes.size, at => routes[at].line("{at}", cycle))
  for line in lines { plan.add_line(line) }

  // No call mends a wait that's too long, so `mended` is the plan without those transfers. It makes
  // the marked call for each pair that's too short, which has to be enough.
  var mended = copy plan, in_mended = Map<Transfer, Waits>()
  var listed = Map<Transfer, Waits>(), cant_meet = Map<Transfer, Waits>(), text = ""
  for change in changes {
    transfer = change.transfer()
    arrivals = watch(lines[change.from], transfer.hub, cycle).arrivals
    departures = watch(lines[change.to], transfer.hub, cycle).departures
    is_below_walk = change.longest_wait() is some(longest) and longest < change.walk()
    if arrivals.is_empty() or departures.is_empty() or listed.has(transfer) or is_below_walk {
      expect change.add_to(edit plan) fails _
      continue
    }

    change.add_to(edit plan)
    if change.is_allowed_short { plan.allow_short_transfer(transfer) }
    connections = arrivals.map(arrival => wait_for_train(change, arrival, departures, cycle))
    waits = Waits { minimum_walk: change.walk(), connections, longest_wait: change.longest_wait() }
    listed[transfer] = waits
    faults = report(change, transfer, connections)
    text.add(faults)
    if not faults.is_empty() { cant_meet[transfer] = waits }

    if change.rule is :strict(_) or faults.is_empty() {
      change.add_to(edit mended)
      if change.is_allowed_short or not faults.is_empty() { mended.allow_short_transfer(transfer) }
      in_mended[transfer] = waits
    }
  }

  if cant_meet.is_empty() {
    expect plan.build().transfers.entry_list() == listed.entry_list()
  } else {
    e = failure(plan)
    expect e.pairs.entry_list() == cant_meet.entry_list()
    expect "{e}" == text.trim_end()
  }

  timetable = mended.build()
  expect timetable.transfers.entry_list() == in_mended.entry_list()
  expect timetable.lines.keys() == lines.map(line => line.name)
  for line in lines {
    for stop in Stop.all {
      times = timetable.lines[line.name]
      expect watch(line, stop.name, cycle) == Seen {
        arrivals: times.arrivals_at(stop.name),
        departures: times.departures_from(stop.name),
      }
    }
  }
}

// Fitting tries every combination of shifts, so its cycles and leeways are short.
type ShortCycle = Int where 1 <= it <= 24
type Reach = Int where 0 <= it <= 4

// A transfer that the plan accepted.
data Listed { change: Change, transfer: Transfer }

// Lists the shifts in a leeway, most preferred first.
fn shifts_in(earlier: Int, later: Int) -> List<Int> {
  var shifts: List<Int> = [0]
  for minutes in 1..=max(earlier, later) {
    if minutes <= later { shifts.push(minutes) }
    if minutes <= earlier { shifts.push(-minutes) }
  }

  shifts
}

// Starting four cycles later keeps a first departure from going below 0.
fn shifted(line: Line, shift: Int, cycle: Int) -> Line {
  Line { ..line, first_departure: line.first_departure + 4 * cycle + shift }
}

fn Listed.meets(self, lines: [Line], cycle: Int) -> Bool {
  arrivals = watch(lines[@change.from], @transfer.hub, cycle).arrivals
  departures = watch(lines[@change.to], @transfer.hub, cycle).departures
  connections = arrivals.map(arrival => wait_for_train(@change, arrival, departures, cycle))
  report(@change, @transfer, connections).is_empty()
}

// One combination of shifts, and the transfers that don't meet with it.
data Trial { shifts: List<Int>, at_fault: List<Transfer> }

// Tries every combination, in the order that the planner prefers them.
fn trials(lines: [Line], leeways: [(Reach, Reach)], listed: [Listed], cycle: Int) -> List<Trial> {
  var combinations: List<List<Int>> = [[]]
  for (earlier, later) in leeways {
    combinations =
      combinations.flat_map(start => shifts_in(earlier, later).map(next => start + [next]))
  }

  combinations.map(shifts => {
    moved = List.filled_by(lines.size, at => shifted(lines[at], shifts[at], cycle))
    at_fault = listed.filter(each => not each.meets(moved, cycle)).map(each => each.transfer)
    Trial { shifts, at_fault }
  })
}

fn plan_of(lines: [Line], listed: [Listed], cycle: Int) -> Plan {
  var plan = Plan.new(cycle)
  for line in lines { plan.add_line(line) }
  for each in listed {
    each.change.add_to(edit plan)
    if each.change.is_allowed_short { plan.allow_short_transfer(each.transfer) }
  }

  plan
}

fn expect_fit_as_model(lines: [Line], leeways: [(Reach, Reach)], listed: [Listed], cycle: Int) {
  var plan = plan_of(lines, listed, cycle)
  for at, (earlier, later) in leeways {
    if earlier + later > 0 { plan.set_leeway(lines[at].name, earlier, later) }
  }

  tried = trials(lines, leeways, listed, cycle)
  if tried.first_where(trial => trial.at_fault.is_empty()) is some(best) {
    fit = plan.fit()
    expect fit.shifts.keys() == lines.map(line => line.name) and fit.shifts.values() == best.shifts
    moved = List.filled_by(lines.size, at => shifted(lines[at], best.shifts[at], cycle))
    built = plan_of(moved, listed, cycle).build()
    expect fit.timetable.cycle == cycle
    expect fit.timetable.lines.entry_list() == built.lines.entry_list()
    expect fit.timetable.transfers.entry_list() == built.transfers.entry_list()
    return
  }

  var left = listed.map(each => each.transfer)
  for each in reverse listed {
    others = left.filter(transfer => transfer != each.transfer)
    if tried.all(trial => others.any(transfer => trial.at_fault.has(transfer))) { left = others }
  }

  expect clash(plan).transfers == left
}

test "shifts and clashes match the model" (
  cycle: ShortCycle,
  routes: [Route; 4],
  leeways: [(Reach, Reach); 4],
  changes: [Change; 8],
) {
  lines = List.filled_by(routes.size, at => routes[at].line("{at}", cycle))
  var plan = plan_of(lines, [], cycle), listed = List<Listed>()
  for change in changes {
    transfer = change.transfer()
    change.add_to(edit plan) catch _ { continue }  // The test above checks refusals.
    listed.push(Listed { change, transfer })
  }

  expect_fit_as_model(lines, leeways, listed, cycle)
}

// Few of those plans need several lines to move, or have a clash of several transfers. These have
// every line at one hub, and only transfers that could meet on their own.
test "shifts and clashes match the model at a busy hub" {
  (cycle, is_free) = each((6, false), (12, false), (6, true))
  var rng = random.new(each(0..100))
  lines = List.filled_by(4, at => Line {
    name: "{at}",
    headway: if rng.below(4) == 0 { cycle / 2 } else { cycle },
    first_departure: rng.below(cycle),
    origin: "north",
    legs: [Leg { to: "center", running_time: 1, dwell: 2 }, Leg { to: "south", running_time: 1 }],
  })

  // With 3 minutes each way in a cycle of 6, every line can go right round the clock.
  var leeways = List<(Reach, Reach)>()
  for _ in lines {
    if is_free {
      leeways.push((3, 3))
    } else if rng.below(5) == 0 {
      leeways.push((0, 0))
    } else {
      leeways.push((Reach(rng.below(5)), Reach(rng.below(5))))
    }
  }

  var listed = List<Listed>()
  for _ in 0..4 + rng.below(16) {
    from = Few(rng.below(4))
    to = Few(rng.below(4))
    transfer = Transfer { hub: "center", from: "{from}", to: "{to}" }
    if listed.any(each => each.transfer == transfer) { continue }
    walk = Few(rng.below(3))
    rule: Rule = if rng.below(4) == 0 {
      :strict(walk)
    } else {
      :longest(walk, Spare(2 + rng.below(cycle / 2)))
    }

    change = Change { from, to, hub: :center, rule, is_allowed_short: rng.below(8) == 0 }
    alone = Listed { change, transfer }
    if trials(lines, leeways, [alone], cycle).any(trial => trial.at_fault.is_empty()) {
      listed.push(alone)
    }
  }

  expect_fit_as_model(lines, leeways, listed, cycle)
}

// What a planner does next, in a plan whose hubs are listed as it grows.
type Step = line(Route) | single(Change) | hub(stop: Stop, walk: Figure, longest: Figure?)
type Figure = Int where -1 <= it <= 12

fn pairs_seen(lines: [Line], hub: Str, cycle: Int) -> List<Transfer> {
  var pairs = List<Transfer>()
  for i, from in lines {
    for j, to in lines {
      if i == j or watch(from, hub, cycle).arrivals.is_empty() { continue }
      if watch(to, hub, cycle).departures.is_empty() { continue }
      pairs.push(Transfer { hub, from: from.name, to: to.name })
    }
  }

  pairs
}

// Lists a hub a pair at a time, and returns what the planner should be told.
fn list_hub_singly(edit plan: Plan, hub: Str, walk: Int, longest: Int?) -> Text {
  lines = plan.lines.values()
  pairs = pairs_seen(lines, hub, plan.cycle)
  first = pairs.first() else return "no two lines meet at {hub}"

  var unlisted = plan_of(lines, [], plan.cycle)
  list_singly(edit unlisted, first, walk, longest) catch e { return "{e}" }

  added = pairs.filter(pair => not plan.minimum_walks.has(pair))
  for pair in added { list_singly(edit plan, pair, walk, longest) }
  "{added}"
}

test "listing a hub matches listing each pair singly" (
  cycle: ShortCycle,
  routes: [Route; 2],
  steps: [Step; 12],
) {
  var plan = plan_of([routes[0].line("1", cycle), routes[1].line("0", cycle)], [], cycle)
  var singly = copy plan
  for step in steps {
    match step {
      :line(route) => {
        line = route.line("{plan.lines.size}", cycle)
        plan.add_line(line)
        singly.add_line(line)
      }
      :single(change) => {
        transfer = change.transfer()
        change.add_to(edit plan) catch _ { continue }  // The first test checks refusals.
        change.add_to(edit singly)
        if change.is_allowed_short {
          plan.allow_short_transfer(transfer)
          singly.allow_short_transfer(transfer)
        }
      }
      :hub(stop, walk, longest) => {
        wait = longest.map(minutes => Int(minutes))
        told = ("{plan.add_transfers_at(stop.name, walk, wait)}") catch e { "{e}" }
        expect told == list_hub_singly(edit singly, stop.name, walk, wait)
      }
    }

    // Building and fitting read nothing but the plan.
    expect plan == singly
  }
}
