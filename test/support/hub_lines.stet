// The lines into, out of and through a hub that the tests are made of. They come from X and go to
// Y, and are hourly unless they're given a headway.

import clockface { Leg, Line, Plan, Transfer }

pub fn ends_at(hub: Str, name: Str, arrival: Int, headway: Int = 60) -> Line {
  legs = [Leg { to: hub, running_time: arrival }]
  Line { name, headway, first_departure: 0, origin: "X", legs }
}

pub fn starts_from(hub: Str, name: Str, departure: Int, headway: Int = 60) -> Line {
  legs = [Leg { to: "Y", running_time: 10 }]
  Line { name, headway, first_departure: departure, origin: hub, legs }
}

pub fn passes_through(
  hub: Str,
  name: Str,
  arrival: Int,
  dwell: Int = 0,
  headway: Int = 60,
) -> Line {
  legs = [Leg { to: hub, running_time: arrival, dwell }, Leg { to: "Y", running_time: 10 }]
  Line { name, headway, first_departure: 0, origin: "X", legs }
}

// Adds a line that may move 30 minutes each way.
pub fn add_free_line(edit plan: Plan, line: Line) {
  plan.add_line(line)
  plan.set_leeway(line.name, earlier: 30, later: 30)
}

// Gives a hub a free line for each arrival, and lists it, so that its lines have to take turns
// there. Lines that it has already are kept. Returns the new transfers.
pub fn add_hub(edit plan: Plan, hub: Str, arrivals: [Int], walk: Int) -> ignorable List<Transfer> {
  for at, arrival in arrivals {
    name = "{hub}.{at}"
    if not plan.lines.has(name) { add_free_line(edit plan, passes_through(hub, name, arrival)) }
  }

  plan.add_transfers_at(hub, walk)
}
