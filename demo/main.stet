// A program that uses the package. Three lines meet at Olten around the hour and the half hour, and
// one change there only works because it's across a platform.

import clockface { Leg, Line, Plan, Timetable, Transfer }

const across_platform = Transfer { hub: "Olten", from: "IC", to: "S3" }

fn plan_region() -> Plan {
  var plan = Plan.new(cycle: 60)
  plan.add_line(Line {
    name: "IC",
    headway: 30,
    first_departure: 16,
    origin: "Aarau",
    legs: [Leg { to: "Olten", running_time: 12, dwell: 4 }, Leg { to: "Bern", running_time: 27 }],
  })

  plan.add_line(Line {
    name: "RE",
    headway: 60,
    first_departure: 20,
    origin: "Basel",
    legs: [Leg { to: "Olten", running_time: 36, dwell: 8 }, Leg { to: "Luzern", running_time: 41 }],
  })

  plan.add_line(Line {
    name: "S3",
    headway: 30,
    first_departure: 0,
    origin: "Olten",
    legs: [Leg { to: "Oensingen", running_time: 14 }, Leg { to: "Balsthal", running_time: 8 }],
  })

  plan.add_transfer(Transfer { hub: "Olten", from: "IC", to: "RE" }, minimum_walk: 5)
  plan.add_transfer(Transfer { hub: "Olten", from: "RE", to: "IC" }, minimum_walk: 5)
  plan.add_transfer(across_platform, minimum_walk: 4)
  plan
}

fn on_clock(minutes: [Int]) -> Text { minutes.map(minute => ":{minute.zero_pad(2)}").join(" ") }

fn print_timetable(timetable: Timetable) {
  for name, times in timetable.lines {
    Console.print("{name}, every {times.headway} min")
    for leg in times.legs {
      Console.print("  {leg.from} {on_clock(leg.departures)} -> {leg.to} {on_clock(leg.arrivals)}")
    }
  }

  for transfer, waits in timetable.transfers {
    remark = if waits.is_short() { ", allowed to be short" } else { "" }
    Console.print("{transfer}, a walk of {waits.minimum_walk} min{remark}")
    for each in waits.connections {
      Console.print("  {on_clock([each.arrival])} -> {on_clock([each.departure])}, {each.wait} min")
    }
  }
}

fn main() {
  var plan = plan_region()
  _ = plan.build() catch e { Console.print("These can't meet:\n{e}\n") }

  plan.allow_short_transfer(across_platform)
  print_timetable(plan.build())
}
