// Lists a hub of a thousand lines twice, and prints how many transfers each call added.

import clockface { Leg, Line, Plan }

fn main() {
  var plan = Plan.new(60)
  for at in 0..1000 {
    legs = [Leg { to: "H", running_time: 1, dwell: 4 }, Leg { to: "Y", running_time: 1 }]
    plan.add_line(Line { name: "L{at}", headway: 60, first_departure: at, origin: "X", legs })
  }

  for _ in 0..2 { Console.print("{plan.add_transfers_at("H", 4, 15).size}") }
}
