// Lists a hub of a thousand lines twice, and prints how many transfers each call added.

import clockface { Plan }
import ../test/support/hub_lines { passes_through }

fn main() {
  var plan = Plan.new(60)
  for at in 0..1000 {
    plan.add_line(passes_through("H", "L{at}", arrival: at + 1, dwell: 4))
  }

  for _ in 0..2 { Console.print("{plan.add_transfers_at("H", 4, 15).size}") }
}
