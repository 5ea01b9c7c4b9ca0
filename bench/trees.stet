// Draws plans of 40 lines whose transfers form a chain or a tree, and exits with 1 unless each is
// fitted in five seconds. It takes how many to draw of each style.

import clockface { Leg, Line, Plan, Transfer }
import random
import ./timing { answer_within, report, waits_in }

const lines = 40

// Each line draws its headway from these.
data Style { cycle: Int, headways: List<Int> }

const styles: List<Style> = [
  Style { cycle: 60, headways: [15, 60] },
  Style { cycle: 60, headways: [10, 12, 15, 20, 30, 60] },
  Style { cycle: 1440, headways: [60, 1440] },
  Style { cycle: 1440, headways: [90, 160, 288, 480, 720, 1440] },
  Style { cycle: 10_080, headways: [60, 1260, 1440, 2016, 3360, 10_080] },
]

// Line n calls at stop n, and then at the stop of the line that it hangs from.
fn draw_line(edit rng: random.Rng, n: Int, parent: Int, style: Style) -> Line {
  Line {
    name: "L{n}",
    headway: style.headways[rng.below(style.headways.size)],
    first_departure: rng.below(style.cycle),
    origin: "Start",
    legs: ["S{n}", "S{parent}", "End"].map(to => Leg {
      to,
      running_time: 5 + rng.below(30),
      dwell: 2,
    }),
  }
}

// The transfers are drawn to meet at some hidden shifts, with little to spare. Then a few lines may
// have their leeways cut, so that the plan may clash.
fn draw_plan(edit rng: random.Rng, style: Style) -> Plan {
  reach = [1, 1, 3, lines][rng.below(4)]
  parents = List.filled_by(lines, n => if n == 0 { -1 } else { n - 1 - rng.below(min(reach, n)) })
  var order = List.filled_by(lines, n => n)
  match rng.below(3) {
    0 => order.reverse()
    1 => rng.shuffle(edit order)
    else => {}
  }

  var plan = Plan.new(style.cycle), moved = Plan.new(style.cycle)
  leeway = min(style.cycle / 2, 1440)
  fixed = List.filled_by(rng.below(4), _ => [0, lines - 1, rng.below(lines)][rng.below(3)])
  for n in order {
    line = draw_line(edit rng, n, parents[n], style)
    plan.add_line(line)
    var shift = 0
    if not fixed.has(n) {
      plan.set_leeway(line.name, leeway, leeway)
      shift = rng.below(2 * leeway + 1) - leeway
    }

    moved.add_line(Line { ..line, first_departure: line.first_departure + style.cycle + shift })
  }

  // Passengers change one way, the other way or both.
  var transfers = List<Transfer>()
  is_both_ways = rng.below(3) == 0
  for n in 1..lines {
    (hub, from, to) = ("S{parents[n]}", "L{n}", "L{parents[n]}")
    is_back = rng.below(2) == 0
    if is_both_ways or not is_back { transfers.push(Transfer { hub, from, to }) }
    if is_both_ways or is_back { transfers.push(Transfer { hub, from: to, to: from }) }
  }

  if rng.below(2) == 0 { rng.shuffle(edit transfers) }
  spare = [0, 1, 3, 10][rng.below(4)]
  for transfer in transfers {
    // The walk is as long as it can be without making anybody wait for a later train.
    step = plan.lines[transfer.to].headway.gcd(plan.lines[transfer.from].headway)
    walk = max(waits_in(moved, transfer, 0).longest % step - rng.below(spare + 1), 0)
    plan.add_transfer_with_longest_wait(transfer, walk, waits_in(moved, transfer, walk).longest)
  }

  for _ in 0..rng.below(3) {
    plan.set_leeway("L{rng.below(lines)}", rng.below(6), rng.below(6))
  }

  plan
}

fn main() -> u8 {
  [number] = Env.args() else return usage()
  count = number.to_int() else return usage()
  var rng = random.new(1), times = List<Duration>(), clashes = 0
  for style in styles {
    for at in 0..count {
      plan = draw_plan(edit rng, style)
      start = Clock.monotonic()
      found = answer_within(5s, plan) else {
        Log.line("plan {at} of {style} took over five seconds")
        return 1
      }

      times.push(Clock.monotonic() - start)
      if found is :clash(_) { clashes += 1 }
    }
  }

  report(times, clashes)
  0
}

fn usage() -> u8 {
  Log.line("usage: trees COUNT")
  2
}
