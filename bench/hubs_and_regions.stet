// Times `fit` on drawn plans, and prints the figures that README.md gives. Build it, since
// `stet run` doesn't optimize. It takes a kind of plan, and how many to draw of each style.

import clockface { Leg, Line, Plan, Transfer }
import random
import ./timing { report, waits_in }

// Each line calls at `calls` of the hubs. A transfer is between two lines that call at the same
// one.
table Kind | lines: Int | hubs: Int | calls: Int | transfers: Int {
  hub      | 8          | 1         | 1          | 56
  region   | 40         | 14        | 2          | 150
  web      | 40         | 14        | 8          | 150
  country  | 80         | 28        | 8          | 300
}

// Each line draws its headway and leeway from these. Each transfer draws how many minutes in every
// hour it meets for, where none means that it has no longest wait.
data Style { headways: List<Int>, leeways: List<Int>, windows: List<Int?> }

fn styles() -> List<Style> {
  var all = List<Style>()
  headway_lists: List<List<Int>> = [[60], [30, 60], [15, 20, 30, 30, 60, 60]]
  leeway_lists: List<List<Int>> = [[10], [20], [30], [0, 5, 10, 30, 30, 30]]
  window_lists: List<List<Int?>> = [[12], [20], [30], [40], [none], [12, 20, 30, none]]
  for headways in headway_lists {
    for leeways in leeway_lists {
      for windows in window_lists { all.push(Style { headways, leeways, windows }) }
    }
  }

  all
}

fn pick<T: Copy>(edit rng: random.Rng, choices: [T]) -> T { choices[rng.below(choices.size)] }

fn draw_line(edit rng: random.Rng, name: Str, kind: Kind, style: Style) -> Line {
  var hubs = List.filled_by(kind.hubs, at => "H{at}")
  rng.shuffle(edit hubs)
  stops = hubs[..kind.calls] + ["End"]
  legs = stops.map(to => Leg { to, running_time: 5 + rng.below(30), dwell: 1 + rng.below(6) })
  headway = pick(edit rng, style.headways)
  Line { name, headway, first_departure: rng.below(60), origin: "Start", legs }
}

// Most drawn plans clash. With `must_fit`, longest waits are raised or walks are cut, just enough
// for some drawn shifts to work.
fn draw_plan(edit rng: random.Rng, kind: Kind, style: Style, must_fit: Bool) -> Plan {
  var plan = Plan.new(60), moved = Plan.new(60)
  for at in 0..kind.lines {
    line = draw_line(edit rng, "L{at}", kind, style)
    leeway = pick(edit rng, style.leeways)
    plan.add_line(line)
    plan.set_leeway(line.name, leeway, leeway)
    shift = rng.below(2 * leeway + 1) - leeway
    moved.add_line(Line { ..line, first_departure: line.first_departure + 60 + shift })
  }

  var possible = List<Transfer>()
  for from, first in plan.lines {
    for to, second in plan.lines {
      for leg in first.legs[..kind.calls] {
        if from != to and second.departs_from(leg.to) {
          possible.push(Transfer { hub: leg.to, from, to })
        }
      }
    }
  }

  rng.shuffle(edit possible)
  for transfer in possible[..kind.transfers] {
    walk = 2 + rng.below(4)
    if pick(edit rng, style.windows) is some(window) {
      // Some arrival has to wait for `headway - step` minutes more than another does.
      headway = plan.lines[transfer.to].headway
      step = headway.gcd(plan.lines[transfer.from].headway)
      var longest = walk + headway - step + step * window / 60
      if must_fit {
        longest = max(longest, waits_in(moved, transfer, walk).longest)
      }

      plan.add_transfer_with_longest_wait(transfer, walk, longest)
    } else {
      shortest = waits_in(moved, transfer, 0).shortest
      plan.add_transfer(transfer, if must_fit { min(walk, shortest) } else { walk })
    }
  }

  plan
}

fn usage() -> u8 {
  Log.line("usage: hubs_and_regions hub|region|web|country COUNT")
  2
}

fn main() -> u8 {
  [name, number] = Env.args() else return usage()
  kind = Kind.from_name("{name}") else return usage()
  count = number.to_int() else return usage()
  var rng = random.new(1), times = List<Duration>(), clashes = 0
  for style in styles() {
    for at in 0..count {
      plan = draw_plan(edit rng, kind, style, must_fit: at % 2 == 1)
      start = Clock.monotonic()
      _ = plan.fit() catch _ { clashes += 1 }
      time = Clock.monotonic() - start
      if time > 1s { Log.line("{time} for {style}") }
      times.push(time)
    }
  }

  report(times, clashes)
  0
}
