// Fits plans that once took minutes, and exits with 1 unless each gets its answer in ten seconds.

import clockface { Leg, Line, Plan, Transfer }
import ../bench/timing { Answer, answer_within, judge }
import ../test/support/hub_lines { add_hub, ends_at, starts_from }

// Adds two lines that can't move, and returns the transfer from C, which arrives at minute 10.
fn add_pair(edit plan: Plan, departure: Int) -> ignorable Transfer {
  plan.add_line(ends_at("H", "C", arrival: 10))
  plan.add_line(starts_from("H", "D", departure))
  transfer = Transfer { hub: "H", from: "C", to: "D" }
  plan.add_transfer_with_longest_wait(transfer, 4, 15)
  transfer
}

data Case { name: Text, plan: Plan, expected: Answer }

fn separate_hubs() -> List<Case> {
  var cases = List<Case>(), plan = Plan.new(60)
  add_hub(edit plan, "A", arrivals: [10; 9], walk: 6)
  cases.push(Case { name: "hub A", plan, expected: :shifts([0, 6, -6, 12, -12, 18, -18, 24, -24]) })
  at_b = add_hub(edit plan, "B", arrivals: [10; 9], walk: 7)
  cases.push(Case { name: "hubs A and B", plan, expected: :clash(at_b) })

  plan = Plan.new(60)
  add_hub(edit plan, "B", arrivals: [10; 9], walk: 7)
  var with_pair = copy plan
  add_hub(edit plan, "A", arrivals: [10; 9], walk: 6)
  cases.push(Case { name: "hubs B and A", plan, expected: :clash(at_b) })
  add_pair(edit with_pair, departure: 15)
  cases.push(Case { name: "hub B and a pair", plan: with_pair, expected: :clash(at_b) })

  plan = Plan.new(60)
  at_a = add_hub(edit plan, "A", arrivals: [10; 8], walk: 8)
  add_hub(edit plan, "B", arrivals: [10; 8], walk: 8)
  cases.push(Case { name: "two overfull hubs", plan, expected: :clash(at_a) })

  // A hub that would take hours needn't be fitted if most of it is listed after a plain
  // clash.
  plan = Plan.new(60)
  add_hub(edit plan, "A", arrivals: [10; 2], walk: 5)
  late = add_pair(edit plan, departure: 9)
  add_hub(edit plan, "A", arrivals: [10; 14], walk: 5)
  cases.push(Case { name: "a clash amid a slow hub", plan, expected: :clash([late]) })
  cases
}

// Each line leads to the next, and they have the cycle and `headway` for their headways by turns.
// The last can't move, and each longest wait has just `spare` minutes more than the least possible.
fn chain(lines: Int, cycle: Int, headway: Int, spare: Int) -> Plan {
  var plan = Plan.new(cycle)
  for n in 1..=lines {
    own = if n % 2 == 1 { cycle } else { headway }
    legs = [Leg { to: "S{n}", running_time: 20 }]
    plan.add_line(Line { name: "M{n}", headway: own, first_departure: 0, origin: "S{n - 1}", legs })
    if n < lines {
      plan.set_leeway("M{n}", earlier: cycle / 2, later: cycle / 2)
    }

    if n > 1 {
      transfer = Transfer { hub: "S{n - 1}", from: "M{n - 1}", to: "M{n}" }
      plan.add_transfer_with_longest_wait(transfer, 4, 4 + own - headway + spare)
    }
  }

  plan
}

fn chains() -> List<Case> {
  var cases = List<Case>(), plan = chain(lines: 40, cycle: 60, headway: 15, spare: 0)
  shifts = List.filled_by(40, at => [-6, 3, -3, 6, 0][at % 5])
  cases.push(Case { name: "a chain", plan, expected: :shifts(shifts) })

  plan.set_leeway("M1", earlier: 5, later: 5)
  all = plan.minimum_walks.keys()
  cases.push(Case { name: "a chain that clashes", plan, expected: :clash(all) })

  cases.push(Case {
    name: "a chain of daily and hourly lines",
    plan: chain(lines: 20, cycle: 1440, headway: 60, spare: 1),
    expected: :shifts([
      5, 30, -5, 20, -15, 10, -25, 0, 25, -10, 15, -20, 5, 30, -5, 20, -15, 10, -25, 0,
    ]),
  })

  cases
}

fn main() -> u8 {
  var status: u8 = 0
  for case in separate_hubs() + chains() {
    start = Clock.monotonic()
    verdict = judge(answer_within(10s, case.plan), case.expected)
    Console.print("{case.name}: {verdict}, in {(Clock.monotonic() - start).ms()} ms")
    if verdict != "ok" { status = 1 }
  }

  status
}
