// What's shared by the programs that check how long fitting takes.

import clockface { Plan, Transfer }
import cores
import tasks

pub type Answer = shifts(List<Int>) | clash(List<Transfer>)

pub fn answer(plan: Plan) -> Answer {
  fit = plan.fit() catch clash { return :clash(clash.transfers) }
  :shifts(fit.shifts.values())
}

// Returns none if time runs out.
pub fn answer_within(time: Duration, plan: Plan) -> Answer? {
  tasks.limit_waits(time, () => cores.compute(() => answer(plan)))
}

pub fn judge(found: Answer?, expected: Answer) -> Str {
  if found is none { "too slow" } else if found == expected { "ok" } else { "wrong" }
}

pub data WaitRange { shortest: Int, longest: Int }

// Returns the waits that a transfer between two of the plan's lines would have, with that walk.
pub fn waits_in(plan: Plan, transfer: Transfer, walk: Int) -> WaitRange {
  var trial = Plan.new(plan.cycle)
  for name in [transfer.from, transfer.to] { trial.add_line(plan.lines[name]) }
  trial.add_transfer_with_longest_wait(transfer, walk, Int.max_value())
  waits = trial.build().transfers[transfer].connections.map(each => each.wait).sorted()
  WaitRange { shortest: waits[0], longest: waits[waits.size - 1] }
}

// Prints the figures that README.md gives.
pub fn report(take times: List<Duration>, clashes: Int) {
  times.sort()
  Console.print("{times.size} plans, of which {clashes} clash")
  Console.print("median: {times[times.size / 2].ms()} ms")
  Console.print("99 in 100: {times[times.size * 99 / 100].ms()} ms")
  Console.print("slowest: {times[times.size - 1].ms()} ms")
}
