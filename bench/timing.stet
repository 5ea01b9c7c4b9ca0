// Fits a plan under a deadline, for the programs that check how long fitting takes.

import clockface { Plan, Transfer }
import cores
import tasks

pub type Answer = shifts(List<Int>) | clash(List<Transfer>)

pub fn answer(plan: Plan) -> Answer {
  fit = plan.fit() catch clash { return :clash(clash.transfers) }
  :shifts(fit.shifts.values())
}

// Returns none if time runs out.
pub fn answer_within(time: Duration, plan: Plan) -> Answer? {
  tasks.limit_waits(time, () => cores.compute(() => answer(plan)))
}

pub fn judge(found: Answer?, expected: Answer) -> Str {
  if found is none { "too slow" } else if found == expected { "ok" } else { "wrong" }
}
