// Why an answer to the puzzle is an answer for the plan, and what that means for its trains.

part of clockface

import ../choosing { is_best, is_clash, spares }
import ../leeway { is_within, rank, wins_at }

// The puzzle has the plan's lines and transfers, in the same order.
spec fn Plan.is_posed_by(self, puzzle: Puzzle) -> Bool {
  puzzle.spans.size == @lines.size
    and puzzle.links.size == @minimum_walks.size
    and (every at, span in puzzle.spans {
      span.stands_for(@leeway(@lines.key_at(at)), puzzle.headways[at])
    })
    and every at, link in puzzle.links { @is_link_for(link, @minimum_walks.key_at(at)) }
}

spec fn Plan.is_link_for(self, link: Link, transfer: Transfer) -> Bool {
  @minimum_walks.has(transfer)
    and link.meeting == @meeting(transfer)
    and @lines.position(transfer.from) == link.ends.from
    and @lines.position(transfer.to) == link.ends.to
}

// Shifts in the puzzle's spans are allowed, and make the same transfers meet in both.
proof fn agrees_with_puzzle(plan: Plan, puzzle: Puzzle, shifts: [Int]) {
  require plan.is_posed_by(puzzle), shifts.size == plan.lines.size
  claim if is_within(shifts, puzzle.spans) { plan.allows(shifts) }
  claim every at, link in puzzle.links {
    link.meets_with(shifts) == plan.meets(plan.minimum_walks.key_at(at), shifts)
  }
}

// Moves each shift by whole headways until it's in its span.
spec fn wrapped(puzzle: Puzzle, shifts: [Int]) -> [Int] {
  opaque

  require shifts.size == puzzle.spans.size
  claim result.size == shifts.size
  claim every at, span in puzzle.spans { result[at] == span.wrap(shifts[at], puzzle.headways[at]) }

  range_list(0, shifts.size).map(at => puzzle.spans[at].wrap(shifts[at], puzzle.headways[at]))
}

// The spans leave out nothing that matters, since wrapped shifts work as well and are no worse.
proof fn wrapping_loses_nothing(plan: Plan, puzzle: Puzzle, shifts: [Int]) {
  require plan.is_posed_by(puzzle), plan.allows(shifts)

  spec inside = wrapped(puzzle, shifts)
  claim is_within(inside, puzzle.spans)
  claim every at, shift in shifts { rank(inside[at]) <= rank(shift) }
  claim every at, link in puzzle.links {
    link.meets_with(inside) == plan.meets(plan.minimum_walks.key_at(at), shifts)
  }

  prove every at, shift in shifts {
    rank(inside[at]) <= rank(shift) and (inside[at] - shift).floor_mod(puzzle.headways[at]) == 0
  }

  prove every link in puzzle.links { link.meets_with(inside) == link.meets_with(shifts) } by {
    spec from = link.ends.from
    spec to = link.ends.to
    meeting.repeats(
      link.meeting,
      shifts[to] - shifts[from],
      inside[from] - shifts[from],
      inside[to] - shifts[to],
    )
  }
}

proof fn preference_carries_over(plan: Plan, puzzle: Puzzle, best: [Int]) {
  require plan.is_posed_by(puzzle), is_best(puzzle, best)
  claim plan.is_fitted_by(best)
  claim every other: List<Int> {
    if plan.is_fitted_by(other) { is_preferred(best, other) }
  }

  prove every other: List<Int> {
    if plan.is_fitted_by(other) { is_preferred(best, other) }
  } by {
    wrapping_loses_nothing(plan, puzzle, other)
    spec inside = wrapped(puzzle, other)
    prove is_preferred(best, inside)
    prove every line in 0..best.size { wins_at(best, other, line) }
  }
}

proof fn clash_carries_over(plan: Plan, puzzle: Puzzle, is_kept: [Bool], clashing: [Transfer]) {
  require plan.is_posed_by(puzzle), is_clash(puzzle, is_kept), plan.are_listed_in_order(clashing)
  require every at, is_in in is_kept { clashing.has(plan.minimum_walks.key_at(at)) == is_in }
  claim plan.cant_all_meet(clashing)
  claim every shifts: List<Int> { not plan.is_fitted_by(shifts) }
  claim every left_out in clashing {
    any shifts: List<Int> { plan.meet_without(clashing, left_out, shifts) }
  }

  prove every shifts: List<Int> {
    if plan.allows(shifts) {
      any transfer in clashing { not plan.meets(transfer, shifts) }
    }
  } by {
    wrapping_loses_nothing(plan, puzzle, shifts)
    prove not puzzle.works(is_kept, wrapped(puzzle, shifts))
  }

  prove every left_out in clashing {
    any shifts: List<Int> { plan.meet_without(clashing, left_out, shifts) }
  } by {
    if plan.minimum_walks.position(left_out) is some(at) {
      prove is_kept[at]
      prove every shifts: List<Int> {
        if spares(puzzle, is_kept, at, shifts) { plan.meet_without(clashing, left_out, shifts) }
      } by {
        agrees_with_puzzle(plan, puzzle, shifts)
      }
    }
  }
}

// A transfer meets at some shifts exactly when it does in the plan whose lines have been moved.
proof fn moved_plan_meets(plan: Plan, moved: Plan, named: Map<Text, Int>, shifts: [Int]) {
  require moved.is_moved(plan, named), plan.names(named), shifts.size == named.size
  require every at, shift in shifts { named.value_at(at) == shift }
  claim every transfer, _ in plan.minimum_walks {
    plan.meets(transfer, shifts) == moved.meeting(transfer).meets(0)
  }

  prove every transfer, _ in plan.minimum_walks {
    plan.meets(transfer, shifts) == moved.meeting(transfer).meets(0)
  } by {
    meeting.only_lag_matters(
      moved.meeting(transfer),
      plan.meeting(transfer),
      named[transfer.from],
      named[transfer.to],
      0,
    )
  }
}

// Fitting's idea of a transfer that meets is the same as building's.
pub proof fn builds_if_all_meet(plan: Plan) {
  spec all_meet = every transfer, _ in plan.minimum_walks { plan.meeting(transfer).meets(0) }
  claim (plan.build() succeeds) == all_meet

  if plan.build() returns timetable {
    prove every transfer, _ in plan.minimum_walks { plan.meeting(transfer).meets(0) } by {
      fault_means_no_meeting(plan, transfer, timetable.transfers[transfer], timetable.lines)
    }
  } else if plan.build() fails CantMeet { pairs } {
    prove every transfer, found in pairs { not plan.meeting(transfer).meets(0) } by {
      fault_means_no_meeting(plan, transfer, found, plan.line_times())
    }
  }
}

proof fn fault_means_no_meeting(
  plan: Plan,
  transfer: Transfer,
  waits: Waits,
  times: Map<Text, LineTimes>,
) {
  require plan.has_times(times), plan.are_waits(waits, transfer, times)
  claim plan.meeting(transfer).meets(0) == not plan.is_at_fault(transfer, waits)

  meeting.waits_show_if_it_meets(
    plan.meeting(transfer),
    waits,
    times[transfer.from],
    times[transfer.to],
    plan.cycle,
  )
}

// At every stop, a fitted timetable has just the trains that the planner's figures describe, each
// moved by the shift that the planner is told.
pub proof fn every_train_moves_by_its_shift(plan: Plan, name: Text, stop: Str, time: Int) {
  require plan.lines.has(name)

  spec line = plan.lines[name]
  spec minute = time.floor_mod(plan.cycle)
  claim if plan.fit() returns fit {
    fit.timetable.lines.get(name) is some(times)
      and fit.shifts.get(name) is some(shift)
      and times.arrives(stop, minute) == line.train_arrives(stop, time - shift)
      and times.departs(stop, minute) == line.train_departs(stop, time - shift)
  }

  if plan.fit() returns fit {
    spec moved = plan.moved(fit.shifts).lines[name]
    spec times = fit.timetable.lines[name]
    lines.moves_every_train(moved, line, fit.shifts[name], stop, time)
    lines.lists_every_train(times, moved, stop, plan.cycle, time)
    if times.arrives(stop, minute) {
      lines.lists_only_arrivals(times, moved, stop, plan.cycle, time)
    }

    if times.departs(stop, minute) {
      lines.lists_only_trains(times, moved, stop, plan.cycle, time)
    }
  }
}
