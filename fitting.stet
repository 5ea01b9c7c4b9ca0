// Moves a plan's lines within their leeways until every transfer meets.

part of clockface

import ./groups
import ./leeway { Shift, Span, is_preferred }
import ./links { Ends, Link }
import ./proofs/meeting { Meeting }
import ./search { Puzzle, is_link_of }

// How many minutes later each line runs, in the order that they were added, and the timetable that
// they then make. A negative shift is earlier.
pub type Fit { pub readonly shifts: Map<Text, Int>, pub readonly timetable: Timetable }

// Transfers that can't all meet, whatever the shifts, but could with any one of them left out.
// They're in the order that they were listed.
pub data Clash { transfers: List<Transfer> }

Clash is Shown {
  fn text(self) -> Text {
    var report = "no shifts let all of these meet:"
    for transfer in @transfers { report.add("\n{transfer}") }
    report
  }
}

// Moves each line within its leeway so that every transfer meets, or fails with a clash if no
// shifts do that. It moves the first line as little as it can, with later before earlier on a tie,
// then the second line, and so on. It never gives up, so a tangled plan may take very long.
pub fn Plan.fit(self) -> Fit fails Clash {
  // Each line has a shift, and the timetable is the one that `build` gives for lines moved that
  // far.
  claim if succeeds { @names(result.shifts) }
  claim if succeeds { identical(result.timetable, @moved(result.shifts).build()) }

  // No line moves further than the planner said that it may. This goes by the lines' names and uses
  // no spec function, so that a slip in `is_fitted_by` below couldn't hide a shift that's too far.
  claim if succeeds {
    every name, shift in result.shifts {
      if @leeways.get(name) is some(given) {
        -given.earlier <= shift <= given.later
      } else {
        shift == 0
      }
    }
  }

  // No transfer is dropped to make the rest meet. Nobody is sent to a train that they can't walk
  // to, unless the marked call allowed that, and nobody waits for more than the longest wait.
  claim if succeeds {
    every transfer, walk in @minimum_walks {
      result.timetable.transfers.get(transfer) is some(found)
        and not found.connections.is_empty()
        and every connection in found.connections {
          (@allowed_short.has(transfer) or connection.wait >= walk)
            and if @longest_waits.get(transfer) is some(longest) { connection.wait <= longest }
        }
    }
  }

  // If any shifts work, it succeeds, with the ones that the order of the lines prefers.
  claim if succeeds { @is_fitted_by(result.in_order()) }
  claim every other: List<Int> {
    if @is_fitted_by(other) { succeeds and is_preferred(result.in_order(), other) }
  }

  // A clash has listed transfers, in the order listed, and they can't all meet.
  claim if fails Clash { transfers } {
    @are_listed_in_order(transfers) and @cant_all_meet(transfers)
  }

  // Leave any one out, and the rest can meet, even along with all that were listed before that one.
  // Only one set is like that, which is what's left after dropping from the last to the first.
  claim if fails Clash { transfers } {
    every left_out in transfers {
      any shifts: List<Int> { @meet_without(transfers, left_out, shifts) }
    }
  }

  claim terminates

  puzzle = @puzzle()
  best = match groups.answer(puzzle) {
    :shifts(found) => found
    :clash(is_kept) => {
      clashing = @listed_where(is_kept)
      proof clash_carries_over(self, puzzle, is_kept, clashing)
      fail Clash { transfers: clashing }
    }
  }

  proof preference_carries_over(self, puzzle, best)
  shifts = @by_name(best)
  moved = @moved(shifts)
  proof moved_plan_meets(self, moved, shifts, best)
  proof builds_if_all_meet(moved)
  timetable = moved.build() catch _ { never }
  Fit { shifts, timetable }
}

fn Plan.puzzle(self) -> Puzzle {
  claim @is_posed_by(result)

  headways = List.filled_by(@lines.size, at => @lines.value_at(at).headway)
  spans = List.filled_by(@lines.size, at => @leeway(@lines.key_at(at)).span(headways[at]))
  links = List.filled_by(@minimum_walks.size, at => @link(@minimum_walks.key_at(at), spans))
  Puzzle.new(headways, spans, links)
}

// A line with no leeway stays where it is.
fn Plan.leeway(self, line: Str) -> Leeway {
  @leeways.get(line) else Leeway { earlier: 0, later: 0 }
}

// Tries a transfer at each lag that the spans allow.
fn Plan.link(self, transfer: Transfer, spans: [Span]) -> Link {
  proved require @minimum_walks.has(transfer), spans.size == @lines.size
  claim @is_link_for(result, transfer) and result.known == result.ends.lags(spans)

  from = @lines.position(transfer.from) else never
  to = @lines.position(transfer.to) else never
  ends = Ends { from, to }
  known = ends.lags(spans)

  // Moving either line by its headway changes nothing, so the answers repeat.
  period = min(@lines[transfer.from].headway, @lines[transfer.to].headway)
  arriving = @lines[transfer.from].times(@cycle)
  var meets = List<Bool>()
  for at in 0..known.high - known.low + 1 {
    invariant meets.size == at

    // An answer that's repeated is as right as one that's worked out.
    invariant every i, is_good in meets { is_good == @meeting(transfer).meets(known.low + i) }

    proof meeting.repeats_after_headway(@meeting(transfer), known.low + at, period)
    meets.push(
      if at < period { @meets_at(transfer, arriving, known.low + at) } else { meets[at - period] }
    )
  }

  Link.new(proof_only(@meeting(transfer)), ends, known, meets)
}

// Whether a transfer meets once its second line has moved by `lag`, by the rules that `build` uses.
fn Plan.meets_at(self, transfer: Transfer, from: LineTimes, lag: Int) -> Bool {
  proved require @minimum_walks.has(transfer), from.follows(@lines[transfer.from], @cycle)
  claim result == @meeting(transfer).meets(lag)

  moved = @lines[transfer.to].moved(lag)
  to = moved.times(@cycle)
  proof lines.has_a_departure(to, moved, transfer.hub, @cycle)
  waits = @waits_between(transfer, @minimum_walks[transfer], from, to)

  spec after = Meeting { ..@meeting(transfer), to: moved }
  proof meeting.waits_show_if_it_meets(after, waits, from, to, @cycle)
  proof meeting.only_lag_matters(after, @meeting(transfer), 0, lag, 0)
  not @is_at_fault(transfer, waits)
}

fn Plan.by_name(self, shifts: [Shift]) -> Map<Text, Int> {
  proved require shifts.size == @lines.size
  claim @names(result) and every at, shift in shifts { result.value_at(at) == shift }

  var named = Map<Text, Int>()
  for at, shift in shifts {
    invariant named.size == at
    invariant every i in 0..at {
      named.key_at(i) == @lines.key_at(i) and named.value_at(i) == shifts[i]
    }

    named[@lines.key_at(at)] = shift
  }

  named
}

// Returns the plan with each line moved by its shift, and nothing else changed.
fn Plan.moved(self, shifts: Map<Text, Int>) -> Plan {
  proved require @names(shifts)
  claim result.is_moved(self, shifts)

  var moved = Map<Text, Line>()
  for name, line in @lines {
    invariant moved.size + _rest.size() == @lines.size
    invariant every done, _ in moved { @lines.has(done) and not _rest.has(done) }
    invariant every done, given in @lines {
      _rest.has(done)
        or (moved.get(done) is some(found)
          and found.is_moved(given, shifts[done])
          and found.first_departure >= 0)
    }

    moved[name] = line.moved(shifts[name])
  }

  Plan { ..self, lines: moved }
}

fn Plan.listed_where(self, is_kept: [Bool]) -> List<Transfer> {
  proved require is_kept.size == @minimum_walks.size
  claim @are_listed_in_order(result)
  claim every at, is_in in is_kept { result.has(@minimum_walks.key_at(at)) == is_in }

  var kept = List<Transfer>()
  for at, is_in in is_kept {
    invariant every transfer in kept { @minimum_walks.position(transfer) is some(i) and i < at }
    invariant every i in 0..at { kept.has(@minimum_walks.key_at(i)) == is_kept[i] }

    if is_in { kept.push(@minimum_walks.key_at(at)) }
  }

  kept
}

// The shifts, in the order of the lines. Every list of shifts below is in that order too.
spec fn Fit.in_order(self) -> [Int] { @shifts.entry_list().map(entry => entry.value) }

// There's a shift for each line, in the order that they were added.
spec fn Plan.names(self, shifts: Map<Text, Int>) -> Bool {
  shifts.size == @lines.size
    and every at in 0..@lines.size { shifts.key_at(at) == @lines.key_at(at) }
}

// Each line's shift is within its leeway.
spec fn Plan.allows(self, shifts: [Int]) -> Bool {
  shifts.size == @lines.size and every at, shift in shifts {
    if @leeways.get(@lines.key_at(at)) is some(given) {
      -given.earlier <= shift <= given.later
    } else {
      shift == 0
    }
  }
}

// The transfer is listed, and meets when each line is moved by its shift.
spec fn Plan.meets(self, transfer: Transfer, shifts: [Int]) -> Bool {
  @minimum_walks.has(transfer)
    and shifts.size == @lines.size
    and @lines.position(transfer.from) is some(from)
    and @lines.position(transfer.to) is some(to)
    and @meeting(transfer).meets(shifts[to] - shifts[from])
}

spec fn Plan.is_fitted_by(self, shifts: [Int]) -> Bool {
  @allows(shifts) and every transfer, _ in @minimum_walks { @meets(transfer, shifts) }
}

spec fn Plan.cant_all_meet(self, transfers: [Transfer]) -> Bool {
  every shifts: List<Int> {
    if @allows(shifts) {
      any transfer in transfers { not @meets(transfer, shifts) }
    }
  }
}

// The shifts are allowed, and work for all of these transfers but one, and for all that were listed
// before that one.
spec fn Plan.meet_without(self, transfers: [Transfer], left_out: Transfer, shifts: [Int]) -> Bool {
  @allows(shifts)
    and (every transfer in transfers { transfer == left_out or @meets(transfer, shifts) })
    and every transfer, _ in @minimum_walks {
      if @is_listed_before(transfer, left_out) { @meets(transfer, shifts) }
    }
}

spec fn Plan.is_listed_before(self, first: Transfer, second: Transfer) -> Bool {
  @minimum_walks.position(first) is some(i) and @minimum_walks.position(second) is some(j) and i < j
}

spec fn Plan.are_listed_in_order(self, transfers: [Transfer]) -> Bool {
  (every transfer in transfers { @minimum_walks.has(transfer) })
    and every at in 1..transfers.size { @is_listed_before(transfers[at - 1], transfers[at]) }
}

// This is the given plan, with nothing changed but that each line has moved by its shift.
spec fn Plan.is_moved(self, given: Plan, shifts: Map<Text, Int>) -> Bool {
  @cycle == given.cycle
    and identical(@minimum_walks, given.minimum_walks)
    and identical(@longest_waits, given.longest_waits)
    and identical(@allowed_short, given.allowed_short)
    and @lines.size == given.lines.size
    and every name, line in given.lines {
      @lines.get(name) is some(found)
        and shifts.get(name) is some(shift)
        and found.is_moved(line, shift)
    }
}

// What the planner gave for a listed transfer.
spec fn Plan.meeting(self, transfer: Transfer) -> Meeting {
  require @minimum_walks.has(transfer)

  Meeting {
    from: @lines[transfer.from],
    to: @lines[transfer.to],
    hub: transfer.hub,
    minimum_walk: @minimum_walks[transfer],
    longest_wait: @longest_waits.get(transfer),
    is_allowed_short: @allowed_short.has(transfer),
  }
}
