// Moves a plan's lines within their leeways until every transfer meets.

part of clockface

import ./choosing { clashing_links, preferred_shifts }
import ./leeway { Shift, Span }
import ./links { Ends, Link }
import ./meeting { Meeting }
import ./search { Hints, Puzzle }

// How many minutes later each line runs, in the order that they were added, and the timetable that
// they then make. A negative shift is earlier.
pub type Fit { pub readonly shifts: Map<Text, Int>, pub readonly timetable: Timetable }

// Transfers that can't all meet, whatever the shifts, but could with any one of them left out.
// They're in the order that they were listed.
pub data Clash { transfers: List<Transfer> }

Clash is Shown {
  fn text(self) -> Text {
    var report = "no shifts let all of these meet:"
    for transfer in @transfers { report.add("\n{transfer}") }
    report
  }
}

// Moves each line within its leeway so that every transfer meets, or fails with a clash if no
// shifts do that. It moves the first line as little as it can, with later before earlier on a tie,
// then the second line, and so on. It never gives up, so a tangled plan may take very long.
pub fn Plan.fit(self) -> Fit fails Clash {
  puzzle = @puzzle()
  var hints = Hints.new(puzzle)
  shifts = preferred_shifts(puzzle, edit hints)
    else fail Clash { transfers: @listed_where(clashing_links(puzzle, edit hints)) }

  timetable = @moved(shifts).build() catch _ { panic("the shifts make every transfer meet") }
  Fit { shifts: @by_name(shifts), timetable }
}

fn Plan.puzzle(self) -> Puzzle {
  spans = @lines.map((name, line) => @leeway(name).span(line.headway))
  links = @minimum_walks.map((transfer, walk) => @link(transfer, walk, spans))
  Puzzle.new(@lines.map((_, line) => line.headway), spans, links)
}

// A line with no leeway stays where it is.
fn Plan.leeway(self, line: Str) -> Leeway {
  @leeways.get(line) else Leeway { earlier: 0, later: 0 }
}

// Tries a transfer at each lag that the spans allow, by the rules that `build` uses.
fn Plan.link(self, transfer: Transfer, minimum_walk: Int, spans: [Span]) -> Link {
  ends = Ends { from: @position(transfer.from), to: @position(transfer.to) }
  known = ends.lags(spans)
  from = @lines[transfer.from].times(@cycle)
  to = @lines[transfer.to]

  // Moving either line by its headway changes nothing, so the answers repeat.
  period = min(from.headway, to.headway)
  var meets = List<Bool>()
  for at in 0..known.high - known.low + 1 {
    if at >= period {
      meets.push(meets[at - period])
      continue
    }

    waits = @waits_between(transfer, minimum_walk, from, to.moved(known.low + at).times(@cycle))
    meets.push(not @is_at_fault(transfer, waits))
  }

  Link.new(proof_only(@meeting(transfer)), ends, known, meets)
}

fn Plan.position(self, line: Str) -> Size {
  proved require @lines.has(line)

  @lines.position(line) else never
}

// Returns the plan with each line moved by its shift.
fn Plan.moved(self, shifts: [Shift]) -> Plan {
  var moved = Map<Text, Line>()
  for at, shift in shifts { moved[@lines.key_at(at)] = @lines.value_at(at).moved(shift) }
  Plan { ..self, lines: moved }
}

fn Plan.by_name(self, shifts: [Shift]) -> Map<Text, Int> {
  var named = Map<Text, Int>()
  for at, shift in shifts { named[@lines.key_at(at)] = shift }
  named
}

fn Plan.listed_where(self, is_kept: [Bool]) -> List<Transfer> {
  var kept = List<Transfer>()
  for at in 0..is_kept.size {
    if is_kept[at] { kept.push(@minimum_walks.key_at(at)) }
  }

  kept
}

// What the planner gave for a listed transfer.
spec fn Plan.meeting(self, transfer: Transfer) -> Meeting {
  require @minimum_walks.has(transfer)

  Meeting {
    from: @lines[transfer.from],
    to: @lines[transfer.to],
    hub: transfer.hub,
    minimum_walk: @minimum_walks[transfer],
    longest_wait: @longest_waits.get(transfer),
    is_allowed_short: @allowed_short.has(transfer),
  }
}
