// Why the search may hold one line still.

part of search

import ./meeting

// Turning shifts that work round the clock can bring one line to any shift in its span.
proof fn can_hold_still(
  puzzle: Puzzle,
  is_kept: [Bool],
  spans: List<Span>,
  shifts: List<Int>,
  held: Size,
  shift: Shift,
) {
  require spans.size == puzzle.spans.size, held < spans.size, spans[held].has(shift)
  require is_within(shifts, spans), puzzle.works(is_kept, shifts), puzzle.can_turn(is_kept, spans)
  claim any turned: List<Int> {
    is_within(turned, spans) and turned[held] == shift and puzzle.works(is_kept, turned)
  }

  spec turn = shift - shifts[held]
  spec turned = range_list(0, spans.size)
    .map(line => spans[line].wrap(shifts[line] + turn, puzzle.headways[line]))
  prove every at, link in puzzle.links {
    if is_kept[at] { link.meets_with(turned) }
  } by {
    spec from = link.ends.from
    spec to = link.ends.to
    meeting.repeats(
      link.meeting,
      shifts[to] - shifts[from],
      turned[from] - (shifts[from] + turn),
      turned[to] - (shifts[to] + turn),
    )
  }
}
