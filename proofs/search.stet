// Why the search may hold one line still, and why it ends.

part of search

import ../meeting

// Turning shifts that work round the clock can bring one line to any shift in its span.
proof fn can_hold_still(
  puzzle: Puzzle,
  is_kept: [Bool],
  spans: List<Span>,
  shifts: List<Int>,
  held: Size,
  shift: Shift,
) {
  require spans.size == puzzle.spans.size, held < spans.size, spans[held].has(shift)
  require is_within(shifts, spans), puzzle.works(is_kept, shifts), puzzle.can_turn(is_kept, spans)
  claim any turned: List<Int> {
    is_within(turned, spans) and turned[held] == shift and puzzle.works(is_kept, turned)
  }

  spec turn = shift - shifts[held]
  spec turned = range_list(0, spans.size)
    .map(line => spans[line].wrap(shifts[line] + turn, puzzle.headways[line]))
  prove every at, link in puzzle.links {
    if is_kept[at] { link.meets_with(turned) }
  } by {
    spec from = link.ends.from
    spec to = link.ends.to
    meeting.repeats(
      link.meeting,
      shifts[to] - shifts[from],
      turned[from] - (shifts[from] + turn),
      turned[to] - (shifts[to] + turn),
    )
  }
}

// These get smaller as the search goes on, which shows that it ends.
spec fn Branch.total_width(self) -> Int { @spans.sum(span => span.high - span.low) }

spec fn Branch.narrowing_left(self) -> Int {
  @total_width() + @is_stale.count(is_stale => is_stale)
}

spec fn Branch.search_left(self) -> Int {
  claim result > 0

  3.power(@total_width())
}

proof fn splitting_leaves_less(whole: Branch, near: Branch, far: Branch) {
  require near.total_width() < whole.total_width(), far.total_width() < whole.total_width()
  claim near.search_left() + far.search_left() < whole.search_left()

  power_grows(near.total_width(), whole.total_width())
  power_grows(far.total_width(), whole.total_width())
}

proof fn power_grows(small: Int, large: Int) {
  require 0 <= small < large
  claim 3 * 3.power(small) <= 3.power(large)
}
