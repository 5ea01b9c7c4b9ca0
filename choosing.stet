// Picks the answer that the planner asked for, by searching a puzzle again and again.

import ./leeway { Shift, Span, is_narrower, is_preferred, is_within, max_leeway, rank, wins_at }
import ./search { Hints, Puzzle }

// Each shift is in its line's span, and they make every transfer meet.
pub spec fn solves(puzzle: Puzzle, spans: [Span], shifts: [Int]) -> Bool {
  is_within(shifts, spans) and every link in puzzle.links { link.meets_with(shifts) }
}

// Of all the shifts that make every transfer meet, the order of the lines prefers these.
pub spec fn is_best(puzzle: Puzzle, shifts: [Int]) -> Bool {
  solves(puzzle, puzzle.spans, shifts) and every other: List<Int> {
    if solves(puzzle, puzzle.spans, other) { is_preferred(shifts, other) }
  }
}

// Returns the shifts that make every transfer meet and move the first line least, then the second,
// and so on. Returns none if no shifts make them all meet.
pub fn preferred_shifts(puzzle: Puzzle, edit hints: Hints) -> List<Shift>? {
  proved require hints.are_for(puzzle)
  claim hints.are_for(puzzle)
  claim if result is some(shifts) { is_best(puzzle, shifts) }
  claim every other: List<Int> {
    if solves(puzzle, puzzle.spans, other) { result is not none }
  }

  var spans = copy puzzle.spans
  var best = try solve_all(puzzle, spans, edit hints)
  for line in 0..spans.size {
    // The lines before this one are settled, and no shifts that work are better at any of them.
    invariant every done in 0..line { spans[done].low == spans[done].high }
    invariant every other: List<Int> {
      if solves(puzzle, puzzle.spans, other) {
        every done in 0..line { wins_at(best, other, done) }
      }
    }

    best = move_least(puzzle, spans, line, best, edit hints)
    spans[line] = Span.of(best[line])
  }

  best
}

// Starts from shifts that work, and returns some that move this line as little as the spans allow.
fn move_least(
  puzzle: Puzzle,
  spans: [Span],
  line: Size,
  take start: List<Shift>,
  edit hints: Hints,
) -> List<Shift> {
  proved require hints.are_for(puzzle), is_narrower(spans, puzzle.spans), line < spans.size
  proved require solves(puzzle, spans, start)
  claim hints.are_for(puzzle) and solves(puzzle, spans, result)
  claim every other: List<Int> {
    if solves(puzzle, spans, other) { rank(result[line]) <= rank(other[line]) }
  }

  var best = start
  for worst in reverse 0..2 * max_leeway {
    // Each pass finds a better shift, so there are passes enough to get from any shift to 0.
    invariant rank(best[line]) <= worst

    better = spans[line].better_than(best[line]) else break
    var narrowed = copy spans
    narrowed[line] = better
    hints.try_unmoved(line)
    best = solve_all(puzzle, narrowed, edit hints) else break
  }

  best
}

fn solve_all(puzzle: Puzzle, spans: [Span], edit hints: Hints) -> List<Shift>? {
  proved require hints.are_for(puzzle), is_narrower(spans, puzzle.spans)
  claim hints.are_for(puzzle) and if result is some(shifts) { solves(puzzle, spans, shifts) }
  claim every other: List<Int> {
    if solves(puzzle, spans, other) { result is not none }
  }

  puzzle.solve(List.filled(puzzle.links.size, true), spans, edit hints)
}

// Whether the first `count` transfers can all meet.
pub fn can_meet_first(puzzle: Puzzle, count: Size, edit hints: Hints) -> Bool {
  proved require hints.are_for(puzzle)
  claim hints.are_for(puzzle)
  claim result == any shifts: List<Int> { solves_first(puzzle, count, shifts) }

  is_kept = List.filled_by(puzzle.links.size, at => at < count)
  puzzle.solve(is_kept, puzzle.spans, edit hints) is not none
}

// Says which transfers are in the clash, given that the first `count` can't all meet. From the last
// to the first, each is dropped if the others that are left still can't.
pub fn clashing_links(puzzle: Puzzle, count: Size, edit hints: Hints) -> List<Bool> {
  proved require hints.are_for(puzzle), count <= puzzle.links.size
  proved require every shifts: List<Int> { not solves_first(puzzle, count, shifts) }
  claim is_clash(puzzle, result)
  claim every at, is_in in result {
    if is_in { at < count }
  }

  var is_kept = List.filled_by(puzzle.links.size, at => at < count)
  for at in reverse 0..count {
    // Dropping an earlier transfer never makes a later one that was kept unnecessary.
    invariant cant_all_meet(puzzle, is_kept) and every later in at..is_kept.size {
      if is_kept[later] { is_needed(puzzle, is_kept, later) }
    }

    is_kept[at] = false
    is_kept[at] = puzzle.solve(is_kept, puzzle.spans, edit hints) is not none
  }

  is_kept
}

// Each shift is in its line's span, and they make the first `count` transfers meet.
pub spec fn solves_first(puzzle: Puzzle, count: Int, shifts: [Int]) -> Bool {
  is_within(shifts, puzzle.spans) and every at, link in puzzle.links {
    if at < count { link.meets_with(shifts) }
  }
}

// The transfers that are kept can't all meet, and none of them could be dropped.
pub spec fn is_clash(puzzle: Puzzle, is_kept: [Bool]) -> Bool {
  cant_all_meet(puzzle, is_kept) and every at, is_in in is_kept {
    if is_in { is_needed(puzzle, is_kept, at) }
  }
}

spec fn cant_all_meet(puzzle: Puzzle, is_kept: [Bool]) -> Bool {
  is_kept.size == puzzle.links.size and every shifts: List<Int> {
    not (is_within(shifts, puzzle.spans) and puzzle.works(is_kept, shifts))
  }
}

// Dropping this transfer, when its turn comes, would let the others meet.
spec fn is_needed(puzzle: Puzzle, is_kept: [Bool], at: Int) -> Bool {
  any shifts: List<Int> { spares(puzzle, is_kept, at, shifts) }
}

// The shifts work for every transfer before this one, and for those after it that are kept.
pub spec fn spares(puzzle: Puzzle, is_kept: [Bool], spared: Int, shifts: [Int]) -> Bool {
  is_kept.size == puzzle.links.size
    and is_within(shifts, puzzle.spans)
    and every at, link in puzzle.links {
      if at < spared or (at > spared and is_kept[at]) { link.meets_with(shifts) }
    }
}
