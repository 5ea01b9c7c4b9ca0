// Picks the answer that the planner asked for, by searching a puzzle again and again.

import ./leeway { Shift, Span }
import ./search { Hints, Puzzle }

// Returns the shifts that make every transfer meet and move the first line least, then the second,
// and so on. Returns none if no shifts make them all meet.
pub fn preferred_shifts(puzzle: Puzzle, edit hints: Hints) -> List<Shift>? {
  all = List.filled(puzzle.links.size, true)
  var spans = copy puzzle.spans
  var best = try puzzle.solve(all, spans, edit hints)
  for line in 0..spans.size {
    while spans[line].better_than(best[line]) is some(better) {
      spans[line] = better
      hints.try_unmoved(line)
      best = puzzle.solve(all, spans, edit hints) else break
    }

    spans[line] = Span.of(best[line])
  }

  best
}

// Says which transfers are in the clash, for a puzzle whose transfers can't all meet. From the last
// to the first, each is dropped if the others that are left still can't.
pub fn clashing_links(puzzle: Puzzle, edit hints: Hints) -> List<Bool> {
  var is_kept = List.filled(puzzle.links.size, true)
  for at in reverse 0..is_kept.size {
    is_kept[at] = false
    is_kept[at] = puzzle.solve(is_kept, puzzle.spans, edit hints) is not none
  }

  is_kept
}
