// Steers the search, by saying which shifts to guess and which line to split.

part of search

// What earlier searches of a puzzle have learned. It steers the next one, and rules nothing out.
pub type Hints {
  // The shifts to stay close to, which are the last that worked.
  guess: List<Shift>,

  // How often each transfer has lately caused a dead end. Splitting its lines first finds the next
  // one sooner, and keeps the search from trying every shift of lines that have nothing to do with
  // it.
  blame: List<F64>,
}

pub spec fn Hints.are_for(self, puzzle: Puzzle) -> Bool {
  @guess.size == puzzle.spans.size and @blame.size == puzzle.links.size
}

pub fn Hints.new(puzzle: Puzzle) -> Hints {
  claim result.are_for(puzzle)

  Hints { guess: List.filled(puzzle.spans.size, 0), blame: List.filled(puzzle.links.size, 1.0) }
}

// Has the next search start from these shifts, which worked.
fn Hints.stay_near(edit self, shifts: [Shift]) { @guess = copy shifts }

// Has the next search start with this line where the planner put it.
pub fn Hints.try_unmoved(edit self, line: Size) {
  proved require line < @guess.size

  @guess[line] = 0
}

// Older blame fades back toward 1. The figures were chosen by running bench/hubs_and_regions.stet.
fn Hints.note_dead_end(edit self, link: Size) {
  proved require link < @blame.size
  claim @guess == old @guess and @blame.size == old @blame.size

  for edit blame in @blame { blame = 1.0 + (blame - 1.0) * 0.995 }
  @blame[link] += 16.0
}

// Picks the line to decide next, which is one with much blame and a wide span. Returns none if
// every line is down to one shift.
fn Hints.busiest_line(self, spans: [Span], links_of: [List<Size>]) -> Size? {
  proved require links_of.size == spans.size
  proved require every links in links_of {
    every at in links { at < @blame.size }
  }

  claim if result is some(line) {
    line < spans.size and spans[line].low < spans[line].high
  } else {
    every span in spans { span.low == span.high }
  }

  var best: Size? = none, best_score = 0.0
  for line, span in spans {
    if span.width() == 0 { continue }
    var blame = 0.0
    for at in links_of[line] { blame += @blame[at] }
    score = blame * blame * F64(span.width())
    if best is none or score > best_score { (best, best_score) = (line, score) }
  }

  best
}
