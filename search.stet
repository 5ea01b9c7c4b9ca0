// Finds shifts that make a plan's transfers meet, or shows that there aren't any.
//
// Each line has a span of shifts that it may still take. The transfers narrow those spans. If a
// guess inside them doesn't work, one line's span is split in two, and each half is tried in turn.
// No shift is left out unless it can't work, so a poor guess or a poor split only costs time.

import ./leeway { Shift, Span }
import ./links { Link }

// A plan as numbers. Lines and transfers are known by their positions in it.
pub type Puzzle { pub readonly spans: List<Span>, pub readonly links: List<Link> }

pub fn Puzzle.new(take spans: List<Span>, take links: List<Link>) -> Puzzle {
  Puzzle { spans, links }
}

// What earlier searches of a puzzle have learned. It steers the next one, and rules nothing out.
pub type Hints {
  // The shifts to stay close to, which are the last that worked.
  guess: List<Shift>,

  // How often each transfer has lately caused a dead end. Splitting its lines first finds the next
  // one sooner, and keeps the search from trying every shift of lines that have nothing to do with
  // it.
  blame: List<Blame>,
  dead_ends: Int where 0 <= it < dead_ends_to_fade,
}

type Blame = Int where 1 <= it <= 4 * dead_ends_to_fade * blame_for_dead_end

const blame_for_dead_end = 16
const dead_ends_to_fade = 128

pub fn Hints.new(puzzle: Puzzle) -> Hints {
  Hints {
    guess: List.filled(puzzle.spans.size, 0),
    blame: List.filled(puzzle.links.size, 1),
    dead_ends: 0,
  }
}

// Has the next search start with this line where the planner put it.
pub fn Hints.try_unmoved(edit self, line: Size) { @guess[line] = 0 }

fn Hints.note_dead_end(edit self, link: Size) {
  @blame[link] += blame_for_dead_end
  if @dead_ends + 1 < dead_ends_to_fade {
    @dead_ends += 1
    return
  }

  @dead_ends = 0
  for edit blame in @blame { blame = (blame + 1) / 2 }
}

// A part of the search that's still to do. A line is stale if its span has changed since its
// transfers were last looked at.
type Branch { spans: List<Span>, is_stale: List<Bool> }

fn Branch.set(edit self, line: Size, span: Span) {
  if span == @spans[line] { return }
  @spans[line] = span
  @is_stale[line] = true
}

// Returns a shift from each span, such that every transfer that's kept meets, if there are any.
pub fn Puzzle.solve(self, is_kept: [Bool], spans: [Span], edit hints: Hints) -> List<Shift>? {
  links_of = @links_of_lines(is_kept)
  var pending: List<Branch> = [
    Branch { spans: copy spans, is_stale: List.filled(spans.size, true) },
  ]
  while pending.pop() is some(next) {
    var branch = next
    if @narrow(edit branch, links_of) is some(link) {
      hints.note_dead_end(link)
      continue
    }

    shifts = List.filled_by(spans.size, line => branch.spans[line].nearest(hints.guess[line]))
    if @all_meet_at(is_kept, shifts) {
      hints.guess = shifts
      return shifts
    }

    line = @line_to_split(is_kept, branch.spans, shifts, hints.blame) else continue
    (near, far) = branch.spans[line].halves(shifts[line])
    for half in [far, near] {
      var part = copy branch
      part.set(line, half)
      pending.push(part)
    }
  }

  none
}

// Lists the transfers that are kept, for each line.
fn Puzzle.links_of_lines(self, is_kept: [Bool]) -> List<List<Size>> {
  var links_of = List.filled(@spans.size, List<Size>())
  for at, link in @links {
    if not is_kept[at] { continue }
    links_of[link.ends.from].push(at)
    links_of[link.ends.to].push(at)
  }

  links_of
}

// Trims shifts that can't work from the ends of the spans. Returns a transfer that can't meet in
// them, if it comes to one.
fn Puzzle.narrow(self, edit branch: Branch, links_of: [List<Size>]) -> Size? {
  while branch.is_stale.find(true) is some(line) {
    branch.is_stale[line] = false
    for at in links_of[line] {
      if not branch.narrow_by(@links[at]) { return at }
    }
  }

  none
}

// Returns false if the transfer can't meet in these spans.
fn Branch.narrow_by(edit self, link: Link) -> Bool {
  good = link.good_lags(link.ends.lags(@spans)) else return false
  from = @spans[link.ends.from]
  to = @spans[link.ends.to]
  new_from = from.between(to.low - good.high, to.high - good.low) else return false
  new_to = to.between(from.low + good.low, from.high + good.high) else return false
  @set(link.ends.from, new_from)
  @set(link.ends.to, new_to)
  true
}

fn Puzzle.all_meet_at(self, is_kept: [Bool], shifts: [Shift]) -> Bool {
  every at, link in @links {
    not is_kept[at] or link.meets(shifts[link.ends.to] - shifts[link.ends.from])
  }
}

// Picks a line of a transfer that doesn't meet at these shifts. It favors one with a wide span and
// much blame. Returns none if no such line has another shift to take.
fn Puzzle.line_to_split(
  self,
  is_kept: [Bool],
  spans: [Span],
  shifts: [Shift],
  blame: [Blame],
) -> Size? {
  var total = List.filled(spans.size, 0), is_at_fault = List.filled(spans.size, false)
  for at, link in @links {
    if not is_kept[at] { continue }
    total[link.ends.from] += blame[at]
    total[link.ends.to] += blame[at]
    if not link.meets(shifts[link.ends.to] - shifts[link.ends.from]) {
      is_at_fault[link.ends.from] = true
      is_at_fault[link.ends.to] = true
    }
  }

  var best: Size? = none, best_score = 0
  for line, span in spans {
    score = total[line] * span.width()
    if is_at_fault[line] and score > best_score { (best, best_score) = (line, score) }
  }

  best
}
