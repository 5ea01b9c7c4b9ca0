// Finds shifts that make a plan's transfers meet, or shows that there aren't any.
//
// Each line has a span of shifts that it may still take. The transfers narrow those spans. If a
// guess inside them doesn't work, one line's span is split in two, and each half is tried in turn.
// No shift is left out unless it can't work, so a poor guess or a poor split only costs time.

import ./leeway { Shift, Span }
import ./links { Link }

// A plan as numbers. Lines and transfers are known by their positions in it.
pub type Puzzle {
  headways: List<Int>,
  pub readonly spans: List<Span>,
  pub readonly links: List<Link>,
}

pub fn Puzzle.new(
  take headways: List<Int>,
  take spans: List<Span>,
  take links: List<Link>,
) -> Puzzle {
  Puzzle { headways, spans, links }
}

// What earlier searches of a puzzle have learned. It steers the next one, and rules nothing out.
pub type Hints {
  // The shifts to stay close to, which are the last that worked.
  guess: List<Shift>,

  // How often each transfer has lately caused a dead end. Splitting its lines first finds the next
  // one sooner, and keeps the search from trying every shift of lines that have nothing to do with
  // it.
  blame: List<F64>,
}

pub fn Hints.new(puzzle: Puzzle) -> Hints {
  Hints { guess: List.filled(puzzle.spans.size, 0), blame: List.filled(puzzle.links.size, 1.0) }
}

// Has the next search start with this line where the planner put it.
pub fn Hints.try_unmoved(edit self, line: Size) { @guess[line] = 0 }

// Older blame fades back toward 1. The figures were chosen by running bench/main.stet.
fn Hints.note_dead_end(edit self, link: Size) {
  for edit blame in @blame { blame = 1.0 + (blame - 1.0) * 0.995 }
  @blame[link] += 16.0
}

// Picks the line to decide next, which is one with much blame and a wide span. Returns none if
// every line is down to one shift.
fn Hints.busiest_line(self, spans: [Span], links_of: [List<Size>]) -> Size? {
  var best: Size? = none, best_score = 0.0
  for line, span in spans {
    if span.width() == 0 { continue }
    var blame = 0.0
    for at in links_of[line] { blame += @blame[at] }
    score = blame * blame * F64(span.width())
    if best is none or score > best_score { (best, best_score) = (line, score) }
  }

  best
}

// A part of the search that's still to do. A line is stale if its span has changed since its
// transfers were last looked at.
type Branch { spans: List<Span>, is_stale: List<Bool> }

fn Branch.set(edit self, line: Size, span: Span) {
  if span == @spans[line] { return }
  @spans[line] = span
  @is_stale[line] = true
}

// Returns a shift from each span, such that every transfer that's kept meets, if there are any.
pub fn Puzzle.solve(self, is_kept: [Bool], spans: [Span], edit hints: Hints) -> List<Shift>? {
  links_of = @links_of_lines(is_kept)
  var start = Branch { spans: copy spans, is_stale: List.filled(spans.size, true) }

  // Holding one line still spares the search from meeting each dead end again at every minute.
  if @can_turn(is_kept, spans) and hints.busiest_line(spans, links_of) is some(line) {
    start.set(line, Span.of(spans[line].nearest(hints.guess[line])))
  }

  var pending: List<Branch> = [start]
  while pending.pop() is some(next) {
    var branch = next
    if @narrow(edit branch, links_of) is some(link) {
      hints.note_dead_end(link)
      continue
    }

    shifts = List.filled_by(spans.size, line => branch.spans[line].nearest(hints.guess[line]))
    if @all_meet_at(is_kept, shifts) {
      hints.guess = shifts
      return shifts
    }

    line = hints.busiest_line(branch.spans, links_of) else continue
    (near, far) = branch.spans[line].halves(shifts[line])
    for half in [far, near] {
      var part = copy branch
      part.set(line, half)
      pending.push(part)
    }
  }

  none
}

// Lists the transfers that are kept, for each line.
fn Puzzle.links_of_lines(self, is_kept: [Bool]) -> List<List<Size>> {
  var links_of = List.filled(@spans.size, List<Size>())
  for at, link in @links {
    if not is_kept[at] { continue }
    links_of[link.ends.from].push(at)
    links_of[link.ends.to].push(at)
  }

  links_of
}

// Whether every line that has a transfer is free to go right round its headway. Any shifts that
// work can then be turned round the clock together, until one line is wherever we like.
fn Puzzle.can_turn(self, is_kept: [Bool], spans: [Span]) -> Bool {
  every at, link in @links {
    not is_kept[at]
      or (spans[link.ends.from].width() + 1 >= @headways[link.ends.from]
        and spans[link.ends.to].width() + 1 >= @headways[link.ends.to])
  }
}

// Trims shifts that can't work from the ends of the spans. Returns a transfer that can't meet in
// them, if it comes to one.
fn Puzzle.narrow(self, edit branch: Branch, links_of: [List<Size>]) -> Size? {
  while branch.is_stale.has(true) {
    for line, links in links_of {
      if not branch.is_stale[line] { continue }
      branch.is_stale[line] = false
      for at in links {
        if not branch.narrow_by(@links[at]) { return at }
      }
    }
  }

  none
}

// Returns false if the transfer can't meet in these spans.
fn Branch.narrow_by(edit self, link: Link) -> Bool {
  good = link.good_lags(link.ends.lags(@spans)) else return false
  from = @spans[link.ends.from]
  to = @spans[link.ends.to]
  new_from = from.between(to.low - good.high, to.high - good.low) else return false
  new_to = to.between(from.low + good.low, from.high + good.high) else return false
  @set(link.ends.from, new_from)
  @set(link.ends.to, new_to)
  true
}

fn Puzzle.all_meet_at(self, is_kept: [Bool], shifts: [Shift]) -> Bool {
  every at, link in @links {
    not is_kept[at] or link.meets(shifts[link.ends.to] - shifts[link.ends.from])
  }
}
