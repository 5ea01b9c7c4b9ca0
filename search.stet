// Finds shifts that make a plan's transfers meet, or shows that there aren't any.
//
// Each line has a span of shifts that it may still take. The transfers narrow those spans. If a
// guess inside them doesn't work, one line's span is split in two, and each half is tried in turn.
// No shift is left out unless it can't work, so a poor guess or a poor split only costs time.
// Where the transfers form trees, trees.stet makes a guess that needs no splitting.

part trees, proofs/search

import ./leeway { Shift, Span, is_narrower, is_within }
import ./links { Link }

// A plan as numbers. Lines and transfers are known by their positions in it.
pub type Puzzle {
  pub readonly headways: List<Int>,
  pub readonly spans: List<Span>,
  pub readonly links: List<Link>,
}
  claim @headways.size == @spans.size and every headway in @headways { headway > 0 }
  claim every link in @links { is_link_of(link, @headways, @spans) }

// The transfer is between two of these lines, and has been tried at every lag that they can have.
pub spec fn is_link_of(link: Link, headways: [Int], spans: [Span]) -> Bool {
  knows_lags(link, spans)
    and headways.get(link.ends.from) == link.meeting.from.headway
    and headways.get(link.ends.to) == link.meeting.to.headway
}

spec fn knows_lags(link: Link, spans: [Span]) -> Bool {
  spans.get(link.ends.from) is some(from)
    and spans.get(link.ends.to) is some(to)
    and if link.ends.from == link.ends.to {
      link.known.has(0)
    } else {
      link.known.low <= to.low - from.high and to.high - from.low <= link.known.high
    }
}

pub fn Puzzle.new(
  take headways: List<Int>,
  take spans: List<Span>,
  take links: List<Link>,
) -> Puzzle {
  proved require headways.size == spans.size, every headway in headways { headway > 0 }
  proved require every link in links { is_link_of(link, headways, spans) }

  Puzzle { headways, spans, links }
}

// Whether these shifts make every transfer that's kept meet.
pub spec fn Puzzle.works(self, is_kept: [Bool], shifts: [Int]) -> Bool {
  is_kept.size == @links.size and every at, link in @links {
    if is_kept[at] { link.meets_with(shifts) }
  }
}

// What earlier searches of a puzzle have learned. It steers the next one, and rules nothing out.
pub type Hints {
  // The shifts to stay close to, which are the last that worked.
  guess: List<Shift>,

  // How often each transfer has lately caused a dead end. Splitting its lines first finds the next
  // one sooner, and keeps the search from trying every shift of lines that have nothing to do with
  // it.
  blame: List<F64>,
}

pub spec fn Hints.are_for(self, puzzle: Puzzle) -> Bool {
  @guess.size == puzzle.spans.size and @blame.size == puzzle.links.size
}

pub fn Hints.new(puzzle: Puzzle) -> Hints {
  claim result.are_for(puzzle)

  Hints { guess: List.filled(puzzle.spans.size, 0), blame: List.filled(puzzle.links.size, 1.0) }
}

// Has the next search start with this line where the planner put it.
pub fn Hints.try_unmoved(edit self, line: Size) {
  proved require line < @guess.size

  @guess[line] = 0
}

// Older blame fades back toward 1. The figures were chosen by running bench/main.stet.
fn Hints.note_dead_end(edit self, link: Size) {
  proved require link < @blame.size
  claim @guess == old @guess and @blame.size == old @blame.size

  for edit blame in @blame { blame = 1.0 + (blame - 1.0) * 0.995 }
  @blame[link] += 16.0
}

// Picks the line to decide next, which is one with much blame and a wide span. Returns none if
// every line is down to one shift.
fn Hints.busiest_line(self, spans: [Span], links_of: [List<Size>]) -> Size? {
  proved require links_of.size == spans.size
  proved require every links in links_of {
    every at in links { at < @blame.size }
  }

  claim if result is some(line) {
    line < spans.size and spans[line].low < spans[line].high
  } else {
    every span in spans { span.low == span.high }
  }

  var best: Size? = none, best_score = 0.0
  for line, span in spans {
    if span.width() == 0 { continue }
    var blame = 0.0
    for at in links_of[line] { blame += @blame[at] }
    score = blame * blame * F64(span.width())
    if best is none or score > best_score { (best, best_score) = (line, score) }
  }

  best
}

// A part of the search that's still to do. A line is stale if its span has changed since its
// transfers were last looked at.
type Branch { spans: List<Span>, is_stale: List<Bool> } where is_stale.size == spans.size

fn Branch.new(spans: [Span]) -> Branch {
  Branch { spans: copy spans, is_stale: List.filled(spans.size, true) }
}

fn Branch.width(self) -> Int { @spans.sum(span => span.high - span.low) }

fn Branch.set(edit self, line: Size, span: Span) {
  proved require line < @spans.size, @spans[line].low <= span.low, span.high <= @spans[line].high
  claim @spans == (old @spans).with_item_at(line, span)
  claim @total_width() == (old self).total_width() - (old @spans)[line].width() + span.width()

  if span == @spans[line] { return }
  @spans[line] = span
  @is_stale[line] = true
}

// Returns a shift from each span, such that every transfer that's kept meets, if there are any.
pub fn Puzzle.solve(self, is_kept: [Bool], spans: [Span], edit hints: Hints) -> List<Shift>? {
  proved require is_kept.size == @links.size, is_narrower(spans, @spans), hints.are_for(self)
  claim hints.are_for(self)
  claim if result is some(shifts) { is_within(shifts, spans) and @works(is_kept, shifts) }
  claim every shifts: List<Int> {
    if is_within(shifts, spans) and @works(is_kept, shifts) { result is not none }
  }

  links_of = @links_of_lines(is_kept)
  var start = Branch.new(spans)

  // Holding one line still spares the search from meeting each dead end again at every minute.
  if @can_turn(is_kept, spans) and hints.busiest_line(spans, links_of) is some(line) {
    shift = spans[line].nearest(hints.guess[line])
    start.set(line, Span.of(shift))
    prove every shifts: List<Int> {
      if is_within(shifts, spans) and @works(is_kept, shifts) {
        any turned: List<Int> { is_within(turned, start.spans) and @works(is_kept, turned) }
      }
    } by {
      can_hold_still(self, is_kept, spans, shifts, line, shift)
    }
  }

  @search(is_kept, start, start.width(), links_of, edit hints)
}

// Whether narrowing alone shows that the transfers can't all meet.
pub fn Puzzle.plainly_clashes(self) -> Bool {
  is_kept = List.filled(@links.size, true)
  var branch = Branch.new(@spans)
  @narrow(edit branch, branch.width(), @links_of_lines(is_kept), proof_only(is_kept)) is not none
}

// Tries the branch, and every part of it that narrowing doesn't rule out. `solve` says what it
// returns. The branch's spans are at most `width` wide in all.
//
// No Int could count a whole search's steps, and an importer has to see that it ends. So each call
// takes a batch of steps, and makes a call for each narrower branch that's left. A batch is enough
// to decide every line, which keeps the calls shallow.
fn Puzzle.search(
  self,
  is_kept: [Bool],
  start: Branch,
  width: Int,
  links_of: [List<Size>],
  edit hints: Hints,
) -> List<Shift>? {
  require 0 <= width < Int.max_value()
  decreases width
  proved require is_kept.size == @links.size, is_narrower(start.spans, @spans), hints.are_for(self)
  proved require @lists_kept(links_of, is_kept), start.total_width() <= width
  claim hints.are_for(self)
  claim if result is some(shifts) { is_within(shifts, start.spans) and @works(is_kept, shifts) }
  claim every shifts: List<Int> {
    if is_within(shifts, start.spans) and @works(is_kept, shifts) { result is not none }
  }

  var pending: List<Branch> = [start]
  for step in 0..width + 1 {
    invariant hints.are_for(self)
    invariant every branch in pending { is_narrower(branch.spans, start.spans) }
    invariant if step == 0 {
      pending == [start]
    } else {
      every branch in pending { branch.total_width() < width }
    }

    invariant every shifts: List<Int> {
      if is_within(shifts, start.spans) and @works(is_kept, shifts) {
        any branch in pending { is_within(shifts, branch.spans) }
      }
    }

    var branch = pending.pop() else return none
    if @narrow(edit branch, width, links_of, proof_only(is_kept)) is some(link) {
      hints.note_dead_end(link)
      continue
    }

    var guess = List.filled_by(@spans.size, line => branch.spans[line].nearest(hints.guess[line]))
    var is_found = @all_meet_at(is_kept, guess)
    if not is_found and step == 0 and @twigs(branch.spans, links_of) is some(twigs) {
      guess = @settle(twigs, branch.spans, guess, links_of, proof_only(is_kept)) else continue
      is_found = @all_meet_at(is_kept, guess)
    }

    if is_found {
      hints.guess = guess
      return guess
    }

    line = hints.busiest_line(branch.spans, links_of) else continue
    (near, far) = branch.split(line, guess[line])
    pending.push(far)
    pending.push(near)
  }

  for at, branch in reverse pending {
    invariant hints.are_for(self)
    invariant every shifts: List<Int> {
      if is_within(shifts, start.spans) and @works(is_kept, shifts) {
        any left in pending[..at] { is_within(shifts, left.spans) }
      }
    }

    // allow(deep-input): each level takes a whole batch of steps, and splits a span at least once.
    if @search(is_kept, branch, width - 1, links_of, edit hints) is some(shifts) { return shifts }
  }

  none
}

// Splits a line's span in two. The branch that has the shift comes first.
fn Branch.split(take self, line: Size, shift: Shift) -> (Branch, Branch) {
  proved require line < @spans.size, @spans[line].low < @spans[line].high
  claim max(result.0.total_width(), result.1.total_width()) < (old self).total_width()
  claim is_narrower(result.0.spans, old @spans) and is_narrower(result.1.spans, old @spans)
  claim every shifts: List<Int> {
    if is_within(shifts, old @spans) {
      is_within(shifts, result.0.spans) or is_within(shifts, result.1.spans)
    }
  }

  (near, far) = @spans[line].halves(shift)
  var other = copy self
  @set(line, near)
  other.set(line, far)
  (self, other)
}

// Lists the transfers that are kept, for each line.
fn Puzzle.links_of_lines(self, is_kept: [Bool]) -> List<List<Size>> {
  proved require is_kept.size == @links.size
  claim @lists_kept(result, is_kept)

  var links_of = List.filled(@spans.size, List<Size>())
  for at, link in @links {
    if not is_kept[at] { continue }
    links_of[link.ends.from].push(at)
    links_of[link.ends.to].push(at)
  }

  links_of
}

spec fn Puzzle.lists_kept(self, links_of: [List<Size>], is_kept: [Bool]) -> Bool {
  links_of.size == @spans.size and is_kept.size == @links.size and every links in links_of {
    every at in links { at < @links.size and is_kept[at] }
  }
}

// Whether every line that has a transfer is free to go right round its headway. Any shifts that
// work can then be turned round the clock together, until one line is wherever we like.
fn Puzzle.can_turn(self, is_kept: [Bool], spans: [Span]) -> Bool {
  proved require is_kept.size == @links.size, spans.size == @spans.size

  every at, link in @links {
    not is_kept[at]
      or (spans[link.ends.from].width() + 1 >= @headways[link.ends.from]
        and spans[link.ends.to].width() + 1 >= @headways[link.ends.to])
  }
}

// Trims shifts that can't work from the ends of the spans. Returns a transfer that can't meet in
// them, if it comes to one. The spans are at most `width` wide in all.
fn Puzzle.narrow(
  self,
  edit branch: Branch,
  width: Int,
  links_of: [List<Size>],
  is_kept: ProofOnly<List<Bool>>,
) -> Size? {
  proved require is_narrower(branch.spans, @spans), @lists_kept(links_of, is_kept)
  claim is_narrower(branch.spans, old branch.spans)
  claim branch.total_width() <= (old branch).total_width()
  claim if result is some(at) { at < @links.size }
  claim every shifts: List<Int> {
    if is_within(shifts, old branch.spans) and @works(is_kept, shifts) {
      result is none and is_within(shifts, branch.spans)
    }
  }

  // A pass only leaves a line stale if it has trimmed a shift.
  for _ in 0..=width {
    invariant @keeps_what_works(is_kept, branch.spans, old branch.spans)

    if not branch.is_stale.has(true) { break }
    for line, links in links_of {
      if not branch.is_stale[line] { continue }
      branch.is_stale[line] = false
      for at in links {
        if not branch.narrow_by(@links[at]) { return at }
      }
    }
  }

  none
}

spec fn Puzzle.keeps_what_works(self, is_kept: [Bool], spans: [Span], before: [Span]) -> Bool {
  is_narrower(spans, before) and every shifts: List<Int> {
    if is_within(shifts, before) and @works(is_kept, shifts) { is_within(shifts, spans) }
  }
}

// Returns false if the transfer can't meet in these spans.
fn Branch.narrow_by(edit self, link: Link) -> Bool {
  proved require knows_lags(link, @spans)
  claim is_narrower(@spans, old @spans) and @total_width() <= (old self).total_width()
  claim every shifts: List<Int> {
    if is_within(shifts, old @spans) and link.meets_with(shifts) {
      result and is_within(shifts, @spans)
    }
  }

  good = link.good_lags(link.ends.lags(@spans)) else return false
  from = @spans[link.ends.from]
  to = @spans[link.ends.to]
  new_from = from.between(to.low - good.high, to.high - good.low) else return false
  new_to = to.between(from.low + good.low, from.high + good.high) else return false
  @set(link.ends.from, new_from)
  @set(link.ends.to, new_to)
  true
}

fn Puzzle.all_meet_at(self, is_kept: [Bool], shifts: [Shift]) -> Bool {
  proved require is_kept.size == @links.size, is_within(shifts, @spans)
  claim result == @works(is_kept, shifts)

  every at, link in @links {
    not is_kept[at] or link.meets(shifts[link.ends.to] - shifts[link.ends.from])
  }
}
