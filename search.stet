// Finds shifts that make a plan's transfers meet, or shows that there aren't any.
//
// Each line has a span of shifts that it may still take. The transfers narrow those spans. If a
// guess inside them doesn't work, one line's span is split in two, and each half is tried in turn.
// No shift is left out unless it can't work, so a poor guess or a poor split only costs time.
// Where the transfers form trees, trees.stet makes a guess that needs no splitting.

part puzzle, hints, branches, trees, proofs/search

import ./leeway { Shift, Span, is_narrower, is_within }
import ./links { Link }

// Returns a shift from each span, such that every transfer that's kept meets, if there are any.
pub fn Puzzle.solve(self, is_kept: [Bool], spans: [Span], edit hints: Hints) -> List<Shift>? {
  proved require is_kept.size == @links.size, is_narrower(spans, @spans), hints.are_for(self)
  claim hints.are_for(self)
  claim if result is some(shifts) { is_within(shifts, spans) and @works(is_kept, shifts) }
  claim every shifts: List<Int> {
    if is_within(shifts, spans) and @works(is_kept, shifts) { result is not none }
  }

  links_of = @links_of_lines(is_kept)
  var start = Branch.new(spans)

  // Holding one line still spares the search from meeting each dead end again at every minute.
  if @can_turn(is_kept, spans) and hints.busiest_line(spans, links_of) is some(line) {
    shift = spans[line].nearest(hints.guess[line])
    start.set(line, Span.of(shift))
    prove every shifts: List<Int> {
      if is_within(shifts, spans) and @works(is_kept, shifts) {
        any turned: List<Int> { is_within(turned, start.spans) and @works(is_kept, turned) }
      }
    } by {
      can_hold_still(self, is_kept, spans, shifts, line, shift)
    }
  }

  @search(is_kept, start, start.width(), links_of, edit hints)
}

// Whether narrowing alone shows that the transfers can't all meet.
pub fn Puzzle.plainly_clashes(self) -> Bool {
  is_kept = List.filled(@links.size, true)
  var branch = Branch.new(@spans)
  @narrow(edit branch, branch.width(), @links_of_lines(is_kept), proof_only(is_kept)) is not none
}

// Tries the branch, and every part of it that narrowing doesn't rule out. `solve` says what it
// returns. The branch's spans are at most `width` wide in all.
//
// No Int could count a whole search's steps, and an importer has to see that it ends. So each call
// takes a batch of steps, and makes a call for each narrower branch that's left. A batch is enough
// to decide every line, which keeps the calls shallow.
fn Puzzle.search(
  self,
  is_kept: [Bool],
  start: Branch,
  width: Int,
  links_of: [List<Size>],
  edit hints: Hints,
) -> List<Shift>? {
  require 0 <= width < Int.max_value()
  decreases width
  proved require is_kept.size == @links.size, is_narrower(start.spans, @spans), hints.are_for(self)
  proved require @lists_kept(links_of, is_kept), start.total_width() <= width
  claim hints.are_for(self)
  claim if result is some(shifts) { is_within(shifts, start.spans) and @works(is_kept, shifts) }
  claim every shifts: List<Int> {
    if is_within(shifts, start.spans) and @works(is_kept, shifts) { result is not none }
  }

  var pending: List<Branch> = [start]
  for step in 0..width + 1 {
    invariant hints.are_for(self)
    invariant every branch in pending { is_narrower(branch.spans, start.spans) }
    invariant if step == 0 {
      pending == [start]
    } else {
      every branch in pending { branch.total_width() < width }
    }

    invariant every shifts: List<Int> {
      if is_within(shifts, start.spans) and @works(is_kept, shifts) {
        any branch in pending { is_within(shifts, branch.spans) }
      }
    }

    var branch = pending.pop() else return none
    if @narrow(edit branch, width, links_of, proof_only(is_kept)) is some(link) {
      hints.note_dead_end(link)
      continue
    }

    var guess = List.filled_by(@spans.size, line => branch.spans[line].nearest(hints.guess[line]))
    var is_found = @all_meet_at(is_kept, guess)
    if not is_found and step == 0 and @twigs(branch.spans, links_of) is some(twigs) {
      guess = @settle(twigs, branch.spans, guess, links_of, proof_only(is_kept)) else continue
      is_found = @all_meet_at(is_kept, guess)
    }

    if is_found {
      hints.guess = guess
      return guess
    }

    line = hints.busiest_line(branch.spans, links_of) else continue
    (near, far) = branch.split(line, guess[line])
    pending.push(far)
    pending.push(near)
  }

  for at, branch in reverse pending {
    invariant hints.are_for(self)
    invariant every shifts: List<Int> {
      if is_within(shifts, start.spans) and @works(is_kept, shifts) {
        any left in pending[..at] { is_within(shifts, left.spans) }
      }
    }

    // allow(deep-input): each level takes a whole batch of steps, and splits a span at least once.
    if @search(is_kept, branch, width - 1, links_of, edit hints) is some(shifts) { return shifts }
  }

  none
}

// Whether every line that has a transfer is free to go right round its headway. Any shifts that
// work can then be turned round the clock together, until one line is wherever we like.
fn Puzzle.can_turn(self, is_kept: [Bool], spans: [Span]) -> Bool {
  proved require is_kept.size == @links.size, spans.size == @spans.size

  every at, link in @links {
    not is_kept[at]
      or (spans[link.ends.from].width() + 1 >= @headways[link.ends.from]
        and spans[link.ends.to].width() + 1 >= @headways[link.ends.to])
  }
}
