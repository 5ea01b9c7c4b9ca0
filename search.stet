// Finds shifts that make a plan's transfers meet, or shows that there aren't any.
//
// Each line has a span of shifts that it may still take. The transfers narrow those spans. If a
// guess inside them doesn't work, one line's span is split in two, and each half is tried in turn.
// No shift is left out unless it can't work, so a poor guess or a poor split only costs time.
// Where the transfers form trees, trees.stet makes a guess that needs no splitting.

part puzzle, hints, branches, trees, proofs/search

import ./leeway { Shift, Span, is_narrower, is_within, max_leeway }
import ./links { Link }

// Returns a shift from each span, such that every transfer that's kept meets, if there are any.
pub fn Puzzle.solve(self, is_kept: [Bool], spans: [Span], edit hints: Hints) -> List<Shift>? {
  proved require is_kept.size == @links.size, is_narrower(spans, @spans), hints.are_for(self)
  claim hints.are_for(self)
  claim if result is some(shifts) { is_within(shifts, spans) and @works(is_kept, shifts) }
  claim every shifts: List<Int> {
    if is_within(shifts, spans) and @works(is_kept, shifts) { result is not none }
  }

  links_of = @links_of_lines(is_kept)
  var start = Branch.new(spans)

  // Holding one line still spares the search from meeting each dead end again at every minute.
  if @can_turn(is_kept, spans) and hints.busiest_line(spans, links_of) is some(line) {
    shift = spans[line].nearest(hints.guess[line])
    start.set(line, Span.of(shift))
    prove every shifts: List<Int> {
      if is_within(shifts, spans) and @works(is_kept, shifts) {
        any turned: List<Int> { is_within(turned, start.spans) and @works(is_kept, turned) }
      }
    } by {
      can_hold_still(self, is_kept, spans, shifts, line, shift)
    }
  }

  found = try @search(is_kept, start, start.most_splits(), links_of, edit hints)
  hints.stay_near(found)
  found
}

// Whether narrowing alone shows that the transfers can't all meet.
pub fn Puzzle.plainly_clashes(self) -> Bool {
  is_kept = List.filled(@links.size, true)
  var branch = Branch.new(@spans)
  @narrow(edit branch, @links_of_lines(is_kept), proof_only(is_kept)) is not none
}

// Tries the branch, and every part of it that isn't ruled out. `solve` says what it returns. No
// part of the branch can be split more than `splits_left` times.
//
// No Int could count a whole search's steps, and an importer has to see that it ends. So each call
// takes a batch of steps, and makes a call for each branch that's left. A batch is long enough to
// follow one branch to its end, which keeps the calls shallow.
fn Puzzle.search(
  self,
  is_kept: [Bool],
  take start: Branch,
  splits_left: Int,
  links_of: [List<Size>],
  edit hints: Hints,
) -> List<Shift>? {
  // Our proofs show that this always holds, but an importer can't use them to see that the
  // recursion ends. It can use a plain `require`, since that's tested at run time.
  require splits_left >= 0
  decreases splits_left
  proved require is_narrower(start.spans, @spans), start.slack() <= splits_left
  proved require @lists_kept(links_of, is_kept), hints.are_for(self)

  spec spans = old start.spans
  claim hints.are_for(self)
  claim if result is some(shifts) { is_within(shifts, spans) and @works(is_kept, shifts) }
  claim every shifts: List<Int> {
    if is_within(shifts, spans) and @works(is_kept, shifts) { result is not none }
  }

  var pending = List<Branch>()
  match @try_guess_then_trees(is_kept, edit start, links_of, edit hints) {
    :solved(shifts) => return shifts
    :dead_end => return none
    :undecided(guess) => start.push_halves(edit pending, guess, links_of, hints)
  }

  if @run_batch(is_kept, edit pending, splits_left, links_of, edit hints) is some(shifts) {
    return shifts
  }

  for at, branch in reverse pending {
    invariant hints.are_for(self)
    invariant every shifts: List<Int> {
      if is_within(shifts, spans) and @works(is_kept, shifts) { is_in_any(shifts, pending[..at]) }
    }

    // allow(deep-input): each level takes a whole batch of steps, and splits a span at least once.
    if @search(is_kept, branch, splits_left - 1, links_of, edit hints) is some(shifts) {
      return shifts
    }
  }

  none
}

// Takes up to that many steps. Each tries the last pending branch, and drops it or splits it.
// Returns shifts that work, if it comes to any.
fn Puzzle.run_batch(
  self,
  is_kept: [Bool],
  edit pending: List<Branch>,
  steps: Int,
  links_of: [List<Size>],
  edit hints: Hints,
) -> List<Shift>? {
  proved require every branch in pending { is_narrower(branch.spans, @spans) }
  proved require @lists_kept(links_of, is_kept), hints.are_for(self)
  claim hints.are_for(self) and are_parts_of(pending, old pending)
  claim if result is some(shifts) { is_in_any(shifts, old pending) and @works(is_kept, shifts) }
  claim every shifts: List<Int> {
    if is_in_any(shifts, old pending) and @works(is_kept, shifts) {
      result is not none or is_in_any(shifts, pending)
    }
  }

  for _ in 0..steps {
    invariant hints.are_for(self) and are_parts_of(pending, old pending)

    // Shifts that work are never dropped.
    invariant every shifts: List<Int> {
      if is_in_any(shifts, old pending) and @works(is_kept, shifts) { is_in_any(shifts, pending) }
    }

    var branch = pending.pop() else break
    match @try_guess(is_kept, edit branch, links_of, edit hints) {
      :solved(shifts) => return shifts
      :dead_end => {}
      :undecided(guess) => branch.push_halves(edit pending, guess, links_of, hints)
    }
  }

  none
}

// What came of trying a branch. An undecided one has a guess that didn't work.
type Outcome = solved(List<Shift>) | dead_end | undecided(guess: List<Shift>)

spec fn Puzzle.is_outcome_of(self, outcome: Outcome, is_kept: [Bool], spans: [Span]) -> Bool {
  match outcome {
    :solved(shifts) => is_within(shifts, spans) and @works(is_kept, shifts)
    :dead_end => every shifts: List<Int> {
      not (is_within(shifts, spans) and @works(is_kept, shifts))
    }
    :undecided(guess) => is_within(guess, spans) and not @works(is_kept, guess)
  }
}

// Narrows the branch, and tries the shifts in it that are nearest to the hints.
fn Puzzle.try_guess(
  self,
  is_kept: [Bool],
  edit branch: Branch,
  links_of: [List<Size>],
  edit hints: Hints,
) -> Outcome {
  proved require is_narrower(branch.spans, @spans)
  proved require @lists_kept(links_of, is_kept), hints.are_for(self)
  claim hints.are_for(self) and branch.slack() <= (old branch).slack()
  claim @keeps_what_works(is_kept, branch.spans, old branch.spans)
  claim @is_outcome_of(result, is_kept, branch.spans)

  if @narrow(edit branch, links_of, proof_only(is_kept)) is some(link) {
    hints.note_dead_end(link)
    return :dead_end
  }

  guess = List.filled_by(@spans.size, line => branch.spans[line].nearest(hints.guess[line]))
  if @all_meet_at(is_kept, guess) { :solved(guess) } else { :undecided(guess) }
}

// If the guess doesn't work, and the transfers form trees, this settles those. Looking for trees
// means walking the transfers again, and one split seldom breaks the last ring. So it's only done
// before each batch, and not at each step.
fn Puzzle.try_guess_then_trees(
  self,
  is_kept: [Bool],
  edit branch: Branch,
  links_of: [List<Size>],
  edit hints: Hints,
) -> Outcome {
  proved require is_narrower(branch.spans, @spans)
  proved require @lists_kept(links_of, is_kept), hints.are_for(self)
  claim hints.are_for(self) and branch.slack() <= (old branch).slack()
  claim @keeps_what_works(is_kept, branch.spans, old branch.spans)
  claim @is_outcome_of(result, is_kept, branch.spans)

  outcome = @try_guess(is_kept, edit branch, links_of, edit hints)
  :undecided(guess) = outcome else return outcome
  twigs = @twigs(branch.spans, links_of) else return outcome
  settled = @settle(twigs, branch.spans, guess, links_of, proof_only(is_kept)) else return :dead_end
  if @all_meet_at(is_kept, settled) { :solved(settled) } else { :undecided(settled) }
}

// Whether every line that has a transfer is free to go right round its headway. Any shifts that
// work can then be turned round the clock together, until one line is wherever we like.
fn Puzzle.can_turn(self, is_kept: [Bool], spans: [Span]) -> Bool {
  proved require is_kept.size == @links.size, spans.size == @spans.size

  every at, link in @links {
    not is_kept[at]
      or (spans[link.ends.from].width() + 1 >= @headways[link.ends.from]
        and spans[link.ends.to].width() + 1 >= @headways[link.ends.to])
  }
}
