// Makes a branch of the search smaller, by splitting it, or by trimming shifts that can't work.

part of search

// A part of the search that's still to do. A line is stale if its span has changed since its
// transfers were last looked at.
type Branch { spans: List<Span>, is_stale: List<Bool> } where is_stale.size == spans.size

fn Branch.new(spans: [Span]) -> Branch {
  Branch { spans: copy spans, is_stale: List.filled(spans.size, true) }
}

// How many shifts the spans can still lose, before each is down to one.
spec fn Branch.slack(self) -> Int { @spans.sum(span => span.high - span.low) }

// Each split loses at least one shift, so no part of the branch is split more often than this.
fn Branch.most_splits(self) -> Int {
  claim result == @slack()

  @spans.sum(span => span.width())
}

spec fn is_in_any(shifts: [Int], branches: [Branch]) -> Bool {
  any branch in branches { is_within(shifts, branch.spans) }
}

// Each of the parts is inside one of the branches.
spec fn are_parts_of(parts: [Branch], branches: [Branch]) -> Bool {
  every inner in parts {
    any branch in branches {
      is_narrower(inner.spans, branch.spans) and inner.slack() <= branch.slack()
    }
  }
}

fn Branch.set(edit self, line: Size, span: Span) {
  proved require line < @spans.size, @spans[line].low <= span.low, span.high <= @spans[line].high
  claim @spans == (old @spans).with_item_at(line, span)
  claim @slack() == (old self).slack() - (old @spans)[line].width() + span.width()

  if span == @spans[line] { return }
  @spans[line] = span
  @is_stale[line] = true
}

// Splits the busiest line, and pushes the half that has the guess last, so that it's tried first.
// If no line can be split, the guess was all that the branch had, and nothing is pushed.
fn Branch.push_halves(
  take self,
  edit pending: List<Branch>,
  guess: [Shift],
  links_of: [List<Size>],
  hints: Hints,
) {
  proved require is_within(guess, @spans), links_of.size == @spans.size
  proved require every links in links_of {
    every at in links { at < hints.blame.size }
  }

  claim every branch in pending {
    (old pending).has(branch)
      or (is_narrower(branch.spans, old @spans) and branch.slack() < (old self).slack())
  }

  claim every shifts: List<Int> {
    if is_in_any(shifts, old pending) or (is_within(shifts, old @spans) and shifts != guess) {
      is_in_any(shifts, pending)
    }
  }

  line = hints.busiest_line(@spans, links_of) else return
  (near, far) = @split(line, guess[line])
  pending.push(far)
  pending.push(near)
}

// Splits a line's span in two. The branch that has the shift comes first.
fn Branch.split(take self, line: Size, shift: Shift) -> (Branch, Branch) {
  proved require line < @spans.size, @spans[line].low < @spans[line].high
  claim max(result.0.slack(), result.1.slack()) < (old self).slack()
  claim is_narrower(result.0.spans, old @spans) and is_narrower(result.1.spans, old @spans)
  claim every shifts: List<Int> {
    if is_within(shifts, old @spans) {
      is_within(shifts, result.0.spans) or is_within(shifts, result.1.spans)
    }
  }

  (near, far) = @spans[line].halves(shift)
  var other = copy self
  @set(line, near)
  other.set(line, far)
  (self, other)
}

// Trims shifts that can't work from the ends of the spans. Returns a transfer that can't meet in
// them, if it comes to one.
fn Puzzle.narrow(
  self,
  edit branch: Branch,
  links_of: [List<Size>],
  is_kept: ProofOnly<List<Bool>>,
) -> Size? {
  proved require is_narrower(branch.spans, @spans), @lists_kept(links_of, is_kept)
  claim is_narrower(branch.spans, old branch.spans)
  claim branch.slack() <= (old branch).slack()
  claim if result is some(at) { at < @links.size }
  claim every shifts: List<Int> {
    if is_within(shifts, old branch.spans) and @works(is_kept, shifts) {
      result is none and is_within(shifts, branch.spans)
    }
  }

  // A pass only leaves a line stale if it has trimmed a shift, so there are passes enough to trim
  // the widest spans down to one.
  for _ in 0..=2 * max_leeway * @spans.size {
    invariant @keeps_what_works(is_kept, branch.spans, old branch.spans)

    if not branch.is_stale.has(true) { break }
    for line, links in links_of {
      if not branch.is_stale[line] { continue }
      branch.is_stale[line] = false
      for at in links {
        if not branch.narrow_by(@links[at]) { return at }
      }
    }
  }

  none
}

spec fn Puzzle.keeps_what_works(self, is_kept: [Bool], spans: [Span], before: [Span]) -> Bool {
  is_narrower(spans, before) and every shifts: List<Int> {
    if is_within(shifts, before) and @works(is_kept, shifts) { is_within(shifts, spans) }
  }
}

// Returns false if the transfer can't meet in these spans.
fn Branch.narrow_by(edit self, link: Link) -> Bool {
  proved require knows_lags(link, @spans)
  claim is_narrower(@spans, old @spans) and @slack() <= (old self).slack()
  claim every shifts: List<Int> {
    if is_within(shifts, old @spans) and link.meets_with(shifts) {
      result and is_within(shifts, @spans)
    }
  }

  good = link.good_lags(link.ends.lags(@spans)) else return false
  from = @spans[link.ends.from]
  to = @spans[link.ends.to]
  new_from = from.between(to.low - good.high, to.high - good.low) else return false
  new_to = to.between(from.low + good.low, from.high + good.high) else return false
  @set(link.ends.from, new_from)
  @set(link.ends.to, new_to)
  true
}
