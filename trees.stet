// Settles lines whose transfers form chains or trees, with no search.
//
// A span can't leave out shifts in its middle, so narrowing misses most of what a tight transfer
// rules out. Here each line has a list of the shifts that are still open. From the leaves inward, a
// line keeps just those that suit the lines which hang from it. Any that's left at a root can then
// be followed back out to the leaves.

part of search

// A line that can move, and the one that it hangs from, unless it's a root.
data Twig { line: Size, parent: Size? }

// Lists the lines that can move, each after its parent. Returns none if their transfers make a
// ring. A line that can't move passes nothing on, so a ring through that doesn't count.
fn Puzzle.twigs(self, spans: [Span], links_of: [List<Size>]) -> List<Twig>? {
  proved require spans.size == @spans.size, links_of.size == spans.size
  proved require every links in links_of {
    every at in links { at < @links.size }
  }

  claim if result is some(twigs) { @has_twigs(twigs) }

  var twigs = List<Twig>(), found_from: List<Size?> = List.filled(spans.size, none)
  for root, span in spans {
    if span.width() == 0 or found_from[root] is not none { continue }
    found_from[root] = root
    twigs.push(Twig { line: root, parent: none })
    for next in twigs.size - 1..spans.size {
      Twig { line, parent } = twigs.get(next) else break
      for at in links_of[line] {
        other = @links[at].ends.other(line)
        if spans[other].width() == 0 or other == line or other == parent { continue }
        if found_from[other] is none {
          found_from[other] = line
          twigs.push(Twig { line: other, parent: line })
        } else if found_from[other] != line {
          return none
        }
      }
    }
  }

  twigs
}

spec fn Puzzle.has_twigs(self, twigs: [Twig]) -> Bool {
  every twig in twigs {
    twig.line < @spans.size and if twig.parent is some(parent) { parent < @spans.size }
  }
}

// Returns shifts near the guess that make the twigs' transfers meet, or none if no shifts work.
// Only the second is proved, so the search checks the shifts as it would any guess.
fn Puzzle.settle(
  self,
  twigs: [Twig],
  spans: [Span],
  guess: [Shift],
  links_of: [List<Size>],
  is_kept: ProofOnly<List<Bool>>,
) -> List<Shift>? {
  proved require @has_twigs(twigs), is_narrower(spans, @spans), is_within(guess, spans)
  proved require @lists_kept(links_of, is_kept)
  claim if result is some(shifts) { is_within(shifts, spans) }
  claim every shifts: List<Int> {
    if is_within(shifts, spans) and @works(is_kept, shifts) { result is not none }
  }

  var open = spans.map(span => span.shifts())

  // At first, every shift is open.
  prove every shifts: List<Int> {
    if is_within(shifts, spans) { is_among(shifts, open) }
  } by {
    prove every line, own in open { own.get(shifts[line] - spans[line].low) == shifts[line] }
  }

  for twig in reverse twigs {
    invariant are_open(open, spans) and @keeps_open(is_kept, open, spans)

    for at in links_of[twig.line] {
      other = @links[at].ends.other(twig.line)
      if spans[other].width() == 0 {
        @sift(edit open, twig.line, other, links_of[twig.line], spans, is_kept)
      }
    }

    if open[twig.line].is_empty() { return none }
    if twig.parent is some(parent) {
      @sift(edit open, parent, twig.line, links_of[twig.line], spans, is_kept)
    }
  }

  var settled = copy guess
  for twig in twigs {
    invariant are_open(open, spans) and is_within(settled, spans)

    if twig.parent is some(parent) {
      @sift(edit open, twig.line, parent, links_of[twig.line], spans, is_kept)
    }

    // The parent only kept shifts that leave this line one, so the list isn't empty.
    nearest = open[twig.line].min_by(shift => ((shift - guess[twig.line]).abs(), -shift)) else break
    settled[twig.line] = nearest
    open[twig.line] = [nearest]
  }

  settled
}

// Each line's open shifts are in its span, and in order.
spec fn are_open(open: [List<Shift>], spans: [Span]) -> Bool {
  open.size == spans.size and every line, shifts in open {
    shifts.is_sorted() and every shift in shifts { spans[line].has(shift) }
  }
}

spec fn Puzzle.keeps_open(self, is_kept: [Bool], open: [List<Shift>], spans: [Span]) -> Bool {
  every shifts: List<Int> {
    if is_within(shifts, spans) and @works(is_kept, shifts) { is_among(shifts, open) }
  }
}

spec fn is_among(shifts: [Int], open: [List<Shift>]) -> Bool {
  shifts.size == open.size and every line, own in open {
    any shift in own { shift == shifts[line] }
  }
}

// Keeps just those of a line's shifts that suit one of the other line's, on all the transfers
// between them at once.
fn Puzzle.sift(
  self,
  edit open: List<List<Shift>>,
  line: Size,
  other: Size,
  links: [Size],
  spans: [Span],
  is_kept: ProofOnly<List<Bool>>,
) {
  proved require are_open(open, spans), is_narrower(spans, @spans), max(line, other) < spans.size
  proved require is_kept.size == @links.size, every at in links { at < @links.size and is_kept[at] }
  claim are_open(open, spans)
  claim every shifts: List<Int> {
    if is_among(shifts, old open) and @works(is_kept, shifts) { is_among(shifts, open) }
  }

  between = links.filter(at => @links[at].ends.join(line, other))
  var kept = List<Shift>()
  for at, shift in open[line] {
    invariant every done in open[line][..at] {
      kept.has(done) or every choice in open[other] { not @all_suit(between, line, done, choice) }
    }

    if @suits_any(between, line, shift, other, open[other]) { kept.push(shift) }
  }

  open[line] = kept
}

// Whether the transfers all meet with one line at `shift`, and the other at any of `choices`. Each
// transfer in turn skips the choices that it rules out.
fn Puzzle.suits_any(
  self,
  between: [Size],
  line: Size,
  shift: Shift,
  other: Size,
  choices: [Shift],
) -> Bool {
  proved require max(line, other) < @spans.size, @spans[line].has(shift)
  proved require choices.is_sorted(), every choice in choices { @spans[other].has(choice) }
  proved require every at in between { at < @links.size and @links[at].ends.join(line, other) }
  claim every choice in choices {
    if @all_suit(between, line, shift, choice) { result }
  }

  var next = 0
  while next < choices.size {
    invariant every done in 0..next { not @all_suit(between, line, shift, choices[done]) }
    decreases choices.size - next

    var lowest = choices[next]
    for at in between {
      invariant choices[next] <= lowest <= @spans[other].high
      invariant every choice in choices[next..] {
        if choice < lowest { not @all_suit(between, line, shift, choice) }
      }

      rest = Span { low: lowest, high: @spans[other].high }
      lowest = @links[at].first_to_suit(line, shift, rest) else return false
    }

    if lowest == choices[next] { return true }
    next += 1 + choices[next + 1..].partition_point(choice => choice < lowest)
  }

  false
}

spec fn Puzzle.all_suit(self, between: [Size], line: Size, shift: Int, choice: Int) -> Bool {
  every at in between {
    @links.get(at) is some(link) and link.suits(line, shift, choice)
  }
}
