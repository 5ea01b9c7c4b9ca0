// How far a line may move, in whole minutes.

pub const max_leeway = 1440

// How many minutes earlier, and how many later, a line may run.
pub data Leeway { earlier: Int, later: Int }
  where 0 <= earlier <= max_leeway and 0 <= later <= max_leeway

// How much later a line runs. A negative shift is earlier.
pub type Shift = Int where -max_leeway <= it <= max_leeway

// All the shifts from one to another.
pub data Span { low: Shift, high: Shift } where low <= high

pub fn Span.of(shift: Shift) -> Span { Span { low: shift, high: shift } }

pub fn Span.width(self) -> Int { @high - @low }

pub fn Span.nearest(self, shift: Shift) -> Shift { shift.clamp(@low, @high) }

// Lists the span's shifts, lowest first.
pub fn Span.shifts(self) -> List<Shift> {
  claim result.size == @high - @low + 1 and every at, shift in result { shift == @low + at }

  List.filled_by(@width() + 1, at => Shift(@low + at))
}

// Splits the span in two. The half that has the shift comes first.
pub fn Span.halves(self, shift: Shift) -> (Span, Span) {
  require @low < @high

  middle = (@low + @high).floor_div(2)
  lower = Span { low: @low, high: middle }
  upper = Span { low: middle + 1, high: @high }
  if shift <= middle { (lower, upper) } else { (upper, lower) }
}

// Returns the shifts that are from `low` to `high`, if it has any.
pub fn Span.between(self, low: Int, high: Int) -> Span? {
  if max(low, @low) > min(high, @high) { return none }
  Span { low: max(low, @low), high: min(high, @high) }
}

// Returns the shifts that the planner prefers to this one, if it has any. Their order is 0, +1, -1,
// +2, -2 and so on.
pub fn Span.better_than(self, shift: Shift) -> Span? {
  if shift > 0 { @between(1 - shift, shift - 1) } else { @between(shift + 1, -shift) }
}

// Returns the shifts that are worth trying. Two that are a headway apart give the same trains, so
// this has only the one that the planner prefers.
internal fn Leeway.span(self, headway: Int) -> Span {
  require headway > 0
  claim result.stands_for(self, headway)

  earlier = min(@earlier, max((headway - 1) / 2, headway - 1 - @later))
  Span { low: -earlier, high: min(@later, headway - 1 - earlier) }
}

pub spec fn Span.has(self, shift: Int) -> Bool { @low <= shift <= @high }

// Each line has a shift, which is in its span.
pub spec fn is_within(shifts: [Int], spans: [Span]) -> Bool {
  shifts.size == spans.size and every line, span in spans { span.has(shifts[line]) }
}

// Each line's span is a part of its wider one.
pub spec fn is_narrower(spans: [Span], wider: [Span]) -> Bool {
  spans.size == wider.size and every line, span in spans {
    wider[line].low <= span.low and span.high <= wider[line].high
  }
}

// A shift in the span that gives the same trains as this one. A span that's narrower than the
// headway may not have one, and then any shift in it will do.
pub spec fn Span.wrap(self, shift: Int, headway: Int) -> Int {
  opaque

  require headway > 0
  claim @has(result) and if @has(shift) { result == shift }
  claim if @has(shift) or @high - @low + 1 >= headway { (result - shift).floor_mod(headway) == 0 }

  if @has(shift) { shift } else { min(@low + (shift - @low).floor_mod(headway), @high) }
}

// A shift's place in the planner's order, which is 0, +1, -1, +2, -2 and so on.
pub spec fn rank(shift: Int) -> Int {
  if shift > 0 { 2 * shift - 1 } else { -2 * shift }
}

// At the first line where they differ, if there is one, `shifts` has the one that the planner
// prefers.
pub spec fn is_preferred(shifts: [Int], other: [Int]) -> Bool {
  shifts.size == other.size and every line in 0..shifts.size { wins_at(shifts, other, line) }
}

pub spec fn wins_at(shifts: [Int], other: [Int], line: Int) -> Bool {
  0 <= line < min(shifts.size, other.size)
    and if every before in 0..line { shifts[before] == other[before] } {
      rank(shifts[line]) <= rank(other[line])
    }
}

// The span is part of the leeway. If it leaves a shift out, it has a whole headway of better ones.
pub spec fn Span.stands_for(self, leeway: Leeway, headway: Int) -> Bool {
  -leeway.earlier <= @low
    and @high <= leeway.later
    and every shift in -leeway.earlier..leeway.later + 1 {
      @has(shift) or (@high - @low + 1 >= headway and max(rank(@low), rank(@high)) <= rank(shift))
    }
}
