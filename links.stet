// A transfer as the search for shifts sees it. Moving both of its lines alike changes none of its
// waits, so whether it meets only depends on its *lag*: the second line's shift less the first's.

import ./leeway { Shift, Span, max_leeway }
import ./proofs/meeting { Meeting }

pub type Lag = Int where -2 * max_leeway <= it <= 2 * max_leeway

// All the lags from one to another.
pub data Lags { low: Lag, high: Lag } where low <= high

pub spec fn Lags.has(self, lag: Int) -> Bool { @low <= lag <= @high }

pub spec fn Lags.covers(self, other: Lags) -> Bool { @low <= other.low and other.high <= @high }

// A transfer's two lines, by their positions in the plan.
pub data Ends { from: Size, to: Size }

pub fn Ends.other(self, line: Size) -> Size {
  if line == @from { @to } else { @from }
}

// Whether these are two different lines, and the transfer is from either one to the other.
pub fn Ends.join(self, line: Size, other: Size) -> Bool {
  line != other and ((@from == line and @to == other) or (@from == other and @to == line))
}

// Returns the lags that the transfer can have while each line stays in its span.
pub fn Ends.lags(self, spans: [Span]) -> Lags {
  require @from < spans.size, @to < spans.size

  if @from == @to { return Lags { low: 0, high: 0 } }
  Lags { low: spans[@to].low - spans[@from].high, high: spans[@to].high - spans[@from].low }
}

// The lags at which a transfer meets, of those in `known`.
pub type Link {
  pub readonly meeting: ProofOnly<Meeting>,
  pub readonly ends: Ends,
  pub readonly known: Lags,
  good: List<Lag>,         // In order.
  good_below: List<Size>,  // How many of those are below each known lag, and then how many in all.
}
  claim @good.is_sorted()
  claim every lag in @known.low..@known.high + 1 { @good.has(lag) == @meeting.meets(lag) }
  claim @good_below.size == @known.high - @known.low + 2
  claim every at, count in @good_below {
    count <= @good.size and every i, lag in @good { (i < count) == (lag < @known.low + at) }
  }

// `meets` says whether the transfer meets at each known lag, lowest first.
pub fn Link.new(meeting: ProofOnly<Meeting>, ends: Ends, known: Lags, meets: [Bool]) -> Link {
  require meets.size == known.high - known.low + 1
  proved require every at, is_good in meets { is_good == meeting.meets(known.low + at) }
  claim result.meeting == meeting and result.ends == ends and result.known == known

  var good = List<Lag>()
  for at, is_good in meets {
    invariant good.is_sorted() and every lag in good { lag < known.low + at }
    invariant every lag in known.low..known.low + at { good.has(lag) == meeting.meets(lag) }

    if is_good { good.push(known.low + at) }
  }

  good_below =
    List.filled_by(meets.size + 1, at => Size(good.partition_point(lag => lag < known.low + at)))
  Link { meeting, ends, known, good, good_below }
}

// Returns the same transfer, for a puzzle that has its lines at other positions.
pub fn Link.with_ends(self, ends: Ends) -> Link { Link { ..self, ends } }

// Returns the lowest and the highest of these lags at which the transfer meets, if there are any.
pub fn Link.good_lags(self, lags: Lags) -> Lags? {
  proved require @known.covers(lags)
  claim if result is some(good) { lags.covers(good) }
  claim every lag in lags.low..lags.high + 1 {
    if @meeting.meets(lag) { result is some(good) and good.has(lag) }
  }

  start = @good_below[lags.low - @known.low]
  end = @good_below[lags.high + 1 - @known.low]
  if start >= end { return none }
  Lags { low: @good[start], high: @good[end - 1] }
}

// With one of its lines at `shift`, returns the lowest shift in the span for the other line at
// which the transfer meets, if there is one.
pub fn Link.first_to_suit(self, line: Size, shift: Shift, span: Span) -> Shift? {
  proved require if line == @ends.from {
    @known.has(span.low - shift) and @known.has(span.high - shift)
  } else {
    @known.has(shift - span.high) and @known.has(shift - span.low)
  }

  claim if result is some(first) { span.has(first) }
  claim every other in span.low..span.high + 1 {
    if @suits(line, shift, other) { result is some(first) and first <= other }
  }

  if line == @ends.from {
    shift + (try @good_lags(Lags { low: span.low - shift, high: span.high - shift })).low
  } else {
    shift - (try @good_lags(Lags { low: shift - span.high, high: shift - span.low })).high
  }
}

// Whether the transfer meets with one of its lines at `shift`, and the other at `other`.
pub spec fn Link.suits(self, line: Size, shift: Int, other: Int) -> Bool {
  @meeting.meets(if line == @ends.from { other - shift } else { shift - other })
}

pub fn Link.meets(self, lag: Int) -> Bool {
  proved require @known.has(lag)
  claim result == @meeting.meets(lag)

  @good_below[lag - @known.low] < @good_below[lag + 1 - @known.low]
}

// Whether the transfer meets when each line is moved by its shift.
pub spec fn Link.meets_with(self, shifts: [Int]) -> Bool {
  @ends.from < shifts.size
    and @ends.to < shifts.size
    and @meeting.meets(shifts[@ends.to] - shifts[@ends.from])
}
