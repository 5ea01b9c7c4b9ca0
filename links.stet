// A transfer as the search for shifts sees it. Moving both of its lines alike changes none of its
// waits, so whether it meets only depends on its *lag*: the second line's shift less the first's.

import ./leeway { Span, max_leeway }

pub type Lag = Int where -2 * max_leeway <= it <= 2 * max_leeway

// All the lags from one to another.
pub data Lags { low: Lag, high: Lag } where low <= high

// A transfer's two lines, by their positions in the plan.
pub data Ends { from: Size, to: Size }

// Returns the lags that the transfer can have while each line stays in its span.
pub fn Ends.lags(self, spans: [Span]) -> Lags {
  require @from < spans.size, @to < spans.size

  if @from == @to { return Lags { low: 0, high: 0 } }
  Lags { low: spans[@to].low - spans[@from].high, high: spans[@to].high - spans[@from].low }
}

// The lags at which a transfer meets, of those in `known`.
pub type Link {
  pub readonly ends: Ends,
  pub readonly known: Lags,
  good: List<Lag>,         // In order.
  good_below: List<Size>,  // How many of those are below each known lag, and then how many in all.
}

// `meets` says whether the transfer meets at each known lag, lowest first.
pub fn Link.new(ends: Ends, known: Lags, meets: [Bool]) -> Link {
  require meets.size == known.high - known.low + 1

  var good = List<Lag>()
  for at, is_good in meets {
    if is_good { good.push(known.low + at) }
  }

  good_below =
    List.filled_by(meets.size + 1, at => Size(good.partition_point(lag => lag < known.low + at)))
  Link { ends, known, good, good_below }
}

// Returns the lowest and the highest of these lags at which the transfer meets, if there are any.
pub fn Link.good_lags(self, lags: Lags) -> Lags? {
  proved require @known.low <= lags.low and lags.high <= @known.high

  start = @good_below[lags.low - @known.low]
  end = @good_below[lags.high + 1 - @known.low]
  if start >= end { return none }
  Lags { low: @good[start], high: @good[end - 1] }
}

pub fn Link.meets(self, lag: Int) -> Bool {
  proved require @known.low <= lag <= @known.high

  @good_below[lag - @known.low] < @good_below[lag + 1 - @known.low]
}
