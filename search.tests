import ./lines { Line }
import ./links { Ends }
import ./proofs/meeting { Meeting }

// Only proofs read a link's meeting, so any will do here.
spec fn any_meeting() -> Meeting {
  line = Line { name: "", headway: 60, first_departure: 0, origin: "", legs: [] }
  Meeting {
    from: line,
    to: line,
    hub: "",
    minimum_walk: 0,
    longest_wait: none,
    is_allowed_short: false,
  }
}

// A transfer between two lines, which meets at just the lags listed.
fn link(from: Size, to: Size, spans: [Span], good: [Int]) -> Link {
  ends = Ends { from, to }
  known = ends.lags(spans)
  Link.new(
    proof_only(any_meeting()),
    ends,
    known,
    List.filled_by(known.high - known.low + 1, at => good.has(known.low + at)),
  )
}

fn solution(spans: [Span], links: [Link], is_kept: [Bool]) -> List<Shift>? {
  puzzle = Puzzle.new(List.filled(spans.size, 60), copy spans, copy links)
  var hints = Hints.new(puzzle)
  puzzle.solve(is_kept, spans, edit hints)
}

const fixed = Span { low: 0, high: 0 }
const loose = Span { low: -9, high: 9 }

test "one transfer's lag is passed on to the next" {
  spans = [fixed, loose, loose]
  links = [link(0, 1, spans, [-7, 4]), link(1, 2, spans, [12])]
  expect solution(spans, links, [true, true]) == [0, -7, 5]
}

test "transfers that meet two at a time may not meet as three" {
  spans = [loose, loose, loose]
  links = [link(0, 1, spans, [-2, 2]), link(1, 2, spans, [-2, 2]), link(2, 0, spans, [-2, 2])]
  expect solution(spans, links, [true, true, true]) is none
  expect solution(spans, links, [true, false, true]) is not none
}

test "a transfer from a line to itself has no lag" {
  expect solution([loose], [link(0, 0, [loose], [0])], [true]) == [0]
  expect solution([loose], [link(0, 0, [loose], [-1, 1])], [true]) is none
}

type Reach = Int where 0 <= it <= 3
type Position = Int where 0 <= it <= 2

// Unlike a real transfer, this may meet at any set of lags.
data Drawn { from: Position, to: Position, meets: [Bool; 13] }

fn Drawn.good(self) -> List<Int> {
  List.filled_by(13, at => at - 6).filter(lag => @meets[lag + 6])
}

fn all_meet_at(drawn: [Drawn], shifts: [Int]) -> Bool {
  drawn.all(each => each.good().has(shifts[each.to] - shifts[each.from]))
}

test "the search finds shifts whenever trying them all does" (
  reaches: [(Reach, Reach); 3],
  drawn: [Drawn; 4],
) {
  spans = reaches.map(((earlier, later)) => Span { low: -earlier, high: later })
  links = drawn.map(each => link(each.from, each.to, spans, each.good()))
  var working = List<List<Int>>()
  for a in spans[0].low..=spans[0].high {
    for b in spans[1].low..=spans[1].high {
      for c in spans[2].low..=spans[2].high {
        if all_meet_at(drawn, [a, b, c]) { working.push([a, b, c]) }
      }
    }
  }

  if solution(spans, links, [true; 4]) is some(shifts) {
    expect working.has(shifts.map(shift => Int(shift)))
  } else {
    expect working.is_empty()
  }
}
