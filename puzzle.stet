// A plan as the search sees it, and what it is for shifts to work.

part of search

// A plan as numbers. Lines and transfers are known by their positions in it.
pub type Puzzle {
  pub readonly headways: List<Int>,
  pub readonly spans: List<Span>,
  pub readonly links: List<Link>,
}
  claim @headways.size == @spans.size and every headway in @headways { headway > 0 }
  claim every link in @links { is_link_of(link, @headways, @spans) }

// The transfer is between two of these lines, and has been tried at every lag that they can have.
pub spec fn is_link_of(link: Link, headways: [Int], spans: [Span]) -> Bool {
  knows_lags(link, spans)
    and headways.get(link.ends.from) == link.meeting.from.headway
    and headways.get(link.ends.to) == link.meeting.to.headway
}

spec fn knows_lags(link: Link, spans: [Span]) -> Bool {
  spans.get(link.ends.from) is some(from)
    and spans.get(link.ends.to) is some(to)
    and if link.ends.from == link.ends.to {
      link.known.has(0)
    } else {
      link.known.low <= to.low - from.high and to.high - from.low <= link.known.high
    }
}

pub fn Puzzle.new(
  take headways: List<Int>,
  take spans: List<Span>,
  take links: List<Link>,
) -> Puzzle {
  proved require headways.size == spans.size, every headway in headways { headway > 0 }
  proved require every link in links { is_link_of(link, headways, spans) }

  Puzzle { headways, spans, links }
}

// Whether these shifts make every transfer that's kept meet.
pub spec fn Puzzle.works(self, is_kept: [Bool], shifts: [Int]) -> Bool {
  is_kept.size == @links.size and every at, link in @links {
    if is_kept[at] { link.meets_with(shifts) }
  }
}

fn Puzzle.all_meet_at(self, is_kept: [Bool], shifts: [Shift]) -> Bool {
  proved require is_kept.size == @links.size, is_within(shifts, @spans)
  claim result == @works(is_kept, shifts)

  every at, link in @links {
    not is_kept[at] or link.meets(shifts[link.ends.to] - shifts[link.ends.from])
  }
}

// Lists the transfers that are kept, for each line.
fn Puzzle.links_of_lines(self, is_kept: [Bool]) -> List<List<Size>> {
  proved require is_kept.size == @links.size
  claim @lists_kept(result, is_kept)

  var links_of = List.filled(@spans.size, List<Size>())
  for at, link in @links {
    if not is_kept[at] { continue }
    links_of[link.ends.from].push(at)
    links_of[link.ends.to].push(at)
  }

  links_of
}

spec fn Puzzle.lists_kept(self, links_of: [List<Size>], is_kept: [Bool]) -> Bool {
  links_of.size == @spans.size and is_kept.size == @links.size and every links in links_of {
    every at in links { at < @links.size and is_kept[at] }
  }
}
