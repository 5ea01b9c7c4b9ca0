// Splits a puzzle into groups of lines that no transfers join. Each is a puzzle of its own, so the
// work on one never sees another's lines.

part proofs/groups

import ./choosing {
  can_meet_first, clashing_links, is_best, is_clash, preferred_shifts, solves_first,
}
import ./leeway { Shift }
import ./links { Ends }
import ./search { Hints, Puzzle }

// `lines` and `links` say where the group's own are in the whole puzzle, and keep its order.
type Group { lines: List<Size>, links: List<Size>, puzzle: Puzzle }

// For each line, there's its group and its position in that.
type Groups { all: List<Group>, group_of: List<Size>, place_of: List<Size> }

// A clash says which transfers are in it.
pub type Answer = shifts(List<Shift>) | clash(List<Bool>)

// A group's own clash, and where the last of its transfers is in the whole puzzle.
type GroupClash { group: Size, is_kept: List<Bool>, end: Size }

// Returns the shifts that the order of the lines prefers, or else the clash.
pub fn answer(puzzle: Puzzle) -> Answer {
  claim if result is :shifts(best) { is_best(puzzle, best) }
  claim if result is :clash(is_kept) { is_clash(puzzle, is_kept) }

  groups = Groups.new(puzzle)
  order = groups.order()
  var bests = List.filled(groups.all.size, List<Shift>())
  for turn, group in order {
    invariant bests.size == groups.all.size
    invariant every done in order[..turn] { is_best(groups.all[done].puzzle, bests[done]) }

    own = groups.all[group].puzzle
    var hints = Hints.new(own)
    bests[group] = preferred_shifts(own, edit hints) else {
      first = groups.clash_in(group, own.links.size, edit hints)
      clash = groups.soonest_clash(first, order[turn + 1..])
      prove every done in order[..turn] { groups.all[done].meets_before(clash.end, bests[done]) }
      proof fewer_can_meet(groups.all[group], first.end, clash.end)

      whole = groups.all[clash.group].spread(clash.is_kept, puzzle.links.size)
      proof clash_holds_for_whole(puzzle, groups, clash, whole)
      return :clash(whole)
    }
  }

  prove every group, best in bests { is_best(groups.all[group].puzzle, best) }
  best =
    List.filled_by(puzzle.spans.size, line => bests[groups.group_of[line]][groups.place_of[line]])
  proof preference_holds_for_whole(puzzle, groups, bests, best)
  :shifts(best)
}

// Of the groups' clashes, dropping from the last transfer to the first leaves the one that ends
// soonest. So once there's one, only the transfers before its end matter in the other groups.
fn Groups.soonest_clash(self, first: GroupClash, others: [Size]) -> GroupClash {
  proved require @has_clash(first), every group in others { group < @all.size }
  proved require every group in @all { group.lists_links() }
  claim @has_clash(result) and result.end <= first.end
  claim every group in others { @all[group].can_meet_before(result.end) }

  var soonest = first
  for turn, group in others {
    // A group that can meet before one clash ends can also meet before a sooner one does.
    invariant every done in others[..turn] { @all[done].can_meet_before(soonest.end) }

    count = @all[group].links.partition_point(link => link < soonest.end)
    var hints = Hints.new(@all[group].puzzle)
    if can_meet_first(@all[group].puzzle, count, edit hints) { continue }

    soonest = @clash_in(group, count, edit hints)
  }

  soonest
}

// Returns a group's clash, given that its first `count` transfers can't all meet.
fn Groups.clash_in(self, group: Size, count: Size, edit hints: Hints) -> GroupClash {
  proved require group < @all.size, @all[group].lists_links(), count <= @all[group].links.size
  proved require hints.are_for(@all[group].puzzle)
  proved require every shifts: List<Int> { not solves_first(@all[group].puzzle, count, shifts) }
  claim result.group == group and @has_clash(result) and @all[group].can_meet_before(result.end)
  claim @all[group].links[..count].has(result.end)

  is_kept = clashing_links(@all[group].puzzle, count, edit hints)
  proof clash_has_a_link(@all[group].puzzle, is_kept)
  last = is_kept.find_last_where(is_in => is_in) else never
  proof clash_ends_at(@all[group], is_kept, last)
  GroupClash { group, is_kept, end: @all[group].links[last] }
}

fn Groups.new(puzzle: Puzzle) -> Groups {
  claim result.are_of(puzzle)

  (group_of, count) = number_groups(label_lines(puzzle))
  (lines, place_of) = gather(group_of, count)
  (links, _) = gather(puzzle.links.map(link => group_of[link.ends.from]), count)
  all = List.filled_by(count, group => Group.new(puzzle, lines[group], links[group], place_of))
  Groups { all, group_of, place_of }
}

// Gives two lines the same label just if transfers join them.
fn label_lines(puzzle: Puzzle) -> List<Size> {
  claim result.size == puzzle.spans.size and every label in result { label < result.size }
  claim every link in puzzle.links { result[link.ends.from] == result[link.ends.to] }

  var labels = List.filled_by(puzzle.spans.size, line => Size(line))
  var members = labels.map(line => List.filled(1, line))
  for at, link in puzzle.links {
    invariant every line, label in labels { label < labels.size and members[label].has(line) }
    invariant every label, own in members {
      every line in own { labels.get(line) == label }
    }

    invariant every done in puzzle.links[..at] { labels[done.ends.from] == labels[done.ends.to] }

    var kept = labels[link.ends.from], lost = labels[link.ends.to]
    if kept == lost { continue }
    if members[kept].size < members[lost].size { swap(edit kept, edit lost) }
    moved = replace(edit members[lost], [])
    spec before = labels
    for i, line in moved {
      invariant labels.size == before.size and every other, label in labels {
        label == if moved[..i].has(other) { kept } else { before[other] }
      }

      labels[line] = kept
    }

    members[kept].extend(moved)
  }

  labels
}

// Turns the lines' labels into groups that are numbered from 0 with no gaps, and counts them.
fn number_groups(labels: [Size]) -> (List<Size>, Size) {
  claim result.0.size == labels.size and every group in result.0 { group < result.1 }
  claim every line, label in labels {
    every other in 0..labels.size {
      if labels[other] == label { result.0[other] == result.0[line] }
    }
  }

  var numbers = Map<Size, Size>(), group_of = List<Size>()
  for line, label in labels {
    invariant group_of.size == line and every _, group in numbers { group < numbers.size }
    invariant every done, group in group_of { numbers.get(labels[done]) == group }

    group_of.push(numbers.get_or_insert(label, numbers.size))
  }

  (group_of, numbers.size)
}

// Takes the group of each line, or of each transfer. Returns each group's members in order, and
// each member's place among them.
fn gather(group_of: [Size], count: Size) -> (List<List<Size>>, List<Size>) {
  proved require every group in group_of { group < count }
  claim are_gathered(group_of, result.0, result.1) and result.0.size == count

  var members = List.filled(count, List<Size>()), place_of = List<Size>()
  for member, group in group_of {
    place_of.push(members[group].size)
    members[group].push(member)
  }

  (members, place_of)
}

fn Group.new(whole: Puzzle, lines: [Size], links: [Size], place_of: [Size]) -> Group {
  proved require rises(lines), rises(links), every line in lines { line < whole.spans.size }
  proved require place_of.size == whole.spans.size,
    every at in links {
      whole.links.get(at) is some(link)
        and lines.get(place_of[link.ends.from]) == link.ends.from
        and lines.get(place_of[link.ends.to]) == link.ends.to
    }

  claim result.lines == lines and result.links == links and result.is_part_of(whole)

  puzzle = Puzzle.new(
    lines.map(line => whole.headways[line]),
    lines.map(line => whole.spans[line]),
    links.map(at => {
      ends = whole.links[at].ends
      whole.links[at].with_ends(Ends { from: place_of[ends.from], to: place_of[ends.to] })
    }),
  )

  Group { lines, links, puzzle }
}

// Any order gives the same answer. But a clash spares the groups after it some work, so those that
// plainly have one go first, and then the rest by their first transfers.
fn Groups.order(self) -> List<Size> {
  claim every group in result { group < @all.size }
  claim every group in 0..@all.size { result.has(group) }

  keys = List.filled_by(@all.size, group => {
    (not @all[group].puzzle.plainly_clashes(), @all[group].links.first() else 0, Size(group))
  })

  keys.sorted().map(key => key.2)
}

// Turns a choice of the group's transfers into a choice of the whole puzzle's.
fn Group.spread(self, is_kept: [Bool], size: Size) -> List<Bool> {
  proved require is_kept.size == @links.size, rises(@links), every at in @links { at < size }
  claim result.size == size and @is_spread(is_kept, result)

  var whole = List.filled(size, false)
  for i, at in @links { whole[at] = is_kept[i] }
  whole
}
