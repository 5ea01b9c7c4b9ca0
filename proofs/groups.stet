// Why the groups' answers make up the whole puzzle's.

part of groups

import ../choosing { solves, spares }
import ../leeway { is_preferred, is_within, rank, wins_at }

spec fn rises(positions: [Size]) -> Bool {
  every j in 0..positions.size {
    every i in 0..j { positions[i] < positions[j] }
  }
}

// Each member is listed in its own group and no other, at its place, and in order.
spec fn are_gathered(group_of: [Size], members: [List<Size>], place_of: [Size]) -> Bool {
  place_of.size == group_of.size
    and (every member, group in group_of {
      members.get(group) is some(own) and own.get(place_of[member]) == member
    })
    and every group, own in members {
      rises(own) and every place, member in own {
        group_of.get(member) == group and place_of[member] == place
      }
    }
}

// The group says where each of its transfers is in the whole puzzle, in order.
spec fn Group.lists_links(self) -> Bool { @links.size == @puzzle.links.size and rises(@links) }

// The group's lines and transfers are copies of the whole puzzle's, in the same order.
spec fn Group.is_part_of(self, whole: Puzzle) -> Bool {
  @lines.size == @puzzle.spans.size
    and rises(@lines)
    and @lists_links()
    and (every i, line in @lines { whole.spans.get(line) == @puzzle.spans[i] })
    and every i, link in @puzzle.links {
      whole.links.get(@links[i]) is some(given)
        and link.meeting == given.meeting
        and @lines.get(link.ends.from) == given.ends.from
        and @lines.get(link.ends.to) == given.ends.to
    }
}

// Each line is in just one group, which has all of its transfers.
spec fn Groups.are_of(self, whole: Puzzle) -> Bool {
  @group_of.size == whole.spans.size
    and @place_of.size == whole.spans.size
    and (every group in @all { group.is_part_of(whole) })
    and (every line, at in @group_of {
      at < @all.size and @all[at].lines.get(@place_of[line]) == line
    })
    and (every at, group in @all {
      every i, line in group.lines { @group_of.get(line) == at and @place_of.get(line) == i }
    })
    and every at, link in whole.links {
      @all[@group_of[link.ends.from]].links.has(at)
        and @group_of[link.ends.from] == @group_of[link.ends.to]
    }
}

// The shifts work for the group's transfers that come before `end` in the whole puzzle.
spec fn Group.meets_before(self, end: Int, shifts: [Int]) -> Bool {
  is_within(shifts, @puzzle.spans)
    and @links.size == @puzzle.links.size
    and every i, link in @puzzle.links {
      if @links[i] < end { link.meets_with(shifts) }
    }
}

spec fn Group.can_meet_before(self, end: Int) -> Bool {
  any shifts: List<Int> { @meets_before(end, shifts) }
}

// This is the group's clash, and its last transfer is at `end` in the whole puzzle.
spec fn Group.clashes_at(self, is_kept: [Bool], end: Int) -> Bool {
  is_clash(@puzzle, is_kept) and @links.size == is_kept.size and every i, at in @links {
    if is_kept[i] { at <= end }
  }
}

spec fn Groups.has_clash(self, clash: GroupClash) -> Bool {
  @all.get(clash.group) is some(group) and group.clashes_at(clash.is_kept, clash.end)
}

// The shifts that work without a clash's last transfer work for all before it.
proof fn clash_ends_at(group: Group, is_kept: [Bool], last: Size) {
  require group.lists_links(), is_clash(group.puzzle, is_kept)
  require last < is_kept.size, is_kept[last], every i in last + 1..is_kept.size { not is_kept[i] }
  claim group.clashes_at(is_kept, group.links[last]) and group.can_meet_before(group.links[last])
}

// A clash can't be empty, since any shifts work for no transfers.
proof fn clash_has_a_link(puzzle: Puzzle, is_kept: [Bool]) {
  require is_clash(puzzle, is_kept)
  claim any is_in in is_kept { is_in }

  spec lowest = puzzle.spans.map(span => Int(span.low))
  prove is_within(lowest, puzzle.spans)
  prove not puzzle.works(is_kept, lowest)
}

proof fn fewer_can_meet(group: Group, end: Int, sooner: Int) {
  require group.can_meet_before(end), sooner <= end
  claim group.can_meet_before(sooner)
}

// The group's part of the whole puzzle's shifts.
spec fn Group.share(self, shifts: [Int]) -> [Int] {
  opaque

  require every line in @lines { line < shifts.size }
  claim result.size == @lines.size and every i, line in @lines { result[i] == shifts[line] }

  @lines.map(line => shifts[line])
}

proof fn share_meets_alike(whole: Puzzle, group: Group, shifts: [Int]) {
  require group.is_part_of(whole), is_within(shifts, whole.spans)
  claim is_within(group.share(shifts), group.puzzle.spans)
  claim every i, link in group.puzzle.links {
    link.meets_with(group.share(shifts)) == whole.links[group.links[i]].meets_with(shifts)
  }
}

// The whole puzzle's shifts, with one group's replaced.
spec fn Groups.patched(self, shifts: [Int], at: Int, own: [Int]) -> [Int] {
  opaque

  require shifts.size == @group_of.size, shifts.size == @place_of.size
  claim result.size == shifts.size and every line, shift in shifts {
    result[line] == if @group_of[line] == at { own.get(@place_of[line]) else 0 } else { shift }
  }

  range_list(0, shifts.size)
    .map(line => if @group_of[line] == at { own.get(@place_of[line]) else 0 } else { shifts[line] })
}

// One group's shifts decide whether its transfers meet, and nothing about the others.
proof fn patching_is_local(whole: Puzzle, groups: Groups, shifts: [Int], at: Int, own: [Int]) {
  require groups.are_of(whole), is_within(shifts, whole.spans)
  require 0 <= at < groups.all.size, is_within(own, groups.all[at].puzzle.spans)

  spec group = groups.all[at]
  spec patched = groups.patched(shifts, at, own)
  claim is_within(patched, whole.spans)
  claim every i, link in group.puzzle.links {
    whole.links[group.links[i]].meets_with(patched) == link.meets_with(own)
  }

  claim every link in whole.links {
    if groups.group_of[link.ends.from] != at { link.meets_with(patched) == link.meets_with(shifts) }
  }
}

// The shifts work for the transfers before `end` that are in the first `count` groups.
spec fn Groups.meet_before(self, whole: Puzzle, count: Int, end: Int, shifts: [Int]) -> Bool {
  is_within(shifts, whole.spans) and every at, link in whole.links {
    if at < end and @group_of.get(link.ends.from) is some(group) and group < count {
      link.meets_with(shifts)
    }
  }
}

proof fn groups_meet_together(whole: Puzzle, groups: Groups, count: Int, end: Int) {
  require groups.are_of(whole), 0 <= count <= groups.all.size
  require every group in groups.all { group.can_meet_before(end) }
  claim any shifts: List<Int> { groups.meet_before(whole, count, end, shifts) }

  if count == 0 {
    prove groups.meet_before(whole, 0, end, whole.spans.map(span => Int(span.low)))
  } else {
    spec last = count - 1
    groups_meet_together(whole, groups, last, end)
    prove every shifts: List<Int> {
      every own: List<Int> {
        if groups.meet_before(whole, last, end, shifts)
            and groups.all[last].meets_before(end, own) {
          any both: List<Int> { groups.meet_before(whole, count, end, both) }
        }
      }
    } by {
      patching_is_local(whole, groups, shifts, last, own)
      prove groups.meet_before(whole, count, end, groups.patched(shifts, last, own))
    }
  }
}

proof fn preference_holds_for_whole(
  whole: Puzzle,
  groups: Groups,
  bests: [List<Shift>],
  best: [Int],
) {
  require groups.are_of(whole), bests.size == groups.all.size, best.size == whole.spans.size
  require every at, group in groups.all { is_best(group.puzzle, bests[at]) }
  require every line, shift in best {
    bests[groups.group_of[line]].get(groups.place_of[line]) == shift
  }

  claim is_best(whole, best)

  prove every other: List<Int> {
    if solves(whole, whole.spans, other) { is_preferred(best, other) }
  } by {
    // Lines that agree before this one in the whole puzzle also do in its group.
    prove every line in 0..best.size { wins_at(best, other, line) } by {
      spec own = groups.group_of[line]
      spec group = groups.all[own]
      share_meets_alike(whole, group, other)
    }
  }
}

proof fn clash_holds_for_whole(whole: Puzzle, groups: Groups, clash: GroupClash, is_kept: [Bool]) {
  require groups.are_of(whole), groups.has_clash(clash)
  require every group in groups.all { group.can_meet_before(clash.end) }
  require is_kept.size == whole.links.size,
    groups.all[clash.group].is_spread(clash.is_kept, is_kept)
  claim is_clash(whole, is_kept)

  spec group = groups.all[clash.group]
  prove every shifts: List<Int> {
    if is_within(shifts, whole.spans) { not whole.works(is_kept, shifts) }
  } by {
    share_meets_alike(whole, group, shifts)
  }

  // To spare a transfer, the other groups only have to meet before the clash ends.
  groups_meet_together(whole, groups, groups.all.size, clash.end)
  prove every at, is_in in is_kept {
    if is_in {
      any shifts: List<Int> { spares(whole, is_kept, at, shifts) }
    }
  } by {
    if group.links.find(at) is some(i) {
      prove clash.is_kept[i] and at <= clash.end
      prove every rest: List<Int> {
        every sparing: List<Int> {
          if groups.meet_before(whole, groups.all.size, clash.end, rest)
              and spares(group.puzzle, clash.is_kept, i, sparing) {
            any shifts: List<Int> { spares(whole, is_kept, at, shifts) }
          }
        }
      } by {
        patching_is_local(whole, groups, rest, clash.group, sparing)
        prove spares(whole, is_kept, at, groups.patched(rest, clash.group, sparing))
      }
    }
  }
}

// Of the whole puzzle's transfers, just the group's chosen ones are kept.
spec fn Group.is_spread(self, own: [Bool], is_kept: [Bool]) -> Bool {
  own.size == @links.size
    and (every i, at in @links { is_kept.get(at) == own[i] })
    and every at, is_in in is_kept {
      if is_in { @links.has(at) }
    }
}
