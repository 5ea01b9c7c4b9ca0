// Lists transfers one at a time, and has the marked call, which lets one of them be short.

part of clockface

// Lists a transfer between two lines that are already in the plan, with the minutes that it takes
// to walk. It can't be listed again, since that would be an unmarked way to shorten its walk.
pub fn Plan.add_transfer(edit self, transfer: Transfer, minimum_walk: Int) fails Refusal {
  claim succeeds == (old self).can_list(transfer, minimum_walk)
  claim if succeeds {
    @minimum_walks.get(transfer) == minimum_walk and not @longest_waits.has(transfer)
  } else {
    identical(self, old self)
  }

  claim every other: Transfer {
    other == transfer or @minimum_walks.get(other) == (old @minimum_walks).get(other)
  }

  claim if succeeds {
    @minimum_walks.keys() == (old @minimum_walks).keys() + [transfer]
  }

  claim identical(self, Plan { ..old self, minimum_walks: @minimum_walks })

  @check_transfer(transfer, minimum_walk)
  @minimum_walks[transfer] = minimum_walk
}

// Lists a transfer whose passengers take the first train that they can walk to, and pass over any
// that leaves sooner. Its lines can't meet if a wait, including the walk, is over `longest_wait`.
pub fn Plan.add_transfer_with_longest_wait(
  edit self,
  transfer: Transfer,
  minimum_walk: Int,
  longest_wait: Int,
) fails Refusal | WaitRefusal {
  claim succeeds
    == ((old self).can_list(transfer, minimum_walk)
      and longest_wait >= minimum_walk
      and minimum_walk + @cycle <= Int.max_value())

  claim if succeeds {
    @minimum_walks.get(transfer) == minimum_walk and @longest_waits.get(transfer) == longest_wait
  } else {
    identical(self, old self)
  }

  claim every other: Transfer {
    other == transfer
      or (@minimum_walks.get(other) == (old @minimum_walks).get(other)
        and @longest_waits.get(other) == (old @longest_waits).get(other))
  }

  claim if succeeds {
    @minimum_walks.keys() == (old @minimum_walks).keys() + [transfer]
  }

  claim identical(self, Plan {
    ..old self,
    minimum_walks: @minimum_walks,
    longest_waits: @longest_waits,
  })

  @check_transfer(transfer, minimum_walk)
  @check_longest_wait(transfer, minimum_walk, longest_wait)
  @minimum_walks[transfer] = minimum_walk
  @longest_waits[transfer] = longest_wait
}

// Lets one listed transfer be shorter than its minimum walk, as for a change across a platform.
// The timetable still has its walk and its real waits, so `Waits.is_short` shows where it's short.
// Each arrival then connects with the very next departure, and any longest wait still holds.
pub restricted fn Plan.allow_short_transfer(edit self, transfer: Transfer) fails Refusal {
  weakens "Passengers on this transfer may have less than its minimum walk, or no time at all."
  claim succeeds == @minimum_walks.has(transfer)
  claim every other: Transfer {
    @allowed_short.has(other)
      == ((old @allowed_short).has(other) or (succeeds and other == transfer))
  }

  claim identical(self, Plan { ..old self, allowed_short: @allowed_short })

  if not @minimum_walks.has(transfer) { fail :unlisted_transfer(transfer) }
  @allowed_short.add(transfer)
}

// Refuses a transfer that can't be listed, with or without a longest wait.
fn Plan.check_transfer(self, transfer: Transfer, minimum_walk: Int) fails Refusal {
  from = @lines.get(transfer.from) else fail :unknown_line(transfer.from)
  to = @lines.get(transfer.to) else fail :unknown_line(transfer.to)
  if not from.arrives_at(transfer.hub) { fail :no_arrival(transfer.from, transfer.hub) }
  if not to.departs_from(transfer.hub) { fail :no_departure(transfer.to, transfer.hub) }
  if minimum_walk < 0 { fail :negative_walk(transfer) }
  if @minimum_walks.has(transfer) { fail :duplicate_transfer(transfer) }
}

// Refuses a walk and a longest wait that can't go together.
fn Plan.check_longest_wait(self, transfer: Transfer, minimum_walk: Int, longest_wait: Int)
    fails WaitRefusal {
  if longest_wait < minimum_walk { fail :longest_wait_below_walk(transfer) }

  // A wait can be almost a cycle longer than the walk, and has to fit in an Int.
  if minimum_walk > Int.max_value() - @cycle { fail :walk_too_long(transfer) }
}

// The first line arrives at the hub, the second departs from it, and the transfer is a new one.
spec fn Plan.can_list(self, transfer: Transfer, minimum_walk: Int) -> Bool {
  (@lines.get(transfer.from) is some(from) and from.stops()[1..].has(transfer.hub))
    and (@lines.get(transfer.to) is some(to) and to.stops()[..to.legs.size].has(transfer.hub))
    and minimum_walk >= 0
    and not @minimum_walks.has(transfer)
}
