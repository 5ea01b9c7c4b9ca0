// Works out a plan's timetable, and checks that each of its transfers meets.

part of clockface

import ./transfers { allows_walk, are_connections, connect, strands_someone }

// One cycle of a plan's trains. Its lines and transfers are in the order that they were added.
pub type Timetable {
  pub readonly cycle: Int,
  pub readonly lines: Map<Text, LineTimes>,
  pub readonly transfers: Map<Transfer, Waits>,
}

// Builds every line's times and every transfer's waits, or fails with all the pairs that can't
// meet.
pub fn Plan.build(self) -> Timetable fails CantMeet {
  claim if succeeds { result.follows(self) }

  // Nobody misses a train for want of time to walk to it, unless the marked call allowed that,
  // or a longest wait sends them to a later one.
  claim if succeeds {
    every transfer, walk in @minimum_walks {
      @allowed_short.has(transfer)
        or @longest_waits.has(transfer)
        or allows_walk(
          result.lines[transfer.from],
          result.lines[transfer.to],
          transfer.hub,
          walk,
          @cycle,
        )
    }
  }

  // Nobody is sent to a train that they can't walk to, unless the marked call allowed that. And
  // whatever it allowed, nobody waits for more than the longest wait.
  claim if succeeds {
    every transfer, found in result.transfers {
      every connection in found.connections {
        (@allowed_short.has(transfer) or connection.wait >= @minimum_walks[transfer])
          and if @longest_waits.get(transfer) is some(longest) { connection.wait <= longest }
      }
    }
  }

  // No transfer passes those for want of any train to change from.
  claim if succeeds {
    every _, found in result.transfers { not found.connections.is_empty() }
  }

  // It fails only if some pair can't meet, and then names exactly those that can't.
  claim fails == any transfer, _ in @minimum_walks { @cant_meet(transfer, @line_times()) }
  claim if fails CantMeet { pairs } {
    every transfer: Transfer { pairs.has(transfer) == @cant_meet(transfer, @line_times()) }
  }

  // Each of those comes with its listed figures and its real waits. At least one wait is over its
  // longest wait, or is short if it has none.
  claim if fails CantMeet { pairs } {
    every transfer, found in pairs {
      @are_waits(found, transfer, @line_times())
        and if @longest_waits.has(transfer) { found.is_too_long() } else { found.is_short() }
    }
  }

  times = @line_times()
  waits = @transfer_waits(times)
  prove every transfer, found in waits {
    if not @longest_waits.has(transfer) {
      @is_at_fault(transfer, found) == @cant_meet(transfer, times)
    }
  } by {
    transfers.short_means_no_time_to_walk(
      found,
      times[transfer.from],
      times[transfer.to],
      transfer.hub,
      @cycle,
    )
  }

  prove every transfer, found in waits {
    if @longest_waits.has(transfer) { @is_at_fault(transfer, found) == @cant_meet(transfer, times) }
  } by {
    transfers.too_long_means_stranded(
      found,
      times[transfer.from],
      times[transfer.to],
      transfer.hub,
      @least_wait(transfer),
      @cycle,
    )
  }

  prove every transfer, found in waits { not found.connections.is_empty() } by {
    lines.has_an_arrival(times[transfer.from], @lines[transfer.from], transfer.hub, @cycle)
  }

  pairs = @pairs_at_fault(waits)
  if not pairs.is_empty() { fail CantMeet { pairs } }
  Timetable { cycle: @cycle, lines: times, transfers: waits }
}

fn Plan.line_times(self) -> Map<Text, LineTimes> {
  claim @has_times(result)

  var times = Map<Text, LineTimes>()
  for name, line in @lines {
    // The prover can find these for itself, but only by a long search.
    invariant times.size + _rest.size() == @lines.size
    invariant every done, _ in times { not _rest.has(done) }
    invariant every done, given in @lines {
      _rest.has(done) or (times.get(done) is some(found) and found.follows(given, @cycle))
    }

    times[name] = line.times(@cycle)
  }

  times
}

fn Plan.transfer_waits(self, times: Map<Text, LineTimes>) -> Map<Transfer, Waits> {
  proved require @has_times(times)
  claim @has_waits(result, times)

  var waits = Map<Transfer, Waits>()
  for transfer, minimum_walk in @minimum_walks {
    invariant every done, _ in waits { @minimum_walks.has(done) }
    invariant every done, walk in @minimum_walks {
      _rest.has(done)
        or (waits.get(done) is some(found)
          and found.minimum_walk == walk
          and found.longest_wait == @longest_waits.get(done)
          and are_connections(
            found.connections,
            times[done.from],
            times[done.to],
            done.hub,
            @least_wait(done),
            @cycle,
          ))
    }

    from = times[transfer.from]
    to = times[transfer.to]
    proof lines.stays_in_cycle(from, @lines[transfer.from], transfer.hub, @cycle)
    proof lines.stays_in_cycle(to, @lines[transfer.to], transfer.hub, @cycle)
    proof lines.has_a_departure(to, @lines[transfer.to], transfer.hub, @cycle)
    waits[transfer] = @waits_between(transfer, minimum_walk, from, to)
  }

  waits
}

// Works out a listed transfer's waits, when its two lines run at these times.
fn Plan.waits_between(
  self,
  transfer: Transfer,
  minimum_walk: Int,
  from: LineTimes,
  to: LineTimes,
) -> Waits {
  proved require @minimum_walks.get(transfer) == minimum_walk
  proved require any minute: Int { to.departs(transfer.hub, minute) }
  proved require every minute: Int {
    if from.arrives(transfer.hub, minute) or to.departs(transfer.hub, minute) {
      0 <= minute < @cycle
    }
  }

  claim result.minimum_walk == minimum_walk and result.longest_wait == @longest_waits.get(transfer)
  claim are_connections(result.connections, from, to, transfer.hub, @least_wait(transfer), @cycle)

  longest_wait = @longest_waits.get(transfer)
  takes_later_train = longest_wait is not none and not @allowed_short.has(transfer)
  least_wait = if takes_later_train { minimum_walk } else { 0 }
  connections = connect(from, to, transfer.hub, least_wait, @cycle)
  Waits { minimum_walk, connections, longest_wait }
}

// Whether a transfer's waits are too long, or are short without the marked call.
fn Plan.is_at_fault(self, transfer: Transfer, waits: Waits) -> Bool {
  waits.is_too_long() or (waits.is_short() and not @allowed_short.has(transfer))
}

fn Plan.pairs_at_fault(self, waits: Map<Transfer, Waits>) -> Map<Transfer, Waits> {
  claim every transfer: Transfer {
    result.has(transfer) == (waits.get(transfer) is some(found) and @is_at_fault(transfer, found))
  }

  claim every transfer, found in result { waits.get(transfer) == found }

  var pairs = Map<Transfer, Waits>()
  for transfer, found in waits {
    if @is_at_fault(transfer, found) { pairs[transfer] = found }
  }

  pairs
}

// The timetable has just the plan's lines and transfers, with the right times and waits.
pub spec fn Timetable.follows(self, plan: Plan) -> Bool {
  @cycle == plan.cycle and plan.has_times(@lines) and plan.has_waits(@transfers, @lines)
}

spec fn Plan.has_times(self, times: Map<Text, LineTimes>) -> Bool {
  times.size == @lines.size and every name, line in @lines {
    times.get(name) is some(found) and found.follows(line, @cycle)
  }
}

spec fn Plan.has_waits(self, waits: Map<Transfer, Waits>, times: Map<Text, LineTimes>) -> Bool {
  (every transfer, _ in waits { @minimum_walks.has(transfer) })
    and every transfer, _ in @minimum_walks {
      waits.get(transfer) is some(found) and @are_waits(found, transfer, times)
    }
}

// These are the figures that were listed for the transfer, and the connections between its lines.
spec fn Plan.are_waits(
  self,
  waits: Waits,
  transfer: Transfer,
  times: Map<Text, LineTimes>,
) -> Bool {
  @minimum_walks.get(transfer) == waits.minimum_walk
    and @longest_waits.get(transfer) == waits.longest_wait
    and times.get(transfer.from) is some(from)
    and times.get(transfer.to) is some(to)
    and are_connections(waits.connections, from, to, transfer.hub, @least_wait(transfer), @cycle)
}

// How soon after an arrival its passengers may be sent to a train.
spec fn Plan.least_wait(self, transfer: Transfer) -> Int {
  if @allowed_short.has(transfer) or not @longest_waits.has(transfer) { return 0 }
  @minimum_walks.get(transfer) else 0
}

spec fn Plan.cant_meet(self, transfer: Transfer, times: Map<Text, LineTimes>) -> Bool {
  @minimum_walks.get(transfer) is some(walk)
    and times.get(transfer.from) is some(from)
    and times.get(transfer.to) is some(to)
    and if @longest_waits.get(transfer) is some(longest) {
      strands_someone(from, to, transfer.hub, @least_wait(transfer), longest, @cycle)
    } else {
      not @allowed_short.has(transfer) and not allows_walk(from, to, transfer.hub, walk, @cycle)
    }
}
