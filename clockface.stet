// Builds repeating clock-face timetables, and checks the transfers at their hubs.
//
// Make a Plan, add its lines, and call `build`. Or give the lines a leeway, and call `fit` to have
// them moved until they meet. All times are in whole minutes.

pub module

must be proved
must only panic explicitly

part refusals, listing, hubs, fitting, proofs/fitting

import ./cycle { divides }
import ./leeway { max_leeway }
import ./lines
import ./transfers { allows_walk, are_connections, connect, strands_someone }

pub type Line = lines.Line
pub type Leg = lines.Leg
pub type LineTimes = lines.LineTimes
pub type LegTimes = lines.LegTimes
pub type Leeway = leeway.Leeway
pub type Transfer = transfers.Transfer
pub type Waits = transfers.Waits
pub type Connection = transfers.Connection
pub type CantMeet = transfers.CantMeet

// What the planner has asked for so far. A call that's refused leaves it as it was.
pub type Plan {
  pub readonly cycle: Int,
  pub readonly lines: Map<Text, Line>,
  pub readonly minimum_walks: Map<Transfer, Int>,
  pub readonly longest_waits: Map<Transfer, Int>,  // Just for the transfers that have one.
  pub readonly allowed_short: Set<Transfer>,
  pub readonly leeways: Map<Text, Leeway>,  // Just for the lines that have one.
  has_own_equality: () = (),  // Only a record with a private field may have its own `equals`.
}
  // Only the marked call allows a short transfer.
  claim every method except [allow_short_transfer] { @allowed_short == old @allowed_short }

  // No method gets round it by shortening or dropping a listed walk.
  claim every method {
    every transfer, walk in old @minimum_walks { @minimum_walks.get(transfer) == walk }
  }

  // Nor does one add, change or drop the longest wait of a transfer that's already listed.
  claim every method {
    every transfer, _ in old @minimum_walks {
      @longest_waits.get(transfer) == (old @longest_waits).get(transfer)
    }
  }

  // Nor does one change the cycle, or a line that the planner gave.
  claim every method { @cycle == old @cycle }
  claim every method {
    every name, line in old @lines { @lines.get(name) == line }
  }

  // No line gets to move unless the planner says so.
  claim every method except [set_leeway] { @leeways == old @leeways }

  claim @cycle > 0
  claim every _, line in @lines {
    divides(line.headway, @cycle) and not line.has_negative_time()
  }
  claim every transfer, _ in @minimum_walks {
    @lines.get(transfer.from) is some(from)
      and from.arrives_at(transfer.hub)
      and @lines.get(transfer.to) is some(to)
      and to.departs_from(transfer.hub)
  }
  claim every transfer, longest in @longest_waits {
    @minimum_walks.get(transfer) is some(walk)
      and 0 <= walk <= longest
      and walk + @cycle <= Int.max_value()
  }

// The order of the lines and of the transfers decides a plan's answers, so it counts here, though a
// Map's `==` ignores it. The order of leeways and of marked calls doesn't count.
Plan is Equal {
  fn equals(self, other: Self) -> Bool {
    @cycle == other.cycle
      and are_equal_in_order(@lines, other.lines)
      and are_equal_in_order(@minimum_walks, other.minimum_walks)
      and @longest_waits == other.longest_waits
      and @allowed_short == other.allowed_short
      and @leeways == other.leeways
  }
}

fn are_equal_in_order<K: Key, V: Equal>(map: Map<K, V>, other: Map<K, V>) -> Bool {
  map.size == other.size and every at in 0..map.size {
    map.key_at(at) == other.key_at(at) and map.value_at(at) == other.value_at(at)
  }
}

// One cycle of a plan's trains. Its lines and transfers are in the order that they were added.
pub type Timetable {
  pub readonly cycle: Int,
  pub readonly lines: Map<Text, LineTimes>,
  pub readonly transfers: Map<Transfer, Waits>,
}

// Starts a plan for a timetable that repeats every `cycle` minutes.
pub fn Plan.new(cycle: Int) -> Plan fails Refusal {
  claim fails == (cycle <= 0)
  claim if succeeds { result.cycle == cycle and result.lines.is_empty() }
  claim if succeeds {
    result.minimum_walks.is_empty()
      and result.longest_waits.is_empty()
      and result.allowed_short.is_empty()
      and result.leeways.is_empty()
  }

  if cycle <= 0 { fail :cycle_not_positive(cycle) }
  Plan {
    cycle,
    lines: Map(),
    minimum_walks: Map(),
    longest_waits: Map(),
    allowed_short: Set(),
    leeways: Map(),
  }
}

// Adds a line, whose headway has to divide the cycle.
pub fn Plan.add_line(edit self, line: Line) fails Refusal {
  claim succeeds
    == (line.headway > 0
      and @cycle % line.headway == 0
      and line.first_departure >= 0
      and (every leg in line.legs { leg.running_time >= 0 and leg.dwell >= 0 })
      and line.legs.size > 0
      and not (old @lines).has(line.name))

  claim if succeeds { @lines.get(line.name) == line } else { identical(self, old self) }
  claim every other: Text {
    other == line.name or @lines.get(other) == (old @lines).get(other)
  }

  claim identical(self, Plan { ..old self, lines: @lines })

  if not divides(line.headway, @cycle) {
    fail :headway_does_not_divide(line.name, line.headway, @cycle)
  }

  if line.has_negative_time() { fail :negative_time(line.name) }
  if line.legs.is_empty() { fail :no_legs(line.name) }
  if @lines.has(line.name) { fail :duplicate_line(line.name) }
  @lines[line.name] = line
}

// Says how many minutes earlier, and how many later, `fit` may run a line that's already in the
// plan. It replaces any leeway that the line had.
pub fn Plan.set_leeway(edit self, line: Str, earlier: Int, later: Int)
    fails Refusal | LeewayRefusal {
  claim succeeds == (@lines.has(line) and 0 <= earlier <= 1440 and 0 <= later <= 1440)
  claim if succeeds {
    @leeways.get(line) is some(given) and given.earlier == earlier and given.later == later
  } else {
    identical(self, old self)
  }

  claim every other: Text {
    other == line or @leeways.get(other) == (old @leeways).get(other)
  }

  claim identical(self, Plan { ..old self, leeways: @leeways })

  if not @lines.has(line) { fail Refusal.unknown_line(line) }
  if not (0 <= earlier <= max_leeway and 0 <= later <= max_leeway) {
    fail LeewayRefusal.leeway_out_of_range(line)
  }

  @leeways[line] = Leeway { earlier, later }
}

// Builds every line's times and every transfer's waits, or fails with all the pairs that can't
// meet.
pub fn Plan.build(self) -> Timetable fails CantMeet {
  claim if succeeds { result.follows(self) }

  // Nobody misses a train for want of time to walk to it, unless the marked call allowed that,
  // or a longest wait sends them to a later one.
  claim if succeeds {
    every transfer, walk in @minimum_walks {
      @allowed_short.has(transfer)
        or @longest_waits.has(transfer)
        or allows_walk(
          result.lines[transfer.from],
          result.lines[transfer.to],
          transfer.hub,
          walk,
          @cycle,
        )
    }
  }

  // Nobody is sent to a train that they can't walk to, unless the marked call allowed that. And
  // whatever it allowed, nobody waits for more than the longest wait.
  claim if succeeds {
    every transfer, found in result.transfers {
      every connection in found.connections {
        (@allowed_short.has(transfer) or connection.wait >= @minimum_walks[transfer])
          and if @longest_waits.get(transfer) is some(longest) { connection.wait <= longest }
      }
    }
  }

  // No transfer passes those for want of any train to change from.
  claim if succeeds {
    every _, found in result.transfers { not found.connections.is_empty() }
  }

  // It fails only if some pair can't meet, and then names exactly those that can't.
  claim fails == any transfer, _ in @minimum_walks { @cant_meet(transfer, @line_times()) }
  claim if fails CantMeet { pairs } {
    every transfer: Transfer { pairs.has(transfer) == @cant_meet(transfer, @line_times()) }
  }

  // Each of those comes with its listed figures and its real waits. At least one wait is over its
  // longest wait, or is short if it has none.
  claim if fails CantMeet { pairs } {
    every transfer, found in pairs {
      @are_waits(found, transfer, @line_times())
        and if @longest_waits.has(transfer) { found.is_too_long() } else { found.is_short() }
    }
  }

  times = @line_times()
  waits = @transfer_waits(times)
  prove every transfer, found in waits {
    if not @longest_waits.has(transfer) {
      @is_at_fault(transfer, found) == @cant_meet(transfer, times)
    }
  } by {
    transfers.short_means_no_time_to_walk(
      found,
      times[transfer.from],
      times[transfer.to],
      transfer.hub,
      @cycle,
    )
  }

  prove every transfer, found in waits {
    if @longest_waits.has(transfer) { @is_at_fault(transfer, found) == @cant_meet(transfer, times) }
  } by {
    transfers.too_long_means_stranded(
      found,
      times[transfer.from],
      times[transfer.to],
      transfer.hub,
      @least_wait(transfer),
      @cycle,
    )
  }

  prove every transfer, found in waits { not found.connections.is_empty() } by {
    lines.has_an_arrival(times[transfer.from], @lines[transfer.from], transfer.hub, @cycle)
  }

  pairs = @pairs_at_fault(waits)
  if not pairs.is_empty() { fail CantMeet { pairs } }
  Timetable { cycle: @cycle, lines: times, transfers: waits }
}

fn Plan.line_times(self) -> Map<Text, LineTimes> {
  claim @has_times(result)

  var times = Map<Text, LineTimes>()
  for name, line in @lines {
    // The prover can find these for itself, but only by a long search.
    invariant times.size + _rest.size() == @lines.size
    invariant every done, _ in times { not _rest.has(done) }
    invariant every done, given in @lines {
      _rest.has(done) or (times.get(done) is some(found) and found.follows(given, @cycle))
    }

    times[name] = line.times(@cycle)
  }

  times
}

fn Plan.transfer_waits(self, times: Map<Text, LineTimes>) -> Map<Transfer, Waits> {
  proved require @has_times(times)
  claim @has_waits(result, times)

  var waits = Map<Transfer, Waits>()
  for transfer, minimum_walk in @minimum_walks {
    invariant every done, _ in waits { @minimum_walks.has(done) }
    invariant every done, walk in @minimum_walks {
      _rest.has(done)
        or (waits.get(done) is some(found)
          and found.minimum_walk == walk
          and found.longest_wait == @longest_waits.get(done)
          and are_connections(
            found.connections,
            times[done.from],
            times[done.to],
            done.hub,
            @least_wait(done),
            @cycle,
          ))
    }

    from = times[transfer.from]
    to = times[transfer.to]
    proof lines.stays_in_cycle(from, @lines[transfer.from], transfer.hub, @cycle)
    proof lines.stays_in_cycle(to, @lines[transfer.to], transfer.hub, @cycle)
    proof lines.has_a_departure(to, @lines[transfer.to], transfer.hub, @cycle)
    waits[transfer] = @waits_between(transfer, minimum_walk, from, to)
  }

  waits
}

// Works out a listed transfer's waits, when its two lines run at these times.
fn Plan.waits_between(
  self,
  transfer: Transfer,
  minimum_walk: Int,
  from: LineTimes,
  to: LineTimes,
) -> Waits {
  proved require @minimum_walks.get(transfer) == minimum_walk
  proved require any minute: Int { to.departs(transfer.hub, minute) }
  proved require every minute: Int {
    if from.arrives(transfer.hub, minute) or to.departs(transfer.hub, minute) {
      0 <= minute < @cycle
    }
  }

  claim result.minimum_walk == minimum_walk and result.longest_wait == @longest_waits.get(transfer)
  claim are_connections(result.connections, from, to, transfer.hub, @least_wait(transfer), @cycle)

  longest_wait = @longest_waits.get(transfer)
  takes_later_train = longest_wait is not none and not @allowed_short.has(transfer)
  least_wait = if takes_later_train { minimum_walk } else { 0 }
  connections = connect(from, to, transfer.hub, least_wait, @cycle)
  Waits { minimum_walk, connections, longest_wait }
}

// Whether a transfer's waits are too long, or are short without the marked call.
fn Plan.is_at_fault(self, transfer: Transfer, waits: Waits) -> Bool {
  waits.is_too_long() or (waits.is_short() and not @allowed_short.has(transfer))
}

fn Plan.pairs_at_fault(self, waits: Map<Transfer, Waits>) -> Map<Transfer, Waits> {
  claim every transfer: Transfer {
    result.has(transfer) == (waits.get(transfer) is some(found) and @is_at_fault(transfer, found))
  }

  claim every transfer, found in result { waits.get(transfer) == found }

  var pairs = Map<Transfer, Waits>()
  for transfer, found in waits {
    if @is_at_fault(transfer, found) { pairs[transfer] = found }
  }

  pairs
}

// On a transfer with no longest wait, nobody who gets off a train sees their connection leave while
// they're still walking to it, in this cycle or any other. Unlike `build`'s claims, this doesn't
// rest on the timetable's lists of minutes.
pub proof fn nobody_is_left_walking(plan: Plan, transfer: Transfer, arrival: Int, departure: Int) {
  require plan.minimum_walks.has(transfer), not plan.allowed_short.has(transfer)
  require not plan.longest_waits.has(transfer)
  require plan.lines[transfer.from].train_arrives(transfer.hub, arrival)
  require plan.lines[transfer.to].train_departs(transfer.hub, departure)
  claim if plan.build() returns _ {
    not (arrival <= departure < arrival + plan.minimum_walks[transfer])
  }

  if plan.build() returns timetable {
    spec from = timetable.lines[transfer.from]
    spec to = timetable.lines[transfer.to]
    lines.lists_every_train(from, plan.lines[transfer.from], transfer.hub, plan.cycle, arrival)
    lines.lists_every_train(to, plan.lines[transfer.to], transfer.hub, plan.cycle, departure)
    prove (departure.floor_mod(plan.cycle) - arrival.floor_mod(plan.cycle)).floor_mod(plan.cycle)
      == (departure - arrival).floor_mod(plan.cycle)
  }
}

// Whoever gets off a train, in this cycle or any other, finds a connection for that minute. Its
// wait is the real time until the first train that they may take. Like the proof above, this is
// about the trains that the planner's figures describe.
pub proof fn every_wait_is_real(plan: Plan, transfer: Transfer, arrival: Int) {
  require plan.minimum_walks.has(transfer)
  require plan.lines[transfer.from].train_arrives(transfer.hub, arrival)

  spec minute = arrival.floor_mod(plan.cycle)
  spec line = plan.lines[transfer.to]
  spec least_wait = plan.least_wait(transfer)
  claim if plan.build() returns timetable {
    timetable.transfers[transfer].connections.any(each => each.arrival == minute)
      and every each in timetable.transfers[transfer].connections {
        if each.arrival == minute { each.is_first_train(line, transfer.hub, least_wait, arrival) }
      }
  }

  if plan.build() returns timetable {
    spec from = timetable.lines[transfer.from]
    spec to = timetable.lines[transfer.to]
    spec all = timetable.transfers[transfer].connections
    lines.lists_every_train(from, plan.lines[transfer.from], transfer.hub, plan.cycle, arrival)
    prove every each in all {
      if each.arrival == minute { each.is_first_train(line, transfer.hub, least_wait, arrival) }
    } by {
      transfers.is_real_wait(
        each, all, from, to, line, transfer.hub, least_wait, plan.cycle, arrival,
      )
    }
  }
}

// The timetable has just the plan's lines and transfers, with the right times and waits.
pub spec fn Timetable.follows(self, plan: Plan) -> Bool {
  @cycle == plan.cycle and plan.has_times(@lines) and plan.has_waits(@transfers, @lines)
}

spec fn Plan.has_times(self, times: Map<Text, LineTimes>) -> Bool {
  times.size == @lines.size and every name, line in @lines {
    times.get(name) is some(found) and found.follows(line, @cycle)
  }
}

spec fn Plan.has_waits(self, waits: Map<Transfer, Waits>, times: Map<Text, LineTimes>) -> Bool {
  (every transfer, _ in waits { @minimum_walks.has(transfer) })
    and every transfer, _ in @minimum_walks {
      waits.get(transfer) is some(found) and @are_waits(found, transfer, times)
    }
}

// These are the figures that were listed for the transfer, and the connections between its lines.
spec fn Plan.are_waits(
  self,
  waits: Waits,
  transfer: Transfer,
  times: Map<Text, LineTimes>,
) -> Bool {
  @minimum_walks.get(transfer) == waits.minimum_walk
    and @longest_waits.get(transfer) == waits.longest_wait
    and times.get(transfer.from) is some(from)
    and times.get(transfer.to) is some(to)
    and are_connections(waits.connections, from, to, transfer.hub, @least_wait(transfer), @cycle)
}

// How soon after an arrival its passengers may be sent to a train.
spec fn Plan.least_wait(self, transfer: Transfer) -> Int {
  if @allowed_short.has(transfer) or not @longest_waits.has(transfer) { return 0 }
  @minimum_walks.get(transfer) else 0
}

spec fn Plan.cant_meet(self, transfer: Transfer, times: Map<Text, LineTimes>) -> Bool {
  @minimum_walks.get(transfer) is some(walk)
    and times.get(transfer.from) is some(from)
    and times.get(transfer.to) is some(to)
    and if @longest_waits.get(transfer) is some(longest) {
      strands_someone(from, to, transfer.hub, @least_wait(transfer), longest, @cycle)
    } else {
      not @allowed_short.has(transfer) and not allows_walk(from, to, transfer.hub, walk, @cycle)
    }
}
