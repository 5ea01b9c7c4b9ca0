// Changing from one line to another at a hub, and how long that leaves passengers to wait.

part proofs/transfers

import ./cycle { minutes_between }
import ./lines { Line, LineTimes }

// A change from one line to another, by their names. The opposite change is another Transfer.
pub data Transfer { hub: Text, from: Text, to: Text }

Transfer is Shown {
  fn text(self) -> Text { "{@from} to {@to} at {@hub}" }
}

// A transfer's connections in one cycle, one for each arriving train, earliest first.
// `longest_wait` is none unless the planner gave one.
pub data Waits { minimum_walk: Int, connections: List<Connection>, longest_wait: Int? = none }

// An arrival, and the departure that its passengers take, which may be in a later cycle. The wait
// is all the time between them, including the walk.
pub data Connection { arrival: Int, departure: Int, wait: Int }

// Whether any connection leaves less time than the minimum walk.
pub fn Waits.is_short(self) -> Bool {
  @connections.any(connection => connection.wait < @minimum_walk)
}

// Whether any connection takes more time than the longest wait.
internal fn Waits.is_too_long(self) -> Bool {
  @longest_wait is some(longest) and @connections.any(connection => connection.wait > longest)
}

// The transfers that kept a timetable from being built, in the order that they were added.
pub data CantMeet { pairs: Map<Transfer, Waits> }

// Gives a line for each connection that's at fault.
CantMeet is Shown {
  fn text(self) -> Text {
    var report = List<Text>()
    for transfer, waits in @pairs {
      for connection in waits.connections {
        // With a longest wait, a connection is only short if the marked call allowed it.
        if waits.longest_wait is some(longest) {
          if connection.wait <= longest { continue }
          report.push(
            "{transfer}: the arrival at minute {connection.arrival} waits {connection.wait} min, "
              + "over the longest wait of {longest} min"
          )
        } else if connection.wait < waits.minimum_walk {
          report.push(
            "{transfer}: the arrival at minute {connection.arrival} has {connection.wait} min "
              + "for a walk of {waits.minimum_walk} min"
          )
        }
      }
    }

    report.join("\n")
  }
}

// Pairs each of one line's arrivals at a hub with another line's first departure from there that's
// at least `least_wait` minutes later. With 0, that's the very next departure.
pub fn connect(
  from: LineTimes,
  to: LineTimes,
  hub: Str,
  least_wait: Int,
  cycle: Int,
) -> List<Connection> {
  proved require cycle > 0, any minute: Int { to.departs(hub, minute) }
  proved require 0 <= least_wait <= Int.max_value() - cycle
  proved require every minute: Int {
    if from.arrives(hub, minute) or to.departs(hub, minute) { 0 <= minute < cycle }
  }

  claim are_connections(result, from, to, hub, least_wait, cycle)

  departures = to.departures_from(hub)
  from.arrivals_at(hub).map(arrival => first_connection(arrival, departures, least_wait, cycle))
}

fn first_connection(arrival: Int, departures: [Int], least_wait: Int, cycle: Int) -> Connection {
  proved require 0 <= arrival < cycle, departures.size > 0, departures.is_sorted()
  proved require 0 <= least_wait <= Int.max_value() - cycle
  proved require every minute in departures { 0 <= minute < cycle }
  claim result.arrival == arrival and departures.has(result.departure)
  claim result.wait == wait_for(arrival, result.departure, least_wait, cycle)
  claim every minute in departures { wait_for(arrival, minute, least_wait, cycle) >= result.wait }

  ready = (arrival + least_wait) % cycle
  missed = departures.partition_point(minute => minute < ready)
  departure = if missed < departures.size { departures[missed] } else { departures[0] }
  Connection { arrival, departure, wait: least_wait + minutes_between(ready, departure, cycle) }
}

// The time from an arrival until the clock first shows a departure's minute, once `least_wait`
// minutes have gone by.
spec fn wait_for(arrival: Int, departure: Int, least_wait: Int, cycle: Int) -> Int {
  opaque  // Most proofs only compare these, and are slowed by the arithmetic.

  require cycle > 0

  least_wait + (departure - arrival - least_wait).floor_mod(cycle)
}

// Every arrival is listed, and nothing else is, each with the departure that comes soonest once
// `least_wait` minutes have gone by.
pub spec fn are_connections(
  connections: [Connection],
  from: LineTimes,
  to: LineTimes,
  hub: Str,
  least_wait: Int,
  cycle: Int,
) -> Bool {
  cycle > 0
    and (every minute: Int {
      from.arrives(hub, minute) == connections.any(connection => connection.arrival == minute)
    })
    and every connection in connections {
      to.departs(hub, connection.departure)
        and connection.wait == wait_for(connection.arrival, connection.departure, least_wait, cycle)
        and every minute: Int {
          if to.departs(hub, minute) {
            wait_for(connection.arrival, minute, least_wait, cycle) >= connection.wait
          }
        }
    }
}

// No train of one line leaves the hub while passengers from the other are still walking to it.
// This reads only the lines' times, so it doesn't depend on how waits are worked out.
pub spec fn allows_walk(from: LineTimes, to: LineTimes, hub: Str, walk: Int, cycle: Int) -> Bool {
  cycle > 0 and every arrival: Int {
    every departure: Int {
      if from.arrives(hub, arrival) and to.departs(hub, departure) {
        (departure - arrival).floor_mod(cycle) >= walk
      }
    }
  }
}

// Some train of one line has no train of the other that leaves the hub from `least_wait` to
// `longest_wait` minutes after it arrives. Like `allows_walk`, this reads only the lines' times.
pub spec fn strands_someone(
  from: LineTimes,
  to: LineTimes,
  hub: Str,
  least_wait: Int,
  longest_wait: Int,
  cycle: Int,
) -> Bool {
  cycle > 0 and any arrival: Int {
    from.arrives(hub, arrival) and every departure: Int {
      if to.departs(hub, departure) {
        wait_for(arrival, departure, least_wait, cycle) > longest_wait
      }
    }
  }
}

// For a train that arrives at `time`, on a clock that never wraps, the connection's wait ends just
// as the line's first train leaves, of those that are at least `least_wait` minutes later.
pub spec fn Connection.is_first_train(
  self,
  to: Line,
  hub: Str,
  least_wait: Int,
  time: Int,
) -> Bool {
  @wait >= least_wait
    and to.train_departs(hub, time + @wait)
    and every earlier in time + least_wait..time + @wait { not to.train_departs(hub, earlier) }
}
