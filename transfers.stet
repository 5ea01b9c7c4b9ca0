// Changing from one line to another at a hub, and how long that leaves passengers to wait.

import ./cycle { minutes_between }
import ./lines { LineTimes }

// A change from one line to another, by their names. The opposite change is another Transfer.
pub data Transfer { hub: Text, from: Text, to: Text }

Transfer is Shown {
  fn text(self) -> Text { "{@from} to {@to} at {@hub}" }
}

// A transfer's connections in one cycle, one for each arriving train, earliest first.
pub data Waits { minimum_walk: Int, connections: List<Connection> }

// An arrival, and the other line's next departure, which may be in the next cycle. The wait is all
// the time between them, including the walk.
pub data Connection { arrival: Int, departure: Int, wait: Int }

// Whether any connection leaves less time than the minimum walk.
pub fn Waits.is_short(self) -> Bool {
  @connections.any(connection => connection.wait < @minimum_walk)
}

// The transfers that kept a timetable from being built, in the order that they were added.
pub data CantMeet { pairs: Map<Transfer, Waits> }

// Gives a line for each connection that's too short.
CantMeet is Shown {
  fn text(self) -> Text {
    var report = List<Text>()
    for transfer, waits in @pairs {
      for connection in waits.connections {
        if connection.wait >= waits.minimum_walk { continue }
        report.push(
          "{transfer}: the arrival at minute {connection.arrival} has {connection.wait} min "
            + "for a walk of {waits.minimum_walk} min"
        )
      }
    }

    report.join("\n")
  }
}

// Pairs each of one line's arrivals at a hub with another line's next departure from there.
pub fn connect(from: LineTimes, to: LineTimes, hub: Str, cycle: Int) -> List<Connection> {
  proved require cycle > 0, any minute: Int { to.departs(hub, minute) }
  proved require every minute: Int {
    if from.arrives(hub, minute) or to.departs(hub, minute) { 0 <= minute < cycle }
  }

  claim are_connections(result, from, to, hub, cycle)

  departures = to.departures_from(hub)
  from.arrivals_at(hub).map(arrival => next_connection(arrival, departures, cycle))
}

fn next_connection(arrival: Int, departures: [Int], cycle: Int) -> Connection {
  proved require 0 <= arrival < cycle, departures.size > 0, departures.is_sorted()
  proved require every minute in departures { 0 <= minute < cycle }
  claim result.arrival == arrival and departures.has(result.departure)
  claim result.wait == (result.departure - arrival).floor_mod(cycle)
  claim every minute in departures { (minute - arrival).floor_mod(cycle) >= result.wait }

  missed = departures.partition_point(minute => minute < arrival)
  departure = if missed < departures.size { departures[missed] } else { departures[0] }
  Connection { arrival, departure, wait: minutes_between(arrival, departure, cycle) }
}

// Every arrival is listed, and nothing else is, each with the departure that comes soonest.
pub spec fn are_connections(
  connections: [Connection],
  from: LineTimes,
  to: LineTimes,
  hub: Str,
  cycle: Int,
) -> Bool {
  cycle > 0
    and (every minute: Int {
      from.arrives(hub, minute) == connections.any(connection => connection.arrival == minute)
    })
    and every connection in connections {
      to.departs(hub, connection.departure)
        and connection.wait == (connection.departure - connection.arrival).floor_mod(cycle)
        and every minute: Int {
          if to.departs(hub, minute) {
            (minute - connection.arrival).floor_mod(cycle) >= connection.wait
          }
        }
    }
}

// No train of one line leaves the hub while passengers from the other are still walking to it.
// This reads only the lines' times, so it doesn't depend on how waits are worked out.
pub spec fn allows_walk(from: LineTimes, to: LineTimes, hub: Str, walk: Int, cycle: Int) -> Bool {
  cycle > 0 and every arrival: Int {
    every departure: Int {
      if from.arrives(hub, arrival) and to.departs(hub, departure) {
        (departure - arrival).floor_mod(cycle) >= walk
      }
    }
  }
}

pub proof fn short_means_no_time_to_walk(
  waits: Waits,
  from: LineTimes,
  to: LineTimes,
  hub: Str,
  cycle: Int,
) {
  require are_connections(waits.connections, from, to, hub, cycle)
  claim waits.is_short() == not allows_walk(from, to, hub, waits.minimum_walk, cycle)

  if waits.connections.first_where(each => each.wait < waits.minimum_walk) is some(short) {
    prove from.arrives(hub, short.arrival) and to.departs(hub, short.departure)
  }
}
