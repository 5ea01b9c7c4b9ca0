// Why a transfer's connections show its real waits, and whether its lines can meet.

part of transfers

pub proof fn is_real_wait(
  connection: Connection,
  connections: [Connection],
  from: LineTimes,
  to: LineTimes,
  line: Line,
  hub: Str,
  least_wait: Int,
  cycle: Int,
  time: Int,
) {
  require are_connections(connections, from, to, hub, least_wait, cycle),
    connections.has(connection)
  require to.follows(line, cycle), not line.has_negative_time()
  require connection.arrival == time.floor_mod(cycle)
  claim connection.is_first_train(line, hub, least_wait, time)

  lines.stays_in_cycle(to, line, hub, cycle)
  wait_ends_at_departure(time, connection.departure, least_wait, cycle)
  lines.lists_only_trains(to, line, hub, cycle, time + connection.wait)
  prove every earlier in time + least_wait..time + connection.wait {
    not line.train_departs(hub, earlier)
  } by {
    lines.lists_every_train(to, line, hub, cycle, earlier)
    wait_is_soonest(time, earlier, least_wait, cycle)
  }
}

proof fn wait_ends_at_departure(time: Int, departure: Int, least_wait: Int, cycle: Int) {
  require 0 <= departure < cycle

  spec wait = wait_for(time.floor_mod(cycle), departure, least_wait, cycle)
  claim wait >= least_wait and (time + wait).floor_mod(cycle) == departure
}

proof fn wait_is_soonest(time: Int, later: Int, least_wait: Int, cycle: Int) {
  require cycle > 0, later >= time + least_wait
  claim wait_for(time.floor_mod(cycle), later.floor_mod(cycle), least_wait, cycle) <= later - time
}

pub proof fn short_means_no_time_to_walk(
  waits: Waits,
  from: LineTimes,
  to: LineTimes,
  hub: Str,
  cycle: Int,
) {
  require are_connections(waits.connections, from, to, hub, 0, cycle)
  claim waits.is_short() == not allows_walk(from, to, hub, waits.minimum_walk, cycle)

  if waits.connections.first_where(each => each.wait < waits.minimum_walk) is some(short) {
    prove from.arrives(hub, short.arrival) and to.departs(hub, short.departure)
  }
}

pub proof fn too_long_means_stranded(
  waits: Waits,
  from: LineTimes,
  to: LineTimes,
  hub: Str,
  least_wait: Int,
  cycle: Int,
) {
  require are_connections(waits.connections, from, to, hub, least_wait, cycle)
  claim if waits.longest_wait is some(longest) {
    waits.is_too_long() == strands_someone(from, to, hub, least_wait, longest, cycle)
  }
}
