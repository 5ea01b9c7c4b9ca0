// What it means for a transfer to meet when its lines move. This is only for proofs. It reads just
// what the planner gave, on a clock that never wraps, so it shares nothing with the code.

import ../lines { Line, LineTimes }
import ../transfers { Waits, are_connections }

// A listed transfer, with its two lines as the planner gave them.
pub data Meeting {
  from: Line,
  to: Line,
  hub: Text,
  minimum_walk: Int,
  longest_wait: Int?,
  is_allowed_short: Bool,
}

// Any minute at all, even one that's too large for an Int.
spec data Time { minute: Int }

// Whether the transfer meets once its second line has moved `lag` minutes more than its first.
pub spec fn Meeting.meets(self, lag: Int) -> Bool {
  opaque

  every time: Time {
    if @from.train_arrives(@hub, time.minute) { @serves(time.minute - lag) }
  }
}

// Whether the second line, unmoved, suits passengers who arrive at that time. With a longest wait,
// a train that they may take leaves within it. With none, no train leaves while they're walking.
spec fn Meeting.serves(self, arrival: Int) -> Bool {
  if @longest_wait is some(longest) {
    any time in arrival + @least_wait()..arrival + longest + 1 { @to.train_departs(@hub, time) }
  } else {
    @is_allowed_short
      or every time in arrival..arrival + @minimum_walk { not @to.train_departs(@hub, time) }
  }
}

pub spec fn Meeting.least_wait(self) -> Int {
  if @is_allowed_short or @longest_wait is none { 0 } else { @minimum_walk }
}

// The waits that `build` works out are at fault exactly when the transfer doesn't meet.
pub proof fn waits_show_if_it_meets(
  meeting: Meeting,
  waits: Waits,
  from: LineTimes,
  to: LineTimes,
  cycle: Int,
) {
  require from.follows(meeting.from, cycle), not meeting.from.has_negative_time()
  require to.follows(meeting.to, cycle), not meeting.to.has_negative_time()
  require waits.minimum_walk == meeting.minimum_walk, waits.longest_wait == meeting.longest_wait
  require are_connections(waits.connections, from, to, meeting.hub, meeting.least_wait(), cycle)
  claim meeting.meets(0)
    == not (waits.is_too_long() or (waits.is_short() and not meeting.is_allowed_short))

  spec hub = meeting.hub
  spec all = waits.connections
  lines.stays_in_cycle(from, meeting.from, hub, cycle)
  if meeting.meets(0) {
    prove every each in all { meeting.allows(each.wait) } by {
      prove from.arrives(hub, each.arrival)
      lines.lists_only_arrivals(from, meeting.from, hub, cycle, each.arrival)
      transfers.is_real_wait(
        each,
        all,
        from,
        to,
        meeting.to,
        hub,
        meeting.least_wait(),
        cycle,
        each.arrival,
      )
      first_train_decides(meeting, each, each.arrival)
    }
  } else if every each in all { meeting.allows(each.wait) } {
    prove every time: Time {
      if meeting.from.train_arrives(hub, time.minute) { meeting.serves(time.minute) }
    } by {
      lines.lists_every_train(from, meeting.from, hub, cycle, time.minute)
      if all.first_where(each => each.arrival == time.minute.floor_mod(cycle)) is some(each) {
        transfers.is_real_wait(
          each,
          all,
          from,
          to,
          meeting.to,
          hub,
          meeting.least_wait(),
          cycle,
          time.minute,
        )
      }
    }
  }
}

spec fn Meeting.allows(self, wait: Int) -> Bool {
  (@is_allowed_short or wait >= @minimum_walk)
    and if @longest_wait is some(longest) { wait <= longest }
}

proof fn first_train_decides(meeting: Meeting, connection: transfers.Connection, arrival: Int) {
  require connection.is_first_train(meeting.to, meeting.hub, meeting.least_wait(), arrival)
  claim meeting.serves(arrival) == meeting.allows(connection.wait)
}

// Moving the lines only changes the lag.
pub proof fn only_lag_matters(
  moved: Meeting,
  given: Meeting,
  from_shift: Int,
  to_shift: Int,
  lag: Int,
) {
  require moved == Meeting { ..given, from: moved.from, to: moved.to }
  require moved.from.is_moved(given.from, from_shift), moved.to.is_moved(given.to, to_shift)
  claim moved.meets(lag) == given.meets(lag + to_shift - from_shift)

  // The same argument works both ways, since the lines can be moved back.
  if moved.meets(lag) {
    keeps_meeting(moved, given, from_shift, to_shift, lag)
  } else if given.meets(lag + to_shift - from_shift) {
    keeps_meeting(given, moved, -from_shift, -to_shift, lag + to_shift - from_shift)
  }
}

proof fn keeps_meeting(moved: Meeting, given: Meeting, from_shift: Int, to_shift: Int, lag: Int) {
  require moved == Meeting { ..given, from: moved.from, to: moved.to }
  require moved.from.is_moved(given.from, from_shift), moved.to.is_moved(given.to, to_shift)
  require moved.meets(lag)
  claim given.meets(lag + to_shift - from_shift)

  prove every time: Time {
    if given.from.train_arrives(given.hub, time.minute) {
      given.serves(time.minute - (lag + to_shift - from_shift))
    }
  } by {
    spec arrival = time.minute + from_shift
    lines.moves_every_train(moved.from, given.from, from_shift, given.hub, arrival)
    keeps_serving(moved, given, to_shift, arrival - lag)
  }
}

proof fn keeps_serving(moved: Meeting, given: Meeting, shift: Int, arrival: Int) {
  require moved == Meeting { ..given, from: moved.from, to: moved.to }
  require moved.to.is_moved(given.to, shift), moved.serves(arrival)
  claim given.serves(arrival - shift)

  if given.longest_wait is some(longest) {
    prove every time in arrival + given.least_wait()..arrival + longest + 1 {
      if moved.to.train_departs(given.hub, time) { given.serves(arrival - shift) }
    } by {
      lines.moves_every_train(moved.to, given.to, shift, given.hub, time)
    }
  } else if not given.is_allowed_short {
    prove every time in arrival - shift..arrival - shift + given.minimum_walk {
      not given.to.train_departs(given.hub, time)
    } by {
      lines.moves_every_train(moved.to, given.to, shift, given.hub, time + shift)
    }
  }
}

// Moving either line by a whole number of its headways changes nothing.
pub proof fn repeats(meeting: Meeting, lag: Int, from_shift: Int, to_shift: Int) {
  require meeting.from.headway > 0, from_shift.floor_mod(meeting.from.headway) == 0
  require meeting.to.headway > 0, to_shift.floor_mod(meeting.to.headway) == 0
  claim meeting.meets(lag) == meeting.meets(lag + to_shift - from_shift)

  only_lag_matters(meeting, meeting, from_shift, to_shift, lag)
}

pub proof fn repeats_after_headway(meeting: Meeting, lag: Int, headway: Int) {
  require meeting.from.headway > 0, meeting.to.headway > 0
  require headway == meeting.from.headway or headway == meeting.to.headway
  claim meeting.meets(lag) == meeting.meets(lag - headway)

  if headway == meeting.from.headway {
    repeats(meeting, lag, headway, 0)
  } else {
    repeats(meeting, lag - headway, 0, headway)
  }
}
