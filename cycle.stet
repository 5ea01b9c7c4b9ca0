// Whole-minute arithmetic on a cycle, whose minutes run from 0 up to its length and then start
// again. Nothing here overflows, so no time needs an upper limit.

// The same event on each of a line's trains, such as leaving one stop. `first` is its earliest
// minute in the cycle.
pub type Series { pub readonly cycle: Int, pub readonly headway: Int, pub readonly first: Int }
  where divides(headway, cycle) and 0 <= first < headway

// Whether a whole number of headways, and at least one, fills the cycle.
pub fn divides(headway: Int, cycle: Int) -> Bool { 0 < headway <= cycle and cycle % headway == 0 }

// Returns the series that includes the given time, which may be in a later cycle.
pub fn Series.new(cycle: Int, headway: Int, time: Int) -> Series {
  require divides(headway, cycle), time >= 0

  Series { cycle, headway, first: time % headway }
}

// Returns the series that's the given number of minutes later.
pub fn Series.later_by(self, minutes: Int) -> Series {
  require minutes >= 0
  claim result.cycle == @cycle and result.headway == @headway
  claim result.first == (@first + minutes) % @headway

  shift = minutes % @headway
  room = @headway - @first
  Series { ..self, first: if shift < room { @first + shift } else { shift - room } }
}

// Lists the series' minutes in one cycle, earliest first.
pub fn Series.minutes(self) -> List<Int> {
  claim is_regular(result, @headway, @cycle) and result[0] == @first

  List.filled_by(@cycle / @headway, train => @first + train * @headway)
}

// Returns how long it is from one minute of the cycle until the clock next shows another. It's 0 if
// they're the same.
pub fn minutes_between(start: Int, end: Int, cycle: Int) -> Int {
  require 0 <= start < cycle, 0 <= end < cycle
  claim result == (end - start).floor_mod(cycle)

  if start <= end { end - start } else { cycle - (start - end) }
}

// The minutes all lie in the cycle, and each is one headway after the one before. So is the first
// minute of the next cycle.
pub spec fn is_regular(minutes: [Int], headway: Int, cycle: Int) -> Bool {
  minutes.size > 0
    and (every minute in minutes { 0 <= minute < cycle })
    and (every i in 1..minutes.size { minutes[i] - minutes[i - 1] == headway })
    and minutes[0] + cycle - minutes[minutes.size - 1] == headway
}

// Any time that's a whole number of headways from a regular list's first minute is in the list,
// once it's read off the clock.
pub proof fn has_every_train(minutes: [Int], headway: Int, cycle: Int, time: Int) {
  require is_regular(minutes, headway, cycle), headway > 0
  require time.floor_mod(headway) == minutes[0]
  claim minutes.has(time.floor_mod(cycle))

  prove every i in 0..minutes.size { minutes[i] == minutes[0] + i * headway }

  // The trains fill the cycle exactly, so each lap has the same ones.
  prove cycle == minutes.size * headway

  spec train = time.floor_div(headway).floor_mod(minutes.size)
  spec lap = time.floor_div(headway).floor_div(minutes.size)
  prove time == lap * cycle + minutes[train]
}

// The list has no other trains.
pub proof fn has_only_trains(minutes: [Int], headway: Int, cycle: Int, time: Int) {
  require is_regular(minutes, headway, cycle), headway > 0, 0 <= minutes[0] < headway
  require minutes.has(time.floor_mod(cycle))
  claim time.floor_mod(headway) == minutes[0]

  prove every i in 0..minutes.size { minutes[i] == minutes[0] + i * headway }

  // Each lap is a whole number of headways, so it keeps a train in step.
  prove cycle == minutes.size * headway
}

// A time is in step with a moved train exactly when it would have been before both were moved.
pub proof fn stays_in_step(time: Int, moved: Int, given: Int, shift: Int, headway: Int) {
  require headway > 0, (moved - given - shift).floor_mod(headway) == 0
  claim (time.floor_mod(headway) == moved.floor_mod(headway))
    == ((time - shift).floor_mod(headway) == given.floor_mod(headway))

  spec laps = (moved - given - shift).floor_div(headway)
  if time.floor_mod(headway) == moved.floor_mod(headway) {
    ignores_laps(
      given,
      time - shift,
      laps + time.floor_div(headway) - moved.floor_div(headway),
      headway,
    )
  } else if (time - shift).floor_mod(headway) == given.floor_mod(headway) {
    ignores_laps(
      time,
      moved,
      laps + given.floor_div(headway) - (time - shift).floor_div(headway),
      headway,
    )
  }
}

proof fn ignores_laps(time: Int, later: Int, laps: Int, headway: Int) {
  require headway > 0, later == time + laps * headway
  claim later.floor_mod(headway) == time.floor_mod(headway)
}
