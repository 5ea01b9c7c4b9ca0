// Whole-minute arithmetic on a cycle, whose minutes run from 0 up to its length and then start
// again. Nothing here overflows, so no time needs an upper limit.

part proofs/cycle

// The same event on each of a line's trains, such as leaving one stop. `first` is its earliest
// minute in the cycle.
pub type Series { pub readonly cycle: Int, pub readonly headway: Int, pub readonly first: Int }
  where divides(headway, cycle) and 0 <= first < headway

// Whether a whole number of headways, and at least one, fills the cycle.
pub fn divides(headway: Int, cycle: Int) -> Bool { 0 < headway <= cycle and cycle % headway == 0 }

// Returns the series that includes the given time, which may be in a later cycle.
pub fn Series.new(cycle: Int, headway: Int, time: Int) -> Series {
  require divides(headway, cycle), time >= 0

  Series { cycle, headway, first: time % headway }
}

// Returns the series that's the given number of minutes later.
pub fn Series.later_by(self, minutes: Int) -> Series {
  require minutes >= 0
  claim result.cycle == @cycle and result.headway == @headway
  claim result.first == (@first + minutes) % @headway

  shift = minutes % @headway
  room = @headway - @first
  Series { ..self, first: if shift < room { @first + shift } else { shift - room } }
}

// Lists the series' minutes in one cycle, earliest first.
pub fn Series.minutes(self) -> List<Int> {
  claim is_regular(result, @headway, @cycle) and result[0] == @first

  List.filled_by(@cycle / @headway, train => @first + train * @headway)
}

// Returns how long it is from one minute of the cycle until the clock next shows another. It's 0 if
// they're the same.
pub fn minutes_between(start: Int, end: Int, cycle: Int) -> Int {
  require 0 <= start < cycle, 0 <= end < cycle
  claim result == (end - start).floor_mod(cycle)

  if start <= end { end - start } else { cycle - (start - end) }
}

// The minutes all lie in the cycle, and each is one headway after the one before. So is the first
// minute of the next cycle.
pub spec fn is_regular(minutes: [Int], headway: Int, cycle: Int) -> Bool {
  minutes.size > 0
    and (every minute in minutes { 0 <= minute < cycle })
    and (every i in 1..minutes.size { minutes[i] - minutes[i - 1] == headway })
    and minutes[0] + cycle - minutes[minutes.size - 1] == headway
}
