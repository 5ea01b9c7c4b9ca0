// Why a regular list of minutes has just the trains that are in step with its first.

part of cycle

// Any time that's a whole number of headways from a regular list's first minute is in the list,
// once it's read off the clock.
pub proof fn has_every_train(minutes: [Int], headway: Int, cycle: Int, time: Int) {
  require is_regular(minutes, headway, cycle), headway > 0
  require time.floor_mod(headway) == minutes[0]
  claim minutes.has(time.floor_mod(cycle))

  prove every i in 0..minutes.size { minutes[i] == minutes[0] + i * headway }

  // The trains fill the cycle exactly, so each lap has the same ones.
  prove cycle == minutes.size * headway

  spec train = time.floor_div(headway).floor_mod(minutes.size)
  spec lap = time.floor_div(headway).floor_div(minutes.size)
  prove time == lap * cycle + minutes[train]
}

// The list has no other trains.
pub proof fn has_only_trains(minutes: [Int], headway: Int, cycle: Int, time: Int) {
  require is_regular(minutes, headway, cycle), headway > 0, 0 <= minutes[0] < headway
  require minutes.has(time.floor_mod(cycle))
  claim time.floor_mod(headway) == minutes[0]

  prove every i in 0..minutes.size { minutes[i] == minutes[0] + i * headway }

  // Each lap is a whole number of headways, so it keeps a train in step.
  prove cycle == minutes.size * headway
}

// A time is in step with a moved train exactly when it would have been before both were moved.
pub proof fn stays_in_step(time: Int, moved: Int, given: Int, shift: Int, headway: Int) {
  require headway > 0, (moved - given - shift).floor_mod(headway) == 0
  claim (time.floor_mod(headway) == moved.floor_mod(headway))
    == ((time - shift).floor_mod(headway) == given.floor_mod(headway))

  spec laps = (moved - given - shift).floor_div(headway)
  if time.floor_mod(headway) == moved.floor_mod(headway) {
    ignores_laps(
      given,
      time - shift,
      laps + time.floor_div(headway) - moved.floor_div(headway),
      headway,
    )
  } else if (time - shift).floor_mod(headway) == given.floor_mod(headway) {
    ignores_laps(
      time,
      moved,
      laps + given.floor_div(headway) - (time - shift).floor_div(headway),
      headway,
    )
  }
}

proof fn ignores_laps(time: Int, later: Int, laps: Int, headway: Int) {
  require headway > 0, later == time + laps * headway
  claim later.floor_mod(headway) == time.floor_mod(headway)
}
