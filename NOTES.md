# Notes

## Open questions
- **When can't two lines meet?** In a repeating timetable there's always a later train, and SPEC.md
  gives no longest wait. So a wait here runs from an arrival to the other line's *next* departure, and
  a pair can't meet if any such wait is shorter than the walk. That's the strict reading: nobody
  watches their connection leave. Its cost is that a pair never meets if the walk is at least the
  greatest common divisor of the headways, as with 15 and 20 minutes and a walk of 5. So a tram
  every 5 minutes can never be reached by a 5-minute walk, and the marked call, which has no lower
  limit, then lists trams that nobody can catch. Should such passengers be sent to a later train
  instead, up to a longest wait?
- **Is a pair checked if no transfer is listed for it?** No, since it has no walk to check against.
  The timetable gives it no waits, and promises nothing about it.
- **Does "the pair" have a direction?** Here it does. A to B and B to A are listed separately, and
  allowing one to be short doesn't allow the other.
- **Should there be a longest cycle?** SPEC.md gives none, so any is accepted. A year with a train
  every minute builds at once, but 100 million minutes takes 1.5 GB for one leg, and far more ends the
  program for want of memory. A program that takes cycles from strangers needs a limit of its own.

## Rules that must always hold
1. A line whose headway doesn't divide the cycle is refused.
2. A line's trains leave each stop exactly one headway apart, even from one cycle into the next.
3. The times at each stop follow from the first departure and the running times that I gave.
4. On a transfer that I listed, no train leaves before its passengers can have walked to it, unless
   I made the marked call for that hub and that pair.
5. Nothing but the marked call allows a short transfer, and it allows only the one that it names.
6. Each wait in the timetable is the real time from an arrival to the next departure.
7. If I get no timetable, I'm told every pair that can't meet, and no pair that can.

## Other rules
- A first departure may be past the end of the cycle. With a cycle of 60, minute 370 (06:10) is :10.
  The timetable repeats, so it also has the trains before that one.
- Running times, dwells and walks may be 0, and may be longer than the cycle.
- A dwell on a line's last leg has no effect.
- A line may call at a stop more than once. A transfer there counts all its arrivals and departures.
- A transfer may be from a line to itself, as at the end of a ring line. Where a train runs through
  the hub, its own departure counts, so a dwell that's shorter than the walk can't meet.
- A transfer can be listed only once, and only after both of its lines have been added.
- Names of lines and stops are compared exactly, so "Olten" and "olten" are different stops.
