# Notes

## Open questions
- **Is one kind of older program allowed to need an edit?** Older programs have to compile, and a
  transfer's waits have to tell its longest wait. That takes a new field in `Waits`, and another in
  `Plan`. So a pattern that takes either apart by naming every field, such as
  `Waits { minimum_walk, connections } = waits`, now needs `..` at its end. Stet has no way to add a
  field that spares such a pattern. Building a `Waits` and reading its fields work as they did.

## Rules that must always hold
1. A line whose headway doesn't divide the cycle is refused.
2. A line's trains leave each stop exactly one headway apart, even from one cycle into the next.
3. The times at each stop follow from the first departure and the running times that I gave.
4. On a transfer that I listed with no longest wait, no train leaves before its passengers can have
   walked to it, unless I made the marked call for that hub and that pair.
5. Nothing but the marked call allows a short transfer, and it allows only the one that it names.
6. Each wait is the real time from an arrival to the first train that its passengers may take. That's
   the very next departure, unless the transfer has a longest wait and the marked call didn't name
   it. Then it's the first departure that's at least the minimum walk after the arrival.
7. If I get no timetable, I'm told every pair that can't meet, and no pair that can.
8. No connection in a timetable is shorter than its minimum walk, unless the marked call named that
   hub and pair. None is longer than its longest wait, whatever I call.
9. A longest wait can't be added, changed or dropped once its transfer is listed.

## Other rules
- There's no longest cycle. README.md has the warning about memory.
- A transfer and the marked call each cover one direction, so A to B says nothing of B to A.
- A first departure may be past the end of the cycle. With a cycle of 60, minute 370 (06:10) is :10.
  The timetable repeats, so it also has the trains before that one.
- Running times, dwells and walks may be 0, and may be longer than the cycle.
- A dwell on a line's last leg has no effect.
- A line may call at a stop more than once. A transfer there counts all its arrivals and departures.
- A transfer may be from a line to itself, as at the end of a ring line. Where a train runs through
  the hub, its own departure counts, so a dwell that's shorter than the walk can't meet. With a
  longest wait, that departure is passed over like any other.
- A transfer can be listed only once, and only after both of its lines have been added.
- A listing that's wrong in several ways gets any refusal that it would get with no longest wait. Next
  comes a longest wait below the walk, and last a walk that's too long.
- A failure's text has a line for each connection at fault, in the order that the transfers were
  listed and then by arrival. A short connection that the marked call allowed isn't at fault.
- Names of lines and stops are compared exactly, so "Olten" and "olten" are different stops.
