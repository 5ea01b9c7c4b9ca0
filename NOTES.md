# Notes

## Rules that must always hold
1. A line whose headway doesn't divide the cycle is refused.
2. A line's trains leave each stop exactly one headway apart, even from one cycle into the next, at
   times that follow from the first departure, running times and dwells that I gave.
3. No connection in a timetable is shorter than its minimum walk, unless I made the marked call for
   that very hub and pair. So on any other transfer with no longest wait, no train leaves while its
   passengers are still walking to it.
4. No connection in a timetable is longer than its longest wait, whatever I call. That figure can't be
   added, changed or dropped once its transfer is listed.
5. Each wait is the real time from an arrival to the first train that its passengers may take. That's
   the very next departure, unless the transfer has a longest wait and the marked call didn't name
   it. Then it's the first departure that's at least the minimum walk after the arrival.
6. If building gives me no timetable, I'm told every pair that can't meet, and no pair that can.
7. A fitted timetable keeps every rule that a built one does, with each line moved by just the shift
   that I'm told, and never beyond its leeway.
8. If any shifts within the leeways make every transfer meet, fitting gives me a timetable, and it's
   the one that my order of lines prefers: the first line moves least, with later before earlier on
   a tie, then the second, and so on.
9. The transfers in a clash really can't all meet, and could without any one of them.
10. Once listing a hub has succeeded, no pair of the lines then at that hub is left unlisted. Each
    transfer that it added is built and fitted just as if I had listed it singly.
11. A refused call changes nothing.
12. Equal plans give the same answers, in the same order.
13. Lines that no transfers join to a group don't multiply the time that it takes to fit.
14. A program that compiled before a change to the package still does. The one exception is that a
    public record may gain a field, so a pattern that names every field may need `..`.

## Other rules
- A first departure may be past the end of the cycle. With a cycle of 60, minute 370 (06:10) is :10.
  The timetable repeats, so it also has the trains before that one.
- Running times, dwells and walks may be 0, and may be longer than the cycle.
- A dwell on a line's last leg has no effect.
- Names of lines and stops are compared exactly, so "Olten" and "olten" are different stops.
- A line may call at a stop more than once. A transfer there counts all its arrivals and departures,
  and listing the hub puts the line in each of its pairs once.
- On a transfer from a line to itself, a train's own departure from the hub counts, so a dwell that's
  shorter than the walk can't meet. With a longest wait, that departure is passed over like any other.
  Such a transfer meets at every shift or at none.
- A listing that's wrong in several ways gets any refusal that it would get with no longest wait. Next
  comes a longest wait below the walk, and last a walk that's too long.
- If a hub's figures are refused, the refusal names its first pair, even if that's listed or there's
  nothing to add.
- A leeway for an unknown line is refused for that, whatever its figures.
- A leeway may be longer than the headway or the cycle. It may be given before or after the line's
  transfers are listed.
- The lines of a failed build's text are in the order that the transfers were listed, and then by
  arrival. A short connection that the marked call allowed has no line.
- A clash's text has no newline after its last transfer.
- Any 40 lines whose transfers form a chain or a tree are fitted in a few seconds at most, with or
  without a clash, whichever lines can't move and whatever their order.
