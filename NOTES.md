# Notes

## Rules that must always hold
1. A line whose headway doesn't divide the cycle is refused.
2. A line's trains leave each stop exactly one headway apart, even from one cycle into the next.
3. The times at each stop follow from the first departure and the running times that I gave.
4. On a transfer that I listed with no longest wait, no train leaves before its passengers can have
   walked to it, unless I made the marked call for that hub and that pair.
5. Nothing but the marked call allows a short transfer, and it allows only the one that it names.
6. Each wait is the real time from an arrival to the first train that its passengers may take. That's
   the very next departure, unless the transfer has a longest wait and the marked call didn't name
   it. Then it's the first departure that's at least the minimum walk after the arrival.
7. If I get no timetable, I'm told every pair that can't meet, and no pair that can.
8. No connection in a timetable is shorter than its minimum walk, unless the marked call named that
   hub and pair. None is longer than its longest wait, whatever I call.
9. A longest wait can't be added, changed or dropped once its transfer is listed.
10. A fitted timetable keeps every rule that a built one does, with each line moved by just the shift
    that I'm told, and never beyond its leeway.
11. If any shifts within the leeways make every transfer meet, fitting gives me a timetable, and it's
    the one that my order of lines prefers: the first line moves least, with later before earlier on
    a tie, then the second, and so on.
12. The transfers in a clash really can't all meet, and could without any one of them.
13. Once listing a hub has succeeded, no pair of the lines then at that hub is left unlisted.
14. A transfer that listing a hub adds is built and fitted just as if I had listed it singly.
15. A refused call changes nothing.
16. Equal plans give the same answers, in the same order.
17. Lines that no transfers join to a group don't multiply the time that it takes to fit.

## Other rules
- There's no longest cycle. README.md has the warning about memory.
- A transfer and the marked call each cover one direction, so A to B says nothing of B to A.
- A first departure may be past the end of the cycle. With a cycle of 60, minute 370 (06:10) is :10.
  The timetable repeats, so it also has the trains before that one.
- Running times, dwells and walks may be 0, and may be longer than the cycle.
- A dwell on a line's last leg has no effect.
- A line may call at a stop more than once. A transfer there counts all its arrivals and departures.
- A transfer may be from a line to itself, as at the end of a ring line. Where a train runs through
  the hub, its own departure counts, so a dwell that's shorter than the walk can't meet. With a
  longest wait, that departure is passed over like any other.
- A transfer can be listed only once, and only after both of its lines have been added.
- A listing that's wrong in several ways gets any refusal that it would get with no longest wait. Next
  comes a longest wait below the walk, and last a walk that's too long.
- Listing a hub is refused first for a stop with no pair, and then for its figures, as a single
  transfer would be. That names the hub's first pair, even if it's listed or there's nothing to add.
- Listing a hub never adds a transfer from a line to itself, even on a ring line. A line that calls
  there twice is in each of its pairs once.
- Listing a hub isn't refused because a listed pair has other figures. That pair keeps its own.
- The marked call takes no walk of its own, so fitting may leave that transfer 0 minutes.
- A failure's text has a line for each connection at fault, in the order that the transfers were
  listed and then by arrival. A short connection that the marked call allowed isn't at fault.
- Names of lines and stops are compared exactly, so "Olten" and "olten" are different stops.
- A leeway for an unknown line is refused for that, whatever its figures. A refused leeway leaves the
  line's earlier one in place.
- A leeway may be longer than the headway or the cycle. It may be given before or after the line's
  transfers are listed.
- Shifts are counted from the first departures that I gave, however often I fit.
- A transfer from a line to itself meets at every shift or at none.
- Any 40 lines whose transfers form a chain or a tree are fitted in a few seconds at most, with or
  without a clash, whichever lines can't move and whatever their order.
- A clash's text has no newline after its last transfer.
- Order doesn't count when fits, timetables or failed builds are compared.
- A program that says `must not panic` isn't released if it builds or fits.
- A program that says `must terminate` can make every call, and still be released.
- A change may add a field to a public record, even though a pattern that names every field then
  needs `..`. Any other program that compiled before still has to.
