# clockface
This Stet package builds clock-face timetables, in which trains leave at the same minutes past every
hour and meet at hubs. You give it your lines, and the time that it takes to walk between them at
each hub. It gives you a timetable in which passengers have time for every change that you listed, or
else tells you which lines can't meet. It can also move the lines by a few minutes until they do.

To add it to a program, run `stet add PATH/TO/THIS/FOLDER transit/clockface`.

## Building a timetable
Start a *plan* with the length of its *cycle*, which is how often the timetable repeats. All times are
in whole minutes. Add the lines, list the transfers between them, and call `build`.

```stet
import transit/clockface { Leg, Line, Plan, Transfer }

fn main() {
  var plan = Plan.new(cycle: 60)
  plan.add_line(Line {
    name: "IC",
    headway: 30,
    first_departure: 16,
    origin: "Aarau",
    legs: [Leg { to: "Olten", running_time: 12, dwell: 4 }, Leg { to: "Bern", running_time: 27 }],
  })

  plan.add_line(Line {
    name: "S3",
    headway: 30,
    first_departure: 3,
    origin: "Olten",
    legs: [Leg { to: "Balsthal", running_time: 22 }],
  })

  change = Transfer { hub: "Olten", from: "IC", to: "S3" }
  plan.add_transfer(change, minimum_walk: 4)

  timetable = plan.build()
  Console.print("{timetable.lines["IC"].departures_from("Olten")}")
  for each in timetable.transfers[change].connections {
    Console.print("{each.arrival} to {each.departure}: {each.wait} min")
  }
}
```

It prints:

```text
[2, 32]
28 to 33: 5 min
58 to 3: 5 min
```

A *line* is a service in one direction. Its *headway* is the time from one train to the next, and has
to divide the cycle. Each of its legs runs to one more stop, where trains stand for the leg's `dwell`,
which is 0 unless you give one.

A *transfer* is a change from one line to another, at a *hub* where the first arrives and the second
departs. Only listed transfers are checked, so list each direction that you need.

Each arrival connects with the other line's next departure. The time between them is the *wait*, and
it includes the walk. Two lines *can't meet* if any wait is shorter than the transfer's minimum walk.
`build` then fails with a `CantMeet`, whose `pairs` has each transfer that's at fault, with its waits.
If the walk above were 6 minutes, the failure's text would be:

    IC to S3 at Olten: the arrival at minute 28 has 5 min for a walk of 6 min
    IC to S3 at Olten: the arrival at minute 58 has 5 min for a walk of 6 min

demo/main.stet is a longer program, which handles that failure and prints a whole timetable.

## Giving a longest wait
If you give a transfer a *longest wait*, its passengers pass over any train that leaves while they're
walking, and take the first one that they can reach. The lines then can't meet if any wait is more
than the longest.

```stet
import transit/clockface { Leg, Line, Plan, Transfer }

fn main() {
  var plan = Plan.new(cycle: 60)
  to_hub = [Leg { to: "H", running_time: 10 }]
  from_hub = [Leg { to: "Y", running_time: 10 }]
  plan.add_line(Line { name: "A", headway: 15, first_departure: 0, origin: "X", legs: to_hub })
  plan.add_line(Line { name: "B", headway: 20, first_departure: 12, origin: "H", legs: from_hub })

  change = Transfer { hub: "H", from: "A", to: "B" }
  plan.add_transfer_with_longest_wait(change, minimum_walk: 5, longest_wait: 22)

  // The arrival at minute 10 passes over the train at 12.
  waits = plan.build().transfers[change]
  Console.print("{waits.connections.map(each => each.departure)}")
  Console.print("{waits.connections.map(each => each.wait)}")
}
```

It prints:

```text
[32, 32, 52, 12]
[22, 7, 12, 17]
```

With a longest wait of 17 minutes, `build` would fail with this text:

    A to B at H: the arrival at minute 10 waits 22 min, over the longest wait of 17 min

Some lines can only meet in this way. Those above run every 15 and 20 minutes, so however they're
timed, one of B's trains leaves during a walk of 5 minutes. A longest wait also keeps waits short.
Without one, an hourly train that leaves a minute before the arrival counts as meeting it, with a wait
of 59. Leave it out where nobody should see a train leave while they're walking to it.

A wait is the real time to the train, even if that's more than a cycle, and the departure is still a
minute of the cycle. In a timetable or a failure, a transfer's `longest_wait` is the figure that you
gave, or none. It can't be added, changed or dropped once the transfer is listed.

## Fitting lines together
If the lines don't meet as they are, give a *leeway* to each one that may move, and call `fit` in
place of `build`. It picks a *shift* for each line, which moves all of its trains at all of its stops,
and returns the shifts with the timetable that they make. A negative shift is earlier, and a line with
no leeway stays where it is. The plan itself doesn't change, so shifts always count from the first
departures that you gave.

```stet
import transit/clockface { Leg, Line, Plan, Transfer }

fn main() {
  var plan = Plan.new(cycle: 60)
  to_hub = [Leg { to: "H", running_time: 10 }]
  from_hub = [Leg { to: "Y", running_time: 10 }]
  plan.add_line(Line { name: "C", headway: 60, first_departure: 0, origin: "X", legs: to_hub })
  plan.add_line(Line { name: "D", headway: 60, first_departure: 9, origin: "H", legs: from_hub })
  plan.add_line(Line { name: "E", headway: 60, first_departure: 12, origin: "H", legs: from_hub })
  plan.set_leeway("C", earlier: 10, later: 10)
  plan.set_leeway("D", earlier: 0, later: 3)

  // C arrives at minute 10, just after D has left.
  to_d = Transfer { hub: "H", from: "C", to: "D" }
  plan.add_transfer_with_longest_wait(to_d, minimum_walk: 4, longest_wait: 15)
  fit = plan.fit()
  for line, shift in fit.shifts { Console.print("{line} {shift}") }
  Console.print("{fit.timetable.lines["D"].departures_from("H")}")

  // E needs C to arrive at minute 9 or 10, which is too late for D.
  to_e = Transfer { hub: "H", from: "C", to: "E" }
  plan.add_transfer_with_longest_wait(to_e, minimum_walk: 2, longest_wait: 3)
  _ = plan.fit() catch clash { Console.print("{clash}") }
}
```

It prints:

```text
C -2
D 3
E 0
[12]
no shifts let all of these meet:
C to D at H
C to E at H
```

Add your most important lines first. Of all the shifts that work, you get those that move the first
line least, with later before earlier on a tie: 0, +1, −1, +2, −2 and so on. Of those, you get the
ones that move the second line least, and so on. So a plan that already builds doesn't move.

**Fitting only makes transfers meet, so give longest waits to keep the waits short.** Without one,
it may well move a train to leave a minute before the arrival, which meets with a wait of 59.

If no shifts work, `fit` fails with a `Clash`, as it does at the end of the example. The clash's
`transfers`, in the order listed, can't all meet, though they could with any one of them left out.
They're what's left after going from the last listed to the first, and dropping each one if the others
that are left still can't all meet. A plan may have more clashes, so fit again after you mend one.

A fit usually takes milliseconds, but a tangled plan
[may take far longer](#how-long-fitting-takes).

## Listing a whole hub
A transfer that you forget to list is never checked. Where one walk and one longest wait do for a hub,
list all of its transfers in one call. You may leave the longest wait out.

```stet
import transit/clockface { Leg, Line, Plan }

fn main() {
  var plan = Plan.new(cycle: 60)
  to_hub = [Leg { to: "H", running_time: 10 }]
  through = [Leg { to: "H", running_time: 12, dwell: 4 }, Leg { to: "Y", running_time: 10 }]
  from_hub = [Leg { to: "Y", running_time: 10 }]
  plan.add_line(Line { name: "A", headway: 60, first_departure: 0, origin: "X", legs: to_hub })
  plan.add_line(Line { name: "B", headway: 60, first_departure: 0, origin: "X", legs: through })
  plan.add_transfers_at("H", minimum_walk: 4, longest_wait: 15)

  // A line that's added later isn't covered until you call again.
  plan.add_line(Line { name: "C", headway: 60, first_departure: 20, origin: "H", legs: from_hub })
  added = plan.add_transfers_at("H", minimum_walk: 4, longest_wait: 15)
  for transfer in added { Console.print("{transfer}") }
  Console.print("{plan.build().transfers.size}")
}
```

It prints:

```text
A to C at H
B to C at H
3
```

The call lists each *pair* at the hub, which is a line that arrives there and a different line that
departs from there. Each direction is its own pair. They're listed by arriving line and then by
departing line, both in the order that the lines were added. It's fine if there's nothing to add.

**A pair that's already listed keeps its place and its own figures,** even if this call gives others.
So list an exception singly first. If you listed it with no longest wait, it still has none, and
calling again with new figures only affects new pairs.

## Allowing a short transfer
If a change really is faster than the usual figure, as it may be across a platform, list it and then
call `plan.allow_short_transfer(change)`. Each arrival then connects with the very next departure,
even after 0 minutes, and any longest wait still holds. The transfer keeps its walk and its real waits
in the timetable, where its `is_short()` says whether a wait is under the minimum.

This is the only way to get a short transfer, and it's marked as an opt-out, so the rest of this page
calls it the *marked call*. A program can ban it, or keep it to one module, with one of these lines in
the limits of its package.stet:

    nobody may use transit/clockface.Plan.allow_short_transfer
    only src/exceptions may use transit/clockface.Plan.allow_short_transfer

## The calls
These calls make a plan. If one is refused, it changes nothing, and fails with a `Refusal` that says
what's wrong, or with one of the other refusals that its row names.

| Call | What it does |
|-|-|
| `Plan.new(cycle)` | Starts a plan that repeats every `cycle` minutes. |
| `add_line(line)` | Adds a line. |
| `add_transfer(transfer, minimum_walk)` | Lists a transfer between two lines that are in the plan. A transfer can be listed only once, whichever call lists it. |
| `add_transfer_with_longest_wait(transfer, minimum_walk, longest_wait)` | Lists a transfer with a longest wait. It fails with a `WaitRefusal` if that's less than the walk, or if the walk plus the cycle is more than the largest Int. |
| `add_transfers_at(hub, minimum_walk, longest_wait)` | Lists every pair at a hub that isn't listed yet, and returns those that it added. It fails with a `HubRefusal` if the stop has no pair. After that, its figures are refused just as a single transfer's would be. |
| `allow_short_transfer(transfer)` | Lets that one listed transfer be shorter than its walk. |
| `set_leeway(line, earlier, later)` | Says how many minutes earlier, and how many later, `fit` may run a line, in place of any leeway that it had. It fails with a `LeewayRefusal` unless each is from 0 to 1440. |

These calls get an answer from a plan.

| Call | What it does |
|-|-|
| `build()` | Returns a `Timetable`, or fails with a `CantMeet`. It ignores leeways. |
| `fit()` | Returns a `Fit`, with `shifts` and a `timetable`, or fails with a `Clash`. |

Two plans are equal if they have the same figures, their lines were added in the same order, and their
transfers were listed in the same order. So equal plans give the same answers. The order of leeways
and of marked calls doesn't count, and nor does whether a transfer was listed with its hub.

## Limits
- Fitting may leave a transfer 0 minutes if the marked call named it, even where another shift would
  leave the whole walk. The marked call takes no shorter walk of its own.
- A ring line's change to itself has to be listed singly. Listing a hub never pairs a line with itself.
- Order doesn't count when fits, timetables or failed builds are compared. Two are equal if they have
  the same entries, though each one lists or prints them in its own order.
- A program that says `must not panic` isn't released if it builds or fits. One that says
  `must terminate` can make every call, and still be released.
- A cycle may be any length, but a timetable lists every train in it at every stop. So a huge cycle
  with a short headway makes `build` or `fit` panic or run out of memory.

## How long fitting takes
Fitting never guesses or gives up, and has no time limit, so **a tangled plan may take minutes, or
far longer,** unless you stop it as shown below. These times are for a built program, on one core, with
plans that the programs in bench/ draw. About three in ten of the trees clash, and two in five of the
others.

| Plan | Plans drawn | Median | 99 in 100 | Slowest |
|-|-:|-:|-:|-:|
| A chain or a tree of 40 lines, with a cycle of up to a week | 1,000 | 7 ms | 0.13 s | 0.22 s |
| A hub of 8 lines and 56 transfers | 1,440 | 1 ms | 13 ms | 0.12 s |
| 40 lines and 150 transfers, each line at 2 of 14 hubs | 14,400 | 2 ms | 21 ms | 7 s |
| The same, with each line at 8 of the hubs | 1,440 | 4 ms | 0.26 s | 11 s |
| 80 lines and 300 transfers, each line at 8 of 28 hubs | 144 | 10 ms | 23 s | 43 s |

The slow ones have wide leeways, and many transfers that each meet at about half of all offsets. It's
also slow to show that more lines can't take turns at a hub than there's room for. With hourly lines
that have no dwell, 30 minutes each way and every transfer listed with no longest wait, the clash took
0.06 s for 8 lines and a walk of 8, 14 s for 10 and a walk of 7, and 110 s for 11 and a walk of 6.

Groups of lines that no transfers join are fitted separately, so they take about as long together as
they do one after another. One transfer between two groups makes them one, which may be far slower.

### Stopping a slow fit
To limit the time, run the fit as a long computation under a deadline. `cores.compute` then returns
none when time runs out, and drops the work. A clash still fails with a `Clash`.

```stet
import cores
import tasks
import transit/clockface { Leg, Line, Plan }

fn try_to_fit(plan: Plan) -> Text {
  found = tasks.limit_waits(2s, () => cores.compute(() => plan.fit())) catch clash {
    return "a clash of {clash.transfers.size} transfers"
  }

  fit = found else return "time ran out"
  "{fit.shifts.values()}"
}

// Hourly lines that have to take turns at one hub.
fn hub(lines: Int, walk: Int) -> Plan {
  var plan = Plan.new(cycle: 60)
  for n in 1..=lines {
    legs = [Leg { to: "H", running_time: 10 }, Leg { to: "Y", running_time: 10 }]
    plan.add_line(Line { name: "A{n}", headway: 60, first_departure: 0, origin: "X", legs })
    plan.set_leeway("A{n}", earlier: 30, later: 30)
  }

  plan.add_transfers_at("H", minimum_walk: walk)
  plan
}

fn main() {
  Console.print(try_to_fit(hub(lines: 14, walk: 5)))
  Console.print(try_to_fit(hub(lines: 9, walk: 6)))
  Console.print(try_to_fit(hub(lines: 3, walk: 21)))
}
```

It prints:

```text
time ran out
[0, 6, -6, 12, -12, 18, -18, 24, -24]
a clash of 6 transfers
```

**Running out of time isn't a clash.** The plan may or may not have a fit, and it's just as it was. You
also get none if your task is canceled, or if too many such computations are waiting. This needs a
native program, since in JavaScript or a library for another language a computation runs to its end.

## What's proved
Stet proves the rules below for every plan. Those about a timetable hold for every train that your
figures describe, in any cycle, and not just for the minutes that it lists.

**Making a plan**
- A line is accepted exactly when its headway is positive and divides the cycle, it has a new name
  and at least one leg, and none of its times is negative.
- A transfer is accepted exactly when its first line arrives at the hub, its second departs from
  there, its walk isn't negative and it isn't listed yet. If it has a longest wait, that has to be
  at least the walk, and the walk plus the cycle has to fit in an Int.
- Listing a hub is accepted exactly when it has a pair, and a single transfer could have those figures.
  Afterwards, every pair of the lines then at that hub is listed.
- That call adds and returns just the pairs that weren't listed, once each, by arriving line and then
  by departing line. They go after the transfers that were there. Only these new pairs get the figures
  that you gave, and every rule below holds for them too.
- A leeway is accepted exactly when its line is in the plan and both figures are from 0 to 1440. It
  replaces that line's leeway, and changes nothing else. No other call changes a leeway.
- The marked call lets just the transfer that it names be short. No other call lets any be.
- No call changes the cycle, or changes or drops a line or a listed walk. None adds, changes or drops
  a listed transfer's longest wait.
- A refused call changes nothing.

**Building**
- At every stop, a line's trains are exactly one headway apart, even from one cycle into the next.
  Their minutes follow from the first departure, running times and dwells.
- No connection in a timetable is shorter than its minimum walk, unless the marked call named that
  hub and pair. None is longer than its longest wait, even then.
- On a listed transfer with no longest wait, no train leaves while passengers are still walking to it,
  unless the marked call named that hub and pair.
- On every listed transfer, each minute at which the first line arrives has a connection. Its wait is
  the real time to the very next departure. With a longest wait and no marked call, it's the time to
  the first departure that passengers can walk to.
- Building fails exactly when some pair can't meet. `pairs` then has just the pairs that can't, each
  with its listed walk, any longest wait and its real waits.

**Fitting**
- A fit has a shift for each line, in the order of the lines. It's within the line's leeway, or is 0
  if the line has none.
- Its timetable has just your trains, each moved by its line's shift. It's the one that `build` gives
  for lines moved that far, so it keeps every rule for building.
- If any shifts within the leeways would let the plan build, fitting succeeds, with the ones that the
  order of the lines prefers.
- A clash has only listed transfers, in the order listed, and no shifts within the leeways let them
  all meet. They could all meet with any one left out. It's the set that's left after dropping
  transfers from the last listed to the first, as described above.
- Fitting always comes to an end, though the proof doesn't say when.

The arithmetic on minutes never overflows, however large they are. No rule above relies on a check at
run time.

**Where the proofs stop**
- The order of the lines is their order in `plan.lines`. That this is the order in which you added
  them is only tested. It decides which line moves least, and the order of a hub's pairs and of a
  fit's shifts.
- The proofs take your figures as given. They say nothing of a transfer that you didn't list, and
  can't tell that a walk you listed is too low.
- They assume that there's enough memory.

## What's only tested
The tests in test/calls/ check these things, partly by comparing generated plans with a slow model:
- Lines, transfers and connections come in the right order, in a timetable and in a failure.
- Each train is listed exactly once in a transfer's connections, in `arrivals_at` and in
  `departures_from`, even if two share a minute. The proofs only say which minutes are there.
- A `CantMeet`'s text has a line for each connection at fault, and a `Clash`'s for each transfer.
- A refused call gets the right refusal, in the right words.
- Listing a hub leaves a plan equal to one whose pairs were listed singly.
- Plans and their answers are equal just as this page says, and equal plans give the same answers in
  the same order.

test/importer.sh checks these from a program that imports the package:
- The examples on this page print what they're shown to, and a fit stops at its deadline.
- The marked call is marked, and the `nobody` and `only` lines above ban it or keep it to one module.
- A program can't get round the proved calls by writing to a plan or a timetable.
- A program that says `must terminate` can fit and still be released, and one that says
  `must not panic` can neither build nor fit.
- A program that was written before there were longest waits still compiles.

test/interface.sh looks for any other public function that returns or changes a plan or a timetable,
or gives out times or waits. It also looks for any with a `require`, which could crash its caller.

Speed is only tested, by the scripts in test/ whose names end in `in_time`. They give ten seconds to
each of 576 drawn hubs and regions and to some plans that are known to be hard, and five to each of
200 chains and trees. They also compare separate groups' time together with their time apart, and
list a hub of 999,000 pairs, which takes under a second.
