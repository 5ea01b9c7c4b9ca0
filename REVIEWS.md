# Reviews

## 2027-01-07, at c9c9dba
One bug, which is about time. I found no wrong timetable, shift, clash or refusal.

### Bug: two hubs that share nothing take 17 minutes to fit, and about a second apart
**Input.** This has 18 lines and 144 transfers. The two hubs share no line and no stop.

```stet
import transit/clockface { Leg, Line, Plan }

fn add_hub(edit plan: Plan, hub: Str, walk: Int) {
  legs = [Leg { to: hub, running_time: 10 }, Leg { to: "Y{hub}", running_time: 10 }]
  for at in 0..9 {
    plan.add_line(Line { name: "{hub}{at}", headway: 60, first_departure: 0, origin: "X{hub}", legs })
    plan.set_leeway("{hub}{at}", earlier: 30, later: 30)
  }

  plan.add_transfers_at(hub, walk)
}

fn main() {
  var plan = Plan.new(cycle: 60)
  add_hub(edit plan, "A", walk: 6)
  add_hub(edit plan, "B", walk: 7)
  _ = plan.fit() catch clash { Console.print("{clash.transfers.size}") }
}
```

**Right answer.** A clash of B's 72 transfers, in a few seconds. By itself, A fits in 8 ms, and B gives
its clash in 1.3 s. Neither can affect the other. The fitting ticket (c58308e) says that a region of 40
lines and 150 transfers "should ordinarily take a few seconds at most, with or without a clash".

**What it did.** The built program gave that clash after **17 min 38 s**. README.md warns that a
tangled plan may take minutes, and that an overfull hub is slow. But this hub takes a second, and
nearly all the time comes from adding lines that have nothing to do with it. Smaller plans show it too:

| Lines as above | The hub that clashes, alone | Together |
|-|-:|-:|
| 8 lines with a walk of 4, which fit, and then 8 with a walk of 8 | 0.09 s | 17 s |
| Two hubs of 8, each with a walk of 8 | 0.09 s | 33 s |
| 8 lines with a walk of 7, which fit, and then hub B | 1.3 s | 123 s |
| Hub B, and then two lines elsewhere with no leeway and one transfer that already meets | 1.3 s | 40 s |

### For the owner to decide
README.md or NOTES.md names each of these gaps. I tried them, and each could hurt a planner.
1. **Listing a hub leaves a listed pair's figures alone, without a warning.** This is the open question
   in NOTES.md. C arrives at H at 10, D leaves at 9 and E at 12. List C to D with walk 4 and C to E with
   walk 2, and then list H with walk 7 and longest wait 15. That succeeds, and the plan builds with
   waits of 59 and 2, though the ticket says that every pair has "the figures that I gave". Listing a
   hub again with a longer walk changes nothing either. Should such a call be refused?
2. **Fitting can give a marked transfer no time at all.** List C to D with walk 4 and longest wait 15,
   make the marked call, and give D 10 minutes each way. Fitting picks D +1, with 10→10 (0), though +5
   would leave the whole walk. Should the marked call take a shorter walk of its own?
3. **Listing a hub can still leave changes unchecked.** It skips a line that spells the stop "H ", and
   a ring line's change to itself: one that gets back to H at 59 and leaves at 0 builds with a walk of
   4. Should the ring's own change be listed? Today it has to be listed singly.
4. **Fitting has no time limit, and connected plans can be slow too.** Of 3,000 drawn regions with up to
   40 lines and 150 transfers, each hub listed whole, 7 took over 3 s. One hadn't finished after 280 s.
   It had five hubs of six half-hourly lines, with a dwell of 1, a walk of 6 and 15 minutes each way.
   Should a caller be able to set a limit?

You've already settled two others, which behave as README.md says. With no longest wait, fitting may
choose a wait of 59. A huge cycle with a short headway runs out of memory.

### What I tried
All of it was through built programs that import the package.
- 20,000 drawn runs of every call, against a separate brute-force model. They had cycles from 1 to 120,
  ring lines, repeated stops, odd and empty names, ties, relisted hubs, and figures up to the largest
  Int. Every timetable, shift, clash, list of added pairs and message matched.
- Times for 3,000 drawn hubs of 8 lines, of which the slowest took 2.9 s, and for the regions above.
- Cycles of a day, a week, a year and the largest Int, and a hub of 1,000 lines. All were fine. A chain
  of 2,000 lines took 63 s to fit.
- Getting round the ban on the marked call from an importer: by editing the plan's maps in place,
  calling it as a plain function, or giving `Plan` a method or a format. The compiler refused each.
- Each rule that README.md calls proved, against its claims. One said too much: nothing proves that
  the lines stay in the order that they were added. In a copy whose `add_line` put each new line first,
  all 196 claims were still proved, and 17 tests failed. The committed code keeps the order.

## 2027-01-07, at 06f7890
A second review, which looked where the one above didn't. One more bug, also about time. I found no
wrong answer.

### Bug: a plain chain of 40 lines doesn't fit in 20 minutes if its last line can't move
**Input.** This is the chain from case 8 of the fitting ticket (c58308e), with 40 lines and 39
transfers. Here every second line runs each quarter of an hour, M40 has no leeway, and each longest
wait is the lowest that its pair can meet. Unlike the plan above, it's all connected and has no clash.

```stet
import transit/clockface { Leg, Line, Plan, Transfer }

fn main() {
  var plan = Plan.new(cycle: 60)
  for n in 1..=40 {
    headway = if n % 2 == 1 { 60 } else { 15 }
    legs = [Leg { to: "S{n}", running_time: 20 }]
    plan.add_line(Line { name: "M{n}", headway, first_departure: 0, origin: "S{n - 1}", legs })
    if n < 40 { plan.set_leeway("M{n}", earlier: 30, later: 30) }
    if n > 1 {
      change = Transfer { hub: "S{n - 1}", from: "M{n - 1}", to: "M{n}" }
      plan.add_transfer_with_longest_wait(change, 4, if headway == 60 { 49 } else { 4 })
    }
  }

  Console.print("{plan.fit().shifts.values()}")
}
```

**Right answer.** The shifts −6, +3, −3, +6 and 0, eight times over, in a few seconds at most. The
ticket asks that of 40 lines and 150 transfers. README.md excuses a tangled plan, but in this one a
line only meets its neighbors, and the shifts can be worked out by hand from M40 backwards. A short
script found them in 3 ms, and the plan builds when its lines are moved that far.

**What it did.** The built program had printed nothing when I **stopped it after 20 minutes**.

| The same chain | Time to fit |
|-|-:|
| With 24 lines, of which the last can't move | 8 s |
| With 28 | 141 s |
| With 30 | Stopped after 520 s |
| With the lines added from M40 to M1 | Under 1 ms |
| With M1 fixed in place of M40, or with neither fixed | Under 1 ms |
| With each longest wait a minute longer | 1 ms |

A minute to spare doesn't always help. I also stopped this one after 520 s: a cycle of 1440, 20 lines
that are daily and hourly by turns, 720 minutes each way for all but the last, and longest waits of 5
for an hourly line and 1385 for a daily one. Of 12,000 drawn chains with mixed headways, 76 took over
3 s. Their longest waits were all within 3 minutes of the lowest possible.

### For the owner to decide
1. **A program that says `must terminate` can't be released if it calls `fit`,** though README.md says
   that fitting is proved to end. `stet release` refuses three of the package's loops, even after
   `stet prove deps` passes. The package's own proof holds, so this may be the toolchain's doing. A
   program that only builds is released. Should README.md warn of it?
2. **Two plans can be `==` and fit differently,** since `==` ignores the order of the lines. With A added
   before B, one plan gave B −2. With B first, an equal plan gave A +2. A program that only fits again
   when its plan has changed would miss a new order. Should the order count?

### What I tried
All of it was through programs that import the package.
- Those 12,000 chains, against a separate solver. Each that finished in 4 s had the solver's shifts, or
  clashed where the solver found none.
- Times for 3,000 drawn chains, trees, rings, stars, ladders and grids of 40 lines. I stopped a chain
  and a ring after 8 s, and the rest took under half a second.
- Times for 6,480 hubs of 8 lines, listed whole, with leeways under and over half a headway. Seven took
  over 3 s, and the slowest 9 s.
- Networks far over the ticket's size. A clash among 13,160 transfers took 1.3 s, and one among 57,448
  took 24 s.
- Small programs against four versions of the package, from before longest waits to today. They
  compared plans, kept waits in a Set or a timetable in a constant, or had types of their own named
  `Fit` and `Clash`. Each gave the same answer on all four. Waits with no longest wait still give the
  same JSON as at first.
- More ways round the ban on the marked call: a constant, a default, a closure, `swap` and `take`. The
  compiler refused each, and a call into a private module too.
