// Draws groups of lines that no transfers join, and shuffles them into one plan. Exits with 1
// unless that takes about as long to fit as the groups do one after another, and gets the same
// answer.

import clockface { Plan, Transfer }
import random
import ../bench/timing { Answer, answer, answer_within, judge }
import ../test/support/hub_lines { add_free_line, add_hub }

// Hourly lines that take turns at one hub. If it's overfull, there isn't quite room for them all.
fn draw_hub(edit rng: random.Rng, hub: Str, lines: Int, is_overfull: Bool) -> Plan {
  var plan = Plan.new(60)
  arrivals = List.filled_by(lines, _ => 10 + rng.below(60))
  add_hub(edit plan, hub, arrivals, walk: 60 / lines + Int(is_overfull))
  plan
}

// A few hubs that take some work, and up to 2,000 lines that take next to none.
fn draw_groups(edit rng: random.Rng) -> List<Plan> {
  var groups = List<Plan>()
  for n in 0..2 + rng.below(3) {
    groups.push(draw_hub(edit rng, "H{n}", 6 + rng.below(3), is_overfull: rng.below(3) == 0))
  }

  for n in 0..10.pow(rng.below(4)) { groups.push(draw_hub(edit rng, "K{n}", 2, false)) }
  rng.shuffle(edit groups)
  groups
}

// Puts the lists one after another, or else shuffles them together. Each keeps its own order, and
// each item comes with the position of its list.
fn merged<T: Copy>(edit rng: random.Rng, lists: [List<T>]) -> List<(Int, T)> {
  var turns = List<Int>(), taken = List.filled(lists.size, 0), all = List<(Int, T)>()
  for at, list in lists { turns.grow_by(list.size, at) }
  if rng.below(2) == 0 { rng.shuffle(edit turns) }
  for at in turns {
    all.push((at, lists[at][taken[at]]))
    taken[at] += 1
  }

  all
}

fn together(edit rng: random.Rng, groups: [Plan]) -> Plan {
  var plan = Plan.new(60)
  for (_, line) in merged(edit rng, groups.map(group => group.lines.values())) {
    add_free_line(edit plan, line)
  }

  for (at, transfer) in merged(edit rng, groups.map(group => group.minimum_walks.keys())) {
    plan.add_transfer(transfer, groups[at].minimum_walks[transfer])
  }

  plan
}

// The groups' own shifts, or else the clash that's complete soonest in the plan's list of
// transfers.
fn expected(plan: Plan, groups: [Plan], answers: [Answer]) -> Answer {
  var shifts = Map<Text, Int>(), clashes = List<List<Transfer>>()
  for at, group in groups {
    match answers[at] {
      :shifts(found) => for i, shift in found { shifts[group.lines.key_at(i)] = shift }
      :clash(transfers) => clashes.push(transfers)
    }
  }

  first = clashes.min_by(
    clash => plan.minimum_walks.position(clash[clash.size - 1]) else panic("unlisted")
  )
  if first is some(clash) {
    :clash(clash)
  } else {
    :shifts(plan.lines.map((name, _) => shifts[name]))
  }
}

fn main() -> u8 {
  for seed in 0..24 {
    var rng = random.new(seed)
    groups = draw_groups(edit rng)
    plan = together(edit rng, groups)

    start = Clock.monotonic()
    answers = groups.map(group => answer(group))
    apart = Clock.monotonic() - start

    // The margin is for a busy machine.
    found = answer_within(apart * 3 + 1s, plan)
    verdict = judge(found, expected(plan, groups, answers))
    time = Clock.monotonic() - start - apart
    Console.print("{groups.size} groups: {verdict}, in {time.ms()} ms, or {apart.ms()} ms apart")
    if verdict != "ok" { return 1 }
  }

  0
}
