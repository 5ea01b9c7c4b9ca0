// What building means for passengers, in terms of just the trains that the planner's figures
// describe. Importers may use these in their own proofs.

part of clockface

// On a transfer with no longest wait, nobody who gets off a train sees their connection leave while
// they're still walking to it, in this cycle or any other. Unlike `build`'s claims, this doesn't
// rest on the timetable's lists of minutes.
pub proof fn nobody_is_left_walking(plan: Plan, transfer: Transfer, arrival: Int, departure: Int) {
  require plan.minimum_walks.has(transfer), not plan.allowed_short.has(transfer)
  require not plan.longest_waits.has(transfer)
  require plan.lines[transfer.from].train_arrives(transfer.hub, arrival)
  require plan.lines[transfer.to].train_departs(transfer.hub, departure)
  claim if plan.build() returns _ {
    not (arrival <= departure < arrival + plan.minimum_walks[transfer])
  }

  if plan.build() returns timetable {
    spec from = timetable.lines[transfer.from]
    spec to = timetable.lines[transfer.to]
    lines.lists_every_train(from, plan.lines[transfer.from], transfer.hub, plan.cycle, arrival)
    lines.lists_every_train(to, plan.lines[transfer.to], transfer.hub, plan.cycle, departure)
    prove (departure.floor_mod(plan.cycle) - arrival.floor_mod(plan.cycle)).floor_mod(plan.cycle)
      == (departure - arrival).floor_mod(plan.cycle)
  }
}

// Whoever gets off a train, in this cycle or any other, finds a connection for that minute. Its
// wait is the real time until the first train that they may take. Like the proof above, this is
// about the trains that the planner's figures describe.
pub proof fn every_wait_is_real(plan: Plan, transfer: Transfer, arrival: Int) {
  require plan.minimum_walks.has(transfer)
  require plan.lines[transfer.from].train_arrives(transfer.hub, arrival)

  spec minute = arrival.floor_mod(plan.cycle)
  spec line = plan.lines[transfer.to]
  spec least_wait = plan.least_wait(transfer)
  claim if plan.build() returns timetable {
    timetable.transfers[transfer].connections.any(each => each.arrival == minute)
      and every each in timetable.transfers[transfer].connections {
        if each.arrival == minute { each.is_first_train(line, transfer.hub, least_wait, arrival) }
      }
  }

  if plan.build() returns timetable {
    spec from = timetable.lines[transfer.from]
    spec to = timetable.lines[transfer.to]
    spec all = timetable.transfers[transfer].connections
    lines.lists_every_train(from, plan.lines[transfer.from], transfer.hub, plan.cycle, arrival)
    prove every each in all {
      if each.arrival == minute { each.is_first_train(line, transfer.hub, least_wait, arrival) }
    } by {
      transfers.is_real_wait(
        each, all, from, to, line, transfer.hub, least_wait, plan.cycle, arrival,
      )
    }
  }
}
