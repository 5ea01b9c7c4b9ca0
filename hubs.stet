// Lists all of a hub's transfers in one call.

part of clockface

// Why a stop's transfers couldn't be listed. It's apart from Refusal, since a program that matches
// every one of those would stop compiling.
pub type HubRefusal = no_lines_meet(hub: Text)

HubRefusal is Shown {
  fn text(self) -> Text {
    match self {
      :no_lines_meet(hub) => "no two lines meet at {hub}"
    }
  }
}

// Lists a transfer from each line that arrives at the hub to each other line that departs from it,
// by arriving line and then by departing line, and returns those that it added. A pair that's
// already listed keeps its place and its own figures, even if they differ from these. Call it again
// to take in lines that were added since.
pub fn Plan.add_transfers_at(
  edit self,
  hub: Str,
  minimum_walk: Int,
  longest_wait: Int? = none,
) -> ignorable List<Transfer> fails HubRefusal | Refusal | WaitRefusal {
  pairs = @pairs_at(hub)
  first = pairs.first() else fail HubRefusal.no_lines_meet(hub)
  if minimum_walk < 0 { fail Refusal.negative_walk(first) }
  if longest_wait is some(longest) { @check_longest_wait(first, minimum_walk, longest) }

  added = pairs.filter(pair => not @minimum_walks.has(pair))
  for transfer in added {
    if longest_wait is some(longest) {
      @add_transfer_with_longest_wait(transfer, minimum_walk, longest)
    } else {
      @add_transfer(transfer, minimum_walk)
    }
  }

  added
}

// Returns every pair at the hub, listed or not, in the order that they're to be listed.
fn Plan.pairs_at(self, hub: Str) -> List<Transfer> {
  arriving = @lines.keys().filter(name => @lines[name].arrives_at(hub))
  departing = @lines.keys().filter(name => @lines[name].departs_from(hub))

  var pairs = List<Transfer>()
  for from in arriving {
    for to in departing {
      if from != to { pairs.push(Transfer { hub, from, to }) }
    }
  }

  pairs
}
