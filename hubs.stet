// Lists all of a hub's transfers in one call.

part of clockface

// Lists a transfer from each line that arrives at the hub to each other line that departs from it,
// by arriving line and then by departing line, and returns those that it added. A pair that's
// already listed keeps its place and its own figures, even if they differ from these. Call it again
// to take in lines that were added since.
pub fn Plan.add_transfers_at(
  edit self,
  hub: Str,
  minimum_walk: Int,
  longest_wait: Int? = none,
) -> ignorable List<Transfer> fails HubRefusal | Refusal | WaitRefusal {
  claim succeeds
    == ((any pair: Transfer { (old self).is_pair_at(hub, pair) })
      and minimum_walk >= 0
      and if longest_wait is some(longest) {
        longest >= minimum_walk and minimum_walk + @cycle <= Int.max_value()
      })

  claim if fails { identical(self, old self) }

  // No change between two lines at the hub goes unchecked.
  claim if succeeds {
    every from, first in @lines {
      every to, second in @lines {
        if from != to and first.arrives_at(hub) and second.departs_from(hub) {
          @minimum_walks.has(Transfer { hub, from, to })
        }
      }
    }
  }

  // It adds just the pairs that weren't listed, in order, after all the transfers that were.
  claim if succeeds {
    every pair: Transfer {
      result.has(pair) == ((old self).is_pair_at(hub, pair) and not (old @minimum_walks).has(pair))
    }
  }

  claim if succeeds { (old self).are_in_line_order(result) }
  claim if succeeds {
    @minimum_walks.keys() == (old @minimum_walks).keys() + result
  }

  // Each has the figures that a single listing would give it. Plan's own claims say that the other
  // transfers keep theirs.
  claim if succeeds {
    every pair in result {
      @minimum_walks.get(pair) == minimum_walk and @longest_waits.get(pair) == longest_wait
    }
  }

  claim identical(self, Plan {
    ..old self,
    minimum_walks: @minimum_walks,
    longest_waits: @longest_waits,
  })

  pairs = @pairs_at(hub)
  first = pairs.first() else fail HubRefusal.no_lines_meet(hub)
  if minimum_walk < 0 { fail Refusal.negative_walk(first) }
  if longest_wait is some(longest) { @check_longest_wait(first, minimum_walk, longest) }

  added = pairs.filter(pair => not @minimum_walks.has(pair))

  // None of these can be refused, so the call never stops partway.
  prove every pair in added { @can_list(pair, minimum_walk) }
  prove every j, second in added {
    every earlier in added[..j] { earlier != second }
  }

  // Once they're in, no pair is left out.
  prove every from, arriving in @lines {
    every to, departing in @lines {
      if from != to and arriving.arrives_at(hub) and departing.departs_from(hub) {
        @minimum_walks.has(Transfer { hub, from, to }) or added.has(Transfer { hub, from, to })
      }
    }
  }

  spec before = self
  for at, transfer in added {
    invariant identical(self, Plan {
      ..before,
      minimum_walks: @minimum_walks,
      longest_waits: @longest_waits,
    })

    invariant @minimum_walks.keys() == before.minimum_walks.keys() + added[..at]
    invariant every pair in added[at..] { not @minimum_walks.has(pair) }
    invariant every pair in added[..at] {
      @minimum_walks.get(pair) == minimum_walk and @longest_waits.get(pair) == longest_wait
    }

    invariant every pair, walk in before.minimum_walks {
      @minimum_walks.get(pair) == walk
        and @longest_waits.get(pair) == before.longest_waits.get(pair)
    }

    if longest_wait is some(longest) {
      @add_transfer_with_longest_wait(transfer, minimum_walk, longest)
    } else {
      @add_transfer(transfer, minimum_walk)
    }
  }

  added
}

// Returns every pair at the hub, listed or not, in the order that they're to be listed.
fn Plan.pairs_at(self, hub: Str) -> List<Transfer> {
  claim every pair: Transfer { result.has(pair) == @is_pair_at(hub, pair) }
  claim @are_in_line_order(result)

  arriving = @lines.keys().filter(name => @lines[name].arrives_at(hub))
  departing = @lines.keys().filter(name => @lines[name].departs_from(hub))

  // Both keep the order that the lines were added in.
  prove every j, second in arriving {
    every first in arriving[..j] { @is_added_before(first, second) }
  }

  prove every j, second in departing {
    every first in departing[..j] { @is_added_before(first, second) }
  }

  var pairs = List<Transfer>()
  for i, from in arriving {
    invariant @are_in_line_order(pairs)
    invariant every pair: Transfer {
      pairs.has(pair)
        == (pair.hub == hub
          and pair.from != pair.to
          and arriving[..i].has(pair.from)
          and departing.has(pair.to))
    }

    for j, to in departing {
      invariant @are_in_line_order(pairs)
      invariant every pair: Transfer {
        pairs.has(pair)
          == (pair.hub == hub
            and pair.from != pair.to
            and ((arriving[..i].has(pair.from) and departing.has(pair.to))
              or (pair.from == from and departing[..j].has(pair.to))))
      }

      if from != to { pairs.push(Transfer { hub, from, to }) }
    }
  }

  pairs
}

// One line arrives at the hub, and a different one departs from it.
spec fn Plan.is_pair_at(self, hub: Str, pair: Transfer) -> Bool {
  pair.hub == hub
    and pair.from != pair.to
    and (@lines.get(pair.from) is some(from) and from.stops()[1..].has(hub))
    and (@lines.get(pair.to) is some(to) and to.stops()[..to.legs.size].has(hub))
}

// By arriving line and then by departing line, with no pair twice.
spec fn Plan.are_in_line_order(self, pairs: [Transfer]) -> Bool {
  every j, second in pairs {
    every first in pairs[..j] {
      @is_added_before(first.from, second.from)
        or (first.from == second.from and @is_added_before(first.to, second.to))
    }
  }
}

spec fn Plan.is_added_before(self, first: Str, second: Str) -> Bool {
  @lines.position(first) is some(i) and @lines.position(second) is some(j) and i < j
}
