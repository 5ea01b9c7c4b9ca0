# A program that was written before longest waits still compiles. A new case of Refusal would break
# it, and so would a new failure of `add_transfer`, or a field of Waits with no default.

cat > src/main.stet <<'STET'
import transit/clockface { CantMeet, Plan, Refusal, Transfer, Waits }

const change = Transfer { hub: "Olten", from: "IC", to: "S3" }

fn list_change(edit plan: Plan) fails Refusal { plan.add_transfer(change, 4) }

fn subject(refusal: Refusal) -> Str {
  match refusal {
    :cycle_not_positive(_) => "cycle"
    :headway_does_not_divide(..) | :negative_time(_) | :no_legs(_) | :duplicate_line(_) => "line"
    :unknown_line(_) | :no_arrival(..) | :no_departure(..) => "hub"
    :negative_walk(_) | :duplicate_transfer(_) | :unlisted_transfer(_) => "transfer"
  }
}

fn main() {
  var plan = Plan.new(cycle: 60)
  list_change(edit plan) catch refusal { Console.print(subject(refusal)) }
  minimum_walk: Int = plan.minimum_walks.get(change) else 4
  waits = Waits { minimum_walk, connections: [] }
  CantMeet { pairs } = CantMeet { pairs: Map.of_pairs([(change, waits)]) }
  Console.print("{pairs[change].is_short()}")
}
STET
accepted "a program from before longest waits"
