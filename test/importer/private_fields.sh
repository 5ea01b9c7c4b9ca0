# Writing to a plan or a timetable can't take the place of the proved calls.

for statement in \
  "plan.allowed_short.add(change)" \
  "plan.minimum_walks[change] = 0" \
  "plan.longest_waits[change] = 90" \
  "plan.leeways.clear()" \
  "plan = Plan { ..plan, minimum_walks: Map() }" \
  "var timetable = plan.build(); timetable.cycle = 45" \
  "var timetable = plan.build(); timetable.lines.clear()" \
  "var timetable = plan.build(); timetable.transfers.clear()" \
  "var fit = plan.fit(); fit.shifts.clear()" \
  "_ = Timetable { cycle: plan.cycle, lines: Map(), transfers: Map() }"
do
  main_with "$statement"
  refused "'$statement'" "private-field"
done

# Only `add_line` refuses a headway, so a line's times mustn't be on offer without it.
cat > src/main.stet <<'STET'
import transit/clockface { Leg, Line }

fn main() {
  legs = [Leg { to: "Olten", running_time: 12 }]
  line = Line { name: "IC", headway: 45, first_departure: 0, origin: "Aarau", legs }
  Console.print("{line.times(cycle: 60).departures_from("Aarau")}")
}
STET
refused "asking a line for its times" "not-public: .*line.times"
