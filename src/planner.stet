// Plans a whole week, or finds just its problems.
import ./legs
import ./plan { Plan }
import ./problem { Problem, problems_in }
import ./roster { Roster }
import ./search { Step }
import ./travel { TravelTable }
import ./week { Week }

pub fn plan_for(week: Week) -> Plan {
  claim result.week == week

  steps = steps_for(week)
  routes = List.filled_by(week.adults.size, adult => legs.route_of(steps, adult))
  Plan.audit(week, routes, legs.care_in(steps, week)) catch flaw {
    panic("the search made a bad plan: {flaw}")
  }
}

// That plan's problems, as the queue has them, without the time that an audit takes.
pub fn whole_problems(week: Week) -> List<Problem> {
  problems_in(legs.care_in(steps_for(week), week))
}

fn steps_for(week: Week) -> List<Step> {
  roster.rosters(week).flat_map(part => search.best_steps(part, week.travel))
}

// Weighing changes means planning many weeks that differ by a day or two, so a planner remembers
// the problems of each roster that it has searched.
pub type Planner { table: TravelTable, searched: Map<Roster, List<Problem>> }

pub fn Planner.new(table: TravelTable) -> Planner { Planner { table, searched: Map() } }

// The whole problems, but cut in two wherever one roster ends and the next begins. Both come from
// the same search of each roster, so they hold the same minutes for each child. Compare pieces by
// their minutes, and never by how many there are.
pub fn Planner.problem_pieces(edit self, week: Week) -> List<Problem> {
  require week.travel == @table

  var pieces = List<Problem>()
  for part in roster.rosters(week) {
    pieces.extend(
      @searched.get_or_insert_by(
        part,
        () => problems_in(legs.care_in(search.best_steps(part, week.travel), week)),
      )
    )
  }

  pieces
}
