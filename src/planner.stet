// Plans a whole week.
import ./legs
import ./plan { Care, Plan }
import ./problem { Problem, problems_in }
import ./roster { Roster }
import ./search { Step }
import ./travel { TravelTable }
import ./week { Week }

// Weighing a fix means planning many weeks that differ by a day or two, so a planner remembers the
// rosters that it has searched.
pub type Planner {
  table: TravelTable,
  searched: Map<Roster, List<Step>>,
  gaps: Map<Roster, List<Problem>>,
}

pub fn Planner.new(table: TravelTable) -> Planner {
  Planner { table, searched: Map(), gaps: Map() }
}

fn Planner.steps(edit self, week: Week) -> List<Step> {
  require week.travel == @table

  var steps = List<Step>()
  for part in roster.rosters(week) {
    steps.extend(@searched.get_or_insert_by(part, () => search.best_steps(part, week.travel)))
  }

  steps
}

// Each child's care in the plan that `plan_for` would make, without the time that an audit takes.
pub fn Planner.preview(edit self, week: Week) -> List<List<Care>> {
  legs.care_in(@steps(week), week)
}

// The problems in that plan, but cut in two wherever one roster ends and the next begins. That's
// quicker, as nothing is worked out again for a day that's been seen.
pub fn Planner.gaps_in(edit self, week: Week) -> List<Problem> {
  require week.travel == @table

  var gaps = List<Problem>()
  for part in roster.rosters(week) {
    gaps.extend(
      @gaps.get_or_insert_by(
        part,
        () => problems_in(legs.care_in(search.best_steps(part, week.travel), week)),
      )
    )
  }

  gaps
}

pub fn plan_for(week: Week) -> Plan {
  claim result.week == week

  var planner = Planner.new(week.travel)
  steps = planner.steps(week)
  routes = List.filled_by(week.adults.size, adult => legs.route_of(steps, adult))
  Plan.audit(week, routes, legs.care_in(steps, week)) catch flaw {
    panic("the search made a bad plan: {flaw}")
  }
}
