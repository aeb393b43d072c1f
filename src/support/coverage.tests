// Finds the uncovered minutes straight from each child's care. The program counts them by way of
// problems, so a model that uses this doesn't share its mistakes.
import ../legs
import ../plan { Care }
import ../problem { Problem }
import ../roster { Roster }
import ../search { Step }
import ../travel { TravelTable }
import ../week { Week }

// Plans many weeks that are nearly alike, and searches each roster only once.
pub type Previewer { table: TravelTable, searched: Map<Roster, List<Step>> }

pub fn Previewer.new(table: TravelTable) -> Previewer { Previewer { table, searched: Map() } }

// Each child's care in the plan that `plan_for` would make, without the time that an audit takes.
pub fn Previewer.care(edit self, week: Week) -> List<List<Care>> {
  require week.travel == @table

  var steps = List<Step>()
  for part in roster.rosters(week) {
    steps.extend(@searched.get_or_insert_by(part, () => search.best_steps(part, week.travel)))
  }

  legs.care_in(steps, week)
}

// Each child and minute that has no caregiver.
pub fn uncovered(all_care: [List<Care>]) -> Set<(Int, Int)> {
  var minutes = Set<(Int, Int)>()
  for child, list in all_care {
    for care in list.filter(each => each.caregiver is :nobody) {
      for minute in care.leg.span.start..care.leg.span.end { minutes.add((child, minute)) }
    }
  }

  minutes
}

pub fn count_within(minutes: Set<(Int, Int)>, problem: Problem) -> Int {
  minutes.count(((child, minute)) => problem.children.has(child) and problem.span().has(minute))
}
