// Judges changes by making them to a copy of the week, and planning that.
import ./change { Change }
import ./fix { Fix, priced }
import ./planner { Planner }
import ./problem { Problem, problems_in }
import ./week { Week }

// Tries changes against one problem. `before` is all of the week's problems, as it stands.
pub type Trial {
  pub readonly week: Week,
  pub readonly problem: Problem,
  before: List<Problem>,
  planner: Planner,
}

pub data Outcome {
  fix: Fix,
  // Like the fix's unsolved minutes, but counting every child during the problem. An adult who is
  // freed for one pickup can often make a brother's or a sister's too.
  unsolved_for_all: Int,
}

pub fn Outcome.shortfall(self) -> (Int, Int) { (@fix.merit.unsolved_minutes, @unsolved_for_all) }

// The two things that matter most about a fix: the minutes left unsolved, and then the work.
pub fn Outcome.left_and_cost(self) -> (Int, Int) {
  (@fix.merit.unsolved_minutes, @fix.merit.work_minutes)
}

pub fn Trial.new(week: Week, problem: Problem) -> Trial {
  var planner = Planner.new(week.travel)
  before = problems_in(planner.preview(week))
  Trial { week, problem, before, planner }
}

// Returns none if the changes aren't allowed.
pub fn Trial.outcome(edit self, changes: [Change]) -> Outcome? {
  claim @week == old @week
  claim if result is some(outcome) {
    outcome.fix.changes == changes and outcome.fix.is_priced(@week)
  }

  after = @planner.gaps_in(try change.all_applied(@week, changes))
  opened = opened_minutes(@before, after)
  var fix = priced(changes, @week)
  fix.merit.unsolved_minutes = minutes_also_in(after, @problem) + opened
  fix.merit.uncovered_minutes = uncovered_minutes(after)
  fix.opened_minutes = opened
  fix.other_problems_solved =
    @before.count(other => other != @problem and minutes_also_in(after, other) == 0)

  Outcome { fix, unsolved_for_all: @minutes_during(after) + opened }
}

// The shortfall of a week that no fix could make, such as one that lacks a meeting.
pub fn Trial.shortfall_in(edit self, week: Week) -> (Int, Int) {
  claim @week == old @week

  after = @planner.gaps_in(week)
  opened = opened_minutes(@before, after)
  (minutes_also_in(after, @problem) + opened, @minutes_during(after) + opened)
}

fn Trial.minutes_during(self, problems: [Problem]) -> Int {
  problems.sum(each => each.children.size * each.span().shared_minutes(@problem.span()))
}

// Only fixes that leave less of the week uncovered are offered, so choosing can't go round in
// circles.
pub fn Trial.is_progress(self, fix: Fix) -> Bool {
  fix.merit.uncovered_minutes < uncovered_minutes(@before)
}

// Each child's minutes count separately.
pub fn uncovered_minutes(problems: [Problem]) -> Int {
  problems.sum(each => each.children.size * each.span().length())
}

// The minutes in which a child had a caregiver before, and has none after.
pub fn opened_minutes(before: [Problem], after: [Problem]) -> Int {
  after.sum(new => uncovered_minutes([new]) - minutes_also_in(before, new))
}

fn minutes_also_in(problems: [Problem], one: Problem) -> Int {
  problems.sum(other => {
    other.children.count(child => one.children.has(child)) * other.span().shared_minutes(one.span())
  })
}
