// Judges changes by making them to a copy of the week, and planning that.
import ./change { Change }
import ./fix { Fix, priced }
import ./planner { Planner, whole_problems }
import ./problem { Problem }
import ./week { Week }

// Tries changes against one problem.
//
// `before` has the week's problems whole, so that a fix can say how many of them it solves. Those
// after a change come in pieces, which is quicker. The two can be compared because pieces are only
// ever asked how many minutes they have, or share with a problem, and cutting changes neither.
pub type Trial {
  pub readonly week: Week,
  pub readonly problem: Problem,
  before: List<Problem>,
  planner: Planner,
}

// The minutes that are still uncovered after some changes, with any that they uncover elsewhere.
// Less is better, and the first matters more.
pub data Shortfall is Ordered {
  // For the problem's own children. These are a fix's unsolved minutes.
  for_problem: Int,
  // For every child, during the problem. An adult who is freed for one pickup can often make a
  // brother's or a sister's too.
  for_all: Int,
}

pub data Outcome { fix: Fix, shortfall: Shortfall }

pub fn Trial.new(week: Week, problem: Problem) -> Trial {
  Trial { week, problem, before: whole_problems(week), planner: Planner.new(week.travel) }
}

// Returns none if the changes aren't allowed.
pub fn Trial.outcome(edit self, changes: [Change]) -> Outcome? {
  claim @week == old @week
  claim if result is some(outcome) {
    outcome.fix.changes == changes and outcome.fix.is_priced(@week)
  }

  after = @planner.problem_pieces(try change.all_applied(@week, changes))
  opened = opened_minutes(@before, after)
  shortfall = @shortfall(after, opened)
  var fix = priced(changes, @week)
  fix.merit.unsolved_minutes = shortfall.for_problem
  fix.merit.uncovered_minutes = uncovered_minutes(after)
  fix.opened_minutes = opened
  fix.other_problems_solved =
    @before.count(other => other != @problem and minutes_also_in(after, other) == 0)

  Outcome { fix, shortfall }
}

// The shortfall of a week that no fix could make, such as one that lacks a meeting.
pub fn Trial.shortfall_in(edit self, week: Week) -> Shortfall {
  claim @week == old @week

  after = @planner.problem_pieces(week)
  @shortfall(after, opened_minutes(@before, after))
}

fn Trial.shortfall(self, after: [Problem], opened: Int) -> Shortfall {
  during = after.sum(each => each.children.size * each.span().shared_minutes(@problem.span()))
  Shortfall { for_problem: minutes_also_in(after, @problem) + opened, for_all: during + opened }
}

// Only fixes that leave less of the week uncovered are offered, so choosing can't go round in
// circles.
pub fn Trial.is_progress(self, fix: Fix) -> Bool {
  fix.merit.uncovered_minutes < uncovered_minutes(@before)
}

// Each child's minutes count separately.
pub fn uncovered_minutes(problems: [Problem]) -> Int {
  problems.sum(each => each.children.size * each.span().length())
}

// The minutes in which a child had a caregiver before, and has none after.
pub fn opened_minutes(before: [Problem], after: [Problem]) -> Int {
  after.sum(new => uncovered_minutes([new]) - minutes_also_in(before, new))
}

fn minutes_also_in(problems: [Problem], one: Problem) -> Int {
  problems.sum(other => {
    other.children.count(child => one.children.has(child)) * other.span().shared_minutes(one.span())
  })
}
