// A way to deal with a problem, and the order in which fixes are suggested.
import ./change { Change }
import ./week { Week }

// What a fix leaves undone and what it costs, most important first. Less is better.
pub data Merit is Ordered {
  // Minutes of the problem that remain, plus any that the fix uncovers.
  unsolved_minutes: Int = 0,
  work_minutes: Int = 0,
  // In the whole week, once the fix is made.
  uncovered_minutes: Int = 0,
  helper_minutes: Int = 0,
  extra_care_minutes: Int = 0,
  moved_meetings: Int = 0,
}

pub data Fix {
  changes: List<Change>,
  merit: Merit,
  // The parent whose calendar it changes, if any.
  parent: Size? = none,
  // Minutes that had a caregiver before the fix, and don't after it.
  opened_minutes: Int = 0,
  other_problems_solved: Int = 0,
}

pub fn Fix.minutes_left(self) -> Int { @merit.unsolved_minutes - @opened_minutes }

fn given_up_so_far(fix: Fix, week: Week) -> Int {
  if fix.parent is some(parent) { change.minutes_given(week.adults[parent]) } else { 0 }
}

// Between otherwise equal fixes, the parent who has given up less is suggested first.
pub spec fn is_fair_order(fixes: [Fix], week: Week) -> Bool {
  every i in 0..fixes.size {
    every j in i + 1..fixes.size {
      if fixes[i].merit == fixes[j].merit
          and fixes[i].parent is some(first)
          and fixes[j].parent is some(second) {
        work_given_up(week, first) <= work_given_up(week, second)
      }
    }
  }
}

spec fn work_given_up(week: Week, parent: Int) -> Int {
  adult = week.adults.get(parent) else return 0
  adult.released.sum(span => span.end - span.start)
}

pub fn ranked(fixes: [Fix], week: Week) -> List<Fix> {
  claim is_permutation(result, fixes)
  claim is_fair_order(result, week)

  // Fairness never comes at a child's expense.
  claim every i in 1..result.size {
    result[i - 1].merit.unsolved_minutes <= result[i].merit.unsolved_minutes
  }

  fixes.sorted_by(fix => (fix.merit, given_up_so_far(fix, week)))
}
