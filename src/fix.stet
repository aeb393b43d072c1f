// A way to deal with a problem, and the order in which fixes are suggested.
import ./change { Change }
import ./tally { added_by, given_by, minutes_added, running_total }
import ./week { Week }

// What a fix leaves undone and what it costs, most important first. Less is better.
pub data Merit is Ordered {
  // Minutes of the problem that remain, plus any that the fix uncovers.
  unsolved_minutes: Int = 0,
  work_minutes: Int = 0,
  // In the whole week, once the fix is made.
  uncovered_minutes: Int = 0,
  helper_minutes: Int = 0,
  extra_care_minutes: Int = 0,
  moved_meetings: Int = 0,
}

pub fn Merit.solves_for_no_work(self) -> Bool { @unsolved_minutes == 0 and @work_minutes == 0 }

// Whether it leaves less unsolved, or as little for less work. The lesser costs have no say.
pub fn Merit.is_clearly_better(self, other: Merit) -> Bool {
  (@unsolved_minutes, @work_minutes) < (other.unsolved_minutes, other.work_minutes)
}

pub data Fix {
  changes: List<Change>,
  merit: Merit,
  // The work that it takes from each adult, which for a helper is none.
  work: List<Int>,
  // Minutes that had a caregiver before the fix, and don't after it.
  opened_minutes: Int = 0,
  other_problems_solved: Int = 0,
}

pub fn Fix.minutes_left(self) -> Int { @merit.unsolved_minutes - @opened_minutes }

// The fix's costs are those of its changes.
pub spec fn Fix.is_priced(self, week: Week) -> Bool {
  opaque
  @has_each_parents_work(week)
    and @merit.work_minutes == @work.sum()
    and @merit.helper_minutes == @changes.sum(made => helper_time_in(made, week))
    and @merit.extra_care_minutes == @changes.sum(made => extra_care_in(made, week))
    and @merit.moved_meetings == @changes.count(made => made is :move(_, _, _))
}

spec fn Fix.has_each_parents_work(self, week: Week) -> Bool {
  @work.size == week.adults.size and every index, adult in week.adults {
    @work[index] == (if adult.role is :parent { added_by(@changes, week, index) } else { 0 })
  }
}

spec fn helper_time_in(made: Change, week: Week) -> Int {
  :release(index, span) = made else return 0
  adult = week.adults.get(index) else return 0
  if adult.role is :helper { span.end - span.start } else { 0 }
}

spec fn extra_care_in(made: Change, week: Week) -> Int {
  :extend(child, index, edge) = made else return 0
  pupil = week.children.get(child) else return 0
  session = pupil.sessions.get(index) else return 0
  booked = session.visit.span
  match edge {
    :start(minute) => booked.start - minute
    :end(minute) => minute - booked.end
  }
}

pub proof fn work_is_each_parents(fix: Fix, week: Week) {
  require fix.is_priced(week)
  claim fix.has_each_parents_work(week)
}

// Works out what the fix costs. What it achieves is left for a trial to fill in.
pub fn priced(changes: [Change], week: Week) -> Fix {
  claim result.changes == changes and result.is_priced(week)

  work = List.filled_by(week.adults.size, adult => {
    if week.adults[adult].role is :parent { minutes_added(changes, week, adult) } else { 0 }
  })

  var merit = Merit { work_minutes: work.sum() }
  for made in changes { add_cost(edit merit, made, week) }
  Fix { changes, merit, work }
}

fn add_cost(edit merit: Merit, made: Change, week: Week) {
  match made {
    :release(adult, span) => if week.adults[adult].role is :helper {
      merit.helper_minutes += span.length()
    }
    :move(_, _, _) => merit.moved_meetings += 1
    :extend(child, session, edge) => {
      booked = week.children[child].sessions[session].visit.span
      merit.extra_care_minutes += match edge {
        :start(minute) => booked.start - minute
        :end(minute) => minute - booked.end
      }
    }
  }
}

// Between otherwise equal fixes, the one that asks more of the parent who has given up less is
// suggested first. That counts the earlier weeks too.
pub spec fn is_fair_order(fixes: [Fix], week: Week) -> Bool {
  every parent in 0..week.adults.size {
    every i in 0..fixes.size {
      every j in i + 1..fixes.size {
        if has_given_least(week, parent) and fixes[i].merit == fixes[j].merit {
          asks_as_much(fixes[i], fixes[j], parent)
        }
      }
    }
  }
}

spec fn has_given_least(week: Week, parent: Int) -> Bool {
  adult = week.adults.get(parent) else return false
  adult.role is :parent and every index, other in week.adults {
    if other.role is :parent and index != parent {
      adult.given_earlier + given_by(adult, week.travel)
        < other.given_earlier + given_by(other, week.travel)
    }
  }
}

// Their work decides, and then whether their calendar changes at all, as it does in a free move.
spec fn asks_as_much(one: Fix, other: Fix, parent: Int) -> Bool {
  (ours, theirs) = (one.work.get(parent) else 0, other.work.get(parent) else 0)
  ours > theirs or (ours == theirs and (involves(one, parent) or not involves(other, parent)))
}

spec fn involves(fix: Fix, adult: Int) -> Bool {
  any made in fix.changes {
    made is :release(whose, _) | :move(whose, _, _) and whose == adult
  }
}

spec fn rank(merit: Merit) -> (Int, Int, Int, Int, Int, Int) {
  (
    merit.unsolved_minutes,
    merit.work_minutes,
    merit.uncovered_minutes,
    merit.helper_minutes,
    merit.extra_care_minutes,
    merit.moved_meetings,
  )
}

pub fn ranked(fixes: [Fix], week: Week) -> List<Fix> {
  claim is_permutation(result, fixes)
  claim is_fair_order(result, week)

  // Fairness never comes at a child's expense, since a rank begins with the unsolved minutes. Nor
  // does the order depend on how Merit's fields happen to be listed.
  claim every i in 1..result.size { rank(result[i - 1].merit) <= rank(result[i].merit) }

  parent = week.adults.find_min_by(
    adult => (adult.role is :helper, running_total(adult, week.travel))
  ) else panic("a week has parents")
  fixes.sorted_by(fix => {
    is_spared = fix.changes.all(made => made.adult() != some(parent))
    (fix.merit, -fix.work[parent], is_spared)
  })
}
