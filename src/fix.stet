// A way to deal with a problem, and the order in which fixes are suggested.
import ./change { Change, are_all_for }
import ./tally { added_by, given_by, minutes_added, minutes_given }
import ./week { Role, Week }

// What a fix leaves undone and what it costs, most important first. Less is better.
pub data Merit is Ordered {
  // Minutes of the problem that remain, plus any that the fix uncovers.
  unsolved_minutes: Int = 0,
  work_minutes: Int = 0,
  // In the whole week, once the fix is made.
  uncovered_minutes: Int = 0,
  helper_minutes: Int = 0,
  extra_care_minutes: Int = 0,
  moved_meetings: Int = 0,
}

pub data Fix {
  changes: List<Change>,
  merit: Merit,
  // The parent whose calendar it changes, if any.
  parent: Size? = none,
  // Minutes that had a caregiver before the fix, and don't after it.
  opened_minutes: Int = 0,
  other_problems_solved: Int = 0,
}

pub fn Fix.minutes_left(self) -> Int { @merit.unsolved_minutes - @opened_minutes }

// The fix's parent and its costs are those of its changes, which are all for one adult or for none.
pub spec fn Fix.is_priced(self, week: Week) -> Bool {
  opaque
  adult = adult_in(@changes)
  are_all_for(@changes, adult)
    and @parent == (if has_role(week, adult, :parent) { adult } else { none })
    and @merit.work_minutes
      == (if @parent is some(parent) { added_by(@changes, week, parent) } else { 0 })
    and @merit.helper_minutes == @changes.sum(made => helper_time_in(made, week))
    and @merit.extra_care_minutes == @changes.sum(made => extra_care_in(made, week))
    and @merit.moved_meetings == @changes.count(made => made is :move(_, _, _))
}

pub spec fn adult_in(changes: [Change]) -> Size? {
  if changes.size > 0 { changes[0].adult() } else { none }
}

spec fn has_role(week: Week, adult: Size?, role: Role) -> Bool {
  adult is some(index) and index < week.adults.size and week.adults[index].role == role
}

spec fn helper_time_in(made: Change, week: Week) -> Int {
  :release(adult, span) = made else return 0
  if has_role(week, adult, :helper) { span.end - span.start } else { 0 }
}

spec fn extra_care_in(made: Change, week: Week) -> Int {
  :extend(child, index, edge) = made else return 0
  pupil = week.children.get(child) else return 0
  session = pupil.sessions.get(index) else return 0
  booked = session.visit.span
  match edge {
    :start(minute) => booked.start - minute
    :end(minute) => minute - booked.end
  }
}

// Works out whose fix this is and what it costs. What it achieves is left for a trial to fill in.
pub fn priced(changes: [Change], week: Week) -> Fix {
  proved require are_all_for(changes, adult_in(changes))
  claim result.changes == changes and result.is_priced(week)

  var fix = Fix { changes: [], merit: Merit {} }
  for made in changes {
    fix.changes.push(made)
    if made is :release(adult, _) | :move(adult, _, _) and week.adults[adult].role is :parent {
      fix.parent = adult
    }

    add_cost(edit fix.merit, made, week)
  }

  if fix.parent is some(parent) {
    fix.merit.work_minutes = minutes_added(changes, week, parent)
  }

  fix
}

fn add_cost(edit merit: Merit, made: Change, week: Week) {
  match made {
    :release(adult, span) => if week.adults[adult].role is :helper {
      merit.helper_minutes += span.length()
    }
    :move(_, _, _) => merit.moved_meetings += 1
    :extend(child, session, edge) => {
      booked = week.children[child].sessions[session].visit.span
      merit.extra_care_minutes += match edge {
        :start(minute) => booked.start - minute
        :end(minute) => minute - booked.end
      }
    }
  }
}

fn given_up_so_far(fix: Fix, week: Week) -> Int {
  if fix.parent is some(parent) { minutes_given(week.adults[parent], week.travel) } else { 0 }
}

// Between otherwise equal fixes, the parent who has given up less is suggested first.
pub spec fn is_fair_order(fixes: [Fix], week: Week) -> Bool {
  every i in 0..fixes.size {
    every j in i + 1..fixes.size {
      if fixes[i].merit == fixes[j].merit
          and fixes[i].parent is some(first)
          and fixes[j].parent is some(second) {
        work_given_up(week, first) <= work_given_up(week, second)
      }
    }
  }
}

spec fn work_given_up(week: Week, parent: Int) -> Int {
  adult = week.adults.get(parent) else return 0
  given_by(adult, week.travel)
}

spec fn rank(merit: Merit) -> (Int, Int, Int, Int, Int, Int) {
  (
    merit.unsolved_minutes,
    merit.work_minutes,
    merit.uncovered_minutes,
    merit.helper_minutes,
    merit.extra_care_minutes,
    merit.moved_meetings,
  )
}

pub fn ranked(fixes: [Fix], week: Week) -> List<Fix> {
  claim is_permutation(result, fixes)
  claim is_fair_order(result, week)

  // Fairness never comes at a child's expense.
  claim every i in 1..result.size {
    result[i - 1].merit.unsolved_minutes <= result[i].merit.unsolved_minutes
  }

  // The order doesn't depend on how Merit's fields happen to be listed.
  claim every i in 1..result.size { rank(result[i - 1].merit) <= rank(result[i].merit) }

  fixes.sorted_by(fix => (fix.merit, given_up_so_far(fix, week)))
}
