// Gathers the fixes for one problem.
import ./clock { Span }
import ./extending
import ./fix { Fix, is_fair_order, ranked }
import ./freeing
import ./moving
import ./problem { Problem }
import ./roster
import ./trial { Trial, uncovered_minutes }
import ./week { Week }

// Returns the best first.
pub fn fixes_for(week: Week, problem: Problem) -> List<Fix> {
  claim is_fair_order(result, week)
  claim every fix in result { fix.is_priced(week) }

  // An adult may need two trips on each side: one for another child, and one to or from work.
  margin = 2 * week.travel.longest_trip()
  near = problem.span().widened(margin, margin)
  days = days_around(problem.span(), week)
  minutes = uncovered_minutes([problem])

  var trial = Trial.new(week, problem)
  var found = extending.fixes(edit trial, days)
  found.retain(fix => trial.is_progress(fix) and fix.minutes_left() < minutes)
  for adult in 0..week.adults.size {
    if freeing.best_fix(edit trial, adult, near) is some(fix) { found.push(fix) }
  }

  if found.is_empty() {
    for adult in 0..week.adults.size {
      invariant trial.week == week and every fix in found { fix.is_priced(week) }

      if freeing.distant_fix(edit trial, adult, days) is some(fix) { found.push(fix) }
    }
  }

  for adult in 0..week.adults.size {
    for fix in moving.single_moves(edit trial, adult, near, days) {
      if not found.any(other => is_as_good_a_move(other, fix)) { found.push(fix) }
    }
  }

  if found.is_empty() { found = freeing.joint_fixes(edit trial, near) }

  // When two children need the same adult, the plan may send a freed one to the other child. Such a
  // fix is still a step forward, so it's offered if there's nothing better.
  direct = found.filter(fix => fix.minutes_left() < minutes)
  ranked(if direct.is_empty() { found } else { direct }, week)
}

fn is_as_good_a_move(fix: Fix, single: Fix) -> Bool {
  fix.changes is [made] and made.moves_same_meeting(single.changes[0]) and fix.merit <= single.merit
}

// All the time that's planned together with some of this span.
fn days_around(span: Span, week: Week) -> Span {
  parts = roster.rosters(week).filter(part => part.span.overlaps(span))
  Span { start: parts[0].span.start, end: parts[parts.size - 1].span.end }
}
