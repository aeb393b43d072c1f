// Gathers the fixes for one problem.
import ./clock { Span }
import ./extending
import ./fix { Fix, is_fair_order, ranked }
import ./freeing
import ./moving
import ./problem { Problem }
import ./roster
import ./trial { Trial, uncovered_minutes }
import ./week { Week }

// Returns the best first. Fixes that rank the same stay in the order in which they were found.
pub fn fixes_for(week: Week, problem: Problem) -> List<Fix> {
  claim is_fair_order(result, week)
  claim every fix in result { fix.is_priced(week) }

  // An adult may need two trips on each side: one for another child, and one to or from work.
  margin = 2 * week.travel.longest_trip()
  near = problem.span().widened(margin, margin)
  days = days_around(problem.span(), week)
  minutes = uncovered_minutes([problem])

  // The usual fixes come first, and are always looked for: a longer session, or one adult freed
  // near the problem.
  var trial = Trial.new(week, problem)
  var found = extending.fixes(edit trial, days)
  found.retain(fix => trial.is_progress(fix) and fix.minutes_left() < minutes)
  found += freeing.nearby_fixes(edit trial, near)

  // Freeing someone hours away is only worth its search if there's no usual fix.
  if found.is_empty() { found = freeing.distant_fixes(edit trial, days) }

  // Every move that solves it alone is offered. These wait until now because a nearby fix may be
  // that very move, and so that finding one doesn't call off the distant search.
  moves = moving.single_moves(edit trial, near, days)
  found += moves.filter(move => not found.any(other => is_as_good_a_move(other, move)))

  // Freeing two adults is the last resort, as it troubles two people and tries every pair.
  if found.is_empty() { found = freeing.joint_fixes(edit trial, near) }

  // When two children need the same adult, the plan may send a freed one to the other child. Such a
  // fix is still a step forward, so it's offered if there's nothing better.
  direct = found.filter(fix => fix.minutes_left() < minutes)
  ranked(if direct.is_empty() { found } else { direct }, week)
}

fn is_as_good_a_move(fix: Fix, single: Fix) -> Bool {
  fix.changes is [made] and made.moves_same_meeting(single.changes[0]) and fix.merit <= single.merit
}

// All the time that's planned together with some of this span.
fn days_around(span: Span, week: Week) -> Span {
  parts = roster.rosters(week).filter(part => part.span.overlaps(span))
  Span { start: parts[0].span.start, end: parts[parts.size - 1].span.end }
}
