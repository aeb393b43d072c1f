// Fixes that free one adult or two: a helper is asked, or a parent moves meetings and takes time
// off.
//
// It frees all that it can around the problem, and then gives back whatever the plan turns out not
// to need. So travel is allowed for by the planner, and isn't worked out a second time here.
import ./change { Change }
import ./clock { Span }
import ./fix { Fix }
import ./moving
import ./paring { pared_down }
import ./releasing { releases, shortfall_if_released, with_release }
import ./slots { flexible_meetings }
import ./trial { Outcome, Trial, uncovered_minutes }

// For each adult who can help, the best way to free them within `near`.
pub fn nearby_fixes(edit trial: Trial, near: Span) -> List<Fix> {
  claim trial.week == old trial.week and every fix in result { fix.is_priced(trial.week) }

  var found = List<Fix>()
  for adult in 0..trial.week.adults.size {
    if best_fix(edit trial, adult, near) is some(fix) { found.push(fix) }
  }

  found
}

fn best_fix(edit trial: Trial, adult: Size, near: Span) -> Fix? {
  claim trial.week == old trial.week and if result is some(fix) { fix.is_priced(trial.week) }

  meetings = flexible_meetings(trial.week.adults[adult], near)
  var found = List<Outcome>()
  for order in orders_to_try(meetings) {
    invariant trial.week == old trial.week
      and every each in found { each.fix.is_priced(trial.week) }

    if order is [index]
        and meetings.size > 1
        and is_outdone(edit trial, adult, index, near, found) {
      continue
    }

    outcome = freed_by_moving(edit trial, adult, order, near)
    if trial.is_progress(outcome.fix) { found.push(outcome) }

    // No other order can beat moves that solve it for nothing.
    if outcome.fix.merit.solves_for_no_work() { break }
  }

  best = try found.min_by(each => each.fix.merit)
  moving.at_cheapest_slots(edit trial, best, adult, meetings, near).fix
}

// Moving a meeting can do more harm elsewhere than it does good here, or take the slot that another
// needs. So try with none, with all of them from either end, and with each one alone.
fn orders_to_try(meetings: List<Size>) -> List<List<Size>> {
  var orders: List<List<Size>> = [[]]
  for order in [meetings, meetings.reversed()] { orders.push_unique(order) }
  for index in meetings { orders.push_unique([index]) }
  orders
}

// Whether moving just this meeting would leave more unsolved than a fix that's been found. Its move
// won't do better than having no such meeting, which takes only one trial to judge.
fn is_outdone(edit trial: Trial, adult: Size, index: Size, near: Span, found: [Outcome]) -> Bool {
  claim trial.week == old trial.week

  lighter = moving.without_meeting(trial.week, adult, index)
  if_gone = shortfall_if_released(edit trial, lighter, adult, near)
  found.any(each => each.shortfall.for_problem < if_gone.for_problem)
}

// Moves the meetings in this order, releases all of `near`, and keeps only what's needed.
fn freed_by_moving(edit trial: Trial, adult: Size, meetings: [Size], near: Span) -> Outcome {
  claim trial.week == old trial.week and result.fix.is_priced(trial.week)

  moves = moving.moves_clearing(edit trial, adult, near, meetings)
  generous =
    with_release(edit trial, adult, near, moves) else panic("these moves were allowed before")
  pared_down(edit trial, generous)
}

// The cause of a problem can be hours away, as when one parent's late shift leaves the other with
// an errand. So this releases each stretch that's on offer in those days, one at a time.
pub fn distant_fixes(edit trial: Trial, days: Span) -> List<Fix> {
  claim trial.week == old trial.week and every fix in result { fix.is_priced(trial.week) }

  var found = List<Fix>()
  for adult in 0..trial.week.adults.size {
    if distant_fix(edit trial, adult, days) is some(fix) { found.push(fix) }
  }

  found
}

fn distant_fix(edit trial: Trial, adult: Size, days: Span) -> Fix? {
  claim trial.week == old trial.week and if result is some(fix) { fix.is_priced(trial.week) }

  person = copy trial.week.adults[adult]
  taken = person.released + person.meetings.map(meeting => meeting.visit.span)
  minutes = uncovered_minutes([trial.problem])
  var found = List<Fix>()
  for span in person.offers.flat_map(offer => offer.without(taken)) {
    if not span.overlaps(days) { continue }
    generous = trial.outcome([:release(adult, span)]) else panic("this time is on offer")
    if generous.fix.merit.unsolved_minutes < minutes {
      found.push(pared_down(edit trial, generous).fix)
    }
  }

  found.min_by(fix => fix.merit)
}

// Fixes that release two adults within `near`, for a problem that neither can help alone.
pub fn joint_fixes(edit trial: Trial, near: Span) -> List<Fix> {
  claim trial.week == old trial.week and every fix in result { fix.is_priced(trial.week) }

  offered = List
    .filled_by(trial.week.adults.size, adult => releases(trial.week, adult, near))
    .filter(each => not each.is_empty())
  minutes = uncovered_minutes([trial.problem])
  var found = List<Fix>()

  // The second adult's time is given back first, so each order may share the load differently.
  for first in offered {
    for second in offered.filter(each => each != first) {
      generous = trial.outcome((copy first) + second) else panic("this time is on offer")
      if generous.fix.merit.unsolved_minutes >= minutes { continue }

      changes = pared_down(edit trial, generous).fix.changes.sorted_by(start_and_adult)
      found.push_unique((trial.outcome(changes) else panic("their order doesn't matter")).fix)
    }
  }

  found
}

fn start_and_adult(made: Change) -> (Int, Int) {
  :release(adult, span) = made else panic("a joint fix only releases time")
  (span.start, adult)
}
