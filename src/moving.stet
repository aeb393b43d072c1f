// Chooses where meetings move to. There's a search for each of three jobs:
// - `single_moves` solves a problem by one move, with no time off.
// - `moves_clearing` gets meetings out of the way of time off, and looks only to the children.
// - `at_cheapest_slots` then moves them again, to where the whole fix costs least work.
import ./change { Change }
import ./clock { Span, whole_week }
import ./fix { Fix }
import ./paring { pared_down }
import ./releasing { shortfall_if_released, with_release }
import ./slots { Slot, flexible_meetings, slot_after, slots_for }
import ./trial { Outcome, Shortfall, Trial }
import ./week { Week }

// For each meeting whose move would solve the problem by itself, the cheapest such move.
pub fn single_moves(edit trial: Trial, near: Span, days: Span) -> List<Fix> {
  claim trial.week == old trial.week and every fix in result { fix.is_priced(trial.week) }

  var found = List<Fix>()
  for adult in 0..trial.week.adults.size { found += single_moves_by(edit trial, adult, near, days) }
  found
}

fn single_moves_by(edit trial: Trial, adult: Size, near: Span, days: Span) -> List<Fix> {
  claim trial.week == old trial.week and every fix in result { fix.is_priced(trial.week) }

  week = copy trial.week
  as_it_is = trial.shortfall_in(week)
  var found = List<Fix>()
  for index in flexible_meetings(week.adults[adult], whole_week) {
    if_gone = if week.adults[adult].meetings[index].visit.span.overlaps(days) {
      trial.shortfall_in(without_meeting(week, adult, index))
    } else {
      as_it_is
    }

    for slot in slots_for(week, adult, index, near) {
      // A slot near the problem can do more, by changing who does what or giving a head start.
      may_do_more =
        slot.visit.span.overlaps(near) and (if_gone != as_it_is or slot.is_head_start(week, adult))
      if if_gone.for_problem > 0 and not may_do_more { continue }

      outcome = trial.outcome([slot.move]) else continue
      if outcome.fix.merit.unsolved_minutes == 0 {
        found.push(outcome.fix)
        break
      }
    }
  }

  found
}

// Moves each of the meetings in turn to the slot where it does the least harm to the children.
pub fn moves_clearing(
  edit trial: Trial,
  adult: Size,
  near: Span,
  meetings: [Size],
) -> List<Change> {
  claim trial.week == old trial.week

  var moves = List<Change>()
  for index in meetings {
    moved = change.all_applied(trial.week, moves) else panic("these moves were allowed before")
    if_gone = shortfall_if_released(edit trial, without_meeting(moved, adult, index), adult, near)

    var tried = List<(Change, Shortfall)>(), has_harmless = false
    for slot in slots_for(trial.week, adult, index, near) {
      // Only a slot near the problem can beat a harmless one, by changing who does what.
      if has_harmless and not slot.visit.span.overlaps(near) { continue }
      outcome = with_release(edit trial, adult, near, (copy moves) + [slot.move]) else continue
      tried.push((slot.move, outcome.shortfall))
      if outcome.shortfall.for_all == 0 { break }
      if outcome.shortfall <= if_gone { has_harmless = true }
    }

    if tried.min_by(((_, shortfall)) => shortfall) is some((move, _)) { moves.push(move) }
  }

  moves
}

// One meeting's new slot can open a better one for another, so it goes on until none gains.
pub fn at_cheapest_slots(
  edit trial: Trial,
  take first: Outcome,
  adult: Size,
  meetings: [Size],
  near: Span,
) -> Outcome {
  proved require first.fix.is_priced(trial.week)
  claim trial.week == old trial.week and result.fix.is_priced(trial.week)

  var best = first
  loop {
    before = best.fix.merit
    for index in meetings {
      adopt_cheapest_slot(edit trial, edit best, adult, index, near)
    }

    if not best.fix.merit.is_clearly_better(before) { return best }
  }
}

// A meeting that's beside time off can shorten it, as the trip there needn't be time off too. Slots
// that are clear of it all need the same time off, so only the cheapest of those is tried.
fn adopt_cheapest_slot(
  edit trial: Trial,
  edit best: Outcome,
  adult: Size,
  index: Size,
  near: Span,
) {
  proved require best.fix.is_priced(trial.week)
  claim trial.week == old trial.week and best.fix.is_priced(trial.week)

  (week, first) = (copy trial.week, copy best.fix.changes)
  current = slot_after(first, week, adult, index)
  others = first.filter(made => made is :move(_, _, _) and made != current.move)
  var clear: Slot? = if current.meets_time_off(first, week) { none } else { current }
  for slot in slots_for(week, adult, index, near) {
    is_no_cheaper = clear is some(tried) and tried.work_minutes <= slot.work_minutes
    if slot == current or (is_no_cheaper and not slot.meets_time_off(best.fix.changes, week)) {
      continue
    }

    generous = with_release(edit trial, adult, near, (copy others) + [slot.move]) else continue
    if generous.shortfall > best.shortfall { continue }

    outcome = pared_down(edit trial, generous)
    if not slot.meets_time_off(outcome.fix.changes, week) { clear = slot }
    if outcome.fix.merit.is_clearly_better(best.fix.merit) and trial.is_progress(outcome.fix) {
      best = outcome
    }
  }
}

// A slot far from a problem can do no more for it than this, which saves trying them all.
pub fn without_meeting(week: Week, adult: Size, index: Size) -> Week {
  var lighter = copy week
  _ = lighter.adults[adult].meetings.remove(index)
  lighter
}
