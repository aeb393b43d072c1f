// Releases all of an adult's time near a problem: a parent's work, or a helper's offer.
import ./change { Change }
import ./clock { Span }
import ./trial { Outcome, Shortfall, Trial }
import ./week { Week }

// All of `near` that the adult has on offer, and that has no meeting.
pub fn releases(week: Week, adult: Size, near: Span) -> List<Change> {
  person = week.adults[adult]
  meetings = person.meetings.map(meeting => meeting.visit.span)
  spans = near.without(near.without(person.offers) + person.released + meetings)
  spans.map(span => Change.release(adult, span))
}

// Makes the moves, and then releases all of `near` that it can.
pub fn with_release(edit trial: Trial, adult: Size, near: Span, moves: [Change]) -> Outcome? {
  claim trial.week == old trial.week
    and if result is some(outcome) { outcome.fix.is_priced(trial.week) }

  moved = try change.all_applied(trial.week, moves)
  trial.outcome(moves + releases(moved, adult, near))
}

pub fn shortfall_if_released(edit trial: Trial, week: Week, adult: Size, near: Span) -> Shortfall {
  claim trial.week == old trial.week

  released =
    change.all_applied(week, releases(week, adult, near)) else panic("this time is on offer")
  trial.shortfall_in(released)
}
