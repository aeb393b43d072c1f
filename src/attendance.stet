// Whether an adult's route keeps to their own calendar. Without this, a plan could cover a child by
// having a parent slip away from work, and the tally would never know.
import ./route { Leg }
import ./travel { Place, TravelTable, Visit }
import ./week { Adult }

// The adult is at every meeting. For each minute of work, or of a helper's own time, they're at
// their usual place, unless that minute was given up or a meeting takes them away.
pub spec fn keeps_calendar(adult: Adult, legs: [Leg], table: TravelTable) -> Bool {
  (every meeting in adult.meetings { stays_for(legs, meeting.visit) })
    and every usual in adult.routine { keeps_routine(adult, usual, legs, table) }
}

spec fn stays_for(legs: [Leg], visit: Visit) -> Bool {
  any leg in legs {
    leg.from == visit.place
      and leg.to == visit.place
      and leg.span.start <= visit.span.start
      and visit.span.end <= leg.span.end
  }
}

spec fn keeps_routine(adult: Adult, usual: Visit, legs: [Leg], table: TravelTable) -> Bool {
  every minute in usual.span.start..usual.span.end {
    (any leg in legs {
      leg.from == usual.place and leg.to == usual.place and leg.span.start <= minute < leg.span.end
    })
      or (any span in adult.released { span.start <= minute < span.end })
      or any meeting in adult.meetings { takes_away(meeting.visit, usual.place, minute, table) }
  }
}

// The minute is in the meeting, or in the trip to it from the usual place, or in the trip back.
spec fn takes_away(meeting: Visit, usual: Place, minute: Int, table: TravelTable) -> Bool {
  meeting.span.start - table.trip(usual, meeting.place) <= minute
    and minute < meeting.span.end + table.trip(meeting.place, usual)
}

pub fn is_kept(adult: Adult, legs: [Leg], table: TravelTable) -> Bool {
  claim result == keeps_calendar(adult, legs, table)

  adult.meetings.all(meeting => legs.any(leg => leg.includes(meeting.visit)))
    and adult.routine.all(usual => is_routine_kept(adult, usual, legs, table))
}

fn is_routine_kept(adult: Adult, usual: Visit, legs: [Leg], table: TravelTable) -> Bool {
  claim result == keeps_routine(adult, usual, legs, table)

  every minute in usual.span.start..usual.span.end {
    legs.any(leg => leg.from == usual.place and not leg.is_trip() and leg.span.has(minute))
      or adult.released.any(span => span.has(minute))
      or adult.meetings.any(meeting => table.time_away(usual.place, meeting.visit).has(minute))
  }
}
