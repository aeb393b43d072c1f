// Boils the calendars down to where each person has to be, and cuts the week into parts that can be
// planned separately. Usually each part is a day.
import ./clock { Span, day_minutes, whole_week }
import ./travel { TravelTable, Visit, home }
import ./week { Adult, Week }

pub data Duties {
  // In order, with time to travel between them.
  visits: List<Visit>,
  // When the adult can't have a child. Besides the visits, that's any travel in working hours.
  busy: List<Span>,
}

// Each child's sessions are in order.
pub data Roster { span: Span, adults: List<Duties>, children: List<List<Visit>> }

pub fn rosters(week: Week) -> List<Roster> {
  whole = Roster {
    span: whole_week,
    adults: week.adults.map(adult => duties(adult, week.travel)),
    children: week.children.map(child => in_order(child.sessions.map(session => session.visit))),
  }

  var parts = List<Roster>(), start = 0
  visits = whole.visits()
  for midnight in day_minutes..whole_week.end by day_minutes {
    if visits.any(visit => may_need_travel_at(midnight, visit, week.travel)) { continue }
    parts.push(whole.within(Span { start, end: midnight }))
    start = midnight
  }

  parts.push(whole.within(Span { start, end: whole_week.end }))
  parts
}

// If no visit needs travel at some moment, everyone is either on a visit or can be at home then, so
// no choice before that moment affects one after it.
fn may_need_travel_at(minute: Int, visit: Visit, table: TravelTable) -> Bool {
  (there, back) = (table.minutes(home, visit.place), table.minutes(visit.place, home))
  [visit.span.start, visit.span.end].any(edge => edge - there <= minute <= edge + back)
}

pub fn Roster.visits(self) -> List<Visit> {
  @adults.flat_map(adult => adult.visits) + @children.flat_map(sessions => sessions)
}

fn Roster.within(self, span: Span) -> Roster {
  Roster {
    span,
    adults: @adults.map(adult => Duties {
      visits: clipped(adult.visits, span),
      busy: adult.busy.filter_map(each => each.intersection(span)),
    }),
    children: @children.map(sessions => clipped(sessions, span)),
  }
}

fn clipped(visits: [Visit], span: Span) -> List<Visit> {
  visits.filter_map(visit => some(Visit { ..visit, span: try visit.span.intersection(span) }))
}

fn in_order(visits: [Visit]) -> List<Visit> { visits.sorted_by(visit => visit.span.start) }

fn duties(adult: Adult, table: TravelTable) -> Duties {
  meetings = adult.meetings.map(meeting => meeting.visit)
  var visits = copy meetings, busy = meetings.map(meeting => meeting.span)
  for usual in adult.routine {
    // The way to a meeting somewhere else, and back, is part of the working day.
    away = meetings.map(meeting => table.time_away(usual.place, meeting))
    for kept in usual.span.without(adult.released) {
      busy.push(kept)
      visits += kept.without(away).map(span => Visit { place: usual.place, span })
    }
  }

  // Cutting twice sorts the spans and joins those that touch.
  free = whole_week.without(busy)
  Duties { visits: joined(in_order(visits)), busy: whole_week.without(free) }
}

fn joined(visits: [Visit]) -> List<Visit> {
  var result = List<Visit>()
  for visit in visits {
    if result.last() is some(last)
        and last.place == visit.place
        and visit.span.start <= last.span.end {
      result[result.size - 1].span.end = max(last.span.end, visit.span.end)
    } else {
      result.push(visit)
    }
  }

  result
}
