// The meetings that could move, and the times that they could move to.
import ./change { Change }
import ./clock { Span, day_minutes }
import ./tally { minutes_added }
import ./travel { Visit }
import ./week { Adult, Week }

// A meeting moves to the start of one of its windows, or a multiple of this many minutes later.
const slot_step = 15

// The positions of the adult's flexible meetings that overlap the span, earliest first. Two tie
// only if they're alike in every way, so the order of the file's lines has no say.
pub fn flexible_meetings(adult: Adult, span: Span) -> List<Size> {
  var found = List<Size>()
  for index, meeting in adult.meetings {
    if not meeting.windows.is_empty() and meeting.visit.span.overlaps(span) { found.push(index) }
  }

  found.sorted_by(index => {
    meeting = adult.meetings[index]
    times = [meeting.visit.span, meeting.written] + meeting.windows
    (times.map(each => (each.start, each.end)), meeting.minutes, meeting.title[..])
  })
}

// A time for a meeting, and the work that the move would cost by itself.
pub data Slot { move: Change, visit: Visit, work_minutes: Int }

fn slot_at(week: Week, adult: Size, index: Size, span: Span) -> Slot {
  move = Change.move(adult, index, span)
  Slot {
    move,
    visit: Visit { ..week.adults[adult].meetings[index].visit, span },
    work_minutes: minutes_added([move], week, adult),
  }
}

// Where the meeting is once the changes are made, whether or not they move it.
pub fn slot_after(changes: [Change], week: Week, adult: Size, index: Size) -> Slot {
  for made in changes {
    if made is :move(whose, at, span) and (whose, at) == (adult, index) {
      return slot_at(week, adult, index, span)
    }
  }

  slot_at(week, adult, index, week.adults[adult].meetings[index].visit.span)
}

// The cheapest slots come first, then those that are clear of the problem, and then the closest day
// and time of day.
pub fn slots_for(week: Week, adult: Size, index: Size, near: Span) -> List<Slot> {
  meeting = week.adults[adult].meetings[index]
  booked = meeting.visit.span
  var found = List<Slot>()
  for window in meeting.windows {
    for start in window.start..=window.end - meeting.minutes by slot_step {
      if start == booked.start { continue }
      found.push(slot_at(week, adult, index, Span { start, end: start + meeting.minutes }))
    }
  }

  found.sorted_by(slot => {
    span = slot.visit.span
    days_away = Int(span.day()) - Int(booked.day())
    minutes_away = span.start - booked.start - days_away * day_minutes
    (slot.work_minutes, span.overlaps(near), days_away.abs(), minutes_away.abs())
  })
}

// Whether the meeting, with its trips from work and back, touches any time off among the changes.
pub fn Slot.meets_time_off(self, changes: [Change], week: Week) -> Bool {
  changes.any(
    made => made is :release(adult, span) and week.adults[adult].routine.any(work => {
      work.span.overlaps(span)
        and week.travel.time_away(work.place, @visit).widened(1, 1).overlaps(span)
    })
  )
}

// Whether the meeting would have a parent somewhere else as a stretch of their work begins or ends.
pub fn Slot.is_head_start(self, week: Week, adult: Size) -> Bool {
  parent = week.adults[adult]
  parent.routine.any(work => {
    away = week.travel.time_away(work.place, @visit)
    work.place != @visit.place
      and work.span.without(parent.released)
        .any(kept => away.has(kept.start) or away.has(kept.end - 1))
  })
}
