// The changes that a fix is made of, and the limits on them.
import ./clock { Minute, Span, span_in_week }
import ./week { Adult, Child, Meeting, Session, Week }

// The new time for one end of a session.
pub type Edge = start(Minute) | end(Minute)

// One arrangement.
pub type Change =
  // A parent gives up some work, or a helper is asked.
  | release(adult: Size, span: Span)
  | move(adult: Size, meeting: Size, span: Span)
  | extend(child: Size, session: Size, edge: Edge)

// The adult whose calendar it changes, if any.
pub fn Change.adult(self) -> Size? {
  match self {
    :release(adult, _) | :move(adult, _, _) => adult
    :extend(_, _, _) => none
  }
}

pub fn Change.moves_same_meeting(self, other: Change) -> Bool {
  :move(adult, meeting, _) = self else return false
  other is :move(whose, which, _) and whose == adult and which == meeting
}

// Each released minute is in the adult's usual hours, and is released only once.
pub spec fn has_honest_releases(adult: Adult) -> Bool {
  every index, span in adult.released {
    (every minute in span.start..span.end {
      any visit in adult.routine { visit.span.start <= minute < visit.span.end }
    }) and every earlier in 0..index { are_apart(span, adult.released[earlier]) }
  }
}

pub spec fn has_no_meeting_in(adult: Adult, span: Span) -> Bool {
  every meeting in adult.meetings { are_apart(span, meeting.visit.span) }
}

spec fn are_apart(one: Span, other: Span) -> Bool {
  one.end <= other.start or other.end <= one.start
}

// Returns none if the changes aren't allowed. They're judged together, so one may take the time
// that a later one frees.
pub fn all_applied(week: Week, changes: [Change]) -> Week? {
  claim if result is some(after) { is_made_by(week, changes, after) }

  var changed = copy week
  for at, change in changes {
    invariant is_within_limits(week, changed) and has_only(week, changes[..at], changed)

    spec before = changed
    changed = try applied(changed, change)

    // `applied` only compares the week with the one just before it.
    proof limits_carry_over(week, before, changed)
  }

  if changes.all(change => fits(change, changed)) { changed } else { none }
}

// The week is within its limits, and the adults' calendars have these changes and no others.
pub spec fn is_made_by(before: Week, changes: [Change], after: Week) -> Bool {
  is_within_limits(before, after)
    and has_only(before, changes, after)
    and every made in changes { is_in_force(made, after) }
}

spec fn has_only(before: Week, changes: [Change], after: Week) -> Bool {
  after.adults.size == before.adults.size and every index, was in before.adults {
    now = after.adults[index]
    now.meetings.size == was.meetings.size
      and (every span: Span {
        now.released.has(span) == (was.released.has(span) or changes.has(:release(index, span)))
      })
      and every at, meeting in now.meetings {
        meeting == was.meetings[at] or changes.has(:move(index, at, meeting.visit.span))
      }
  }
}

spec fn is_in_force(made: Change, week: Week) -> Bool {
  match made {
    :release(adult, span) =>
      adult < week.adults.size and has_no_meeting_in(week.adults[adult], span)
    :move(adult, at, span) => adult < week.adults.size
      and at < week.adults[adult].meetings.size
      and week.adults[adult].meetings[at].visit.span == span
    :extend(_, _, _) => true
  }
}

// Whether a change that's been made is clear of the rest of its calendar.
fn fits(change: Change, week: Week) -> Bool {
  claim if result { is_in_force(change, week) }

  match change {
    :release(adult, span) =>
      not week.adults[adult].meetings.any(meeting => meeting.visit.span.overlaps(span))
    :move(whose, index, span) => {
      adult = week.adults[whose]
      visit = adult.meetings[index].visit
      visit.span == span
        and not adult.released.any(time_off => time_off.overlaps(span))
        and every at, other in adult.meetings {
          at == index or week.travel.allows_both(visit, other.visit)
        }
    }
    :extend(child, index, _) => {
      sessions = week.children[child].sessions
      every at, other in sessions {
        at == index or week.travel.allows_both(sessions[index].visit, other.visit)
      }
    }
  }
}

// Whether the change is within the limits that the family wrote, whatever may be in its way.
pub fn is_on_offer(change: Change, week: Week) -> Bool { applied(week, change) is not none }

// Returns none if the change is outside the limits that the family wrote.
fn applied(take week: Week, change: Change) -> Week? {
  claim if result is some(after) {
    is_within_limits(old week, after) and has_only(old week, [change], after)
  }

  match change {
    :release(adult, span) => week.adults[adult] = try released(week.adults[adult], span)
    :move(adult, meeting, span) => week.adults[adult] = try moved(week.adults[adult], meeting, span)
    :extend(child, session, edge) =>
      week.children[child] = try extended(week.children[child], session, edge)
  }

  week
}

// However many fixes are chosen, the limits are still those of the week that the family wrote.
pub proof fn limits_carry_over(first: Week, second: Week, third: Week) {
  require is_within_limits(first, second), is_within_limits(second, third)
  claim is_within_limits(first, third)
}

fn released(adult: Adult, span: Span) -> Adult? {
  claim if result is some(after) { is_fair_to(adult, after) }

  // Each minute that's released was a working minute, and wasn't released already.
  claim if result is not none {
    every minute in span.start..span.end {
      (any visit in adult.routine { visit.span.start <= minute < visit.span.end })
        and not includes(adult.released, minute)
    }
  }

  is_offered = every minute in span.start..span.end {
    adult.offers.any(offer => offer.has(minute))
      and adult.routine.any(visit => visit.span.has(minute))
  }

  if not is_offered or adult.released.any(earlier => earlier.overlaps(span)) { return none }
  Adult { ..adult, released: adult.released + [span] }
}

fn moved(adult: Adult, index: Size, span: Span) -> Adult? {
  claim if result is some(after) {
    is_fair_to(adult, after) and after.released == adult.released
  }

  meeting = adult.meetings[index]
  is_allowed =
    meeting.windows.any(window => window.contains(span)) and span.length() == meeting.minutes
  if not is_allowed { return none }

  var after = adult
  after.meetings[index].visit.span = span
  after
}

fn extended(child: Child, index: Size, edge: Edge) -> Child? {
  claim if result is some(after) { keeps_sessions(child, after) }

  session = child.sessions[index]
  span = match edge {
    :start(minute) => try span_in_week(minute, session.visit.span.end)
    :end(minute) => try span_in_week(session.visit.span.start, minute)
  }

  if not (session.limit.contains(span) and span.contains(session.visit.span)) { return none }

  var after = child
  after.sessions[index].visit.span = span
  after
}

pub spec fn includes(spans: [Span], minute: Int) -> Bool {
  any span in spans { span.start <= minute < span.end }
}

pub spec fn is_within_limits(before: Week, after: Week) -> Bool {
  after.travel == before.travel
    and after.adults.size == before.adults.size
    and after.children.size == before.children.size
    and (every index, adult in before.adults { is_fair_to(adult, after.adults[index]) })
    and (every index, child in before.children { keeps_sessions(child, after.children[index]) })
}

// No meeting is lost, nobody is asked for a minute that they didn't offer, and releases stay
// honest.
spec fn is_fair_to(before: Adult, after: Adult) -> Bool {
  after == Adult { ..before, released: after.released, meetings: after.meetings }
    and (has_honest_releases(after) or not has_honest_releases(before))
    and after.meetings.size == before.meetings.size
    and (every index, meeting in before.meetings { is_kept(meeting, after.meetings[index]) })
    and every minute: Int {
      if includes(after.released, minute) {
        includes(before.released, minute) or includes(before.offers, minute)
      }
    }
}

// A meeting stays as it was, or moves whole into one of its windows. A fixed meeting has none.
spec fn is_kept(before: Meeting, after: Meeting) -> Bool {
  (was, now) = (before.visit.span, after.visit.span)
  after.windows == before.windows
    and after.visit.place == before.visit.place
    and after.written == before.written
    and after.minutes == before.minutes
    and (now == was
      or (now.end - now.start == before.minutes
        and any window in before.windows { window.start <= now.start and now.end <= window.end }))
}

spec fn keeps_sessions(before: Child, after: Child) -> Bool {
  after.sessions.size == before.sessions.size
    and every index, session in before.sessions { only_grows(session, after.sessions[index]) }
}

spec fn only_grows(before: Session, after: Session) -> Bool {
  (was, now, limit) = (before.visit.span, after.visit.span, before.limit)
  after.limit == limit
    and after.caregiver == before.caregiver
    and after.visit.place == before.visit.place
    and (now == was or (limit.start <= now.start <= was.start and was.end <= now.end <= limit.end))
}
