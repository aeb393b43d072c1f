// An arrangement as the book has it. A change points into one reading of the week's file, so a
// booking has names in its place.
import ./change { Change }
import ./clock { Day, Minute, Span }
import ./week { Week }
import ./wording

// The names, days and times by which an arrangement is known.
pub type Terms =
  | time_off(parent: Text, span: Span)
  | request(helper: Text, span: Span)
  | move(parent: Text, title: Text, written_start: Minute, span: Span)
  | earlier_start(child: Text, caregiver: Text, start: Minute)
  | later_end(child: Text, caregiver: Text, written_day: Day, end: Minute)

pub data Booking { sentence: Text, terms: Terms }

// In this week, the change is to just those people, days and times.
pub spec fn has_terms(made: Change, week: Week, terms: Terms) -> Bool {
  match made {
    :release(whose, span) => week.adults.get(whose) is some(adult) and match terms {
      :time_off(name, hours) => adult.role is :parent and adult.name == name and hours == span
      :request(name, hours) => adult.role is :helper and adult.name == name and hours == span
      else => false
    }
    :move(whose, index, span) => week.adults.get(whose) is some(adult)
      and adult.meetings.get(index) is some(meeting)
      and terms == :move(adult.name, meeting.title, meeting.written.start, span)
    :extend(whose, index, edge) => week.children.get(whose) is some(child)
      and child.sessions.get(index) is some(session)
      and terms == match edge {
        :start(minute) => Terms.earlier_start(child.name, session.caregiver, minute)
        :end(minute) =>
          Terms.later_end(child.name, session.caregiver, session.visit.span.day(), minute)
      }
  }
}

pub spec fn is_booked(made: Change, week: Week, bookings: [Booking]) -> Bool {
  any booking in bookings { has_terms(made, week, booking.terms) }
}

// `week` is as the family wrote it.
pub fn terms_of(made: Change, week: Week) -> Terms {
  claim every terms: Terms { has_terms(made, week, terms) == (terms == result) }

  match made {
    :release(whose, span) => {
      adult = week.adults[whose]
      if adult.role is :parent { :time_off(adult.name, span) } else { :request(adult.name, span) }
    }
    :move(whose, index, span) => {
      meeting = week.adults[whose].meetings[index]
      :move(week.adults[whose].name, meeting.title, meeting.written.start, span)
    }
    :extend(whose, index, edge) => {
      child = week.children[whose]
      session = child.sessions[index]
      match edge {
        :start(minute) => :earlier_start(child.name, session.caregiver, minute)
        :end(minute) => :later_end(child.name, session.caregiver, session.visit.span.day(), minute)
      }
    }
  }
}

pub fn bookings_of(changes: [Change], original: Week) -> List<Booking> {
  claim result.size == changes.size
    and every at, made in changes { has_terms(made, original, result[at].terms) }

  var week = copy original, bookings = List<Booking>()
  for made in changes {
    sentence = wording.change_sentence(week, made)
    bookings.push(Booking { sentence, terms: terms_of(made, original) })

    // A session goes by the day on which it starts, which an earlier sentence may have changed.
    if made is :extend(_, _, _) {
      week = change.all_applied(week, [made]) else panic("an extension needs no other change")
    }
  }

  bookings
}

pub fn Booking.is_in(self, bookings: [Booking]) -> Bool {
  bookings.any(other => other.terms == @terms)
}

pub fn Booking.is_among(self, changes: [Change], original: Week) -> Bool {
  changes.any(made => terms_of(made, original) == @terms)
}
