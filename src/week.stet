// The family's week: who has to be where, and what could be changed.
import time { Date }
import ./clock { Span }
import ./travel { TravelTable, Visit }

pub data Meeting {
  title: Text,
  visit: Visit,
  // When the family's file has it. The visit is at another time once it's been moved.
  written: Span,
  // Its whole length. The visit is shorter if the end of the week cuts it off.
  minutes: Size,
  // The times that it may be moved within. A fixed meeting has none.
  windows: List<Span> = [],
}

pub type Role = parent | helper

pub data Adult {
  name: Text,
  role: Role,
  // Time that's taken unless it's released. For a parent that's their working hours, and for a
  // helper it's the whole week, at their own place.
  routine: List<Visit> = [],
  // The times that may be released. For a parent these are the working hours again.
  offers: List<Span> = [],
  // The work that a parent has given up, or the hours that a helper has been asked for.
  released: List<Span> = [],
  meetings: List<Meeting> = [],
  // The minutes of work given up under this name in the book's earlier weeks.
  given_earlier: Int = 0,
}

// One day's stay at a school, a nursery or a club.
pub data Session {
  caregiver: Text,
  visit: Visit,
  // The longest that it can be extended to.
  limit: Span,
}

pub data Child { name: Text, sessions: List<Session> = [] }

pub data Week {
  travel: TravelTable,
  adults: List<Adult> = [],
  children: List<Child> = [],
  monday: Date? = none,
  // How many weeks the book has before this one.
  earlier_weeks: Size = 0,
}

pub fn Week.parents(self) -> List<Adult> { @adults.filter(adult => adult.role is :parent) }

// Whether one calendar can hold both visits. Entries at the same place may overlap, as they do in
// real calendars.
pub fn Week.can_book_both(self, one: Visit, other: Visit) -> Bool {
  one.place == other.place or @travel.allows_both(one, other)
}

// Whether the adult can look after a child in this minute.
pub fn Adult.is_free_at(self, minute: Int) -> Bool {
  if @meetings.any(meeting => meeting.visit.span.has(minute)) { return false }
  not @routine.any(visit => visit.span.has(minute)) or @released.any(span => span.has(minute))
}
