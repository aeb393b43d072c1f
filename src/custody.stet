// What can happen to one child in one slice of time, once the adults have chosen where to go.
import ./clock { Span, week_minutes }
import ./travel { Place, TravelTable, Visit, home }

pub type Custody =
  // With whichever adult is there, if there is one.
  | at_home
  | attending(Place)
  | out_with(adult: Size)
  // On a trip that the child needs and that no adult makes. The search carries on as though
  // somebody had, so that one problem doesn't hide the next.
  | stranded(to: Place, arrival: Int)

// What the search keeps as small as it can, most important first.
pub data Cost is Ordered {
  missed_trips: Int = 0,
  uncovered_minutes: Int = 0,
  // Time on the road or waiting about. It only decides between plans that cover equally well.
  minutes_out: Int = 0,
}

pub fn Cost.plus(self, other: Cost) -> Cost {
  Cost {
    missed_trips: @missed_trips + other.missed_trips,
    uncovered_minutes: @uncovered_minutes + other.uncovered_minutes,
    minutes_out: @minutes_out + other.minutes_out,
  }
}

pub fn Cost.minus(self, other: Cost) -> Cost {
  Cost {
    missed_trips: @missed_trips - other.missed_trips,
    uncovered_minutes: @uncovered_minutes - other.uncovered_minutes,
    minutes_out: @minutes_out - other.minutes_out,
  }
}

// One adult's part in a slice. `from` is none if they were already on the road when it began.
// `errand` is a child whom they have to hand over, collect or mind in it.
pub data Stint { from: Place?, to: Place, is_free: Bool, errand: Size? }

pub fn Stint.can_mind_at_home(self) -> Bool { @is_free and @from == some(home) and @to == home }

fn Custody.place_at(self, now: Int, stints: [Stint]) -> Place? {
  match self {
    :at_home => home
    :attending(place) => place
    :out_with(adult) => stints[adult].from
    :stranded(to, arrival) => if arrival <= now { to } else { none }
  }
}

// A child who can't come straight from home in time may still be brought from there on a run.
pub fn first_custodies(sessions: [Visit], now: Int, table: TravelTable) -> List<Custody> {
  first = sessions.first() else return [:at_home]
  if first.span.start == now { return [:attending(first.place)] }
  is_late = now + table.minutes(home, first.place) > first.span.start
  if is_late {
    [:stranded(to: first.place, arrival: first.span.start), :at_home]
  } else {
    [:at_home]
  }
}

// Whether each adult whose errand is this child hands them over, collects them, or is the only one
// who can mind them at home.
pub fn Custody.does_errands(self, sequel: Custody, child: Size, stints: [Stint]) -> Bool {
  every adult, stint in stints {
    stint.errand != child
      or (self == :out_with(adult)) != (sequel == :out_with(adult))
      or (sequel is :at_home
        and stint.can_mind_at_home()
        and stints.count(each => each.can_mind_at_home()) == 1)
  }
}

// Lists each custody that could follow this one for the slice, with what it would cost. There are
// none if the adults' stints have led this one to a dead end.
pub fn Custody.sequels(
  self,
  slice: Span,
  stints: [Stint],
  sessions: [Visit],
  table: TravelTable,
) -> List<(Custody, Cost)> {
  (now, minutes) = (slice.start, slice.length())
  place = @place_at(now, stints)
  next = sessions.first_where(session => session.span.end > now)
  if next is some(session) and session.span.start <= now {
    return if place == some(session.place) { [(:attending(session.place), Cost {})] } else { [] }
  }

  if self is :out_with(adult) and place != some(home) {
    return if stints[adult].is_free { [(self, Cost { minutes_out: minutes })] } else { [] }
  }

  here = place else return [(self, Cost { uncovered_minutes: minutes })]

  // The child is at home, or has just come out of a session, so they can change hands.
  var sequels = List<(Custody, Cost)>()
  if here == home {
    is_minded = stints.any(stint => stint.can_mind_at_home())
    sequels.push((:at_home, Cost { uncovered_minutes: if is_minded { 0 } else { minutes } }))
  }

  for adult, stint in stints {
    if stint.is_free and stint.from == place and not stint.can_mind_at_home() {
      sequels.push((:out_with(adult), Cost { minutes_out: minutes }))
    }
  }

  if needed_trip(here, now, next, table) is some(trip) {
    sequels.push((trip, Cost { missed_trips: 1, uncovered_minutes: minutes }))
  }

  sequels
}

// The trip that the child has to begin now, if there is one. Even with no adult it takes its full
// time, so that a gap is never shown as shorter than it is.
fn needed_trip(here: Place, now: Int, next: Visit?, table: TravelTable) -> Custody? {
  back_home = now + table.minutes(here, home)
  if next is some(session)
      and back_home + table.minutes(home, session.place) >= session.span.start {
    if now + table.minutes(here, session.place) > session.span.start { return none }
    return :stranded(to: session.place, arrival: session.span.start)
  }

  if back_home > week_minutes { return :stranded(to: here, arrival: week_minutes) }
  if here == home { none } else { :stranded(to: home, arrival: back_home) }
}
