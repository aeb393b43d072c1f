// The daily handoff plan: each time that a child changes hands or sets out on a trip.
import ./clock { Day, time_text }
import ./plan { Care, Caregiver, Plan }
import ./route { Leg }
import ./travel { Place, home }
import ./week { Child, Week }
import ./wording { children_names }

// One line of a day's plan.
pub data Handoff { minute: Int, sentence: Text, is_gap: Bool }

// People are given by name, so that children at the same school share an event.
type Event =
  | has(caregiver: Text, place: Place)
  | hands_over(from: Text, adult: Size)
  | drops_off(from: Text, session: Text)
  | collects(adult: Size, session: Text)
  | takes(adult: Text, leg: Leg)
  | is_uncovered(leg: Leg)

pub fn for_day(plan: Plan, day: Day) -> List<Handoff> {
  var children_by_event = Map<(Int, Event), List<Size>>()
  for child, list in plan.care {
    for index, care in list {
      if not care.leg.span.overlaps(day.span()) { continue }
      minute = max(care.leg.span.start, day.span().start)
      previous = if index > 0 and minute == care.leg.span.start {
        list[index - 1].caregiver
      } else {
        Caregiver.nobody
      }

      for event in events(plan.week, plan.week.children[child], previous, care) {
        children_by_event.get_or_insert((minute, event), []).push(child)
      }
    }
  }

  // Within a minute, children change hands before they set out.
  in_order =
    children_by_event.keys().sorted_by(((minute, event)) => (minute, event is :takes(_, _)))
  in_order.map(((minute, event)) => {
    names = children_names(plan.week, children_by_event[(minute, event)])
    Handoff {
      minute,
      sentence: sentence(plan, minute, event, names),
      is_gap: event is :is_uncovered(_),
    }
  })
}

fn name_of(week: Week, child: Child, caregiver: Caregiver) -> Text {
  match caregiver {
    :adult(index) => week.adults[index].name
    :session(index) => child.sessions[index].caregiver
    :nobody => "nobody"
  }
}

fn events(week: Week, child: Child, previous: Caregiver, care: Care) -> List<Event> {
  (from, to, leg) = (name_of(week, child, previous), name_of(week, child, care.caregiver), care.leg)
  var found = List<Event>()
  match (previous, care.caregiver) {
    (_, :nobody) => return [:is_uncovered(leg)]
    (:adult(_), :adult(adult)) => if from != to { found.push(:hands_over(from, adult)) }

    // A session's caregiver may also have the child just before it or just after it.
    (_, _) if previous is :nobody or from == to => if not leg.is_trip() {
      found.push(:has(to, leg.from))
    }
    (_, :session(_)) => found.push(:drops_off(from, to))
    (_, :adult(adult)) => found.push(:collects(adult, from))
  }

  if leg.is_trip() { found.push(:takes(to, leg)) }
  found
}

fn sentence(plan: Plan, minute: Int, event: Event, children: Str) -> Text {
  (places, adults) = (plan.week.travel.names, plan.week.adults)
  match event {
    :has(caregiver, place) if caregiver == places[place] => "{caregiver} has {children}"
    :has(caregiver, place) => "{caregiver} has {children} at {places[place]}"
    :hands_over(from, adult) =>
      "{from} hands {children} to {adults[adult].name} at Home{departure(plan, adult, minute)}"
    :drops_off(from, session) => "{from} hands {children} to {session}"
    :collects(adult, session) =>
      "{adults[adult].name} collects {children} from {session}{departure(plan, adult, minute)}"
    :takes(adult, leg) =>
      "{adult} {trip_words(places, leg, minute, children)}, arriving {leg.span.end_text()}"
    :is_uncovered(leg) if leg.is_trip() => "NOBODY {trip_words(places, leg, minute, children)}"
    :is_uncovered(leg) => "NOBODY has {children} at {places[leg.to]} until {leg.span.end_text()}"
  }
}

// A trip that began the day before mustn't read as though it could begin at midnight.
fn trip_words(places: [Text], leg: Leg, minute: Int, children: Str) -> Text {
  way = "from {places[leg.from]} to {places[leg.to]}"
  if minute == leg.span.start {
    "takes {children} {way}"
  } else {
    "is on the way {way} with {children}"
  }
}

// Says when the adult has to leave for a pickup, if they come straight there.
fn departure(plan: Plan, adult: Size, minute: Int) -> Text {
  trip =
    plan.routes[adult].last_where(leg => leg.is_trip() and leg.span.end <= minute) else return ""
  is_listed_already = plan.care.any(list => list.has(Care { leg: trip, caregiver: :adult(adult) }))
  if is_listed_already { return "" }

  is_only_waiting = trip.to != home
    and every each in trip.span.end..minute { plan.week.adults[adult].is_free_at(each) }
  if trip.span.end < minute and not is_only_waiting { return "" }
  (name, place) = (plan.week.adults[adult].name, plan.week.travel.names[trip.from])
  " ({name} leaves {place} at {time_text(trip.span.start)})"
}
