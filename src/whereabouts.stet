// Where it's worth an adult's while to go next, and the moments at which to choose.
//
// Children change hands only at home and at the door of a session. So an adult never gains by
// leaving home early or by lingering on the way back, and only a few moments in a day matter.
//
// A run by way of some stops can be quicker than the direct trip, so an adult may go where it's too
// late to come straight back from. Each stop of such a run has to be for a child, or else the plan
// would depend on a detour that it never mentions.
import ./clock { Minute, Span }
import ./roster { Roster }
import ./travel { Place, TravelTable, Visit, home }

// An adult may go straight on and wait, if a call at home would be shorter than this.
const shortest_call_home = 20

// An adult is on the way to `place` until `arrival`, and then has to stay until `departure`. Times
// that have passed are brought up to the present, so that equal prospects compare as equal.
pub data Position {
  place: Place,
  arrival: Int,
  departure: Int,
  // The child whom this stop of a run is for.
  errand: Size? = none,
}

// Where the adult is, unless they're on the road.
pub fn Position.place_at(self, now: Int) -> Place? {
  if @arrival <= now { @place } else { none }
}

// The errand that has to be done now, if the adult is to take the next position.
pub fn Position.errand_due(self, now: Int, next: Position) -> Size? {
  is_put_off = next.errand == @errand and next.departure == now
  if @departure > now or is_put_off { none } else { @errand }
}

// Someone who can't come straight from home in time was there when the week began, unless a run
// gets them there.
pub fn first_positions(visits: [Visit], now: Int, table: TravelTable) -> List<Position> {
  at_home = Position { place: home, arrival: now, departure: now }
  match visits.first() {
    some(visit) if is_too_late(home, now, visit, table) => [
      Position { ..at_home, place: visit.place },
      at_home,
    ]
    else => [at_home]
  }
}

fn is_too_late(from: Place, time: Int, visit: Visit, table: TravelTable) -> Bool {
  time + table.minutes(from, visit.place) > visit.span.start
}

// Somewhere to be by `start`, and to stay until `end`. At a child's drop-off or pickup those are
// the same.
pub data Stop { place: Place, start: Int, end: Int, child: Size? = none }

fn drop_offs_and_pickups(roster: Roster) -> List<Stop> {
  var stops = List<Stop>()
  for child, sessions in roster.children {
    for session in sessions {
      for time in [session.span.start, session.span.end] {
        // A session that runs past midnight is cut there, but nobody collects the child then.
        if time == roster.span.end { continue }
        stops.push(Stop { place: session.place, start: time, end: time, child })
      }
    }
  }

  stops
}

// One adult's own visits, and the drop-offs and pickups that could leave time for them.
pub data Agenda { visits: List<Visit>, stops: List<Stop>, children: Size }

pub fn agenda_for(visits: [Visit], roster: Roster, table: TravelTable) -> Agenda {
  stops = drop_offs_and_pickups(roster)
  var agenda = Agenda { visits, stops: [], children: roster.children.size }

  // Whether a stop leaves time depends on those after it.
  for stop in stops.sorted_by(each => -each.start) {
    if agenda.next_visit(stop.end) is not some(next)
        or agenda.may_reach(next, stop.place, stop.end, table) {
      agenda.stops.push(stop)
    }
  }

  Agenda { ..agenda, stops: stops.filter(stop => agenda.stops.has(stop)) }
}

fn Agenda.next_visit(self, time: Int) -> Visit? {
  @visits.first_where(visit => visit.span.start >= time)
}

// Whether someone who sets out at this time could be at the visit, directly or by a run.
fn Agenda.may_reach(self, visit: Visit, from: Place, time: Int, table: TravelTable) -> Bool {
  time + least_minutes(from, visit.place, table) <= visit.span.start or @stops.any(stop => {
    stop.end <= visit.span.start and time + least_minutes(from, stop.place, table) <= stop.start
  })
}

// A run may call at home at any time.
fn least_minutes(from: Place, to: Place, table: TravelTable) -> Int {
  min(table.minutes(from, to), table.minutes(from, home) + table.minutes(home, to))
}

// Cuts the roster's span at each moment when somebody might have something to decide.
pub fn slices(roster: Roster, table: TravelTable) -> List<Span> {
  var times: List<Int> = [roster.span.start, roster.span.end]
  for visit in roster.visits() {
    (there, back) = (table.minutes(home, visit.place), table.minutes(visit.place, home))
    for edge in [visit.span.start, visit.span.end] {
      times.extend([edge - there, edge, edge + back])
    }
  }

  for adult in roster.adults {
    for span in adult.busy { times.extend([span.start, span.end]) }
  }

  times.retain(time => roster.span.start <= time <= roster.span.end)
  times.sort()
  times.dedup()
  List.filled_by(times.size - 1, index => Span { start: times[index], end: times[index + 1] })
}

// Lists what the adult could do now and still be on time for the next of their own visits.
pub fn Position.next_positions(
  self,
  now: Int,
  agenda: Agenda,
  table: TravelTable,
) -> List<Position> {
  if @departure > now { return [Position { ..self, arrival: max(@arrival, now) }] }

  next = agenda.next_visit(now)
  is_on_run = next is some(visit) and is_too_late(@place, now, visit, table)
  var choices = @homeward(now, is_on_run, agenda.children, table)
  for stop in agenda.stops {
    choice = @set_out_for(stop, now, is_on_run, table) else continue
    is_errand =
      is_on_run or (next is some(visit) and is_too_late(stop.place, stop.end, visit, table))
    choices.push_unique(if is_errand { Position { ..choice, errand: stop.child } } else { choice })
  }

  visit = next else return choices

  // Waiting takes at least a minute, so it's no longer an option once it's time to leave.
  choices.retain(
    choice => agenda.may_reach(visit, choice.place, max(choice.departure, now + 1), table)
  )

  own = Stop { place: visit.place, start: visit.span.start, end: visit.span.end }
  if @set_out_for(own, now, is_on_run, table) is some(choice) { choices.push(choice) }
  choices
}

// The ways to go home, or to stay there.
fn Position.homeward(
  self,
  now: Int,
  is_on_run: Bool,
  children: Size,
  table: TravelTable,
) -> List<Position> {
  arrival = now + table.minutes(@place, home)
  if arrival > clock.week_minutes {
    return [Position { place: @place, arrival: now, departure: now }]
  }

  at_home = Position { place: home, arrival, departure: arrival }
  if @place != home and is_on_run {
    return List.filled_by(children, child => Position { ..at_home, errand: child })
  }

  // An errand at home can be done now or later.
  if @place == home and @errand is not none {
    return [at_home, Position { ..at_home, errand: @errand }]
  }

  [at_home]
}

// Returns none if it's too late to get there, or if the adult would do better to set out later.
// Part way through a run, they can't go home just to wait.
fn Position.set_out_for(
  self,
  stop: Stop,
  now: Int,
  is_on_run: Bool,
  table: TravelTable,
) -> Position? {
  arrival = now + table.minutes(@place, stop.place)
  time_at_home = stop.start - now - table.minutes(@place, home) - table.minutes(home, stop.place)
  is_time = if @place == home {
    time_at_home == 0
  } else {
    is_on_run or time_at_home < shortest_call_home
  }

  if not is_time or arrival > stop.start or stop.end <= now { return none }
  Position { place: stop.place, arrival, departure: stop.end }
}
