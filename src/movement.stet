// The moves that are worth an adult's while, and the moments at which to choose one.
//
// Children change hands only at home and at the door of a session. So an adult never gains by
// leaving home early or by lingering on the way back, and only a few moments in a day matter.
import ./clock { Minute, Span }
import ./roster { Roster }
import ./travel { Place, TravelTable, Visit, home }

// An adult may go straight on and wait, if a call at home would be shorter than this.
const shortest_call_home = 20

// An adult is on the way to `place` until `arrival`, and then has to stay until `departure`. Times
// that have passed are moved up to the present, so that equal prospects compare as equal.
pub data Position { place: Place, arrival: Int, departure: Int }

// Where the adult is, unless they're on the road.
pub fn Position.place_at(self, now: Int) -> Place? {
  if @arrival <= now { @place } else { none }
}

pub fn first_position(visits: [Visit], now: Int, table: TravelTable) -> Position {
  // Someone who can't come from home in time was there when the week began.
  place = match visits.first() {
    some(visit) if now + table.minutes(home, visit.place) > visit.span.start => visit.place
    else => home
  }

  Position { place, arrival: now, departure: now }
}

// Somewhere to be by `start`, and to stay until `end`. At a drop-off or a pickup those are the
// same.
pub data Stop { place: Place, start: Int, end: Int }

pub fn drop_offs_and_pickups(roster: Roster) -> List<Stop> {
  var stops = List<Stop>()
  for sessions in roster.children {
    for session in sessions {
      for time in [session.span.start, session.span.end] {
        // A session that runs past midnight is cut there, but nobody collects the child then.
        if time == roster.span.end { continue }
        stops.push_unique(Stop { place: session.place, start: time, end: time })
      }
    }
  }

  stops
}

// Cuts the roster's span at each moment when somebody might have something to decide.
pub fn slices(roster: Roster, table: TravelTable) -> List<Span> {
  var times: List<Int> = [roster.span.start, roster.span.end]
  for visit in roster.visits() {
    (there, back) = (table.minutes(home, visit.place), table.minutes(visit.place, home))
    for edge in [visit.span.start, visit.span.end] {
      times.extend([edge - there, edge, edge + back])
    }
  }

  for adult in roster.adults {
    for span in adult.busy { times.extend([span.start, span.end]) }
  }

  times.retain(time => roster.span.start <= time <= roster.span.end)
  times.sort()
  times.dedup()
  List.filled_by(times.size - 1, index => Span { start: times[index], end: times[index + 1] })
}

// Lists what the adult could do now and still be on time for the next of their own visits.
pub fn Position.moves(
  self,
  now: Int,
  visits: [Visit],
  stops: [Stop],
  table: TravelTable,
) -> List<Position> {
  if @departure > now { return [Position { ..self, arrival: max(@arrival, now) }] }

  var moves = List<Position>()
  arrival = now + table.minutes(@place, home)
  if arrival <= clock.week_minutes {
    moves.push(Position { place: home, arrival, departure: arrival })
  } else {
    moves.push(Position { place: @place, arrival: now, departure: now })
  }

  moves += stops.filter_map(stop => @set_out_for(stop, now, table))
  next = visits.first_where(visit => visit.span.start >= now) else return moves
  moves.retain(move => move.departure + table.minutes(move.place, next.place) <= next.span.start)

  // Waiting is no longer an option once it's time to leave.
  if now + table.minutes(@place, next.place) == next.span.start {
    moves.retain(move => move.departure > now)
  }

  own = Stop { place: next.place, start: next.span.start, end: next.span.end }
  if @set_out_for(own, now, table) is some(move) { moves.push(move) }
  moves
}

// Returns none if it's too late to get there, or if the adult would do better to set out later.
fn Position.set_out_for(self, stop: Stop, now: Int, table: TravelTable) -> Position? {
  arrival = now + table.minutes(@place, stop.place)
  time_at_home = stop.start - now - table.minutes(@place, home) - table.minutes(home, stop.place)
  is_time = if @place == home { time_at_home == 0 } else { time_at_home < shortest_call_home }
  if not is_time or arrival > stop.start or stop.end <= now { return none }
  Position { place: stop.place, arrival, departure: stop.end }
}
