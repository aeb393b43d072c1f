// Where one person is, all week.
import ./clock { Span, week_minutes }
import ./travel { Place, TravelTable, TravelTime, Visit }

// A trip, or a stay if `from` and `to` are the same place.
pub data Leg { from: Place, to: Place, span: Span }

pub fn Leg.is_trip(self) -> Bool { @from != @to }

pub fn Leg.includes(self, visit: Visit) -> Bool {
  @from == visit.place and @to == visit.place and @span.contains(visit.span)
}

// Two people are together if they're staying at the same place, or making the very same trip.
pub fn Leg.accompanies(self, other: Leg) -> Bool {
  if @is_trip() {
    self == other
  } else {
    other.from == @from and other.to == @to and @span.contains(other.span)
  }
}

// The legs fill the week, each starts when and where the last one ended, and none is quicker than
// the table allows.
pub spec fn can_be_followed(legs: [Leg], table: TravelTable) -> Bool {
  legs.size > 0
    and legs[0].span.start == 0
    and legs[legs.size - 1].span.end == 7 * 24 * 60
    and (every i in 1..legs.size {
      legs[i].span.start == legs[i - 1].span.end and legs[i].from == legs[i - 1].to
    })
    and (every leg in legs {
      leg.from < table.rows.size
        and leg.to < table.rows[leg.from].size
        and leg.span.end - leg.span.start >= table.rows[leg.from][leg.to]
    })
}

pub fn is_possible(legs: [Leg], table: TravelTable) -> Bool {
  claim result == can_be_followed(legs, table)

  if legs.is_empty() { return false }
  legs[0].span.start == 0
    and legs[legs.size - 1].span.end == week_minutes
    and (every i in 1..legs.size { legs[i - 1].leads_to(legs[i]) })
    and legs.all(leg => leg.span.length() >= table.minutes(leg.from, leg.to))
}

fn Leg.leads_to(self, next: Leg) -> Bool { @span.end == next.span.start and @to == next.from }

// Nobody is in two places at once.
pub proof fn one_leg_at_a_time(legs: [Leg], table: TravelTable, earlier: Size, later: Size) {
  require can_be_followed(legs, table), earlier < later < legs.size
  claim legs[earlier].span.end <= legs[later].span.start

  if earlier + 1 < later { one_leg_at_a_time(legs, table, earlier, later - 1) }
}

// Nobody is ever nowhere.
pub proof fn some_leg_has(legs: [Leg], table: TravelTable, minute: Int, last: Size) {
  require can_be_followed(legs, table), last < legs.size, 0 <= minute < legs[last].span.end
  claim any leg in legs { leg.span.start <= minute < leg.span.end }

  if minute < legs[last].span.start { some_leg_has(legs, table, minute, last - 1) }
}

// No trip is quicker than a line that the family wrote for it. A line holds for the way back too,
// unless that has its own.
pub proof fn no_trip_beats_its_line(legs: [Leg], table: TravelTable, leg: Leg, line: TravelTime) {
  require can_be_followed(legs, table), legs.has(leg), table.times.has(line)

  spec (from, to) = (table.names[leg.from], table.names[leg.to])
  claim if line.from == from and line.to == to { leg.span.end - leg.span.start >= line.minutes }
  claim if line.from == to
      and line.to == from
      and not table.times.any(other => other.from == from and other.to == to) {
    leg.span.end - leg.span.start >= line.minutes
  }
}
