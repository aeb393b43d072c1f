// The family's places, and how long it takes to get from one to another.
import ./clock { Span, week_minutes }

// A position in the travel table.
pub type Place = Size

pub const home: Place = 0
pub const home_name = "Home"

pub type TripMinutes = Int where 1 <= it <= week_minutes

// One line of the table, as the family wrote it.
pub data TravelTime { from: Text, to: Text, minutes: TripMinutes }

pub data NoWayHome { place: Text }

pub type TravelTable { pub readonly names: List<Text>, pub readonly rows: List<List<Size>> }

// A time holds both ways, unless the way back has its own.
fn listed_minutes(times: [TravelTime], from: Str, to: Str) -> Size? {
  if from == to { return 0 }
  listed = times.first_where(time => time.from == from and time.to == to)
    else times.first_where(time => time.from == to and time.to == from)
  (try listed).minutes
}

// A pair that isn't listed takes as long as going by way of Home, so no shortcut is ever guessed.
pub fn TravelTable.new(times: [TravelTime]) -> TravelTable {
  var names: List<Text> = [home_name], rows = List<List<Size>>()
  for time in times {
    names.push_unique(time.from)
    names.push_unique(time.to)
  }

  for from in names {
    var row = List<Size>()
    inward = listed_minutes(times, from, home_name) else fail NoWayHome { place: from }
    for to in names {
      outward = listed_minutes(times, home_name, to) else fail NoWayHome { place: to }
      row.push(listed_minutes(times, from, to) else (inward + outward))
    }

    rows.push(row)
  }

  TravelTable { names, rows }
}

pub fn TravelTable.minutes(self, from: Place, to: Place) -> Size { @rows[from][to] }

// The same, for claims, which need a value for any two numbers.
pub spec fn TravelTable.trip(self, from: Int, to: Int) -> Int {
  row = @rows.get(from) else return 0
  row.get(to) else 0
}

pub fn TravelTable.longest_trip(self) -> Size {
  @rows.flat_map(row => row).max() else panic("Home is always in the table")
}

// Time that somebody has to spend at one place.
pub data Visit { place: Place, span: Span }

// Whether one person can make both visits, one after the other.
pub fn TravelTable.allows_both(self, one: Visit, other: Visit) -> Bool {
  one.span.end + @minutes(one.place, other.place) <= other.span.start
    or other.span.end + @minutes(other.place, one.place) <= one.span.start
}

// The visit's hours, with the trips there from `base` and back again.
pub fn TravelTable.time_away(self, base: Place, visit: Visit) -> Span {
  visit.span.widened(@minutes(base, visit.place), @minutes(visit.place, base))
}
