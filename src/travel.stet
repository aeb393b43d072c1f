// The family's places, and how long it takes to get from one to another.
import ./clock { Span, week_minutes }

// A position in the travel table.
pub type Place = Size

pub const home: Place = 0
pub const home_name = "Home"

pub type TripMinutes = Int where 1 <= it <= week_minutes

// One line of the table, as the family wrote it.
pub data TravelTime { from: Text, to: Text, minutes: TripMinutes } where from != to

pub data NoWayHome { place: Text }

pub type TravelTable {
  pub readonly times: List<TravelTime>,
  pub readonly names: List<Text>,
  pub readonly rows: List<List<Size>>,
}
  claim @names.size > 0 and @names[home] == home_name and @rows.size == @names.size
  claim has_no_repeats(@times)
  claim every time in @times { @names.has(time.from) and @names.has(time.to) }

  // The rows are the times that the family wrote.
  claim every from, row in @rows { is_row_for(@times, @names, @names[from], row) }

pub spec fn has_no_repeats(times: [TravelTime]) -> Bool {
  every i in 0..times.size {
    every j in 0..i { times[i].from != times[j].from or times[i].to != times[j].to }
  }
}

spec fn is_row_for(times: [TravelTime], names: [Text], from: Str, row: [Size]) -> Bool {
  row.size == names.size and every to, name in names { is_trip_time(times, from, name, row[to]) }
}

// It's the time that's written for the pair, or else the times for the way through Home.
spec fn is_trip_time(times: [TravelTime], from: Str, to: Str, minutes: Int) -> Bool {
  if written_time(times, from, to) is some(direct) { return minutes == direct }
  written_time(times, from, home_name) is some(inward)
    and written_time(times, home_name, to) is some(outward)
    and minutes == inward + outward
}

spec fn written_time(times: [TravelTime], from: Str, to: Str) -> Int? {
  if from == to { return 0 }
  if times.find_where(time => time.from == from and time.to == to) is some(forward) {
    return times[forward].minutes
  }

  backward = times.find_where(time => time.from == to and time.to == from) else return none
  times[backward].minutes
}

// A time holds both ways, unless the way back has its own.
fn listed_minutes(times: [TravelTime], from: Str, to: Str) -> Size? {
  claim result == written_time(times, from, to)

  if from == to { return 0 }
  listed = times.first_where(time => time.from == from and time.to == to)
    else times.first_where(time => time.from == to and time.to == from)
  (try listed).minutes
}

// A pair that isn't listed takes as long as going by way of Home, so no shortcut is ever guessed.
pub fn TravelTable.new(times: [TravelTime]) -> TravelTable {
  proved require has_no_repeats(times)
  claim if succeeds { result.times == times }

  var names: List<Text> = [home_name], rows = List<List<Size>>()
  for time in times {
    names.push_unique(time.from)
    names.push_unique(time.to)
  }

  for from in names { rows.push(row_for(times, names, from)) }
  TravelTable { times, names, rows }
}

fn row_for(times: [TravelTime], names: [Text], from: Str) -> List<Size> {
  claim if succeeds { is_row_for(times, names, from, result) }

  var row = List<Size>()
  inward = listed_minutes(times, from, home_name) else fail NoWayHome { place: from }
  for to in names {
    outward = listed_minutes(times, home_name, to) else fail NoWayHome { place: to }
    row.push(listed_minutes(times, from, to) else (inward + outward))
  }

  row
}

pub fn TravelTable.minutes(self, from: Place, to: Place) -> Size { @rows[from][to] }

// The same, for claims, which need a value for any two numbers.
pub spec fn TravelTable.trip(self, from: Int, to: Int) -> Int {
  row = @rows.get(from) else return 0
  row.get(to) else 0
}

pub fn TravelTable.longest_trip(self) -> Size {
  @rows.flat_map(row => row).max() else panic("Home is always in the table")
}

// Time that somebody has to spend at one place.
pub data Visit { place: Place, span: Span }

// Whether one person can make both visits, one after the other.
pub fn TravelTable.allows_both(self, one: Visit, other: Visit) -> Bool {
  one.span.end + @minutes(one.place, other.place) <= other.span.start
    or other.span.end + @minutes(other.place, one.place) <= one.span.start
}

// The visit's hours, with the trips there from `base` and back again.
pub fn TravelTable.time_away(self, base: Place, visit: Visit) -> Span {
  visit.span.widened(@minutes(base, visit.place), @minutes(visit.place, base))
}
