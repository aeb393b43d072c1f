// Times within the week that's being planned. The week is one timeline, so a night shift or a trip
// past midnight is nothing special.
import json { Json }

pub const day_minutes = 24 * 60
pub const week_minutes = 7 * day_minutes

// Minutes since the midnight at which Monday begins.
pub type Minute = Int where 0 <= it <= week_minutes

pub table Day | short: Str | title: Str {
  monday      | "Mon"      | "Monday"
  tuesday     | "Tue"      | "Tuesday"
  wednesday   | "Wed"      | "Wednesday"
  thursday    | "Thu"      | "Thursday"
  friday      | "Fri"      | "Friday"
  saturday    | "Sat"      | "Saturday"
  sunday      | "Sun"      | "Sunday"
}

// The minutes from `start` up to, but not including, `end`.
pub data Span { start: Minute, end: Minute } where start < end

pub Span is Json

pub const whole_week = Span { start: 0, end: week_minutes }

// Returns the part of this range that's inside the week, if there is any.
pub fn span_in_week(start: Int, end: Int) -> Span? {
  (first, last) = (max(start, 0), min(end, week_minutes))
  if first < last { Span { start: first, end: last } } else { none }
}

pub fn Day.span(self) -> Span {
  Span { start: Int(self) * day_minutes, end: (Int(self) + 1) * day_minutes }
}

// The day on which the span starts.
pub fn Span.day(self) -> Day { Day.all[@start / day_minutes] }

pub fn Span.length(self) -> Int { @end - @start }

pub fn Span.has(self, minute: Int) -> Bool { @start <= minute < @end }

pub fn Span.contains(self, other: Span) -> Bool { @start <= other.start and other.end <= @end }

pub fn Span.overlaps(self, other: Span) -> Bool { @start < other.end and other.start < @end }

pub fn Span.intersection(self, other: Span) -> Span? {
  span_in_week(max(@start, other.start), min(@end, other.end))
}

pub fn Span.shared_minutes(self, other: Span) -> Int { @intersection(other)?.length() else 0 }

// Adds time at each end, as far as the week goes.
pub fn Span.widened(self, before: Size, after: Size) -> Span {
  Span { start: max(@start - before, 0), end: min(@end + after, week_minutes) }
}

// Returns what's left of the span once the holes are cut out, in order.
pub fn Span.without(self, holes: [Span]) -> List<Span> {
  var pieces = List<Span>(), start: Int = @start
  for hole in holes.filter(each => @overlaps(each)).sorted_by(each => each.start) {
    if span_in_week(start, hole.start) is some(piece) { pieces.push(piece) }
    start = max(start, hole.end)
  }

  if span_in_week(start, @end) is some(piece) { pieces.push(piece) }
  pieces
}

// The time at which it ends, with the day if that would be in doubt.
pub fn Span.end_text(self) -> Text {
  if @length() < day_minutes { return time_text(@end) }
  if @end == week_minutes {
    "Sun 24:00"
  } else {
    "{Day.all[@end / day_minutes].short} {time_text(@end)}"
  }
}

// As in "Tue 15:15–17:30".
pub Span is Shown {
  fn text(self) -> Text { "{@day().short} {time_text(@start)}–{@end_text()}" }
}

// The time of day, as in "8:05".
pub fn time_text(minute: Int) -> Text { "{minute % day_minutes / 60}:{(minute % 60).zero_pad(2)}" }

// As in "45 min", "2 h" or "1 h 5 min".
pub fn length_text(minutes: Int) -> Text {
  if minutes < 60 { return "{minutes} min" }
  if minutes % 60 == 0 { "{minutes / 60} h" } else { "{minutes / 60} h {minutes % 60} min" }
}
