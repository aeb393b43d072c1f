// One line of a week's file, which is read a word at a time.
import ./clock { Day, Span, day_minutes, span_in_week }
import ./travel { Place, TravelTable }

pub data Mistake { line: Int?, message: Text }

pub type Line { number: Int, pub readonly keyword: Text, pub readonly unread: List<Text> }

// Splits a file into lines, leaving out comments and lines with nothing on them.
pub fn lines_of(text: Str) -> List<Line> {
  var lines = List<Line>()
  for index, content in text.trim_prefix("\u{feff}").lines() {
    var words = List<Text>()
    for word in content.words() {
      // The # in a title such as "Sprint #4" doesn't start a comment.
      if word == "#" or (words.is_empty() and word.starts_with("#")) { break }
      words.push(word)
    }

    keyword = words.first() else continue
    line = Line { number: index + 1, keyword, unread: words[1..] }
    if words.any(word => word.char_list().any(char => char.is_unsafe_to_print())) {
      fail line.mistake("there's a control character here")
    }

    lines.push(line)
  }

  lines
}

pub fn Line.mistake(self, message: Str) -> Mistake { Mistake { line: @number, message } }

// `wanted` says what the word is for, in case it's missing.
pub fn Line.word(edit self, wanted: Str) -> Text {
  if @unread.is_empty() { fail @mistake("`{@keyword}` needs {wanted}") }
  @unread.remove(0)
}

// Reads all the words that are left, if there are any.
pub fn Line.rest(edit self) -> Text? {
  if @unread.is_empty() { none } else { replace(edit @unread, []).join(" ") }
}

pub fn Line.place(edit self, table: TravelTable) -> Place {
  claim if succeeds {
    result < table.names.size and table.names[result] == (old @unread)[0]
  }

  name = @word("a place")
  table.names.find(name) else fail @mistake("{name} isn't in the travel table")
}

// A span for each day. Each is `minutes` long, unless the end of the week cuts it off.
pub data Times { spans: List<Span>, minutes: Size }

// Reads days and hours, such as "Mon-Wed,Fri 9:00-17:30".
pub fn Line.times(edit self) -> Times {
  days_word = @word("days, such as Mon-Fri")
  days = parse_days(days_word)
    else fail @mistake("expected days, such as Mon-Fri or Tue,Thu, but found {days_word}")
  hours_word = @word("hours, such as 9:00-17:30")
  (start, end) = parse_hours(hours_word)
    else fail @mistake("expected hours, such as 9:00-17:30 or 22:00-6:00+1, but found {hours_word}")

  spans = days.map(day => {
    midnight = day.span().start
    span_in_week(midnight + start, midnight + end) else panic("hours start within their day")
  })

  Times { spans, minutes: end - start }
}

fn parse_day(word: Str) -> Size? {
  Day.all.find_where(day => word.equals_no_case_ascii(day.short))
}

fn parse_days(word: Str) -> List<Day>? {
  var days = List<Day>()
  for range in word.split(',') {
    (from, to) = range.cut('-')
    (first, last) = (try parse_day(from), try parse_day(to else from))
    if first > last { return none }
    for index in first..=last { days.push_unique(Day.all[index]) }
  }

  days
}

fn parse_time(word: Str) -> Int? {
  (hour_digits, some(minute_digits)) = word.cut(':') else return none
  (hour, minute) = (try hour_digits.parse_digits(10), try minute_digits.parse_digits(10))
  if minute_digits.size != 2 or minute > 59 or (hour, minute) > (24, 0) { return none }
  Int(hour * 60 + minute)
}

// Hours that end the next day have to say so with "+1". Otherwise "9:00-5:00", meant as nine to
// five, would be read as a twenty-hour shift.
fn parse_hours(word: Str) -> (Int, Int)? {
  (from, some(to)) = word.cut('-') else return none
  start = try parse_time(from)
  end = (try parse_time(to.trim_suffix("+1"))) + if to.ends_with("+1") { day_minutes } else { 0 }
  if start < min(end, day_minutes) { (start, end) } else { none }
}
