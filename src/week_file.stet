// Reads the file in which a family describes its week. README.md gives the format.
import time { Date }
import unicode
import ./clock { Span, week_minutes, whole_week }
import ./file_line { Line, Mistake, lines_of }
import ./tally { are_unmoved, is_as_written }
import ./travel { Place, TravelTable, TravelTime, TripMinutes, Visit, home }
import ./week { Adult, Child, Meeting, Role, Session, Week }

pub const example: Str = embed "../example.week"

pub fn parse(text: Str) -> Week {
  claim if succeeds and lines_of(text) returns all {
    are_times_on(all.filter(line => line.keyword == "travel"), result.travel.times)
  }

  // Every tally starts at nothing.
  claim if succeeds { is_as_written(result) }

  lines = lines_of(text)
  var week = Week { travel: read_travel(lines.filter(line => line.keyword == "travel")) }
  week.monday = read_monday(lines.filter(line => line.keyword == "week"))

  // A session may name an adult whose own lines come later.
  adult_names = lines
    .filter(line => line.keyword == "parent" or line.keyword == "helper")
    .flat_map(line => copy line.unread.first_items(1))
  var unread = lines.filter(line => line.keyword != "travel" and line.keyword != "week")
  while not unread.is_empty() {
    var heading = unread.remove(0)
    match heading.keyword {
      "parent" => week.adults.push(read_parent(week, edit heading, edit unread))
      "helper" => week.adults.push(read_helper(week, edit heading, edit unread))
      "child" => week.children.push(read_child(week, adult_names, edit heading, edit unread))
      else => fail heading.mistake("`{heading.keyword}` {misplaced_reason(heading.keyword)}")
    }
  }

  parents = week.adults.count(adult => adult.role == Role.parent)
  if parents != 2 {
    fail Mistake { line: none, message: "expected two parents, but found {parents}" }
  }

  if week.children.is_empty() {
    fail Mistake { line: none, message: "expected at least one child" }
  }

  for child in week.children {
    for session in child.sessions {
      if week.children.any(other => other.name == session.caregiver) {
        message = "{session.caregiver} is a child, and can't look after {child.name}"
        fail Mistake { line: none, message }
      }
    }
  }

  for edit adult in week.adults {
    adult.meetings += sessions_led_by(adult, week.children, week.travel)
  }

  week
}

// A session that names an adult is a fixed meeting of theirs, for as long as it could be extended.
fn sessions_led_by(adult: Adult, children: [Child], table: TravelTable) -> List<Meeting> {
  claim if succeeds { are_unmoved(result) }

  var own = adult.meetings.map(meeting => meeting.visit), led = List<Meeting>()
  if adult.role is :parent { own += adult.routine }
  for child in children {
    for session in child.sessions.filter(each => each.caregiver == adult.name) {
      visit = Visit { place: session.visit.place, span: session.limit }

      // Children at one place can share the adult.
      var booked = led.map(meeting => meeting.visit).filter(each => each.place != visit.place)
      booked.extend(own)
      if booked.first_where(each => not table.allows_both(visit, each)) is some(other) {
        both = "{child.name} at {described(visit, table)}, and {described(other, table)}"
        fail Mistake { line: none, message: "{adult.name} has no time for both {both}" }
      }

      led.push(Meeting {
        title: "Has {child.name}",
        visit,
        written: visit.span,
        minutes: visit.span.length(),
      })
    }
  }

  led
}

table misplaced_reason(keyword: Str) -> Str {
  "work" or "meeting" => "belongs under a parent"
  "moves"             => "belongs just after a meeting"
  "offers"            => "belongs under a helper"
  "attends"           => "belongs under a child"
  "extends"           => "belongs just after an `attends` line"
  else                => "isn't a word that a line can start with"
}

fn next_if(edit unread: List<Line>, keywords: [Str]) -> Line? {
  if keywords.has((try unread.first()).keyword) { unread.remove(0) } else { none }
}

// There's a time for each line, with that line's two places and its minutes.
spec fn are_times_on(lines: [Line], times: [TravelTime]) -> Bool {
  times.size == lines.size and every index, line in lines {
    line.unread.size == 3
      and line.unread[0] == times[index].from
      and line.unread[1] == times[index].to
      and parsed_int(line.unread[2]) == some(times[index].minutes)
  }
}

fn read_travel(lines: [Line]) -> TravelTable {
  claim if succeeds { are_times_on(lines, result.times) }

  var times = List<TravelTime>()
  for whole in lines {
    var line = copy whole
    (from, to) = (line.word("two places"), line.word("two places"))
    minutes = parse_minutes(line.unread)
      else fail line.mistake("a trip takes from 1 to {week_minutes} minutes")
    if from == to { fail line.mistake("a trip needs two different places") }
    if times.any(time => time.from == from and time.to == to) {
      fail line.mistake("the trip from {from} to {to} is already listed")
    }

    times.push(TravelTime { from, to, minutes })
  }

  TravelTable.new(times) catch e {
    fail Mistake { line: none, message: "there's no travel time between Home and {e.place}" }
  }
}

fn parse_minutes(words: [Text]) -> TripMinutes? {
  [word] = words else return none
  TripMinutes.of(try word.to_int())
}

fn read_monday(lines: [Line]) -> Date? {
  var line = copy try lines.first()
  word = line.word("its Monday's date, such as 2027-01-11")
  date = Date.parse(word)
    else fail line.mistake("expected a real date, such as 2027-01-11, but found {word}")
  day = clock.Day.all[date.weekday() - 1]
  if day is not :monday {
    fail line.mistake("{date} is a {day.title}, and not a Monday")
  }

  finish(edit line)
  if lines.get(1) is some(second) { fail second.mistake("there's already a `week` line") }
  date
}

// The plan tells people apart only by their names.
fn new_name(week: Week, edit heading: Line) -> Text {
  name = heading.word("a name")
  if week.adults.any(adult => adult.name == name)
      or week.children.any(child => child.name == name) {
    fail heading.mistake("there's already someone called {name}")
  }

  name
}

fn finish(edit line: Line) {
  if line.rest() is some(extra) { fail line.mistake("didn't expect `{extra}` at the end") }
}

// Returns a visit for each day, and how many minutes the line gives it.
fn read_visits(week: Week, edit line: Line) -> (List<Visit>, Size) {
  times = line.times()
  place = line.place(week.travel)
  (times.spans.map(span => Visit { place, span }), times.minutes)
}

fn clash(week: Week, line: Line, name: Str, visit: Visit, other: Visit) -> Mistake {
  (here, there) = (described(visit, week.travel), described(other, week.travel))
  line.mistake("{name} has no time for both {here}, and {there}")
}

fn described(visit: Visit, table: TravelTable) -> Text {
  "{table.names[visit.place]}, {visit.span}"
}

fn read_parent(week: Week, edit heading: Line, edit unread: List<Line>) -> Adult {
  claim if succeeds { result.released.is_empty() and are_unmoved(result.meetings) }

  var parent = Adult { name: new_name(week, edit heading), role: :parent }
  finish(edit heading)
  loop {
    var line = next_if(edit unread, ["work", "meeting"]) else return parent
    (visits, minutes) = read_visits(week, edit line)

    // A meeting takes the place of work, so each can only clash with its own kind.
    is_work = line.keyword == "work"
    booked = if is_work {
      copy parent.routine
    } else {
      parent.meetings.map(meeting => meeting.visit)
    }

    for visit in visits {
      if booked.first_where(each => not week.can_book_both(visit, each)) is some(other) {
        fail clash(week, line, parent.name, visit, other)
      }
    }

    if is_work {
      finish(edit line)
      parent.routine += visits
      parent.offers += visits.map(visit => visit.span)
    } else {
      title = line.rest() else fail line.mistake("`meeting` needs a title")
      parent.meetings += read_meetings(title, visits, minutes, edit unread)
    }
  }
}

fn read_meetings(
  title: Str,
  visits: [Visit],
  minutes: Size,
  edit unread: List<Line>,
) -> List<Meeting> {
  claim if succeeds { are_unmoved(result) }

  var meetings = visits.map(visit => Meeting { title, visit, written: visit.span, minutes })
  loop {
    var line = next_if(edit unread, ["moves"]) else return meetings
    windows = line.times()
    finish(edit line)
    if windows.minutes < minutes { fail line.mistake("{title} doesn't fit in these hours") }

    for edit meeting in meetings {
      // A meeting that repeats stays on its own day.
      day = meeting.visit.span.day()
      meeting.windows += windows.spans.filter(window => visits.size == 1 or window.day() == day)
    }
  }
}

fn read_helper(week: Week, edit heading: Line, edit unread: List<Line>) -> Adult {
  var helper = Adult { name: new_name(week, edit heading), role: :helper }
  helper.routine = [Visit { place: heading.place(week.travel), span: whole_week }]
  finish(edit heading)
  loop {
    var line = next_if(edit unread, ["offers"]) else return helper
    helper.offers += line.times().spans
    finish(edit line)
  }
}

fn read_child(
  week: Week,
  adult_names: [Text],
  edit heading: Line,
  edit unread: List<Line>,
) -> Child {
  var child = Child { name: new_name(week, edit heading) }
  finish(edit heading)
  loop {
    var line = next_if(edit unread, ["attends"]) else return child
    (visits, _) = read_visits(week, edit line)
    caregiver = read_caregiver(week, adult_names, visits[0].place, edit line)
    for session in read_sessions(caregiver, visits, edit unread) {
      for other in child.sessions {
        if not week.travel.allows_both(session.visit, other.visit) {
          fail clash(week, line, child.name, session.visit, other.visit)
        }
      }

      child.sessions.push(session)
    }
  }
}

// A name that isn't an adult's is taken on trust, so one that looks like a slip is refused.
fn read_caregiver(week: Week, adult_names: [Text], place: Place, edit line: Line) -> Text {
  name = line.rest() else {
    if place != home { return week.travel.names[place] }
    fail line.mistake("a session at Home needs a caregiver, so write their name after `Home`")
  }

  if name.starts_with("#") {
    fail line.mistake(
      "a caregiver's name can't begin with #, so for a comment write `# {name[1..]}`"
    )
  }

  if not adult_names.has(name)
      and adult_names.first_where(each => has_word(name, each)) is some(adult) {
    fail line.mistake(
      "write just `{adult}` if that's who you mean, or else a name without that word"
    )
  }

  name
}

// Capitals are ignored, and punctuation ends a word, as in "Gran's".
fn has_word(text: Str, word: Str) -> Bool {
  (chars, wanted) = (" {unicode.name_key(text)} ".char_list(), unicode.name_key(word).char_list())
  any start in 1..chars.size - wanted.size {
    end = start + wanted.size
    chars[start..end] == wanted and ends_word(chars[start - 1]) and ends_word(chars[end])
  }
}

fn ends_word(char: Char) -> Bool { char.is_space() or unicode.is_punctuation_or_symbol(char) }

fn read_sessions(caregiver: Str, visits: [Visit], edit unread: List<Line>) -> List<Session> {
  var sessions = visits.map(visit => Session { caregiver, visit, limit: visit.span })
  loop {
    var line = next_if(edit unread, ["extends"]) else return sessions
    limits = line.times().spans
    finish(edit line)
    for limit in limits {
      edit session = sessions.first_where(each => limit.contains(each.visit.span))
        else fail line.mistake("{limit} doesn't include that day's usual hours")
      session.limit = Span {
        start: min(limit.start, session.limit.start),
        end: max(limit.end, session.limit.end),
      }
    }
  }
}
