// Arrangements as the slow models have them: read from their printed words, and made by hand. This
// shares no code with making a change or with the tally, since the models check those.
import ../clock { Minute, Span, day_minutes, week_minutes }
import ../week { Week }
import ./printed { between, minute_of, sentences_in }

// As in "Tue 15:15–17:30".
fn span_of(text: Str) -> Span {
  start = minute_of(text.cut_text("–").0, 0)
  Span { start, end: minute_of(between(text, "–", "\n"), start + 1) }
}

fn adult_named(week: Week, name: Str) -> Size {
  week.adults.find_where(adult => adult.name == name) else panic("who is {name}?")
}

// As in "Extend Mia's Monday at School to end at 17:25", which means the nearest such session.
fn extend(edit week: Week, sentence: Str) {
  edit child = week.children.first_where(each => each.name == between(sentence, "Extend ", "'s"))
    else panic("`{sentence}` has no child")
  midnight = minute_of("{between(sentence, "'s ", " ")} 0:00", 0)
  caregiver = between(sentence, " at ", " to ")
  var options = List<(Int, Size, Span)>()
  for index, session in child.sessions {
    was = session.visit.span
    if session.caregiver != caregiver { continue }
    if sentence.cut_text(" to start at ").1 is some(time) {
      start = minute_of(time, midnight)
      if start < was.start {
        options.push((was.start - start, index, Span { ..was, start }))
      }
    } else if midnight <= was.start < midnight + day_minutes {
      end = minute_of(between(sentence, " to end at ", "\n"), was.end + 1)
      if end <= week_minutes { options.push((end - was.end, index, Span { ..was, end })) }
    }
  }

  (_, index, span) = options.min_by(option => option.0) else panic("`{sentence}` has no session")
  child.sessions[index].visit.span = span
}

pub fn arrange(edit week: Week, sentence: Str) {
  subject = sentence.cut(' ').0
  if subject == "Extend" {
    extend(edit week, sentence)
  } else if subject == "Ask" {
    helper = adult_named(week, between(sentence, "Ask ", " "))
    week.adults[helper].released.push(span_of(between(sentence, " for ", ",")))
  } else if sentence.ends_with(" off work") {
    parent = adult_named(week, subject)
    week.adults[parent].released.push(span_of(between(sentence, " takes ", " off work")))
  } else {
    (parent, title) = (adult_named(week, subject), between(sentence, " moves ", " from "))
    was = minute_of(between(sentence, " from ", " to "), 0)
    edit meeting = week.adults[parent].meetings.first_where(
      each => each.title == title and each.visit.span.start == was
    ) else panic("`{sentence}` has no meeting")
    meeting.visit.span = span_of(between(sentence, " to ", "\n"))
  }
}

// The minutes of their usual hours that an adult loses, if the week that was written becomes this.
pub fn minutes_lost(written: Week, week: Week, index: Size) -> Set<Int> {
  (adult, trips) = (week.adults[index], week.travel.rows)
  var lost = Set<Int>()
  for span in adult.released {
    for minute in span.start..span.end { lost.add(minute) }
  }

  for at, meeting in written.adults[index].meetings {
    (was, now) = (meeting.visit, adult.meetings[at].visit)
    if now == was or adult.routine.any(work => work.span.overlaps(was.span)) { continue }
    for work in adult.routine {
      leaves = now.span.start - trips[work.place][now.place]
      is_back = now.span.end + trips[now.place][work.place]
      for minute in max(leaves, work.span.start)..min(is_back, work.span.end) { lost.add(minute) }
    }
  }

  lost
}

// One arrangement.
pub type Item =
  | time(adult: Size, span: Span)
  | meeting(adult: Size, index: Size, span: Span)
  | start(child: Size, index: Size, minute: Minute)
  | end(child: Size, index: Size, minute: Minute)

fn difference(before: Week, after: Week) -> Item {
  for at, adult in after.adults {
    was = before.adults[at]
    if adult.released.get(was.released.size) is some(span) { return :time(at, span) }
    for index, meeting in adult.meetings {
      if meeting != was.meetings[index] { return :meeting(at, index, meeting.visit.span) }
    }
  }

  for at, child in after.children {
    for index, session in child.sessions {
      (was, now) = (before.children[at].sessions[index].visit.span, session.visit.span)
      if now.start != was.start { return :start(at, index, now.start) }
      if now.end != was.end { return :end(at, index, now.end) }
    }
  }

  panic("every sentence changes something")
}

pub fn items_in(lines: [Text], take week: Week) -> List<Item> {
  var items = List<Item>()
  for sentence in sentences_in(lines) {
    before = copy week
    arrange(edit week, sentence)
    items.push(difference(before, week))
  }

  items
}

pub fn week_with(items: [Item], take week: Week) -> Week {
  for item in items {
    match item {
      :time(adult, span) => week.adults[adult].released.push(span)
      :meeting(adult, index, span) => week.adults[adult].meetings[index].visit.span = span
      :start(child, index, minute) => week.children[child].sessions[index].visit.span.start = minute
      :end(child, index, minute) => week.children[child].sessions[index].visit.span.end = minute
    }
  }

  week
}

// Only a meeting that has gone back can be in the way of what's left.
pub fn has_clash(written: Week, week: Week) -> Bool {
  any at, adult in week.adults {
    any index, meeting in adult.meetings {
      adult.released.any(span => span.overlaps(meeting.visit.span))
        or (meeting != written.adults[at].meetings[index]
          and any position, other in adult.meetings {
            position != index and not week.travel.allows_both(meeting.visit, other.visit)
          })
    }
  }
}
