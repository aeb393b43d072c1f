// Puts problems and fixes into words.
import ./change { Change }
import ./clock { Span, length_text, time_text, week_minutes }
import ./fix { Fix }
import ./problem { Problem }
import ./route { Leg }
import ./travel { home }
import ./week { Week }

// As in "Mia, Leo and Sam".
pub fn listed(items: [Text]) -> Text {
  if items.size < 2 { return items.join("") }
  "{items[..items.size - 1].join(", ")} and {items[items.size - 1]}"
}

pub fn children_names(week: Week, children: [Size]) -> Text {
  listed(children.map(child => week.children[child].name))
}

// A few words for the queue, as in "Tue 15:15 Mia: pickup".
pub fn problem_label(week: Week, problem: Problem) -> Text {
  span = problem.span()
  kind = if problem.legs[0].from != home {
    "pickup"
  } else if problem.legs.any(leg => leg.is_trip()) {
    "drop-off"
  } else {
    "at home"
  }

  names = children_names(week, problem.children)
  "{span.day().short} {time_text(span.start).pad_start(5)} {names}: {kind}"
}

pub fn problem_sentence(week: Week, problem: Problem) -> Text {
  names = children_names(week, problem.children)
  needs = problem.legs.map(leg => need(week, leg, names, is_first: leg == problem.legs[0]))
  "Nobody can {needs.join(", or ")}."
}

fn need(week: Week, leg: Leg, names: Str, is_first: Bool) -> Text {
  (from, to) = (week.travel.names[leg.from], week.travel.names[leg.to])
  (start, end) = (time_text(leg.span.start), leg.span.end_text())
  if leg.is_trip() and leg.to == home { return "collect {names} from {from} at {start}" }
  if leg.is_trip() { return "take {names} from {from} to {to} for {end}" }
  if is_first {
    "be with {names} at {to} from {start} until {end}"
  } else {
    "be at {to} until {end}"
  }
}

// `week` is as it was before the fix.
pub fn fix_sentence(week: Week, fix: Fix) -> Text { change_sentences(week, fix.changes) }

pub fn change_sentences(week: Week, changes: [Change]) -> Text {
  changes.map(change => change_sentence(week, change)).join(" ")
}

pub fn change_sentence(week: Week, change: Change) -> Text {
  match change {
    :release(adult, span) => match week.adults[adult].role {
      :parent => "{week.adults[adult].name} takes {span} off work."
      :helper => {
        trips = travel_words(span.start == 0, span.end == week_minutes)
        "Ask {week.adults[adult].name} for {span}, {trips}."
      }
    }
    :move(adult, index, span) => {
      meeting = week.adults[adult].meetings[index]
      was = "{meeting.visit.span.day().short} {time_text(meeting.visit.span.start)}"
      "{week.adults[adult].name} moves {meeting.title} from {was} to {span}."
    }
    :extend(child, index, edge) => {
      session = week.children[child].sessions[index]
      booked = session.visit.span
      (day, hours) = match edge {
        :start(start) => (Span { ..booked, start }.day(), "start at {time_text(start)}")
        :end(end) => (booked.day(), "end at " + Span { ..booked, end }.end_text())
      }

      "Extend {week.children[child].name}'s {day.title} at {session.caregiver} to {hours}."
    }
  }
}

// The plan stops at the ends of the week, so it doesn't allow for a helper's trip beyond either.
table travel_words(starts_the_week: Bool, ends_the_week: Bool) -> Str {
  false | false => "travel included"
  true  | false => "plus any travel before that"
  false | true  => "plus any travel after that"
  true  | true  => "plus any travel before or after that"
}

pub fn fix_effects(week: Week, problem: Problem, fix: Fix) -> Text {
  between_them = if problem.children.size > 1 { " between them" } else { "" }
  var effects = if fix.minutes_left() == 0 {
    "Solves this"
  } else {
    "Leaves {length_text(fix.minutes_left())} uncovered{between_them}"
  }

  if fix.other_problems_solved > 0 { effects.add(" · solves {fix.other_problems_solved} more") }
  if fix.opened_minutes > 0 {
    effects.add(" · uncovers another {length_text(fix.opened_minutes)}")
  }

  for index, minutes in fix.work {
    if minutes > 0 {
      effects.add(" · {week.adults[index].name} gives up {length_text(minutes)}")
    }
  }

  if fix.merit.work_minutes == 0 { effects.add(" · no work given up") }
  effects
}
