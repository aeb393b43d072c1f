// Puts problems and fixes into words.
import ./clock { time_text }
import ./problem { Problem }
import ./route { Leg }
import ./travel { home }
import ./week { Week }

// As in "Mia, Leo and Sam".
pub fn listed(items: [Text]) -> Text {
  if items.size < 2 { return items.join("") }
  "{items[..items.size - 1].join(", ")} and {items[items.size - 1]}"
}

pub fn children_names(week: Week, children: [Size]) -> Text {
  listed(children.map(child => week.children[child].name))
}

// A few words for the queue, as in "Tue 15:15 Mia: pickup".
pub fn problem_label(week: Week, problem: Problem) -> Text {
  span = problem.span()
  kind = if problem.legs[0].from != home {
    "pickup"
  } else if problem.legs.any(leg => leg.is_trip()) {
    "drop-off"
  } else {
    "at home"
  }

  names = children_names(week, problem.children)
  "{span.day().short} {time_text(span.start).pad_start(5)} {names}: {kind}"
}

pub fn problem_sentence(week: Week, problem: Problem) -> Text {
  names = children_names(week, problem.children)
  needs = problem.legs.map(leg => need(week, leg, names, is_first: leg == problem.legs[0]))
  "Nobody can {needs.join(", or ")}."
}

fn need(week: Week, leg: Leg, names: Str, is_first: Bool) -> Text {
  (from, to) = (week.travel.names[leg.from], week.travel.names[leg.to])
  (start, end) = (time_text(leg.span.start), leg.span.end_text())
  if leg.is_trip() and leg.to == home { return "collect {names} from {from} at {start}" }
  if leg.is_trip() { return "take {names} from {from} to {to} for {end}" }
  if is_first {
    "be with {names} at {to} from {start} until {end}"
  } else {
    "be at {to} until {end}"
  }
}
