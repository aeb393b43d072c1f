// Generated families with everyday hours: two jobs, up to three children and perhaps a helper.
import random
import ../clock { time_text }
import ../week { Week }
import ../week_file

const places = ["Home", "Office", "School", "Nursery"]

// A quarter of an hour from `first` to `last` o'clock.
fn time(edit rng: random.Rng, first: Int, last: Int) -> Int {
  15 * rng.between(first * 4, last * 4)
}

// A day and its hours, as the file has them.
fn on_monday(start: Int, end: Int) -> Text { "Mon {time_text(start)}-{time_text(end)}" }

fn parent_text(edit rng: random.Rng) -> Text {
  work = on_monday(time(edit rng, 8, 10), time(edit rng, 15, 18))
  var text = "work {work} {places[rng.below(2)]}\n"
  for (title, first, last) in [("Review", 14, 16), ("Dentist", 18, 19)] {
    if rng.below(3) == 0 { continue }
    (start, window) = (time(edit rng, first, last), time(edit rng, 8, 16))
    text.add("meeting {on_monday(start, start + 60)} {places[rng.below(3)]} {title}\n")
    if rng.below(3) > 0 {
      text.add("moves {on_monday(window, window + time(edit rng, 1, 4))}\n")
    }
  }

  text
}

fn travel_text(edit rng: random.Rng) -> Text {
  var text = ""
  for index, from in places {
    for to in places[index + 1..] { text.add("travel {from} {to} {5 * rng.between(1, 5)}\n") }
  }

  text
}

fn any_text(edit rng: random.Rng) -> Text {
  var text = travel_text(edit rng)
  for name in ["Ana", "Ben"] { text.add("parent {name}\n{parent_text(edit rng)}") }
  for name in ["Mia", "Leo", "Sam"].first_items(rng.between(1, 3)) {
    usual = on_monday(time(edit rng, 8, 9), time(edit rng, 15, 16))
    text.add("child {name}\nattends {usual} {places[rng.between(2, 3)]}\n")
    if rng.below(3) == 0 { text.add("extends Mon 7:30-18:00\n") }
  }

  if rng.below(2) == 0 {
    text.add(
      "helper Gran Home\noffers {on_monday(time(edit rng, 7, 15), time(edit rng, 16, 20))}\n"
    )
  }

  text
}

pub fn ordinary_week(seed: u64) -> Week {
  var rng = random.new(seed)
  loop {
    return week_file.parse(any_text(edit rng)) catch _ { continue }
  }
}

// Three children come out within half an hour, shortly before both parents finish work.
pub fn crowded_week(seed: u64) -> Week {
  var rng = random.new(seed)
  var text = travel_text(edit rng)
  for name in ["Ana", "Ben"] {
    work = on_monday(10 * 60, 15 * (60 + rng.between(1, 5)))
    text.add("parent {name}\nwork {work} {places[rng.below(2)]}\n")
  }

  for name in ["Mia", "Leo", "Sam"] {
    usual = on_monday(9 * 60, 15 * (60 + rng.below(3)))
    text.add("child {name}\nattends {usual} {places[rng.between(2, 3)]}\n")
  }

  if rng.below(3) == 0 {
    text.add("helper Gran Home\noffers Mon 15:{rng.between(10, 59)}-17:00\n")
  }

  week_file.parse(text)
}

// Up to four meetings around the school runs, most of which could move to the same few hours.
fn crowded_calendar(edit rng: random.Rng) -> Text {
  var text = ""
  if rng.below(4) > 0 {
    text.add(
      "work {on_monday(time(edit rng, 8, 9), time(edit rng, 15, 17))} {places[rng.below(2)]}\n"
    )
  }

  shared = time(edit rng, 8, 15)
  for number in 0..rng.between(1, 4) {
    start = if rng.below(3) == 0 { time(edit rng, 7, 9) } else { time(edit rng, 13, 17) }
    booked = on_monday(start, start + 15 * rng.between(2, 4))
    day = if rng.below(8) == 0 { "Tue" } else { "Mon" }
    text.add("meeting {booked.replace("Mon", day)} {places[rng.below(4)]} Call{number}\n")
    window = if rng.below(3) > 0 { shared } else { time(edit rng, 8, 16) }
    if rng.below(6) > 0 {
      text.add("moves {on_monday(window, window + time(edit rng, 1, 3))}\n")
    }
  }

  text
}

// `more` is added to its file.
pub fn week_of_meetings(seed: u64, more: Str = "") -> Week {
  var rng = random.new(seed)
  loop {
    var text = "{travel_text(edit rng)}parent Ana\n{crowded_calendar(edit rng)}parent Ben\n"
    text.add(
      if rng.below(2) == 0 {
        crowded_calendar(edit rng)
      } else {
        "meeting Mon 8:00-17:00 Home Shift\n"
      }
    )
    for name in ["Mia", "Leo"].first_items(rng.between(1, 2)) {
      usual = on_monday(time(edit rng, 8, 9), time(edit rng, 15, 16))
      text.add("child {name}\nattends {usual} {places[rng.between(2, 3)]}\n")
    }

    return week_file.parse(text + more) catch _ { continue }
  }
}
