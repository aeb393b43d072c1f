// Generated families whose times fall on any minute.
import random
import ../clock { Day, day_minutes, time_text, week_minutes }
import ../week { Week }
import ../week_file

const places = ["Home", "School", "Nursery", "Office"]

fn place(edit rng: random.Rng) -> Str { places[rng.below(places.size)] }

// Days and hours as the file has them.
fn written(start: Int, end: Int) -> Text {
  first = start.clamp(0, week_minutes - 1)
  last = max(end, first + 1)
  next_day = if last / day_minutes > first / day_minutes { "+1" } else { "" }
  "{Day.all[first / day_minutes].short} {time_text(first)}-{time_text(last)}{next_day}"
}

// Hours that start in the ten after `dawn`, and then the same with some slack on each side.
fn times(edit rng: random.Rng, dawn: Int, longest: Int, slack: Int = 0) -> (Text, Text) {
  start = dawn + rng.below(10 * 60)
  end = start + 1 + rng.below(longest)
  (written(start, end), written(start - rng.below(slack + 1), end + rng.below(slack + 1)))
}

// Some pairs are listed both ways, some one way, and some are left to go by way of Home.
fn travel_text(edit rng: random.Rng) -> Text {
  var text = ""
  for index, from in places {
    for to in places[index + 1..] {
      if from == "Home" or rng.below(3) > 0 {
        text.add("travel {from} {to} {rng.between(1, 45)}\n")
      }

      if rng.below(4) == 0 { text.add("travel {to} {from} {rng.between(1, 45)}\n") }
    }
  }

  text
}

fn any_text(edit rng: random.Rng, dawn: Int) -> Text {
  var text = travel_text(edit rng)
  for name in ["Ana", "Ben"] {
    text.add("parent {name}\n")
    for _ in 0..rng.between(1, 2) {
      text.add("work {times(edit rng, dawn, 8 * 60).0} {place(edit rng)}\n")
    }

    for number in 0..rng.below(3) {
      (booked, window) = times(edit rng, dawn, 2 * 60, slack: 4 * 60)
      text.add("meeting {booked} {place(edit rng)} Call{number}\n")
      if rng.below(2) == 0 { text.add("moves {window}\n") }
    }
  }

  for name in ["Mia", "Leo", "Sam"].first_items(rng.between(1, 3)) {
    text.add("child {name}\n")
    for _ in 0..rng.below(3) {
      (usual, limit) = times(edit rng, dawn, 6 * 60, slack: 60 * rng.below(2))
      caregiver = ["", "Club", "Gran"][rng.below(3)]
      at = place(edit rng)
      named = if caregiver == "" and at == "Home" { "Sitter" } else { caregiver }
      text.add("attends {usual} {at} {named}\nextends {limit}\n")
    }
  }

  for name in ["Gran", "Joe"].first_items(rng.below(3)) {
    text.add("helper {name} {place(edit rng)}\noffers {times(edit rng, dawn, 8 * 60).0}\n")
  }

  text
}

// It's busy by day, across midnight, or at either end of the week.
pub fn untidy_week(seed: u64) -> Week {
  var rng = random.new(seed)
  dawn = [-2, 31, 42, 158][rng.below(4)] * 60
  loop {
    return week_file.parse(any_text(edit rng, dawn)) catch _ { continue }
  }
}
