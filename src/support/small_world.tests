// Generated families whose times all fall on the hour, so that an exhaustive model can follow them.
import random
import ../week { Week }
import ../week_file

// Everything happens within this many hours.
pub const hours_in_play = 14

const places = ["Home", "School", "Office"]

fn place(edit rng: random.Rng) -> Str { places[rng.below(3)] }

// Days and hours as the file has them. `first_hour` is counted from the start of the week.
fn times(edit rng: random.Rng, first_hour: Int, slack: Int = 0) -> (Text, Text) {
  start = first_hour + 3 + rng.below(6)
  end = min(start + 1 + rng.below(5), first_hour + hours_in_play - 3)
  (written(start, end), written(start - slack, end + slack))
}

fn written(start: Int, end: Int) -> Text {
  first = start.clamp(0, 7 * 24 - 1)
  until = first % 24 + max(end - first, 1)
  day = ["Mon", "Tue", "Wed", "Thu", "Fri", "Sat", "Sun"][first / 24]
  if until > 24 {
    "{day} {first % 24}:00-{until - 24}:00+1"
  } else {
    "{day} {first % 24}:00-{until}:00"
  }
}

fn any_text(edit rng: random.Rng, first_hour: Int, trips: [Int]) -> Text {
  var text = ""
  for from in places {
    for to in places.filter(each => each != from) {
      text.add("travel {from} {to} {trips[rng.below(trips.size)]}\n")
    }
  }

  for name in ["Ana", "Ben"] {
    text.add("parent {name}\n")
    if rng.below(3) > 0 {
      text.add("work {times(edit rng, first_hour).0} {place(edit rng)}\n")
    }

    for number in 0..rng.below(3) {
      (booked, window) = times(edit rng, first_hour, slack: 3)
      text.add("meeting {booked} {place(edit rng)} Call {number}\n")
      if rng.below(2) == 0 { text.add("moves {window}\n") }
    }
  }

  for name in ["Mia", "Leo"].first_items(1 + rng.below(2)) {
    text.add("child {name}\n")
    for _ in 0..rng.below(3) {
      (usual, limit) = times(edit rng, first_hour, slack: rng.below(3))
      text.add("attends {usual} {place(edit rng)} Club\nextends {limit}\n")
    }
  }

  text + "helper Gran {place(edit rng)}\noffers {times(edit rng, first_hour, slack: 2).1}\n"
}

// Trips take one of the given times. Clashing calendars are drawn again, as the program refuses
// them.
pub fn generated_week(seed: u64, first_hour: Int, trips: [Int]) -> Week {
  var rng = random.new(seed)
  loop {
    return week_file.parse(any_text(edit rng, first_hour, trips)) catch _ { continue }
  }
}

// Its trips are uneven, so a detour may beat the direct way, and it may be busy at midnight or at
// either end of the week.
pub fn awkward_week(seed: u64) -> Week {
  generated_week(seed, [-4, 6, 17, 160][Int(seed % 4)], [1, 7, 25, 45, 60, 100, 200])
}
