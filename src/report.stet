// What the parents take away: the verdict, the tally, what to arrange and each day's handoffs.
import ./clock { Day, length_text, time_text }
import ./handoffs { Entry }
import ./sitting { Sitting }
import ./tally { minutes_given }
import ./wording

pub const covered = "The week is covered"

pub fn verdict(sitting: Sitting) -> Text {
  claim (result == covered) == sitting.plan.is_covered()

  if sitting.plan.is_covered() { return covered }
  "NOT covered: {sitting.problems.size.with_noun("problem", "problems")} left"
}

// A line for each parent, and for each helper who was asked.
pub fn tally(sitting: Sitting) -> List<Text> {
  var lines = List<Text>()
  for index, adult in sitting.plan.week.adults {
    given = length_text(minutes_given(adult, sitting.plan.week.travel))
    match adult.role {
      :parent => {
        moved = moved_meetings(sitting, index).with_noun("meeting", "meetings")
        lines.push("{adult.name} gave up {given} of work, and moved {moved}")
      }
      :helper => if not adult.released.is_empty() {
        lines.push("{adult.name} is asked for {given}")
      }
    }
  }

  lines
}

fn moved_meetings(sitting: Sitting, parent: Size) -> Int {
  require parent < sitting.plan.week.adults.size

  // Only a parent whose meetings have changed is said to have moved any.
  claim (result == 0)
    == (sitting.plan.week.adults[parent].meetings == sitting.original.adults[parent].meetings)

  written = sitting.original.adults[parent].meetings
  planned = sitting.plan.week.adults[parent].meetings
  var moved = 0
  for index, meeting in planned {
    invariant moved >= 0 and (moved == 0) == every at in 0..index { planned[at] == written[at] }

    if meeting != written[index] { moved += 1 }
  }

  moved
}

pub fn arrangements(sitting: Sitting) -> List<Text> {
  sitting.choices.map(choice => wording.fix_sentence(choice.week_before, choice.fix))
}

pub fn entry_line(entry: Entry) -> Text {
  "{time_text(entry.minute).pad_start(5)}  {entry.sentence}"
}

pub fn text(sitting: Sitting) -> Text {
  var report = "{verdict(sitting)}.\n" + section("Tally", tally(sitting))
  if not sitting.choices.is_empty() { report += section("To arrange", arrangements(sitting)) }
  for day in Day.all {
    report += section(day.title, handoffs.entries_for(sitting.plan, day).map(entry_line))
  }

  report
}

fn section(title: Str, lines: [Text]) -> Text {
  "\n{title}\n" + lines.map(line => "  {line}\n").join("")
}
