// Runs whose every trip fits the table, though the direct way would be too slow.
import ./clock { time_text }
import ./handoffs
import ./planner { plan_for }
import ./sitting { Sitting }
import ./support/families { school_run }
import ./week_file
import ./wording

fn sitting_for(text: Str) -> Sitting { Sitting.new(week_file.parse(text)) }

fn labels(text: Str) -> List<Text> {
  sitting = sitting_for(text)
  sitting.problems.map(each => wording.problem_label(sitting.plan.week, each))
}

test "a school run counts, however slow the direct way to work is" {
  direct = each("", "travel Nursery Office 45", "travel Nursery Office 600")
  sitting = sitting_for("{school_run}\n{direct}")
  expect sitting.plan.is_covered() and sitting.standing.is_empty()

  trips = handoffs.for_day(sitting.plan, :monday).filter(each => each.sentence.contains("takes"))
  expect trips[..2].map(each => (each.minute, each.sentence[..])) == [
    (8 * 60 + 15, "Ana takes Leo and Mia from Home to Nursery, arriving 8:30"),
    (8 * 60 + 30, "Ana takes Mia from Nursery to School, arriving 8:40"),
  ]
}

test "the example has no more problems without a trip that nobody makes" {
  expect labels(week_file.example.replace("travel Nursery Clinic 20", ""))
    == labels(week_file.example)
}

test "a school run that's a minute too slow costs that minute" {
  var sitting = sitting_for(school_run.replace("work Mon 9:00", "work Mon 8:59"))
  expect not sitting.plan.is_covered()
  expect wording.fix_sentence(sitting.plan.week, sitting.fixes[0])
    == "Ana takes Mon 8:59–9:00 off work."
  sitting.choose(0)
  expect sitting.plan.is_covered()
}

type Few = Int where 0 <= it <= 40

// The trip to a drop-off takes a minute more than `trip`, and Ana then has to wait.
data Call { trip: Few, wait: Few }
type Calls = List<Call> where 1 <= it.size <= 4

test "a run of any length counts just when its trips fit" (calls: Calls, to_work: Few) {
  (start, late_by) = (each(0, 7 * 60), each(0, 1))
  var text = "", from = "Home", time = start
  for index, call in calls {
    time += call.trip + 1 + call.wait
    text.add("travel {from} Club{index} {call.trip + 1}\n")
    if index > 0 { text.add("travel Home Club{index} 400\n") }
    text.add("child Child{index}\nattends Mon {time_text(time)}-23:00 Club{index}\n")
    from = "Club{index}"
  }

  text.add("travel Home Office 400\ntravel {from} Office {to_work + 1 + late_by}\n")
  text.add("parent Ana\nmeeting Mon {time_text(time + to_work + 1)}-14:00 Office Shift\n")
  text.add("parent Ben\nmeeting Mon 0:00-14:00 Home Shift\n")
  care = plan_for(week_file.parse(text)).care.flat_map(list => list)
  has_gap = care.any(each => each.caregiver is :nobody and each.leg.span.start < 14 * 60)
  expect has_gap == (late_by > 0)
}

// Ben can't leave Home. Ana can take Leo and be at work in time, but only by way of Home.
fn by_way_of_home(more: Str) -> Text {
  """
    travel Home Nursery 15
    travel Home Office 14
    travel Nursery Office 60
    child Leo
    attends Mon 8:30-18:00 Nursery
    parent Ana
    work Mon 9:00-14:00 Office
    parent Ben
    meeting Mon 8:15-8:45 Home Call
    {more}
    """
}

test "a call at Home counts if it's to bring a child there, or to fetch one" {
  mia = each(
    "attends Mon 0:00-8:30 Nursery",
    "attends Mon 8:00-8:46 Home Tutor\nattends Mon 9:00-14:00 Office Creche",
  )
  expect labels(by_way_of_home("child Mia\n{mia}")) == []
}

test "a detour that stops for no child isn't looked for" {
  text = each(
    by_way_of_home(""),
    by_way_of_home("child Mia\nattends Mon 8:00-8:45 Home Tutor"),
    school_run.replace("Mon 8:40", "Mon 0:00"),
    school_run.replace("child Mia", "child Mia\nattends Mon 0:00-8:40 School Breakfast club"),
  )
  expect labels(text) == ["Mon  8:15 Leo: drop-off"]
}
