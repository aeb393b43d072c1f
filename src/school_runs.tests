// Runs whose every trip fits the table, though the direct way would be too slow.
import ./families { school_run }
import ./handoffs
import ./sitting { Sitting }
import ./week_file
import ./wording

fn sitting_for(text: Str) -> Sitting { Sitting.new(week_file.parse(text)) }

fn labels(text: Str) -> List<Text> {
  sitting = sitting_for(text)
  sitting.problems.map(each => wording.problem_label(sitting.plan.week, each))
}

test "a school run counts, however slow the direct way to work is" {
  direct = each("", "travel Nursery Office 45", "travel Nursery Office 600")
  sitting = sitting_for("{school_run}\n{direct}")
  expect sitting.plan.is_covered() and sitting.standing.is_empty()

  trips =
    handoffs.entries_for(sitting.plan, :monday).filter(each => each.sentence.contains("takes"))
  expect trips[..2].map(each => (each.minute, each.sentence[..])) == [
    (8 * 60 + 15, "Ana takes Leo and Mia from Home to Nursery, arriving 8:30"),
    (8 * 60 + 30, "Ana takes Mia from Nursery to School, arriving 8:40"),
  ]
}

test "the example has no more problems without a trip that nobody makes" {
  expect labels(week_file.example.replace("travel Nursery Clinic 20", ""))
    == labels(week_file.example)
}

test "a school run that's a minute too slow costs that minute" {
  var sitting = sitting_for(school_run.replace("work Mon 9:00", "work Mon 8:59"))
  expect not sitting.plan.is_covered()
  expect wording.fix_sentence(sitting.plan.week, sitting.fixes[0])
    == "Ana takes Mon 8:59–9:00 off work."
  sitting.choose(0)
  expect sitting.plan.is_covered()
}
