import ./planner { plan_for }
import ./support/families { family, fixed_day, mia }
import ./support/small_world { awkward_week }
import ./week { Week }
import ./week_file
import ./wording

fn sentences(week: Week) -> List<Text> {
  problems_in(plan_for(week).care).map(problem => wording.problem_sentence(week, problem))
}

test "a missed pickup and the wait at home after it are one problem" {
  expect sentences(family(fixed_day, fixed_day))
    == ["Nobody can collect Mia from School at 15:00, or be at Home until 17:30."]
}

test "a morning with nobody at home includes the drop-off" {
  early = "work Mon 7:00-12:00 Office"
  expect sentences(family(early, early)) == [
    "Nobody can be with Mia at Home from 6:30 until 7:50, or take Mia from Home to School for 8:00.",
  ]
}

test "children who are left together share a problem" {
  out = "meeting Mon 19:00-21:00 Office Dinner"
  expect sentences(family(out, out, "{mia}\nchild Leo"))
    == ["Nobody can be with Mia and Leo at Home from 18:30 until 21:30."]
}

test "the example's problems come in order" {
  week = week_file.parse(week_file.example)
  expect problems_in(plan_for(week).care).map(problem => wording.problem_label(week, problem)) == [
    "Tue 15:15 Mia: pickup",
    "Tue 16:30 Leo: pickup",
    "Wed 15:15 Mia: pickup",
    "Thu 19:30 Mia and Leo: at home",
    "Fri  7:30 Mia: drop-off",
    "Fri  7:30 Leo: drop-off",
  ]
}

test "the problems hold every uncovered minute" (seed: u64) {
  made = plan_for(awkward_week(seed))
  problems = problems_in(made.care)
  expect problems.is_empty() == made.is_covered()
  for child, list in made.care {
    expect problems.filter(each => each.children.has(child)).sum(each => each.span().length())
      == list.filter(care => care.caregiver is :nobody).sum(care => care.leg.span.length())
  }
}
