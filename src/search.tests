import ./support/families { family, mia }
import ./week { Week }

const away = "meeting Mon 5:00-22:00 Office Away"

fn custody_at(week: Week, minute: Int) -> List<Custody> {
  steps = best_steps(roster.rosters(week)[0], week.travel)
  (steps.first_where(step => step.slice.has(minute)) else panic("steps fill the day")).children
}

test "one parent makes two pickups only if the table allows" {
  tight = family("", away, "{mia}\nchild Leo\nattends Mon 9:00-15:10 Nursery")
  expect custody_at(tight, 15 * 60 + 10) == [:out_with(0), :out_with(0)]

  too_tight = family("", away, "{mia}\nchild Leo\nattends Mon 9:00-15:09 Nursery")
  expect custody_at(too_tight, 15 * 60 + 9).count(each => each is :stranded(_, _)) == 1
}

test "a baby comes on the school run only if nobody stays at home" {
  expect custody_at(family("", away, "{mia}\nchild Leo"), 475) == [:out_with(0), :out_with(0)]
  expect custody_at(family("", "", "{mia}\nchild Leo"), 475)[1] == :at_home
}

test "a parent who couldn't then get the child home doesn't collect them" {
  week = family("meeting Mon 15:30-16:00 Office Review", away)
  expect custody_at(week, 15 * 60) == [:stranded(to: 0, arrival: 15 * 60 + 10)]
}
