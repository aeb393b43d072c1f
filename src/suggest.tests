import ./change
import ./families { family, fixed_day, mia }
import ./planner { plan_for }
import ./small_world { awkward_week }
import ./wording

fn problems_of(week: Week) -> List<Problem> { problem.problems_in(plan_for(week).care) }

// The fixes for the week's first problem, in words.
fn offered(week: Week) -> List<Text> {
  first = problems_of(week)[0]
  fixes_for(week, first)
    .map(fix => "{wording.fix_sentence(week, fix)} {wording.fix_effects(week, first, fix)}")
}

test "a session is extended just until a parent can get there" {
  expect offered(family(fixed_day, fixed_day, "{mia}\nextends Mon 7:00-18:00"))
    == ["Extend Mia's Monday at School to end at 17:25. Solves this · no work given up"]
}

test "a session can start early, for a parent on the way to work" {
  early = "meeting Mon 8:00-12:00 Office Rounds"
  expect offered(family(early, early, "{mia}\nextends Mon 7:00-18:00"))
    == ["Extend Mia's Monday at School to start at 7:35. Solves this · no work given up"]
}

test "a fix that only helps says what it leaves" {
  expect offered(family(fixed_day, fixed_day, "{mia}\nextends Mon 8:00-16:02")) == [
    "Extend Mia's Monday at School to end at 16:02. Leaves 1 h 28 min uncovered · no work given up",
  ]
}

test "nothing is offered when nothing can give" {
  expect offered(family(fixed_day, fixed_day)).is_empty()
}

fn bare_minutes(problems: [Problem]) -> Set<(Int, Int)> {
  var minutes = Set<(Int, Int)>()
  for one in problems {
    for child in one.children {
      for minute in one.span().start..one.span().end { minutes.add((child, minute)) }
    }
  }

  minutes
}

test "every fix does what it says, to the minute" {
  set_time_limit(120s)
  var tried = 0
  for seed in 0..100 {
    week = awkward_week(u64(seed))
    problems = problems_of(week)
    before = bare_minutes(problems)
    for one in problems {
      for fix in fixes_for(week, one) {
        changed = change.all_applied(week, fix.changes) else panic("an offered fix is allowed")
        after = bare_minutes(problems_of(changed))
        expect after.size < before.size and after.size == fix.merit.uncovered_minutes
        expect after.intersection(bare_minutes([one])).size == fix.minutes_left()
        expect after.difference(before).size == fix.opened_minutes
        for parent in 0..2 {
          expected = if fix.parent == some(parent) { fix.merit.work_minutes } else { 0 }
          expect change.minutes_given(changed.adults[parent]) == expected
        }

        tried += 1
      }
    }
  }

  expect tried > 20
}
