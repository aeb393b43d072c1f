import ./clock
import ./support/coverage { uncovered }
import ./support/families { family, fixed_day, mia }
import ./support/sittings { any_sitting }
import ./support/small_world { awkward_week }

fn monday_care(week: Week) -> List<Text> {
  plan_for(week).care[0].map(care => "{clock.time_text(care.leg.span.start)} {care.caregiver}")
}

test "a child is handed from parent to school to parent" {
  week = family("meeting Mon 6:00-14:00 Office Early", "meeting Mon 10:00-20:00 Office Late")
  expect monday_care(week)
    == ["0:00 adult(1)", "7:50 adult(1)", "8:00 session(0)", "15:00 adult(0)", "15:10 adult(0)"]
}

test "a gap lasts until a parent can be home" {
  expect monday_care(family(fixed_day, fixed_day)).last_items(3)
    == ["15:00 nobody", "15:10 nobody", "17:30 adult(0)"]
}

test "one minute decides whether a pickup can be made" {
  end = each("14:35", "14:36")
  week = family("meeting Mon 9:00-{end} Office Review", fixed_day)
  expect plan_for(week).is_covered() == (end == "14:35")
}

test "a parent who works from home isn't looking after anyone" {
  expect not plan_for(family("work Mon 9:00-17:00 Home", fixed_day, "child Leo")).is_covered()
}

test "a club straight after school needs no adult" {
  week = family(fixed_day, fixed_day, "{mia}\nattends Mon 15:00-17:25 School Chess club")
  expect plan_for(week).is_covered()
}

// `plan_for` panics unless its plan passes the audit, which is proved to keep everyone at work.
test "every week gets a plan, in which nobody leaves work but for a meeting" (seed: u64) {
  week = awkward_week(seed)
  expect plan_for(week).week == week
}

// A sitting makes each of its plans by `plan_for`, so the audit answers for these too.
test "after some fixes, nobody leaves work but for a meeting or the time that they gave up" {
  set_time_limit(120s)
  var with_time_off = 0
  for seed in 0..150 {
    made = any_sitting(u64(seed)).plan
    if made.week.adults.any(adult => not adult.released.is_empty()) { with_time_off += 1 }
  }

  expect with_time_off > 50
}

test "a session too near either end of the week to travel is a gap" {
  hours = each("Mon 0:05-1:00", "Sun 22:00-23:55")
  busy = "work Mon-Sun 0:00-24:00 Office"
  expect not plan_for(family(busy, busy, "child Mia\nattends {hours} School")).is_covered()
}

test "a missed drop-off starts when the child would have to leave home" {
  week = family("work Mon 7:00-7:55 Home", "work Mon 6:00-9:00 Office")
  expect monday_care(week)[1..4] == ["7:00 nobody", "7:50 nobody", "8:00 session(0)"]
}

test "children who are at home together have the same adult" {
  made = plan_for(family("", "", "{mia}\nchild Leo"))
  expect made.care[0].last()?.caregiver == made.care[1].last()?.caregiver
}

test "an adult goes home after a drop-off just before midnight" {
  week = family("", "", "child Mia\nattends Mon 23:30-9:00+1 Cottage Sleepover")
  expect plan_for(week).is_covered()
}

test "a trip is made even if that leaves more minutes uncovered" {
  // Leo's club ends at Home just after Ana has to leave for Mia, so she can't take him along.
  leo = "child Leo\nattends Mon 14:00-14:51 Home Tutor"
  made = plan_for(family("", fixed_day, "{mia}\n{leo}"))
  expect made.care[0].all(care => care.caregiver is not :nobody)
  expect made.care[1].filter(care => care.caregiver is :nobody).map(care => "{care.leg.span}")
    == ["Mon 14:51–15:10"]
}

test "everyone starts the week at Home, unless they couldn't get from there in time" {
  start = each("0:09", "0:10")
  made = plan_for(
    family(
      "meeting Mon {start}-1:00 School Visit",
      "",
      "child Mia\nattends Mon {start}-1:00 School",
    )
  )
  expect (made.routes[0][0].from == travel.home) == (start == "0:10")
  expect (made.care[0][0].leg.from == travel.home) == (start == "0:10")
}

fn expect_same_minutes(week: Week) {
  var planner = Planner.new(week.travel)
  (care, pieces) = (plan_for(week).care, planner.problem_pieces(week))
  expect whole_problems(week) == problems_in(care)

  var in_pieces = List<(Int, Int)>()
  for piece in pieces {
    for child in piece.children {
      for minute in piece.span().start..piece.span().end { in_pieces.push((child, minute)) }
    }
  }

  expect in_pieces.sorted() == uncovered(care).keys().sorted()
}

test "a problem across midnight has two pieces" {
  night = "meeting Mon 22:00-6:00+1 Office Shift"
  week = family(night, night)
  var planner = Planner.new(week.travel)
  expect whole_problems(week).size == 1 and planner.problem_pieces(week).size == 2
  expect_same_minutes(week)
}

test "the pieces hold each of the plan's uncovered minutes once" (seed: u64) {
  expect_same_minutes(any_sitting(seed).plan.week)
}
