import ./support/families { family, hours, office_day }

// Ana's class is half an hour from her work.
fn evening_class(work: Str = office_day) -> Week {
  family("{work}\nmeeting Mon 17:00-18:00 Home Class\nmoves Mon 6:00-22:00", "")
}

fn after(week: Week, changes: [Change]) -> Week {
  change.all_applied(week, changes) else panic("these changes are allowed")
}

fn anas_tally(week: Week) -> Int { minutes_given(week.adults[0], week.travel) }

test "a moved meeting costs only the part of it and of its trips that's in working hours" {
  (hour, cost) = each((7, 0), (8, 30), (9, 90), (12, 120), (16, 90), (18, 0))
  expect anas_tally(after(evening_class(), [:move(0, 0, hours(hour, hour + 1))])) == cost
}

test "each trip is from or to the place of work at that time" {
  week = evening_class("work Mon 9:00-12:00 Office\nwork Mon 13:00-16:00 School")
  expect anas_tally(after(week, [:move(0, 0, hours(12, 13))])) == 30 + 10
}

test "a minute that's both time off and a trip counts once" {
  moved = after(evening_class(), [:move(0, 0, hours(12, 13))])
  expect minutes_added([:release(0, hours(13, 14))], moved, 0) == 30
  expect anas_tally(after(moved, [:release(0, hours(13, 14))])) == 150
}

test "working hours that are written twice count once" {
  week = evening_class("{office_day}\n{office_day}")
  expect anas_tally(after(week, [:move(0, 0, hours(12, 13))])) == 120
}

test "a meeting that's moved again is still judged by when it was written" {
  moved = after(evening_class(), [:move(0, 0, hours(12, 13))])
  (hour, price, tally) = each((13, 60, 120), (15, 120, 120), (17, 0, 0))
  again = [Change.move(0, 0, hours(hour, hour + 1))]
  expect (minutes_added(again, moved, 0), anas_tally(after(moved, again))) == (price, tally)
}
