import ./support/families { family, hours, mia, office_day }
import ./tally

fn busy_monday() -> Week {
  family(
    "{office_day}\nmeeting Mon 10:00-11:00 Office Board\n"
      + "meeting Mon 15:00-16:00 Home Call\nmoves Mon 9:00-14:00",
    "",
    "{mia}\nextends Mon 7:00-18:00\nattends Mon 17:00-18:00 Nursery Choir\n"
      + "helper Gran Cottage\noffers Mon 12:00-18:00",
  )
}

fn is_allowed(changes: [Change]) -> Bool { all_applied(busy_monday(), changes) is not none }

test "a meeting moves only within its windows, with time to get there" {
  expect is_allowed([:move(0, 1, hours(12, 13))])
  expect not is_allowed([:move(0, 1, each(hours(11, 12), hours(14, 15), hours(12, 14)))])
  expect not is_allowed([:move(0, 0, hours(12, 13))])
  expect not is_allowed([:release(0, hours(12, 13)), :move(0, 1, hours(12, 13))])
}

test "a session grows only to its limit, and not into the next one" {
  expect is_allowed([:extend(0, 0, :start(7 * 60)), :extend(0, 0, :end(16 * 60))])
  expect not is_allowed([:extend(0, 0, each(:start(6 * 60), :start(9 * 60), :end(17 * 60)))])
}

test "a helper is asked only for hours that they offered" {
  expect is_allowed([:release(2, hours(12, 18))]) and not is_allowed([:release(2, hours(12, 19))])
}

test "only work is given up, and only once" {
  expect not is_allowed([:release(0, each(hours(16, 18), hours(9, 11)))])
  expect not is_allowed([:release(0, hours(12, 14)), :release(0, hours(13, 15))])

  after = all_applied(busy_monday(), [:release(0, hours(12, 14)), :release(0, hours(16, 17))])
  expect after is some(week)
    and week.adults.map(adult => tally.minutes_given(adult, week.travel)) == [180, 0, 0]
}

test "time off may come before the move that makes room for it" {
  time_off = Change.release(0, hours(15, 16))
  expect is_allowed([time_off, :move(0, 1, hours(12, 13))]) and not is_allowed([time_off])
}

test "two meetings may swap their times, but one can't move to two" {
  calls =
    ["9:00-10:00", "10:00-11:00"].map(at => "meeting Mon {at} Home Call\nmoves Mon 9:00-13:00")
  week = family(calls.join("\n"), "")
  expect all_applied(week, [:move(0, 0, hours(10, 11)), :move(0, 1, hours(9, 10))]) is not none
  expect all_applied(week, [:move(0, 0, hours(10, 11))]) is none
  expect all_applied(week, [:move(0, 0, hours(11, 12)), :move(0, 0, hours(12, 13))]) is none
}
