import ./support/families { family, fixed_day, hours, mia, office_day }

const home_day = "work Mon 9:00-17:00 Home"
const call = "meeting Mon 15:00-16:00 Home Call\nmoves Mon 9:00-16:00"

fn dropped_from(week: Week, earlier: [Change], chosen: [Change]) -> List<Change> {
  settled(week, earlier, chosen).dropped
}

test "if either of two could go, it's the one that costs more work" {
  (short, long) = (Change.release(0, hours(14, 17)), Change.release(1, hours(13, 17)))
  (older, newer) = each((short, long), (long, short))
  expect dropped_from(family(office_day, office_day), [older], [newer]) == [long]
}

test "if they cost as much work, it's the older, and a helper's time isn't work" {
  week = family(
    fixed_day,
    fixed_day,
    "{mia}\nextends Mon 8:00-18:00\nhelper Gran Home\noffers Mon 9:00-20:00",
  )
  (request, extension) = (Change.release(2, hours(14, 18)), Change.extend(0, 0, :end(18 * 60)))
  (older, newer) = each((request, extension), (extension, request))
  expect dropped_from(week, [older], [newer]) == [older]
}

test "time off that's longer than it need be stays whole" {
  expect dropped_from(family(office_day, fixed_day), [], [:release(0, hours(9, 17))]) == []
}

test "one end of a session goes, and the other stays" {
  week = family(fixed_day, fixed_day, "{mia}\nextends Mon 7:00-18:00")
  after = settled(week, [:extend(0, 0, :start(7 * 60))], [:extend(0, 0, :end(18 * 60))])
  expect after.week.children[0].sessions[0].visit.span == hours(8, 18)
}

test "a longer extension replaces a shorter one" {
  week = family(fixed_day, fixed_day, "{mia}\nextends Mon 7:00-18:00")
  shorter = Change.extend(0, 0, :end(16 * 60))
  expect dropped_from(week, [shorter], [:extend(0, 0, :end(17 * 60))]) == [shorter]
}

test "a move stays while another meeting has its old time" {
  week = family("meeting Mon 9:00-10:00 Home Early\nmoves Mon 9:00-12:00\n{call}", fixed_day)
  expect dropped_from(week, [:move(0, 0, hours(11, 12))], [:move(0, 1, hours(9, 10))]) == []
}

test "a move goes once the time off that it made room for has gone" {
  week = family("{home_day}\n{call}", fixed_day, "{mia}\nextends Mon 8:00-18:00")
  (move, time_off) = (Change.move(0, 0, hours(9, 10)), Change.release(0, hours(14, 17)))
  expect dropped_from(week, [move, time_off], [:extend(0, 0, :end(18 * 60))]) == [time_off, move]
}

test "a second move replaces the first, even with time off where the meeting was" {
  week = family("{home_day}\n{call}", fixed_day)
  (move, time_off) = (Change.move(0, 0, hours(9, 10)), Change.release(0, hours(14, 17)))
  expect dropped_from(week, [move, time_off], [:move(0, 0, hours(10, 11))]) == [move]
}

test "a move stays if going back would uncover any minute, even if it would cover more" {
  ana = "meeting Mon 19:00-20:00 Home Call\nmoves Mon 21:00-22:00"
  ben = "meeting Mon 19:00-19:01 Home Call\nmeeting Mon 21:00-22:00 Home Call"
  expect dropped_from(family(ana, ben), [], [:move(0, 0, hours(21, 22))]) == []
}
