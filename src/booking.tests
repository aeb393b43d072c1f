import ./support/families { family, hours, mia, office_day }

test "each kind of arrangement is known by the names, days and times in its sentence" {
  ana = "{office_day}\nmeeting Mon 15:00-16:00 Office Team call\nmoves Mon 9:00-12:00"
  others = "{mia}\nextends Mon 7:00-18:00\nhelper Gran Cottage\noffers Mon 12:00-18:00"
  changes: List<Change> = [
    :release(0, hours(16, 17)),
    :release(2, hours(12, 13)),
    :move(0, 0, hours(9, 10)),
    :extend(0, 0, :start(7 * 60)),
    :extend(0, 0, :end(16 * 60)),
  ]

  expect bookings_of(changes, family(ana, "", others)).map(booking => booking.terms) == [
    :time_off("Ana", hours(16, 17)),
    :request("Gran", hours(12, 13)),
    :move("Ana", "Team call", 15 * 60, hours(9, 10)),
    :earlier_start("Mia", "School", 7 * 60),
    :later_end("Mia", "School", :monday, 16 * 60),
  ]
}

test "a later end is the same arrangement, whether or not its session now starts the day before" {
  week = family("", "", "child Mia\nattends Tue 0:00-1:00 School\nextends Mon 23:00-2:00+1")
  (start, end) = (Change.extend(0, 0, :start(23 * 60)), Change.extend(0, 0, :end(26 * 60)))
  (alone, second) = (bookings_of([end], week)[0], bookings_of([start, end], week)[1])
  expect alone.terms == second.terms
  expect alone.sentence == "Extend Mia's Tuesday at School to end at 2:00."
  expect second.sentence == "Extend Mia's Monday at School to end at 2:00."
}
