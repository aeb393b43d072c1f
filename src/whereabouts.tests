import ./travel { TravelTime }

const school = 1
const office = 2

// The pickup is at minute 100, and work starts at `work_start`.
fn destinations(from: Place, now: Int, work_start: Minute = 500) -> List<Place> {
  table = TravelTable.new([
    TravelTime { from: "Home", to: "School", minutes: 10 },
    TravelTime { from: "Home", to: "Office", minutes: 30 },
    TravelTime { from: "School", to: "Office", minutes: 25 },
  ])
  work = Visit { place: office, span: Span { start: work_start, end: 600 } }
  lesson = Visit { place: school, span: Span { start: 0, end: 100 } }
  agenda =
    agenda_for([work], Roster { span: clock.whole_week, adults: [], children: [[lesson]] }, table)
  position = Position { place: from, arrival: now, departure: now }
  position.next_positions(now, agenda, table).map(next => next.place)
}

test "an adult leaves home just in time" {
  expect destinations(home, 89) == [home] and destinations(home, 91) == [home]
  expect destinations(home, 90) == [home, school]
  expect destinations(home, 470) == [office]
}

test "a pickup needs time to get there, and to get on to work" {
  expect destinations(office, 75) == [home, school] and destinations(office, 76) == [home]
  expect destinations(home, 90, work_start: 125) == [home, school]
  expect destinations(home, 90, work_start: 124) == [home]
}

test "with time to spare, an adult goes home first" {
  expect destinations(office, 40) == [home] and destinations(office, 41) == [home, school]
}

test "no trip is cut short by the end of the week" {
  expect destinations(office, clock.week_minutes - 30) == [home]
  expect destinations(office, clock.week_minutes - 29) == [office]
}
