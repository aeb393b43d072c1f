const school = 1
const office = 2

fn town() -> TravelTable {
  TravelTable.new([
    TravelTime { from: "Home", to: "School", minutes: 10 },
    TravelTime { from: "Home", to: "Office", minutes: 30 },
    TravelTime { from: "Office", to: "Home", minutes: 45 },
  ])
}

test "a time holds both ways unless the way back is listed" {
  expect town().minutes(school, home) == 10 and town().minutes(school, school) == 0
  expect town().minutes(home, office) == 30 and town().minutes(office, home) == 45
}

test "a pair that isn't listed goes by way of Home" {
  expect town().minutes(school, office) == 40 and town().minutes(office, school) == 55
  expect town().longest_trip() == 55
}

test "every place needs a time to Home" {
  expect TravelTable.new([TravelTime { from: "Pool", to: "Park", minutes: 5 }]) fails NoWayHome {
    place: "Pool",
  }
}

test "two visits need the whole trip between them" {
  first = Visit { place: home, span: Span { start: 0, end: 60 } }
  start = each(69, 70)
  second = Visit { place: school, span: Span { start, end: 100 } }
  expect town().allows_both(first, second) == (start == 70)
  expect town().allows_both(second, first) == (start == 70)
}
