import ./week_file

fn week_with(ana: Str) -> Week {
  week_file.parse(
    "travel Home Office 30\ntravel Home Client 20\ntravel Office Client 15\n"
      + "parent Ana\n{ana}\nparent Ben\nchild Mia"
  )
}

fn described(visits: [Visit], week: Week) -> List<Text> {
  visits.map(visit => "{week.travel.names[visit.place]} {visit.span}")
}

test "a parent leaves work in time for a meeting elsewhere, and is busy on the way" {
  week = week_with(
    "work Mon 9:00-17:00 Office\nmeeting Mon 11:00-12:00 Client A\nmeeting Mon 16:00-18:00 Office B"
  )
  ana = rosters(week)[0].adults[0]
  expect described(ana.visits, week)
    == ["Office Mon 9:00–10:45", "Client Mon 11:00–12:00", "Office Mon 12:15–18:00"]
  expect ana.busy.map(span => "{span}") == ["Mon 9:00–18:00"]
}

test "work that's given up no longer holds a parent" {
  var week = week_with("work Mon 9:00-17:00 Office")
  week.adults[0].released.push(Span { start: 900, end: 1020 })
  expect described(rosters(week)[0].adults[0].visits, week) == ["Office Mon 9:00–15:00"]
}

test "a night shift is cut at midnight" {
  week = week_with("work Mon 22:00-6:00+1 Office")
  parts = rosters(week)
  expect parts.size == 7 and described(parts[1].adults[0].visits, week) == ["Office Tue 0:00–6:00"]
}

test "two days are planned together if someone may be on the road at midnight" {
  parts = rosters(week_with(each("work Mon 20:00-23:50 Office", "work Tue 0:10-5:00 Office")))
  expect parts.size == 6 and parts[0].span.length() == 2 * day_minutes
}
