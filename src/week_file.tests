import ./support/families

const family = "travel Home School 10\ntravel Home Office 30\nchild Mia\nparent Ana\nparent Ben\n"

// The first extra line is line 6.
fn mistake_in(extra: Str) -> Text {
  _ = parse(family + extra) catch e { return "{e.line else 0}: {e.message}" }
  "none"
}

test "the example is read in full" {
  week = parse(example)
  [ana, ben, gran] = week.adults else panic("there are three adults")
  [mia, leo] = week.children else panic("there are two children")
  expect ana.routine.size == 5 and ana.meetings.map(meeting => meeting.windows.size) == [0, 2, 0]
  expect ben.meetings[2].title == "Ward round" and "{ben.meetings[2].visit.span}" == "Fri 7:30–9:00"
  expect gran.offers.size == 3 and week.travel.names[gran.routine[0].place] == "Cottage"
  expect mia.sessions[0].caregiver == "School" and mia.sessions[5].caregiver == "Swimming class"
  expect "{mia.sessions[4].limit}" == "Fri 8:45–15:15"
    and "{leo.sessions[4].limit}" == "Fri 7:30–18:00"
}

test "a parent is free outside work and meetings, and a helper isn't until asked" {
  week =
    parse(family + "work Mon 9:00-10:00 Home\nmeeting Mon 11:00-12:00 Home Call\nhelper Gran Home")
  expect [539, 540, 599, 600, 660, 720].map(minute => week.adults[1].is_free_at(minute))
    == [true, false, false, true, false, true]
  expect not week.adults[2].is_free_at(0)
}

test "a meeting that repeats moves only within its own day" {
  week = parse(family + "meeting Mon,Tue 9:00-10:00 Home Call\nmoves Mon-Fri 9:00-12:00")
  expect week.adults[1].meetings[1].windows.map(window => "{window}") == ["Tue 9:00–12:00"]
}

test "whether a meeting fits its hours doesn't depend on where the week ends" {
  shift = "meeting {each("Sat", "Sun")} 22:00-6:00+1 Office Shift\nmoves {each("Fri", "Sun")}"
  expect mistake_in("{shift} 21:00-5:00+1") == "none"
  expect mistake_in("{shift} 21:00-4:59+1") == "7: Shift doesn't fit in these hours"
}

test "a calendar that already needs impossible travel is refused" {
  expect mistake_in("meeting Mon 9:00-10:00 Home A\nmeeting Mon 10:29-11:00 Office B")
    == "7: Ben has no time for both Office, Mon 10:29–11:00, and Home, Mon 9:00–10:00"
  expect mistake_in("meeting Mon 9:00-10:00 Home A\nmeeting Mon 10:30-11:00 Office B") == "none"
  expect mistake_in("meeting Mon 9:00-10:00 Home A\nmeeting Mon 9:30-11:00 Home B") == "none"
  expect mistake_in("work Mon 9:00-12:00 Home\nwork Mon 12:00-17:00 Office")
    .starts_with("7: Ben has no")
  expect mistake_in("child Leo\nattends Mon 9:00-12:00 School\nattends Mon 11:00-13:00 School")
    .starts_with("8: Leo has no")
}

test "each mistake is explained" {
  for (extra, expected) in [
    ("wrok Mon", "6: `wrok` isn't a word that a line can start with"),
    ("offers Mon 9:00-10:00", "6: `offers` belongs under a helper"),
    ("work Mon 9:00-10:00 Ofice", "6: Ofice isn't in the travel table"),
    ("work Mon 9:00-10:00 Home maybe", "6: didn't expect `maybe` at the end"),
    ("meeting Mon 9:00-10:00 Home", "6: `meeting` needs a title"),
    ("meeting Mon 9:00-10:00 Home A\nmoves Tue 9:00-9:30", "7: A doesn't fit in these hours"),
    ("child Ana", "6: there's already someone called Ana"),
    ("helper Gran", "6: `helper` needs a place"),
    ("travel Home Pool 0", "6: a trip takes from 1 to 10080 minutes"),
    ("travel Home Pool", "6: a trip takes from 1 to 10080 minutes"),
    ("travel Home Pool 1 30", "6: a trip takes from 1 to 10080 minutes"),
    ("travel Home Home 5", "6: a trip needs two different places"),
    ("travel Home School 5", "6: the trip from Home to School is already listed"),
    ("travel School Pool 5", "0: there's no travel time between Home and Pool"),
    ("parent Cy", "0: expected two parents, but found 3"),
    (
      "child Leo\nattends Mon 9:00-15:00 School\nextends Mon 15:00-18:00",
      "8: Mon 15:00–18:00 doesn't include that day's usual hours",
    ),
  ] {
    expect mistake_in(extra) == expected
  }

  expect parse("parent Ana\nparent Ben") fails Mistake {
    message: "expected at least one child",
    ..,
  }
}

test "a damaged file is read or refused, and never crashes" (at: u16, cut: u8, inserted: Text) {
  start = Int(at) % example.size
  _ = parse(example[..start] + inserted + example[min(start + cut, example.size)..]) catch _ {
    return
  }
}

// Days and hours for one line. They end before the same time the next day.
data Hours { days: [Bool; 7], start: Start, length: Length } where days.has(true)
type Start = Int where 0 <= it < 1440
type Length = Int where 1 <= it < 1440

fn Hours.words(self) -> Text {
  names = ["Mon", "Tue", "Wed", "Thu", "Fri", "Sat", "Sun"]
  listed = List.filled_by(7, day => day).filter(day => @days[day]).map(day => names[day])
  end = @start + @length
  "{listed.join(",")} {@start / 60}:{(@start % 60).zero_pad(2)}-"
    + "{end % 1440 / 60}:{(end % 60).zero_pad(2)}{if end >= 1440 { "+1" } else { "" }}"
}

fn Hours.spans(self) -> List<Span> {
  List.filled_by(7, day => day).filter(day => @days[day]).map(day => Span {
    start: day * 1440 + @start,
    end: min(day * 1440 + @start + @length, 7 * 1440),
  })
}

fn Hours.visits(self, place: Size) -> List<Visit> { @spans().map(span => Visit { place, span }) }

// The audit and the limits are only as good as the week that they're given.
test "every hour that's written is read, and no other" (
  work: [Hours; 2],
  meeting: Hours,
  offers: [Hours; 2],
  school: Hours,
) {
  week = parse("""
    travel Home School 10
    travel Home Office 30
    parent Ana
    work {work[0].words()} Office
    meeting {meeting.words()} Home Weekly call
    work {work[1].words()} Office
    helper Gran Office
    offers {offers[0].words()}
    offers {offers[1].words()}
    child Mia
    attends {school.words()} School
    parent Ben
    """)

  expect week.adults == [
    Adult {
      name: "Ana",
      role: :parent,
      routine: work[0].visits(2) + work[1].visits(2),
      offers: work[0].spans() + work[1].spans(),
      meetings: meeting.visits(0).map(visit => Meeting {
        title: "Weekly call",
        visit,
        written: visit.span,
        minutes: meeting.length,
      }),
    },
    Adult {
      name: "Gran",
      role: :helper,
      routine: [Visit { place: 2, span: whole_week }],
      offers: offers[0].spans() + offers[1].spans(),
    },
    Adult { name: "Ben", role: :parent },
  ]

  sessions =
    school.visits(1).map(visit => Session { caregiver: "School", visit, limit: visit.span })
  expect week.children == [Child { name: "Mia", sessions }]
}

test "two `extends` lines add up, in either order" {
  (first, second) = each(("7:00-15:00", "9:00-18:00"), ("9:00-18:00", "7:00-15:00"))
  leo = "child Leo\nattends Mon,Tue 9:00-15:00 School\nextends Mon {first}\nextends Mon {second}"
  expect parse(family + leo).children[1].sessions.map(session => "{session.limit}")
    == ["Mon 7:00–18:00", "Tue 9:00–15:00"]
}

test "a session is refused if the person whom it names can't have the child" {
  (extra, expected) = each(
    (
      "meeting Mon 9:00-17:00 Office Board\nchild Leo\nattends Mon 8:00-18:00 Home Ben",
      "0: Ben has no time for both Leo at Home, Mon 8:00–18:00, and Office, Mon 9:00–17:00",
    ),
    (
      "helper Gran Home\nchild Leo\nattends Mon 9:00-12:00 Home Gran\n"
        + "child Sam\nattends Mon 12:09-13:00 School Gran",
      "0: Gran has no time for both Sam at School, Mon 12:09–13:00, and Home, Mon 9:00–12:00",
    ),
    ("child Leo\nattends Mon 8:00-18:00 Home Mia", "0: Mia is a child, and can't look after Leo"),
  )
  expect mistake_in(extra) == expected
}

test "a parent can be named for a session just when their calendar leaves time for it" (
  busy: Hours,
  session: Hours,
) {
  (place, trip) = each(("Home", 0), ("Office", 30))
  entry = each("work {busy.words()} {place}", "meeting {busy.words()} {place} Call")
  has_time = busy.spans().all(one => {
    session.spans().all(other => one.end + trip <= other.start or other.end + trip <= one.start)
  })

  expect (mistake_in("{entry}\nchild Leo\nattends {session.words()} Home Ben") == "none")
    == has_time
}

test "a `week` line, wherever it is, gives the Monday and changes nothing else" {
  var lines =
    (family + "meeting Mon 9:00-10:00 Home A\nmoves Mon 9:00-12:00").lines().map(line => "{line}")
  undated = parse(lines.join("\n"))
  lines.insert(each(0..=7), "week 2027-01-11")
  expect undated.monday is none
  expect parse(lines.join("\n")) == Week { ..undated, monday: Date.of(2027, 1, 11) }
}

test "anything but one real Monday is refused by line" {
  for (extra, expected) in [
    ("week 2027-01-12", "6: 2027-01-12 is a Tuesday, and not a Monday"),
    ("week 2027-01-10", "6: 2027-01-10 is a Sunday, and not a Monday"),
    ("week 2027-02-29", "6: expected a real date, such as 2027-01-11, but found 2027-02-29"),
    ("week 11/1/2027", "6: expected a real date, such as 2027-01-11, but found 11/1/2027"),
    ("week", "6: `week` needs its Monday's date, such as 2027-01-11"),
    ("week 2027-01-11 again", "6: didn't expect `again` at the end"),
    ("week 2027-01-11\nweek 2027-01-11", "7: there's already a `week` line"),
  ] {
    expect mistake_in(extra) == expected
  }
}

test "any other caregiver is taken on trust" {
  (ending, caregiver) =
    each(("Home Tutor", "Tutor"), ("Cottage # note", "Cottage"), ("Cottage Room #4", "Room #4"))
  expect parse(families.cottage_day(ending)).children[0].sessions[0].caregiver == caregiver
}

// A caregiver's name is made of these. Each is given with whether it speaks of one of the adults.
table Word    | text: Str  | is_adults: Bool {
  helper      | "Gran"     | true
  parent      | "Zoé"      | true
  hyphenated  | "Jo-Ann"   | true
  lower_case  | "ben"      | true
  upper_case  | "ZOÉ"      | true
  possessive  | "Gran's"   | true
  bracketed   | "(jo-ann)" | true
  two_joined  | "Sue/Ben"  | true
  longer      | "Grandma"  | false
  accented    | "Benôit"   | false
  ending      | "Reuben"   | false
  half_a_name | "Jo"       | false
  ordinary    | "with"     | false
  tag         | "#4"       | false
}

type Words = List<Word> where it.size <= 3

test "a session holds the adult whom it speaks of, or has a stranger, or is refused" (
  words: Words,
) {
  name = words.map(word => word.text).join(" ")
  place = each("Home", "School")
  adults = "parent Zoé\nparent Ben\nhelper Gran Home\nhelper Jo-Ann Home"
  child = "child Leo\nattends Mon 9:00-12:00 {place} {name}"
  (people, line) = each(("{child}\n{adults}", 3), ("{adults}\n{child}", 7))

  is_exact = words is [:helper | :parent | :hyphenated]
  is_nobody = words.first() == :tag or (words.is_empty() and place == "Home")
  is_doubtful = is_nobody or (not is_exact and words.any(word => word.is_adults))
  week = parse("travel Home School 10\n{people}") catch e {
    expect is_doubtful and e.line == line
    return
  }

  expect not is_doubtful
  held = week.adults.filter(adult => not adult.meetings.is_empty())
  expect held.map(adult => adult.name) == (if is_exact { [name] } else { [] })
}
