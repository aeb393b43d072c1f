import ./change
import ./planner { plan_for }
import ./sitting { Sitting }
import ./support/coverage { count_within, uncovered }
import ./support/families {
  catch_up, dentist_week, family, fixed_day, home_workers, hours, mia, office_day, review,
  three_pickups_week,
}
import ./support/ordinary_world { crowded_week }
import ./support/printed { suggestions }
import ./support/sittings { mixed_choices }
import ./support/small_world { awkward_week }
import ./tally
import ./travel { Visit, home }
import ./week_file
import ./wording

fn problems_of(week: Week) -> List<Problem> { problem.problems_in(plan_for(week).care) }

// The fixes for the week's first problem, in words.
fn offered(week: Week) -> List<Text> { suggestions(week, problems_of(week)[0]) }

test "a session is extended just until a parent can get there" {
  expect offered(family(fixed_day, fixed_day, "{mia}\nextends Mon 7:00-18:00"))
    == ["Extend Mia's Monday at School to end at 17:25. Solves this · no work given up"]
}

test "a session can start early, for a parent on the way to work" {
  early = "meeting Mon 8:00-12:00 Office Rounds"
  expect offered(family(early, early, "{mia}\nextends Mon 7:00-18:00"))
    == ["Extend Mia's Monday at School to start at 7:35. Solves this · no work given up"]
}

test "a fix that only helps says what it leaves" {
  expect offered(family(fixed_day, fixed_day, "{mia}\nextends Mon 8:00-16:02")) == [
    "Extend Mia's Monday at School to end at 16:02. Leaves 1 h 28 min uncovered · no work given up",
  ]
}

test "a parent gives up only the work that the pickup needs, with the trip" {
  expect offered(family(office_day, fixed_day))
    == ["Ana takes Mon 14:35–17:00 off work. Solves this · Ana gives up 2 h 25 min"]
}

test "a parent goes back to work once the other is home" {
  expect offered(family("work Mon 9:00-18:00 Home", "meeting Mon 9:00-15:30 Office Board"))
    == ["Ana takes Mon 14:50–16:00 off work. Solves this · Ana gives up 1 h 10 min"]
}

test "a helper is asked from door to door" {
  expect offered(family(fixed_day, fixed_day, "{mia}\nhelper Gran Cottage\noffers Mon 12:00-20:00"))
    == ["Ask Gran for Mon 14:30–17:50, travel included. Solves this · no work given up"]
}

test "a helper who can't leave in time isn't offered for the pickup" {
  expect offered(family(fixed_day, fixed_day, "{mia}\nhelper Gran Cottage\noffers Mon 14:31-20:00"))
    == ["Ask Gran for Mon 14:50–17:50, travel included. Leaves 10 min uncovered · no work given up"]
}

test "a flexible meeting moves to a slot that uncovers nobody" {
  call = "meeting Mon 15:00-16:00 Home Call\nmoves Tue 9:00-12:00"
  expect offered(family(call, "{fixed_day}\nmeeting Tue 11:00-12:00 Office Review"))
    == ["Ana moves Call from Mon 15:00 to Tue 9:30–10:30. Solves this · no work given up"]
}

test "a meeting that changes day keeps its time if it can" {
  call = "meeting Mon 15:00-16:00 Home Call\nmoves Tue-Fri 9:00-17:00"
  expect offered(family(call, fixed_day))[0].contains("to Tue 15:00–16:00")
}

test "every meeting that's in the way moves, and no other" {
  calls = ["14:00-14:30 Home A", "14:30-15:00 Home B", "15:00-16:00 Home C"].map(
    call => "meeting Mon {call}\nmoves Mon 9:00-12:00"
  )
  expect offered(family(calls.join("\n"), fixed_day)) == [
    "Ana moves B from Mon 14:30 to Mon 11:00–11:30. Ana moves C from Mon 15:00 to Mon 10:00–11:00. "
      + "Solves this · no work given up",
  ]
}

test "of two equal fixes, the parent who has given up less comes first" {
  both_days = "work Mon-Tue 9:00-17:00 Office"
  (generous, other) = each((0, "Ben"), (1, "Ana"))
  var week = family(both_days, both_days)
  week.adults[generous].released.push(hours(33, 34))
  expect offered(week).size == 2 and offered(week)[0].starts_with(other)
}

test "of two equal moves of a meeting, the parent who has given up less comes first" {
  calendar = "work Tue 9:00-10:00 Home\nmeeting Mon 19:00-20:00 Home Call\nmoves Mon 20:00-21:00"
  (generous, other) = each((0, "Ben"), (1, "Ana"))
  var week = family(calendar, calendar)
  week.adults[generous].released.push(hours(33, 34))
  expect offered(week).size == 2 and offered(week)[0].starts_with("{other} moves Call")
}

test "a release is shortened again once another cut has left part of it idle" {
  week = week_file.parse("""
    travel Home School 33
    travel Home Nursery 26
    travel Nursery Home 24
    travel Home Office 33
    travel Office Home 21
    travel School Nursery 13
    travel School Office 26
    parent Ana
    work Sun 18:58-22:04 School
    work Sun 23:29-24:00 Office
    meeting Sun 15:54-16:47 Home Call
    meeting Sun 23:55-24:00 Nursery Review
    parent Ben
    work Sun 16:57-21:16 Home
    meeting Sun 20:21-21:11 School Call
    moves Sun 20:21-24:00
    meeting Sun 17:00-18:19 School Visit
    moves Sun 15:15-18:33
    child Mia
    """)
  expect wording.fix_sentence(week, fixes_for(week, problems_of(week)[1])[1])
    .ends_with("Ben takes Sun 18:52–21:16 off work.")
}

test "time off is offered even if it's far from the problem that it solves" {
  week = week_file.parse("""
    travel Home School 23
    travel Home Nursery 8
    travel Home Office 27
    travel School Nursery 7
    travel School Office 2
    parent Ana
    meeting Tue 13:09-14:53 School Review
    parent Ben
    work Tue 15:40-21:54 Office
    child Leo
    child Sam
    attends Tue 15:18-15:59 School
    """)

  // Ben can't bring Leo on Sam's drop-off, as he has to go straight on to work.
  expect offered(week)
    == ["Ben takes Tue 15:40–16:49 off work. Solves this · Ben gives up 1 h 9 min"]
}

test "a fix says what else it solves, and what it uncovers" {
  two_calls = "meeting Mon 19:00-20:00 Home Call\nmeeting Mon 21:00-21:10 Home Call"
  ana = "meeting Mon 19:00-20:00 Home Call\nmoves Mon 21:00-22:00"
  expect offered(family(ana, two_calls)) == [
    "Ana moves Call from Mon 19:00 to Mon 21:00–22:00. "
      + "Solves this · uncovers another 10 min · no work given up",
  ]

  leo = "child Leo\nattends Mon 8:10-15:10 Nursery"
  expect offered(family(office_day, fixed_day, "{mia}\n{leo}"))[0].contains("· solves 1 more ·")
}

test "if a freed parent would go to the other child, that's still offered" {
  leo = "child Leo\nattends Mon 8:10-15:05 Nursery"
  week = family(office_day, "meeting Mon 9:00-15:10 Home Call", "{mia}\n{leo}")
  expect offered(week).size == 1
  expect offered(week)[0].contains("Leaves 10 min uncovered · solves 1 more")
}

test "a helper who is asked from the week's first minute is taken to be there already" {
  shift = "meeting Mon 0:00-6:00 Office Shift"
  expect offered(family(shift, shift, "child Leo\nhelper Gran Cottage\noffers Mon 0:00-8:00"))
    == ["Ask Gran for Mon 0:00–6:50, plus any travel before that. Solves this · no work given up"]
}

test "a helper who stays to the week's last minute is told that the trip back comes after it" {
  late = "meeting Sun 20:00-23:25 Office Dinner"
  expect offered(family(late, late, "child Leo\nhelper Gran Cottage\noffers Sun 18:00-24:00"))
    == ["Ask Gran for Sun 19:10–0:00, plus any travel after that. Solves this · no work given up"]
}

test "nothing is offered when nothing can give" {
  expect offered(family(fixed_day, fixed_day)).is_empty()
}

test "every fix does what it says, to the minute" {
  set_time_limit(120s)
  var tried = 0
  for seed in 0..100 {
    week = awkward_week(u64(seed))
    before = uncovered(plan_for(week).care)
    for one in problems_of(week) {
      for fix in fixes_for(week, one) {
        changed = change.all_applied(week, fix.changes) else panic("an offered fix is allowed")
        after = uncovered(plan_for(changed).care)
        expect after.size < before.size and after.size == fix.merit.uncovered_minutes
        expect count_within(after, one) == fix.minutes_left()
        expect after.difference(before).size == fix.opened_minutes
        for parent in 0..2 {
          expect tally.minutes_given(changed.adults[parent], week.travel) == fix.work[parent]
        }

        expect fix.merit.work_minutes == fix.work[0] + fix.work[1]
        tried += 1
      }
    }
  }

  expect tried > 200
}

test "a helper who has one child for the day isn't sent to fetch another" {
  leo = "child Leo\nattends Mon 7:30-18:00 Cottage Gran"
  gran = "helper Gran Cottage\noffers Mon 12:00-20:00"
  expect offered(family(fixed_day, fixed_day, "{mia}\n{leo}\n{gran}")) == []
}

test "a helper can be asked to stay on after a session of her own" {
  others =
    "child Leo\nattends Mon 8:00-16:00 Home Gran\nhelper Gran Cottage\noffers Mon 12:00-20:00"
  expect offered(family(fixed_day, fixed_day, others))
    == ["Ask Gran for Mon 16:00–17:50, travel included. Solves this · no work given up"]
}

test "a meeting that runs past the end of the week moves whole" {
  shift = "meeting Sun 22:00-6:00+1 Office Shift\nmoves Fri 22:00-6:00+1"
  expect offered(family(shift, "meeting Sun 20:00-23:00 Office Dinner", "child Leo"))
    == ["Ana moves Shift from Sun 22:00 to Fri 22:00–6:00. Solves this · no work given up"]
}

test "a morning session is extended to cover a gap in the afternoon" {
  leo = "child Leo\nattends Mon 8:00-12:00 Nursery\nextends Mon 8:00-18:00"
  expect offered(family("meeting Mon 16:00-17:00 Home Call", fixed_day, leo))
    == ["Extend Leo's Monday at Nursery to end at 17:15. Solves this · no work given up"]
}

test "moving a meeting into working hours costs that work, with the trips" {
  expect offered(dentist_week("19:00-20:00", "18:30-21:00")) == [
    "Ana moves Check-up from Mon 19:00 to Mon 13:00–14:00. Solves this · Ana gives up 1 h 30 min",
  ]
}

test "moving a meeting that's partly in working hours is free" {
  expect offered(dentist_week("16:30-17:30", "18:00-21:00"))
    == ["Ana moves Check-up from Mon 16:30 to Mon 13:00–14:00. Solves this · no work given up"]
}

test "a meeting moves to the slot that costs the least work, even if another is closer" {
  (window, expected) = each(
    ("10:00-17:00", "16:00–17:00. Solves this · Ana gives up 1 h 15 min"),
    ("6:00-14:00", "7:45–8:45. Solves this · no work given up"),
  )
  expect offered(dentist_week("19:00-20:00", "18:30-21:00", window))
    == ["Ana moves Check-up from Mon 19:00 to Mon {expected}"]
}

test "a move that costs work comes after asking a helper" {
  ana = "{office_day}\nmeeting Mon 19:00-20:00 Office Class\nmoves Mon 13:00-14:00"
  others = "child Mia\nattends Mon 8:00-18:00 School\nhelper Gran Home\noffers Mon 18:00-22:00"
  fixes = offered(family(ana, "meeting Mon 19:00-21:00 Office Shift", others))
  expect fixes.size == 2 and fixes[0].starts_with("Ask Gran") and fixes[1].ends_with("gives up 1 h")
}

test "a parent and a helper are freed at once, if neither helps alone" {
  week = three_pickups_week(
    "meeting Fri 15:45-16:00 Office Review\nhelper Gran Home\noffers Fri 15:30-17:00"
  )
  for_leo = fixes_for(week, problems_of(week)[0])[0]
  expect offered(change.all_applied(week, for_leo.changes) else panic("it was offered")) == [
    "Ben takes Fri 15:00–15:30 off work. Ask Gran for Fri 15:30–15:45, travel included. "
      + "Solves this · solves 1 more · Ben gives up 30 min",
  ]
}

test "of two equal ways to share time off, the first takes more from who has given up less" {
  seed = u64(each(352, 386, 1163))
  (generous, other) = each((0, 1), (1, 0))
  var ties = 0
  for (_, sitting) in mixed_choices(crowded_week(seed), seed) {
    var week = copy sitting.plan.week
    week.adults[generous].routine.push(Visit { place: home, span: hours(33, 41) })
    week.adults[generous].released.push(hours(33, 41))
    for one in sitting.problems {
      [first, second] = fixes_for(week, one) else continue
      if first.merit != second.merit or first.work[generous] == 0 { continue }
      expect first.work[other] > second.work[other]
      ties += 1
    }
  }

  expect ties > 0
}

test "a helper is held by a session that names her, and not by one that names a stranger" {
  with_gran = week_file.parse(families.cottage_day("Cottage Gran"))
  expect problems_of(with_gran).map(one => wording.problem_label(with_gran, one))
    == ["Mon 15:00 Mia: pickup"]
  expect offered(with_gran) == []
  expect offered(week_file.parse(families.cottage_day("Cottage Grandma")))[0]
    .starts_with("Ask Gran for Mon 14:45–16:50, travel included.")
}

const review_moves =
  "Ana moves Review from Mon 15:00 to Tue 10:00–11:00. Solves this · no work given up"

test "a free move is offered, though another meeting could take its slot" {
  ana = each("{catch_up}\n{review}", "{review}\n{catch_up}")
  week = home_workers(ana)
  expect offered(week)
    == [review_moves, "Ben takes Mon 14:40–16:00 off work. Solves this · Ben gives up 1 h 20 min"]
  expect offered(home_workers(ana, "meeting Mon 12:00-18:00 Home Shift")) == [review_moves]

  moved = change.all_applied(week, fixes_for(week, problems_of(week)[0])[0].changes)
  expect moved is some(after) and plan_for(after).is_covered()
}

test "a free move is offered, though the table has a distant place" {
  london = each("", "travel Home London 150")
  early = catch_up.replace("14:00-14:30", "11:00-11:30")
  expect offered(home_workers("{early}\n{review}\n{london}"))[0] == review_moves
}

test "a meeting moves to the slot where the whole fix costs least, time off included" {
  var sitting = Sitting.new(week_file.parse("""
    travel Home School 30
    travel Home Dentist 30
    travel School Dentist 5
    parent Ana
      work Mon 8:00-17:00 Home
      meeting Mon 8:30-9:30 Dentist Check-up
        moves Mon 9:00-13:00
    parent Ben
      meeting Mon 8:00-12:00 Home Shift
    child Mia
      attends Mon 8:55-15:00 School
    """))
  expect wording.fix_sentence(sitting.plan.week, sitting.fixes[0])
    == "Ana moves Check-up from Mon 8:30 to Mon 9:00–10:00. Ana takes Mon 8:00–8:55 off work."

  sitting.choose(0)
  week = sitting.plan.week
  expect sitting.plan.is_covered() and tally.minutes_given(week.adults[0], week.travel) == 55
}

test "a slot that shortens the time off is taken, though another would help a sister too" {
  week = week_file.parse("""
    travel Home School 30
    travel Home Nursery 20
    travel School Nursery 10
    parent Ana
    work Mon 8:15-16:15 Home
    meeting Mon 14:00-15:00 School Visit
    moves Mon 13:15-15:45
    parent Ben
    meeting Mon 9:15-16:45 Home Shift
    child Mia
    attends Mon 8:20-14:45 Nursery
    child Leo
    attends Mon 8:35-15:45 Nursery
    """)
  for_leo = problems_of(week).last() else panic("nobody can fetch Leo")
  expect wording.fix_sentence(week, fixes_for(week, for_leo)[0])
    == "Ana moves Visit from Mon 14:00 to Mon 14:15–15:15. Ana takes Mon 15:45–16:15 off work."
}

test "a fix that leaves two children uncovered counts the minutes of both" {
  week = week_file.parse("{families.shared_pickup}\nhelper Gran Home\noffers Mon 14:00-16:00")
  expect problems_of(week).size == 1
  expect offered(week) == [
    "Ask Gran for Mon 14:50–16:00, travel included. "
      + "Leaves 2 h uncovered between them · no work given up",
  ]
}

test "a move that gives a head start is offered, after time off that costs less" {
  week = week_file.parse("""
    travel Home Office 30
    travel Home School 10
    travel Office School 35
    parent Ana
      work Mon 9:00-15:00 Office
      meeting Tue 10:00-10:30 Home Call
        moves Mon 14:15-14:45
    parent Ben
      meeting Mon 9:00-17:00 Home Shift
    child Mia
      attends Mon 8:00-15:15 School
    """)
  expect offered(week) == [
    "Ana takes Mon 14:40–15:00 off work. Solves this · Ana gives up 20 min",
    "Ana moves Call from Tue 10:00 to Mon 14:15–14:45. Solves this · Ana gives up 1 h 15 min",
  ]
}
