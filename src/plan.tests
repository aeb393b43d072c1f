import ./clock
import ./travel { Place, home }
import ./week_file

const school = 1

fn family(extra: Str) -> Week {
  week_file.parse(
    "travel Home School 10\nchild Mia\nattends Mon 1:00-2:00 School\nparent Ben\nparent Ana\n{extra}"
  )
}

// Each stop is a place, and the minute by which they get there or until which they stay.
fn legs_through(stops: [(Place, Int)]) -> List<Leg> {
  var legs = List<Leg>(), from = home, start = 0
  for (to, end) in stops {
    legs.push(Leg { from, to, span: Span { start, end } })
    (from, start) = (to, end)
  }

  legs
}

fn at_home() -> List<Leg> { legs_through([(home, week_minutes)]) }

fn school_run(leaves: Int) -> List<Leg> {
  legs_through([(home, leaves), (school, 60), (school, 120), (home, 130), (home, week_minutes)])
}

fn with_ana(legs: [Leg]) -> List<Care> {
  legs.map(leg => Care {
    leg,
    caregiver: if leg.span.start == 60 { :session(0) } else { :adult(1) },
  })
}

fn audit(ana: List<Leg>, mia: List<Care>, extra: Str = "") -> Plan {
  Plan.audit(family(extra), [at_home(), ana], [mia])
}

test "a sound plan is covered, until one leg has nobody" {
  var mia = with_ana(school_run(50))
  expect audit(school_run(50), mia).is_covered()
  mia[3].caregiver = :nobody
  expect not audit(school_run(50), mia).is_covered()
}

test "a trip that's a minute too quick is refused" {
  expect audit(school_run(51), with_ana(school_run(51))) fails :impossible_travel
}

test "a child can't drop out of the plan for a while" {
  var mia = with_ana(school_run(50))
  _ = mia.remove(each(0..5))
  expect audit(school_run(50), mia) fails :impossible_travel
}

test "a caregiver has to be there, and free" {
  mia = with_ana(school_run(50))
  expect audit(at_home(), mia) fails :absent_caregiver
  expect audit(school_run(45), mia) fails :absent_caregiver
  expect audit(school_run(50), mia, "work Sun 23:59-24:00 Home") fails :absent_caregiver
  expect audit(school_run(50), mia, "meeting Tue 9:00-9:01 Home Call") fails :absent_caregiver
}

test "an adult whom a session names has to be at it" {
  var week = family("")
  week.children[0].sessions[0].caregiver = "Ben"
  (routes, care) = ([at_home(), school_run(50)], [with_ana(school_run(50))])
  expect Plan.audit(week, routes, care) fails :absent_caregiver

  week.children[0].sessions[0].caregiver = "Ana"
  expect Plan.audit(week, routes, care).is_covered()
}

test "nobody skips school or a meeting" {
  expect audit(at_home(), with_ana(at_home())) fails :missed_appointment
  expect audit(
    school_run(50),
    with_ana(school_run(50)),
    "meeting Mon 1:20-1:30 Home Call",
  ) fails :missed_appointment
}

// Ana waits at School from 1:00 to 2:00, and is on the road for ten minutes on each side.
test "nobody skips work that they haven't given up" {
  work = "work Mon {each("1:00-2:00", "1:00-1:01", "1:59-2:00")} Home"
  expect audit(school_run(50), with_ana(school_run(50)), work) fails :missed_appointment
  expect audit(school_run(50), with_ana(school_run(50)), "work Mon 1:00-2:00 School").is_covered()
}

test "a parent or a helper is away only for the minutes that are in the tally" {
  index = each(0, 2)
  (start, end) = each((50, 130), (51, 130), (50, 129))
  var week = family("helper Gran Home")
  week.adults[index].routine = [travel.Visit { place: home, span: clock.whole_week }]
  week.adults[index].released = [Span { start, end }]

  // The trip is for nothing, as Ana takes Mia.
  var routes: List<List<Leg>> = [at_home(), school_run(50), at_home()]
  routes[index] = school_run(50)
  if (start, end) == (50, 130) {
    expect Plan.audit(week, routes, [with_ana(school_run(50))]).is_covered()
  } else {
    expect Plan.audit(week, routes, [with_ana(school_run(50))]) fails :missed_appointment
  }
}

test "a meeting takes a parent from work for its hours and its trips, and no longer" {
  week = family("work Mon 0:00-9:00 Home\nmeeting Mon 1:00-2:00 School Review")
  (leaves, returns) = each((50, 130), (49, 130), (50, 131))
  ana = legs_through([
    (home, leaves),
    (school, 60),
    (school, 120),
    (home, returns),
    (home, week_minutes),
  ])
  expect attendance.is_kept(week.adults[1], ana, week.travel) == ((leaves, returns) == (50, 130))
}

test "a child can't be left out" {
  expect Plan.audit(family(""), [at_home(), at_home()], []) fails :someone_missing
}
