// A plan for the week, and the rules that every plan obeys. The search only proposes a plan. It
// can't be shown or called covered unless it passes the audit here, since nothing else makes a
// Plan.
import ./attendance { keeps_calendar }
import ./clock { Span, week_minutes }
import ./route { Leg, can_be_followed, is_possible }
import ./week { Adult, Child, Week }

// A position among the week's adults, or among the child's own sessions.
pub type Caregiver = adult(Size) | session(Size) | nobody

// Where a child is for a while, and who has them.
pub data Care { leg: Leg, caregiver: Caregiver }

pub type Plan {
  pub readonly week: Week,
  // One for each adult.
  pub readonly routes: List<List<Leg>>,
  // One for each child.
  pub readonly care: List<List<Care>>,
}
  claim @routes.size == @week.adults.size and @care.size == @week.children.size

  // No adult or child travels faster than the table allows.
  claim every legs in @routes { can_be_followed(legs, @week.travel) }
  claim every list in @care { can_be_followed(list.map(care => care.leg), @week.travel) }

  // Whoever is named is really there.
  claim every child, list in @care {
    every care in list {
      care.caregiver is :nobody or is_looked_after(@week, @routes, @week.children[child], care)
    }
  }

  // Nobody skips a meeting, a session, or work that they haven't given up.
  claim are_appointments_kept(@week, @routes, @care)

spec fn is_busy(adult: Adult, minute: Int) -> Bool {
  (any meeting in adult.meetings { meeting.visit.span.start <= minute < meeting.visit.span.end })
    or ((any visit in adult.routine { visit.span.start <= minute < visit.span.end })
      and not (any span in adult.released { span.start <= minute < span.end }))
}

// The child is at a session during its hours, or with an adult who has nothing else to do.
spec fn is_looked_after(week: Week, routes: [List<Leg>], child: Child, care: Care) -> Bool {
  match care.caregiver {
    :nobody => false
    :session(index) => index < child.sessions.size
      and care.leg.from == child.sessions[index].visit.place
      and care.leg.to == care.leg.from
      and care.leg.span == child.sessions[index].visit.span
      and is_named_adult_beside(week, routes, child.sessions[index].caregiver, care.leg)
    :adult(index) => index < week.adults.size
      and index < routes.size
      and (every minute in care.leg.span.start..care.leg.span.end {
        not is_busy(week.adults[index], minute)
      })
      and (any leg in routes[index] { is_beside(leg, care.leg) })
  }
}

// A session's caregiver may be one of the family's own adults, who then has to be there.
spec fn is_named_adult_beside(week: Week, routes: [List<Leg>], name: Str, child: Leg) -> Bool {
  every index, adult in week.adults {
    adult.name != name
      or (index < routes.size and any leg in routes[index] { is_beside(leg, child) })
  }
}

spec fn is_beside(adult: Leg, child: Leg) -> Bool {
  adult.from == child.from
    and adult.to == child.to
    and adult.span.start <= child.span.start
    and child.span.end <= adult.span.end
    and (adult.from == adult.to or adult.span == child.span)
}

spec fn are_appointments_kept(week: Week, routes: [List<Leg>], care: [List<Care>]) -> Bool {
  (every index, adult in week.adults {
    index < routes.size and keeps_calendar(adult, routes[index], week.travel)
  })
    and every index, child in week.children {
      index < care.size and attends_every_session(child, care[index])
    }
}

spec fn attends_every_session(child: Child, list: [Care]) -> Bool {
  every session in 0..child.sessions.size {
    any care in list { care.caregiver == :session(session) }
  }
}

pub type Flaw = someone_missing | impossible_travel | absent_caregiver | missed_appointment

pub fn Plan.audit(
  take week: Week,
  take routes: List<List<Leg>>,
  take care: List<List<Care>>,
) -> Plan {
  claim if succeeds {
    result.week == week and result.routes == routes and result.care == care
  }

  if routes.size != week.adults.size or care.size != week.children.size {
    fail Flaw.someone_missing
  }

  if not routes.all(legs => is_possible(legs, week.travel)) { fail Flaw.impossible_travel }
  if not care.all(list => is_possible(list.map(each => each.leg), week.travel)) {
    fail Flaw.impossible_travel
  }

  if not (every index, list in care {
    are_caregivers_present(week, routes, week.children[index], list)
  }) {
    fail Flaw.absent_caregiver
  }

  if not keeps_appointments(week, routes, care) { fail Flaw.missed_appointment }
  Plan { week, routes, care }
}

fn are_caregivers_present(week: Week, routes: [List<Leg>], child: Child, list: [Care]) -> Bool {
  claim result == every care in list {
    care.caregiver is :nobody or is_looked_after(week, routes, child, care)
  }

  list.all(care => care.caregiver is :nobody or is_caregiver_present(week, routes, child, care))
}

fn is_caregiver_present(week: Week, routes: [List<Leg>], child: Child, care: Care) -> Bool {
  claim result == is_looked_after(week, routes, child, care)

  match care.caregiver {
    :nobody => false
    :session(index) => {
      (name, visit) = (child.sessions[index].caregiver[..], child.sessions[index].visit)
      care.leg == Leg { from: visit.place, to: visit.place, span: visit.span }
        and every at, adult in week.adults {
          adult.name != name or routes[at].any(leg => leg.accompanies(care.leg))
        }
    }
    :adult(index) => is_free_throughout(week.adults[index], care.leg.span)
      and routes[index].any(leg => leg.accompanies(care.leg))
  }
}

fn is_free_throughout(adult: Adult, span: Span) -> Bool {
  claim result == every minute in span.start..span.end { not is_busy(adult, minute) }

  every minute in span.start..span.end { adult.is_free_at(minute) }
}

// Without this, a plan could cover a child by keeping them home from school, or a parent from work.
fn keeps_appointments(week: Week, routes: [List<Leg>], care: [List<Care>]) -> Bool {
  claim result == are_appointments_kept(week, routes, care)

  (every index, adult in week.adults { attendance.is_kept(adult, routes[index], week.travel) })
    and every index, child in week.children { is_always_sent(child, care[index]) }
}

fn is_always_sent(child: Child, list: [Care]) -> Bool {
  claim result == attends_every_session(child, list)

  every session in 0..child.sessions.size { list.any(care => care.caregiver == :session(session)) }
}

pub spec fn has_caregiver(plan: Plan, child: Int, minute: Int) -> Bool {
  0 <= child < plan.care.size and any care in plan.care[child] {
    care.leg.span.start <= minute < care.leg.span.end
      and is_looked_after(plan.week, plan.routes, plan.week.children[child], care)
  }
}

pub fn Plan.is_covered(self) -> Bool {
  @care.all(list => list.all(care => care.caregiver is not :nobody))
}

// A week is called covered only when every child has a named caregiver for every minute.
pub proof fn covered_means_every_minute(plan: Plan, child: Size, minute: Int) {
  require plan.is_covered(), child < plan.week.children.size, 0 <= minute < week_minutes
  claim has_caregiver(plan, child, minute)

  legs = plan.care[child].map(care => care.leg)
  route.some_leg_has(legs, plan.week.travel, minute, legs.size - 1)
}

// One adult is never named for two children who are in different places at the time.
pub proof fn no_adult_is_split(
  plan: Plan,
  adult: Size,
  first: Size,
  one: Care,
  second: Size,
  other: Care,
) {
  require first < plan.care.size, plan.care[first].has(one), one.caregiver == :adult(adult)
  require second < plan.care.size, plan.care[second].has(other), other.caregiver == :adult(adult)
  require one.leg.span.start < other.leg.span.end, other.leg.span.start < one.leg.span.end
  claim one.leg.from == other.leg.from and one.leg.to == other.leg.to

  legs = plan.routes[adult]
  prove every i in 0..legs.size {
    every j in i + 1..legs.size { legs[i].span.end <= legs[j].span.start }
  } by {
    // Both children are beside a leg of this adult's, and no two of those overlap.
    route.one_leg_at_a_time(legs, plan.week.travel, i, j)
  }
}
