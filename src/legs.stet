// Turns the search's steps into each adult's route and each child's care.
import ./clock { span_in_week }
import ./plan { Care, Caregiver }
import ./route { Leg }
import ./search { Step }
import ./travel { Place, home }
import ./week { Child, Week }

// The legs of someone who is on the road until `arrival`, and then stays for the rest of the step.
fn legs_in(step: Step, from: Place, to: Place, arrival: Int) -> List<Leg> {
  (start, end) = (step.slice.start, step.slice.end)
  var legs = List<Leg>()
  if span_in_week(start, min(arrival, end)) is some(span) { legs.push(Leg { from, to, span }) }
  if span_in_week(max(arrival, start), end) is some(span) { legs.push(Leg { from: to, to, span }) }
  legs
}

// Lists the adult's legs in each step.
fn legs_by_step(steps: [Step], adult: Size) -> List<List<Leg>> {
  var legs = List<List<Leg>>(), from = home
  for step in steps {
    from = step.stints[adult].from else from
    legs.push(legs_in(step, from, step.positions[adult].place, step.positions[adult].arrival))
  }

  legs
}

fn continues(last: Leg, next: Leg) -> Bool { last.from == next.from and last.to == next.to }

pub fn route_of(steps: [Step], adult: Size) -> List<Leg> {
  var legs = List<Leg>()
  for leg in legs_by_step(steps, adult).flat_map(each => each) {
    if legs.last() is some(last) and continues(last, leg) {
      legs[legs.size - 1].span.end = leg.span.end
    } else {
      legs.push(leg)
    }
  }

  legs
}

pub fn care_in(steps: [Step], week: Week) -> List<List<Care>> {
  adults = List.filled_by(week.adults.size, adult => legs_by_step(steps, adult))
  minders = minders_in(steps)
  List.filled_by(
    week.children.size,
    index => care_of(steps, index, week.children[index], adults, minders),
  )
}

fn care_of(
  steps: [Step],
  index: Size,
  child: Child,
  adults: [List<List<Leg>>],
  minders: [Caregiver],
) -> List<Care> {
  var care = List<Care>()
  for at, step in steps {
    now = step.slice.start
    match step.children[index] {
      :at_home => add(edit care, legs_in(step, home, home, now), minders[at])
      :attending(place) => {
        session = child.sessions.find_where(each => each.visit.span.has(now))
          else panic("a child attends only during a session")
        add(edit care, legs_in(step, place, place, now), :session(session))
      }
      :out_with(adult) => add(edit care, adults[adult][at], :adult(adult))
      :stranded(to, arrival) => {
        is_under_way = at > 0 and steps[at - 1].children[index] == step.children[index]

        // A child who couldn't come from home in time was there when the week began.
        from =
          care.last().map(last => if is_under_way { last.leg.from } else { last.leg.to }) else to
        add(edit care, legs_in(step, from, to, arrival), :nobody)
      }
    }
  }

  care
}

fn add(edit care: List<Care>, legs: [Leg], caregiver: Caregiver) {
  for leg in legs {
    if care.last() is some(last) and last.caregiver == caregiver and continues(last.leg, leg) {
      care[care.size - 1].leg.span.end = leg.span.end
    } else {
      care.push(Care { leg, caregiver })
    }
  }
}

// Names the adult who has the children who are at home, in each step. To keep handoffs few, that's
// whoever has some of them already, or else the adult who can stay the longest.
fn minders_in(steps: [Step]) -> List<Caregiver> {
  var minders = List<Caregiver>(), with_children = List<Size>()
  for at, step in steps {
    minder = with_children.first_where(adult => step.stints[adult].can_mind_at_home())
      else longest_at_home(steps[at..])
    minders.push(if minder is some(adult) { :adult(adult) } else { :nobody })

    with_children.clear()
    if minder is some(adult) and step.children.has(:at_home) { with_children.push(adult) }
    for custody in step.children {
      if custody is :out_with(escort) { with_children.push(escort) }
    }
  }

  minders
}

fn longest_at_home(steps: [Step]) -> Size? {
  var best: Size? = none, longest = 0
  for adult in 0..steps[0].stints.size {
    stay = steps.find_where(step => not step.stints[adult].can_mind_at_home()) else steps.size
    if stay > longest { (best, longest) = (adult, stay) }
  }

  best
}
