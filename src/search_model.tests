// An exhaustive model of whether a week can be covered. It steps an hour at a time, and lets every
// adult stay or set out for anywhere at every step, so it shares none of the search's shortcuts.
import random
import ./change
import ./clock { Span }
import ./planner { plan_for }
import ./support/small_world { generated_week, hours_in_play }
import ./travel { TravelTable, TravelTime, Visit, home }
import ./week { Adult, Week }

// Someone who is `hours_left` from a place. A child also has an escort, when away from home.
data Spot { place: Size, hours_left: Int = 0, escort: Int? = none }

// Everyone's spot, and for each adult whether their latest trip has had no purpose so far.
data State { spots: List<Spot>, is_idle: List<Bool> }

type Detours = allowed | only_for_a_child

fn is_on(visit: Visit, hour: Int) -> Bool { visit.span.start <= hour * 60 < visit.span.end }

fn is_busy(adult: Adult, hour: Int) -> Bool {
  adult.meetings.any(meeting => is_on(meeting.visit, hour)) or workplace(adult, hour) is not none
}

fn workplace(adult: Adult, hour: Int) -> Size? {
  if adult.released.any(span => span.start <= hour * 60 < span.end) { return none }
  adult.routine.first_where(visit => is_on(visit, hour))?.place
}

fn required_place(week: Week, adult: Adult, hour: Int) -> Size? {
  meetings = adult.meetings.map(meeting => meeting.visit)
  if meetings.first_where(each => is_on(each, hour)) is some(current) { return current.place }
  desk = try workplace(adult, hour)
  rows = week.travel.rows
  is_on_the_way = meetings.any(each => {
    each.span.start - rows[desk][each.place] <= hour * 60 < each.span.end + rows[each.place][desk]
  })

  if is_on_the_way { none } else { desk }
}

fn adult_choices(week: Week, adult: Adult, spot: Spot, hour: Int) -> List<Spot> {
  if required_place(week, adult, hour) is some(place) {
    return if spot == Spot { place } { [spot] } else { [] }
  }

  if spot.hours_left > 0 { return [spot] }
  List.filled_by(3, to => Spot { place: to, hours_left: week.travel.rows[spot.place][to] / 60 })
}

// `before` and `during` begin with the adults' spots, before and after they chose for this hour.
fn child_choices(
  week: Week,
  person: Size,
  before: [Spot],
  during: [Spot],
  hour: Int,
) -> List<Spot> {
  spot = before[person]
  sessions = week.children[person - week.adults.size].sessions
  if sessions.first_where(each => is_on(each.visit, hour)) is some(session) {
    is_there = spot.hours_left == 0 and spot.place == session.visit.place
    return if is_there { [Spot { place: spot.place }] } else { [] }
  }

  var choices = List<Spot>()
  can_change_hands = spot.hours_left == 0 and (spot.place == home or spot.escort is none)
  for index, adult in week.adults {
    can_take = can_change_hands and before[index] == Spot { place: spot.place }
    if not is_busy(adult, hour) and (can_take or spot.escort == some(index)) {
      choices.push(Spot { ..during[index], escort: index })
    }
  }

  choices
}

// Returns none if an adult leaves a place where they had no duty, and no child changed hands.
fn idle_after(week: Week, state: State, during: [Spot], hour: Int) -> List<Bool>? {
  (adults, before) = (week.adults.size, state.spots[..])
  var is_idle = copy state.is_idle
  for index, adult in week.adults {
    if required_place(week, adult, hour) is not none { is_idle[index] = false }
    for child in adults..during.size {
      (had, has) = (before[child].escort == index, during[child].escort == index)
      if had == has or not is_idle[index] { continue }

      // It's no reason to call at home if the child could have stayed there with someone else.
      is_needless = has and during[index] == Spot { place: home } and any other in 0..adults {
        other != index and during[other] == during[index] and not is_busy(week.adults[other], hour)
      }

      if is_needless { return none }
      is_idle[index] = false
    }

    if during[index].place != before[index].place {
      if is_idle[index] { return none }
      is_idle[index] = true
    }
  }

  is_idle
}

fn can_be_covered(week: Week, detours: Detours = :allowed) -> Bool {
  people = week.adults.size + week.children.size
  var states = Set<State>()
  states.add(State {
    spots: List.filled(people, Spot { place: home }),
    is_idle: List.filled(week.adults.size, false),
  })

  for hour in 0..hours_in_play {
    var next = Set<State>()
    for state in states {
      before = state.spots[..]
      var partial: List<List<Spot>> = [[]]
      for person in 0..people {
        partial = partial.flat_map(during => {
          choices = if person >= week.adults.size {
            child_choices(week, person, before, during, hour)
          } else if hour == 0 and workplace(week.adults[person], 0) is some(place) {
            List.filled(1, Spot { place })  // A helper wakes up at their own place.
          } else {
            adult_choices(week, week.adults[person], before[person], hour)
          }

          choices.map(choice => during + [choice])
        })
      }

      for during in partial {
        is_idle = match detours {
          :allowed => copy state.is_idle
          :only_for_a_child => idle_after(week, state, during, hour) else continue
        }

        spots = during.map(spot => Spot { ..spot, hours_left: max(spot.hours_left - 1, 0) })
        next.add(State { spots, is_idle })
      }
    }

    states = next
  }

  not states.is_empty()
}

test "a week is called covered exactly when the model can cover it" {
  set_time_limit(120s)
  var covered = 0
  for seed in 0..600 {
    var week = generated_week(u64(seed), 0, [60, 120])
    if seed % 2 == 0 { week.adults[2].released = week.adults[2].offers }
    is_possible = can_be_covered(week)
    expect (seed, plan_for(week).is_covered()) == (seed, is_possible)
    if is_possible { covered += 1 }
  }

  // Both answers have to be common, or this shows little.
  expect 100 < covered < 500
}

// Releases a few whole hours, as fixes might. Those that aren't on offer are left out.
fn with_time_given(take week: Week, edit rng: random.Rng) -> Week {
  for _ in 0..6 {
    start = rng.between(1, hours_in_play - 4)
    span = Span { start: start * 60, end: (start + rng.between(1, 3)) * 60 }
    if change.all_applied(week, [:release(rng.below(3), span)]) is some(after) { week = after }
  }

  week
}

// The same week, starting at `origin`, with each hour lasting `unit` minutes. It's just as easy to
// cover, but the search meets midnight, and waits that are shorter than a call at home.
fn replayed(take week: Week, origin: Int, unit: Int) -> Week {
  week.travel = TravelTable.new(week.travel.times.map(time => TravelTime {
    ..time,
    minutes: time.minutes / 60 * unit,
  }))

  for edit adult in week.adults {
    for edit span in adult.released { shift(edit span, origin, unit) }
    for edit meeting in adult.meetings { shift(edit meeting.visit.span, origin, unit) }
    if adult.role is :helper { continue }
    for edit visit in adult.routine { shift(edit visit.span, origin, unit) }
  }

  for edit child in week.children {
    for edit session in child.sessions { shift(edit session.visit.span, origin, unit) }
  }

  week
}

fn shift(edit span: Span, origin: Int, unit: Int) {
  span = Span { start: origin + span.start / 60 * unit, end: origin + span.end / 60 * unit }
}

test "the model agrees after time is given, across midnight and with short trips" {
  set_time_limit(120s)
  var covered = 0
  for seed in 600..1000 {
    var rng = random.new(u64(seed))
    week = with_time_given(generated_week(u64(seed), 0, [60, 120]), edit rng)
    is_possible = can_be_covered(week)
    for unit in [1, 7, 19, 60] {
      origin = clock.day_minutes - rng.below(hours_in_play) * unit - rng.below(2)
      is_covered = plan_for(replayed(week, origin, unit)).is_covered()
      expect (seed, unit, is_covered) == (seed, unit, is_possible)
    }

    if is_possible { covered += 1 }
  }

  expect 60 < covered < 340
}

test "however slow a direct trip is, a week is covered if runs for the children can cover it" {
  set_time_limit(120s)
  var covered = 0
  for seed in 1000..2500 {
    var rng = random.new(u64(seed))
    week = with_time_given(generated_week(u64(seed), 0, [60, 60, 180]), edit rng)
    if not can_be_covered(week, :only_for_a_child) { continue }
    for unit in [7, 60] {
      origin = clock.day_minutes - rng.below(hours_in_play) * unit
      expect (seed, unit, plan_for(replayed(week, origin, unit)).is_covered()) == (seed, unit, true)
    }

    covered += 1
  }

  expect covered > 200
}
