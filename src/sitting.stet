// The Sunday sitting: the queue of problems, the fixes for the selected one, and the choices so
// far. It knows nothing about the screen.
import ./booking { Booking, is_booked }
import ./change { Change, is_made_by, is_within_limits }
import ./clock { week_minutes }
import ./dropping { Settled }
import ./fix { Fix, is_fair_order, work_is_each_parents }
import ./loss { Loss }
import ./plan { Plan, has_caregiver }
import ./planner { plan_for }
import ./problem { Problem, is_queue_for, is_queued, problems_in }
import ./route
import ./still_allowed
import ./suggest { fixes_for }
import ./tally { given_by, is_as_written, is_taken }
import ./trial { opened_minutes }
import ./week { Week }

pub type Action =
  | fix(Fix)
  // The `impossible` ones needed a meeting to be out of their way, and went with its move.
  | take_back(made: Change, impossible: List<Change>)

pub data Choice {
  // The one that was selected, unless the week was covered.
  problem: Problem?,
  action: Action,
  // The arrangements that it made needless.
  dropped: List<Change>,
  standing_before: List<Change>,
  week_before: Frozen<Week>,
  losses_before: List<Loss>,
}

pub type Sitting {
  // The week as the family wrote it.
  pub readonly original: Frozen<Week>,
  // What the book had for this week when it was opened, oldest first.
  pub readonly booked: List<Booking>,
  // The arrangements that stand, oldest first.
  pub readonly standing: List<Change>,
  pub readonly plan: Plan,
  pub readonly problems: List<Problem>,
  pub readonly selected: Size,
  pub readonly fixes: List<Fix>,
  pub readonly choices: List<Choice>,
  // What went at the latest choice, or on opening if there has been none.
  pub readonly losses: List<Loss> = [],
}
  // Whatever is chosen or undone, the week stays within the limits that the family wrote.
  claim is_within_limits(@original, @plan.week)

  // The adults' calendars have the arrangements that stand, and no others.
  claim is_made_by(@original, @standing, @plan.week)
  claim every choice in @choices {
    is_made_by(@original, choice.standing_before, choice.week_before)
  }

  // The plan depends on the week alone, and not on how we came to it.
  claim @plan == plan_for(@plan.week)

  // The queue holds just the uncovered minutes, and is empty only when the week is covered.
  claim is_queue_for(@problems, @plan.care)
  claim @problems.is_empty() == @plan.is_covered()

  // The fixes on offer are ranked by the tally as it is now.
  claim is_fair_order(@fixes, @plan.week)
  claim every fix in @fixes { fix.is_priced(@plan.week) }
  claim @selected < @problems.size or (@problems.is_empty() and @fixes.is_empty())

pub fn Sitting.new(week: Week) -> Sitting {
  claim result.original == week and result.plan.week == week

  recalculated(Frozen.of(week), [], [], week, [], _ => true)
}

// Starts with the bookings that are still allowed and needed.
pub fn Sitting.reopened(week: Week, booked: [Booking]) -> Sitting {
  // So the claims on a Sitting hold its plan to the limits in today's file.
  claim result.original == week and result.booked == booked

  // Nothing is made up, or cut to fit.
  claim every made in result.standing { is_booked(made, week, booked) }

  settled = dropping.settled(week, [], still_allowed.from_book(booked, week))
  var sitting = recalculated(Frozen.of(week), booked, settled.standing, settled.week, [], _ => true)
  sitting.losses = loss.on_opening(booked, settled, week)
  sitting
}

// Selects the earliest problem that `is_next` accepts, or else the first.
fn recalculated(
  take original: Frozen<Week>,
  take booked: List<Booking>,
  take standing: List<Change>,
  week: Week,
  take choices: List<Choice>,
  is_next: fn(Problem) -> Bool,
) -> Sitting {
  proved require is_made_by(original, standing, week)
  proved require every choice in choices {
    is_made_by(original, choice.standing_before, choice.week_before)
  }

  claim result.original == original and result.plan.week == week and result.choices == choices
  claim result.booked == booked and result.standing == standing

  plan = plan_for(week)
  problems = problems_in(plan.care)
  selected = problems.find_where(is_next) else 0
  fixes = if problems.get(selected) is some(one) { fixes_for(week, one) } else { [] }
  Sitting { original, booked, standing, plan, problems, selected, fixes, choices }
}

pub fn Sitting.select(edit self, index: Size) {
  if index == @selected or index >= @problems.size { return }
  @fixes = fixes_for(@plan.week, @problems[index])
  @selected = index
}

pub fn Sitting.choose(edit self, index: Size) {
  require index < @fixes.size
  spec before = (old @plan).week
  spec chosen = (old @fixes)[index]

  // Each arrangement, old or new, either stands as it was chosen or is recorded as dropped.
  claim @choices.last() is some(last)
    and is_permutation(@standing + last.dropped, old @standing + chosen.changes)

  // A parent gives up the work that the fix said, or less if something is dropped.
  claim not is_as_written(@original) or every at, adult in before.adults {
    said = chosen.work[at]
    added = given_by(@plan.week.adults[at], before.travel) - given_by(adult, before.travel)
    adult.role is :helper
      or added == said
      or (added < said and @choices.last() is some(last) and not last.dropped.is_empty())
  }

  fix = @fixes[index]
  settled = dropping.settled(@original, @standing, fix.changes)
  proof tally.price_is_added(
    @original, @standing, before, fix.changes, settled.standing, settled.week,
  )
  proof work_is_each_parents(fix, before)

  // A problem that was skipped stays skipped until the end of the queue.
  start = @problems[@selected].span().start
  @record(:fix(fix), settled, each => each.span().end > start)
}

// Takes back the standing arrangement at `index`. That's a choice, so it can make others needless.
pub fn Sitting.take_back(edit self, index: Size) {
  require index < @standing.size
  spec earlier = old @standing
  spec before = (old @plan).week

  // It no longer stands, and nothing takes its place.
  claim not @standing.has(earlier[index]) and every made in @standing { earlier.has(made) }

  // No other arrangement goes without being recorded.
  claim @choices.last() is some(last)
    and last.action is :take_back(named, impossible)
    and named == earlier[index]
    and every made in earlier {
      made == named or @standing.has(made) or impossible.has(made) or last.dropped.has(made)
    }

  // It never costs a parent more work, or a helper more time.
  claim not is_as_written(@original) or every at, adult in before.adults {
    given_by(@plan.week.adults[at], before.travel) <= given_by(adult, before.travel)
  }

  taken = @standing[index]
  others = @standing.filter(made => made != taken)
  allowed = still_allowed.among(others, @original)
  settled = dropping.settled(@original, allowed, [])
  prove every made in allowed { settled.standing.has(made) or settled.dropped.has(made) }
  proof tally.price_is_added(@original, @standing, before, [], settled.standing, settled.week)

  queue = copy @problems
  action = Action.take_back(taken, others.filter(made => not allowed.has(made)))
  @record(action, settled, each => opened_minutes(queue, [each]) > 0)
}

// Remembers the choice, so that it can be undone, and goes on with what it leaves standing.
fn Sitting.record(edit self, action: Action, settled: Settled, is_next: fn(Problem) -> Bool) {
  proved require is_made_by(@original, settled.standing, settled.week)

  choice = Choice {
    problem: @problems.get(@selected),
    action,
    dropped: settled.dropped,
    standing_before: @standing,
    week_before: Frozen.of(@plan.week),
    losses_before: @losses,
  }

  var losses = loss.on_dropping(settled.dropped, @original)
  if action is :take_back(taken, impossible) {
    losses += loss.on_taking_back(taken, impossible, @standing, @original)
  }

  self =
    recalculated(@original, @booked, settled.standing, settled.week, @choices + [choice], is_next)
  @losses = losses
}

pub fn Sitting.can_undo(self) -> Bool { not @choices.is_empty() or not @standing.is_empty() }

// Undoes the latest choice, and returns to its problem. With no choice left, anything that stands
// came from the book, and all of it goes.
pub fn Sitting.undo(edit self) {
  claim if (old @choices).last() is some(last) {
    @plan.week == last.week_before and @standing == last.standing_before
  }

  claim if (old @choices).is_empty() { @standing.is_empty() }

  if not @can_undo() { return }
  choice = @choices.pop() else {
    self = recalculated(copy @original, @booked, [], @original, [], _ => true)
    return
  }

  self = recalculated(
    @original,
    @booked,
    choice.standing_before,
    choice.week_before,
    @choices,
    each => choice.problem == each,
  )
  @losses = choice.losses_before
}

// One undo after taking back gives the same arrangements, in the same order, and the same plan,
// whose week has the tally. It isn't a proof fn, because those can't edit a sitting.
pub fn undo_reverses_take_back(before: Sitting, index: Size) -> Bool {
  require index < before.standing.size
  claim result

  var sitting = copy before
  sitting.take_back(index)
  sitting.undo()
  sitting.standing == before.standing and sitting.plan == before.plan
}

// No child is without a caregiver unless the queue says so, and the queue raises no false alarm.
pub proof fn queued_means_no_caregiver(sitting: Sitting, child: Size, minute: Int) {
  require child < sitting.plan.week.children.size, 0 <= minute < week_minutes
  claim is_queued(sitting.problems, child, minute) != has_caregiver(sitting.plan, child, minute)

  // The child is on exactly one leg in that minute.
  (list, table) = (sitting.plan.care[child], sitting.plan.week.travel)
  legs = list.map(care => care.leg)
  route.some_leg_has(legs, table, minute, legs.size - 1)
  prove every i in 0..list.size {
    every j in i + 1..list.size { list[i].leg.span.end <= list[j].leg.span.start }
  } by {
    route.one_leg_at_a_time(legs, table, i, j)
  }
}

// In a week from a file, the tally counts the minutes that the standing arrangements take.
pub proof fn tally_is_what_stands(sitting: Sitting, index: Size) {
  require is_as_written(sitting.original), index < sitting.original.adults.size
  claim given_by(sitting.plan.week.adults[index], sitting.plan.week.travel)
    == range_list(0, week_minutes)
      .count(minute => is_taken(sitting.standing, sitting.original, index, minute))

  tally.given_means_taken(sitting.original, sitting.standing, sitting.plan.week)
}

// In a week from a file, time off is in working hours and in no meeting, and is never taken twice.
pub proof fn time_off_is_honest(sitting: Sitting) {
  require every adult in sitting.original.adults { adult.released.is_empty() }
  claim every adult in sitting.plan.week.adults {
    change.has_honest_releases(adult)
      and every span in adult.released { change.has_no_meeting_in(adult, span) }
  }
}
