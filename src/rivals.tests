// Sets the suggestions against other changes that could have been made, on generated weeks. It
// scores each by the plan's own gaps, and shares no code with the trials that chose them.
import random
import ./change { Change, Edge }
import ./clock { Span }
import ./fix { Fix }
import ./problem { Problem }
import ./sitting { Sitting }
import ./suggest { fixes_for }
import ./support/coverage { Previewer }
import ./support/ordinary_world { crowded_week, week_of_meetings }
import ./support/printed { suggestions }
import ./support/sittings { any_sitting, mixed_choices }
import ./tally
import ./week { Week }

// `before` is each child's gaps in the week as it stands.
data Judge { week: Week, problem: Problem, previewer: Previewer, before: List<List<Span>> }

// Uncovered minutes: those of the problem, those that are new, and all of the week's.
data Score { left: Int = 0, opened: Int = 0, total: Int = 0 }

fn Score.unsolved(self) -> Int { @left + @opened }

fn said_by(fix: Fix) -> Score {
  Score { left: fix.minutes_left(), opened: fix.opened_minutes, total: fix.merit.uncovered_minutes }
}

fn gaps(edit previewer: Previewer, week: Week) -> List<List<Span>> {
  previewer.care(week).map(list => {
    list.filter(care => care.caregiver is :nobody).map(care => care.leg.span)
  })
}

fn Judge.new(week: Week, problem: Problem) -> Judge {
  var previewer = Previewer.new(week.travel)
  before = gaps(edit previewer, week)
  Judge { week, problem, previewer, before }
}

// Returns none if the changes aren't allowed.
fn Judge.score(edit self, changes: [Change]) -> Score? {
  var score = Score {}
  for child, spans in gaps(edit @previewer, try change.all_applied(@week, changes)) {
    for span in spans {
      score.total += span.length()
      score.opened += span.without(@before[child]).sum(piece => piece.length())
      if @problem.children.has(child) { score.left += span.shared_minutes(@problem.span()) }
    }
  }

  score
}

// Each multiple of `step` that's under `most`, and then `most` itself.
fn steps_to(most: Int, step: Int) -> List<Int> {
  List.filled_by(most.ceil_div(step), index => min((index + 1) * step, most))
}

// The same change, asking for less.
fn smaller(week: Week, made: Change) -> List<Change> {
  match made {
    :release(adult, span) => {
      cuts = ([1, 2] + steps_to(span.length(), 15)).filter(cut => cut < span.length())
      cuts.flat_map(cut => [
        Change.release(adult, Span { start: span.start + cut, end: span.end }),
        Change.release(adult, Span { start: span.start, end: span.end - cut }),
      ])
    }
    :extend(child, session, edge) => extensions(week, child, session).filter(other => {
      match (edge, other) {
        (:start(minute), :extend(_, _, :start(less))) => less > minute
        (:end(minute), :extend(_, _, :end(less))) => less < minute
        else => false
      }
    })
    :move(_, _, _) => []
  }
}

fn extensions(week: Week, child: Size, index: Size) -> List<Change> {
  session = week.children[child].sessions[index]
  booked = session.visit.span
  earlier =
    steps_to(booked.start - session.limit.start, 5).map(extra => Edge.start(booked.start - extra))
  later = steps_to(session.limit.end - booked.end, 5).map(extra => Edge.end(booked.end + extra))
  (earlier + later).map(edge => Change.extend(child, index, edge))
}

// Every extension and every move, and every release that's a whole stretch or half hours of one.
fn single_changes(week: Week) -> List<Change> {
  var changes = List<Change>()
  for index, adult in week.adults {
    taken = adult.released + adult.meetings.map(meeting => meeting.visit.span)
    for stretch in adult.offers.flat_map(offer => offer.without(taken)) {
      for start in stretch.start..stretch.end by 30 {
        for length in steps_to(stretch.end - start, 30) {
          changes.push(:release(index, Span { start, end: start + length }))
        }
      }
    }

    for at, meeting in adult.meetings {
      length = meeting.minutes
      for window in meeting.windows {
        for start in window.start..=window.end - length by 15 {
          changes.push(:move(index, at, Span { start, end: start + length }))
        }
      }
    }
  }

  for index, child in week.children {
    for session in 0..child.sessions.size { changes += extensions(week, index, session) }
  }

  changes
}

fn Judge.is_wasteful(edit self, changes: [Change]) -> Bool {
  score = @score(changes) else panic("an offered fix is allowed")
  for index, made in changes {
    var others = copy changes
    _ = others.remove(index)
    rivals = smaller(@week, made).map(less => changes[..index] + [less] + changes[index + 1..])
    for rival in rivals + [others] {
      other = @score(rival) else continue
      if other.unsolved() <= score.unsolved() and other.total <= score.total { return true }
    }
  }

  false
}

fn Judge.can_one_change_help(edit self) -> Bool {
  before = @score([]) else panic("no change is always allowed")
  for made in single_changes(@week) {
    if @score([made]) is some(score) and score.unsolved() < before.left { return true }
  }

  false
}

// Each stretch that's on offer within `window`, and starts and ends on one of its quarter hours.
fn releases_within(week: Week, index: Size, window: Span) -> List<Change> {
  var changes = List<Change>()
  for start in window.start..window.end by 15 {
    for length in steps_to(window.end - start, 15) {
      changes.push(:release(index, Span { start, end: start + length }))
    }
  }

  changes.filter(made => change.all_applied(week, [made]) is not none)
}

fn Judge.can_two_adults_help(edit self) -> Bool {
  before = @score([]) else panic("no change is always allowed")
  window = @problem.span().widened(45, 45)
  releases = List.filled_by(@week.adults.size, adult => releases_within(@week, adult, window))
  for adult, own in releases {
    for other in releases[adult + 1..].flat_map(each => each) {
      for one in own {
        if @score([one, other]) is some(score) and score.unsolved() < before.left { return true }
      }
    }
  }

  false
}

test "part way through a sitting, each fix does what it says and asks for no more than it needs" {
  set_time_limit(120s)
  var tried = 0
  for seed in 0..150 {
    sitting = any_sitting(u64(seed))
    for one in sitting.problems {
      var judge = Judge.new(sitting.plan.week, one)
      for fix in fixes_for(sitting.plan.week, one) {
        expect (seed, judge.score(fix.changes)) == (seed, some(said_by(fix)))
        expect (seed, judge.is_wasteful(fix.changes)) == (seed, false)
        tried += 1
      }
    }
  }

  expect tried > 200
}

test "a problem has no fix only if no single change would help it, but for the known misses" {
  set_time_limit(120s)
  var without_fix = 0, missed = List<Int>()
  for seed in 0..600 {
    sitting = any_sitting(u64(seed))
    for one in sitting.problems {
      if not fixes_for(sitting.plan.week, one).is_empty() { continue }
      var judge = Judge.new(sitting.plan.week, one)
      if judge.can_one_change_help() { missed.push(seed) }
      without_fix += 1
    }
  }

  // In each, part of the helper's offer helps and all of it doesn't. In the first she'd be sent to
  // fetch the other child, and in the second she'd start the week at Home, too far from the pickup.
  expect missed == [133, 540] and without_fix > 25
}

test "with crowded pickups, a problem has no fix only if freeing two adults wouldn't help it" {
  set_time_limit(120s)
  var needing_two = 0, missed = List<Int>()
  for seed in 0..410 {
    for (_, sitting) in mixed_choices(crowded_week(u64(seed)), u64(seed)) {
      for one in sitting.problems {
        var judge = Judge.new(sitting.plan.week, one)
        fixes = fixes_for(sitting.plan.week, one)
        if fixes.is_empty() and judge.can_two_adults_help() { missed.push_unique(seed) }

        joint = fixes.filter(fix => fix.changes.any(made => made.adult() != fix.changes[0].adult()))
        if not joint.is_empty() { needing_two += 1 }
        for fix in joint {
          expect (seed, judge.score(fix.changes)) == (seed, some(said_by(fix)))
          expect (seed, judge.is_wasteful(fix.changes)) == (seed, false)
        }
      }
    }
  }

  expect missed == [] and needing_two > 8
}

// Half days that could be whole ones. An adult who leads a session is held only to its old limit.
fn with_long_limits(take week: Week) -> Week {
  for edit child in week.children {
    for edit session in child.sessions {
      if week.adults.any(adult => adult.name == session.caregiver) { continue }
      session.limit = session.limit.widened(5 * 60, 5 * 60)
    }
  }

  week
}

test "if extending a session would help a problem, an extension of it that's as good is offered" {
  set_time_limit(120s)
  var helpful = 0
  for seed in 0..60 {
    sitting = Sitting.new(with_long_limits(any_sitting(u64(seed)).plan.week))
    week = sitting.plan.week
    for one in sitting.problems {
      var judge = Judge.new(week, one)
      fixes = fixes_for(week, one)
      for rival in single_changes(week) {
        :extend(child, session, _) = rival else continue
        score = judge.score([rival]) else continue
        if score.unsolved() >= one.children.size * one.span().length() { continue }

        is_matched = fixes.any(fix => {
          fix.changes is [:extend(whose, which, _)]
            and (whose, which) == (child, session)
            and fix.merit.unsolved_minutes <= score.unsolved()
        })

        expect (seed, rival, is_matched) == (seed, rival, true)
        helpful += 1
      }
    }
  }

  expect helpful > 1000
}

test "if a move would solve a problem by itself, one of that meeting that's as cheap is offered" {
  set_time_limit(120s)
  var solving = 0
  for seed in 0..450 {
    sitting = match seed % 3 {
      0 => any_sitting(u64(seed))
      1 => Sitting.new(week_of_meetings(u64(seed)))
      else => Sitting.new(week_of_meetings(u64(seed), "travel Home London 150"))
    }

    week = sitting.plan.week
    for one in sitting.problems {
      var judge = Judge.new(week, one)
      fixes = fixes_for(week, one)
      for rival in single_changes(week) {
        :move(adult, _, _) = rival else continue
        if judge.score([rival])?.unsolved() != 0 { continue }

        is_matched = fixes.any(fix => {
          fix.changes is [made]
            and made.moves_same_meeting(rival)
            and fix.merit.unsolved_minutes == 0
            and fix.merit.work_minutes <= tally.minutes_added([rival], week, adult)
        })

        expect (seed, rival, is_matched) == (seed, rival, true)
        solving += 1
      }
    }
  }

  expect solving > 500
}

test "the order in which meetings are written changes no suggestion" {
  set_time_limit(120s)
  var with_moves = 0
  for seed in 0..400 {
    var rng = random.new(u64(seed))
    week = week_of_meetings(u64(seed))
    var shuffled = copy week
    for edit adult in shuffled.adults { rng.shuffle(edit adult.meetings) }
    for one in Sitting.new(week).problems {
      offered = suggestions(week, one)
      expect (seed, suggestions(shuffled, one)) == (seed, offered)
      if offered.any(each => each.count(" moves ") > 1) { with_moves += 1 }
    }
  }

  expect with_moves > 15
}

// The same week, in which each meeting can go only to its last slot among these, if it has one.
fn pinned(week: Week, moves: [Change]) -> Week {
  var narrow = copy week
  for edit adult in narrow.adults {
    for edit meeting in adult.meetings { meeting.windows.clear() }
  }

  for made in moves {
    if made is :move(adult, at, span) { narrow.adults[adult].meetings[at].windows = [span] }
  }

  narrow
}

test "allowing a meeting just one of its slots never gives a cheaper fix that helps as much" {
  set_time_limit(120s)
  var compared = 0
  for seed in 0..400 {
    week = week_of_meetings(u64(seed))
    moves = single_changes(week).filter(made => made is :move(_, _, _))
    for one in Sitting.new(week).problems {
      best = fixes_for(week, one).first() else continue
      if best.merit.work_minutes == 0 or best.merit.moved_meetings == 0 { continue }

      for slot in moves.filter(each => best.changes.any(made => made.moves_same_meeting(each))) {
        rival = fixes_for(pinned(week, best.changes + [slot]), one).first() else continue
        if said_by(rival) != said_by(best) { continue }
        expect (seed, slot, rival.merit.work_minutes >= best.merit.work_minutes)
          == (seed, slot, true)
        compared += 1
      }
    }
  }

  expect compared > 300
}
