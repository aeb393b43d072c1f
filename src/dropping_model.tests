// A slow model of which arrangements stand after a choice. It reads them from their printed words,
// and shares no code with making a change, with the tally or with dropping.
import ./arranging { arrange, minutes_lost }
import ./clock { Minute, Span }
import ./planner { Planner }
import ./report
import ./sitting { Sitting }
import ./support/ordinary_world { ordinary_week }
import ./support/printed { sentences_in }
import ./support/sittings { mixed_choices }
import ./support/small_world { awkward_week }
import ./support/untidy_world { untidy_week }
import ./week { Week }
import ./wording

pub type Item =
  | time(adult: Size, span: Span)
  | meeting(adult: Size, index: Size, span: Span)
  | start(child: Size, index: Size, minute: Minute)
  | end(child: Size, index: Size, minute: Minute)

fn difference(before: Week, after: Week) -> Item {
  for at, adult in after.adults {
    was = before.adults[at]
    if adult.released.get(was.released.size) is some(span) { return :time(at, span) }
    for index, meeting in adult.meetings {
      if meeting != was.meetings[index] { return :meeting(at, index, meeting.visit.span) }
    }
  }

  for at, child in after.children {
    for index, session in child.sessions {
      (was, now) = (before.children[at].sessions[index].visit.span, session.visit.span)
      if now.start != was.start { return :start(at, index, now.start) }
      if now.end != was.end { return :end(at, index, now.end) }
    }
  }

  panic("every sentence changes something")
}

pub fn items_in(lines: [Text], take week: Week) -> List<Item> {
  var items = List<Item>()
  for sentence in sentences_in(lines) {
    before = copy week
    arrange(edit week, sentence)
    items.push(difference(before, week))
  }

  items
}

pub fn week_with(items: [Item], take week: Week) -> Week {
  for item in items {
    match item {
      :time(adult, span) => week.adults[adult].released.push(span)
      :meeting(adult, index, span) => week.adults[adult].meetings[index].visit.span = span
      :start(child, index, minute) => week.children[child].sessions[index].visit.span.start = minute
      :end(child, index, minute) => week.children[child].sessions[index].visit.span.end = minute
    }
  }

  week
}

// Only a meeting that has gone back can be in the way of what's left.
pub fn has_clash(written: Week, week: Week) -> Bool {
  any at, adult in week.adults {
    any index, meeting in adult.meetings {
      adult.released.any(span => span.overlaps(meeting.visit.span))
        or (meeting != written.adults[at].meetings[index]
          and any position, other in adult.meetings {
            position != index and not week.travel.allows_both(meeting.visit, other.visit)
          })
    }
  }
}

// Each child's uncovered minutes.
pub fn uncovered(edit planner: Planner, week: Week) -> Set<(Int, Int)> {
  var minutes = Set<(Int, Int)>()
  for child, list in planner.preview(week) {
    for care in list.filter(each => each.caregiver is :nobody) {
      for minute in care.leg.span.start..care.leg.span.end { minutes.add((child, minute)) }
    }
  }

  minutes
}

fn work_lost(written: Week, week: Week) -> Int {
  minutes_lost(written, week, 0).size + minutes_lost(written, week, 1).size
}

pub fn next_to_go(edit planner: Planner, items: [Item], written: Week) -> Size? {
  week = week_with(items, written)
  gaps = uncovered(edit planner, week)
  var needless = List<(Int, Size)>()
  for index in 0..items.size {
    without = week_with(items[..index] + items[index + 1..], written)
    if has_clash(written, without) or not gaps.has_all(uncovered(edit planner, without)) {
      continue
    }

    needless.push((work_lost(written, week) - work_lost(written, without), index))
  }

  needless.min_by(((cost, index)) => (-cost, index)).map(((_, index)) => index)
}

// Returns how many arrangements went.
fn expect_model_agrees(before: Sitting, after: Sitting) -> Int {
  written = before.original
  :fix(fix) = after.choices[before.choices.size].action else panic("a fix was chosen")
  var items = items_in(report.arrangements(before), written)
    + items_in([wording.fix_sentence(before.plan.week, fix)], before.plan.week)
  var planner = Planner.new(written.travel), dropped = 0
  promised = uncovered(edit planner, week_with(items, written))
  while next_to_go(edit planner, items, written) is some(index) {
    _ = items.remove(index)
    dropped += 1
  }

  expect items_in(report.arrangements(after), written) == items
  expect after.plan.week == week_with(items, written)
  expect promised.has_all(uncovered(edit planner, after.plan.week))
  dropped
}

test "after each choice, just the needless arrangements go, in order, and no child is uncovered" {
  set_time_limit(120s)
  var dropped = 0
  for number in 0..120 {
    seed = u64(number)
    for week in [ordinary_week(seed), untidy_week(seed), awkward_week(seed)] {
      for (before, after) in mixed_choices(week, seed) {
        dropped += expect_model_agrees(before, after)
      }
    }
  }

  expect dropped > 30
}

test "a session that's extended back past midnight, and then at its end, goes by one day" {
  turns = mixed_choices(awkward_week(494), 494)
  for (before, after) in turns { _ = expect_model_agrees(before, after) }
  expect report.arrangements(turns[1].1) == [
    "Extend Leo's Monday at Club to start at 23:50.",
    "Extend Leo's Monday at Club to end at 2:00.",
  ]
}
