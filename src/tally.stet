// The tally: how much work a parent has given up, or how long a helper has been asked for.
import ./change { Change, includes, is_made_by }
import ./clock { Span, week_minutes }
import ./travel { TravelTable, Visit }
import ./week { Adult, Meeting, Week }

// The minute has been released, or a moved meeting takes it.
pub spec fn is_given(adult: Adult, table: TravelTable, minute: Int) -> Bool {
  includes(adult.released, minute) or any meeting in adult.meetings {
    displaces(meeting, meeting.visit.span, adult.routine, table, minute)
  }
}

// A meeting that's written wholly outside working hours, once moved to `slot`, takes the working
// minutes that it fills, and those of the trips from work and back.
spec fn displaces(
  meeting: Meeting,
  slot: Span,
  routine: [Visit],
  table: TravelTable,
  minute: Int,
) -> Bool {
  (written, place) = (meeting.written, meeting.visit.place)
  slot != written
    and (every work in routine {
      work.span.end <= written.start or written.end <= work.span.start
    })
    and any work in routine {
      work.span.start <= minute < work.span.end
        and slot.start - table.trip(work.place, place) <= minute
        and minute < slot.end + table.trip(place, work.place)
    }
}

// It counts the minutes of the week, so none can count twice.
pub spec fn given_by(adult: Adult, table: TravelTable) -> Int {
  range_list(0, week_minutes).count(minute => is_given(adult, table, minute))
}

// One of the changes takes this minute from the adult at `index`.
pub spec fn is_taken(changes: [Change], week: Week, index: Int, minute: Int) -> Bool {
  adult = week.adults.get(index) else return false
  any made in changes {
    match made {
      :release(whose, span) => whose == index and span.start <= minute < span.end
      :move(whose, at, slot) => whose == index
        and at < adult.meetings.size
        and displaces(adult.meetings[at], slot, adult.routine, week.travel, minute)
      :extend(_, _, _) => false
    }
  }
}

pub spec fn added_by(changes: [Change], week: Week, index: Int) -> Int {
  adult = week.adults.get(index) else return 0
  range_list(0, week_minutes).count(minute => {
    is_taken(changes, week, index, minute) and not is_given(adult, week.travel, minute)
  })
}

// Nothing has been given up or moved.
pub spec fn is_as_written(week: Week) -> Bool {
  every adult in week.adults { adult.released.is_empty() and are_unmoved(adult.meetings) }
}

pub spec fn are_unmoved(meetings: [Meeting]) -> Bool {
  every meeting in meetings { meeting.visit.span == meeting.written }
}

pub fn minutes_given(adult: Adult, table: TravelTable) -> Int {
  claim result == given_by(adult, table)

  minutes_in(spans_given(adult, table), except: [])
}

pub fn running_total(adult: Adult, table: TravelTable) -> Int {
  claim result == adult.given_earlier + given_by(adult, table)

  adult.given_earlier + minutes_given(adult, table)
}

// What the changes would add to this adult's tally, with no credit for what they'd take out of it.
pub fn minutes_added(changes: [Change], week: Week, index: Size) -> Int {
  claim result == added_by(changes, week, index)

  minutes_in(spans_taken(changes, week, index), spans_given(week.adults[index], week.travel))
}

fn spans_given(adult: Adult, table: TravelTable) -> List<Span> {
  claim every minute: Int { includes(result, minute) == is_given(adult, table, minute) }

  adult.released
    + adult.meetings.flat_map(each => work_displaced(each, each.visit.span, adult.routine, table))
}

fn spans_taken(changes: [Change], week: Week, index: Size) -> List<Span> {
  claim every minute: Int {
    includes(result, minute) == is_taken(changes, week, index, minute)
  }

  adult = week.adults[index]
  var spans = List<Span>()
  for made in changes {
    match made {
      :release(whose, span) if whose == index => spans.push(span)
      :move(whose, at, slot) if whose == index =>
        spans += work_displaced(adult.meetings[at], slot, adult.routine, week.travel)
      else => {}
    }
  }

  spans
}

fn work_displaced(
  meeting: Meeting,
  slot: Span,
  routine: [Visit],
  table: TravelTable,
) -> List<Span> {
  claim every minute: Int {
    includes(result, minute) == displaces(meeting, slot, routine, table, minute)
  }

  is_free = slot == meeting.written or routine.any(work => work.span.overlaps(meeting.written))
  if is_free { return [] }

  visit = Visit { ..meeting.visit, span: slot }
  routine.filter_map(work => work.span.intersection(table.time_away(work.place, visit)))
}

// The spans may overlap, as time off and the trip to a meeting can.
fn minutes_in(spans: [Span], except: [Span]) -> Int {
  claim result == range_list(0, week_minutes)
    .count(minute => { includes(spans, minute) and not includes(except, minute) })

  start = spans.map(span => span.start).min() else return 0
  end = spans.map(span => span.end).max() else return 0
  var count = 0
  for minute in start..end {
    if spans.any(span => span.has(minute)) and not except.any(span => span.has(minute)) {
      count += 1
    }
  }

  count
}

// A tally has just the minutes that the arrangements take.
pub proof fn given_means_taken(original: Week, changes: [Change], week: Week) {
  require is_as_written(original), is_made_by(original, changes, week)
  claim every index, adult in week.adults {
    every minute: Int {
      is_given(adult, week.travel, minute) == is_taken(changes, original, index, minute)
    }
  }
}

// A choice adds its price to each tally, or less if some of the arrangements no longer stand.
pub proof fn price_is_added(
  original: Week,
  earlier: [Change],
  before: Week,
  chosen: [Change],
  standing: [Change],
  after: Week,
) {
  require is_made_by(original, earlier, before), is_made_by(original, standing, after)
  require every made in standing { earlier.has(made) or chosen.has(made) }

  spec all_stand = every made in earlier + chosen { standing.has(made) }
  claim every index, adult in before.adults {
    added = given_by(after.adults[index], before.travel) - given_by(adult, before.travel)
    price = added_by(chosen, before, index)
    not is_as_written(original) or added == price or (added < price and not all_stand)
  }

  if is_as_written(original) {
    given_means_taken(original, earlier, before)
    given_means_taken(original, standing, after)
    prove every index, adult in before.adults {
      added = given_by(after.adults[index], before.travel) - given_by(adult, before.travel)
      price = added_by(chosen, before, index)
      added == price or (added < price and not all_stand)
    } by {
      prove every minute: Int {
        is_taken(chosen, before, index, minute) == is_taken(chosen, original, index, minute)
      }

      now = after.adults[index]
      count_of_either(
        range_list(0, week_minutes),
        minute => is_given(now, before.travel, minute),
        minute => is_given(adult, before.travel, minute),
        minute => is_taken(chosen, before, index, minute),
      )
    }
  }
}

proof fn count_of_either(
  minutes: [Int],
  now: fn(Int) -> Bool,
  was: fn(Int) -> Bool,
  new: fn(Int) -> Bool,
) {
  spec total = minutes.count(was) + minutes.count(minute => new(minute) and not was(minute))
  claim if every minute in minutes { not now(minute) or was(minute) or new(minute) } {
    minutes.count(now) <= total
  }

  claim if every minute in minutes { now(minute) == (was(minute) or new(minute)) } {
    minutes.count(now) == total
  }
}
