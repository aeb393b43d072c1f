// A slow model of which arrangements come back from the book. It reads them from their printed
// words and tries every subset, and shares no code with a booking, with still_allowed.stet or with
// making a change.
import random
import ./book
import ./booking
import ./clock { Span, span_in_week }
import ./dropping_model { next_to_go }
import ./report
import ./sitting { Sitting }
import ./still_allowed
import ./support/by_hand { Item, has_clash, items_in, week_with }
import ./support/coverage { Previewer }
import ./support/printed { listed_under }
import ./support/shelf { reopened }
import ./support/sittings { after_each_choice }
import ./travel { Visit }
import ./week { Adult, Meeting, Week }

const seeds = 100

test "with its file unchanged, a week comes back with the same arrangements, tally and plan" {
  set_time_limit(120s)
  for seed in 0..seeds {
    for finished in after_each_choice(u64(seed)) {
      app = reopened(finished, finished.original)
      expect app.notices.is_empty() and app.sitting.plan == finished.plan
      expect report.tally(app.sitting) == report.tally(finished)
      expect book.entry_for(app.sitting) == book.entry_for(finished)
      expect listed_under(app.sitting, "Already arranged") == listed_under(finished, "To arrange")
    }
  }
}

// Now and then, takes some time off one end.
fn shortened(span: Span, edit rng: random.Rng) -> Span {
  cut = rng.below(span.length())
  match rng.below(8) {
    0 => Span { ..span, start: span.start + cut }
    1 => Span { ..span, end: span.end - cut }
    else => span
  }
}

// Changes the places and the `moves` hours of some meetings, and may add one.
fn edit_meetings(edit parent: Adult, week: Week, edit rng: random.Rng) {
  var meetings = copy parent.meetings
  for edit meeting in meetings {
    if meeting.windows.is_empty() { continue }
    meeting.visit.place = rng.below(week.travel.names.size)
    meeting.windows = meeting.windows.map(window => shortened(window, edit rng))
  }

  if rng.below(3) == 0 and parent.routine.first() is some(work) {
    span = Span { ..work.span, start: work.span.start + rng.below(work.span.length()) }
    visit = Visit { ..work, span }
    meetings.push(Meeting { title: "New", visit, written: span, minutes: span.length() })
  }

  if meetings.all(one => meetings.all(other => week.can_book_both(one.visit, other.visit))) {
    parent.meetings = meetings
  }
}

// Everything keeps its position, so an Item means the same in both weeks.
fn edited(written: Week, edit rng: random.Rng) -> Week {
  var week = copy written
  for edit adult in week.adults {
    adult.offers = adult.offers.map(offer => shortened(offer, edit rng))
    if adult.role is :helper { continue }
    for index, edit work in adult.routine { work.span = adult.offers[index] }
    edit_meetings(edit adult, written, edit rng)
  }

  for edit child in week.children {
    for edit session in child.sessions {
      limit = shortened(session.limit, edit rng)
      session.limit = if limit.contains(session.visit.span) { limit } else { session.visit.span }
    }
  }

  week
}

fn is_allowed(items: [Item], written: Week) -> Bool {
  week = week_with(items, written)
  not has_clash(written, week) and items.all(item => match item {
    :time(adult, span) => span.without(written.adults[adult].offers).is_empty()
    :meeting(adult, index, span) =>
      written.adults[adult].meetings[index].windows.any(window => window.contains(span))
    :start(child, index, _) | :end(child, index, _) => {
      sessions = week.children[child].sessions
      sessions[index].limit.contains(sessions[index].visit.span)
        and sessions.count(other => not week.travel.allows_both(sessions[index].visit, other.visit))
          == 1
    }
  })
}

// Of the subsets that are allowed, the one that keeps the oldest, with time off judged last.
pub fn best_subset(items: [Item], written: Week) -> List<Item> {
  var subsets: List<List<Item>> = [[]]
  for item in items { subsets += subsets.map(subset => subset + [item]) }

  in_turn = items.sorted_by(item => item is :time(_, _))
  subsets
      .filter(subset => is_allowed(subset, written))
      .max_by(subset => in_turn.map(item => subset.has(item)))
    else panic("the empty one is allowed")
}

// Returns how many arrangements were impossible, and how many needless.
fn expect_model_agrees(finished: Sitting, week: Week) -> (Int, Int) {
  sentences = listed_under(finished, "To arrange")
  items = items_in(report.arrangements(finished), finished.original)
  allowed = best_subset(items, week)
  var standing = copy allowed, previewer = Previewer.new(week.travel)
  while next_to_go(edit previewer, standing, week) is some(index) { _ = standing.remove(index) }

  app = reopened(finished, week)
  expect app.sitting.plan.week == week_with(standing, week)

  var kept = List<Text>(), lost = List<Text>()
  for index, item in items {
    if standing.has(item) { kept.push(sentences[index]) } else { lost.push(sentences[index]) }
    named = app.notices.filter(notice => notice.contains(sentences[index]))
    expect named.any(notice => notice.starts_with("No longer possible: ")) == not allowed.has(item)
    expect named.any(notice => notice.starts_with("No longer needed: "))
      == (allowed.has(item) and not standing.has(item))
  }

  expect listed_under(app.sitting, "Already arranged") == kept
    and listed_under(app.sitting, "To cancel") == lost
  expect listed_under(app.sitting, "To arrange").is_empty()
  (items.size - allowed.size, allowed.size - standing.size)
}

fn reversed(take week: Week) -> Week {
  week.adults.reverse()
  week.children.reverse()
  for edit adult in week.adults { adult.meetings.reverse() }
  for edit child in week.children { child.sessions.reverse() }
  week
}

fn allowed_in(week: Week, finished: Sitting) -> List<booking.Booking> {
  booking.bookings_of(still_allowed.from_book(book.entry_for(finished).bookings, week), week)
}

test "after an edit, just what's allowed and needed comes back, and the rest is to cancel" {
  set_time_limit(120s)
  var impossible = 0, dropped = 0, rng = random.new(1)
  for seed in 0..seeds {
    for finished in after_each_choice(u64(seed)) {
      week = edited(finished.original, edit rng)
      counts = expect_model_agrees(finished, week)
      impossible += counts.0
      dropped += counts.1
      expect allowed_in(reversed(week), finished) == allowed_in(week, finished)
    }
  }

  expect impossible > 100 and dropped > 30
}
