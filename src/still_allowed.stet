// Finds which arrangements a week's file still allows.
import ./booking { Booking, Terms, has_terms, is_booked, terms_of }
import ./change { Change, Edge, all_applied }
import ./travel { Visit }
import ./week { Week }

// Returns the changes that come back, oldest first.
pub fn from_book(bookings: [Booking], week: Week) -> List<Change> {
  claim every made in result { is_booked(made, week, bookings) }

  among(one_of_each(bookings.map(booking => changes_meant(booking.terms, week))), week)
}

// Returns the changes that can stand together, oldest first.
pub fn among(wanted: [Change], week: Week) -> List<Change> {
  claim every made in result { wanted.has(made) }

  var kept = List<Change>()

  // Time off can need a move, but can't clash with one, so it waits until the moves are settled.
  for made in wanted.sorted_by(each => each is :release(_, _)) {
    group = with_room_for(made, kept, wanted, week)
    together = wanted.filter(each => group.has(each))
    if all_applied(week, together) is not none { kept = together }
  }

  kept
}

// The changes that have these terms, and that the week has on offer. There's more than one only if
// two meetings share a title and a time.
fn changes_meant(terms: Terms, week: Week) -> List<Change> {
  claim every made in result { has_terms(made, week, terms) }

  var changes = List<Change>()
  match terms {
    :time_off(_, span) | :request(_, span) => for adult in 0..week.adults.size {
      changes.push(:release(adult, span))
    }
    :move(_, _, _, span) => for whose, adult in week.adults {
      for index in 0..adult.meetings.size { changes.push(:move(whose, index, span)) }
    }
    :earlier_start(_, _, minute) => changes = extensions_to(:start(minute), week)
    :later_end(_, _, _, minute) => changes = extensions_to(:end(minute), week)
  }

  changes.filter(made => terms_of(made, week) == terms and change.is_on_offer(made, week))
}

// A child may be with one caregiver twice in a day, but only one session can reach a given time.
fn extensions_to(edge: Edge, week: Week) -> List<Change> {
  var changes = List<Change>()
  for whose, child in week.children {
    for index in 0..child.sessions.size { changes.push(:extend(whose, index, edge)) }
  }

  changes.filter(made => all_applied(week, [made]) is not none)
}

// Picks a change from each list that has any, so that as few as possible move the same meeting.
fn one_of_each(options: [List<Change>]) -> List<Change> {
  claim every made in result {
    any list in options { list.has(made) }
  }

  var picks: List<Change?> = List.filled(options.size, none)
  for at in 0..options.size {
    var asked = Set<Size>()
    _ = pick(at, options, edit picks, edit asked)
  }

  var changes = List<Change>()
  for at, picked in picks {
    if (picked else options[at].first()) is some(made) { changes.push(made) }
  }

  changes
}

spec fn are_from(picks: [Change?], options: [List<Change>]) -> Bool {
  picks.size == options.size
    and every at, picked in picks { picked is not some(made) or options[at].has(made) }
}

// Picks from the list at `at`. If another list has taken the meeting, that one is asked to pick
// again. Returns false if there's no way.
fn pick(
  at: Size,
  options: [List<Change>],
  edit picks: List<Change?>,
  edit asked: Set<Size>,
) -> Bool {
  claim if are_from(old picks, options) { are_from(picks, options) }

  if asked.has(at) { return false }
  asked.add(at)
  for made in options[at] {
    holder = picks.find_where(each => each is some(other) and other.moves_same_meeting(made))
    if holder is not some(other) or pick(other, options, edit picks, edit asked) {
      picks[at] = made
      return true
    }
  }

  false
}

// Adds `made` to `kept`, with the wanted moves that get meetings out of its way, and out of theirs.
// Two meetings that swapped times can only come back together.
fn with_room_for(made: Change, kept: [Change], wanted: [Change], week: Week) -> List<Change> {
  var group = (copy kept) + [made]
  loop {
    needed = wanted.first_where(move => {
      group.any(each => makes_room(move, each, week))
        and not group.any(each => each.moves_same_meeting(move))
    }) else return group

    group.push(needed)
  }
}

// Whether both are moves, and the first one's meeting is written where the second wants to be.
fn makes_room(first: Change, second: Change, week: Week) -> Bool {
  (:move(adult, leaving, _), :move(whose, arriving, span)) = (first, second) else return false
  meetings = week.adults[adult].meetings
  whose == adult and not week.travel.allows_both(meetings[leaving].visit, Visit {
    ..meetings[arriving].visit,
    span,
  })
}
