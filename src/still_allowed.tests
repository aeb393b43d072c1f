import ./booking { bookings_of }
import ./support/families { family, family_text, hours, mia, office_day }
import ./week_file

// What comes back in the week `now`, of these changes to the week `then`.
fn restored(changes: [Change], then: Week, now: Week) -> List<Change> {
  from_book(bookings_of(changes, then), now)
}

// An hour's meeting on Monday.
fn flexible(title: Str, hour: Int, place: Str = "Office", moves: Str = "6:00-22:00") -> Text {
  "meeting Mon {hour}:00-{hour + 1}:00 {place} {title}\nmoves Mon {moves}\n"
}

const gran = "helper Gran Cottage\noffers Mon 12:00-18:00"
const long_day = "{mia}\nextends Mon 7:00-18:00"

fn busy_text() -> Text {
  family_text("{office_day}\n{flexible("Call", 15)}", "", "{long_day}\n{gran}")
}

fn one_of_each_kind() -> List<Change> {
  [
    :release(0, hours(16, 17)),
    :release(2, hours(12, 14)),
    :move(0, 0, hours(9, 10)),
    :extend(0, 0, :start(7 * 60)),
    :extend(0, 0, :end(17 * 60)),
  ]
}

test "an arrangement follows its names to wherever their lines now are" {
  now = week_file.parse("""
    {families.town}
    {gran}
    child Leo
    child Mia
    attends Tue,Mon 8:00-15:00 School
    extends Mon 7:00-18:00
    parent Ben
    parent Ana
    {flexible("Call", 12)}{flexible("Call", 15)}{office_day}
    """)
  expect restored(one_of_each_kind(), week_file.parse(busy_text()), now) == [
    :release(2, hours(16, 17)),
    :release(0, hours(12, 14)),
    :move(2, 1, hours(9, 10)),
    :extend(1, 1, :start(7 * 60)),
    :extend(1, 1, :end(17 * 60)),
  ]
}

test "an edit to the file loses just what it no longer allows, and nothing is cut to fit" {
  edits: List<(Str, Str, List<Int>)> = [
    ("9:00-17:00", "9:00-16:59", [0]),
    ("12:00-18:00", "12:01-18:00", [1]),
    ("6:00-22:00", "9:01-22:00", [2]),
    ("15:00-16:00", "14:00-15:00", [2]),
    ("15:00-16:00", "15:00-15:30", [2]),
    ("Call", "Chat", [2]),
    ("Office Call", "Home Call", []),
    ("7:00-18:00", "7:01-18:00", [3]),
    ("7:00-18:00", "7:00-16:59", [4]),
    ("8:00-15:00", "8:30-14:00", []),
    ("8:00-15:00", "8:00-17:30", [4]),
    ("15:00 School", "15:00 School Club", [3, 4]),
    ("Mia", "Maya", [3, 4]),
    ("Ana", "Anna", [0, 2]),
  ]

  all = one_of_each_kind()
  for (from, to, lost) in edits {
    now = week_file.parse(busy_text().replace(from, to))
    expect (to, restored(all, week_file.parse(busy_text()), now))
      == (to, all.filter(made => not lost.any(at => all[at] == made)))
  }
}

test "a request to a helper doesn't become a parent's time off" {
  now = week_file.parse(family_text("", office_day).replace("Ben", "Gran"))
  expect restored([:release(2, hours(12, 14))], family("", "", "{mia}\n{gran}"), now) == []
}

test "time off comes back only with the move that it needs, whichever is older" {
  week = family("{office_day}\n{flexible("Call", 15)}", "")
  fixed = family("{office_day}\nmeeting Mon 15:00-16:00 Office Call", "")
  (move, time_off) = (Change.move(0, 0, hours(9, 10)), Change.release(0, hours(14, 17)))
  changes = each([move, time_off], [time_off, move])
  expect restored(changes, week, week) == changes and restored(changes, week, fixed) == []
}

test "meetings that took each other's times come back together, or not at all" {
  week = family(flexible("A", 9) + flexible("B", 10) + flexible("C", 11), "")
  ring: List<Change> = [
    :move(0, 0, hours(10, 11)),
    :move(0, 1, hours(11, 12)),
    :move(0, 2, hours(9, 10)),
  ]
  expect restored(ring, week, week) == ring

  stuck = family(flexible("A", 9) + flexible("B", 10) + flexible("C", 11, moves: "11:00-13:00"), "")
  expect restored(ring, week, stuck) == []
}

test "of two moves that now clash, the older stays, even if still older time off needs the newer" {
  then = family("{office_day}\n{flexible("A", 13)}{flexible("B", 15)}", "")
  now = family("{office_day}\n{flexible("A", 13)}{flexible("B", 15, "Home")}", "")
  (a, b) = (Change.move(0, 0, hours(9, 10)), Change.move(0, 1, hours(10, 11)))
  expect restored([a, b], then, now) == [a] and restored([b, a], then, now) == [b]
  expect restored([:release(0, hours(15, 16)), a, b], then, now) == [a]
}

test "a move that can't come back doesn't keep out a newer one" {
  then = family(flexible("A", 13) + flexible("B", 15), "")
  now = family("{flexible("A", 13)}{flexible("B", 15, "Home")}meeting Mon 8:00-9:15 Office C", "")
  (a, b) = (Change.move(0, 0, hours(9, 10)), Change.move(0, 1, hours(10, 11)))
  expect restored([a, b], then, now) == [b]
}

test "of two extensions that now clash, the older stays" {
  text = family_text("", "", "{long_day}\nattends Mon 18:00-19:00 Nursery\nextends Mon 16:00-19:00")
  now = week_file.parse(text.replace("School Nursery 10", "School Nursery 61"))
  (end, start) = (Change.extend(0, 0, :end(16 * 60)), Change.extend(0, 1, :start(17 * 60)))
  (older, newer) = each((end, start), (start, end))
  expect restored([older, newer], week_file.parse(text), now) == [older]
}

test "an extension finds the right one of two sessions with the same caregiver" {
  sessions =
    ["9:00-12:00", "13:00-15:00"].map(at => "attends Mon {at} School\nextends Mon 7:00-18:00")
  then = family("", "", "child Mia\n{sessions.join("\n")}")
  now = family("", "", "child Mia\n{sessions.reversed().join("\n")}")
  expect restored([:extend(0, 0, :start(8 * 60)), :extend(0, 1, :end(17 * 60))], then, now)
    == [:extend(0, 1, :start(8 * 60)), :extend(0, 0, :end(17 * 60))]
}

test "two meetings with one title and time each get a move that they allow" {
  (wide, narrow) = (flexible("Call", 15), flexible("Call", 15, moves: "9:00-10:00"))
  then = family(narrow + wide, "")
  moves: List<Change> = [:move(0, 0, hours(9, 10)), :move(0, 1, hours(11, 12))]
  expect restored(moves, then, then) == moves
  expect restored(moves, then, family(wide + narrow, ""))
    == [:move(0, 1, hours(9, 10)), :move(0, 0, hours(11, 12))]

  // With only one of them left, it takes the oldest move that it can.
  expect restored(moves, then, family(wide, "")) == [:move(0, 0, hours(9, 10))]
  expect restored(moves, then, family("{wide}meeting Mon 9:00-10:00 Office Board", ""))
    == [:move(0, 0, hours(11, 12))]
}
