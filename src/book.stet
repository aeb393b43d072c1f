// The book of finished weeks, and the file that it's kept in.
import crc
import json { Json }
import time { Date }
import ./booking { Booking, bookings_of }
import ./clock { week_minutes }
import ./sitting { Sitting }
import ./tally { minutes_given }
import ./week { Adult, Week }

pub type Given = Int where 0 <= it <= week_minutes

pub data Entry {
  // The minutes of work that each parent gave up.
  tally: Map<Text, Given>,
  // Oldest first.
  bookings: List<Booking>,
}

// Each week is under its Monday, so it can only be there once.
pub data Book { weeks: Map<Date, Entry> }

Book is Json { is_saved = true }

pub fn entry_for(sitting: Sitting) -> Entry {
  week = sitting.plan.week
  Entry {
    tally: Map.of(
      week.parents(),
      parent => (parent.name, Given(minutes_given(parent, week.travel))),
    ),
    bookings: bookings_of(sitting.standing, sitting.original),
  }
}

pub fn Book.bookings_for(self, monday: Date) -> List<Booking> {
  @weeks.get(monday)?.bookings else []
}

// Returns the week with the tallies of the weeks before it carried forward.
pub fn Book.carried_into(self, take week: Week, monday: Date) -> Week {
  spec before = old week
  claim result.earlier_weeks == @weeks.entry_list().count(each => each.key < monday)
  claim result.travel == before.travel and result.children == before.children
  claim result.adults.size == before.adults.size and every at, adult in result.adults {
    adult == Adult { ..before.adults[at], given_earlier: adult.given_earlier }
      and adult.given_earlier == @weeks.entry_list().sum(each => {
        if each.key < monday and each.value.tally.get(adult.name) is some(given) {
          given
        } else {
          0
        }
      })
  }

  earlier = @weeks.entry_list().filter(each => each.key < monday)
  week.earlier_weeks = earlier.size
  for edit adult in week.adults {
    adult.given_earlier = earlier.sum(each => each.value.tally.get(adult.name) else 0)
  }

  week
}

pub data Damaged {}

pub Damaged is Shown {
  fn text(self) -> LogLine { "it's damaged or cut short, or isn't a book" }
}

// Every book begins with this, and one that's damaged further on may still be worth rescuing.
pub const opening = "kids book "

// `contents` is none if there's no file yet.
pub fn read(contents: [u8]?) -> Book {
  saved = contents else return Book { weeks: Map() }
  (first_line, some(body)) = saved.cut('\n') else fail Damaged {}
  if first_line != heading(body).bytes { fail Damaged {} }
  json.decode_saved<Book>(body) catch _ { fail Damaged {} }
}

// What the file should hold once this week is finished.
pub fn with_week(contents: [u8]?, monday: Date, entry: Entry) -> List<u8> {
  // That replaces this week's entry, and touches no other.
  claim if succeeds and read(contents) returns before and read(result) returns after {
    after.weeks.get(monday) == entry and every other: Date {
      other == monday or after.weeks.get(other) == before.weeks.get(other)
    }
  }

  var book = read(contents)
  book.weeks[monday] = entry
  with_heading(as_json(book))
}

fn as_json(book: Book) -> Text {
  claim if json.decode_saved<Book>(result) returns again { again == book }

  json.pretty(json.encode(book)) + "\n"
}

fn with_heading(body: [u8]) -> List<u8> {
  claim result.cut('\n').1 == body

  concat([heading(body), "\n", body])
}

// JSON alone wouldn't show that a digit of a tally or a time has changed.
fn heading(body: [u8]) -> Text { "{opening}{crc.crc32(0, body).hex(8)}" }
