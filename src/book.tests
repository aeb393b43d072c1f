import ./support/families { hours, monday }

fn entry(minutes: Given) -> Entry {
  time_off = Booking {
    sentence: "Ana takes Mon 15:00–16:00 off work.",
    terms: :time_off("Ana", hours(15, 16)),
  }

  Entry { tally: Map.of_pairs([("Ana", minutes), ("Ben", 0)]), bookings: [time_off] }
}

fn two_weeks() -> List<u8> {
  with_week(with_week(none, monday(0), entry(60)), monday(1), entry(70))
}

test "a missing book starts empty" { expect read(none).weeks.is_empty() }

test "finishing a week again replaces its entry, and touches no other" {
  expect read(with_week(two_weeks(), monday(0), entry(5))).weeks
    == Map.of_pairs([(monday(0), entry(5)), (monday(1), entry(70))])
}

test "a book that's cut short anywhere is refused" {
  whole = two_weeks()
  for size in 0..whole.size { expect read(whole[..size]) fails Damaged {} }
}

test "a book with any bit changed is refused" {
  var contents = two_weeks()
  for at in 0..contents.size {
    for bit in 0..8 {
      contents[at] ^= 1 << bit
      expect read(contents) fails Damaged {}
      contents[at] ^= 1 << bit
    }
  }
}

test "no week is added to a file that isn't a book, or has more than this version knows" {
  newer = `{"weeks":{},"holidays":[]}`
  contents = each("hello", "hello\n", `{"weeks":{}}`, "{heading(newer)}\n{newer}")
  expect with_week(contents.bytes, monday(0), entry(5)) fails Damaged {}
}
