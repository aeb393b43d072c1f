// What the parents take away: the verdict, the tally, what to arrange and each day's handoffs.
import ./booking { Booking, bookings_of, has_terms, is_booked }
import ./clock { Day, length_text, time_text }
import ./handoffs { Handoff }
import ./loss { Reason }
import ./sitting { Sitting }
import ./tally { minutes_given, running_total }
import ./week { Week }

pub const covered = "The week is covered"

pub fn verdict(sitting: Sitting) -> Text {
  claim (result == covered) == sitting.plan.is_covered()

  if sitting.plan.is_covered() { return covered }
  "NOT covered: {sitting.problems.size.with_noun("problem", "problems")} left"
}

// A line for each parent, for each helper who was asked, and then for any running totals.
pub fn tally(sitting: Sitting) -> List<Text> {
  var lines = List<Text>()
  for index, adult in sitting.plan.week.adults {
    given = length_text(minutes_given(adult, sitting.plan.week.travel))
    match adult.role {
      :parent => {
        moved = moved_meetings(sitting, index).with_noun("meeting", "meetings")
        lines.push("{adult.name} gave up {given} of work, and moved {moved}")
      }
      :helper => if not adult.released.is_empty() {
        lines.push("{adult.name} is asked for {given}")
      }
    }
  }

  if running_totals(sitting.plan.week) is some(line) { lines.push(line) }
  lines
}

pub fn running_totals(week: Week) -> Text? {
  if week.earlier_weeks == 0 { return none }
  totals = week.parents().map(each => "{each.name} {length_text(running_total(each, week.travel))}")
  weeks = week.earlier_weeks.with_noun("earlier week", "earlier weeks")
  "In all, with {weeks}: {totals.join(", ")}"
}

fn moved_meetings(sitting: Sitting, parent: Size) -> Int {
  require parent < sitting.plan.week.adults.size

  // Only a parent whose meetings have changed is said to have moved any.
  claim (result == 0)
    == (sitting.plan.week.adults[parent].meetings == sitting.original.adults[parent].meetings)

  written = sitting.original.adults[parent].meetings
  planned = sitting.plan.week.adults[parent].meetings
  var moved = 0
  for index, meeting in planned {
    invariant moved >= 0 and (moved == 0) == every at in 0..index { planned[at] == written[at] }

    if meeting != written[index] { moved += 1 }
  }

  moved
}

// Each list is oldest first.
data ToDo { to_cancel: List<Booking>, to_arrange: List<Booking>, already_arranged: List<Booking> }

fn to_do(sitting: Sitting) -> ToDo {
  // Each booking is already arranged if it stands, and to cancel if it doesn't, but never both.
  claim every booking in sitting.booked {
    stands = any made in sitting.standing { has_terms(made, sitting.original, booking.terms) }
    (any listed in result.already_arranged { listed.terms == booking.terms }) == stands
      and result.to_cancel.has(booking) != stands
  }

  // We're never told to book something twice, or to cancel what we never booked.
  claim every listed in result.to_arrange {
    every booking in sitting.booked { booking.terms != listed.terms }
  }

  claim every listed in result.to_cancel { sitting.booked.has(listed) }

  // The plan relies on nothing that we haven't booked, unless we're told to arrange it.
  claim every made in sitting.standing {
    is_booked(made, sitting.original, sitting.booked)
      or is_booked(made, sitting.original, result.to_arrange)
  }

  standing = bookings_of(sitting.standing, sitting.original)
  ToDo {
    to_cancel: sitting.booked.filter(each => not each.is_in(standing)),
    to_arrange: standing.filter(each => not each.is_in(sitting.booked)),
    already_arranged: standing.filter(each => each.is_in(sitting.booked)),
  }
}

// The title and the lines of each list that isn't empty.
pub fn lists(sitting: Sitting) -> List<(Text, List<Text>)> {
  now = to_do(sitting)
  all: List<(Text, List<Text>)> = [
    ("To cancel", sentences(now.to_cancel)),
    ("To arrange", arrangements(sitting)),
    ("Already arranged", sentences(now.already_arranged)),
  ]

  all.filter(((_, lines)) => not lines.is_empty())
}

// A line for each choice, with what's left of it to arrange.
pub fn arrangements(sitting: Sitting) -> List<Text> {
  new = to_do(sitting).to_arrange
  by_choice = new.chunks_by(each => {
    sitting.choices.find_last_where(choice => {
      choice.action is :fix(fix) and each.is_among(fix.changes, sitting.original)
    })
  })

  by_choice.map(bookings => sentences(bookings).join(" "))
}

fn sentences(bookings: [Booking]) -> List<Text> { bookings.map(each => each.sentence) }

// Names the arrangements that have just gone, with a line for each reason.
pub fn notices(sitting: Sitting) -> List<Text> {
  var lines = List<Text>()
  for reason in Reason.all {
    lost = sitting.losses.filter(each => each.reason == reason).map(each => each.sentence)
    if not lost.is_empty() { lines.push("{reason.title}: {lost.join(" ")}") }
  }

  lines
}

pub fn handoff_line(handoff: Handoff) -> Text {
  "{time_text(handoff.minute).pad_start(5)}  {handoff.sentence}"
}

pub fn text(sitting: Sitting) -> Text {
  var report = "{verdict(sitting)}.\n" + section("Tally", tally(sitting))
  for (title, lines) in lists(sitting) { report += section(title, lines) }
  for day in Day.all {
    report += section(day.title, handoffs.for_day(sitting.plan, day).map(handoff_line))
  }

  report
}

fn section(title: Str, lines: [Text]) -> Text {
  "\n{title}\n" + lines.map(line => "  {line}\n").join("")
}
