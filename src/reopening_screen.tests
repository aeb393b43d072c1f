// Finishes weeks into a book, edits their files, and opens them again on a screen of 80 by 24.
import ./book
import ./booking
import ./report
import ./support/families { monday, two_pickups }
import ./support/screens { down, press, unused_key }
import ./support/shelf { Shelf }
import ./view { App }
import ./week_file
import ./wording

// A book with this week alone, finished after these keys.
fn shelf_after(keys: Str, text: Str) -> Shelf {
  var shelf = Shelf {}
  var app = shelf.open(text)
  _ = press(keys, edit app)
  shelf.finish(app.sitting)
  shelf
}

fn choose(sentence: Str, edit app: App) {
  week = copy app.sitting.plan.week
  index = app.sitting.fixes.find_where(fix => wording.fix_sentence(week, fix) == sentence)
    else panic("`{sentence}` isn't offered")
  _ = press("{index + 1}", edit app)
}

const anas_afternoon = "Ana takes Mon 14:20–16:00 off work."

fn with_ben_first() -> Text {
  ana = "parent Ana\nwork Mon 10:00-16:00 Office\n"
  "{two_pickups.replace(ana, "")}\n{ana}"
}

fn with_anas_call() -> Text {
  two_pickups.replace("parent Ben", "meeting Mon 15:00-15:30 Office Call\nparent Ben")
}

fn with_ben_free() -> Text {
  two_pickups.replace("16:00 Home\nmeeting Mon 14:00-15:45 Home Review", "14:00 Home")
}

fn without_grans_friday() -> Text { week_file.example.replace("offers  Fri 6:30-12:00", "") }

const call_at_pickup = """
  travel Home School 10
  parent Ana
  work Mon 9:00-16:00 Home
  meeting Mon 15:00-16:00 Home Call
  moves Mon 10:00-11:00
  parent Ben
  meeting Mon 9:00-16:00 Home Shift
  child Mia
  attends Mon 8:30-15:30 School
  """

test "a finished week is covered at once, whichever parent's lines come first" {
  text = each("{two_pickups}", with_ben_first())
  var app = shelf_after("1", two_pickups).open(text)
  screen = press("", edit app)
  expect screen.contains("The week is covered") and not screen.contains("No longer")
  expect screen.contains("Ana 1 h 40 min") and screen.contains("Ben 0 min")
}

test "time off that now has a meeting in it is no longer possible" {
  var app = shelf_after("1", two_pickups).open(with_anas_call())
  screen = press("", edit app)
  expect screen.contains("No longer possible: {anas_afternoon}") and not screen.contains("needed")
  expect screen.contains("2 problems left") and screen.contains("Ana 0 min · Ben 0 min")
  expect not screen.contains("undo")
    and not press(each(unused_key, "p", "u"), edit app).contains("No longer")
}

test "time off is no longer needed once the other parent is free" {
  var app = shelf_after("1", two_pickups).open(with_ben_free())
  screen = press("", edit app)
  expect screen.contains("No longer needed: {anas_afternoon}") and not screen.contains("possible")
  expect screen.contains("The week is covered") and screen.contains("Ana 0 min · Ben 0 min")
  expect not press(unused_key, edit app).contains("No longer")
}

test "u starts a reopened week afresh" {
  var app = shelf_after("1", two_pickups).open(two_pickups)
  screen = press("u", edit app)
  expect screen.contains("2 problems left") and screen.contains("Ana 0 min · Ben 0 min")
  expect not screen.contains("undo")
}

test "when a helper takes back an offer, the queue has just what that uncovers" {
  var app = shelf_after("1111", week_file.example).open(without_grans_friday())
  expect press("", edit app)
    .contains("No longer possible: Ask Gran for Fri 7:05–9:05, travel included.")
  labels = app.sitting.problems.map(each => wording.problem_label(app.sitting.original, each))
  expect labels.size == 2
    and labels.all(each => each.starts_with("Fri") and each.ends_with("drop-off"))

  opened = copy app.sitting
  choose("Ana takes Fri 8:00–9:10 off work.", edit app)
  expect app.sitting.plan.is_covered()

  // The three that came back count as one choice.
  _ = press("u", edit app)
  expect app.sitting == opened
  expect press("u", edit app).contains("6 problems left")
}

test "time off is lost with the move that made room for it" {
  shelf = shelf_after("1", call_at_pickup)
  var app = shelf.open(call_at_pickup)
  expect press("", edit app).contains("Ana gave up 40 min of work, and moved 1 meeting")

  app = shelf.open(call_at_pickup.replace("moves Mon 10:00-11:00", ""))
  expect app.notices == [
    "No longer possible: Ana moves Call from Mon 15:00 to Mon 10:00–11:00. "
      + "Ana takes Mon 15:20–16:00 off work.",
  ]
  screen = press("", edit app)
  expect screen.contains("1 problem left") and screen.contains("Ana 0 min")
}

test "a later choice can make an arrangement from the book needless" {
  var app = shelf_after("{down}2", two_pickups).open(two_pickups)
  expect press("", edit app).contains("Ana 0 min · Ben 15 min")
  screen = press("1", edit app)
  expect screen.contains("No longer needed: Ben takes Mon 15:45–16:00 off work.")
  expect screen.contains("Ana 1 h 40 min · Ben 0 min")
}

// The lines of the printed plan between its tally and its days.
fn printed_lists(app: App) -> List<Text> {
  printed = report.text(app.sitting)
  sections = printed.cut_text("\n\nMonday\n").0.split_text("\n\n").list()
  sections[2..].flat_map(section => section.lines().map(line => "{line.trim()}"))
}

test "what's to arrange on Sunday is already arranged when the week is opened again" {
  var shelf = Shelf {}
  var app = shelf.open(two_pickups)
  choose(anas_afternoon, edit app)
  expect printed_lists(app) == ["To arrange", anas_afternoon]

  shelf.finish(app.sitting)
  again = shelf.open(two_pickups)
  expect report.text(again.sitting)
    == report.text(app.sitting).replace("To arrange", "Already arranged")

  shelf.finish(again.sitting)
  expect printed_lists(shelf.open(with_ben_first())) == ["Already arranged", anas_afternoon]
}

test "what's lost is to cancel, until the week is finished without it" {
  text = each(with_anas_call(), with_ben_free())
  var shelf = shelf_after("1", two_pickups)
  var app = shelf.open(text)
  summary = press("p", edit app)
  expect summary.contains("To cancel") and summary.contains("• {anas_afternoon}")
  expect not summary.contains("arrange") and printed_lists(app) == ["To cancel", anas_afternoon]

  shelf.finish(app.sitting)
  app = shelf.open(text)
  expect printed_lists(app).is_empty() and press("p", edit app).contains("Nothing to arrange")
}

test "what's undone is to cancel, and is already arranged if it's chosen again" {
  var app = shelf_after("1", two_pickups).open(two_pickups)
  _ = press("u", edit app)
  expect printed_lists(app) == ["To cancel", anas_afternoon]
  choose(anas_afternoon, edit app)
  expect printed_lists(app) == ["Already arranged", anas_afternoon]
}

test "the three lists come in order, each oldest first, in print and on the summary" {
  var app = shelf_after("1111", week_file.example).open(without_grans_friday())
  choose("Ana takes Fri 8:00–9:10 off work.", edit app)
  expect printed_lists(app) == [
    "To cancel",
    "Ask Gran for Fri 7:05–9:05, travel included.",
    "To arrange",
    "Ana takes Fri 8:00–9:10 off work.",
    "Already arranged",
    "Ask Gran for Tue 14:55–17:15, travel included.",
    "Ana moves Design review from Wed 14:30 to Wed 12:15–13:15.",
    "Ben moves Study group from Thu 19:30 to Wed 19:30–20:30.",
  ]

  var rest = press("", edit app)
  for line in printed_lists(app) {
    rest = "{rest.cut_text(line).1 else panic("the summary doesn't go on to `{line}`")}"
  }
}

test "what's to cancel keeps its words, whatever has left the file" {
  (from, to) = each(("moves Mon 10:00-11:00", ""), ("Ana", "Anna"))
  expect printed_lists(shelf_after("1", call_at_pickup).open(call_at_pickup.replace(from, to))) == [
    "To cancel",
    "Ana moves Call from Mon 15:00 to Mon 10:00–11:00.",
    "Ana takes Mon 15:20–16:00 off work.",
  ]
}

const equal_parents = """
  travel Home School 10
  parent Ana
  work Mon 9:00-15:30 Home
  parent Ben
  work Mon 9:00-15:30 Home
  child Mia
  attends Mon 8:30-15:30 School
  """

test "the parent who gave up less last week is suggested first, and a later week doesn't count" {
  var shelf = Shelf {}
  var app = shelf.open(equal_parents)
  expect press("", edit app).contains("[1] Ana takes Mon 15:20–15:30 off work.")
  _ = press("1", edit app)
  for _ in 0..each(1, 3) { shelf.finish(app.sitting) }

  app = shelf.open(equal_parents, week: 1)
  queue = press("", edit app)
  expect queue.contains("[1] Ben takes Mon 15:20–15:30 off work.") and printed_lists(app).is_empty()
  expect queue.contains("Work given up: Ana 0 min · Ben 0 min")
  expect queue.contains("In all, with 1 earlier week: Ana 10 min, Ben 0 min")
  expect press("1u", edit app) == queue
  _ = press("1", edit app)
  shelf.finish(app.sitting, week: 1)
  expect report.text(app.sitting).lines()[2..7] == [
    "Tally",
    "  Ana gave up 0 min of work, and moved 0 meetings",
    "  Ben gave up 10 min of work, and moved 0 meetings",
    "  In all, with 1 earlier week: Ana 10 min, Ben 10 min",
    "",
  ]

  app = shelf.open(equal_parents)
  summary = press("", edit app)
  expect summary.contains("The week is covered") and summary.contains("Ana 10 min · Ben 0 min")
  expect not summary.contains("In all") and not report.text(app.sitting).contains("In all")
}

test "a running total goes by name, and not by a parent's place in the file" {
  text = equal_parents.replace("Ana", "Cy").replace("Ben", "Ana")
  var app = shelf_after("1", equal_parents).open(text, week: 52)
  expect press("", edit app).contains("In all, with 1 earlier week: Cy 0 min, Ana 10 min")
}

test "a running total outweighs this week's tally, but never a cheaper fix" {
  shelf = shelf_after("1", two_pickups)
  var app = shelf.open(equal_parents.replace("Mon", "Mon,Tue"), week: 1)
  expect press("11", edit app).contains("Ana 0 min · Ben 20 min")

  app = shelf.open(equal_parents.replace("15:30 Home\nchild", "15:31 Home\nchild"), week: 1)
  expect press("", edit app).contains("[1] Ana takes")
}

test "at 80 by 24 the screen has long names' tallies, running totals and twenty losses" {
  (first, second) = ("Alexandra-Maria", "Christopher-Lee")
  var shelf = Shelf {}
  entry = book.Entry {
    tally: Map.of_pairs([(first, 10_079), (second, 9_999)]),
    bookings: List.filled_by(20, number => booking.Booking {
      sentence: "Ask Aunt{number} for Fri 12:00–13:00, travel included.",
      terms: :request("Aunt{number}", families.hours(108, 109)),
    }),
  }

  for week in 0..=12 {
    shelf.contents = book.with_week(shelf.contents, monday(week), entry)
  }

  var app = shelf.open(week_file.example.replace("Ana", first).replace("Ben", second), week: 12)
  screen = press("", edit app)
  words = screen.words().list().join(" ")
  expect words.contains("{first} 0 min · {second} 0 min")
  expect words.contains("12 earlier weeks: {first} 2015 h 48 min, {second} 1999 h 48 min")
  for lost in entry.bookings { expect words.contains(lost.sentence) }
  expect press(unused_key, edit app).contains("[1] Ask Gran")
}

test "each part of a fix has its own entry, and what goes with the one that's taken back is named" {
  (move, time_off) =
    ("Ana moves Call from Mon 15:00 to Mon 10:00–11:00.", "Ana takes Mon 15:20–16:00 off work.")
  var app = shelf_after("1", call_at_pickup).open(call_at_pickup)
  opened = copy app.sitting
  (keys, notices) = each(
    ("x\r", "Taken back: {move}\nNo longer possible: {time_off}\n"),
    ("x{down}\r", "Taken back: {time_off}\nNo longer needed: {move}\n"),
  )

  expect press(keys, edit app).contains("Ana 0 min · Ben 0 min\n{notices}")
  expect printed_lists(app) == ["To cancel", move, time_off]
  _ = press("u", edit app)
  expect app.sitting == opened
}

test "a booking that's taken back is to cancel, until that's undone or it's chosen again" {
  extension = "Extend Leo's Monday at Nursery to end at 16:45."
  var app = shelf_after("1", families.late_shifts).open(families.late_shifts)
  expect press("x\r", edit app).contains("Mon 16:00 Leo: pickup")
  summary = press("p", edit app)
  expect summary.contains("To cancel")
    and summary.contains(extension)
    and not summary.contains("arrange")
  expect printed_lists(app) == ["To cancel", extension]

  _ = press("p1", edit app)
  expect printed_lists(app) == ["Already arranged", extension]
  _ = press("uu", edit app)
  expect printed_lists(app) == ["Already arranged", extension]

  afresh = press("u", edit app)
  expect afresh.contains("1 problem left") and not afresh.contains("undo")
}

test "an extension comes back off its step, until the usual hours reach it or go past it" {
  extension = "Extend Leo's Monday at Nursery to end at 16:45."
  cases: List<(Str, List<Text>, Str)> = [
    ("16:02", [], "Already arranged"),
    ("16:45", ["No longer needed: {extension}"], "To cancel"),
    ("16:46", ["No longer possible: {extension}"], "To cancel"),
  ]

  for (end, notices, list) in cases {
    app = shelf_after("1", families.late_shifts).open(families.late_shifts.replace("16:00", end))
    expect app.notices == notices and printed_lists(app) == [list, extension]
    expect app.sitting.plan.is_covered()
  }
}
