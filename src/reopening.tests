// Finishes weeks into a book, edits their files, and opens them again on a screen of 80 by 24.
import extra/term_ui as ui
import ./book
import ./families { monday, two_pickups }
import ./view { App }
import ./week_file
import ./wording

// The book's file.
type Shelf { contents: List<u8>? = none }

fn Shelf.open(self, text: Str, week: Int = 0) -> App {
  App.from_book(book.read(@contents), week_file.parse(text), monday(week))
}

fn Shelf.finish(edit self, app: App, week: Int = 0) {
  @contents = book.with_week(@contents, monday(week), book.entry_for(app.sitting))
}

// A book with this week alone, finished after these keys.
fn shelf_after(keys: Str, text: Str) -> Shelf {
  var shelf = Shelf {}
  var app = shelf.open(text)
  _ = press(keys, edit app)
  shelf.finish(app)
  shelf
}

// Returns the text on the screen afterward.
fn press(keys: Str, edit app: App) -> Text {
  var session = ui.Session.new((80, 24))
  session.send_keys(keys)
  session.render((edit provider) => with ui.View = edit provider { view.show(edit app) }).text()
}

fn choose(sentence: Str, edit app: App) {
  week = copy app.sitting.plan.week
  index = app.sitting.fixes.find_where(fix => wording.fix_sentence(week, fix) == sentence)
    else panic("`{sentence}` isn't offered")
  _ = press("{index + 1}", edit app)
}

const anas_afternoon = "Ana takes Mon 14:20–16:00 off work."

fn with_anas_call() -> Text {
  two_pickups.replace("parent Ben", "meeting Mon 15:00-15:30 Office Call\nparent Ben")
}

fn with_ben_free() -> Text {
  two_pickups.replace("16:00 Home\nmeeting Mon 14:00-15:45 Home Review", "14:00 Home")
}

const call_at_pickup = """
  travel Home School 10
  parent Ana
  work Mon 9:00-16:00 Home
  meeting Mon 15:00-16:00 Home Call
  moves Mon 10:00-11:00
  parent Ben
  meeting Mon 9:00-16:00 Home Shift
  child Mia
  attends Mon 8:30-15:30 School
  """

test "a finished week is covered at once, whichever parent's lines come first" {
  ana = "parent Ana\nwork Mon 10:00-16:00 Office\n"
  text = each("{two_pickups}", "{two_pickups.replace(ana, "")}\n{ana}")
  var app = shelf_after("1", two_pickups).open(text)
  screen = press("", edit app)
  expect screen.contains("The week is covered") and not screen.contains("No longer")
  expect screen.contains("Ana 1 h 40 min") and screen.contains("Ben 0 min")
}

test "time off that now has a meeting in it is no longer possible" {
  var app = shelf_after("1", two_pickups).open(with_anas_call())
  screen = press("", edit app)
  expect screen.contains("No longer possible: {anas_afternoon}") and not screen.contains("needed")
  expect screen.contains("2 problems left") and screen.contains("Ana 0 min · Ben 0 min")
  expect not screen.contains("undo")
    and not press(each("x", "p", "u"), edit app).contains("No longer")
}

test "time off is no longer needed once the other parent is free" {
  var app = shelf_after("1", two_pickups).open(with_ben_free())
  screen = press("", edit app)
  expect screen.contains("No longer needed: {anas_afternoon}") and not screen.contains("possible")
  expect screen.contains("The week is covered") and screen.contains("Ana 0 min · Ben 0 min")
  expect not press("x", edit app).contains("No longer")
}

test "u starts a reopened week afresh" {
  var app = shelf_after("1", two_pickups).open(two_pickups)
  screen = press("u", edit app)
  expect screen.contains("2 problems left") and screen.contains("Ana 0 min · Ben 0 min")
  expect not screen.contains("undo")
}

test "when a helper takes back an offer, the queue has just what that uncovers" {
  text = week_file.example.replace("offers  Fri 6:30-12:00", "")
  var app = shelf_after("1111", week_file.example).open(text)
  expect press("", edit app)
    .contains("No longer possible: Ask Gran for Fri 7:05–9:05, travel included.")
  labels = app.sitting.problems.map(each => wording.problem_label(app.sitting.original, each))
  expect labels.size == 2
    and labels.all(each => each.starts_with("Fri") and each.ends_with("drop-off"))

  opened = copy app.sitting
  choose("Ana takes Fri 8:00–9:10 off work.", edit app)
  expect app.sitting.plan.is_covered()

  // The three that came back count as one choice.
  _ = press("u", edit app)
  expect app.sitting == opened
  expect press("u", edit app).contains("6 problems left")
}

test "time off is lost with the move that made room for it" {
  shelf = shelf_after("1", call_at_pickup)
  var app = shelf.open(call_at_pickup)
  expect press("", edit app).contains("Ana gave up 40 min of work, and moved 1 meeting")

  app = shelf.open(call_at_pickup.replace("moves Mon 10:00-11:00", ""))
  expect app.notices == [
    "No longer possible: Ana moves Call from Mon 15:00 to Mon 10:00–11:00. "
      + "Ana takes Mon 15:20–16:00 off work.",
  ]
  screen = press("", edit app)
  expect screen.contains("1 problem left") and screen.contains("Ana 0 min")
}

test "a later choice can make an arrangement from the book needless" {
  var app = shelf_after("\x1b[B2", two_pickups).open(two_pickups)
  expect press("", edit app).contains("Ana 0 min · Ben 15 min")
  screen = press("1", edit app)
  expect screen.contains("No longer needed: Ben takes Mon 15:45–16:00 off work.")
  expect screen.contains("Ana 1 h 40 min · Ben 0 min")
}
