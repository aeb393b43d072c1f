// A Session runs the view with no terminal.
import ./families { family, fixed_day, mia, office_day }
import ./week { Week }
import ./week_file

const down = "\x1b[B"
const right = "\x1b[C"
const page_down = "\x1b[6~"

fn render(edit session: ui.Session, edit app: App) -> Text {
  session.render((edit provider) => with ui.View = edit provider { show(edit app) }).text()
}

fn example() -> Week { week_file.parse(week_file.example) }

// Returns the text on the screen after these keys are typed.
fn screen_after(keys: Str, week: Week) -> Text {
  var app = App { sitting: Sitting.new(week) }, session = ui.Session.new((80, 24))
  session.send_keys(keys)
  render(edit session, edit app)
}

test "the first problem is shown with its fixes" {
  screen = screen_after("", example())
  expect screen.contains("NOT covered: 6 problems left")
  expect screen.contains("Nobody can collect Mia from School at 15:15, or be at Home until 16:50.")
  expect screen.contains("[1] Ask Gran for Tue 14:55–17:15")
}

test "the arrows choose a problem" {
  expect screen_after(down.repeat(2), example()).contains("Ana moves Design review")
}

test "one key chooses a fix, and u takes it back" {
  screen = screen_after("3", example())
  expect screen.contains("4 problems left") and screen.contains("Ana 0 min · Ben 1 h 30 min")
  expect screen_after("3u", example()) == screen_after("", example())
}

test "a number with no fix does nothing" {
  expect screen_after("90u", example()) == screen_after("", example())
  expect screen_after("1", family(fixed_day, fixed_day)).contains("No fix found")
}

test "p shows the plan so far, a day at a time" {
  expect screen_after("p{right}{right}", example()).contains("NOBODY takes Mia from School to Home")
  expect screen_after("p1p", example()) == screen_after("", example())
}

test "the last choice leads to the plan, and can still be undone" {
  week = family(office_day, fixed_day)
  screen = screen_after("1", week)
  expect screen.contains("The week is covered") and screen.contains("Ana gave up 2 h 25 min")
  expect screen_after("1u", week) == screen_after("", week)
}

test "Page Down reaches the fixes that don't fit" {
  helpers = List.filled_by(8, number => "helper Aunt{number} Cottage\noffers Mon 9:00-20:00")
  week = family(fixed_day, fixed_day, "{mia}\n{helpers.join("\n")}")
  expect not screen_after("", week).contains("[8]")
  expect screen_after(page_down.repeat(2), week).contains("[8] Ask Aunt7")
}

test "any keys, on a screen of any size, leave the verdict true" (
  columns: u8,
  rows: u8,
  choices: [u8; 12],
) {
  var app = App { sitting: Sitting.new(example()) }
  var session = ui.Session.new((Int(columns), Int(rows)))
  _ = render(edit session, edit app)
  for choice in choices {
    events = session.active_events()
    session.send_event(events[choice % events.size])
    screen = render(edit session, edit app)
    expect app.sitting.problems.is_empty() or not screen.contains("is covered")
  }
}
