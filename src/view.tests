// A Session runs the view with no terminal.
import ./families { family, fixed_day }
import ./week { Week }
import ./week_file

const down = "\x1b[B"

fn render(edit session: ui.Session, edit app: App) -> Text {
  session.render((edit provider) => with ui.View = edit provider { show(edit app) }).text()
}

fn example() -> Week { week_file.parse(week_file.example) }

// Returns the text on the screen after these keys are typed.
fn screen_after(keys: Str, week: Week) -> Text {
  var app = App { sitting: Sitting.new(week) }, session = ui.Session.new((80, 24))
  session.send_keys(keys)
  render(edit session, edit app)
}

test "the first problem is shown with its fixes" {
  screen = screen_after("", example())
  expect screen.contains("NOT covered: 6 problems left")
  expect screen.contains("Nobody can collect Mia from School at 15:15, or be at Home until 16:50.")
  expect screen.contains("[1] Ask Gran for Tue 14:55–17:15")
}

test "the arrows choose a problem" {
  expect screen_after(down.repeat(2), example()).contains("Ana moves Design review")
}

test "one key chooses a fix, and u takes it back" {
  screen = screen_after("3", example())
  expect screen.contains("4 problems left") and screen.contains("Ana 0 min · Ben 1 h 30 min")
  expect screen_after("3u", example()) == screen_after("", example())
}

test "a number with no fix does nothing" {
  expect screen_after("90u", example()) == screen_after("", example())
  expect screen_after("1", family(fixed_day, fixed_day)).contains("No fix found")
}
