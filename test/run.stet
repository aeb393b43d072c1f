// Types into the built program, PROGRAM, on a terminal of its own, and checks what it draws.
import exec
import io
import net
import settings
import tasks
import extra/tui

const example: Str = embed "../example.week"

// Plays the program's output on `screen`, which is a terminal emulator, until that shows `text`.
fn wait_for(terminal: net.Conn, edit screen: tui.Pane, text: Str) {
  while not screen.frame(0).text().contains(text) {
    output = tasks.limit_waits(60s, () => terminal.next()) catch _ { none }
    _ = screen.push(output else panic("it didn't show {text}, but {screen.frame(0).text()}"))
  }
}

// Four children at four schools, with clubs, three helpers, and six meetings a day for each parent.
fn large_family() -> Text {
  var text = "travel Home Office 25\ntravel Home Pool 15\n"
  for name in ["Ana", "Ben"] {
    text.add("parent {name}\nwork Mon-Fri 9:00-17:30 Office\n")
    for hour in 11..17 {
      text.add("meeting Mon-Fri {hour}:00-{hour}:30 Office Meeting\n")
      if hour % 2 == 0 { text.add("moves Mon-Fri 9:00-17:30\n") }
    }
  }

  for n in 1..=4 {
    text.add("travel Home School{n} 1{n}\nchild Child{n}\n")
    text.add("attends Mon-Fri 8:{n}0-15:{n}0 School{n}\nextends Mon-Fri 7:00-18:00\n")
    text.add("attends Tue,Thu 17:00-18:00 Pool\n")
  }

  for n in 1..=3 { text.add("helper Aunt{n} Home\noffers Mon-Fri 7:00-20:00\n") }
  text
}

// Three children and a helper, with forty meetings that could move to any weekday.
fn flexible_family() -> Text {
  var text = "travel Home Office 25\ntravel Home Client 20\ntravel Office Client 10\n"
  for name in ["Ana", "Ben"] {
    text.add("parent {name}\nwork Mon-Fri 8:00-21:00 Office\n")
    for day in ["Mon", "Tue", "Wed", "Thu", "Fri"] {
      for (hour, place) in [(8, "Office"), (14, "Client"), (15, "Office"), (17, "Office")] {
        text.add("meeting {day} {hour}:15-{hour}:45 {place} Call\nmoves Mon-Fri 8:00-21:00\n")
      }
    }
  }

  for n in 1..=3 {
    text.add("travel Home School{n} 1{n}\ntravel Office School{n} 1{n}\nchild Child{n}\n")
    text.add("attends Mon-Fri 8:{n}0-15:{n}0 School{n}\nextends Mon-Fri 7:00-18:00\n")
  }

  text + "helper Gran Home\noffers Mon-Fri 7:00-22:00\n"
}

// Takes the first suggestion until the week is covered, and then finishes. Returns the longest that
// any of the first `timed_keys` took.
fn plan_week(week: Str, timed_keys: Size = 0) -> Duration {
  program = settings.program("PROGRAM") else panic("PROGRAM isn't set")
  options = exec.Start {
    input: :terminal,
    output: :terminal,
    rows: 24,
    columns: 80,
    input_permit: exec.any_input(),
  }

  io.save("week", week)
  :started(child) = exec.start("{program} week", options) else panic("it didn't start")
  terminal = Exec.stream(child, :input) else panic("it has no terminal")
  var screen = tui.Pane.new(80, 24, 0)
  wait_for(terminal, edit screen, "problems left")
  var slowest = 0s
  for _ in 0..timed_keys {
    // The other page only shows once the choice has been dealt with.
    started = Clock.monotonic()
    terminal.add("1p".bytes)
    wait_for(terminal, edit screen, "Summary")
    slowest = max(slowest, Clock.monotonic() - started)
    terminal.add("p".bytes)
    wait_for(terminal, edit screen, "Press a number")
  }

  terminal.add("1".repeat(60).bytes)
  wait_for(terminal, edit screen, "The week is covered")
  terminal.add("q".bytes)
  wait_for(terminal, edit screen, "Sunday")

  // Read to the end, since it can't end while the terminal's buffer is full.
  while tasks.limit_waits(60s, () => terminal.next()) is not none {}
  if not exec.wait_for_end(child) is :exited(0) { panic("it didn't end cleanly") }
  slowest
}

fn main() {
  _ = plan_week(example)
  _ = plan_week(large_family())
  slowest = plan_week(flexible_family(), timed_keys: 8)
  if slowest >= 1s { panic("a key took {slowest}") }
  Console.print("the slowest key took {slowest}")
}
