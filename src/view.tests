import ./clock { Day, time_text }
import ./handoffs
import ./support/families {
  family, fixed_day, mia, office_day, three_pickups_week, two_pickups_week,
}
import ./support/screens {
  down, escape, frame, frame_after, page_down, press, right, unused_key, up, wide,
}
import ./support/sittings { any_sitting }
import ./travel
import ./week_file
import ./wording

fn example() -> Week { week_file.parse(week_file.example) }

// Returns the text on the screen after these keys are typed into a new sitting.
fn screen_after(keys: Str, week: Week) -> Text {
  var app = App { sitting: Sitting.new(week) }
  press(keys, edit app)
}

fn selected_after(keys: Str, week: Week) -> Text {
  var app = App { sitting: Sitting.new(week) }
  ui.highlighted_text(frame_after(keys, edit app)).trim()
}

test "the first problem is shown with its fixes" {
  screen = screen_after("", example())
  expect screen.contains("NOT covered: 6 problems left")
  expect screen.contains("Nobody can collect Mia from School at 15:15, or be at Home until 16:50.")
  expect screen.contains("[1] Ask Gran for Tue 14:55–17:15")
}

test "the arrows choose a problem" {
  expect screen_after(down.repeat(2), example()).contains("Ana moves Design review")
}

test "one key chooses a fix, and u undoes it" {
  screen = screen_after("3", example())
  expect screen.contains("4 problems left") and screen.contains("Ana 0 min · Ben 1 h 30 min")
  expect screen_after("3u", example()) == screen_after("", example())
}

test "a number with no fix does nothing" {
  expect screen_after("90u", example()) == screen_after("", example())
  expect screen_after("1", family(fixed_day, fixed_day)).contains("No fix found")
}

test "p shows the plan so far, a day at a time" {
  expect screen_after("p{right}{right}", example()).contains("NOBODY takes Mia from School to Home")
  expect screen_after("p1p", example()) == screen_after("", example())
}

test "the last choice leads to the plan, and can still be undone" {
  week = family(office_day, fixed_day)
  screen = screen_after("1", week)
  expect screen.contains("The week is covered") and screen.contains("Ana gave up 2 h 25 min")
  expect screen_after("1u", week) == screen_after("", week)
}

fn eight_aunts() -> Text {
  List.filled_by(8, number => "helper Aunt{number} Cottage\noffers Mon 9:00-20:00").join("\n")
}

test "Page Down reaches the fixes that don't fit" {
  week = family(fixed_day, fixed_day, "{mia}\n{eight_aunts()}")
  expect not screen_after("", week).contains("[8]")
  expect screen_after(page_down.repeat(2), week).contains("[8] Ask Aunt7")
}

test "any keys, on a screen of any size, leave the verdict true" (
  columns: u8,
  rows: u8,
  choices: [u8; 12],
) {
  var app = App { sitting: Sitting.new(example()) }
  var session = ui.Session.new((Int(columns), Int(rows)))
  _ = frame(edit session, edit app)
  for choice in choices {
    events = session.active_events()
    session.send_event(events[choice % events.size])
    screen = frame(edit session, edit app).text()
    expect app.sitting.problems.is_empty() or not screen.contains("is covered")
  }
}

test "each number makes the fix that's shown beside it, in the order of the ranking" {
  set_time_limit(120s)
  var most = 0
  for seed in 0..40 {
    before = any_sitting(u64(seed))
    var shown = App { sitting: before }
    screen = press("", edit shown, wide)
    for index, fix in before.fixes.first_items(9) {
      expect screen.contains("[{index + 1}] {wording.fix_sentence(before.plan.week, fix)}")
      var app = App { sitting: before }
      after = press("{index + 1}", edit app, wide)
      expect app.sitting.choices.last()?.action == :fix(fix)
      for parent in app.sitting.plan.week.adults.first_items(2) {
        given = minutes_given(parent, before.plan.week.travel)
        expect after.lines()[0].contains("{parent.name} {length_text(given)}")
      }

      most = max(most, index + 1)
    }
  }

  expect most > 3
}

test "the screen's plan has every line of the printed one" {
  var sitting = Sitting.new(example())
  while not sitting.fixes.is_empty() { sitting.choose(0) }
  var app = App { sitting }
  summary = press("", edit app, wide)
  for line in report.tally(sitting) + report.arrangements(sitting) { expect summary.contains(line) }
  for day in Day.all {
    screen = press(right, edit app, wide)
    expect screen.count(day.title) == 1
    for handoff in handoffs.for_day(sitting.plan, day) {
      expect screen.contains("{time_text(handoff.minute)} {handoff.sentence}")
    }
  }
}

test "with the same calendars, the parents take turns at key 1" {
  four_days = "work Mon-Thu 9:00-17:00 Office"
  week = family(four_days, four_days, "child Mia\nattends Mon-Thu 8:00-15:00 School")
  expect screen_after("1", week).contains("[1] Ben takes Tue")
  expect screen_after("11", week).contains("[1] Ana takes Wed")
  expect screen_after("1111", week).contains("Ana 4 h 50 min · Ben 4 h 50 min")
}

test "long names don't cut the tally short" {
  week =
    week_file.parse(week_file.example.replace("Ana", "Alexandra").replace("Ben", "Christopher"))
  expect screen_after("3", week).contains("Alexandra 0 min · Christopher 1 h 30 min")
}

type Letters = Int where 1 <= it <= 15
type Hours = Int where 1 <= it < 168
type Minutes = Int where 1 <= it < 60
type Columns = Int where 80 <= it <= 120

test "the header has the verdict and both tallies in full" (
  parents: [(Letters, Hours, Minutes); 2],
  columns: Columns,
) {
  always_at_work = "work Mon-Sun 0:00-24:00 Office"
  var week = family(always_at_work, always_at_work), tallies = List<Text>()
  for index, (letters, hours, minutes) in parents {
    edit parent = week.adults[index]
    parent.name = ["A", "B"][index].repeat(letters)
    parent.released = [clock.Span { start: 0, end: hours * 60 + minutes }]
    tallies.push("{parent.name} {hours} h {minutes} min")
  }

  var app = App { sitting: Sitting.new(week) }
  screen = press("", edit app, (columns, 24))
  expect screen.contains(report.verdict(app.sitting)) and screen.contains(tallies.join(" · "))
}

test "time off that a later choice makes needless is dropped, and the screen says so" {
  screen = screen_after("{down}21", two_pickups_week())
  expect screen.contains("No longer needed: Ben takes Mon 15:45–16:00 off work.")
  expect screen.contains("The week is covered") and screen.contains("Ana 1 h 40 min · Ben 0 min")
  expect screen.contains("• Ana takes Mon 14:20–16:00") and not screen.contains("• Ben takes")
}

test "one u undoes a choice, and brings back what it dropped" {
  screen = screen_after("{down}21u", two_pickups_week())
  expect screen == screen_after("{down}2", two_pickups_week())
  expect screen.contains("1 problem left") and screen.contains("Mia: pickup")
  expect screen.contains("Ana 0 min · Ben 15 min")
}

test "an extension that a later choice makes needless is dropped" {
  summary = screen_after("{down}11", two_pickups_week())
  expect summary.contains("No longer needed: Extend Leo's Monday at Nursery to end at 16:15.")
  expect not summary.contains("• Extend")

  var app = App { sitting: Sitting.new(two_pickups_week()) }
  expect press("{down}11{right}", edit app, wide).contains("16:00 Ana collects Leo")
}

test "what was dropped is named only until the next key" {
  key = each(unused_key, "x", "1", "u", down, right, page_down)
  expect not screen_after("{down}21{key}", two_pickups_week()).contains("No longer needed")
}

test "what was dropped is named above the queue too, and isn't named again after an undo" {
  var week = two_pickups_week()
  for edit parent in week.adults {
    parent.routine.push(travel.Visit { place: travel.home, span: families.hours(33, 34) })
    parent.offers.push(families.hours(33, 34))
  }

  screen = screen_after("{down}2{up}1", week)
  expect screen.contains("No longer needed: Ben takes") and screen.contains("[1] Ben takes Tue")
  expect not screen_after("{down}2{up}1{each("p", "1", "1u", page_down)}", week)
    .contains("No longer")
}

test "if each parent has to take time off, and neither helps alone, one key chooses both" {
  var app = App { sitting: Sitting.new(three_pickups_week()) }
  queue = press("1", edit app, wide)
  expect queue.contains("Nobody can collect Sam") and not queue.contains("[2]")
  expect queue.contains(
    "[1] Ben takes Fri 15:00–15:30 off work. Ana takes Fri 15:45–16:00 off work."
  )
  expect queue.contains("Ana gives up 15 min · Ben gives up 30 min")

  summary = press("1", edit app, wide)
  expect summary.contains("The week is covered") and summary.contains("Ana 50 min · Ben 30 min")
}

const grans_tuesday = "Ask Gran for Tue 14:55–17:15, travel included."

// The lines inside the screen's panels, without their borders or bullets.
fn panel_lines(screen: Str) -> List<Text> {
  screen.lines()
    .filter_map(
      line => line.split_text("│").get(1).map(inside => "{inside.trim().trim_prefix("• ")}")
    )
    .filter(line => not line.is_empty())
}

test "x has a hint, and opens the list from either page, only while an arrangement stands" {
  page = each("", "p")
  expect screen_after("{page}x", example()) == screen_after(page, example())
  expect not screen_after("{each("", "1u", "1x\r")}{page}", example()).contains("x take back")
  expect screen_after("1{page}", example()).contains("u undo  x take back  q finish")
  expect selected_after("1{page}x", example()) == grans_tuesday
}

test "the list has what stands, oldest first, and the other keys do nothing there" {
  list = screen_after("1111x", example())
  expect panel_lines(list) == [
    grans_tuesday,
    "Ana moves Design review from Wed 14:30 to Wed 12:15–13:15.",
    "Ben moves Study group from Thu 19:30 to Wed 19:30–20:30.",
    "Ask Gran for Fri 7:05–9:05, travel included.",
    "↑↓ select  enter take back  escape close  q finish",
  ]

  keys = each("1111", "11{down}", "11p{right}{page_down}")
  expect screen_after("{keys}x{down}1upx{right}{escape}", example())
    == screen_after(keys, example())
  expect selected_after("{keys}x{down}{escape}x", example()) == grans_tuesday
}

test "after Esc the page is scrolled as it was, and has its keys back" {
  text = families.family_text(fixed_day, fixed_day, "{mia}\n{eight_aunts()}")
  week = week_file.parse(text.replace("Mon", "Mon-Wed"))
  (before, after) = (each("", page_down), each("", down, page_down))
  expect screen_after("1{before}x{page_down}{escape}{after}", week)
    == screen_after("1{before}{after}", week)
}

test "Enter takes an arrangement back and shows the queue, and u brings it back in its place" {
  screen = screen_after("1111x\r", example())
  expect screen.contains("Taken back: {grans_tuesday}") and not screen.contains("No longer")
  expect screen.contains("2 problems left") and screen.contains("Tue 16:30 Leo: pickup")
  expect screen.contains("Nobody can collect Mia") and screen.contains("[1] {grans_tuesday}")

  summary = panel_lines(screen_after("1111x\rp", example()))
  covered = screen_after("1111", example())
  expect summary[3] == "Gran is asked for 2 h" and summary[5..] == panel_lines(covered)[6..]

  expect screen_after("1111x\ru", example()) == covered
  expect panel_lines(covered)[3..6] == ["Gran is asked for 4 h 20 min", "To arrange", grans_tuesday]
}

test "taking back from the plan shows the queue, and is named only until the next key" {
  expect screen_after("11px{down}\r", example()).contains("[1] Ana moves Design review")
  key = each(unused_key, "1", "p", "u", down, "x{escape}")
  expect not screen_after("11x\r{key}", example()).contains("Taken back")
}

test "another fix can take an arrangement's place, and two u's bring the arrangement back" {
  screen = screen_after("1111x\r3", example())
  expect screen.contains("The week is covered") and screen.contains("Ben gave up 1 h 30 min")
  covered = screen_after("1111", example())
  expect panel_lines(screen)[5..]
    == panel_lines(covered)[6..] + ["Ben takes Tue 15:00–16:30 off work."]
  expect screen_after("1111x\r3uu", example()) == covered
}

// It takes 21 stretches of Ana's time off to cover.
const three_runs_a_day = """
  travel Home School 10
  parent Ana
  work Mon-Sun 8:00-16:00 Home
  parent Ben
  meeting Mon-Sun 8:00-16:00 Home Shift
  child Mia
  attends Mon-Sun 8:30-12:00 School
  attends Mon-Sun 13:00-15:30 School
  """

test "the selected entry of a long list is always in view, even if the entries wrap" {
  name = each("Ana", "Ana".repeat(20))
  var app = App { sitting: Sitting.new(week_file.parse(three_runs_a_day.replace("Ana", name))) }
  var session = ui.Session.new((80, 24))
  session.send_keys("1".repeat(21))
  covered = frame(edit session, edit app).text().words().list().join(" ")
  expect covered.contains("The week is covered") and covered.contains("18 h 40 min")

  var selected = ""
  for index, made in copy app.sitting.standing {
    session.send_keys(if index == 0 { "x" } else { down })
    selected = ui.highlighted_text(frame(edit session, edit app)).words().list().join(" ")
    expect selected == wording.change_sentence(app.sitting.original, made)
  }

  expect selected == "{name} takes Sun 15:20–16:00 off work."
  session.send_keys("\r")
  queue = frame(edit session, edit app).text()
  expect queue.contains("1 problem left") and queue.contains("Sun 15:30 Mia: pickup")
  expect report.tally(app.sitting)[0].starts_with("{name} gave up 18 h of work")
}

test "of ten fixes the first nine are listed, and key 9 chooses the last of those" {
  aunts = List.filled_by(10, number => "helper Aunt{number} Home\noffers Mon 14:00-18:00")
  week = week_file.parse("{families.shared_pickup}\n{aunts.join("\n")}")
  var app = App { sitting: Sitting.new(week) }
  queue = press("", edit app, wide)
  for number in 0..9 { expect queue.contains("[{number + 1}] Ask Aunt{number} ") }
  expect not queue.contains("Aunt9")

  expect press("9", edit app, wide).contains("The week is covered")
  expect report.lists(app.sitting)
    == [("To arrange", ["Ask Aunt8 for Mon 14:50–17:00, travel included."])]
}

test "a helper can be asked for the whole week" {
  week = week_file.parse("""
    travel Home Cottage 20
    parent Ana
      meeting Mon-Sun 0:00-24:00 Home Shift
    parent Ben
      meeting Mon-Sun 0:00-24:00 Home Shift
    child Leo
    helper Gran Cottage
      offers Mon-Sun 0:00-24:00
    """)
  expect Sitting.new(week).fixes.map(fix => wording.fix_sentence(week, fix))
    == ["Ask Gran for Mon 0:00–Sun 24:00, plus any travel before or after that."]

  summary = screen_after("1", week)
  expect summary.contains("The week is covered") and summary.contains("Gran is asked for 168 h")
}

const readme: Str = embed "../README.md"

test "README.md shows its first sitting's screen and plan as they are" {
  var app = App { sitting: Sitting.new(example()) }
  for line in press("", edit app).lines() { expect readme.contains("\n    {line}\n") }

  _ = press("3u1111", edit app)
  for line in report.text(app.sitting).lines()[..17] { expect readme.contains("{line}\n") }
}
