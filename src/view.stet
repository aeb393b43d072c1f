// The frame around both pages, the keys that work on either, and the list that `x` opens.
import time { Date }
import extra/term_ui as ui
import extra/tui { Style }
import ./book { Book }
import ./booking { bookings_of }
import ./clock { length_text }
import ./plan_page
import ./queue_page
import ./report
import ./sitting { Sitting }
import ./tally { minutes_given }
import ./week { Week }

pub data App {
  sitting: Sitting,
  is_reading_plan: Bool = false,
  plan_tab: Size = 0,
  // The selected arrangement, while their list is open.
  to_take_back: Size? = none,
  // The arrangements that have just been lost, which are named until the next key.
  notices: List<Text> = [],
}

pub fn App.from_book(book: Book, week: Week, monday: Date) -> App {
  sitting = Sitting.reopened(book.carried_into(week, monday), book.bookings_for(monday))
  App { notices: report.notices(sitting), sitting }
}

pub fn show(edit app: App) {
  ui.intercept_keys(event => {
    if event is :key(_, _) { app.notices.clear() }
    false
  })

  has_problems = not app.sitting.problems.is_empty()
  shows_queue = has_problems and not app.is_reading_plan
  header(app.sitting)
  for notice in app.notices { ui.text(notice, style: Style { color: :yellow }) }

  // The page gets just the rows that are left. In a column, it could cut short the header or a
  // notice.
  ui.with_size((_, _) => if shows_queue {
    has_chosen = queue_page.show(edit app.sitting, is_on_top: app.to_take_back is none)
    if has_chosen { app.notices = report.notices(app.sitting) }
  } else {
    plan_page.show(app.sitting, edit app.plan_tab)
  })

  if has_problems
      and ui.is_pressed(:char('p'), help: if shows_queue { "plan" } else { "problems" }) {
    app.is_reading_plan = shows_queue
  }

  if app.sitting.can_undo() and ui.is_pressed(:char('u'), help: "undo") { app.sitting.undo() }

  if not app.sitting.standing.is_empty() and ui.is_pressed(:char('x'), help: "take back") {
    app.to_take_back = 0
  }

  if ui.is_pressed(:char('q'), help: "finish") { ui.quit() }
  ui.row(gap: 2, () => {
    key_hint(if shows_queue { "↑↓" } else { "←→" }, if shows_queue { "problem" } else { "day" })
    key_hint("PgUp/PgDn", "scroll")
    ui.key_help()
  })

  standing_list(edit app)
}

// It's drawn over the page, so that the page is still scrolled as it was after Esc.
fn standing_list(edit app: App) {
  was_selected = app.to_take_back else return
  standing = bookings_of(app.sitting.standing, app.sitting.original)
  ui.dialog("standing", "Take back an arrangement", width: :fill, height: :fill, () => {
    selected = ui.list("entries", standing.size, was_selected, at => ui.text(standing[at].sentence))
    app.to_take_back = selected
    if ui.is_pressed(:enter, help: "take back") {
      app.sitting.take_back(selected)
      app.notices = report.notices(app.sitting)
      (app.to_take_back, app.is_reading_plan) = (none, false)
    }

    if ui.is_pressed(:escape, help: "close") { app.to_take_back = none }
    if ui.is_pressed(:char('q'), help: "finish") { ui.quit() }
    ui.row(gap: 2, () => {
      key_hint("↑↓", "select")
      ui.key_help()
    })
  })
}

// For the keys that `ui.key_help` doesn't list.
fn key_hint(keys: Str, help: Str) {
  ui.styled_text([
    tui.Run { text: keys, style: Style { bold: true } },
    tui.Run { text: " {help}", style: Style { dim: true } },
  ])
}

fn header(sitting: Sitting) {
  week = sitting.plan.week
  given =
    week.parents().map(parent => "{parent.name} {length_text(minutes_given(parent, week.travel))}")
  (verdict, tally) = (" {report.verdict(sitting)} ", "Work given up: {given.join(" · ")}")
  color: tui.Color = if sitting.plan.is_covered() { :green } else { :red }
  ui.with_size(height: :fit, (columns, _) => {
    fits_one_row = tui.display_width("{verdict} {tally}") <= columns
    ui.row(gap: 1, () => {
      ui.label(verdict, style: Style { color, bold: true, reverse: true })
      if fits_one_row { ui.label(tally, align: :right, width: :fill) }
    })

    if not fits_one_row { ui.text(tally) }
  })

  if report.running_totals(week) is some(totals) { ui.text(totals) }
}
