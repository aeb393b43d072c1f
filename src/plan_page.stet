// The plan so far: a summary, and then a tab for each day.
import extra/term_ui as ui
import extra/tui { Style }
import ./clock { Day, Span, time_text }
import ./handoffs
import ./plan { Plan }
import ./report
import ./sitting { Sitting }
import ./timeline

pub fn show(sitting: Sitting, edit tab: Size) {
  ui.tabs("days", ["Summary"] + Day.all.map(day => day.short), edit tab, takes_focus: false)
  day = Day.all.get(tab - 1)
  ui.panel(day?.title else "Summary", height: :fill, padding: (1, 0), () => {
    ui.scroll("tab {tab}", () => if day is some(shown) {
      day_plan(sitting.plan, shown)
    } else {
      summary(sitting)
    })
  })
}

fn summary(sitting: Sitting) {
  section("Tally", report.tally(sitting))

  var lists = report.lists(sitting)
  if lists.is_empty() { lists.push(("Nothing to arrange", [])) }
  for (title, lines) in lists {
    ui.label("")
    section(title, lines)
  }
}

fn section(title: Str, lines: [Text]) {
  ui.label(title, style: Style { bold: true })
  for line in lines { item("•", line) }
}

fn day_plan(plan: Plan, day: Day) {
  lines = handoffs.for_day(plan, day)

  // The picture leaves out the night, unless something happens in it.
  daytime = Span { start: day.span().start + 6 * 60, end: day.span().start + 22 * 60 }
  is_night_quiet = lines.all(line => {
    daytime.has(line.minute) or (line.minute == day.span().start and not line.is_gap)
  })

  ui.canvas(height: :fixed(timeline.rows_needed(plan) + 1), (edit frame) => {
    timeline.draw(edit frame, plan, if is_night_quiet { daytime } else { day.span() })
  })

  for line in lines {
    style = if line.is_gap { Style { color: :red, bold: true } } else { Style {} }
    item(time_text(line.minute).pad_start(5), line.sentence, style)
  }
}

fn item(mark: Str, text: Str, style: Style = Style {}) {
  ui.row(gap: 1, () => {
    ui.label(mark, style: Style { dim: true })
    ui.text(text, style: style, width: :fill)
  })
}
