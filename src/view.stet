// What the screen shows, and what each key does.
import extra/term_ui as ui
import extra/tui { Style }
import ./change { minutes_given }
import ./clock { length_text }
import ./problem { Problem }
import ./report
import ./sitting { Sitting }
import ./timeline
import ./wording

pub data App { sitting: Sitting }

const fix_keys = "123456789"
const queue_columns = 33
const min_queue_rows = 6

// How much of the day the picture shows on each side of a problem.
const context_minutes = 75

pub fn show(edit app: App) {
  header(app.sitting)
  if not app.sitting.problems.is_empty() { queue_page(edit app.sitting) }
  if not app.sitting.choices.is_empty() and ui.is_pressed(:char('u'), help: "undo") {
    app.sitting.undo()
  }

  if ui.is_pressed(:char('q'), help: "finish") { ui.quit() }
  ui.key_help()
}

fn header(sitting: Sitting) {
  parents = sitting.plan.week.adults.filter(adult => adult.role is :parent)
  tally = parents.map(parent => "{parent.name} {length_text(minutes_given(parent))}").join(" · ")
  color: tui.Color = if sitting.plan.is_covered() { :green } else { :red }
  ui.row(gap: 1, () => {
    ui.label(" {report.verdict(sitting)} ", style: Style { color, bold: true, reverse: true })
    ui.label("Work given up: {tally}", align: :right, width: :fill)
  })
}

fn queue_page(edit sitting: Sitting) {
  problem = sitting.problems[sitting.selected]
  labels = sitting.problems.map(each => wording.problem_label(sitting.plan.week, each))
  var selected = sitting.selected
  ui.row(height: :fixed(max(timeline.rows_needed(sitting.plan), min_queue_rows) + 2), () => {
    ui.panel("Problems", width: :fixed(queue_columns), () => {
      selected =
        ui.list("problems", labels.size, sitting.selected, index => ui.label(labels[index]))
    })

    ui.panel(problem.span().day().title, width: :fill, () => {
      window = problem.span().widened(context_minutes, context_minutes)
      ui.canvas((edit frame) => timeline.draw(edit frame, sitting.plan, window))
    })
  })

  fix_list(sitting, problem)
  sitting.select(selected)
  for index, key in fix_keys.char_list() {
    if index < sitting.fixes.size and ui.is_pressed(:char(key)) { sitting.choose(index) }
  }
}

fn fix_list(sitting: Sitting, problem: Problem) {
  week = sitting.plan.week
  title = if sitting.fixes.is_empty() { "No fix found" } else { "Press a number to choose a fix" }

  // Each problem's list has its own name, so that it starts at the top.
  name = "fixes {sitting.choices.size} {sitting.selected}"
  ui.panel(title, height: :fill, padding: (1, 0), () => {
    ui.text(wording.problem_sentence(week, problem), style: Style { bold: true })
    ui.scroll(name, takes_focus: false, () => {
      if sitting.fixes.is_empty() {
        ui.text(
          "Try another problem first, or add a helper or a flexible meeting to your week's file."
        )
      }

      for index, fix in sitting.fixes.first_items(fix_keys.size) {
        color: tui.Color = if fix.merit.unsolved_minutes == 0 { :green } else { :yellow }
        ui.row(gap: 1, () => {
          ui.label("[{index + 1}]", style: Style { color: :cyan, bold: true })
          ui.column(width: :fill, () => {
            ui.text(wording.fix_sentence(week, fix))
            ui.text(wording.fix_effects(week, problem, fix), style: Style { color })
          })
        })
      }
    })
  })
}
