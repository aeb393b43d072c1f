// The queue of problems, with a picture of the selected one and its fixes.
import extra/term_ui as ui
import extra/tui { Style }
import ./problem { Problem }
import ./sitting { Sitting }
import ./timeline
import ./wording

const fix_keys = "123456789"
const queue_columns = 33
const min_queue_rows = 6
const scroll_rows = 4

// How much of the day the picture shows on each side of a problem.
const context_minutes = 75

// Returns true if a key chose a fix. `is_on_top` is false while a dialog is drawn over the page.
pub fn show(edit sitting: Sitting, is_on_top: Bool) -> Bool {
  problem = sitting.problems[sitting.selected]
  labels = sitting.problems.map(each => wording.problem_label(sitting.plan.week, each))
  var selected = sitting.selected
  ui.row(height: :fixed(max(timeline.rows_needed(sitting.plan), min_queue_rows) + 2), () => {
    ui.panel("Problems", width: :fixed(queue_columns), () => {
      selected =
        ui.list("problems", labels.size, sitting.selected, index => ui.label(labels[index]))
    })

    ui.panel(problem.span().day().title, width: :fill, () => {
      window = problem.span().widened(context_minutes, context_minutes)
      ui.canvas((edit frame) => timeline.draw(edit frame, sitting.plan, window))
    })
  })

  fix_list(sitting, problem, is_on_top)
  sitting.select(selected)
  for index, key in fix_keys.char_list() {
    if index < sitting.fixes.size and ui.is_pressed(:char(key)) {
      sitting.choose(index)
      return true
    }
  }

  false
}

fn fix_list(sitting: Sitting, problem: Problem, is_on_top: Bool) {
  week = sitting.plan.week
  title = if sitting.fixes.is_empty() { "No fix found" } else { "Press a number to choose a fix" }

  // Each problem's list has its own name, so that it starts at the top.
  name = "fixes {sitting.choices.size} {sitting.standing.size} {sitting.selected}"
  if is_on_top { scroll_by_page_keys(name) }
  ui.panel(title, height: :fill, padding: (1, 0), () => {
    ui.text(wording.problem_sentence(week, problem), style: Style { bold: true })
    ui.scroll(name, takes_focus: false, () => {
      if sitting.fixes.is_empty() {
        ui.text(
          "Try another problem first, or add a helper or a flexible meeting to your week's file."
        )
      }

      for index, fix in sitting.fixes.first_items(fix_keys.size) {
        color: tui.Color = if fix.merit.unsolved_minutes == 0 { :green } else { :yellow }
        ui.row(gap: 1, () => {
          ui.label("[{index + 1}]", style: Style { color: :cyan, bold: true })
          ui.column(width: :fill, () => {
            ui.text(wording.fix_sentence(week, fix))
            ui.text(wording.fix_effects(week, problem, fix), style: Style { color })
          })
        })
      }
    })
  })
}

// The queue has the focus, and would otherwise take these keys.
fn scroll_by_page_keys(name: Str) {
  ui.intercept_keys(event => {
    match event {
      :key(:page_down, _) => ui.scroll_by(name, scroll_rows)
      :key(:page_up, _) => ui.scroll_by(name, -scroll_rows)
      else => return false
    }

    true
  })
}
