// A picture of a few hours: a row of times, and then a bar for each child and each adult.
import extra/tui { Frame, Style }
import ./clock { Span, time_text }
import ./plan { Plan }

// What one column of a bar shows. A run of equal columns carries the label once.
data Block { label: Text, filler: Text, style: Style }

// A label that would be cut to fewer columns than this is left out.
const min_cut_label = 6

const adult_colors: [tui.Color; 4] = [:cyan, :magenta, :yellow, :green]

fn adult_style(adult: Size) -> Style {
  Style { color: adult_colors[adult % adult_colors.size], reverse: true }
}

// A helper gets a bar only once they've been asked, which leaves room for the fixes.
fn shown_adults(plan: Plan) -> List<Size> {
  var shown = List<Size>()
  for index, adult in plan.week.adults {
    if adult.role is :parent or not adult.released.is_empty() { shown.push(index) }
  }

  shown
}

pub fn rows_needed(plan: Plan) -> Size { 1 + plan.week.children.size + shown_adults(plan).size }

pub fn draw(edit frame: Frame, plan: Plan, window: Span) {
  (children, adults) = (plan.week.children, shown_adults(plan))
  names = children.map(child => child.name) + adults.map(adult => plan.week.adults[adult].name)
  left = 1 + (names.map(name => tui.display_width(name)).max() else panic("a week has people"))
  for row, name in names {
    frame.put(0, 1 + row, name, Style { bold: row < children.size })
  }

  if frame.columns <= left { return }

  columns = column_spans(window, frame.columns - left)
  draw_hours(edit frame, left, columns)
  bars = List.filled_by(children.size, child => columns.map(span => child_block(plan, child, span)))
    + adults.map(adult => columns.map(span => adult_block(plan, adult, span)))
  for row, blocks in bars { draw_bar(edit frame, left, 1 + row, blocks) }
}

// On a screen with more columns than minutes, neighbors show the same minute.
fn column_spans(window: Span, count: Size) -> List<Span> {
  List.filled_by(count, column => {
    start = window.start + column * window.length() / count
    Span { start, end: max(window.start + (column + 1) * window.length() / count, start + 1) }
  })
}

fn draw_hours(edit frame: Frame, left: Int, columns: [Span]) {
  minutes = columns[columns.size - 1].end - columns[0].start
  interval = ("|00:00 ".size * minutes).ceil_div(columns.size).round_up(60)
  for column, span in columns {
    hour = span.start.round_up(interval)
    is_first = span.has(hour) and (column == 0 or not columns[column - 1].has(hour))
    label = "╷{time_text(hour)}"
    if is_first and column + label.char_count() <= columns.size {
      frame.put(left + column, 0, label, Style { dim: true })
    }
  }
}

fn draw_bar(edit frame: Frame, left: Int, row: Int, blocks: [Block]) {
  var column = left
  for run in blocks.chunks_by(block => block) {
    frame.put(column, row, run[0].filler.repeat(run.size), run[0].style)

    // The last column keeps its filler, so that two labels don't run together.
    label = tui.truncate(run[0].label, run.size - 1)
    if label == run[0].label or run.size > min_cut_label {
      frame.put(column, row, label, run[0].style)
    }

    column += run.size
  }
}

fn child_block(plan: Plan, child: Size, column: Span) -> Block {
  // A gap always shows, even if it's shorter than a column.
  during = plan.care[child].filter(care => care.leg.span.overlaps(column))
  shown = during.first_where(care => care.caregiver is :nobody) else during[during.size - 1]
  match shown.caregiver {
    :nobody => Block {
      label: "NOBODY",
      filler: "!",
      style: Style { color: :red, bold: true, reverse: true },
    }
    :adult(adult) => Block {
      label: plan.week.adults[adult].name,
      filler: " ",
      style: adult_style(adult),
    }
    :session(session) => Block {
      label: plan.week.children[child].sessions[session].caregiver,
      filler: "░",
      style: Style {},
    }
  }
}

fn adult_block(plan: Plan, index: Size, column: Span) -> Block {
  (adult, minute) = (plan.week.adults[index], column.end - 1)
  leg = plan.routes[index].first_where(each => each.span.has(minute))
    else panic("routes fill the week")
  style = Style { color: adult_style(index).color }
  if leg.is_trip() { return Block { label: "", filler: "›", style } }
  if adult.meetings.first_where(each => each.visit.span.has(minute)) is some(meeting) {
    return Block { label: meeting.title, filler: "▓", style }
  }

  is_working = adult.role is :parent and not adult.is_free_at(minute)
  label = plan.week.travel.names[leg.to]
  Block {
    label,
    filler: if is_working { "░" } else { "·" },
    style: Style { ..style, dim: not is_working },
  }
}
