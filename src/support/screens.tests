// Types keys into the view and reads its screen. A Session runs it with no terminal.
import extra/term_ui as ui
import extra/tui
import ../view { App }

pub const up = "\x1b[A"
pub const down = "\x1b[B"
pub const right = "\x1b[C"
pub const escape = "\x1b"
pub const page_down = "\x1b[6~"

// No page or list does anything with this one.
pub const unused_key = "z"

// Screens, in columns and rows. On the wide one, nothing wraps or scrolls.
pub const usual = (80, 24)
pub const wide = (250, 70)

pub fn frame(edit session: ui.Session, edit app: App) -> tui.Frame {
  session.render((edit provider) => with ui.View = edit provider { view.show(edit app) })
}

pub fn frame_after(keys: Str, edit app: App, size: (Int, Int) = usual) -> tui.Frame {
  var session = ui.Session.new(size)
  session.send_keys(keys, uses_alt: false)
  frame(edit session, edit app)
}

// Returns the text on the screen afterward.
pub fn press(keys: Str, edit app: App, size: (Int, Int) = usual) -> Text {
  frame_after(keys, edit app, size).text()
}
