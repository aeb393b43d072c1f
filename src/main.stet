// kids FILE [--out FILE] [--book FILE]
//
// Reads a family's week, lets the parents work through its problems, and then prints their plan.
import cli
import file_details
import io
import screen_io { ScreenIo }
import system
import terminal
import time { Date }
import extra/term_ui as ui
import ./book { Book }
import ./file_line { Mistake }
import ./report
import ./sitting { Sitting }
import ./view { App }
import ./week { Week }
import ./week_file

// Finds the times when nobody has the kids, and offers fixes.
data Options {
  file: cli.File?,  // your week
  out: cli.File?,   // save the plan here, as well as printing it
  book: cli.File?,  // keep each week's arrangements and tally here
  example: Bool,    // print an example week to start from
} where example == (file is none), "give a week's FILE, or --example to see one"

Options is cli.Cli { file as "FILE" }

// How long the program has to finish after a signal such as SIGTERM.
const time_to_stop = 5s

type Failure { message: LogLine }

Failure is Shown {
  fn text(self) -> LogLine { @message }
}

fn load(path: Path) -> Week {
  week_file.parse(io.read_text(path)) catch e {
    message: LogLine = match e {
      io.Error(reason) => "{reason}"
      Mistake(mistake) => match mistake.line {
        some(line) => "line {line}: {system.unquoted_line(mistake.message)}"
        none => "{system.unquoted_line(mistake.message)}"
      }
    }

    fail Failure { message }
  }
}

fn protect_week(path: Path, out: Path) {
  is_same = io.is_same_file(path, out) catch e { fail Failure { message: "can't use --out: {e}" } }
  if is_same { fail Failure { message: "--out would overwrite your week" } }
}

fn refuse_book(contents: [u8]?) {
  if contents is some(bytes) and bytes.starts_with(book.opening) {
    fail Failure { message: "--out would overwrite your book" }
  }
}

// Only a plain file is read, since reading a pipe or a terminal would wait.
fn protect_any_book(out: Path) {
  start = {
    if io.stat(out)?.kind == :file { io.open(out).read_exact(0, book.opening.size) } else { none }
  } catch e {
    fail Failure { message: "can't use --out: {e}" }
  }

  refuse_book(start)
}

fn protect_book(path: Path, week_path: Path, out: Path?) {
  (is_week, is_out) = {
    (io.is_same_file(path, week_path), out is some(target) and would_save_one_file(path, target))
  } catch e {
    fail Failure { message: "can't use --book: {e}" }
  }

  if is_week { fail Failure { message: "--book would overwrite your week" } }
  if is_out { fail Failure { message: "--out would overwrite your book" } }
}

// `is_same_file` alone would miss a file that doesn't exist yet, or a link to one.
fn would_save_one_file(first: Path, second: Path) -> Bool {
  (one, other) = (file_details.resolve_link(first), file_details.resolve_link(second))
  io.is_same_file(first, second) or (io.is_within(one, other) and io.is_within(other, one))
}

fn monday_of(week: Week) -> Date {
  week.monday else fail Failure {
    message: "with --book, your week needs a line that gives its Monday, such as `week 2027-01-11`",
  }
}

fn load_book(path: Path) -> Book {
  contents: List<u8>? = some(io.read(path)) catch e {
    if e.reason is not :missing { fail Failure { message: "can't read the book: {e}" } }
    none
  }

  book.read(contents) catch e { fail Failure { message: "can't read the book: {e}" } }
}

// The book is read again, since another sitting may have saved a week in it meanwhile.
fn save_week(sitting: Sitting, path: Path) {
  (monday, entry) = (monday_of(sitting.original), book.entry_for(sitting))
  io.update(path, contents => book.with_week(contents, monday, entry)) catch e {
    fail Failure { message: "{e}" }
  }
}

// Another sitting may have made a book there meanwhile, or be making one now.
fn save_plan(plan: Str, path: Path) {
  if io.stat(path) is some(stat) and stat.kind != :file { return io.save(path, plan) }
  io.update(path, contents => {
    refuse_book(contents)
    copy plan.bytes
  })
}

// Takes over the terminal, runs the view until it ends, and then puts the terminal back.
fn run_on_screen(edit app: App) -> ui.Ending {
  (ending, received) = terminal.full_screen(time_to_stop, screen => with ScreenIo = screen.io() {
    ui.run(edit app, (edit draft, edit provider) => with ui.View = edit provider {
      view.show(edit draft)
    })
  }) catch e {
    fail Failure { message: "can't use the terminal: {e}" }
  }

  // If a signal stopped the program, it exits by that signal once main has returned.
  if received is some(signal) { Signals.exit_with_signal(signal) }
  ending
}

// Prints the plan and saves it, and returns the exit code. If one save fails, the other still runs.
fn finish(sitting: Sitting, out: Path?, book_path: Path?) -> u8 {
  // It's printed first, so that a save that fails doesn't lose it.
  plan = report.text(sitting)
  Console.print(plan.trim_end())

  var code: u8 = 0
  if book_path is some(target) {
    save_week(sitting, target) catch failure {
      code = io.report(1, "kids: can't save the book: {failure.message}")
    }
  }

  if out is some(target) {
    save_plan(plan, target) catch e { code = io.report(1, "kids: can't save the plan: {e}") }
  }

  code
}

fn run(path: Path, out: Path?, book_path: Path?) -> u8 {
  // Nothing is saved after Ctrl-C, or if a file is refused.
  claim before io.update { run_on_screen returned :quit }
  claim before io.save { run_on_screen returned :quit }

  // Every write goes through one of the two functions that look at what they would replace.
  claim never uses files except [files.read, save_week, save_plan]

  week = load(path)
  if out is some(target) {
    protect_week(path, target)
    protect_any_book(target)
  }

  var app = if book_path is some(source) {
    protect_book(source, path, out)
    App.from_book(load_book(source), week, monday_of(week))
  } else {
    App { sitting: Sitting.new(week) }
  }

  match run_on_screen(edit app) {
    :quit => finish(app.sitting, out, book_path)
    :interrupted => 130  // as a shell reports Ctrl-C
  }
}

fn main() -> u8 {
  options = cli.read<Options>("kids") catch e { return cli.report(e) }
  file = options.file else {
    Console.print(week_file.example.trim_end())
    return 0
  }

  run(file.path(), options.out?.path(), options.book?.path()) catch failure {
    io.report(1, "kids: {failure.message}")
  }
}
