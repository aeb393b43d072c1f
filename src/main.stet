// kids FILE [--out FILE] [--book FILE]
//
// Reads a family's week, lets the parents work through its problems, and then prints their plan.
import cli
import io
import screen_io { ScreenIo }
import system
import terminal
import time { Date }
import extra/term_ui as ui
import ./book { Book }
import ./file_line { Mistake }
import ./overwriting
import ./report
import ./sitting { Sitting }
import ./view { App }
import ./week { Week }
import ./week_file

// Finds the times when nobody has the kids, and offers fixes.
data Options {
  file: cli.File?,  // your week
  out: cli.File?,   // save the plan here, as well as printing it
  book: cli.File?,  // keep each week's arrangements and tally here
  example: Bool,    // print an example week to start from
} where example == (file is none), "give a week's FILE, or --example to see one"

Options is cli.Cli { file as "FILE" }

// How long the program has to finish after a signal such as SIGTERM.
const time_to_stop = 5s

type Failure { message: LogLine }

Failure is Shown {
  fn text(self) -> LogLine { @message }
}

fn load(path: Path) -> Week {
  week_file.parse(io.read_text(path)) catch e {
    message: LogLine = match e {
      io.Error(reason) => "{reason}"
      Mistake(mistake) => match mistake.line {
        some(line) => "line {line}: {system.unquoted_line(mistake.message)}"
        none => "{system.unquoted_line(mistake.message)}"
      }
    }

    fail Failure { message }
  }
}

fn monday_of(week: Week) -> Date {
  week.monday else fail Failure {
    message: "with --book, your week needs a line that gives its Monday, such as `week 2027-01-11`",
  }
}

fn load_book(path: Path) -> Book {
  contents: List<u8>? = some(io.read(path)) catch e {
    if e.reason is not :missing { fail Failure { message: "can't read the book: {e}" } }
    none
  }

  book.read(contents) catch e { fail Failure { message: "can't read the book: {e}" } }
}

// The book is read again, since another sitting may have saved a week in it meanwhile.
fn save_week(sitting: Sitting, path: Path) {
  (monday, entry) = (monday_of(sitting.original), book.entry_for(sitting))
  io.update(path, contents => book.with_week(contents, monday, entry)) catch e {
    fail Failure { message: "{e}" }
  }
}

// It checks and saves in one update, since another sitting may be making a book there now.
fn save_plan(plan: Str, path: Path) {
  if io.stat(path) is some(stat) and stat.kind != :file { return io.save(path, plan) }
  io.update(path, contents => {
    overwriting.check_before_saving_plan(contents)
    copy plan.bytes
  })
}

// Takes over the terminal, runs the view until it ends, and then puts the terminal back.
fn run_on_screen(edit app: App) -> ui.Ending {
  (ending, received) = terminal.full_screen(time_to_stop, screen => with ScreenIo = screen.io() {
    ui.run(edit app, (edit draft, edit provider) => with ui.View = edit provider {
      view.show(edit draft)
    })
  }) catch e {
    fail Failure { message: "can't use the terminal: {e}" }
  }

  // If a signal stopped the program, it exits by that signal once main has returned.
  if received is some(signal) { Signals.exit_with_signal(signal) }
  ending
}

// Prints the plan and saves it, and returns the exit code. If one save fails, the other still runs.
fn finish(sitting: Sitting, out: Path?, book_path: Path?) -> u8 {
  // It's printed first, so that a save that fails doesn't lose it.
  plan = report.text(sitting)
  Console.print(plan.trim_end())

  var code: u8 = 0
  if book_path is some(target) {
    save_week(sitting, target) catch failure {
      code = io.report(1, "kids: can't save the book: {failure.message}")
    }
  }

  if out is some(target) {
    save_plan(plan, target) catch e { code = io.report(1, "kids: can't save the plan: {e}") }
  }

  code
}

fn run(path: Path, out: Path?, book_path: Path?) -> u8 {
  // Nothing is saved after Ctrl-C, or if a file is refused.
  claim before io.update { run_on_screen returned :quit }
  claim before io.save { run_on_screen returned :quit }

  // Every write goes through one of the two functions that look at what they would replace.
  claim never uses files except [files.read, save_week, save_plan]

  week = load(path)
  overwriting.check_before_sitting(path, out, book_path)

  var app = if book_path is some(source) {
    App.from_book(load_book(source), week, monday_of(week))
  } else {
    App { sitting: Sitting.new(week) }
  }

  match run_on_screen(edit app) {
    :quit => finish(app.sitting, out, book_path)
    :interrupted => 130  // as a shell reports Ctrl-C
  }
}

fn main() -> u8 {
  options = cli.read<Options>("kids") catch e { return cli.report(e) }
  file = options.file else {
    Console.print(week_file.example.trim_end())
    return 0
  }

  run(file.path(), options.out?.path(), options.book?.path()) catch failure {
    io.report(1, "kids: {failure}")
  }
}
