// kids FILE [--out FILE]
//
// Reads a family's week, lets the parents work through its problems, and then prints their plan.
import cli
import io
import screen_io { ScreenIo }
import system
import terminal
import extra/term_ui as ui
import ./file_line { Mistake }
import ./report
import ./sitting { Sitting }
import ./view { App }
import ./week { Week }
import ./week_file

// Finds the times when nobody has the kids, and offers fixes.
data Options {
  file: cli.File?,  // your week
  out: cli.File?,   // save the plan here, as well as printing it
  example: Bool,    // print an example week to start from
} where example == (file is none), "give a week's FILE, or --example to see one"

Options is cli.Cli { file as "FILE" }

// How long the program has to finish after a signal such as SIGTERM.
const time_to_stop = 5s

type Failure { message: LogLine }

fn load(path: Path) -> Week {
  week_file.parse(io.read_text(path)) catch e {
    message: LogLine = match e {
      io.Error(reason) => "{reason}"
      Mistake(mistake) => match mistake.line {
        some(line) => "line {line}: {system.unquoted_line(mistake.message)}"
        none => "{system.unquoted_line(mistake.message)}"
      }
    }

    fail Failure { message }
  }
}

fn protect_week(path: Path, out: Path) {
  is_same = io.is_same_file(path, out) catch e { fail Failure { message: "can't use --out: {e}" } }
  if is_same { fail Failure { message: "--out would overwrite your week" } }
}

// Takes over the terminal, runs the view until it ends, and then puts the terminal back.
fn run_on_screen(edit app: App) -> ui.Ending {
  (ending, received) = terminal.full_screen(time_to_stop, screen => with ScreenIo = screen.io() {
    ui.run(edit app, (edit draft, edit provider) => with ui.View = edit provider {
      view.show(edit draft)
    })
  }) catch e {
    fail Failure { message: "can't use the terminal: {e}" }
  }

  // If a signal stopped the program, it exits by that signal once main has returned.
  if received is some(signal) { Signals.exit_with_signal(signal) }
  ending
}

fn run(path: Path, out: Path?) -> ui.Ending {
  var app = App { sitting: Sitting.new(load(path)) }
  if out is some(target) { protect_week(path, target) }
  if run_on_screen(edit app) is :interrupted { return :interrupted }

  // It's printed first, so that a save that fails doesn't lose it.
  plan = report.text(app.sitting)
  Console.print(plan.trim_end())
  if out is some(target) {
    io.save(target, plan) catch e { fail Failure { message: "can't save the plan: {e}" } }
  }

  :quit
}

fn main() -> u8 {
  options = cli.read<Options>("kids") catch e { return cli.report(e) }
  file = options.file else {
    Console.print(week_file.example.trim_end())
    return 0
  }

  ending = run(file.path(), options.out?.path()) catch failure {
    return io.report(1, "kids: {failure.message}")
  }

  match ending {
    :quit => 0
    :interrupted => 130  // as a shell reports Ctrl-C
  }
}
