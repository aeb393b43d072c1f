// These tests run the real main on a simulated machine.
import extra/tui
import server/scenarios {
  CommandResult, HostProcess, becomes_true, read_file, run_command, start_command,
}

fn with_files(scene: fn()) {
  files = [("week", week_file.example.bytes), ("typo", "\nparnet Ana".bytes)]
  scenarios.run(main, autostart: false, files: files, scene)
}

fn shows(process: HostProcess, text: Str) -> Bool {
  becomes_true(5s, () => {
    var pane = tui.Pane.new(80, 24, 0)
    _ = pane.push(process.terminal_output().bytes)
    pane.frame(0).text().contains(text)
  })
}

fn after_typing(arguments: Str, keys: Str) -> HostProcess {
  process = start_command(arguments, has_terminal: true)
  expect shows(process, "6 problems left")
  process.type_text(keys)
  process
}

test "q prints the plan and saves it, and the week's file is untouched" with scenarios {
  with_files(() => {
    process = after_typing("week --out plan", "111111111q")
    expect process.wait_for_exit(5s) == 0 and process.terminal_output().contains("Wednesday")
    expect read_file("plan") is some(plan) and plan.starts_with("The week is covered.\n")

    var sitting = Sitting.new(week_file.parse(week_file.example))
    while not sitting.fixes.is_empty() { sitting.choose(0) }
    expect read_file("plan") == report.text(sitting)
    expect process.terminal_output().replace("\r\n", "\n").contains(report.text(sitting))
    expect read_file("week") == week_file.example
  })
}

test "Ctrl-C leaves without a plan" with scenarios {
  with_files(() => {
    expect after_typing("week --out plan", "1\x03").wait_for_exit(5s) == 130
    expect read_file("plan") is none
  })
}

test "a plan that can't be saved is still printed" with scenarios {
  with_files(() => {
    process = after_typing("week --out nowhere/plan", "q")
    expect process.wait_for_exit(5s) == 1 and process.terminal_output().contains("Wednesday")
  })
}

test "--example prints a week" with scenarios {
  with_files(() => {
    expect run_command("--example") == CommandResult { stdout: week_file.example }
    expect run_command("").exit_code == 2 and run_command("week --example").exit_code == 2
  })
}

test "each failure is explained" with scenarios {
  with_files(
    () => for (arguments, message) in [
      ("missing", "kids: \"missing\": no such file or folder\n"),
      ("typo", "kids: line 2: `parnet` isn't a word that a line can start with\n"),
      ("week --out ./week", "kids: --out would overwrite your week\n"),
      ("week", "kids: can't use the terminal"),
    ] {
      result = run_command(arguments)
      expect result.exit_code == 1 and result.stderr.starts_with(message)
    }
  )
}
