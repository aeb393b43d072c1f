// These tests run the real main on a simulated machine.
import file_details
import extra/tui
import server/scenarios {
  CommandResult, HostProcess, becomes_true, read_file, run_command, start_command, write_file,
  set_disk_fault,
}
import ./support/families { monday, two_pickups }

fn with_files(scene: fn()) {
  files = [("week", week_file.example.bytes), ("typo", "\nparnet Ana".bytes)]
  scenarios.run(main, autostart: false, files: files, scene)
}

fn shows(process: HostProcess, text: Str) -> Bool {
  becomes_true(5s, () => {
    var pane = tui.Pane.new(80, 24, 0)
    _ = pane.push(process.terminal_output().bytes)
    pane.frame(0).text().contains(text)
  })
}

// Starts a sitting, and waits for the screen to show this text.
fn opened(arguments: Str, text: Str) -> HostProcess {
  process = start_command(arguments, has_terminal: true)
  expect shows(process, text)
  process
}

fn exit_after(keys: Str, process: HostProcess, limit: Duration = 5s) -> Int? {
  process.type_text(keys)
  process.wait_for_exit(limit)
}

test "q prints the plan and saves it, and the week's file is untouched" with scenarios {
  with_files(() => {
    process = opened("week --out plan", "6 problems left")
    expect exit_after("111111111q", process) == 0
      and process.terminal_output().contains("Wednesday")
    expect read_file("plan") is some(plan) and plan.starts_with("The week is covered.\n")

    var sitting = Sitting.new(week_file.parse(week_file.example))
    while not sitting.fixes.is_empty() { sitting.choose(0) }
    expect read_file("plan") == report.text(sitting)
    expect process.terminal_output().replace("\r\n", "\n").contains(report.text(sitting))
    expect read_file("week") == week_file.example
  })
}

test "Ctrl-C leaves without a plan" with scenarios {
  with_files(() => {
    expect exit_after("1\x03", opened("week --out plan", "6 problems left")) == 130
    expect read_file("plan") is none
  })
}

test "a plan that can't be saved is still printed" with scenarios {
  with_files(() => {
    process = opened("week --out nowhere/plan", "6 problems left")
    expect exit_after("q", process) == 1 and process.terminal_output().contains("Wednesday")
  })
}

test "--example prints a week" with scenarios {
  with_files(() => {
    expect run_command("--example") == CommandResult { stdout: week_file.example }
    expect run_command("").exit_code == 2 and run_command("week --example").exit_code == 2
  })
}

test "each failure is explained" with scenarios {
  with_files(
    () => for (arguments, message) in [
      ("missing", "kids: \"missing\": no such file or folder\n"),
      ("typo", "kids: line 2: `parnet` isn't a word that a line can start with\n"),
      ("week --out ./week", "kids: --out would overwrite your week\n"),
      ("week", "kids: can't use the terminal"),
    ] {
      result = run_command(arguments)
      expect result.exit_code == 1 and result.stderr.starts_with(message)
    }
  )
}

fn write_week(path: Str, week: Int, text: Str = two_pickups) {
  write_file(path, "week {monday(week)}\n{text}")
}

fn expect_refusal(arguments: Str, message: Str) {
  process = start_command(arguments, has_terminal: true)
  expect process.wait_for_exit(5s) == 1
  expect (process.terminal_output() + process.stderr()).starts_with(message)
}

fn weeks_in_book() -> List<Date> { book.read(read_file("book")?.bytes).weeks.keys().sorted() }

test "q saves the week in the book, and Ctrl-C saves nothing" with scenarios {
  with_files(() => {
    write_week("week", 0)
    expect exit_after("1\x03", opened("week --book book", "2 problems left")) == 130
    expect read_file("book") is none
    expect exit_after("1q", opened("week --book book", "2 problems left")) == 0
    saved = read_file("book")

    write_week(
      "week",
      0,
      two_pickups.replace("parent Ben", "meeting Mon 15:00-15:30 Office Call\nparent Ben"),
    )
    expect exit_after("\x03", opened("week --book book", "No longer possible: Ana takes")) == 130

    write_week("week", 0)
    expect exit_after("q", opened("week --book book --out plan", "Already arranged")) == 0
    expect read_file("book") == saved and weeks_in_book() == [monday(0)]
    expect read_file("plan") is some(plan)
      and plan.contains("Already arranged\n  Ana takes Mon 14:20")
  })
}

test "SIGTERM ends a sitting by that signal, with no plan and no file" with scenarios {
  with_files(() => {
    write_week("week", 0, families.late_shifts)
    process = opened("week --book book --out plan", "1 problem left")
    process.type_text("1")
    expect shows(process, "The week is covered")

    process.signal(:term)
    expect process.wait_for_exit(5s) == 128 + 15
    expect not process.terminal_output().contains("Wednesday")
    expect read_file("book") is none and read_file("plan") is none
  })
}

test "a week with problems left is saved too" with scenarios {
  with_files(() => {
    write_week("week", 0, week_file.example)
    expect exit_after("1q", opened("week --book book", "6 problems left")) == 0
    expect exit_after("q", opened("week --book book", "4 problems left")) == 0
    expect exit_after("q", opened("week", "6 problems left")) == 0
  })
}

test "what's taken back leaves the book at q, and q and Ctrl-C work in the list" with scenarios {
  with_files(() => {
    write_week("week", 0, families.late_shifts)
    expect exit_after("1xq", opened("week --book book", "1 problem left")) == 0
    saved = read_file("book")
    for keys in ["x\x03", "x\r\x03", "x\ruu\x03"] {
      expect exit_after(keys, opened("week --book book", "Already arranged")) == 130
      expect read_file("book") == saved
    }

    expect exit_after("x\rq", opened("week --book book --out plan", "Already arranged")) == 0
    expect read_file("plan") is some(plan)
      and plan.starts_with("NOT covered: 1 problem left.")
      and plan.contains("To cancel\n  Extend Leo's Monday at Nursery to end at 16:45.\n\nMonday")

    expect exit_after("q", opened("week --book book --out plan", "1 problem left")) == 0
    expect read_file("plan") == report.text(Sitting.new(week_file.parse(families.late_shifts)))
  })
}

test "a wrong date or book is refused before the screen opens, and no file changes" with scenarios {
  with_files(() => {
    for week in 0..2 {
      write_week("dated", week)
      expect exit_after("1q", opened("dated --book book", "problems left")) == 0
    }

    whole = read_file("book") else panic("it was just saved")
    write_file("half", whole.bytes[..whole.size / 2])
    write_file("hello", "hello")
    write_file("empty", "")
    write_file("tuesday", "week 2027-01-12\n{two_pickups}")
    write_file("unreal", "week 2027-02-29\n{two_pickups}")
    scenarios.main_host().edit_disk(disk => with Fs, Disk, FileInfo, FileControl = edit disk {
      file_details.make_symlink("new", "link") catch e { panic("{e}") }
    })

    names = ["week", "dated", "book", "half", "hello", "empty", "new"]
    before = names.map(name => scenarios.read_file_bytes(name))
    for (arguments, message) in [
      ("tuesday --book new", "kids: line 1: 2027-01-12 is a Tuesday"),
      ("unreal --book new", "kids: line 1: expected a real date"),
      ("week --book new", "kids: with --book, your week needs a line that gives its Monday"),
      ("dated --book hello --out new", "kids: can't read the book: it's damaged or cut short"),
      ("dated --book half", "kids: can't read the book: it's damaged or cut short"),
      ("dated --book empty", "kids: can't read the book: it's damaged or cut short"),
      ("dated --book ./dated", "kids: --book would overwrite your week"),
      ("dated --book book --out ./book", "kids: --out would overwrite your book"),
      ("dated --book new --out new", "kids: --out would overwrite your book"),
      ("dated --book new --out link", "kids: --out would overwrite your book"),
      ("dated --book new --out ./new", "kids: --out would overwrite your book"),
    ] {
      expect_refusal(arguments, message)
      expect names.map(name => scenarios.read_file_bytes(name)) == before
    }
  })
}

test "on a full disk the plan is still printed, and the old book stays whole" with scenarios {
  with_files(() => {
    write_week("week", 0)
    expect exit_after("q", opened("week --book book", "2 problems left")) == 0
    before = read_file("book")

    process = opened("week --book book", "2 problems left")
    set_disk_fault(:full)
    expect exit_after("1q", process) == 1 and process.terminal_output().contains("Wednesday")
    expect read_file("book") == before
  })
}

test "if one of the book and the plan can't be saved, the other still is" with scenarios {
  with_files(() => {
    write_week("week", 0)
    expect exit_after("1q", opened("week --book book --out nowhere/plan", "2 problems left")) == 1
    expect exit_after("1q", opened("week --book nowhere/book --out plan", "2 problems left")) == 1
    expect weeks_in_book() == [monday(0)] and read_file("plan") is not none
  })
}

test "a book that's damaged during the sitting is left alone" with scenarios {
  with_files(() => {
    write_week("week", 0)
    process = opened("week --book book", "2 problems left")
    write_file("book", "hello")
    expect exit_after("1q", process) == 1 and read_file("book") == "hello"
    expect (process.terminal_output() + process.stderr()).contains(
      "can't save the book: it's damaged"
    )
  })
}

test "sittings that are open at once, and finish at once, each keep their week" with scenarios {
  with_files(() => {
    processes = List.filled_by(3, week => {
      write_week("week{week}", week)
      opened("week{week} --book book", "2 problems left")
    })

    for process in processes { process.type_text("1q") }
    for process in processes { expect process.wait_for_exit(60s) == 0 }
    expect weeks_in_book() == [monday(0), monday(1), monday(2)]
  })
}

test "whatever fails while a week is saved, the book is the old one or the new one" with scenarios {
  with_files(() => {
    write_week("week", 0)
    expect exit_after("1q", opened("week --book book", "2 problems left")) == 0
    before = read_file("book")

    write_week("week", 1)
    process = opened("week --book book", "2 problems left")
    var code: Int? = none
    simulate(() => { code = exit_after("q", process, limit: 60s) })
    expect weeks_in_book() == [monday(0), monday(1)] or (code != 0 and read_file("book") == before)
  })
}

test "a doubtful caregiver is refused by line, with what to write instead" with scenarios {
  with_files(() => {
    just_gran = "write just `Gran` if that's who you mean, or else a name without that word"
    for (ending, advice) in [
      ("Cottage with Gran", just_gran[..]),
      ("Cottage gran", just_gran[..]),
      ("Home", "a session at Home needs a caregiver, so write their name after `Home`"),
      ("Cottage #note", "a caregiver's name can't begin with #, so for a comment write `# note`"),
    ] {
      write_file("week", families.cottage_day(ending))
      expect run_command("week")
        == CommandResult { exit_code: 1, stderr: "kids: line 9: {advice}\n" }
    }
  })
}

test "a caregiver is refused if a hyphen joins a parent's name to another" with scenarios {
  with_files(() => {
    write_file(
      "week",
      "{families.shared_pickup} Ana-Maria\nhelper Gran Home\noffers Mon 14:00-16:00",
    )
    advice = "write just `Ana` if that's who you mean, or else a name without that word"
    expect run_command("week") == CommandResult { exit_code: 1, stderr: "kids: line 9: {advice}\n" }
  })
}

test "of two things that are wrong with the files, the same one is always named" with scenarios {
  with_files(() => {
    write_file("half", book.opening)
    for (arguments, message) in [
      ("typo --out typo", "kids: line 2:"),
      ("week --out week --book week", "kids: --out would overwrite your week"),
      ("week --out half --book week", "kids: --out would overwrite your book"),
      ("week --out typo --book typo", "kids: --out would overwrite your book"),
      ("week --book week", "kids: --book would overwrite your week"),
      ("week --book half", "kids: can't read the book"),
    ] {
      expect_refusal(arguments, message)
    }
  })
}

test "--out is refused if it's a book, even half of one, with or without --book" with scenarios {
  with_files(() => {
    write_week("week", 0)
    expect exit_after("1q", opened("week --book our.book", "2 problems left")) == 0
    whole = read_file("our.book") else panic("it was just saved")
    write_file("half.book", whole.bytes[..whole.size / 2])

    for name in ["our.book", "half.book"] {
      before = scenarios.read_file_bytes(name)
      for arguments in ["week --out {name}", "week --book other.book --out {name}"] {
        expect_refusal(arguments, "kids: --out would overwrite your book")
        expect scenarios.read_file_bytes(name) == before and read_file("other.book") is none
      }
    }
  })
}

test "any other --out file is replaced by the plan, as is that plan by the next" with scenarios {
  with_files(() => {
    for contents in ["", "k", "kids bookshelf", "Our kids book list\n"] {
      write_file("plan", contents)
      expect exit_after("q", opened("week --out plan", "6 problems left")) == 0
      expect read_file("plan") is some(plan) and plan.starts_with("NOT covered")
    }

    expect exit_after("111111111q", opened("week --out plan", "6 problems left")) == 0
    expect read_file("plan") is some(plan) and plan.starts_with("The week is covered")
  })
}

// The ways in which a sitting can save to the file called book.
table Saver    | option: Str {
  plan         | "--out book"
  plan_by_link | "--out link"
  week         | "--book book"
}

type Savers = List<Saver> where it.size <= 4

test "however sittings on one file finish, no plan replaces a week that was saved" (
  savers: Savers,
  is_at_once: Bool,
) with scenarios {
  with_files(() => {
    scenarios.main_host().edit_disk(disk => with Fs, Disk, FileInfo, FileControl = edit disk {
      file_details.make_symlink("book", "link") catch e { panic("{e}") }
    })

    processes = List.filled_by(savers.size, week => {
      write_week("week{week}", week)
      opened("week{week} {savers[week].option}", "2 problems left")
    })

    var codes = List<Int?>()
    simulate(only: [], () => {
      for process in processes {
        process.type_text("q")
        if not is_at_once { _ = process.wait_for_exit(60s) }
      }

      codes = processes.map(process => process.wait_for_exit(60s))
    })

    for week, saver in savers {
      expect processes[week].terminal_output().contains("Wednesday")

      // Whichever kind of file came first, it stays that kind.
      is_plan = read_file("book") is some(text) and text.starts_with("NOT covered")
      expect codes[week] == (if is_plan == (saver == :week) { 1 } else { 0 })
      if codes[week] == 0 and saver == :week { expect weeks_in_book().has(monday(week)) }
    }
  })
}
