fn spans_in(words: Str) -> List<Text> {
  var line = copy lines_of("work {words}")[0]
  line.times().spans.map(span => "{span}")
}

test "days can be listed, or given as ranges" {
  expect spans_in("mon-Tue,Fri,Mon 9:00-17:30")
    == ["Mon 9:00–17:30", "Tue 9:00–17:30", "Fri 9:00–17:30"]
}

test "hours can run past midnight, as far as the end of the week" {
  expect spans_in("Sat-Sun 22:00-6:00+1") == ["Sat 22:00–6:00", "Sun 22:00–0:00"]
}

test "days and hours that make no sense are refused" {
  words = each(
    "",
    "Mon",
    "Fri-Mon 9:00-10:00",
    "Mon, 9:00-10:00",
    "Mon 9-17",
    "Mon 9:00-5:00",
    "Mon 9:00-9:00",
    "Mon 9:5-10:00",
    "Mon 9:60-11:00",
    "Mon 9:00-24:01",
    "Sun 24:00-1:00+1",
    "Mon 9:00-9223372036854775807:00",
  )
  expect spans_in(words) fails Mistake { line: some(1), .. }
}

test "comments and blank lines are skipped, but counted" {
  var lines = lines_of("\u{feff}#Ours\r\n\r\n  meeting Sprint #4  # again\r\n")
  expect lines.size == 1 and lines[0].number == 3 and lines[0].rest() == "Sprint #4"
}

test "a name can't smuggle an escape sequence to the terminal" {
  expect lines_of("child \x1b[2J") fails Mistake { line: some(1), .. }
}
