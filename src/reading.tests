// Reads the printed days as a parent would, knowing only the children's names, and compares them
// with the audited plan. It shares no code with the printing.
import ./plan { Plan }
import ./report
import ./sitting { Sitting }
import ./support/families { family }
import ./support/printed { between, day_length, day_titles, minute_of }
import ./support/sittings { any_sitting }
import ./week_file

// Who has a child and where, from `start` until the next one.
data Stretch { start: Int, caregiver: Text, from: Text, to: Text }

// What's been read about one child. `until` is when the latest line said that its stretch ends.
data Diary { stretches: List<Stretch> = [], until: Int? = none }

fn add_stretch(edit stretches: List<Stretch>, new: Stretch) {
  if stretches.last()?.start == some(new.start) { _ = stretches.pop() }
  if stretches.last() is some(last) and new == Stretch { ..last, start: new.start } { return }
  stretches.push(new)
}

// If a trip has ended by now, whoever made it has the child where it went. A gap that has ended
// needs a new line at once.
fn Diary.arrive_by(edit self, now: Int) {
  last = copy (@stretches.last() else return)
  if @until is some(end) and end <= now and end < 7 * day_length {
    if last.from == last.to { expect end == now }
    add_stretch(edit @stretches, Stretch { ..last, start: end, from: last.to })
    @until = none
  }
}

// In the sentences below, "KID" stands for the children's names, and " ;" marks the end.

// As in "Ana has KID at Home ;" or "School has KID ;".
fn read_stay(now: Int, sentence: Str, last: Stretch?) -> Stretch {
  caregiver = sentence.cut_text(" has KID").0
  place: Text = if sentence.contains("KID at ") {
    between(sentence, "KID at ", " ")
  } else {
    caregiver
  }

  if last is some(before) { expect before.to == place }
  Stretch { start: now, caregiver, from: place, to: place }
}

// A trip starts from where the child is, and only the adult who has them takes them.
fn read_trip(now: Int, sentence: Str, last: Stretch?) -> Stretch {
  (from, to) = (between(sentence, " from ", " "), between(sentence, " to ", " "))
  trip = Stretch { start: now, caregiver: sentence.cut(' ').0, from, to: to.trim_suffix(",") }
  before = last else return trip
  if sentence.contains(" takes KID") {
    expect before.to == trip.from
    expect before.caregiver == trip.caregiver or [before.caregiver, trip.caregiver].has("NOBODY")
  } else {
    expect trip == Stretch { ..before, start: now }
  }

  trip
}

// A child is handed over where they are, by whoever has them, to somebody else.
fn read_handoff(now: Int, sentence: Str, last: Stretch) -> Stretch {
  expect last.from == last.to and (last.to == "Home" or not sentence.contains(" at Home"))
  if sentence.cut_text(" collects KID") is (taker, some(_)) {
    expect last.caregiver == between(sentence, "KID from ", " ;") and taker != last.caregiver
    return Stretch { ..last, start: now, caregiver: taker }
  }

  expect last.caregiver == sentence.cut_text(" hands KID").0
  taker = between(sentence.replace(" at Home", ""), "KID to ", " ;")
  expect taker != last.caregiver
  Stretch { ..last, start: now, caregiver: taker }
}

fn Diary.read_line(edit self, now: Int, sentence: Str) {
  @arrive_by(now)
  last = copy @stretches.last()
  next = if sentence.contains(" has KID") {
    read_stay(now, sentence, last)
  } else if sentence.contains(" takes KID") or sentence.contains(" is on the way") {
    read_trip(now, sentence, last)
  } else {
    read_handoff(now, sentence, last else panic("`{sentence}` is the first line"))
  }

  ending = sentence.cut_text(" until ").1 else sentence.cut_text(" arriving ").1
  until = ending.map(time => minute_of(time.trim_suffix(" ;"), now + 1))

  // Nothing changes before the time that an earlier line gave.
  if @until is some(end) and end > now and last is some(before) {
    expect next == Stretch { ..before, start: now } and until == @until
  }

  add_stretch(edit @stretches, next)
  @until = until
}

// Each printed line, with the minute of the week that it's at.
fn timed_lines(printed: Str) -> List<(Int, Text)> {
  var lines = List<(Int, Text)>(), midnight: Int? = none
  for line in printed.lines().filter(each => not each.is_empty()) {
    if day_titles.find(line) is some(day) {
      midnight = day * day_length
    } else if midnight is some(start) {
      (time, sentence) = line.trim().cut(' ')
      lines.push((minute_of(time, start), (sentence else panic("`{line}` says nothing")).trim()))
    }
  }

  lines
}

fn stretches_read(lines: [(Int, Text)], name: Str, children: [Text]) -> List<Stretch> {
  var diary = Diary {}
  for (now, line) in lines {
    words = line.cut_text(" (").0.words().list()
    first = words.find_where(word => children.has(word.trim_suffix(",")))
      else panic("{line} has no child")
    last = words.find_last_where(word => children.has(word.trim_suffix(","))) else first
    if not words[first..=last].any(word => word.trim_suffix(",") == name) { continue }

    diary.read_line(now, (words[..first] + ["KID"] + words[last + 1..]).join(" ") + " ;")
  }

  diary.arrive_by(7 * day_length)
  diary.stretches
}

fn stretches_planned(plan: Plan, child: Size) -> List<Stretch> {
  var stretches = List<Stretch>()
  for care in plan.care[child] {
    caregiver: Text = match care.caregiver {
      :adult(adult) => plan.week.adults[adult].name
      :session(session) => plan.week.children[child].sessions[session].caregiver
      :nobody => "NOBODY"
    }

    (from, to) = (plan.week.travel.names[care.leg.from], plan.week.travel.names[care.leg.to])
    add_stretch(edit stretches, Stretch { start: care.leg.span.start, caregiver, from, to })
  }

  stretches
}

// A note such as "(Ana leaves Office at 14:35)" has to be the trip that brings her to the handoff.
fn expect_departure(plan: Plan, now: Int, note: Str) {
  name = note.cut(' ').0
  adult = plan.week.adults.find_where(each => each.name == name) else panic("who is {name}?")
  leaves = minute_of(between(note, " at ", ")"), now - day_length)
  trips = plan.routes[adult].filter(leg => leg.is_trip() and leaves <= leg.span.start < now)
  expect trips.size == 1 and trips[0].span.start == leaves and trips[0].span.end <= now
  expect plan.week.travel.names[trips[0].from] == between(note, " leaves ", " ")
}

// Returns how many notes about leaving it checked.
fn expect_print_matches(sitting: Sitting) -> Int {
  lines = timed_lines(report.text(sitting))
  children = sitting.plan.week.children.map(child => child.name)
  expect lines.map(line => line.0).is_sorted()
  for index, name in children {
    expect stretches_read(lines, name, children) == stretches_planned(sitting.plan, index)
  }

  var notes = 0
  for (now, line) in lines {
    note = line.cut_text(" (").1 else continue
    expect_departure(sitting.plan, now, note)
    notes += 1
  }

  notes
}

test "the printed days give the audited caregiver and place for every minute" {
  set_time_limit(120s)
  var notes = 0
  for seed in 0..200 { notes += expect_print_matches(any_sitting(u64(seed))) }
  expect notes > 50
}

test "the example reads back after each choice" {
  var sitting = Sitting.new(week_file.parse(week_file.example))
  while expect_print_matches(sitting) > 0 and not sitting.fixes.is_empty() { sitting.choose(0) }
  expect sitting.plan.is_covered()
}

test "a trip of more than a day reads back" {
  text = "travel Home Camp 1500\nparent Ana\nparent Ben\nchild Mia\nattends Wed 9:00-17:00 Camp"
  _ = expect_print_matches(Sitting.new(week_file.parse(text)))
}

test "two sessions in a row read back, whoever leads them and wherever they are" {
  (place, usual) = each(("Home", "Sitter"), ("School", ""), ("Cottage", ""))
  (first, second) = (each(usual, "Club", "Ana", "Gran"), each(usual, "Club", "Ana", "Gran"))
  (early, late) = each(("Mon 9:00-12:00", "Mon 12:00-15:00"), ("Mon 20:00-24:00", "Tue 0:00-8:00"))
  child = "child Mia\nattends {early} {place} {first}\nattends {late} {place} {second}"
  _ = expect_print_matches(Sitting.new(family("", "", "{child}\nhelper Gran Cottage")))
}
