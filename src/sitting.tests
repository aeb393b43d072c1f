import ./support/families { family, fixed_day, hours, mia, office_day, three_pickups_week }
import ./support/small_world { awkward_week }
import ./trial
import ./week_file

fn example() -> Sitting { Sitting.new(week_file.parse(week_file.example)) }

test "taking each first suggestion covers the example" {
  var sitting = example()
  while not sitting.fixes.is_empty() { sitting.choose(0) }
  expect sitting.plan.is_covered() and sitting.problems.is_empty()
}

test "one choice can clear two problems" {
  var sitting = example()
  sitting.choose(
    sitting.fixes.find_where(fix => fix.merit.helper_minutes > 0) else panic("Gran can")
  )
  expect sitting.problems == example().problems[2..]
}

test "after a choice the queue moves on, and comes back to what was skipped" {
  var sitting = example()
  sitting.select(3)
  sitting.choose(0)
  expect sitting.problems[sitting.selected].span().day() == :friday
  while sitting.selected > 0 { sitting.choose(0) }
  expect sitting.problems == example().problems[..3]
}

test "undoing every choice retraces the sitting exactly" (seed: u64, keys: [(u8, u8); 3]) {
  var sitting = Sitting.new(awkward_week(seed)), earlier = List<Sitting>()
  for (row, number) in keys {
    sitting.select(Size(row % 3))
    if sitting.fixes.is_empty() { continue }
    earlier.push(sitting)
    sitting.choose(number % sitting.fixes.size)
  }

  for before in reverse earlier {
    sitting.undo()
    expect sitting == before
  }

  sitting.undo()
  expect sitting.plan.week == awkward_week(seed)
}

test "any run of choices comes to an end, with a plan that passes the audit" (seed: u64, key: u8) {
  var sitting = Sitting.new(awkward_week(seed))
  while not sitting.fixes.is_empty() {
    before = trial.uncovered_minutes(sitting.problems)
    sitting.choose(key % sitting.fixes.size)
    expect trial.uncovered_minutes(sitting.problems) < before
  }

  for parent in 0..2 {
    said =
      sitting.choices.sum(choice => if choice.action is :fix(fix) { fix.work[parent] } else { 0 })
    given = tally.minutes_given(sitting.plan.week.adults[parent], sitting.original.travel)
    has_dropped = sitting.choices.flat_map(choice => choice.dropped).any(made => {
      made is :release(adult, _) | :move(adult, _, _) and adult == parent
    })

    expect given == said or (has_dropped and given < said)
  }
}

fn with_standing(changes: [Change], week: Week) -> Sitting {
  sitting = Sitting.reopened(week, booking.bookings_of(changes, week))
  expect sitting.standing == changes
  sitting
}

test "any arrangement can be taken back, and one undo brings the whole sitting back" {
  var sitting = example()
  for _ in 0..each(1..5) { sitting.choose(0) }
  (before, index) = (copy sitting, each(0..sitting.standing.size))
  sitting.take_back(index)
  expect sitting.standing == before.standing[..index] + before.standing[index + 1..]
  expect sitting.fixes[0].changes == [before.standing[index]]
  sitting.undo()
  expect sitting == before
}

test "taking back selects what it uncovers, and not an earlier problem that was skipped" {
  var sitting = example()
  sitting.select(2)
  sitting.choose(0)
  sitting.take_back(0)
  expect sitting.problems == example().problems and sitting.selected == 2
}

test "taking back one end of a session leaves the other" {
  shift = "meeting Mon 7:30-17:00 Home Shift"
  (start, end) = (Change.extend(0, 0, :start(7 * 60)), Change.extend(0, 0, :end(18 * 60)))
  var sitting = with_standing([start, end], family(shift, shift, "{mia}\nextends Mon 7:00-18:00"))
  sitting.take_back(0)
  expect sitting.plan.week.children[0].sessions[0].visit.span == hours(8, 18)
}

test "a move takes with it whatever has the meeting's time, and whatever has theirs" {
  meetings =
    ["9:00-10:00", "15:00-16:00"].map(at => "meeting Mon {at} Office Call\nmoves Mon 9:00-12:00")
  week = family("{office_day}\n{meetings.join("\n")}", fixed_day)
  chain: List<Change> = [
    :move(0, 0, hours(11, 12)),
    :move(0, 1, hours(9, 10)),
    :release(0, hours(14, 17)),
  ]
  var sitting = with_standing(chain, week)
  index = each(0..3)
  sitting.take_back(index)
  expect sitting.choices[0].action == :take_back(chain[index], chain[index + 1..])

  // The moves that only made room for it are then needless.
  expect sitting.choices[0].dropped == chain[..index].reversed() and sitting.plan.week == week
}

test "taking back half of a fix that frees two adults drops the other, unless a child needs it" {
  var sitting = Sitting.new(three_pickups_week())
  sitting.choose(0)
  before = copy sitting
  sitting.choose(0)
  sitting.take_back(1)
  expect sitting.standing == before.standing and sitting.plan == before.plan

  // Without Ben's half too, nobody would fetch Mia and Sam.
  sitting.undo()
  all = copy sitting.standing
  sitting.take_back(2)
  expect sitting.standing == all[..2]
}

test "if taking back uncovers nothing, the first problem is selected" {
  calls =
    ["9:00-10:00", "10:00-11:00"].map(at => "meeting Sun {at} Home Call\nmoves Sun 9:00-11:00")
  week = week_file.parse(week_file.example.replace("parent Ana", "parent Ana\n{calls.join("\n")}"))
  var sitting = with_standing([:move(0, 0, hours(154, 155)), :move(0, 1, hours(153, 154))], week)
  sitting.select(3)
  sitting.take_back(each(0, 1))
  expect sitting.standing.is_empty() and sitting.selected == 0
}
