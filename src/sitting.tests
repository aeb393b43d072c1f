import ./small_world { awkward_week }
import ./trial
import ./week_file

fn example() -> Sitting { Sitting.new(week_file.parse(week_file.example)) }

test "taking each first suggestion covers the example" {
  var sitting = example()
  while not sitting.fixes.is_empty() { sitting.choose(0) }
  expect sitting.plan.is_covered() and sitting.problems.is_empty()
}

test "one choice can clear two problems" {
  var sitting = example()
  sitting.choose(
    sitting.fixes.find_where(fix => fix.merit.helper_minutes > 0) else panic("Gran can")
  )
  expect sitting.problems == example().problems[2..]
}

test "after a choice the queue moves on, and comes back to what was skipped" {
  var sitting = example()
  sitting.select(3)
  sitting.choose(0)
  expect sitting.problems[sitting.selected].span().day() == :friday
  while sitting.selected > 0 { sitting.choose(0) }
  expect sitting.problems == example().problems[..3]
}

test "undoing every choice retraces the sitting exactly" (seed: u64, keys: [(u8, u8); 3]) {
  var sitting = Sitting.new(awkward_week(seed)), earlier = List<Sitting>()
  for (row, number) in keys {
    sitting.select(Size(row % 3))
    if sitting.fixes.is_empty() { continue }
    earlier.push(sitting)
    sitting.choose(number % sitting.fixes.size)
  }

  for before in reverse earlier {
    sitting.undo()
    expect sitting == before
  }

  sitting.undo()
  expect sitting.plan.week == awkward_week(seed)
}

test "any run of choices comes to an end, with a plan that passes the audit" (seed: u64, key: u8) {
  var sitting = Sitting.new(awkward_week(seed))
  while not sitting.fixes.is_empty() {
    before = trial.uncovered_minutes(sitting.problems)
    sitting.choose(key % sitting.fixes.size)
    expect trial.uncovered_minutes(sitting.problems) < before
  }

  for parent in 0..2 {
    said = sitting.choices.sum(choice => choice.fix.work[parent])
    given = tally.minutes_given(sitting.plan.week.adults[parent], sitting.original.travel)
    has_dropped = sitting.choices.flat_map(choice => choice.dropped).any(made => {
      made is :release(adult, _) | :move(adult, _, _) and adult == parent
    })

    expect given == said or (has_dropped and given < said)
  }
}
