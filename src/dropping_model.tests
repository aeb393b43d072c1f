// A slow model of which arrangements stand after a choice. It reads them from their printed words,
// and shares no code with making a change, with the tally or with dropping.
import ./report
import ./sitting { Sitting }
import ./support/by_hand { Item, has_clash, items_in, minutes_lost, week_with }
import ./support/coverage { Previewer, uncovered }
import ./support/ordinary_world { ordinary_week }
import ./support/sittings { mixed_choices }
import ./support/small_world { awkward_week }
import ./support/untidy_world { untidy_week }
import ./week { Week }
import ./wording

fn work_lost(written: Week, week: Week) -> Int {
  minutes_lost(written, week, 0).size + minutes_lost(written, week, 1).size
}

pub fn next_to_go(edit previewer: Previewer, items: [Item], written: Week) -> Size? {
  week = week_with(items, written)
  gaps = uncovered(previewer.care(week))
  var needless = List<(Int, Size)>()
  for index in 0..items.size {
    without = week_with(items[..index] + items[index + 1..], written)
    if has_clash(written, without) or not gaps.has_all(uncovered(previewer.care(without))) {
      continue
    }

    needless.push((work_lost(written, week) - work_lost(written, without), index))
  }

  needless.min_by(((cost, index)) => (-cost, index)).map(((_, index)) => index)
}

// Returns how many arrangements went.
fn expect_model_agrees(before: Sitting, after: Sitting) -> Int {
  written = before.original
  :fix(fix) = after.choices[before.choices.size].action else panic("a fix was chosen")
  var items = items_in(report.arrangements(before), written)
    + items_in([wording.fix_sentence(before.plan.week, fix)], before.plan.week)
  var previewer = Previewer.new(written.travel), dropped = 0
  promised = uncovered(previewer.care(week_with(items, written)))
  while next_to_go(edit previewer, items, written) is some(index) {
    _ = items.remove(index)
    dropped += 1
  }

  expect items_in(report.arrangements(after), written) == items
  expect after.plan.week == week_with(items, written)
  expect promised.has_all(uncovered(previewer.care(after.plan.week)))
  dropped
}

test "after each choice, just the needless arrangements go, in order, and no child is uncovered" {
  set_time_limit(120s)
  var dropped = 0
  for number in 0..120 {
    seed = u64(number)
    for week in [ordinary_week(seed), untidy_week(seed), awkward_week(seed)] {
      for (before, after) in mixed_choices(week, seed) {
        dropped += expect_model_agrees(before, after)
      }
    }
  }

  expect dropped > 30
}

test "a session that's extended back past midnight, and then at its end, goes by one day" {
  turns = mixed_choices(awkward_week(494), 494)
  for (before, after) in turns { _ = expect_model_agrees(before, after) }
  expect report.arrangements(turns[1].1) == [
    "Extend Leo's Monday at Club to start at 23:50.",
    "Extend Leo's Monday at Club to end at 2:00.",
  ]
}
