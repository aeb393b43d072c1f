// A slow model of taking an arrangement back. It reads the arrangements from their printed words
// and tries every subset of the others, and shares no code with still_allowed.stet or with
// dropping.
import random
import ./arranging { expect_arrangements_match }
import ./dropping_model { next_to_go }
import ./reopening_model { best_subset }
import ./report
import ./sitting { Sitting }
import ./support/by_hand { items_in, week_with }
import ./support/coverage { Previewer, count_within, uncovered }
import ./support/ordinary_world { ordinary_week }
import ./support/printed { listed_under }
import ./support/shelf { reopened }
import ./support/sittings { after_each_choice }
import ./support/small_world { awkward_week }

// Returns how many other arrangements became impossible, and how many needless.
fn expect_model_agrees(before: Sitting, taken: Size, after: Sitting) -> (Int, Int) {
  written = before.original
  items = items_in(report.arrangements(before), written)
  allowed = best_subset(items[..taken] + items[taken + 1..], written)
  var standing = copy allowed, previewer = Previewer.new(written.travel)
  while next_to_go(edit previewer, standing, written) is some(index) { _ = standing.remove(index) }

  expect items_in(report.arrangements(after), written) == standing
  expect after.plan.week == week_with(standing, written)

  notices = report.notices(after)
  for index, sentence in listed_under(before, "To arrange") {
    reason: Str? = if index == taken {
      "Taken back"
    } else if not allowed.has(items[index]) {
      "No longer possible"
    } else if not standing.has(items[index]) {
      "No longer needed"
    } else {
      none
    }

    expect notices.first_where(notice => notice.contains(sentence))?.cut(':').0 == reason
  }

  opened = uncovered(previewer.care(after.plan.week))
    .difference(uncovered(previewer.care(before.plan.week)))
  earliest = after.problems.find_where(problem => count_within(opened, problem) > 0)

  expect after.selected == (earliest else 0)
  (items.size - 1 - allowed.size, allowed.size - standing.size)
}

test "taking back leaves just what's allowed and needed, is kept in the book, and can be undone" {
  set_time_limit(480s)
  var impossible = 0, dropped = 0
  for seed in 0..60 {
    for before in after_each_choice(u64(seed)) {
      for index in 0..before.standing.size {
        var sitting = copy before
        sitting.take_back(index)
        counts = expect_model_agrees(before, index, sitting)
        impossible += counts.0
        dropped += counts.1
        expect_arrangements_match(sitting)

        again = reopened(sitting, sitting.original)
        expect again.notices.is_empty() and again.sitting.plan == sitting.plan

        sitting.undo()
        expect sitting == before
      }
    }
  }

  expect impossible > 10 and dropped > 10
}

test "with choices and taking back mixed, the model agrees, and undoing retraces every step" {
  set_time_limit(120s)
  for number in 0..30 {
    seed = u64(number)
    for week in [ordinary_week(seed), awkward_week(seed)] {
      var rng = random.new(seed), sitting = Sitting.new(week), earlier = List<Sitting>()
      for _ in 0..10 {
        sitting.select(rng.below(3))
        before = copy sitting
        if not sitting.fixes.is_empty() and rng.below(3) > 0 {
          sitting.choose(rng.below(sitting.fixes.size))
        } else if not sitting.standing.is_empty() {
          index = rng.below(sitting.standing.size)
          sitting.take_back(index)
          _ = expect_model_agrees(before, index, sitting)
        } else {
          continue
        }

        earlier.push(before)
      }

      for before in reverse earlier {
        sitting.undo()
        expect sitting == before
      }
    }
  }
}
