// Makes the printed arrangements, as a parent would, and compares the result with the planned week
// and the printed tally. It shares no code with the printing, or with making a change.
import ./clock { week_minutes }
import ./report
import ./sitting { Sitting }
import ./support/by_hand { arrange, minutes_lost }
import ./support/ordinary_world { ordinary_week }
import ./support/printed { between, minute_of, sentences_in }
import ./support/sittings { any_sitting, mixed_choices }
import ./week { Week }
import ./wording

fn section(printed: Str, title: Str) -> List<Text> {
  body = printed.cut_text("\n{title}\n").1 else return []
  body.cut_text("\n\n").0.lines().map(line => "{line.trim()}")
}

// As in "2 h 25 min".
fn minutes_in(text: Str) -> Int {
  text.words().list().chunks(2).list().sum(pair => {
    (pair[0].to_int() else panic("{text} isn't a length")) * if pair[1] == "h" { 60 } else { 1 }
  })
}

pub fn expect_arrangements_match(sitting: Sitting) {
  printed = report.text(sitting)
  var week: Week = copy sitting.original
  for sentence in sentences_in(section(printed, "To arrange")) { arrange(edit week, sentence) }

  expect week == sitting.plan.week
  tally = section(printed, "Tally")
  for index, adult in week.adults {
    given = minutes_lost(sitting.original, week, index).size
    line = tally.first_where(each => each.starts_with("{adult.name} "))
    if adult.role is :helper {
      expect (line.map(each => minutes_in(between(each, " asked for ", "\n"))) else 0) == given
    } else {
      text = line else panic("{adult.name} isn't in the tally")
      expect minutes_in(between(text, " gave up ", " of work")) == given
      moved = adult.meetings.count(each => not sitting.original.adults[index].meetings.has(each))
      expect between(text, " moved ", " ").to_int() == moved
    }
  }
}

test "making the printed arrangements gives the planned week, and the printed tally" {
  set_time_limit(120s)
  var choices = 0
  for seed in 0..200 {
    sitting = any_sitting(u64(seed))
    expect_arrangements_match(sitting)
    choices += sitting.choices.size
  }

  expect choices > 100
}

test "a fix says what work it adds, and the tally has the work that's lost, each minute once" {
  set_time_limit(120s)
  var costly_moves = 0
  for seed in 0..80 {
    for (before, after) in mixed_choices(ordinary_week(u64(seed)), u64(seed)) {
      expect_arrangements_match(after)

      :fix(fix) = after.choices[before.choices.size].action else panic("a fix was chosen")
      var week = copy before.plan.week
      for sentence in sentences_in([wording.fix_sentence(week, fix)]) {
        arrange(edit week, sentence)
      }

      effects = wording.fix_effects(before.plan.week, before.problems[before.selected], fix)
      for index, parent in before.plan.week.adults.first_items(2) {
        so_far = minutes_lost(before.original, before.plan.week, index)
        added = minutes_lost(before.original, week, index).difference(so_far).size
        said = effects.cut_text("{parent.name} gives up ").1 else "0 min"
        expect (seed, minutes_in(said.cut_text(" · ").0)) == (seed, added)
        if added > 0 and week.adults[index].released == parent.released { costly_moves += 1 }
      }
    }
  }

  expect costly_moves > 10
}

test "a helper is away only for the printed hours, and any travel that's printed with them" {
  set_time_limit(120s)
  var outside_week = 0
  for seed in 0..700 {
    sitting = any_sitting(u64(seed))
    sentences =
      section(report.text(sitting), "To arrange").join(" ").split('.').map(each => "{each}")
    for index, helper in sitting.plan.week.adults {
      if helper.role is :parent { continue }

      // The audit answers for every minute in between.
      (route, base) = (sitting.plan.routes[index][..], helper.routine[0].place)
      ends = [(0, route[0].from, "before"), (week_minutes - 1, route[route.size - 1].to, "after")]

      // A session that the family wrote for the helper isn't something to arrange.
      sessions = helper.meetings.map(led => sitting.plan.week.travel.time_away(base, led.visit))
      for (minute, place, word) in ends {
        if place == base or sessions.any(away => away.has(minute)) { continue }
        is_said = sentences.any(each => each.contains("Ask {helper.name} ") and each.contains(word))
        expect (seed, is_said) == (seed, true)
        outside_week += 1
      }
    }
  }

  expect outside_week > 10
}
