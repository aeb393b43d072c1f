import ./support/families { family, hours, office_day }

fn time_off(parent: Size, work_minutes: Int, unsolved_minutes: Int = 0) -> Fix {
  var work: List<Int> = [0, 0]
  work[parent] = work_minutes
  Fix { changes: [], merit: Merit { unsolved_minutes, work_minutes }, work }
}

test "the tally breaks a tie, and nothing else" {
  (more, less) = each((0, 1), (1, 0))
  var week = family(office_day, office_day)
  week.adults[more].released.push(hours(9, 10))

  expect ranked([time_off(0, 30), time_off(1, 30)], week)[0] == time_off(less, 30)
  expect ranked([time_off(less, 31), time_off(more, 30)], week)[0] == time_off(more, 30)
  expect ranked([time_off(less, 5, unsolved_minutes: 1), time_off(more, 30)], week)[0]
    == time_off(more, 30)
}

test "of two that share as much work, the one that takes more from who gave less comes first" {
  (more, less) = each((0, 1), (1, 0))
  var week = family(office_day, office_day)
  week.adults[more].released.push(hours(9, 10))

  fair = priced([:release(less, hours(12, 14)), :release(more, hours(14, 15))], week)
  unfair = priced([:release(less, hours(12, 13)), :release(more, hours(13, 15))], week)
  expect ranked([fair, unfair], week)[0] == fair and ranked([unfair, fair], week)[0] == fair
}
