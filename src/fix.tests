import ./families { family, hours, office_day }

fn time_off(parent: Size, work_minutes: Int, unsolved_minutes: Int = 0) -> Fix {
  Fix { changes: [], merit: Merit { unsolved_minutes, work_minutes }, parent }
}

test "the tally breaks a tie, and nothing else" {
  (more, less) = each((0, 1), (1, 0))
  var week = family(office_day, office_day)
  week.adults[more].released.push(hours(9, 10))

  expect ranked([time_off(0, 30), time_off(1, 30)], week)[0].parent == less
  expect ranked([time_off(less, 31), time_off(more, 30)], week)[0].parent == more
  expect ranked([time_off(less, 5, unsolved_minutes: 1), time_off(more, 30)], week)[0].parent
    == more
}
