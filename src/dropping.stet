// Adds a choice to the arrangements, and drops those that it makes needless.
import ./change { Change, all_applied, is_made_by }
import ./planner { Planner }
import ./tally { minutes_given }
import ./trial { opened_minutes }
import ./week { Week }

// `standing` is oldest first, and makes `week` out of the one that the family wrote.
pub data Settled { week: Week, standing: List<Change>, dropped: List<Change> }

pub fn settled(original: Week, earlier: [Change], chosen: [Change]) -> Settled {
  claim is_made_by(original, result.standing, result.week)

  // An arrangement stays just as it was chosen, or goes whole.
  claim is_permutation(result.standing + result.dropped, earlier + chosen)

  var dropped = earlier.filter(made => is_moved_again(made, chosen))
  var standing = earlier.filter(made => not is_moved_again(made, chosen)) + chosen
  var week = all_applied(original, standing) else panic("an offered fix is allowed")
  var planner = Planner.new(week.travel)
  while next_to_go(edit planner, original, standing, week) is some((index, without)) {
    dropped.push(standing.remove(index))
    week = without
  }

  Settled { week, standing, dropped }
}

// A meeting can only be at one time, so its new move replaces its old one.
fn is_moved_again(made: Change, chosen: [Change]) -> Bool {
  chosen.any(new => new.moves_same_meeting(made))
}

// Returns the position of the needless arrangement that costs the most work, or the oldest of
// those, and the week without it.
fn next_to_go(
  edit planner: Planner,
  original: Week,
  standing: [Change],
  week: Week,
) -> (Size, Week)? {
  claim if result is some((index, without)) {
    index < standing.size
      and is_made_by(original, standing[..index] + standing[index + 1..], without)
  }

  before = planner.problem_pieces(week)
  var needless = List<(Size, Week)>()
  for index in 0..standing.size {
    without = all_applied(original, standing[..index] + standing[index + 1..]) else continue
    if opened_minutes(before, planner.problem_pieces(without)) == 0 {
      needless.push((index, without))
    }
  }

  needless.min_by(((_, without)) => work_given_up(without))
}

fn work_given_up(week: Week) -> Int {
  week.adults.sum(adult => if adult.role is :parent {
    minutes_given(adult, week.travel)
  } else {
    0
  })
}
