// Generated families, part way through their sittings.
import random
import ../sitting { Sitting }
import ../week { Week }
import ./ordinary_world { ordinary_week }
import ./small_world { awkward_week }
import ./untidy_world { untidy_week }

// An untidy or an awkward family, who have chosen up to three fixes.
pub fn any_sitting(seed: u64) -> Sitting {
  var rng = random.new(seed)
  var sitting = Sitting.new(if rng.below(3) > 0 { untidy_week(seed) } else { awkward_week(seed) })
  for _ in 0..rng.below(4) {
    if sitting.problems.is_empty() { break }
    sitting.select(rng.below(sitting.problems.size))
    if not sitting.fixes.is_empty() { sitting.choose(rng.below(sitting.fixes.size)) }
  }

  sitting
}

// Makes mixed choices until it meets a problem with no fix, or none is left. Returns the sitting
// just before and just after each.
pub fn mixed_choices(week: Week, seed: u64) -> List<(Sitting, Sitting)> {
  var rng = random.new(seed), sitting = Sitting.new(week), turns = List<(Sitting, Sitting)>()
  while not sitting.problems.is_empty() {
    sitting.select(rng.below(sitting.problems.size))
    if sitting.fixes.is_empty() { break }
    before = copy sitting
    sitting.choose(rng.below(sitting.fixes.size))
    turns.push((before, sitting))
  }

  turns
}

// Three families, after each of their choices.
pub fn after_each_choice(seed: u64) -> List<Sitting> {
  [ordinary_week(seed), untidy_week(seed), awkward_week(seed)].flat_map(
    week => mixed_choices(week, seed).map(((_, after)) => after)
  )
}
