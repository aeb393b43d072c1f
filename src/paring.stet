// Pares a generous fix down, by giving back whatever the plan turns out not to need.
import ./change { Change }
import ./clock { Span, span_in_week }
import ./trial { Outcome, Trial }

// Giving back one thing can leave another with no purpose, so it goes on until nothing can go.
pub fn pared_down(edit trial: Trial, take generous: Outcome) -> Outcome {
  proved require generous.fix.is_priced(trial.week)
  claim trial.week == old trial.week and result.fix.is_priced(trial.week)

  var best = generous
  loop {
    give_back(edit trial, edit best)
    if not adopt_next_smaller(edit trial, edit best) { return best }
  }
}

// The releases come last, so going backwards shortens them before it asks which moves are needed.
fn give_back(edit trial: Trial, edit best: Outcome) {
  proved require best.fix.is_priced(trial.week)
  claim trial.week == old trial.week and best.fix.is_priced(trial.week)

  for index in reverse 0..best.fix.changes.size {
    var others = copy best.fix.changes
    left_out = others.remove(index)
    if adopt(edit trial, edit best, others) { continue }

    :release(adult, span) = left_out else continue
    start = span.start + longest_cut(edit trial, edit best, adult, index, span.length(), cut => {
      Span { start: span.start + cut, end: span.end }
    })

    _ = longest_cut(edit trial, edit best, adult, index, span.end - start, cut => {
      Span { start, end: span.end - cut }
    })
  }
}

// Shortens the release at `index` as far as it can, by bisection, and returns by how many minutes.
fn longest_cut(
  edit trial: Trial,
  edit best: Outcome,
  adult: Size,
  index: Size,
  length: Int,
  shortened: fn(Int) -> Span,
) -> Int {
  proved require best.fix.is_priced(trial.week)
  claim trial.week == old trial.week and best.fix.is_priced(trial.week)

  var changes = copy best.fix.changes, enough = 0, too_much = length
  while too_much - enough > 1 {
    cut = (enough + too_much) / 2
    changes[index] = :release(adult, shortened(cut))
    if adopt(edit trial, edit best, changes) { enough = cut } else { too_much = cut }
  }

  enough
}

// Looks for a change that can be left out, or a release that can lose its first or last minute.
fn adopt_next_smaller(edit trial: Trial, edit best: Outcome) -> Bool {
  proved require best.fix.is_priced(trial.week)
  claim trial.week == old trial.week and best.fix.is_priced(trial.week)

  changes = copy best.fix.changes
  for index, made in changes {
    var others = copy changes
    _ = others.remove(index)
    if adopt(edit trial, edit best, others) { return true }

    :release(adult, span) = made else continue
    for (start, end) in [(span.start + 1, span.end), (span.start, span.end - 1)] {
      var shorter = copy changes
      shorter[index] = :release(adult, span_in_week(start, end) else continue)
      if adopt(edit trial, edit best, shorter) { return true }
    }
  }

  false
}

// Replaces `best` if these smaller changes do as well.
fn adopt(edit trial: Trial, edit best: Outcome, changes: [Change]) -> Bool {
  claim trial.week == old trial.week
  claim best == old best or (best.fix.changes == changes and best.fix.is_priced(trial.week))

  outcome = trial.outcome(changes) else return false
  if outcome.shortfall > best.shortfall { return false }
  best = outcome
  true
}
