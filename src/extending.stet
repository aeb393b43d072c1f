// Fixes that start a session earlier, or end it later.
import ./change { Change, Edge }
import ./clock { Span }
import ./fix { Fix }
import ./trial { Trial }

// Extensions are booked in steps of this many minutes, or right up to the limit.
const step = 5

// Every session in those days is tried, since a morning's may stretch over a gap in the afternoon,
// and moving one child's pickup may free an adult for another's.
pub fn fixes(edit trial: Trial, days: Span) -> List<Fix> {
  claim trial.week == old trial.week and every fix in result { fix.is_priced(trial.week) }

  var found = List<Fix>()
  for child, each in copy trial.week.children {
    for index, session in each.sessions {
      (booked, limit) = (session.visit.span, session.limit)
      if not limit.overlaps(days) { continue }

      earlier = amounts(booked.start - limit.start).map(extra => Edge.start(booked.start - extra))
      later = amounts(limit.end - booked.end).map(extra => Edge.end(booked.end + extra))
      for edges in [earlier, later] {
        changes = edges.map(edge => Change.extend(child, index, edge))
        if first_best(edit trial, changes) is some(fix) { found.push(fix) }
      }
    }
  }

  found
}

fn amounts(most: Size) -> List<Size> {
  List.filled_by(most.ceil_div(step), index => min((index + 1) * step, most))
}

// A longer extension isn't always better, as it moves the pickup, so each is tried in turn.
fn first_best(edit trial: Trial, changes: [Change]) -> Fix? {
  claim trial.week == old trial.week and if result is some(fix) { fix.is_priced(trial.week) }

  var tried = List<Fix>()
  for each in changes {
    invariant trial.week == old trial.week and every fix in tried { fix.is_priced(trial.week) }

    outcome = trial.outcome([each]) else continue
    if outcome.fix.merit.unsolved_minutes == 0 { return outcome.fix }
    tried.push(outcome.fix)
  }

  tried.min_by(fix => fix.merit)
}
