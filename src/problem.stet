// The times when nobody has a child.
import ./clock { Span }
import ./plan { Care }
import ./route { Leg }

// One unbroken stretch with no caregiver. Children share a problem if it's the same for each.
pub data Problem { children: List<Size>, legs: List<Leg> } where legs.size > 0

pub fn Problem.span(self) -> Span {
  Span { start: @legs[0].span.start, end: @legs[@legs.size - 1].span.end }
}

// A problem takes in these minutes, as the queue shows it.
spec fn is_in_stretch(legs: [Leg], minute: Int) -> Bool {
  legs.size > 0 and legs[0].span.start <= minute < legs[legs.size - 1].span.end
}

pub spec fn is_queued(problems: [Problem], child: Size, minute: Int) -> Bool {
  any problem in problems {
    problem.children.has(child) and is_in_stretch(problem.legs, minute)
  }
}

// The queue holds each minute in which nobody has a child, and no other.
pub spec fn is_queue_for(problems: [Problem], care: [List<Care>]) -> Bool {
  every child: Size {
    every minute: Int {
      is_queued(problems, child, minute) == (child < care.size and has_nobody(care[child], minute))
    }
  }
}

spec fn has_nobody(list: [Care], minute: Int) -> Bool {
  any care in list {
    care.caregiver is :nobody and care.leg.span.start <= minute < care.leg.span.end
  }
}

spec fn is_gapless(list: [Care]) -> Bool {
  every care in list { care.caregiver is not :nobody }
}

spec fn is_unbroken(list: [Care]) -> Bool {
  every i in 1..list.size { list[i].leg.span.start == list[i - 1].leg.span.end }
}

// Lists the problems in each child's care, earliest first.
pub fn problems_in(care: [List<Care>]) -> List<Problem> {
  claim if every list in care { is_unbroken(list) } { is_queue_for(result, care) }
  claim result.is_empty() == care.all(list => is_gapless(list))

  var problems = List<Problem>()
  for child, list in care {
    invariant if every each in care { is_unbroken(each) } { is_queue_for(problems, care[..child]) }

    add_child(edit problems, child, gaps_in(list))
  }

  problems.sorted_by(problem => problem.span().start)
}

fn add_child(edit problems: List<Problem>, child: Size, gaps: [List<Leg>]) {
  claim problems.is_empty() == ((old problems).is_empty() and gaps.is_empty())
  claim every other: Size {
    every minute: Int {
      is_queued(problems, other, minute)
        == (is_queued(old problems, other, minute)
          or (other == child and any legs in gaps { is_in_stretch(legs, minute) }))
    }
  }

  for legs in gaps {
    if edit problems.first_where(each => each.legs == legs) is some(same) {
      same.children.push(child)
    } else {
      problems.push(Problem { children: [child], legs })
    }
  }
}

// The legs of each unbroken stretch with no caregiver.
fn gaps_in(list: [Care]) -> List<List<Leg>> {
  claim result.is_empty() == is_gapless(list)
  claim if is_unbroken(list) {
    every minute: Int {
      (any legs in result { is_in_stretch(legs, minute) }) == has_nobody(list, minute)
    }
  }

  var gaps = List<List<Leg>>()
  for at, care in list {
    invariant every legs in gaps { legs.size > 0 }
    invariant if is_unbroken(list) {
      every legs in gaps { legs[0].span.start < legs[legs.size - 1].span.end }
    }

    invariant if at > 0 and list[at - 1].caregiver is :nobody {
      gaps.size > 0 and gaps[gaps.size - 1][gaps[gaps.size - 1].size - 1] == list[at - 1].leg
    }

    invariant if is_unbroken(list) {
      every minute: Int {
        (any legs in gaps { is_in_stretch(legs, minute) }) == has_nobody(list[..at], minute)
      }
    }

    if care.caregiver is not :nobody { continue }
    if at > 0 and list[at - 1].caregiver is :nobody {
      gaps[gaps.size - 1].push(care.leg)
    } else {
      gaps.push([care.leg])
    }
  }

  gaps
}
