// The times when nobody has a child.
import ./clock { Span }
import ./plan { Care }
import ./route { Leg }

// One unbroken stretch with no caregiver. Children share a problem if it's the same for each.
pub data Problem { children: List<Size>, legs: List<Leg> } where legs.size > 0

pub fn Problem.span(self) -> Span {
  Span { start: @legs[0].span.start, end: @legs[@legs.size - 1].span.end }
}

// Lists the problems in each child's care, earliest first.
pub fn problems_in(care: [List<Care>]) -> List<Problem> {
  var problems = List<Problem>()
  for child, list in care {
    for stretch in list.chunks_by(each => each.caregiver is :nobody) {
      if stretch[0].caregiver is not :nobody { continue }
      legs = stretch.map(each => each.leg)
      if edit problems.first_where(each => each.legs == legs) is some(same) {
        same.children.push(child)
      } else {
        problems.push(Problem { children: [child], legs })
      }
    }
  }

  problems.sorted_by(problem => problem.span().start)
}
