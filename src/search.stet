// Finds the cheapest way through one roster, by stepping through its slices and keeping every
// history of the adults' stints that could still turn out best.
//
// Once the adults' stints are chosen, no child affects another. So a history keeps separate options
// for each child, and doesn't multiply with every combination of them.
import ./clock { Span }
import ./custody { Cost, Custody, Stint }
import ./roster { Roster }
import ./travel { TravelTable }
import ./whereabouts { Agenda, Position }

// What everybody does for one slice.
pub data Step {
  slice: Span,
  positions: List<Position>,
  stints: List<Stint>,
  children: List<Custody>,
}

// The cheapest way for a child to reach a custody. `previous` is among that child's options in the
// previous history.
data Option { custody: Custody, cost: Cost = Cost {}, previous: Size = 0 }

// `previous` is among the histories of the slice before.
data History {
  positions: List<Position>,
  stints: List<Stint> = [],
  minutes_out: Int = 0,
  children: List<List<Option>>,
  previous: Size = 0,
}

pub fn best_steps(roster: Roster, table: TravelTable) -> List<Step> {
  slices = whereabouts.slices(roster, table)
  agendas = roster.adults.map(adult => whereabouts.agenda_for(adult.visits, roster, table))
  var layers: List<List<History>> = [first_layer(roster, table)]
  for index, slice in slices {
    layers.push(next_layer(layers[index], slice, agendas, roster, table))
  }

  trace_back(layers, slices)
}

fn first_layer(roster: Roster, table: TravelTable) -> List<History> {
  now = roster.span.start
  choices = roster.adults.map(adult => whereabouts.first_positions(adult.visits, now, table))
  children = roster.children.map(sessions => {
    custody.first_custodies(sessions, now, table).map(first => Option { custody: first })
  })

  combinations(choices).map(positions => History { positions, children })
}

fn next_layer(
  layer: [History],
  slice: Span,
  agendas: [Agenda],
  roster: Roster,
  table: TravelTable,
) -> List<History> {
  var by_positions = Map<List<Position>, List<History>>()
  for previous, history in layer {
    choices = List.filled_by(roster.adults.size, adult => {
      history.positions[adult].next_positions(slice.start, agendas[adult], table)
    })

    for positions in combinations(choices) {
      next = history.followed_by(positions, previous, slice, roster, table) else continue
      edit rivals = by_positions.get_or_insert(positions, [])
      if rivals.any(rival => rival.is_as_good_as(next)) { continue }
      rivals.retain(rival => not next.is_as_good_as(rival))
      rivals.push(next)
    }
  }

  var survivors = List<History>()
  for _, edit rivals in by_positions { survivors.append(replace(edit rivals, [])) }
  survivors
}

// Every way to take one choice from each list. Each is numbered, with a digit for each list.
fn combinations(choices: [List<Position>]) -> List<List<Position>> {
  var count = 1
  for list in choices { count *= list.size }
  List.filled_by(count, number => {
    var digit_value = count
    choices.map(list => {
      digit_value /= list.size
      list[number / digit_value % list.size]
    })
  })
}

// Returns none if these stints leave some child with no option.
fn History.followed_by(
  self,
  positions: [Position],
  previous: Size,
  slice: Span,
  roster: Roster,
  table: TravelTable,
) -> History? {
  var next = History { positions, minutes_out: @minutes_out, children: [], previous }
  for adult, position in positions {
    from = @positions[adult].place_at(slice.start)
    is_free = not roster.adults[adult].busy.any(span => span.overlaps(slice))
    errand = @positions[adult].errand_due(slice.start, position)
    next.stints.push(Stint { from, to: position.place, is_free, errand })
    if from is not none { next.minutes_out += position.arrival - slice.start }
  }

  for child, options in @children {
    sessions = roster.children[child]
    var reached = List<Option>()
    for index, option in options {
      for (sequel, extra) in option.custody.sequels(slice, next.stints, sessions, table) {
        if not option.custody.does_errands(sequel, child, next.stints) { continue }
        cost = option.cost.plus(extra)
        keep_cheaper(edit reached, Option { custody: sequel, cost, previous: index })
      }
    }

    if reached.is_empty() { return none }
    next.children.push(reached)
  }

  next
}

fn keep_cheaper(edit options: List<Option>, new: Option) {
  edit same =
    options.first_where(option => option.custody == new.custody) else return options.push(new)
  if new.cost < same.cost { same = new }
}

// Whether this history does at least as well as another that leaves the adults in the same
// positions, whichever of the other's options each child goes on to use.
fn History.is_as_good_as(self, other: History) -> Bool {
  var excess = Cost { minutes_out: @minutes_out - other.minutes_out }
  for child, options in other.children {
    var worst: Cost? = none
    for theirs in options {
      ours =
        @children[child].first_where(option => option.custody == theirs.custody) else return false
      difference = ours.cost.minus(theirs.cost)
      if worst is not some(so_far) or difference > so_far { worst = difference }
    }

    excess = excess.plus(worst else panic("every child has an option"))
  }

  excess <= Cost {}
}

fn cheapest(options: [Option]) -> Size {
  options.find_min_by(option => option.cost) else panic("every child has an option")
}

fn History.least_cost(self) -> Cost {
  var total = Cost { minutes_out: @minutes_out }
  for options in @children { total = total.plus(options[cheapest(options)].cost) }
  total
}

fn trace_back(layers: [List<History>], slices: [Span]) -> List<Step> {
  var at = layers[slices.size].find_min_by(history => history.least_cost())
    else panic("the adults can always keep to their own calendars")
  var chosen = layers[slices.size][at].children.map(options => cheapest(options))
  var steps = List<Step>()
  for index, slice in reverse slices {
    history = layers[index + 1][at]
    options = List.filled_by(chosen.size, child => history.children[child][chosen[child]])
    steps.push(Step {
      slice,
      positions: history.positions,
      stints: history.stints,
      children: options.map(option => option.custody),
    })

    at = history.previous
    chosen = options.map(option => option.previous)
  }

  steps.reverse()
  steps
}
