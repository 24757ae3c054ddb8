// A slow model that knows nothing of visits, product forms or convolutions. It follows single
// trucks from station to station as a Markov chain, and solves that in floating point.

// `parts[to]` is in proportion to the share of trucks sent to each station. No bays means
// unlimited.
pub data Place { bays: Int?, minutes: Int, parts: List<Int> }

// The chance of finding so many trucks at each place.
pub data State { trucks: List<Int>, chance: F64 }

pub fn Place.busy_bays(self, trucks: Int) -> Int { min(trucks, @bays else trucks) }

fn distributions(count: Int, fleet: Int) -> List<List<Int>> {
  if count == 1 { return [[fleet]] }
  var all = List<List<Int>>()
  for here in 0..=fleet {
    for rest in distributions(count - 1, fleet - here) { all.push(rest + [here]) }
  }

  all
}

pub fn long_run(places: [Place], fleet: Int) -> List<State> {
  states = distributions(places.size, fleet)
  count = states.size

  // Each state is entered as often as it's left. The last column is the right-hand side.
  var equations = List.filled(count, List.filled(count + 1, 0.0))
  for before, trucks in states {
    for from, place in places {
      if trucks[from] == 0 { continue }
      for to, parts in place.parts {
        rate = F64(place.busy_bays(trucks[from]) * parts) / F64(place.minutes * place.parts.sum())
        var moved = copy trucks
        moved[from] -= 1
        moved[to] += 1
        after = states.find(moved) else panic("every distribution is listed")
        equations[after][before] += rate
        equations[before][before] -= rate
      }
    }
  }

  equations[0] = List.filled(count + 1, 1.0)  // The chances total one.
  chances = solve_linear(equations)
  List.filled_by(count, at => State { trucks: states[at], chance: chances[at] })
}

fn solve_linear(take rows: List<List<F64>>) -> List<F64> {
  count = rows.size
  for column in 0..count {
    pivot = rows[column..].find_max_by(row => row[column].abs()) else panic("a row is left")
    rows.swap(column, column + pivot)
    for other in 0..count {
      if other == column { continue }
      multiple = rows[other][column] / rows[column][column]
      for at in column..=count { rows[other][at] -= multiple * rows[column][at] }
    }
  }

  List.filled_by(count, at => rows[at][count] / rows[at][at])
}

pub fn average(states: [State], measure: fn([Int]) -> Int) -> F64 {
  var sum = 0.0
  for state in states { sum += state.chance * F64(measure(state.trucks)) }
  sum
}

pub type Few = Int where 1 <= it <= 5
pub type Parts = Int where 0 <= it <= 3
pub data Draft { bays: Few?, minutes: Few, parts: [Parts; 4] }

// Each place also sends trucks to the next, so that they can get everywhere.
pub fn places_from(drafts: [Draft]) -> List<Place> {
  List.filled_by(drafts.size, at => {
    draft = drafts[at]
    parts = List.filled_by(
      drafts.size,
      to => draft.parts[to] + if to == (at + 1) % drafts.size { 1 } else { 0 },
    )
    Place { bays: draft.bays.map(bays => Int(bays)), minutes: draft.minutes, parts }
  })
}
