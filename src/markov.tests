// A slow model that knows nothing of visits, product forms or convolutions. It follows single
// trucks from station to station as a Markov chain, and solves that exactly.
import big { Integer, Nat }
import ./convolution { Count }
import ./plan { Plan, Station }
import ./ratio { Ratio, nat }
import ./routing { Routing }

// `parts[to]` is in proportion to the share of trucks sent to each station. No bays means
// unlimited.
pub data Place { bays: Int?, minutes: Int, parts: List<Int> }

// The chance of finding so many trucks at each place is in proportion to `weight`.
pub data State { trucks: List<Int>, weight: Nat }

pub fn Place.busy_bays(self, trucks: Int) -> Int { min(trucks, @bays else trucks) }

fn distributions(count: Int, fleet: Int) -> List<List<Int>> {
  if count == 1 { return [[fleet]] }
  var all = List<List<Int>>()
  for here in 0..=fleet {
    for rest in distributions(count - 1, fleet - here) { all.push(rest + [here]) }
  }

  all
}

pub fn long_run(places: [Place], fleet: Int) -> List<State> {
  states = distributions(places.size, fleet)
  count = states.size

  // Every rate is a whole number in this period.
  var period = 1
  for place in places { period *= place.minutes * place.parts.sum() }

  // Each state is left as often as it's entered.
  var equations = List.filled(count, List.filled(count, 0))
  for before, trucks in states {
    for from, place in places {
      if trucks[from] == 0 { continue }
      for to, parts in place.parts {
        rate = place.busy_bays(trucks[from]) * parts * period / (place.minutes * place.parts.sum())
        var moved = copy trucks
        moved[from] -= 1
        moved[to] += 1
        after = states.find(moved) else panic("every distribution is listed")
        equations[before][before] += rate
        equations[after][before] -= rate
      }
    }
  }

  weights = solve_linear(equations.map(row => row.map(rate => Integer.from_int(rate))))
  List.filled_by(count, at => State { trucks: states[at], weight: weights[at].magnitude })
}

// Whole numbers for which each row adds up to zero, by Bareiss's elimination. The last row follows
// from the others, and no pivot is zero, since every state leads to every other.
fn solve_linear(take rows: List<List<Integer>>) -> List<Integer> {
  last = rows.size - 1
  var pivot = Integer.from_int(1)
  for column in 0..last {
    for row in column + 1..last {
      for at in column + 1..=last {
        kept = rows[row][at].mul(rows[column][column])
        rows[row][at] = divide(kept.sub(rows[row][column].mul(rows[column][at])), pivot)
      }
    }

    pivot = rows[column][column]
  }

  var answer = List.filled(rows.size, pivot)
  for row in reverse 0..last {
    var rest = Integer.from_int(0)
    for at in row + 1..=last { rest = rest.sub(rows[row][at].mul(answer[at])) }
    answer[row] = divide(rest, rows[row][row])
  }

  answer
}

fn divide(dividend: Integer, divisor: Integer) -> Integer {
  division = dividend.div_rem_floor(divisor) else panic("no pivot is zero")
  if not division.remainder.is_zero() { panic("Bareiss's divisions are exact") }
  division.quotient
}

pub fn average(states: [State], measure: fn([Int]) -> Int) -> Ratio {
  var measured = Nat.zero(), all = Nat.zero()
  for state in states {
    measured = measured.add(state.weight.mul(nat(measure(state.trucks))))
    all = all.add(state.weight)
  }

  Ratio { numerator: measured, denominator: all }
}

pub type Few = Int where 1 <= it <= 5
pub type Parts = Int where 0 <= it <= 3
pub data Draft { bays: Few?, minutes: Few, parts: [Parts; 4] }

// Each place also sends trucks to the next, so that they can get everywhere.
pub fn places_from(drafts: [Draft]) -> List<Place> {
  List.filled_by(drafts.size, at => {
    draft = drafts[at]
    parts = List.filled_by(
      drafts.size,
      to => draft.parts[to] + if to == (at + 1) % drafts.size { 1 } else { 0 },
    )
    Place { bays: draft.bays.map(bays => Int(bays)), minutes: draft.minutes, parts }
  })
}

// Places that each send all their trucks to the next. Each pair is a place's bays and minutes.
pub fn ring(pairs: [(Int?, Int)]) -> List<Place> {
  List.filled_by(pairs.size, at => Place {
    bays: pairs[at].0,
    minutes: pairs[at].1,
    parts: List.filled_by(pairs.size, to => if to == (at + 1) % pairs.size { 1 } else { 0 }),
  })
}

// The same places, as the program takes them.
pub fn plan_of(places: [Place], fleet: Count, promise: Count) -> Plan {
  Plan {
    fleet,
    promise,
    target: Ratio(1, 2),
    stations: places.map(place => Station {
      name: "any",
      bays: if place.bays is some(bays) { :limited(bays) } else { :unlimited },
      minutes: Ratio(place.minutes),
    }),
    routing: Routing(
      places.map(place => place.parts.map(parts => Ratio(parts, place.parts.sum())))
    ),
  }
}
