// Where trucks go when they leave a station, and how often each station is visited as a result.
// Stations are known here by their positions.
part proofs/balance

import ./fraction { Fraction }
import ./ratio { Ratio }

// `shares[from][to]` is the share of the trucks leaving one station that go to another. Trucks can
// get from every station to every other. `visits` is how often each station is visited for each
// visit to station 0.
pub type Routing { pub readonly shares: List<List<Ratio>>, pub readonly visits: List<Ratio> }
  // No truck is lost or made up on its way out of a station.
  claim every row in @shares { totals_one(row) }
  claim balances(values(@visits), @shares)

pub type Fault = bad_total(station: Size, total: Ratio) | no_way(from: Size, to: Size)

// The sum of some fractions is `sum_numerator` over `sum_denominator`.
pub spec fn sum_denominator(shares: [Ratio]) -> Int {
  last = shares.last() else return 1
  sum_denominator(shares[..shares.size - 1]) * last.denominator.value()
}

pub spec fn sum_numerator(shares: [Ratio]) -> Int {
  last = shares.last() else return 0
  rest = shares[..shares.size - 1]
  sum_numerator(rest) * last.denominator.value() + last.numerator.value() * sum_denominator(rest)
}

pub spec fn totals_one(shares: [Ratio]) -> Bool { sum_numerator(shares) == sum_denominator(shares) }

// The trucks that station `to` gets from the first `count` stations, if `departures` leave each.
pub spec fn inflow(departures: [Fraction], shares: [List<Ratio>], to: Int, count: Int) -> Fraction {
  if count <= 0 { return fraction.whole(0) }
  from = count - 1
  leaving = departures.get(from) else return fraction.whole(0)
  row = shares.get(from) else return fraction.whole(0)
  share = row.get(to) else return fraction.whole(0)
  inflow(departures, shares, to, from).plus(leaving.times(share.value()))
}

// As many trucks reach each station as leave it.
pub spec fn balances(departures: [Fraction], shares: [List<Ratio>]) -> Bool {
  departures.size == shares.size and every to in 0..shares.size {
    inflow(departures, shares, to, shares.size).is_same(departures[to])
  }
}

pub spec fn values(ratios: [Ratio]) -> [Fraction] { ratios.map(ratio => ratio.value()) }

fn total(shares: [Ratio]) -> Ratio {
  claim result.numerator.value() == sum_numerator(shares)
  claim result.denominator.value() == sum_denominator(shares)

  var sum = Ratio(0)
  for at, share in shares {
    // Only the shares before `at` have been added.
    invariant sum.numerator.value() == sum_numerator(shares[..at])
    invariant sum.denominator.value() == sum_denominator(shares[..at])

    sum = sum.add(share)
  }

  sum
}

pub fn Routing.new(shares: [List<Ratio>]) -> Routing {
  require shares.size > 0, every row in shares { row.size == shares.size }
  claim (fails Fault.bad_total(_, _)) == any row in shares { not totals_one(row) }
  claim if succeeds { result.shares == shares }

  for station, row in shares {
    sum = total(row)
    if sum.numerator.compare(sum.denominator) != 0 { fail Fault.bad_total(station, sum) }
  }

  if first_unreached(shares.size, (from, to) => not shares[from][to].is_zero()) is some(station) {
    fail Fault.no_way(0, station)
  }

  if first_unreached(shares.size, (to, from) => not shares[from][to].is_zero()) is some(station) {
    fail Fault.no_way(station, 0)
  }

  Routing { shares, visits: count_visits(shares) }
}

// The first station that no chain of links leads to from station 0.
fn first_unreached(count: Size, is_linked: fn(Size, Size) -> Bool) -> Size? {
  var reached = List.filled(count, false), pending: List<Size> = [0]
  reached[0] = true
  while pending.pop() is some(station) {
    for next in 0..count {
      if not reached[next] and is_linked(station, next) {
        reached[next] = true
        pending.push(next)
      }
    }
  }

  reached.find(false)
}

// This is the elimination of Grassmann, Taksar and Heyman, which never subtracts. It takes out one
// station at a time, and sends the trucks that went there straight on to where they'd go next.
fn count_visits(shares: [List<Ratio>]) -> List<Ratio> {
  // This holds because the answer is checked, so the elimination needs no proof.
  claim balances(values(result), shares)

  var flow = copy shares
  for last in reverse 1..flow.size {
    leaving = total(flow[last][..last]).reduced()
    for from in 0..last {
      if flow[from][last].is_zero() { continue }
      visits_to_last = flow[from][last].div(leaving).reduced()
      for to in 0..last {
        flow[from][to] = flow[from][to].add(visits_to_last.mul(flow[last][to])).reduced()
      }

      flow[from][last] = visits_to_last
    }
  }

  var visits: List<Ratio> = [Ratio(1)]
  for station in 1..flow.size { visits.push(arrivals(visits, flow, station)) }

  if not is_balanced(visits, shares) { panic("as many trucks reach each station as leave it") }
  visits
}

fn is_balanced(visits: [Ratio], shares: [List<Ratio>]) -> Bool {
  require visits.size == shares.size
  claim result == balances(values(visits), shares)

  for station, departures in visits {
    arriving = arrivals(visits, shares, station)
    spec expected = inflow(values(visits), shares, station, visits.size)
    proof fraction.same_is_transitive(expected, arriving.value(), departures.value())
    if not arriving.equals(departures) { return false }
  }

  true
}

// The trucks that `station` gets from the stations that `visits` covers.
fn arrivals(visits: [Ratio], shares: [List<Ratio>], station: Size) -> Ratio {
  claim result.value().is_same(inflow(values(visits), shares, station, visits.size))

  var sum = Ratio(0)
  for from, departures in visits {
    invariant sum.value().is_same(inflow(values(visits), shares, station, from))

    share = shares[from][station]
    spec before = sum.value()
    if not share.is_zero() { sum = sum.add(departures.mul(share)).reduced() }
    proof fraction.adds_a_term(
      before,
      inflow(values(visits), shares, station, from),
      departures.value().times(share.value()),
      sum.value(),
    )
  }

  sum
}
